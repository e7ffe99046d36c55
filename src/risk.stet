// How dangerous a flaw is, and how long that leaves to repair it.
import json { Json }

// A higher rank is more dangerous.
pub table Severity | rank: Int {
  low              | 0
  medium           | 1
  high             | 2
  critical         | 3
}

// Who can reach a machine. A higher rank is more dangerous.
pub table Exposure | rank: Int {
  isolated         | 0
  internal         | 1
  internet         | 2
}

pub Severity is Json
pub Exposure is Json

pub data Risk { severity: Severity, exposure: Exposure }

pub fn Risk.is_no_worse_than(self, other: Risk) -> Bool {
  @severity.rank <= other.severity.rank and @exposure.rank <= other.exposure.rank
}

pub const day = 24h

pub type Days = Int where 0 <= it <= 36_500

// The days allowed for a repair at one exposure.
pub data RepairDays { critical: Days, high: Days, medium: Days, low: Days }
  where critical <= high <= medium <= low, "can't give a worse severity more time"

fn RepairDays.is_within(self, other: RepairDays) -> Bool {
  @critical <= other.critical
    and @high <= other.high
    and @medium <= other.medium
    and @low <= other.low
}

pub data Policy {
  internet: RepairDays,
  internal: RepairDays,
  isolated: RepairDays,
  return_days: Days,  // A flaw that's seen again this soon after it closed keeps its age.
  max_exception_days: Days,
}
  where internet.is_within(internal) and internal.is_within(isolated),
    "can't give a more exposed machine more time"

pub Policy is Json

pub const default_policy = Policy {
  internet: RepairDays { critical: 7, high: 14, medium: 30, low: 90 },
  internal: RepairDays { critical: 14, high: 30, medium: 60, low: 180 },
  isolated: RepairDays { critical: 30, high: 60, medium: 90, low: 365 },
  return_days: 30,
  max_exception_days: 90,
}

pub type Period = Duration where it >= 0s

pub fn Policy.return_period(self) -> Period { day * @return_days }

fn Policy.repair_days(self, risk: Risk) -> Days {
  allowed = match risk.exposure {
    :internet => @internet
    :internal => @internal
    :isolated => @isolated
  }

  match risk.severity {
    :critical => allowed.critical
    :high => allowed.high
    :medium => allowed.medium
    :low => allowed.low
  }
}

// Deadlines are never stored, so they follow every change of severity, exposure or policy.
pub fn Policy.deadline(self, first_seen: Moment, risk: Risk) -> Moment {
  first_seen + day * @repair_days(risk)
}

pub proof fn worse_risk_never_gets_more_time(
  policy: Policy,
  first_seen: Moment,
  mild: Risk,
  worse: Risk,
) {
  require mild.severity.rank <= worse.severity.rank and mild.exposure.rank <= worse.exposure.rank
  claim first_seen <= policy.deadline(first_seen, worse) <= policy.deadline(first_seen, mild)
}

pub proof fn older_finding_is_never_due_later(
  policy: Policy,
  older: Moment,
  newer: Moment,
  risk: Risk,
) {
  require older <= newer
  claim policy.deadline(older, risk) <= policy.deadline(newer, risk)
}
