// The routes by which scanners submit reports, and the security team sees what has come in.
import error
import json { Json }
import server/http { Request, Response, SignedIn }
import server/verbs { Verbs }
import ./access
import ./intake
import ./paging
import ./report_id
import ./scan { Scan, SentReport }
import ./state { database, Receipt, Tally }

pub const max_body = 16 << 20

// A report is one change, so that it counts whole or not at all. The largest takes several seconds.
const large = http.Options { max_body, cpu: 30s, memory: 1 << 30, time_limit: 2m }

pub fn add_routes(edit router: http.Router<Text>) {
  router.read("GET /reports", list)
  router.with(large, group => group.write("POST /reports", accept))
}

data ReceiptView is Json {
  id: Text,
  scanner: Text,
  scanned_at: Moment,
  received_at: Moment,
  counts: Tally,
}

fn view(id: Str, receipt: Receipt) -> ReceiptView {
  Receipt { scanner, scanned_at, received_at, tally, .. } = receipt
  ReceiptView { id, scanner, scanned_at, received_at, counts: tally }
}

fn list(
  caller: SignedIn<Text>,
  request: Request,
  wanted: paging.Wanted,
) -> paging.Page<ReceiptView> {
  access.permit(caller, :see_all)
  database.read(request, state => {
    newest_first = state.reports.all_by(it => it.received_at).reversed()
    paging.of(newest_first.page(wanted.from, wanted.limit, (id, receipt) => view(id, receipt)))
  })
}

const max_clock_lead = 5m
const year_2000 = Moment.from_seconds(946_684_800)

// A wrong clock would do lasting harm. No honest scan could close a finding that was seen in the
// future, and one that was seen in 1970 would stay that old.
fn check_scan_time(at: Moment, now: Moment) {
  error.check(at <= now + max_clock_lead, "scanned_at is in the future", code: "bad_scan_time")
  error.check(at >= year_2000, "scanned_at is before the year 2000", code: "bad_scan_time")
}

// The body is only parsed for a scanner, and outside the change, which other writers wait for.
fn accept(caller: SignedIn<Text>, request: Request, body: http.Later<SentReport>) -> Response {
  // What's applied is the report that was sent, under its own id.
  claim before report_id.choose(_, given, usual) {
    any http.Later<SentReport>.read(_) returned report {
      identical(given, Scan.of(report)) and usual == report_id.usual(given)
    }
  }

  claim before intake.receive(_, given_id, given, _, _) {
    any report_id.choose(_, named, _) returned chosen {
      identical(given, named) and given_id == chosen
    }
  }

  access.permit(caller, :submit_reports)
  sent = body.read()
  (scan, usual_id) = request.compute(() => {
    sorted = Scan.of(sent)
    (sorted, report_id.usual(sorted))
  })

  database.write(request, caller, (state, tx) => {
    check_scan_time(scan.at, tx.now)
    id = report_id.choose(state, scan, usual_id)
    is_new = intake.receive(edit state, id, scan, tx.user_id, tx.now)
    receipt = state.reports.get(id) else panic("a report that was received has a receipt")
    http.json_of(if is_new { 201 } else { 200 }, view(id, receipt))
  })
}
