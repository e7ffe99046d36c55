import ./exception_request { Decision, ExceptionRequest, Held, Terms }
import ./names { MachineName, Vulnerability }
import ./risk { Risk }

const today = Moment.epoch() + 24h * 100

// One name begins with the other. The last age is that of a request made before the clock went
// back.
const owners: List<Name> = ["ann", "ann-2"]
const ages = [48h, 24h + 1us, 24h, 24h - 1us, 0s, 0s - 1h]

type Two = Int where 0 <= it < 2
type Six = Int where 0 <= it < 6
data Drawn { owner: Two, age: Six, findings: Six, is_withdrawn: Bool }

test "an owner has used what their own requests of the last 24 hours held" (made: List<Drawn>) {
  var state = State {}
  for number, drawn in made {
    terms = Terms {
      owner: owners[drawn.owner],
      package: "ssl",
      vulnerability: none,
      reason: "r",
      requested_at: today - ages[drawn.age],
      expires_at: today,
    }

    var asked = ExceptionRequest { terms }
    if drawn.is_withdrawn {
      asked.decisions.push(Decision { action: :withdraw, by: "", at: today })
    }

    state.requests.insert("r{number}", asked)
    for flaw in 0..drawn.findings {
      state.held.insert(
        ("r{number}", MachineName("web"), "ssl", Vulnerability("CVE-{flaw}")),
        Held { asked: Risk { severity: :high, exposure: :internet } },
      )
    }
  }

  for number, owner in owners {
    counted = made.filter(drawn => drawn.owner == number and drawn.age >= 3)
    expect used_by(state, owner, today)
      == Usage { requests: counted.size, findings: counted.sum(drawn => drawn.findings) }
  }
}

test "the limits allow 500 requests and 400,000 findings" {
  expect Usage { requests: 500, findings: 400_000 }.is_allowed()
  expect not Usage { requests: 501, findings: 501 }.is_allowed()
  expect not Usage { requests: 21, findings: 400_001 }.is_allowed()
}
