// The order of package versions. Scanners don't say which scheme a version follows, so this is one
// order that agrees with Debian, RPM, semantic, Python and Maven versions in their usual forms.
import ./names

pub type Version = Text
  where names.is_label(it), "must be one line of 1 to 255 bytes, with no space at either end"

// In the order in which they sort, so 1.2~rc1 < 1.2 < 1.2-5 < 1.2a < 1.2+5 < 1.2.1.
type Kind = prerelease | end | revision | word | addition | number

const prerelease_words = [
  "alpha", "beta", "canary", "cr", "dev", "ea", "next", "nightly", "pre", "preview", "rc",
  "snapshot",
]

const digits = ascii_set_where(c => c.is_digit())
const letters = ascii_set_where(c => c.is_letter())

// A kind, a count of digits and a text. Numbers compare by length and then by text, so none is too
// large.
type Part = (Int, Int, Text)

fn mark(kind: Kind, text: Str = "") -> Part { (Int(kind), 0, text) }

fn number(text: Str) -> Part {
  significant = text[text.skip(0, "0")..]
  (Int(Kind.number), significant.size, significant)
}

// A letter alone begins a prerelease only before a number, as in 2.0b1 or 2.0-M1, and not in
// OpenSSL's 1.1.1b or Cisco's 15.7(3)M8.
fn is_prerelease(before: Str, word: Str, after: Str) -> Bool {
  if word is "a" | "b" | "m" {
    return after.skip(0, digits) > 0 and not before.ends_with(")")
  }

  prerelease_words.has(word)
}

fn parts(version: Version) -> List<Part> {
  lower = version.lower_ascii()
  (epoch, text) = match lower.cut(':') {
    (before, some(after)) => (before, after)
    (whole, none) => ("0", whole.trim_prefix("v"))
  }

  var found: List<Part> = [number(epoch)], at = 0
  while at < text.size {
    start = at
    if text[at].is_digit() {
      at = text.skip(at, digits)
      found.push(number(text[start..at]))
    } else if text[at].is_letter() {
      at = text.skip(at, letters)
      word = text[start..at]
      if not is_prerelease(text[..start], word, text[at..]) {
        found.push(mark(:word, word))
      } else if found.last() == some(mark(:revision)) {
        // The dash in 1.2-rc1 doesn't begin a revision.
        found[found.size - 1] = mark(:prerelease, word)
      } else {
        // Python's 1.2.dev1 comes before its 1.2a1.
        found.push(mark(:prerelease, if word == "dev" { "" } else { word }))
      }
    } else if text[at] is '~' | '+' {
      // The sign says what the word after it is, so ~git is a prerelease and +b1 isn't.
      at = text.skip(at + 1, letters)
      found.push(
        mark(if text[start] == '~' { :prerelease } else { :addition }, text[start + 1..at])
      )
    } else {
      if text[at] == '-' { found.push(mark(:revision)) }
      at += 1
    }
  }

  found.push(mark(:end))
  found
}

// Two spellings of one version, such as v1.2 and 1.2, go by their text, so that there are no ties.
pub fn is_before(a: Version, b: Version) -> Bool { a != b and (parts(a), a) < (parts(b), b) }

pub fn later(a: Version, b: Version) -> Version {
  claim result == a or result == b
  claim every fix: Version {
    is_before(result, fix) == (is_before(a, fix) and is_before(b, fix))
  }

  if is_before(a, b) { b } else { a }
}
