// The order of package versions. Scanners don't say which scheme a version follows, so this is one
// order that agrees with Debian, RPM and semantic versions in their usual forms.
import ./names

pub type Version = Text
  where names.is_label(it), "must be one line of 1 to 255 bytes, with no space at either end"

// In the order in which they sort, so 1.2~rc1 < 1.2 < 1.2-5 < 1.2a < 1.2.1.
type Kind = prerelease | end | revision | word | number

const prerelease_words = ["alpha", "beta", "dev", "pre", "preview", "rc", "snapshot"]
const digits = ascii_set_where(c => c.is_digit())
const letters = ascii_set_where(c => c.is_letter())

// A kind, a count of digits and a text. Numbers compare by length and then by text, so none is too
// large.
type Part = (Int, Int, Text)

fn mark(kind: Kind, text: Str = "") -> Part { (Int(kind), 0, text) }

fn number(text: Str) -> Part {
  significant = text[text.skip(0, "0")..]
  (Int(Kind.number), significant.size, significant)
}

fn parts(version: Version) -> List<Part> {
  lower = version.lower_ascii()
  (epoch, text) = match lower.cut(':') {
    (before, some(after)) => (before, after)
    (whole, none) => ("0", whole.trim_prefix("v"))
  }

  var found: List<Part> = [number(epoch)], at = 0
  while at < text.size {
    start = at
    if text[at].is_digit() {
      at = text.skip(at, digits)
      found.push(number(text[start..at]))
    } else if text[at].is_letter() {
      at = text.skip(at, letters)
      word = text[start..at]
      is_prerelease = prerelease_words.has(word)

      // The dash in 1.2-rc1 doesn't begin a revision.
      if is_prerelease and found.last() == some(mark(:revision)) { _ = found.pop() }
      found.push(mark(if is_prerelease { :prerelease } else { :word }, word))
    } else {
      if text[at] == '~' { found.push(mark(:prerelease)) }
      if text[at] == '-' { found.push(mark(:revision)) }
      at += 1
    }
  }

  found.push(mark(:end))
  found
}

// Two spellings of one version, such as v1.2 and 1.2, go by their text, so that there are no ties.
pub fn is_before(a: Version, b: Version) -> Bool { a != b and (parts(a), a) < (parts(b), b) }

pub fn later(a: Version, b: Version) -> Version {
  claim result == a or result == b
  claim every fix: Version {
    is_before(result, fix) == (is_before(a, fix) and is_before(b, fix))
  }

  if is_before(a, b) { b } else { a }
}
