// Severities and fixes as scanners write them. Only a report may use these spellings.
import ./names
import ./risk { Severity }
import ./versions { Version }

pub type Rating = rated(Severity) | unknown

pub Rating is Shown {
  fn text(self) -> Text {
    if self is :rated(severity) { severity.name } else { "unknown" }
  }
}

pub Rating is FromText {
  misfit = "must be critical, high, medium, low, negligible or unknown"
  fn read(text: Str) -> Rating? {
    match text.lower_ascii() {
      "unknown" => :unknown
      "negligible" => :rated(:low)
      name => :rated(try Severity.from_name(name))
    }
  }
}

pub type SentFix = Text
  where it.is_empty() or names.is_label(it),
    "must be one line of at most 255 bytes, with no space at either end"

// An empty fix is the same as one that's left out.
pub fn fix_of(sent: SentFix?) -> Version? {
  claim (result is none) == (sent is not some(text) or text == "")
  claim result is not some(version) or (sent is some(text) and version == text)

  fix = try sent
  if fix.is_empty() { none } else { Version(fix) }
}
