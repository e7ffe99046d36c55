// The names that findings are matched by. Each has one spelling, so that two scanners that write a
// name differently still report the same finding.

const name_letters = ascii_set_where(c => c is 'a'..='z' | '0'..='9' | '.' | '-' | '_' | ':')

fn is_name(text: Str) -> Bool {
  1 <= text.size <= 253 and text.bytes.all(c => name_letters.has(c)) and not text.ends_with(".")
}

// A person, a team or a scanner.
pub type Name = Text where is_name(it), "must be lower-case letters, digits and . - _ :"

pub type MachineName = distinct Text where is_name(it)

// As in DNS, case and a final dot make no difference.
pub MachineName is Shown {
  fn text(self) -> Text { Text(self) }
}

pub MachineName is FromText {
  misfit = "must be 1 to 253 letters, digits and . - _ :"
  fn read(text: Str) -> MachineName? { MachineName.of(text.trim_suffix(".").lower_ascii()) }
}

fn is_word(text: Str) -> Bool {
  1 <= text.size <= 255 and text.bytes.all(c => c is '!'..='~')
}

// Desktop software has spaces and any alphabet in its names and versions.
pub fn is_label(text: Str) -> Bool {
  1 <= text.size <= 255 and text.trim() == text and text.bytes.all(c => c >= ' ')
}

// Case counts here, as it does in some package registries.
pub type PackageName = Text
  where is_label(it), "must be one line of 1 to 255 bytes, with no space at either end"

// A flaw's public name, such as CVE-2026-1234.
pub type Vulnerability = distinct Text where is_word(it) and it == it.upper_ascii()

pub Vulnerability is Shown {
  fn text(self) -> Text { Text(self) }
}

pub Vulnerability is FromText {
  misfit = "must be 1 to 255 ASCII characters, with no spaces"
  fn read(text: Str) -> Vulnerability? { Vulnerability.of(text.upper_ascii()) }
}
