// The names that findings are matched by. Each has one spelling, so that two scanners that write a
// name differently still report the same finding.

const name_letters = ascii_set_where(c => c is 'a'..='z' | '0'..='9' | '.' | '-' | '_' | ':')

fn is_name(text: Str) -> Bool {
  1 <= text.size <= 253 and text.bytes.all(c => name_letters.has(c)) and not text.ends_with(".")
}

// A person, a team or a scanner.
pub type Name = Text where is_name(it), "must be lower-case letters, digits and . - _ :"

pub type MachineName = distinct Text where is_name(it)

// As in DNS, case and a final dot make no difference.
pub MachineName is Shown {
  fn text(self) -> Text { Text(self) }
}

pub MachineName is FromText {
  misfit = "must be 1 to 253 letters, digits and . - _ :"
  fn read(text: Str) -> MachineName? { MachineName.of(text.trim_suffix(".").lower_ascii()) }
}
