// The names that people give to things. Each is part of a path, and has only one spelling, so that
// a difference in case can't record one thing twice.

// Names a model, a software image or a school, as in "acer-c734".
pub type Name = Text
  where is_name(it), "must be 1 to 64 of a-z, 0-9, '-' and '.', and not begin with '.'"

// A laptop's asset tag or serial number.
pub type Tag = Text where is_code(it), "must be 1 to 32 of A-Z, 0-9 and '-'"

// Identifies a student across the whole district. It's text, so that leading zeros are kept.
pub type StudentNumber = Text where is_code(it), "must be 1 to 32 of A-Z, 0-9 and '-'"

fn is_name(text: Str) -> Bool {
  1 <= text.size <= 64
    and not text.starts_with(".")
    and text.bytes.all(byte => byte is 'a'..='z' | '0'..='9' | '-' | '.')
}

fn is_code(text: Str) -> Bool {
  1 <= text.size <= 32 and text.bytes.all(byte => byte is 'A'..='Z' | '0'..='9' | '-')
}

expect is_code("5CD-0042")
expect not is_code(each("", "5cd", "A ", "A/B"))
expect is_name("chromeos-131.0")
expect not is_name(each("", "..", "Acer", "a b", "a/b"))
