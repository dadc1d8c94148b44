// The names that people give to things. Each is part of a path, and has only one spelling, so that
// a difference in case can't record one thing twice.

// Names a model, a software image or a school, as in "acer-c734".
pub type Name = Text
  where is_name(it), "must be 1 to 64 of a-z, 0-9, '-' and '.', and not begin with '.'"

fn is_name(text: Str) -> Bool {
  1 <= text.size <= 64
    and not text.starts_with(".")
    and text.bytes.all(byte => byte is 'a'..='z' | '0'..='9' | '-' | '.')
}

expect is_name("chromeos-131.0")
expect not is_name(each("", "..", "Acer", "a b", "a/b"))
