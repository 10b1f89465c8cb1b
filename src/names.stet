// The names that people give to districts, routes, lanes and runs.

const punctuation = ascii_set("-_.")

// These appear in paths and in the names of downloads, so they have nothing that needs escaping.
pub type Name = Text
  where is_name(it), "must be 1 to 64 letters, digits and -_. and begin with a letter or a digit"

fn is_name(text: Str) -> Bool {
  1 <= text.size <= 64
    and not punctuation.has(text[0])
    and text.bytes.all(byte => byte.is_letter() or byte.is_digit() or punctuation.has(byte))
}

expect ["A1", "2027-03-01_north.v2", "x".repeat(64)].all(name => is_name(name))
expect not ["", "..", "-1", "a/b", "a b", "é", "x".repeat(65)].any(name => is_name(name))
