// The kinds of name that people give things.

const key_bytes = ascii_set_where(c => c is 'a'..='z' | 'A'..='Z' | '0'..='9' | '_' | '-' | '.')

// Names a site, a variable, a reference category or a record, and is safe in a URL as it is.
pub type Key = Text
  where is_key(it), "must be 1 to 64 letters, digits, _, - or ., and not begin with ."

pub type Label = Text where 1 <= it.char_count() <= 200

fn is_key(text: Str) -> Bool {
  1 <= text.size <= 64 and text.skip(0, key_bytes) == text.size and not text.starts_with(".")
}

expect is_key("C1110") and is_key("fr-nord_2.1") and is_key("a".repeat(64))
expect ["", "..", "a/b", "a b", "blé"].all(text => not is_key(text)) and not is_key("a".repeat(65))
