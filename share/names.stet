// What a nickname or a guardian's name may have in it, and when two count as the same.

// Saved names from before this rule still have to open, so it isn't on their types.
pub fn is_plain(name: Str) -> Bool { not name.chars.any(is_disruptive) }

// The joiners and the direction marks aren't here, since ordinary names and emoji need them.
fn is_disruptive(c: Char) -> Bool {
  match c {
    '\u{0}'..='\u{1F}' | '\u{7F}'..='\u{9F}' => true  // control characters
    '\u{2028}' | '\u{2029}' => true  // the other line breaks
    '\u{202A}'..='\u{202E}' | '\u{2066}'..='\u{2069}' => true  // overrides, embeddings and isolates
    else => false
  }
}
