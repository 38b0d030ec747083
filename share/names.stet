// What a nickname, a guardian's name or a title may have in it, and when two names are the same.
import calls
import unicode

// Saved names from before these rules still have to open, so the rules aren't on their types.
pub fn check_new_name(name: Str, field: Literal) {
  claim if succeeds { is_plain(name) }

  check_is_plain(name, field)
  if nickname_key(name).is_empty() {
    fail calls.invalid("Enter a name that can be seen.", field: field)
  }
}

pub fn check_is_plain(name: Str, field: Literal) {
  claim succeeds == is_plain(name)

  if not is_plain(name) {
    fail calls.invalid(
      "Line breaks, control characters and direction overrides aren't allowed.",
      field: field,
    )
  }
}

pub fn is_plain(name: Str) -> Bool { not name.chars.any(is_disruptive) }

// For text that was never checked, such as an old title. Each character that isn't plain becomes a
// space.
pub fn plain(text: Str) -> Text {
  var shown = ""
  for c in text.chars {
    shown.push_char(if is_disruptive(c) { ' ' } else { c })
  }

  shown
}

// The joiners and the direction marks aren't here, since ordinary names and emoji need them.
fn is_disruptive(c: Char) -> Bool {
  match c {
    '\u{0}'..='\u{1F}' | '\u{7F}'..='\u{9F}' => true           // control characters
    '\u{2028}' | '\u{2029}' => true                            // the other line breaks
    '\u{202A}'..='\u{202E}' | '\u{2066}'..='\u{2069}' => true  // overrides, embeddings and isolates
    else => false
  }
}

// This ignores capitals, and what a page doesn't show, which includes a second space in a row.
pub fn nickname_key(nickname: Str) -> Text {
  var shown = ""
  for c in nickname.chars {
    if is_blank(c) { shown.push(' ') } else if not is_invisible(c) { shown.push_char(c) }
  }

  unicode.name_key(shown.words().list().join(" "))
}

// A guardian's name is the same whatever its spacing, too.
pub fn guardian_key(name: Str) -> Text { nickname_key(name).replace(" ", "") }

// Unicode doesn't count the empty Braille cell or the null notehead as spaces.
fn is_blank(c: Char) -> Bool { c.is_space() or c is '\u{2800}' | '\u{1D159}' }

// Nor does it count the annotation marks or the object placeholder as ignorable.
fn is_invisible(c: Char) -> Bool {
  unicode.is_default_ignorable(c) or is_disruptive(c) or c is '\u{FFF9}'..='\u{FFFC}'
}
