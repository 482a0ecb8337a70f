// Which words can be the names of processes.
import unicode

// Returns why the word can't be a name, or none if it can.
pub fn objection_to(word: Str) -> Text? {
  if is_stray(word) {
    "\"{word}\" can't be a name"
  } else if not word.chars.all(is_name_char) {
    "\"{word}\" isn't a name: use letters, digits, _, - and ."
  } else {
    none
  }
}

// In "b or c" or "b -- a remark", such a word would be a running helper, and could hide a deadlock.
pub fn is_stray(word: Str) -> Bool {
  word.lower_ascii() is "and" | "or" | "of" | "delay"
    or word.bytes.all(byte => byte is '_' | '-' | '.')
}

// Most punctuation is refused, so that "b, c" can't quietly create a running process called "b,".
fn is_name_char(char: Char) -> Bool {
  unicode.is_letter(char) or char is '0'..='9' | '_' | '-' | '.'
}
