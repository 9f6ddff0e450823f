// Showing what people type, which may be in any alphabet, among the game's own words.

// Returns text that can't change the order of what's around it. Right-to-left text is put between
// Unicode's isolate marks, which work in a tab's title too. Give it just what was typed, and not a
// sentence that has it.
pub fn isolated(typed: Str) -> Text {
  var shown = "", has_right_to_left = false
  for char in typed.chars {
    if steers_direction(char) { continue }

    // An isolate would stop at the end of a paragraph.
    shown.push_char(if ends_paragraph(char) { ' ' } else { char })
    if is_right_to_left(char) { has_right_to_left = true }
  }

  if has_right_to_left { "\u{2068}{shown}\u{2069}" } else { shown }
}

fn steers_direction(char: Char) -> Bool {
  char is '\u{61c}' | '\u{200e}' | '\u{200f}' | '\u{202a}'..='\u{202e}' | '\u{2066}'..='\u{2069}'
}

fn ends_paragraph(char: Char) -> Bool {
  char is '\n' | '\r' | '\u{1c}'..='\u{1e}' | '\u{85}' | '\u{2029}'
}

// The blocks that Unicode sets aside for such alphabets and their digits.
fn is_right_to_left(char: Char) -> Bool {
  char is '\u{590}'..='\u{8ff}' | '\u{fb1d}'..='\u{fdff}' | '\u{fe70}'..='\u{fefe}'
    | '\u{10800}'..='\u{10fff}' | '\u{1e800}'..='\u{1efff}'
}

expect isolated("D’Arcy 2 👩\u{200d}👧") == "D’Arcy 2 👩\u{200d}👧"
