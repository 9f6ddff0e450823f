// An invitation's code, which is short enough to read aloud and too long to guess.
import ./lots { Lots }
import ./state { State }

// These leave out the characters that look alike, and the vowels, which would spell words.
const alphabet = "BCDFGHJKMNPQRSTVWXZ23456789"
const code_size = 12  // Races that an earlier release saved may have codes of eight.

pub fn unused(db: State, take lots: Lots) -> Text {
  claim every id: Text { db.races.row(id)?.code != result }
  claim result.size == 12

  loop {
    var code = ""
    for _ in 0..code_size { code.push(alphabet[lots.below(alphabet.size)]) }
    if db.races.find(it => it.code, code) is none { return code }
  }
}

// People type a code in lower case, or with gaps between its groups.
pub fn tidy(typed: Str) -> Text { typed.trim().upper_ascii().replace("-", "").replace(" ", "") }

expect tidy(" bcdf-23 45 ") == "BCDF2345"
