// Things to say about a horse, for computer riders and for people who are stuck for words.
import ./field { BoastWords }

const spent: List<BoastWords> = [
  "Couldn't outrun a fence post.",
  "I carried this one the last mile.",
  "Asleep on all four feet.",
]

const middling: List<BoastWords> = [
  "Some miles left in there yet.",
  "Steady as a Sunday.",
  "A drink of water and good as new.",
]

const fresh: List<BoastWords> = [
  "Fresh horse, honest!",
  "Barely broke a sweat.",
  "I only swap out of kindness.",
]

pub fn suited_to(claimed: Int) -> List<BoastWords> {
  if claimed < 4 { spent } else if claimed < 9 { middling } else { fresh }
}
