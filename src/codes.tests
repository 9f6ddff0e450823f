// A code's length is only worth something if none of it can be told from the rest.
test "each of a code's twelve characters can be any of the alphabet, whatever the others are" {
  drawn = List.filled_by(600, number => unused(State {}, Lots("{number}")))
  expect drawn.all(code => code.size == 12)
  for at in 0..12 {
    expect Set.of(drawn.map(code => code[at])) == Set.of("BCDFGHJKMNPQRSTVWXZ23456789".bytes)

    // Two free characters make about 409 different pairs here, and two that are tied make 27.
    for other in 0..at {
      expect Set.of(drawn.map(code => (code[at], code[other]))).size > 350
    }
  }
}
