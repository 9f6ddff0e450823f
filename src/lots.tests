test "each order of three is about as likely as any other" {
  var lots = Lots("a secret"), counts = Map<List<Int>, Int>()
  for _ in 0..1200 {
    var order: List<Int> = [0, 1, 2]
    lots.shuffle(edit order)
    counts.get_or_insert(order, 0) += 1
  }

  expect counts.size == 6 and counts.all((_, count) => 160 <= count <= 240)
}
