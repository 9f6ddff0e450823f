// The rule about deadlines takes its limits from this table.
test "a turn lasts as long as the host was told" {
  expect TurnClock.all.map(clock => (Text(clock.label), clock.limit))
    == [("1 minute", 60s), ("10 minutes", 600s), ("1 day", 86_400s)]
}
