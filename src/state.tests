// These tests break each rule in `State.rules` on purpose. The mutations never do, so nothing else
// would notice if a rule were weakened or removed.
import ../share/field { Boast, Choice, Entry, Stall, Tag }
import ../share/horses { Horse, Strength }
import ../share/riders { Entrant }
import ./game { Game, sample_game }
import ./race { sample_race }

// Ann is the host of two races with Bo. "1" hasn't started. In "2" both are at the first post, and
// it's Ann's turn until a minute after the epoch.
fn sample_state() -> State {
  var sample = State {}, playing = sample_game()
  for edit rider in playing.field.riders { rider.space = 2 }
  sample.races.insert("1", sample_race())
  sample.races.insert("2", Race {
    ..sample_race(),
    code: "2",
    field: playing.field,
    due: Moment.epoch() + 1m,
  })

  sample.strengths.insert("2", Private("2", playing.strengths))
  sample
}

// Returns the name of the rule that stops `user_id` from making this edit, if any does.
fn broken_rule(
  user_id: Str,
  before: State = sample_state(),
  role: Int = 0,
  at: Duration = 0s,
  make_edit: fn(edit State),
) -> Text? {
  var after = copy before, tx = saved_state.fake_tx(user_id, Moment.epoch() + at, role)
  make_edit(edit after)
  saved_state.run_rules(before, after, edit tx)
  tx.broken_rule.map(rule => "{rule.text()}")
}

fn is_allowed(user_id: Str, role: Int = 0, make_edit: fn(edit State)) -> Bool {
  broken_rule(user_id, role: role, make_edit) is none
}

// Edits the race that has started, with none of a mutation's checks. If that ends the turn, the
// next rider's ten minutes count from `at`.
fn tamper(edit current: State, at: Duration = 0s, change: fn(edit Game) fails game.Refusal) {
  var race = current.races.get("2") else never
  var playing = Game {
    field: race.field else never,
    strengths: strengths_of(current, "2") else never,
    outcomes: outcomes_of(current, "2") else never,
  }

  turn = (playing.field.round, playing.field.turns_done)
  change(edit playing) catch _ { panic("that move is refused") }
  if playing.field.is_over() {
    race.due = none
  } else if (playing.field.round, playing.field.turns_done) != turn {
    race.due = Moment.epoch() + at + 10m
  }

  race.field = playing.field
  current.races.put("2", race)
  current.strengths.put("2", Private("2", playing.strengths))
  current.outcomes.put("2", Private("2", playing.outcomes))
}

// Swaps without asking whether that's allowed.
fn take_horse(edit playing: Game, horse: Int) {
  (rider, boast) = (playing.field.rider(), Boast { strength: 9 })
  at = playing.field.stalls.find_where(stall => stall.horse == horse) else never
  playing.field.exchange(at, copy boast)
  playing.field.record(:swapped(rider.space, rider.horse, boast, Horse(horse)))
}

test "only staff can set someone else's name" {
  expect is_allowed("ann", current => current.names.put("ann", "Ann"))
  expect not is_allowed("bo", current => current.names.put("ann", "Ann"))
  expect is_allowed("bo", role: Role.staff.rank(), current => current.names.put("ann", "Ann"))
}

test "no account is given a name that's taken" {
  (rule, staff, admin) =
    ("no account is given a name that's taken", Role.staff.rank(), Role.admin.rank())
  var named = sample_state()
  for id in ["sam", "sammy"] { named.names.put(id, "Sam") }

  name: UserName = each(" SAM", "Slick Sal", "Admin", "Sam's stand-in")
  expect broken_rule("cy", before: named, current => current.names.put("cy", name)) == rule
  expect broken_rule("cy", before: named, role: admin, current => current.names.put("di", name))
    == rule
  expect broken_rule("cy", role: staff, current => {
    for id in ["di", "diana"] { current.names.put(id, "Di") }
  }) == rule

  expect broken_rule("sam", before: named, current => current.names.put("sam", "sam")) is none
  expect is_allowed("cy", role: admin, current => current.names.put("cy", "Admin"))
}

test "no account is given a name that can't be seen, but an old one may keep it" {
  expect broken_rule("cy", current => current.names.put("cy", "\u{3164}"))
    == "no account is given a name that can't be seen"

  var named = sample_state()
  named.names.put("cy", "\u{3164}")
  expect broken_rule("cy", before: named, current => current.names.put("cy", "\u{3164} ")) is none
}

test "only its riders talk in a race, each in their own name" {
  expect is_allowed("bo", current => current.remarks.put(("1", "a"), Remark {
    author_id: "bo",
    words: "Hi",
  }))

  expect not is_allowed(each("ann", "mal"), current => current.remarks.put(("1", "a"), Remark {
    author_id: "mal",
    words: "Hi",
  }))
}

test "nobody opens a race in someone else's name" {
  another = Race { ..sample_race(), code: "BCDFGHJK2345", entrants: [:person("ann")] }
  expect is_allowed("ann", current => current.races.put("3", another))
  expect broken_rule("bo", current => current.races.put("3", another))
    == "nobody opens a race in someone else's name"
}

test "a race keeps its host, and only they say who else rides" {
  rule = "a race keeps its host, and only they say who else rides"
  expect broken_rule("bo", current => _ =
      current.races.update("1", race => { race.host_id = "bo" }))
    == rule
  expect broken_rule("bo", current => {
    start_race(edit current, _ => {})
    _ = current.races.update("1", race => { race.host_id = "bo" })
  }) == rule

  var gathering = sample_state()
  enter(edit gathering, :person("cy"))
  enter(edit gathering, :hired(:abe))
  expect broken_rule(
    each("ann", "cy"),
    before: gathering,
    current => drop(edit current, :person("cy")),
  ) is none
  expect broken_rule("bo", before: gathering, current => match each(0..4) {
    0 => drop(edit current, :person("cy"))
    1 => drop(edit current, :hired(:abe))
    2 => enter(edit current, :hired(:sal))
    else => _ = current.races.update("1", race => { race.code = "another" })
  }) == rule
}

test "a new invitation is too long to guess" {
  (id, code) = (each("1", "3"), each("BCDFGHJK234", "BCDFGHJK2345"))
  race = Race { ..sample_race(), code, entrants: [:person("ann")] }
  expect broken_rule("ann", current => current.races.put(id, race))
    == (if code.size == 12 { none } else { some("a new invitation is too long to guess") })
}

test "only the host changes or removes a trail, and only before the start" {
  var longer = sample_race()
  longer.plan.trail.length = 20
  expect is_allowed("ann", current => current.races.put("1", longer))
  expect not is_allowed("bo", current => current.races.put("1", longer))
  expect not is_allowed("bo", current => current.races.remove("1"))
  expect not is_allowed("ann", current => _ =
    current.races.update("2", race => { race.plan = longer.plan }))
}

// Starts race "1" on the sample game, after `change` has had its way with that.
fn start_race(edit current: State, change: fn(edit Field)) {
  Game { field: dealt, strengths, outcomes: _ } = sample_game([10, 16, 5, 8, 0])
  var field = dealt
  change(edit field)
  current.races.put("1", Race { ..sample_race(), field, due: Moment.epoch() + 10m })
  current.strengths.put("1", Private("1", strengths))
  current.starts.put("ann", [Start { race_id: "1", at: Moment.epoch() }])
}

test "each start is counted against its host" {
  expect broken_rule("ann", current => {
    start_race(edit current, _ => {})
    (host, race_id, at) = each(("bo", "1", 0s), ("ann", "2", 0s), ("ann", "1", -24h))
    current.starts.remove("ann")
    current.starts.put(host, [Start { race_id, at: Moment.epoch() + at }])
  }) == "each start is counted against its host"
}

test "a start counts for 24 hours, and a host has up to 100" {
  rule = "a start counts for 24 hours, and a host has up to 100"
  var busy = sample_state()
  hundred = List.filled_by(100, number => Start { race_id: "old {number}", at: Moment.epoch() })
  busy.starts.put("ann", hundred)
  expect broken_rule("ann", before: busy, at: 24h - 1ms, current => match each(0..3) {
    0 => current.starts.put("ann", hundred + [Start { race_id: "1", at: Moment.epoch() }])
    1 => current.starts.put("ann", hundred[1..])
    else => current.starts.remove("ann")
  }) == rule

  expect broken_rule("ann", before: busy, at: 24h, current => current.starts.remove("ann")) is none
}

const sample_tag = Tag { seat: 1, round: 1, boast: Boast { strength: 7, words: "Sound as a bell" } }

test "the host starts everyone level, on the trail as laid out" {
  rule = "the host starts everyone level, on the trail as laid out"
  expect is_allowed("ann", current => start_race(edit current, _ => {}))
  expect broken_rule(each("bo", ""), current => start_race(edit current, _ => {})) == rule
  expect broken_rule("ann", current => start_race(edit current, field => match each(0..14) {
    0 => field.finish = 11
    1 => field.stalls.push(Stall { space: 4, horse: 9 })
    2 => field.stalls.push(Stall { space: 6, horse: 9 })
    3 => field.stalls[0].space = 6
    4 => field.stalls.truncate(2)
    5 => field.riders[0].space = 1
    6 => field.order = [0, 0]
    7 => field.round = 2
    8 => field.turns_done = 1
    9 => field.has_swapped = true
    10 => field.stalls[0].tag = sample_tag
    11 => field.to_judge = sample_tag
    12 => field.is_staked = true
    else => field.record(:ran_out_of_time)
  })) == rule
}

test "the finish and the stalls stay where they are" {
  expect broken_rule("ann", current => tamper(edit current, it => match each(0..4) {
    0 => it.field.finish = 11
    1 => it.field.stalls[2].space = 2
    2 => it.field.stalls.push(Stall { space: 2, horse: 9 })
    else => it.field.stalls.truncate(2)
  })) == "the finish and the stalls stay where they are"
}

test "nobody plays your turn until your time is up" {
  expect is_allowed("ann", current => tamper(edit current, it => it.ride(:two)))
  expect broken_rule(each("bo", ""), at: 59s, current => tamper(edit current, it => it.ride(:two)))
    == "nobody plays your turn until your time is up"
  expect broken_rule("", at: 1m, current => tamper(edit current, at: 1m, time_out)) is none
}

fn time_out(edit playing: Game) {
  playing.field.record(:ran_out_of_time)
  playing.ride(:one)
}

test "the story says that you ran out of time just when you did" {
  rule = "the story says who ran out of time"
  expect broken_rule("", at: 1m, current => tamper(edit current, at: 1m, it => it.ride(:one)))
    == rule
  expect broken_rule("ann", current => tamper(edit current, time_out)) == rule
}

fn enter(edit current: State, entrant: Entrant) {
  _ = current.races.update("1", race => race.entrants.push(copy entrant))
}

fn drop(edit current: State, entrant: Entrant) {
  _ = current.races.update("1", race => race.entrants.retain(other => other != entrant))
}

test "a person enters a race by their own call, and once" {
  rule = "a person enters a race by their own call, and once"
  expect is_allowed("cy", current => enter(edit current, :person("cy")))
  expect is_allowed("ann", current => enter(edit current, :hired(:abe)))
  expect broken_rule(
    "ann",
    current => enter(edit current, each(:person("cy"), :person("ann"), :stand_in("cy", 0))),
  ) == rule
  expect broken_rule("ann", current => current.races.put("3", Race { ..sample_race(), code: "3" }))
    == rule
}

test "nobody takes your saddle unless you hand it over" {
  expect is_allowed("bo", current => _ =
    current.races.update("2", race => { race.entrants[1] = :stand_in("bo", 0) }))
  expect broken_rule("ann", current => _ = current.races.update("2", race => {
    race.entrants[1] = each(:stand_in("bo", 0), :person("ann"), :hired(:abe))
  })) == "nobody takes your saddle unless you hand it over"
}

test "nothing moves once a race is won" {
  var won = sample_state()
  tamper(edit won, it => { it.field.riders[1].space = 10 })
  expect broken_rule("ann", before: won, current => tamper(edit current, it => {
    it.field.turns_done = 1
  })) == "nothing moves once a race is won"
}

test "a swap is made at a post, and is final" {
  rule = "a swap is made at a post, and is final"
  expect is_allowed("ann", current => tamper(edit current, it => take_horse(edit it, 2)))
  expect broken_rule("ann", current => tamper(edit current, it => take_horse(edit it, 4))) == rule

  var swapped = sample_state()
  tamper(edit swapped, it => take_horse(edit it, 2))
  expect broken_rule(
    "ann",
    before: swapped,
    current => tamper(edit current, it => take_horse(edit it, 0)),
  ) == rule
  expect broken_rule("ann", before: swapped, current => tamper(edit current, it => {
    it.field.has_swapped = false
  })) == rule
}

test "strength changes only by riding, resting or a stake" {
  rule = "strength changes only by riding, resting or a stake"
  expect broken_rule("ann", current => tamper(edit current, it => {
    it.field.riders[0].space += each(1, 2, 3, 4, -1)
  })) == rule

  expect broken_rule("ann", current => tamper(edit current, it => {
    it.strengths[each(0, 1, 2)] += each(1, -1)
  })) == rule

  expect broken_rule("ann", current => tamper(edit current, it => { it.field.round += 1 })) == rule
  expect broken_rule("ann", current => current.strengths.remove("2")) == rule
}

test "a race starts with the strengths that its riders are told to expect" {
  expect broken_rule("ann", current => {
    start_race(edit current, _ => {})
    dealt: [Strength] = each([9, 14, 5, 8, 0], [12, 17, 5, 8, 0], [12, 14, 5, 8, 9], [])
    current.strengths.put("1", Private("1", sample_game(dealt).strengths))
    if dealt.is_empty() { current.strengths.remove("1") }
  }) == "strength changes only by riding, resting or a stake"
}

test "a race that was saved without its strengths isn't taken for a sound one" {
  var damaged = sample_state()
  damaged.strengths.remove("2")
  expect broken_rule("bo", before: damaged, current => hand_over(edit current, 1, "bo", 1m))
    == "a race that has started has its strengths"
}

fn set_due(edit current: State, due: Duration?, id: Str = "2") {
  _ = current.races.update(id, race => { race.due = due.map(it => Moment.epoch() + it) })
}

const time_rule = "a turn gets its whole time, and no more"

test "nobody moves a deadline in the middle of a turn, not even its rider" {
  due: Duration? = each(some(0s), some(59s), some(61s), some(10m), none)
  expect broken_rule(each("ann", "bo", ""), current => set_due(edit current, due)) == time_rule
  expect broken_rule("ann", current => {
    tamper(edit current, it => take_horse(edit it, 2))
    set_due(edit current, due)
  }) == time_rule
}

test "a turn begins with just the race's time limit" {
  due: Duration? = each(some(0s), some(1m), some(599s), some(601s), none)
  expect broken_rule("ann", current => {
    tamper(edit current, it => it.ride(:one))
    set_due(edit current, due)
  }) == time_rule

  expect broken_rule("ann", current => {
    start_race(edit current, _ => {})
    set_due(edit current, due, id: "1")
  }) == time_rule
}

test "no clock runs before the start or after the finish" {
  expect broken_rule("ann", current => set_due(edit current, 1m, id: "1")) == time_rule

  var nearly = sample_state()
  tamper(edit nearly, it => { it.field.riders[0].space = 9 })
  expect broken_rule("ann", before: nearly, current => tamper(edit current, it => it.ride(:one)))
    is none
  expect broken_rule("ann", before: nearly, current => {
    tamper(edit current, it => it.ride(:one))
    set_due(edit current, each(1m, 10m))
  }) == time_rule
}

fn hand_over(edit current: State, seat: Int, user_id: Str, due: Duration?) {
  _ = current.races.update("2", race => { race.entrants[seat] = :stand_in(user_id, 0) })
  set_due(edit current, due)
}

test "handing over the reins ends your own time, and nobody else's" {
  expect is_allowed("ann", current => hand_over(edit current, 0, "ann", 1s))
  expect broken_rule("ann", current => hand_over(edit current, 0, "ann", each(some(1m), none)))
    == time_rule
  expect broken_rule("bo", current => hand_over(edit current, 1, "bo", 1s)) == time_rule
}

const order_rule = "only the rider whose turn it is moves, and no turn is skipped"

test "a rider can't use their turn to ride for another, or to take another's turn away" {
  expect broken_rule("ann", current => tamper(edit current, it => match each(0..5) {
    0 => {
      it.field.riders[1].space += 1
      it.strengths[1] -= 1
    }
    1 => it.field.turns_done = 1
    2 => it.field.order = [0, 0]
    3 => {
      it.ride(:one)
      it.field.turns_done = 0
    }
    else => {
      it.ride(:one)
      it.field.order = [1, 0]
    }
  })) == order_rule
}

test "everyone has a turn in the next round" {
  var last_turn = sample_state()
  tamper(edit last_turn, it => it.ride(:one))
  expect broken_rule("bo", before: last_turn, current => tamper(edit current, it => it.ride(:one)))
    is none
  expect broken_rule("bo", before: last_turn, current => tamper(edit current, it => {
    it.ride(:one)
    if each(true, false) { it.field.order = [1, 1] } else { it.field.turns_done = 1 }
  })) == order_rule
}

test "out of time, you go one space and keep your horse" {
  expect broken_rule(
    each("bo", ""),
    at: 1m,
    current => tamper(edit current, at: 1m, it => match each(0..3) {
      0 => it.ride(:two)
      1 => it.ride(:three)
      else => it.swap(2, Boast { strength: 9 })
    }),
  ) == "out of time, you go one space and keep your horse"

  // A rider whose own move is late may still choose it.
  expect broken_rule("ann", at: 2m, current => tamper(edit current, at: 2m, it => it.ride(:three)))
    is none
}

// Ann has left horse 0 with a boast and ridden on, and it's Bo's turn at the same post.
fn after_a_boast() -> State {
  var sample = sample_state()
  tamper(edit sample, it => {
    take_horse(edit it, 2)
    it.ride(:one)
  })

  sample
}

// Bo has taken that horse, and may judge the boast.
fn before_a_verdict() -> State {
  var sample = after_a_boast()
  tamper(edit sample, it => take_horse(edit it, 0))
  sample
}

// The rule that stops Bo from doing this to the race, if any does.
fn stops_bo(before: State, change: fn(edit Game) fails game.Refusal) -> Text? {
  broken_rule("bo", before: before, current => tamper(edit current, change))
}

test "a turn begins afresh, so nobody judges a boast or loses a swap for another's horse" {
  rule = "a turn begins with no swap made and no boast to judge"
  expect stops_bo(before_a_verdict(), it => it.ride(:one)) is none
  expect stops_bo(before_a_verdict(), it => {
    tag = copy it.field.to_judge
    it.ride(:one)
    if each(true, false) { it.field.to_judge = tag } else { it.field.has_swapped = true }
  }) == rule
}

// If it could be, a refused gallop would show the new horse's strength and take the swap back.
test "a swap isn't saved in one change with a ride" {
  expect broken_rule("ann", current => tamper(edit current, it => {
    take_horse(edit it, 2)
    it.ride(:one)
    it.field.has_swapped = each(true, false)
    (it.strengths[0], it.strengths[2]) = (11, 5)  // All that the rule about strength asks.
  })) is not none
}

test "a boast stays with its horse, as it was made" {
  rule = "a boast stays with its horse, as it was made"
  expect stops_bo(after_a_boast(), it => match each(0..5) {
    0 => it.field.stalls[0].tag = none
    1 => it.field.stalls[0].tag = Tag { seat: 0, round: 1, boast: Boast { strength: 8 } }
    2 => it.field.stalls[1].tag = sample_tag
    3 => it.field.stalls[0].horse = 9
    else => it.field.to_judge = sample_tag
  }) == rule
}

test "a swap adds one boast, in the rider's own name, and brings the horse's to be judged" {
  expect stops_bo(after_a_boast(), it => take_horse(edit it, each(0, 3))) is none
  expect stops_bo(after_a_boast(), it => {
    take_horse(edit it, 0)
    match each(0..6) {
      0 => it.field.stalls[0].tag = Tag { ..sample_tag, seat: 0 }
      1 => it.field.stalls[0].tag = Tag { ..sample_tag, round: 0 }
      2 => it.field.stalls[0].horse = 9
      3 => it.field.stalls[1].tag = sample_tag
      4 => it.field.to_judge = sample_tag
      else => it.field.to_judge = none
    }
  }) == "a boast stays with its horse, as it was made"
}

const story_rule = "the story tells what was done, and is never rewritten"

test "a boast or a verdict in the story stays as it was made" {
  var judged = before_a_verdict()
  tamper(edit judged, it => game.judge(edit it.field, :foul))
  expect stops_bo(judged, it => match each(0..4) {
    0 => it.field.log[0].deed = :swapped(2, 0, Boast { strength: 12 }, 2)
    1 => it.field.log[3].deed = :judged(0, 0, :honest)
    2 => it.field.log.truncate(3)
    else => it.field.record(:judged(0, 0, :foul))
  }) == story_rule
}

test "a boast is judged once, by the rider who took its horse" {
  expect stops_bo(before_a_verdict(), it => game.judge(edit it.field, each(:honest, :foul))) is none
  expect stops_bo(before_a_verdict(), it => {
    game.judge(edit it.field, :foul)
    match each(0..6) {
      0 => it.field.record(:judged(0, 0, :foul))
      1 => it.field.log[3].seat = 0
      2 => it.field.log[3].round = 2
      3 => it.field.log[3].deed = :judged(1, 0, :foul)
      4 => it.field.log[3].deed = :judged(0, 2, :foul)
      else => it.field.to_judge = Tag { seat: 0, round: 1, boast: Boast { strength: 9 } }
    }
  }) == story_rule

  expect broken_rule(
    "",
    before: before_a_verdict(),
    at: 10m,
    current => tamper(edit current, at: 10m, it => {
      game.judge(edit it.field, :foul)
      it.ride(:one)
    }),
  ) == "out of time, you go one space and keep your horse"
}

test "the story has every ride, as it was ridden" {
  expect stops_bo(after_a_boast(), it => {
    it.ride(:two)
    match each(0..5) {
      0 => it.field.log.truncate(2)
      1 => it.field.log.push(copy it.field.log[2])
      2 => it.field.log[2].deed = :rode(:one, 4)
      3 => it.field.log[2].deed = :rode(:two, 5)
      else => it.field.log.push(Entry { round: 1, seat: 1, deed: :ran_out_of_time })
    }
  }) == story_rule
}

test "the story has every swap, with the boast that's on the horse" {
  expect stops_bo(after_a_boast(), it => {
    take_horse(edit it, 3)
    match each(0..4) {
      0 => it.field.log.truncate(2)
      1 => it.field.log[2].deed = :swapped(2, 1, Boast { strength: 8 }, 3)
      2 => it.field.log[2].deed = :swapped(2, 1, Boast { strength: 9 }, 0)
      else => it.field.log[2].deed = :swapped(6, 1, Boast { strength: 9 }, 3)
    }
  }) == story_rule
}

// ## Stakes

// As after_a_boast, in a staked race. Ann said 9 of horse 0, which has 12, and her own has 4.
fn after_a_staked_lie() -> State {
  var sample = after_a_boast()
  tamper(edit sample, it => { it.field.is_staked = true })
  sample
}

fn call_the_bluff(edit playing: Game) { playing.swap(0, Boast { strength: 9 }, :call) }

test "a race stays staked, or just talk" {
  expect stops_bo(each(after_a_boast(), after_a_staked_lie()), it => {
    it.field.is_staked = not it.field.is_staked
  }) == "a race stays staked, or just talk"
}

test "a staked boast that's taken is settled once, by the table, and no other is" {
  rule = "strength changes only by riding, resting or a stake"
  expect stops_bo(after_a_staked_lie(), it => it.swap(0, Boast { strength: 9 }, each(Choice.all)))
    is none
  expect stops_bo(after_a_staked_lie(), it => take_horse(edit it, 0)) == rule
  expect stops_bo(after_a_staked_lie(), it => {
    call_the_bluff(edit it)
    match each(0..6) {
      0 => it.strengths[0] = 12
      1 => it.strengths[0] = 18
      2 => it.strengths[2] = 4
      3 => it.strengths[1] += 4
      4 => it.field.log[3].deed = :chose(0, 0, :trust)
      else => it.field.log.truncate(3)
    }
  }) == rule

  expect stops_bo(after_a_boast(), it => {
    it.field.is_staked = true
    call_the_bluff(edit it)
    it.field.is_staked = false
  }) == rule

  var settled = after_a_staked_lie()
  tamper(edit settled, call_the_bluff)
  expect stops_bo(settled, it => {
    it.field.record(:chose(0, 0, :call))
    it.strengths[0] = 18
  }) == rule
}

test "a stake's two riders are each told its outcome, for good" {
  rule = "a stake's two riders are each told its outcome, for good"
  expect stops_bo(after_a_staked_lie(), it => {
    call_the_bluff(edit it)
    match each(0..7) {
      0 => it.outcomes.clear()
      1 => it.outcomes.push(copy it.outcomes[0])
      2 => it.outcomes[1].seat = 1
      3 => it.outcomes[1].horse = 1
      4 => it.outcomes[1].change = -3
      5 => it.outcomes[0].was_honest = true
      else => it.outcomes[0].at = 0
    }
  }) == rule

  var settled = after_a_staked_lie()
  tamper(edit settled, call_the_bluff)
  expect stops_bo(settled, it => { it.outcomes[1].change = 0 }) == rule
  expect broken_rule("bo", before: settled, current => current.outcomes.remove("2")) == rule
}

test "the story has one choice for each stake, against whoever made the boast" {
  expect stops_bo(after_a_staked_lie(), it => {
    call_the_bluff(edit it)
    match each(0..3) {
      0 => it.field.log[3].deed = :chose(1, 0, :call)
      1 => it.field.log[3].deed = :chose(0, 3, :call)
      else => {
        it.field.record(:chose(0, 0, :call))
        for edit outcome in it.outcomes { outcome.at += 1 }
      }
    }
  }) == story_rule

  expect stops_bo(after_a_staked_lie(), it => {
    take_horse(edit it, 3)
    it.field.record(:chose(0, 3, :call))
  }) == story_rule
}
