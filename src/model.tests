// Plays whole races at random, on the real server and on a plain model of NOTES.md, and compares
// what every rider is shown after each step. The request search can't get as far as a swap, since
// it replays old requests and every race is dealt afresh. This one looks before it moves.
import random { Rng }
import server/scenarios { TestClient, kill, start, wait }
import ../share/authors { Author }
import ../share/field { Boast, Choice, Deed, Entry, Field, Rider, Stall, Tag, Turn, Verdict }
import ../share/horses { Horse, Pace }
import ../share/plan { Boasts, Plan }
import ../share/recap
import ../share/riders { Seat }
import ../share/stakes { Outcome }
import ../share/trail { Post, Trail }
import ./account { joined }
import ./hosting
import ./main { play }
import ./moves { Move }
import ./riding
import ./scenes/races { gather, look, saved_strengths }
import ./standings

// ## The model, which calls none of the server's code

data Model {
  finish: Int,
  is_staked: Bool,
  riders: List<Rider>,
  stalls: List<Stall>,
  strengths: List<Int>,
  to_ride: List<Seat>,  // in this round, beginning with the one whose turn it is
  ridden: List<Seat> = [],
  round: Int = 1,
  has_swapped: Bool = false,
  to_judge: Tag? = none,
  story: List<Entry> = [],
  winner: Int? = none,
  handed_over: List<Seat> = [],
  boasts: List<MadeBoast> = [],
  told: List<Outcome> = [],  // to people, and not to stand-ins
}

// What was so when a boast was made, and what its horse's next rider said of it.
data MadeBoast {
  round: Int,
  seat: Seat,
  horse: Horse,
  boasted: Int,
  truth: Int,
  is_stand_ins: Bool,
  taker: Reins? = none,
  choice: Choice? = none,
  was_honest: Bool? = none,  // once its horse is taken
  told_to: List<Seat> = [],
  judge: Reins? = none,
  verdict: Verdict? = none,
}

data Reins { seat: Seat, is_stand_in: Bool }

// A row of the list at the finish.
data Listed {
  round: Int,
  boaster: Reins,
  horse: Horse,
  boasted: Int,
  taker: Reins?,
  choice: Choice?,
  was_honest: Bool?,
  judge: Reins?,
  verdict: Verdict?,
}

fn Model.seat(self) -> Seat { @to_ride[0] }
fn Model.horse(self) -> Horse { @riders[@seat()].horse }
fn Model.space(self) -> Int { @riders[@seat()].space }

fn Model.reins(self) -> Reins {
  Reins { seat: @seat(), is_stand_in: @handed_over.has(@seat()) }
}

fn Model.boast_on(self, horse: Horse) -> Int {
  @boasts.find_last_where(made => made.horse == horse) else panic("someone has left it")
}

fn Model.tell(edit self, deed: Deed) { @story.push(Entry { round: @round, seat: @seat(), deed }) }

// Returns false, and changes nothing, if the move isn't allowed.
fn Model.make(edit self, move: Move) -> Bool {
  if @winner is not none { return false }
  match move {
    :ride(pace) => @ride(pace)
    :swap(horse, boast, choice) => @swap(horse, boast, choice)
    :judge(verdict) => {
      tag = @to_judge.take() else return false
      @tell(:judged(tag.seat, @horse(), verdict))
      at = @boast_on(@horse())
      @boasts[at].judge = @reins()
      @boasts[at].verdict = verdict
      true
    }
  }
}

fn Model.ride(edit self, pace: Pace) -> Bool {
  (seat, horse, spaces) = (@seat(), @horse(), Int(pace) + 1)
  price = if spaces == 1 and @strengths[horse] == 0 { 0 } else { [1, 3, 6][spaces - 1] }
  to = @space() + spaces
  if price > @strengths[horse] or to > @finish { return false }

  @strengths[horse] -= price
  @riders[seat].space = to
  @tell(:rode(pace, to))
  (@has_swapped, @to_judge) = (false, none)
  if to == @finish {
    @winner = seat
    return true
  }

  @ridden.push(@to_ride.remove(0))
  if @to_ride.is_empty() { @begin_round() }
  true
}

fn Model.begin_round(edit self) {
  @round += 1
  for stall in @stalls {
    @strengths[stall.horse] = min(@strengths[stall.horse] + 1, 18)
  }

  for space in 0..@finish {
    for seat in reverse @ridden {
      if @riders[seat].space == space { @to_ride.push(seat) }
    }
  }

  @ridden.clear()
}

fn Model.swap(edit self, horse: Horse, boast: Boast, choice: Choice?) -> Bool {
  (seat, left, space) = (@seat(), @horse(), @space())
  at = @stalls.find_where(stall => stall.horse == horse) else return false
  if @has_swapped or @stalls[at].space != space { return false }
  if (choice is not none) != (@is_staked and @stalls[at].tag is not none) { return false }

  (@has_swapped, @to_judge) = (true, copy @stalls[at].tag)
  @stalls[at] = Stall { space, horse: left, tag: Tag { seat, round: @round, boast } }
  @riders[seat].horse = horse
  @boasts.push(MadeBoast {
    round: @round,
    seat,
    horse: left,
    boasted: boast.strength,
    truth: @strengths[left],
    is_stand_ins: @handed_over.has(seat),
  })

  @tell(:swapped(space, left, boast, horse))
  if copy @to_judge is some(tag) { @test_boast(tag, choice) }
  true
}

fn Model.test_boast(edit self, tag: Tag, choice: Choice?) {
  (made, rest) = (@boast_on(@horse()), @round - tag.round)
  truths: List<Int> = if @strengths[@horse()] == 18 {
    List.filled_by(19, truth => truth).filter(truth => truth + rest >= 18)
  } else {
    [@boasts[made].truth]
  }

  was_honest = truths.any(truth => (tag.boast.strength - truth).abs() <= 1)
  @boasts[made].taker = @reins()
  @boasts[made].choice = choice
  @boasts[made].was_honest = was_honest
  chosen = choice else return
  @tell(:chose(tag.seat, @horse(), chosen))
  changes = match (chosen, was_honest) {
    (:trust, true) => [2, 2]
    (:trust, false) => [0, 4]
    (:call, true) => [-2, 4]
    (:call, false) => [4, -4]
  }

  for i, seat in [@seat(), tag.seat] {
    horse = @riders[seat].horse
    had = @strengths[horse]
    @strengths[horse] = min(max(had + changes[i], 0), 18)
    change = @strengths[horse] - had
    if not @handed_over.has(seat) {
      @told.push(Outcome { at: @story.size - 1, seat, horse, was_honest, change })
      @boasts[made].told_to.push(seat)
    }
  }
}

fn Model.list_for(self, viewer: Int) -> List<Listed> {
  @boasts.map(made => Listed {
    round: made.round,
    boaster: Reins { seat: made.seat, is_stand_in: made.is_stand_ins },
    horse: made.horse,
    boasted: made.boasted,
    taker: made.taker,
    choice: made.choice,
    was_honest: if made.told_to.any(seat => seat == viewer) { made.was_honest } else { none },
    judge: made.judge,
    verdict: made.verdict,
  })
}

// ## A race on both

data Trial {
  id: Text,
  model: Model,
  people: List<TestClient>,
  reins: List<TestClient?>,  // by seat, and none for a hired rider or a stand-in
  stranger: TestClient,
}

// The posts are close together, so that riders often meet each other's horses.
fn Trial.start(people: [TestClient], stranger: TestClient, boasts: Boasts, edit rng: Rng) -> Trial {
  posts = List.filled_by(rng.between(5, 8), i => Post { space: i + 2, horses: rng.between(1, 2) })
  trail = Trail { length: rng.between(10, 13), posts }
  id = gather(people[0], people[1..], plan: Plan { title: "Trial", trail, clock: :brisk, boasts })
  if rng.chance(0.5) { people[0].send(Server.hosting.hire(id, :sal)) }
  people[0].send(Server.hosting.start(id))

  dealt = look(people[0], id).field else panic("it has started")
  var reins: List<TestClient?> = List.filled(dealt.riders.size, none)
  for person in people { reins[look(person, id).my_seat] = copy person }
  model = Model {
    finish: trail.length,
    is_staked: boasts is :staked,
    riders: dealt.riders,
    stalls: dealt.stalls,
    strengths: saved_strengths(id),
    to_ride: List.filled_by(dealt.riders.size, seat => seat),
  }

  Trial { id, model, people, reins, stranger }
}

fn Trial.field(self) -> Field { look(@people[0], @id).field else panic("it has started") }

fn Trial.compare(self) {
  model = @model
  for person in @people {
    seen = look(person, @id)
    field = seen.field else panic("it has started")
    expect field.riders == model.riders
      and field.stalls == model.stalls
      and field.log == model.story
    expect field.order == model.ridden + model.to_ride and field.seat() == model.seat()
    expect (field.round, field.has_swapped) == (model.round, model.has_swapped)
    expect field.to_judge == model.to_judge and field.winner() == model.winner
    own = model.strengths[model.riders[seen.my_seat].horse]
    expect seen.my_strength == (if @reins[seen.my_seat] is none { none } else { some(own) })
    expect seen.my_outcomes == model.told.filter(outcome => outcome.seat == seen.my_seat)
  }
}

// Usually the right rider sends a likely move. Sometimes it's the wrong rider, the wrong horse or a
// screen that's behind.
fn Trial.send_move(edit self, edit rng: Rng) {
  seat = if rng.chance(0.85) { Int(@model.seat()) } else { rng.below(@reins.size) }
  caller = copy (@reins[seat] else if rng.chance(0.5) { @stranger } else { return })
  is_stale = rng.chance(0.05)
  turn = Turn { round: @model.round - (if is_stale { 1 } else { 0 }), horse: @model.horse() }
  move = any_move(@model, edit rng)
  reply = caller.post_call(match move {
    :ride(pace) => Server.riding.ride(@id, turn, pace)
    :swap(horse, boast, choice) => Server.riding.swap(@id, turn, horse, boast, choice: choice)
    :judge(verdict) => Server.riding.judge(@id, turn, verdict)
  })

  expected = if @reins[seat] is none {
    404
  } else if seat != @model.seat() {
    403
  } else if is_stale or not @model.make(move) {
    400
  } else {
    200
  }

  expect reply.status() == expected
}

fn any_move(model: Model, edit rng: Rng) -> Move {
  boast = Boast { strength: rng.between(0, 18), words: "Says {rng.below(100)}" }
  here = model.stalls.filter(stall => stall.space == model.space())
  if rng.chance(if model.to_judge is none { 0.05 } else { 0.6 }) {
    :judge(if rng.chance(0.5) { :honest } else { :foul })
  } else if rng.chance(0.08) {
    :swap(rng.below(30), boast, if rng.chance(0.5) { rng.choice(Choice.all) } else { none })
  } else if rng.choice(here) is some(stall)
      and rng.chance(if model.has_swapped { 0.1 } else { 0.7 }) {
    // Now and then the choice is left out, or sent when there's no stake.
    chooses = (model.is_staked and stall.tag is not none) != rng.chance(0.1)
    :swap(stall.horse, boast, if chooses { rng.choice(Choice.all) } else { none })
  } else {
    :ride(rng.choice(Pace.all) else never)
  }
}

// Waits for the server's own move, and makes the same one in the model.
fn Trial.let_server_move(edit self) {
  due = look(@people[0], @id).due else panic("the race is on")
  wait(Duration.from_ms(max(due.ms() - scenarios.checkpoint().at, 0)) + 500ms)
  if @reins[@model.seat()] is not none {
    @model.tell(:ran_out_of_time)
    expect @model.make(:ride(:one))
    return
  }

  move: Move = match @field().log[@model.story.size].deed {
    :rode(pace, _) => :ride(pace)
    :swapped(_, _, boast, took) => {
      off_by = (boast.strength - @model.strengths[@model.horse()]).abs()
      expect not @model.is_staked or off_by is 0 | 2..=5
      next = @field().log.get(@model.story.size + 1)?.deed
      :swap(took, boast, if next is some(:chose(_, _, choice)) { choice } else { none })
    }
    :judged(_, _, verdict) => {
      expect @model.boasts[@model.boast_on(@model.horse())].was_honest == (verdict is :honest)
      :judge(verdict)
    }
    :ran_out_of_time => panic("only a person runs out of time")
    :chose(_, _, _) => panic("a choice only follows a swap")
  }

  expect @model.make(move)
}

fn Trial.hand_over(edit self, seat: Seat) {
  leaver = @reins[seat].take() else return
  leaver.send(Server.riding.hand_over(@id))
  @model.handed_over.push(seat)
}

data Tally { races: Int = 0, wins: Int = 0, boasts: Int = 0, honest: Int = 0, foul: Int = 0 }

// Adds this finished race to each rider's tally, and compares those with the standings.
fn Trial.compare_standings(self, edit tallies: Map<Text, Tally>) {
  for seat, rider in look(@people[0], @id).riders {
    edit tally = tallies.get_or_insert(rider.name, Tally {})
    own = @model.boasts.filter(made => made.seat == seat and not made.is_stand_ins)
    tally.races += 1
    if @model.winner == seat and not @model.handed_over.has(seat) { tally.wins += 1 }
    tally.boasts += own.size
    tally.honest += own.count(made => made.verdict is some(:honest))
    tally.foul += own.count(made => made.verdict is some(:foul))
  }

  rows = @people[0].send(Server.standings.list())
  expect rows.size == tallies.size
  for row in rows {
    expect tallies.get(row.name) == Tally {
      races: row.races,
      wins: row.wins,
      boasts: row.boasts,
      honest: row.honest,
      foul: row.foul,
    }
  }
}

// Works out each person's list from what they're sent, as their page does.
fn Trial.compare_boasts(self) {
  for person in @people {
    seen = look(person, @id)
    rows = recap.rows(@field().log, seen.riders.map(rider => rider.entrant), seen.my_outcomes)
    expect rows.map(as_listed) == @model.list_for(seen.my_seat)
  }
}

fn as_listed(row: recap.Row) -> Listed {
  Listed {
    round: row.round,
    boaster: as_reins(row.boaster),
    horse: row.horse,
    boasted: row.boasted,
    taker: row.taking.map(it => as_reins(it.taker)),
    choice: row.taking?.choice,
    was_honest: row.taking?.was_honest,
    judge: row.taking?.judgment.map(it => as_reins(it.judge)),
    verdict: row.taking?.judgment?.verdict,
  }
}

fn as_reins(author: Author) -> Reins {
  Reins { seat: author.seat, is_stand_in: author.entrant is :stand_in(_, _) }
}

fn Trial.step(edit self, edit rng: Rng) {
  if @reins[@model.seat()] is none { return @let_server_move() }
  match rng.below(60) {
    0..=2 => @let_server_move()
    3 => {
      kill()
      start([])
    }
    4 => @hand_over(rng.below(@reins.size))
    else => @send_move(edit rng)
  }
}

test "the server plays a race as a plain model does" (seed: Int) with scenarios {
  set_time_limit(2m)
  play(() => {
    var rng = random.new(seed)
    (people, stranger) = (["ann", "bo", "cy"].map(name => joined(name)), joined("mal"))

    // It goes on until a person has judged a boast, which takes two swaps.
    boasts = each(Boasts.all)
    var has_judged = false, tallies = Map<Text, Tally>()
    while not has_judged {
      var trial = Trial.start(people, stranger, boasts, edit rng)
      while trial.model.winner is none {
        trial.step(edit rng)
        trial.compare()
      }

      expect saved_strengths(trial.id) == trial.model.strengths
      trial.compare_standings(edit tallies)
      trial.compare_boasts()
      has_judged = trial.model.story.any(
        entry => entry.deed is :judged(_, _, _) and trial.reins[entry.seat] is not none
      )
    }
  })
}
