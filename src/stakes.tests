// The cases of a stake, on the real server. A deal is drawn by lot, so each scene begins from a
// race that another program has saved, with just the strengths that it needs.
import tasks
import server/members
import server/private_rows { Private }
import server/rules
import server/saved_state
import server/scenarios { TestClient, kill, run_command, start, stored_rows, wait }
import server/store
import ../share/field { Boast, Choice, Entry, Field, Rider, Stall, Tag, Verdict }
import ../share/horses { Horse, Strength, herd_size }
import ../share/plan { Plan }
import ../share/riders { Entrant }
import ../share/trail { Post, Trail }
import ./account { signed_in }
import ./game { Strengths }
import ./main { settings_for_scenes }
import ./race { Race }
import ./riding
import ./scenes/races { look, saved_strengths }
import ./standings
import ./state
import ./watching

with scenarios

pub const cricket: Horse = 22
pub const juniper: Horse = 11
pub const biscuit: Horse = 0  // Bo's
pub const thunder: Horse = 1  // Cy's
pub const pepper: Horse = 4   // Nobody has ridden her, and she waits further on.

// Cy hosts Ann and Bo. Ann left Cricket at a post, and is on Juniper. Now Bo is there, and it's his
// turn.
pub data Case {
  boasted: Strength,
  left_with: Strength = 3,
  left_in: Int = 3,
  taken_in: Int = 5,
  anns: Strength = 9,
  is_abe_for_bo: Bool = false,
}

pub fn Case.trail(self) -> Trail {
  Trail { length: 10, posts: [Post { space: 4, horses: 1 }, Post { space: 5, horses: 1 }] }
}

pub fn Case.field(self) -> Field {
  boast = Boast { strength: @boasted }
  Field {
    finish: 10,
    riders: [
      Rider { space: 6, horse: juniper },
      Rider { space: 4, horse: biscuit },
      Rider { space: 5, horse: thunder },
    ],
    stalls: [
      Stall { space: 4, horse: cricket, tag: Tag { seat: 0, round: @left_in, boast } },
      Stall { space: 5, horse: pepper },
    ],
    order: [1, 2, 0],
    round: @taken_in,
    log: [Entry { round: @left_in, seat: 0, deed: :swapped(4, cricket, boast, juniper) }],
    is_staked: true,
  }
}

pub fn Case.strengths(self) -> Strengths {
  var all: Strengths = List.filled(herd_size, 0)
  all[cricket] = min(@left_with + @taken_in - @left_in, 18)
  (all[juniper], all[biscuit], all[thunder], all[pepper]) = (@anns, 1, 8, 7)
  all
}

// A race that has started. Its host is whoever has the last saddle that a person entered.
pub data Setup { plan: Plan, entrants: List<Entrant>, field: Field, strengths: Strengths }

fn Case.setup(self, ids: [Text]) -> Setup {
  taker: Entrant = if @is_abe_for_bo { :hired(:abe) } else { :person(ids[1]) }
  Setup {
    plan: Plan { title: "Mail run", trail: @trail(), clock: :easy, boasts: :staked },
    entrants: [:person(ids[0]), taker, :person(ids[2])],
    field: @field(),
    strengths: @strengths(),
  }
}

// The same tables, with none of the rules.
type Staged {
  names: store.Table<Text, Text> = store.Table(),
  races: store.Table<Text, Race> = store.Table(),
  strengths: store.Table<Text, Private<Strengths>> = store.Table(),
}

Staged is store.Tables

Staged is saved_state.Stored {
  keeps_members = true
  keeps_jobs = true

  fn rules(_before: Staged, _after: Staged, edit _tx: saved_state.Tx) {}
}

const staged = saved_state.Database<Staged>.new()

fn save(stage: fn([Text]) -> List<Setup>) {
  with saved_state.Store = staged.open(state.store_options) {
    password = members.hash_password("a-password", staged)
    staged.change(rules.no_caller(), (db, tx) => {
      var ids = List<Text>()
      for name in ["Ann", "Bo", "Cy"] {
        id = copy members.add_account(
          edit tx,
          "{name.lower_ascii()}@example.com",
          password,
          staged,
        ).id
        db.names.insert(id, name)
        ids.push(id)
      }

      for number, setup in stage(ids) {
        id: Text = "race-{number}"
        var race = Race {
          host_id: setup.entrants.filter_map(it => it.account()).last() else panic("someone hosts"),
          code: "code-{number}",
          plan: setup.plan,
          opened: tx.now,
          entrants: setup.entrants,
          field: setup.field,
        }

        race.start_clock(tx.now)
        db.races.insert(id, race)
        db.strengths.insert(id, Private(id, setup.strengths))
      }
    })

    staged.close()
  }
}

pub data Trio { id: Text, ann: TestClient, bo: TestClient, cy: TestClient }

pub fn play_case(case: Case, scene: fn(Trio)) { play_cases([case], races => scene(races[0])) }

fn play_cases(cases: [Case], scene: fn([Trio])) {
  play_staged(cases.size, (number, ids) => cases[number].setup(ids), scene)
}

// `stage` is given each race's number, and Ann's, Bo's and Cy's ids.
pub fn play_staged(count: Size, stage: fn(Int, [Text]) -> Setup, scene: fn([Trio])) {
  scenarios.run(
    main.main,
    autostart: false,
    settings: settings_for_scenes(),
    other_programs: _ => {
      save(ids => List.filled_by(count, number => stage(number, ids)))
      0
    },
    () => {
      expect run_command("", program: "stage").exit_code == 0
      start([])
      (ann, bo, cy) = (signed_in("ann"), signed_in("bo"), signed_in("cy"))
      scene(List.filled_by(count, number => Trio { id: "race-{number}", ann, bo, cy }))
    },
  )
}

pub fn Trio.field(self) -> Field { look(@cy, @id).field else panic("it has started") }

pub fn Trio.take_cricket(self, choice: Choice?) {
  @bo.send(Server.riding.swap(@id, @field().turn(), cricket, Boast { strength: 1 }, choice: choice))
}

// For whoever's turn it is.
pub fn Trio.ride(self, pace: horses.Pace) {
  [copy @ann, copy @bo, copy @cy][@field().seat()].send(
    Server.riding.ride(@id, @field().turn(), pace)
  )
}

// Cricket's and Juniper's, from the server's disk.
pub fn Trio.strengths(self) -> (Int, Int) {
  all = saved_strengths(@id)
  (all[cricket], all[juniper])
}

fn Trio.changes(self, rider: TestClient) -> List<(Horse, Bool, Int)> {
  look(rider, @id).my_outcomes.map(it => (it.horse, it.was_honest, it.change))
}

test "a stake is settled by the table, and each of its riders is told of their own horse" {
  // The case and the choice, whether it was honest, and what Cricket and Juniper then have.
  (case, choice, was_honest, bos, anns) = each(
    (Case { boasted: 4 }, Choice.trust, true, 7, 11),
    (Case { boasted: 3 }, Choice.trust, true, 7, 11),
    (Case { boasted: 2 }, Choice.trust, true, 7, 11),
    (Case { boasted: 4 }, Choice.call, true, 3, 13),
    (Case { boasted: 3 }, Choice.call, true, 3, 13),
    (Case { boasted: 2 }, Choice.call, true, 3, 13),
    (Case { boasted: 5 }, Choice.trust, false, 5, 13),
    (Case { boasted: 1 }, Choice.trust, false, 5, 13),
    (Case { boasted: 5 }, Choice.call, false, 9, 5),
    (Case { boasted: 1 }, Choice.call, false, 9, 5),
    (Case { boasted: 5, anns: 1 }, Choice.call, false, 9, 0),
    (Case { boasted: 4, anns: 17 }, Choice.trust, true, 7, 18),
    (Case { boasted: 1, left_with: 1, left_in: 5 }, Choice.call, true, 0, 13),
    (Case { boasted: 12, left_with: 15, left_in: 2, taken_in: 7 }, Choice.call, true, 16, 13),
    (Case { boasted: 18, left_with: 15, left_in: 2, taken_in: 7 }, Choice.call, true, 16, 13),
    (Case { boasted: 11, left_with: 15, left_in: 2, taken_in: 7 }, Choice.call, false, 18, 5),
  )

  play_case(case, race => {
    var expected = saved_strengths(race.id)
    found = expected[cricket]
    race.take_cricket(choice)
    (expected[cricket], expected[juniper]) = (bos, anns)
    expect saved_strengths(race.id) == expected
    expect look(race.bo, race.id).my_strength == bos and look(race.ann, race.id).my_strength == anns
    expect race.changes(race.bo) == [(cricket, was_honest, bos - found)]
    expect race.changes(race.ann) == [(juniper, was_honest, anns - case.anns)]
    expect race.changes(race.cy) == []
      and race.field().log.last()?.deed == some(:chose(0, cricket, choice))
  })
}

test "a stake counts for this turn's ride, and a verdict changes nothing" {
  play_case(Case { boasted: 5, anns: 1 }, race => {
    race.take_cricket(:call)
    race.bo.send(Server.riding.judge(race.id, race.field().turn(), :honest))
    expect race.strengths() == (9, 0)
    for pace in [horses.Pace.three, :one, :one] { race.ride(pace) }
    expect race.strengths() == (3, 0) and race.field().riders[0].space == 7
  })
}

// All that they can ask about this race, with its id and its invitation left out.
fn Trio.sent_to(self, rider: TestClient) -> Text {
  rider.post_call(Server.watching.race(@id)).body
    .replace(@id, "")
    .replace(look(rider, @id).code, "")
}

test "a taker can't tell what the stake did to the boaster's horse" {
  play_cases([Case { boasted: 5 }, Case { boasted: 5, anns: 1 }], races => {
    for race in races { race.take_cricket(:call) }
    expect races[0].sent_to(races[0].bo) == races[1].sent_to(races[1].bo)
  })
}

test "a third rider can't tell an honest boast from a lie, and nor can one who has left" {
  play_cases([Case { boasted: 4 }, Case { boasted: 4, left_with: 7 }], races => {
    (first, second, has_ann_left) = (races[0], races[1], each(true, false))
    outsider = if has_ann_left { first.ann } else { first.cy }
    for race in races {
      if has_ann_left { race.ann.send(Server.riding.hand_over(race.id)) }
      race.take_cricket(:call)
    }

    expect first.strengths() == (3, 13) and second.strengths() == (13, 5)
    expect first.sent_to(outsider) == second.sent_to(outsider)
    if has_ann_left { return }

    // Only the deadlines differ, since the moves are made one after the other.
    while not first.field().is_over() {
      for race in races { race.ride(:one) }
      (one, other) = (look(outsider, first.id), look(outsider, second.id))
      expect one == watching.RaceView { ..other, id: one.id, code: one.code, due: one.due }
    }

    expect outsider.send(Server.standings.list())
        .map(it => (it.name, it.races, it.boasts, it.honest, it.foul))
      == [("Ann", 2, 2, 0, 0), ("Bo", 2, 2, 0, 0), ("Cy", 2, 0, 0, 0)]
  })
}

test "a swap without its choice is refused, and an unridden horse has no stake" {
  play_case(Case { boasted: 5 }, race => {
    before = stored_rows("races") + stored_rows("strengths")
    expect race.take_cricket(none) fails e and e.message == "Take their word, or call the bluff."
    expect stored_rows("races") + stored_rows("strengths") == before

    race.ride(:one)
    (strengths, turn, boast) =
      (saved_strengths(race.id), race.field().turn(), Boast { strength: 0 })
    expect race.cy.send(Server.riding.swap(race.id, turn, pepper, boast, choice: :call)) fails e
      and e.message == "There's no stake on that horse."
    race.cy.send(Server.riding.swap(race.id, turn, pepper, boast))
    expect saved_strengths(race.id) == strengths and stored_rows("outcomes").is_empty()
  })
}

test "a swap that's sent with both choices at once is settled once" {
  play_case(Case { boasted: 5 }, race => {
    turn = race.field().turn()
    simulate(only: [], () => {
      replies = tasks.map_index(
        2,
        i => race.bo.post_call(
          Server.riding.swap(race.id, turn, cricket, Boast { strength: 1 }, choice: Choice.all[i])
        ),
      )

      expect replies.count(reply => reply.status() == 200) == 1
      expect race.strengths() == (if replies[0].status() == 200 { (5, 13) } else { (9, 5) })
      expect race.changes(race.ann).size == 1 and race.changes(race.bo).size == 1
    })
  })
}

test "a stake is settled once, even if the server crashes and the swap is sent again" {
  play_case(Case { boasted: 5 }, race => {
    same_call = race.bo.with_header("idempotency-key", "the-swap")
    swap = Server.riding.swap(
      race.id,
      race.field().turn(),
      cricket,
      Boast { strength: 1 },
      choice: :call,
    )
    _ = simulate(() => same_call.post_call(swap))
    same_call.send(swap)
    expect race.bo.send(swap) fails e and e.message.contains("moved on")
    kill()
    start([])
    expect race.strengths() == (9, 5)
    expect race.changes(race.ann) == [(juniper, false, -4)]
      and race.changes(race.bo) == [(cricket, false, 4)]
  })
}

test "a rider who hands over the reins keeps the outcomes that they had, and gets no more" {
  play_case(Case { boasted: 5 }, race => {
    has_left_first = each(true, false)
    if has_left_first { race.ann.send(Server.riding.hand_over(race.id)) }
    race.take_cricket(:call)
    if not has_left_first { race.ann.send(Server.riding.hand_over(race.id)) }
    expect race.strengths() == (9, 5) and look(race.ann, race.id).my_strength is none
    expect race.changes(race.ann) == (if has_left_first { [] } else { [(juniper, false, -4)] })
  })
}

fn Trio.verdicts(self) -> List<Verdict> {
  @field().log
    .filter_map(entry => if entry.deed is :judged(0, _, verdict) { some(verdict) } else { none })
}

test "a hired rider chooses, and then judges by what they found" {
  boasts: List<Strength> = [2, 4, 5]
  play_cases(boasts.map(boasted => Case { boasted, is_abe_for_bo: true }), races => {
    wait(10s)
    expect races.all(race => race.field().log[2].deed is :chose(0, _, _))
    expect races.map(race => race.verdicts()) == [[:honest], [:honest], [:foul]]
  })
}

test "a stand-in who takes over after the swap judges by what was found" {
  (boasted, choice) = (each(4, 5, 7, 9), each(Choice.all))
  play_case(Case { boasted: Strength(boasted) }, race => {
    race.take_cricket(choice)
    race.bo.send(Server.riding.hand_over(race.id))
    wait(10s)
    expect race.verdicts() == [if boasted == 4 { :honest } else { :foul }]
  })
}
