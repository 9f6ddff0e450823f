// The cases of a stake, on the real server. A deal is drawn by lot, so each scene begins from a
// race that another program has saved, with just the strengths that it needs.
import tasks
import server/scenarios { TestClient, kill, start, stored_rows, wait }
import ../share/field { Boast, Choice, Verdict }
import ../share/horses { Horse, Strength }
import ./riding
import ./scenes/cricket {
  Case, cricket, cricket_and_juniper, juniper, pepper, play_case, play_cases, take_cricket,
}
import ./scenes/races { LiveRace, look, saved_strengths }
import ./standings
import ./watching

with scenarios

fn LiveRace.changes(self, rider: TestClient) -> List<(Horse, Bool, Int)> {
  look(rider, @id).my_outcomes.map(it => (it.horse, it.was_honest, it.change))
}

test "a stake is settled by the table, and each of its riders is told of their own horse" {
  // The case and the choice, whether it was honest, and what Cricket and Juniper then have.
  (case, choice, was_honest, bos, anns) = each(
    (Case { boasted: 4 }, Choice.trust, true, 7, 11),
    (Case { boasted: 3 }, Choice.trust, true, 7, 11),
    (Case { boasted: 2 }, Choice.trust, true, 7, 11),
    (Case { boasted: 4 }, Choice.call, true, 3, 13),
    (Case { boasted: 3 }, Choice.call, true, 3, 13),
    (Case { boasted: 2 }, Choice.call, true, 3, 13),
    (Case { boasted: 5 }, Choice.trust, false, 5, 13),
    (Case { boasted: 1 }, Choice.trust, false, 5, 13),
    (Case { boasted: 5 }, Choice.call, false, 9, 5),
    (Case { boasted: 1 }, Choice.call, false, 9, 5),
    (Case { boasted: 5, anns: 1 }, Choice.call, false, 9, 0),
    (Case { boasted: 4, anns: 17 }, Choice.trust, true, 7, 18),
    (Case { boasted: 1, left_with: 1, left_in: 5 }, Choice.call, true, 0, 13),
    (Case { boasted: 12, left_with: 15, left_in: 2, taken_in: 7 }, Choice.call, true, 16, 13),
    (Case { boasted: 18, left_with: 15, left_in: 2, taken_in: 7 }, Choice.call, true, 16, 13),
    (Case { boasted: 11, left_with: 15, left_in: 2, taken_in: 7 }, Choice.call, false, 18, 5),
  )

  play_case(case, (race, cast) => {
    var expected = saved_strengths(race.id)
    found = expected[cricket]
    take_cricket(race, choice)
    (expected[cricket], expected[juniper]) = (bos, anns)
    expect saved_strengths(race.id) == expected
    expect look(cast.bo, race.id).my_strength == bos and look(cast.ann, race.id).my_strength == anns
    expect race.changes(cast.bo) == [(cricket, was_honest, bos - found)]
    expect race.changes(cast.ann) == [(juniper, was_honest, anns - case.anns)]
    expect race.changes(cast.cy) == []
      and race.field().log.last()?.deed == some(:chose(0, cricket, choice))
  })
}

test "a stake counts for this turn's ride, and a verdict changes nothing" {
  play_case(Case { boasted: 5, anns: 1 }, (race, cast) => {
    take_cricket(race, :call)
    cast.bo.send(Server.riding.judge(race.id, race.field().turn(), :honest))
    expect cricket_and_juniper(race) == (9, 0)
    race.ride([:three, :one, :one])
    expect cricket_and_juniper(race) == (3, 0) and race.field().riders[0].space == 7
  })
}

// All that they can ask about this race, with its id and its invitation left out.
fn LiveRace.sent_to(self, rider: TestClient) -> Text {
  rider.post_call(Server.watching.race(@id)).body
    .replace(@id, "")
    .replace(look(rider, @id).code, "")
}

test "a taker can't tell what the stake did to the boaster's horse" {
  play_cases([Case { boasted: 5 }, Case { boasted: 5, anns: 1 }], (races, cast) => {
    for race in races { take_cricket(race, :call) }
    expect races[0].sent_to(cast.bo) == races[1].sent_to(cast.bo)
  })
}

test "a third rider can't tell an honest boast from a lie, and nor can one who has left" {
  play_cases([Case { boasted: 4 }, Case { boasted: 4, left_with: 7 }], (races, cast) => {
    (first, second, has_ann_left) = (races[0], races[1], each(true, false))
    outsider = if has_ann_left { cast.ann } else { cast.cy }
    for race in races {
      if has_ann_left { cast.ann.send(Server.riding.hand_over(race.id)) }
      take_cricket(race, :call)
    }

    expect cricket_and_juniper(first) == (3, 13) and cricket_and_juniper(second) == (13, 5)
    expect first.sent_to(outsider) == second.sent_to(outsider)
    if has_ann_left { return }

    // Only the deadlines differ, since the moves are made one after the other.
    while not first.field().is_over() {
      for race in races { race.ride([:one]) }
      (one, other) = (look(outsider, first.id), look(outsider, second.id))
      expect one == watching.RaceView { ..other, id: one.id, code: one.code, due: one.due }
    }

    expect outsider.send(Server.standings.list())
        .map(it => (it.name, it.races, it.boasts, it.honest, it.foul))
      == [("Ann", 2, 2, 0, 0), ("Bo", 2, 2, 0, 0), ("Cy", 2, 0, 0, 0)]
  })
}

test "a swap without its choice is refused, and an unridden horse has no stake" {
  play_case(Case { boasted: 5 }, (race, cast) => {
    before = stored_rows("races") + stored_rows("strengths")
    expect take_cricket(race, none) fails e and e.message == "Take their word, or call the bluff."
    expect stored_rows("races") + stored_rows("strengths") == before

    race.ride([:one])
    (strengths, turn, boast) =
      (saved_strengths(race.id), race.field().turn(), Boast { strength: 0 })
    expect cast.cy.send(Server.riding.swap(race.id, turn, pepper, boast, choice: :call)) fails e
      and e.message == "There's no stake on that horse."
    cast.cy.send(Server.riding.swap(race.id, turn, pepper, boast))
    expect saved_strengths(race.id) == strengths and stored_rows("outcomes").is_empty()
  })
}

test "a swap that's sent with both choices at once is settled once" {
  play_case(Case { boasted: 5 }, (race, cast) => {
    turn = race.field().turn()
    simulate(only: [], () => {
      replies = tasks.map_index(
        2,
        i => cast.bo.post_call(
          Server.riding.swap(race.id, turn, cricket, Boast { strength: 1 }, choice: Choice.all[i])
        ),
      )

      expect replies.count(reply => reply.status() == 200) == 1
      expect cricket_and_juniper(race)
        == (if replies[0].status() == 200 { (5, 13) } else { (9, 5) })
      expect race.changes(cast.ann).size == 1 and race.changes(cast.bo).size == 1
    })
  })
}

test "a stake is settled once, even if the server crashes and the swap is sent again" {
  play_case(Case { boasted: 5 }, (race, cast) => {
    same_call = cast.bo.with_header("idempotency-key", "the-swap")
    swap = Server.riding.swap(
      race.id,
      race.field().turn(),
      cricket,
      Boast { strength: 1 },
      choice: :call,
    )
    _ = simulate(() => same_call.post_call(swap))
    same_call.send(swap)
    expect cast.bo.send(swap) fails e and e.message.contains("moved on")
    kill()
    start([])
    expect cricket_and_juniper(race) == (9, 5)
    expect race.changes(cast.ann) == [(juniper, false, -4)]
      and race.changes(cast.bo) == [(cricket, false, 4)]
  })
}

test "a rider who hands over the reins keeps the outcomes that they had, and gets no more" {
  play_case(Case { boasted: 5 }, (race, cast) => {
    has_left_first = each(true, false)
    if has_left_first { cast.ann.send(Server.riding.hand_over(race.id)) }
    take_cricket(race, :call)
    if not has_left_first { cast.ann.send(Server.riding.hand_over(race.id)) }
    expect cricket_and_juniper(race) == (9, 5) and look(cast.ann, race.id).my_strength is none
    expect race.changes(cast.ann) == (if has_left_first { [] } else { [(juniper, false, -4)] })
  })
}

fn LiveRace.verdicts(self) -> List<Verdict> {
  @field().log
    .filter_map(entry => if entry.deed is :judged(0, _, verdict) { some(verdict) } else { none })
}

test "a hired rider chooses, and then judges by what they found" {
  boasts: List<Strength> = [2, 4, 5]
  play_cases(boasts.map(boasted => Case { boasted, is_abe_for_bo: true }), (races, _) => {
    wait(10s)
    expect races.all(race => race.field().log[2].deed is :chose(0, _, _))
    expect races.map(race => race.verdicts()) == [[:honest], [:honest], [:foul]]
  })
}

test "a stand-in who takes over after the swap judges by what was found" {
  (boasted, choice) = (each(4, 5, 7, 9), each(Choice.all))
  play_case(Case { boasted: Strength(boasted) }, (race, cast) => {
    take_cricket(race, choice)
    cast.bo.send(Server.riding.hand_over(race.id))
    wait(10s)
    expect race.verdicts() == [if boasted == 4 { :honest } else { :foul }]
  })
}
