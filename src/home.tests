import random
import test_tabs { css, open_tab }
import server/scenarios { TestClient, anonymous, becomes_true, wait }
import ../share/plan { Plan }
import ./account { join_by_form, joined }
import ./main { play }
import ./race { sample_plan }
import ./rematch
import ./scenes/races { LiveRace, gather, look, start_duel }
import ./talk

with scenarios

test "a newcomer has no races, and a sign-out clears every tab" with test_tabs {
  play(() => {
    tab = open_tab("/")
    join_by_form(tab, "ann")
    expect tab.is_visible("The mail won't carry itself")
    open_tab("/").click("Sign out")
    expect tab.is_visible("Sign in") and not tab.is_visible("Your races")
  })
}

test "a typed code enters a race, and a wrong one is explained" with test_tabs {
  play(() => {
    ann = joined("ann")
    id = gather(ann, [])
    tab = joined("bo").open_tab("/")
    tab.type("Invitation code", "XXXX-XXXX")
    tab.click("Join")
    expect tab.is_visible("No race has that invitation. Ask its host for a new one.")
    tab.type("Invitation code", ann.open_tab("/races/{id}").texts(css(".invitation-code"))[0])
    tab.click("Join")
    expect tab.address() == "/races/{id}"
  })
}

test "each race says how it stands, and one that's waiting for you comes first" with test_tabs {
  play(() => {
    duel = start_duel()
    rival = duel.name_of(duel.first())
    _ = gather(duel.first(), [duel.second()], plan: Plan { ..sample_plan(), title: "Night mail" })
    (first, second) = (duel.first().open_tab("/"), duel.second().open_tab("/"))
    expect first.texts(css(".current h3")) == ["Mail run", "Night mail"]
    expect first.texts(css(".badge")) == ["Your turn", "Gathering riders"]
    expect second.texts(css(".badge")) == ["Gathering riders", "Waiting for {rival}"]
    expect first.title().starts_with("(1) Your turn")

    duel.win_for(0)
    expect becomes_true(5s, () => first.texts(css(".finished .badge")) == ["You won"])
    expect duel.first().send(Server.home.races()).finished[0].spaces == [10, 7]
    expect first.texts(css(".finished .entered span")) == [rival, duel.name_of(duel.second())]
    expect becomes_true(5s, () => second.texts(css(".finished .badge")) == ["{rival} won"])
    expect joined("cy").open_tab("/").count(css(".badge")) == 0
  })
}

test "a race waits for just the rider whose turn it is, and for nobody once it's won" {
  play(() => {
    duel = start_duel()
    duel.ride([:one])
    askers = [duel.first(), duel.second(), anonymous()]
    expect askers.map(it => it.send(Server.home.turns()).race_ids) == [[], [duel.id], []]
    duel.walk_home()
    expect askers.map(it => it.send(Server.home.turns()).race_ids) == [[], [], []]
  })
}

test "a tab in the background says when it's your turn" with test_tabs {
  play(() => {
    duel = start_duel(plan: Plan { ..sample_plan(), clock: :brisk })
    tab = if each(true, false) { duel.tab(duel.second()) } else { duel.second().open_tab("/") }
    tab.hide()
    wait(20s)
    expect not tab.title().contains("Your turn")
    duel.ride([:one])
    expect becomes_true(15s, () => tab.title().contains("Your turn"))
  })
}

test "a visitor with an invitation can read the rules, and comes to it once they've joined"
    with test_tabs {
  play(() => {
    ann = joined("ann")
    tab = open_tab("/join/{look(ann, gather(ann, [])).code}")
    expect tab.has_text(css("body"), "You've been invited") and tab.is_visible("Speed costs")
    expect not tab.has_text(css("body"), "Mail run")
    join_by_form(tab, "bo")
    expect tab.is_visible("ann needs riders")
    tab.click("How to play")
    expect tab.count(css(".rules li")) == 8
  })
}

fn finished_ids(rider: TestClient) -> List<Text> {
  rider.send(Server.home.races()).finished.map(race => race.id)
}

test "a slow race is still listed when it ends, however many quick ones were run meanwhile" {
  play(() => {
    (ann, bo) = (joined("ann"), joined("bo"))
    slow = LiveRace.start([ann, bo], plan: Plan { ..sample_plan(), clock: :by_mail })
    for _ in 0..12 { LiveRace.start([ann, bo]).win_for(0) }
    wait(1h)
    slow.win_for(0)
    expect finished_ids(ann).first() == slow.id
  })
}

test "the finished races are the last twelve to end, in whatever order they were opened" (
  seed: Int,
) {
  set_time_limit(2m)
  play(() => {
    (ann, bo) = (joined("ann"), joined("bo"))
    var rng = random.new(seed)
    var duels = List.filled_by(14, _ => LiveRace.start([ann, bo]))
    rng.shuffle(edit duels)
    for duel in duels {
      wait(1s)
      duel.win_for(0)
    }

    // Neither asking for a rematch nor talking makes a race any newer.
    _ = ann.send(Server.rematch.ride_again(duels[0].id))
    bo.send(Server.talk.say(duels[1].id, "Well ridden"))
    expect finished_ids(ann) == duels[2..].reversed().map(duel => duel.id)
  })
}
