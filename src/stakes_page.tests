// Stakes, as each rider's page shows them.
import test_tabs { css }
import server/scenarios { becomes_true, kill, start }
import ../share/field { Boast, Choice }
import ../share/names
import ../share/plan { Plan }
import ./account { joined }
import ./main { play }
import ./race { sample_plan }
import ./scenes/cricket { Case, cricket_and_juniper, play_case, take_cricket }
import ./scenes/pages { shows }
import ./scenes/races { LiveRace }
import ./scenes/staging { play_staged }

with scenarios

test "a taker is told the stakes, and has to choose for themselves" with test_tabs {
  set_time_limit(2m)
  play_case(Case { boasted: 5 }, (race, cast) => {
    tab = race.tab(cast.bo)
    tab.click("Take Cricket")
    expect tab.texts(css("dialog .claim")) == ["Ann says 5, which would be 7 by now"]
    expect tab.texts(css(".terms")) == [
      "If it's honest: you +2, Ann +2",
      "If it's a lie: Ann +4",
      "If it's honest: you −2, Ann +4",
      "If it's a lie: you +4, Ann −4",
    ]

    // A choice that's backed out of isn't kept.
    tab.click("Call the bluff")
    tab.click("Keep Biscuit")
    tab.click("Take Cricket")
    expect not tab.is_checked("Take their word") and not tab.is_checked("Call the bluff")
    tab.click("Swap for good")
    expect tab.is_visible("Take their word, or call the bluff.") and not race.field().has_swapped

    (label, strengths, story) = each(
      ("Take their word", (5, 13), "Bo took Ann's word about Cricket."),
      ("Call the bluff", (9, 5), "Bo called Ann's bluff about Cricket."),
    )

    tab.click("Take their word")
    tab.click(label)
    tab.click("Swap for good")
    expect cricket_and_juniper(race) == strengths
      and race.tab(cast.cy).texts(css(".story p"))[0] == story
  })
}

test "an unridden horse has no choice, and the rider is told what rides on their own boast"
    with test_tabs {
  set_time_limit(2m)
  play_case(Case { boasted: 5 }, (race, cast) => {
    race.ride([:one])
    tab = race.tab(cast.cy)
    tab.click("Take Pepper")
    expect not tab.is_visible("Call the bluff")
    expect tab.texts(css("dialog .own-stake")) == [
      "Your boast is staked. Within one of the truth it's honest, and wins you 2 strength if it's trusted or 4 if it's called. A lie wins you 4 if it's trusted, and costs you 4 if it's called.",
    ]

    for (boasted, kind) in [
      (6, "A lie"), (7, "Near enough"), (8, "The truth"), (9, "Near enough"), (10, "A lie"),
    ] {
      tab.type("Strength to boast of", "{boasted}")
      expect tab.texts(css(".boast-strength .badge")) == [kind]
      expect tab.count(css(".boast-strength .success")) == (if kind == "A lie" { 0 } else { 1 })
    }

    tab.click("Swap for good")
    expect shows(tab, ".strength", ["7 of 18 strength"]) and cricket_and_juniper(race) == (5, 9)
  })
}

test "in a race of just talk, a boast is labeled by how far it's off, and has lines to suit it"
    with test_tabs {
  set_time_limit(2m)

  // Ann is at Pepper's post, on a horse with 9.
  var talk = Case { boasted: 5, anns: 9 }.setup()
  (talk.plan.boasts, talk.field.is_staked) = (:just_talk, false)
  (talk.field.riders[0].space, talk.field.order) = (5, [0, 1, 2])
  play_staged([talk], (races, cast) => {
    tab = races[0].tab(cast.ann)
    tab.click("Take Pepper")
    for (boasted, kind, line) in [
      (3, "Playing it down", "Couldn't outrun a fence post."),
      (4, "Playing it down", "Some miles left in there yet."),
      (8, "Playing it down", "Some miles left in there yet."),
      (9, "The truth", "Fresh horse, honest!"),
      (10, "A stretch", "Fresh horse, honest!"),
      (12, "A stretch", "Fresh horse, honest!"),
      (13, "A tall tale", "Fresh horse, honest!"),
    ] {
      tab.type("Strength to boast of", "{boasted}")
      color = if boasted == 9 { "success" } else { "warning" }
      expect tab.texts(css(".boast-strength .{color}")) == [kind]
      expect tab.texts(css(".lines button"))[0] == line
    }
  })
}

test "the rules give the table" with test_tabs {
  play_case(Case { boasted: 5 }, (race, cast) => {
    expect cast.cy.open_tab("/rules").texts(css(".terms")) == [
      "If it's honest: taker +2, boaster +2",
      "If it's a lie: boaster +4",
      "If it's honest: taker −2, boaster +4",
      "If it's a lie: taker +4, boaster −4",
    ]
  })
}

test "a called lie is shown to its two riders, and beside the liar's horse until she rides"
    with test_tabs {
  set_time_limit(2m)
  play_case(Case { boasted: 5 }, (race, cast) => {
    (ann, bo, cy) = (race.tab(cast.ann), race.tab(cast.bo), race.tab(cast.cy))
    anns = "Private Your boast about Cricket was a lie, and Bo called it. Juniper lost 4."
    bos = "Private Ann's boast was a lie. Cricket gained 4."
    take_cricket(race, :call)
    expect shows(bo, ".judgment p", [
      "By Ann's word, Cricket should have had 7. You found 5, and now have 9.",
    ])
    expect shows(ann, ".saddle .private", [anns]) and shows(ann, ".strength", ["5 of 18 strength"])
    expect bo.count(css(".saddle .private")) == 0
    bo.click("Call it honest")
    bo.click("Gallop 3")
    expect shows(bo, ".strength", ["3 of 18 strength"])

    race.ride([:one])
    kill()
    start([])
    ann.reload()
    expect shows(ann, ".saddle .private", [anns])
    ann.click("Gallop 1")
    expect shows(ann, ".saddle .private", [])

    race.walk_home()
    for tab in [ann, bo, cy] { tab.reload() }
    expect ann.texts(css(".private")) == [anns] and bo.texts(css(".private")) == [bos]
    expect cy.count(css(".private")) == 0 and cy.is_visible("Bo called Ann's bluff about Cricket.")
  })
}

test "each line says what the horse really gained or lost" with test_tabs {
  set_time_limit(2m)
  (case, choice, bos, anns) = each(
    (
      Case { boasted: 5, anns: 1 },
      Choice.call,
      "a lie. Cricket gained 4.",
      "a lie, and Bo called it. Juniper lost 1.",
    ),
    (
      Case { boasted: 4, anns: 17 },
      Choice.trust,
      "honest. Cricket gained 2.",
      "honest, and Bo took your word. Juniper gained 1.",
    ),
    (
      Case { boasted: 1, left_with: 1, left_in: 5 },
      Choice.call,
      "honest. Cricket lost 1.",
      "honest, and Bo called it. Juniper gained 4.",
    ),
    (
      Case { boasted: 11, left_with: 15, left_in: 2, taken_in: 7, anns: 0 },
      Choice.call,
      "a lie. Cricket gained 0.",
      "a lie, and Bo called it. Juniper lost 0.",
    ),
  )

  play_case(case, (race, cast) => {
    take_cricket(race, choice)
    expect race.tab(cast.bo).texts(css(".story .private")) == ["Private Ann's boast was {bos}"]
    expect race.tab(cast.ann).texts(css(".story .private"))
      == ["Private Your boast about Cricket was {anns}"]
  })
}

test "a stake fits a phone, whatever people write" with test_tabs {
  set_time_limit(2m)
  play(() => {
    duel = LiveRace.start([joined("m".repeat(60)), joined("w".repeat(60))], plan: Plan {
      ..sample_plan(),
      boasts: :staked,
    })

    duel.meet_at_the_post()
    horse = duel.leave_horse(Boast { strength: 18, words: "W".repeat(80) })

    tabs = [duel.tab(duel.first()), duel.tab(duel.second())]
    for tab in tabs { tab.resize(320, 640) }
    tabs[1].click("Take {names.horse(horse)}")
    expect not tabs[1].overflows_horizontally(css("dialog"))
    tabs[1].click("Call the bluff")
    tabs[1].click("Swap for good")
    for tab in tabs {
      expect becomes_true(5s, () => tab.count(css(".story .private")) == 1)
      expect not tab.overflows_horizontally(css("html"))
    }
  })
}
