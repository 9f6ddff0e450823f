// Stakes, as each rider's page shows them.
import test_tabs { BrowserTab, css }
import server/scenarios { TestClient }
import ./riding { shows }
import ./stakes { Case, Trio, play_case }

with scenarios

fn Trio.tab(self, rider: TestClient) -> BrowserTab { rider.open_tab("/races/{@id}") }

test "a taker is told the stakes, and has to choose for themselves" with test_tabs {
  set_time_limit(2m)
  play_case(Case { boasted: 5 }, race => {
    tab = race.tab(race.bo)
    tab.click("Take Cricket")
    expect tab.texts(css("dialog .claim")) == ["Ann says 5, which would be 7 by now"]
    expect tab.texts(css(".terms")) == [
      "If it's honest: you +2, Ann +2",
      "If it's a lie: Ann +4",
      "If it's honest: you −2, Ann +4",
      "If it's a lie: you +4, Ann −4",
    ]

    // A choice that's backed out of isn't kept.
    tab.click("Call the bluff")
    tab.click("Keep Biscuit")
    tab.click("Take Cricket")
    expect not tab.is_checked("Take their word") and not tab.is_checked("Call the bluff")
    tab.click("Swap for good")
    expect tab.is_visible("Take their word, or call the bluff.") and not race.field().has_swapped

    (label, strengths, story) = each(
      ("Take their word", (5, 13), "Bo took Ann's word about Cricket."),
      ("Call the bluff", (9, 5), "Bo called Ann's bluff about Cricket."),
    )

    tab.click("Take their word")
    tab.click(label)
    tab.click("Swap for good")
    expect race.strengths() == strengths and race.tab(race.cy).texts(css(".story p"))[0] == story
  })
}

test "an unridden horse has no choice, and the rider is told what rides on their own boast"
    with test_tabs {
  set_time_limit(2m)
  play_case(Case { boasted: 5 }, race => {
    race.ride(:one)
    tab = race.tab(race.cy)
    tab.click("Take Pepper")
    expect not tab.is_visible("Call the bluff")
      and tab.has_text(css("dialog"), "Your boast is staked.")
    for (boasted, kind) in [
      (6, "A lie"), (7, "Near enough"), (8, "The truth"), (9, "Near enough"), (10, "A lie"),
    ] {
      tab.type("Strength to boast of", "{boasted}")
      expect tab.texts(css(".boast-strength .badge")) == [kind]
    }

    tab.click("Swap for good")
    expect shows(tab, ".strength", ["7 of 18 strength"]) and race.strengths() == (5, 9)
  })
}

test "the rules give the table" with test_tabs {
  play_case(Case { boasted: 5 }, race => {
    expect race.cy.open_tab("/rules").texts(css(".terms")) == [
      "If it's honest: taker +2, boaster +2",
      "If it's a lie: boaster +4",
      "If it's honest: taker −2, boaster +4",
      "If it's a lie: taker +4, boaster −4",
    ]
  })
}
