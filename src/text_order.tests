// Nothing that a person types may change the order of the words around it. A scene can't see where
// a letter is drawn, so slow/in_chromium.py measures that.
import test_tabs { css }
import server/scenarios { TestClient }
import ../share/field { Boast }
import ../share/names
import ../share/plan { Plan }
import ./account { joined, signed_in }
import ./boast_list { rows_in }
import ./hosting { look }
import ./main { play }
import ./race { sample_plan }
import ./riding { Duel }
import ./user_names { join_as }

with scenarios, test_tabs

fn called(name: Str, who: Str) -> TestClient {
  join_as(name, who)
  signed_in(who)
}

// In a new staked race, `boaster` leaves their horse with a boast of 10, and `taker` comes to it.
fn at_a_boast(boaster: TestClient, taker: TestClient, words: Str, title: Str = "Mail run") -> Duel {
  plan = Plan { ..sample_plan(), title, boasts: :staked }
  var duel = Duel.start(boaster, taker, plan)
  while look(boaster, duel.id).my_seat != 0 { duel = Duel.start(boaster, taker, plan) }
  duel.ride([:two, :one, :one])
  duel.swap(duel.field().stalls[0].horse, Boast { strength: 10, words })
  duel.ride([:one])
  duel
}

test "a name or a boast doesn't turn the game's words backward" {
  set_time_limit(2m)
  (name, words, shown) = each(
    ("Eve\u{202e}", "Fresh!", "Eve"),
    ("Eve\u{2069}\u{202e}", "Fresh!", "Eve"),
    ("Eve", "Fresh!\u{202e}", "Eve"),
    ("דן", "Fresh!", "\u{2068}דן\u{2069}"),
  )

  play(() => {
    duel = at_a_boast(called(name, "eve"), joined("ann"), words)
    (tab, horse) = (duel.tab(duel.second), names.horse(duel.field().stalls[0].horse))
    expect tab.texts(css(".posts .claim"))[0] == "{shown} says 10, which would be 11 by now"
    expect tab.texts(css(".story p")) is [rode, swapped, ..]
      and rode == "{shown} went on to space 3."
      and swapped.ends_with("{horse} has 10: “Fresh!”")

    tab.click("Take {horse}")
    expect tab.texts(css(".terms")).last() == "If it's a lie: you +4, {shown} −4"
    while not duel.field().is_over() { duel.ride([:one]) }
    expect rows_in(duel.tab(duel.second)) == ["2, {shown}, {horse}, 10, Nobody took it, —, —, —"]
  })
}
