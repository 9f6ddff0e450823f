// The boasts at the finish, as each rider's page shows them.
import test_tabs { BrowserTab, css }
import server/scenarios { becomes_true, kill, start, wait }
import ../share/field { Boast, Choice, Field, Rider, Stall, Verdict }
import ../share/horses { Strength, herd_size }
import ../share/plan { Boasts, Plan }
import ../share/riders { Entrant }
import ../share/trail { Post, Trail }
import ./account { joined }
import ./game { Strengths }
import ./main { play }
import ./riding
import ./scenes/cricket { Case, biscuit, cricket, juniper, pepper, play_case, take_cricket }
import ./scenes/pages { best_in, rows_in }
import ./scenes/races { LiveRace }
import ./scenes/staging { Setup, play_staged }

with scenarios

// The start of a staked race. The first rider is on Biscuit and the second on Cricket, Juniper
// waits on space 2, and Pepper on space 4.
fn setup(entrants: List<Entrant>, biscuits: Strength, crickets: Strength) -> Setup {
  posts: List<Post> = [Post { space: 2, horses: 1 }, Post { space: 4, horses: 1 }]
  var strengths: Strengths = List.filled(herd_size, 8)
  (strengths[biscuit], strengths[cricket]) = (biscuits, crickets)
  Setup {
    plan: Plan {
      title: "Mail run",
      trail: Trail { length: 10, posts },
      clock: :easy,
      boasts: :staked,
    },
    entrants,
    field: Field {
      finish: 10,
      riders: [Rider { space: 0, horse: biscuit }, Rider { space: 0, horse: cricket }],
      stalls: [Stall { space: 2, horse: juniper }, Stall { space: 4, horse: pepper }],
      order: [0, 1],
      is_staked: true,
    },
    strengths,
  }
}

// Bo is the first rider, and Ann the second.
fn play_duel(scene: fn(LiveRace)) {
  play_staged([setup([:person("bo"), :person("ann")], 12, 12)], (races, _) => scene(races[0]))
}

// Ann leaves Cricket with 9 and boasts 12, and Bo takes her word. He leaves Cricket with 6, and she
// takes him back.
data Trade {
  bos_verdict: Verdict = :foul,
  bos_boast: Strength = 6,
  anns_choice: Choice = :call,
  anns_verdict: Verdict? = none,
}

fn Trade.play(self, duel: LiveRace) {
  duel.ride([:two, :two])
  expect duel.strength(duel.second()) == 9
  duel.swap(juniper, Boast { strength: 12 })
  duel.ride([:two])
  duel.swap(cricket, Boast { strength: 9 }, choice: :trust)
  duel.first().send(Server.riding.judge(duel.id, duel.field().turn(), @bos_verdict))
  duel.ride([:two])

  expect duel.strength(duel.first()) == 6
  duel.swap(pepper, Boast { strength: @bos_boast })
  duel.ride([:one])
  duel.swap(cricket, Boast { strength: 3 }, choice: @anns_choice)
  if @anns_verdict is some(verdict) {
    duel.second().send(Server.riding.judge(duel.id, duel.field().turn(), verdict))
  }
}

test "the list comes with the winning ride, and is the same after a restart" with test_tabs {
  set_time_limit(2m)
  play_duel(duel => {
    Trade {}.play(duel)
    while duel.field().rider().space < 9 { duel.ride([:one]) }
    tabs = [duel.tab(duel.first()), duel.tab(duel.second())]
    expect tabs.all(tab => not tab.is_visible("The boasts") and rows_in(tab).is_empty())
    expect tabs.all(tab => best_in(tab) is none)

    rows: List<Text> = [
      "2, Ann, Cricket, 12, Bo, Took their word, A lie, Cried foul",
      "2, Bo, Biscuit, 9, Nobody took it, —, —, —",
      "3, Bo, Cricket, 6, Ann, Called the bluff, Honest, —",
      "3, Ann, Juniper, 3, Nobody took it, —, —, —",
    ]

    duel.ride([:one])
    for tab in tabs {
      expect becomes_true(5s, () => tab.is_visible("The boasts")) and rows_in(tab) == rows
      expect best_in(tab) == "Best bluffer: Ann (1)"
    }

    kill()
    start([])
    for tab in tabs {
      tab.reload()
      expect rows_in(tab) == rows and tab.count(css(".boast-list small")) == 0
      expect best_in(tab) == "Best bluffer: Ann (1)"
    }
  })
}

test "a stake is shown as it came out, whatever was said of it" with test_tabs {
  set_time_limit(2m)
  (trade, first, third, best) = each(
    (
      Trade { bos_verdict: :honest, anns_verdict: :foul },
      "2, Ann, Cricket, 12, Bo, Took their word, A lie, Called honest",
      "3, Bo, Cricket, 6, Ann, Called the bluff, Honest, Cried foul",
      "Best bluffer: Ann (1)",
    ),
    (
      Trade { bos_boast: 10, anns_choice: :trust },
      "2, Ann, Cricket, 12, Bo, Took their word, A lie, Cried foul",
      "3, Bo, Cricket, 10, Ann, Took their word, A lie, —",
      "Best bluffer: Ann, Bo (1)",
    ),
  )

  play_duel(duel => {
    trade.play(duel)
    duel.walk_home()
    for rider in [duel.first(), duel.second()] {
      tab = duel.tab(rider)
      expect rows_in(tab) is [one, _, three, _] and one == first and three == third
      expect best_in(tab) == best
    }
  })
}

test "a race with no swaps says that nobody boasted" with test_tabs {
  set_time_limit(2m)
  play_duel(duel => {
    duel.walk_home()
    expect duel.tab(duel.first()).texts(css(".boast-list > *")) == ["The boasts", "Nobody boasted."]
  })
}

// Ann leaves Cricket with 3 and boasts 8, in each race until Sal makes this choice, which is drawn
// by lot.
fn play_sal(choice: Choice, scene: fn(BrowserTab)) {
  play_staged(List.filled(30, at_the_first_post([:hired(:sal), :person("ann")])), (races, cast) => {
    for race in races {
      race.swap(juniper, Boast { strength: 8 })
      race.walk_home()
      if race.field().log.any(entry => entry.deed == :chose(1, cricket, choice)) {
        return scene(race.tab(cast.ann))
      }
    }

    panic("Sal never made that choice")
  })
}

fn at_the_first_post(entrants: List<Entrant>) -> Setup {
  var staged = setup(entrants, 0, 3)
  for edit rider in staged.field.riders { rider.space = 2 }
  staged.field.order = [1, 0]
  staged.field.round = 2
  staged
}

test "a hired rider's choice and verdict are listed under their name" with test_tabs {
  set_time_limit(2m)
  (choice, chosen) = each((Choice.trust, "Took their word"), (Choice.call, "Called the bluff"))
  play_sal(choice, tab => {
    expect rows_in(tab)[0] == "2, Ann, Cricket, 8, Slick Sal, {chosen}, A lie, Cried foul"
    expect best_in(tab) == (if choice is :trust { some("Best bluffer: Ann (1)") } else { none })
  })
}

test "a stand-in's verdict isn't put in the mouth of the taker who has gone" with test_tabs {
  set_time_limit(2m)
  play_case(Case { boasted: 5 }, (race, cast) => {
    take_cricket(race, :trust)
    cast.bo.send(Server.riding.hand_over(race.id))
    wait(2h)
    expect rows_in(race.tab(cast.bo))[0]
      == "3, Ann, Cricket, 5, Bo, Took their word, A lie, Cried foul (Bo's stand-in)"
  })
}

test "only a stake's two riders are shown how it came out" with test_tabs {
  set_time_limit(2m)
  (left_with, truth) = each((3, "Honest"), (7, "A lie"))
  play_case(Case { boasted: 4, left_with }, (race, cast) => {
    take_cricket(race, :trust)
    race.walk_home()
    for rider in [copy cast.ann, copy cast.bo] {
      tab = race.tab(rider)
      expect rows_in(tab)[0] == "3, Ann, Cricket, 4, Bo, Took their word, {truth}, —"
      expect best_in(tab) == (if left_with == 7 { some("Best bluffer: Ann (1)") } else { none })
    }

    tab = race.tab(cast.cy)
    expect rows_in(tab)[0] == "3, Ann, Cricket, 4, Bo, Took their word, —, —"
    expect best_in(tab) is none
    expect tab.has_text(css(".boast-list"), "Only a stake's two riders see how it came out")
  })
}

test "a boaster who had handed over the reins isn't shown how her stake came out" with test_tabs {
  set_time_limit(2m)
  play_case(Case { boasted: 5 }, (race, cast) => {
    cast.ann.send(Server.riding.hand_over(race.id))
    take_cricket(race, :trust)
    wait(2h)
    (ann, bo) = (race.tab(cast.ann), race.tab(cast.bo))
    expect rows_in(ann)[0] == "3, Ann, Cricket, 5, Bo, Took their word, —, —"
    expect rows_in(bo)[0] == "3, Ann, Cricket, 5, Bo, Took their word, A lie, —"
    expect best_in(ann) is none and best_in(bo) == "Best bluffer: Ann (1)"
  })
}

// Every cell is on the screen's width with all of its text, and under the button for a rematch.
fn expect_to_fit(tab: BrowserTab, width: Int) {
  tab.resize(width, 800)
  expect ["html", ".boast-rows"].all(box => not tab.overflows_horizontally(css(box)))
  button = tab.bounding_box("Ride again")
  expect tab.bounding_boxes(css(".boast-list tbody td")).all(
    cell => cell.x >= 0.0
      and cell.x + cell.width <= F64(width)
      and cell.y > button.y + button.height
  )
}

test "a staked race's rows fit a phone" with test_tabs {
  set_time_limit(2m)
  play_duel(duel => {
    Trade {}.play(duel)
    duel.walk_home()
    tab = duel.tab(duel.first())
    for width in [320, 390, 900, 1280] { expect_to_fit(tab, width) }
    expect rows_in(tab).size == 4
  })
}

test "the most boasts that a race can have all fit a phone, whatever the names" with test_tabs {
  set_time_limit(2m)
  play(() => {
    people = ["ann", "bo", "cy", "di", "m".repeat(60), "w".repeat(60)].map(name => joined(name))
    trail = Trail { length: 10, posts: List.filled_by(8, i => Post { space: i + 1, horses: 1 }) }
    plan = Plan { title: "Mail run", trail, clock: :easy, boasts: each(Boasts.all) }
    race = LiveRace.start(people, plan: plan)
    loop {
      field = race.field()
      if field.is_over() { break }
      if field.stalls.first_where(it => it.space == field.rider().space) is some(stall)
          and not field.has_swapped {
        choice = if field.has_stake_on(stall) { some(Choice.trust) } else { none }
        race.swap(stall.horse, Boast { strength: 0 }, choice: choice)
      } else {
        race.ride([:one])
      }
    }

    tab = race.tab(people[0])
    for width in [390, 800, 1280] { expect_to_fit(tab, width) }
    expect rows_in(tab).size == 48
    expect rows_in(tab).count(row => row.contains("Nobody took it")) == 8
  })
}
