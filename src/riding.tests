import tasks
import test_tabs { css }
import server/scenarios { anonymous, becomes_true, kill, start, wait }
import ../share/field
import ../share/names
import ../share/plan { Plan }
import ../share/trail { Post, Trail }
import ./account { joined, signed_in }
import ./entering
import ./hosting
import ./main { play }
import ./race { sample_plan }
import ./rematch
import ./scenes/pages { shows }
import ./scenes/races { LiveRace, gather, look, start_duel }
import ./standings
import ./talk
import ./watching

with scenarios

test "a race needs two riders, and can't be joined, left or changed once it has started" {
  play(() => {
    (ann, bo) = (joined("ann"), joined("bo"))
    id = gather(ann, [])
    code = look(ann, id).code
    expect ann.send(Server.hosting.start(id)) fails e and e.message.contains("needs two riders")
    _ = bo.send(Server.entering.join(code))
    early = Server.riding.ride(id, Turn { round: 1, horse: 0 }, :one)
    expect ann.send(early) fails e and e.message == "The race hasn't started yet."

    ann.send(Server.hosting.start(id))
    expect joined("cy").send(Server.entering.join(code)) fails e and e.message.contains("set off")
    expect bo.send(Server.entering.leave(id)) fails e and e.message.contains("set off")
    for call in [
      Server.hosting.start(id),
      Server.hosting.call_off(id),
      Server.hosting.hire(id, :abe),
    ] {
      expect ann.send(call) fails e and e.message.contains("set off")
    }
  })
}

test "a horse that's left rests, and its next rider finds what it really has" {
  play(() => {
    duel = start_duel()
    at_start = duel.strength(duel.first())
    duel.meet_at_the_post()
    horse = duel.leave_horse(Boast { strength: 18 })
    duel.swap(horse, Boast { strength: 0 })
    expect duel.strength(duel.second()) == at_start - 3 + 1

    duel.second().send(Server.riding.judge(duel.id, duel.field().turn(), :foul))
    expect duel.field().log.last()?.deed == some(:judged(0, horse, :foul))
  })
}

test "nobody else can play your turn, or see the race at all unless they're in it" {
  play(() => {
    duel = start_duel()
    duel.ride([:two, :three])
    (id, turn, horse) = (copy duel.id, duel.field().turn(), duel.field().stalls[0].horse)
    (stranger, admin) = (joined("mal"), signed_in("admin"))
    for call in [
      Server.riding.ride(id, turn, :one),
      Server.riding.swap(id, turn, horse, Boast { strength: 1 }),
      Server.riding.judge(id, turn, :foul),
    ] {
      expect duel.second().send(call) fails e and e.message == "It isn't your turn."
      expect stranger.send(call) fails e and e.kind is :not_found
      expect admin.send(call) fails e and e.kind is :not_found
      expect anonymous().send(call) fails e and e.kind is :signed_out
    }

    expect admin.send(Server.watching.race(id)) fails e and e.kind is :not_found
  })
}

test "a move from a screen that's behind isn't taken for a later turn or another horse" {
  play(() => {
    duel = start_duel()
    in_round_one = Server.riding.ride(duel.id, duel.field().turn(), :one)
    duel.ride([:two, :three])
    expect duel.first().send(in_round_one) fails e and e.message.contains("moved on")
    on_old_horse = Server.riding.ride(duel.id, duel.field().turn(), :one)
    duel.swap(duel.field().stalls[0].horse, Boast { strength: 9 })
    expect duel.first().send(on_old_horse) fails e and e.message.contains("moved on")
  })
}

test "a rider who asks for both horses at once gets one" {
  play(() => {
    duel = start_duel()
    duel.ride([:two, :three])
    field = duel.field()
    simulate(only: [], () => {
      replies = tasks.map_index(2, i => {
        duel.first()
          .post_call(Server.riding.swap(duel.id, field.turn(), field.stalls[i].horse, Boast {
            strength: 9,
          }))
      })

      expect replies.count(reply => reply.status() == 200) == 1
      expect duel.field().stalls.count(stall => stall.tag is not none) == 1
    })
  })
}

test "a gallop is paid for once, even if the server crashes or its disk fails" {
  play(() => {
    duel = start_duel()
    before = duel.strength(duel.first())
    same_call = duel.first().with_header("idempotency-key", "first-gallop")
    gallop = Server.riding.ride(duel.id, duel.field().turn(), :three)
    _ = simulate(() => same_call.post_call(gallop))
    same_call.send(gallop)
    kill()
    start([])
    expect duel.strength(duel.first()) == before - 6 and duel.field().riders[0].space == 3
  })
}

test "once you've seen your new horse, no crash takes the swap back" {
  play(() => {
    duel = start_duel()
    duel.ride([:two, :three])
    field = duel.field()
    swap = Server.riding.swap(duel.id, field.turn(), field.stalls[0].horse, Boast { strength: 9 })
    var was_seen = false
    _ = simulate(() => {
      sightings = tasks.map_index(4, i => {
        if i == 0 {
          _ = duel.first().post_call(swap)
          return false
        }

        wait(1ms * i)
        shown = duel.first().send(Server.watching.race(duel.id)) catch _ { return false }
        shown.field?.has_swapped == true
      })

      was_seen = sightings.has(true)
    })

    kill()
    start([])
    expect duel.field().has_swapped or not was_seen
  })
}

test "the first to the end wins, and nobody moves after that" {
  play(() => {
    duel = start_duel()
    duel.win_for(1)
    expect duel.field().winner() == 1 and duel.field().riders.map(rider => rider.space) == [7, 10]
    expect duel.ride([:one]) fails e and e.message == "The race is over."
  })
}

// ## Through the page

test "each rider sees their own strength, whose turn it is, and where everyone stands"
    with test_tabs {
  set_time_limit(2m)
  play(() => {
    duel = start_duel()
    (one, two) = (duel.tab(duel.first()), duel.tab(duel.second()))
    (first, second) = (duel.name_of(duel.first()), duel.name_of(duel.second()))
    (had, rivals) = (duel.strength(duel.first()), duel.strength(duel.second()))
    expect one.title() == "Your turn · Mail run" and two.title() == "Mail run"
    expect two.is_visible("Waiting for {first}") and two.is_disabled("Gallop 1")
    expect shows(one, ".pace small", [
      "costs 1", "to space 1", "costs 3", "to Dry Gulch", "costs 6", "to space 3",
    ])

    one.click("Gallop 3")
    expect shows(one, ".mount h3", [names.horse(duel.field().riders[0].horse)])
    expect shows(one, ".pace:first-child .where", ["to space 4"])
    expect shows(one, ".strength", ["{had - 6} of 18 strength"])
      and one.count(css(".pips .full")) == had - 6
    expect shows(two, ".turn h2", ["Your turn"])
      and shows(two, ".strength", ["{rivals} of 18 strength"])
    two.click("Gallop 2")
    horses = duel.field().riders.map(rider => names.horse(rider.horse))
    expect shows(one, ".riders small", ["On {horses[1]}, 8 to go", "On {horses[0]}, 7 to go"])
    expect shows(two, ".riders strong", ["{second} (you)", first]) and one.is_visible("Round 2")
    expect one.attribute(css(".piece.seat-1"), "aria-label") == "{second} at Dry Gulch"
    expect one.attribute(css(".piece.seat-0"), "style") is some(style) and style.contains("400px")
  })
}

test "an exhausted horse is offered only a walk, and the server refuses more" with test_tabs {
  set_time_limit(2m)
  play(() => {
    var plan = sample_plan()
    plan.trail.length = 30
    duel = start_duel(plan: plan)
    duel.ride([:three])
    while duel.strength(duel.first()) > 0 or duel.field().seat() != 0 { duel.ride([:one]) }
    tab = duel.tab(duel.first())
    expect tab.is_visible("0 strength: exhausted") and tab.is_disabled("Gallop 2")
    expect duel.ride([:two]) fails e and e.message == "Your horse hasn't the strength for that."
    from = duel.field().riders[0].space
    tab.click("Walk 1")
    expect duel.field().riders[0].space == from + 1
  })
}

test "a gallop is made once, whatever the network does" with test_tabs {
  set_time_limit(2m)
  play(() => {
    duel = start_duel()
    tab = duel.tab(duel.first())
    tab.set_network(each(:lost_request(1), :lost_reply(1), :repeat(5s)))
    tab.click("Gallop 2")
    wait(3s)
    if duel.field().seat() == 1 { duel.ride([:three]) }
    wait(45s)
    expect duel.field().riders[0].space == 2
  })
}

test "the clock counts down, and a rider can hand over the reins" with test_tabs {
  set_time_limit(2m)
  play(() => {
    duel = start_duel(plan: Plan { ..sample_plan(), clock: :brisk })
    tab = duel.tab(duel.first())
    wait(30s)
    expect tab.texts(css("[role=timer]")) is [left] and "0:28" <= left <= "0:31"
    tab.click("Hand over the reins")
    tab.click("Hand them over")
    expect tab.count(css(".strength")) == 0 and tab.count(css(".pace")) == 0
    name = duel.name_of(duel.first())
    expect tab.is_visible("{name}'s stand-in") and tab.is_visible("Waiting for {name}'s stand-in")
    wait(2s)
    expect tab.texts(css(".story p")) is [_, oldest]
      and oldest == "{name} handed the reins to a stand-in."
  })
}

test "one rider leaves a horse with a tall tale, and the next finds out and cries foul"
    with test_tabs {
  set_time_limit(2m)
  play(() => {
    duel = start_duel()
    (one, two) = (duel.tab(duel.first()), duel.tab(duel.second()))
    (first, second) = (duel.name_of(duel.first()), duel.name_of(duel.second()))
    (left, taken) =
      (names.horse(duel.field().riders[0].horse), names.horse(duel.field().stalls[0].horse))
    had = duel.strength(duel.first()) - 3
    duel.meet_at_the_post()

    expect shows(one, ".at-post .claim", ["Not yet ridden: 1 to 9", "Not yet ridden: 1 to 9"])
    one.click("Take {taken}")
    expect one.has_text(css("dialog"), "{left} really has {had}.") and one.is_visible("The truth")
    one.type("Strength to boast of", "17")
    one.click("Fresh horse, honest!")
    expect one.is_visible("A tall tale")
    one.click("Swap for good")
    expect shows(one, ".mount h3", [taken]) and one.count(css(".at-post button")) == 0
    expect shows(two, ".posts q", ["Fresh horse, honest!"]) and two.is_visible("{first} says 17")

    duel.ride([:one])
    expect shows(two, ".at-post .claim", [
      "{first} says 17, which would be 18 by now",
      "Not yet ridden: 2 to 10",
    ])
    two.click("Take {left}")
    two.click("Swap for good")
    expect shows(two, ".judgment p", [
      "By {first}'s word, {left} should have 18. You found {had + 1}.",
    ])
    two.click("Cry foul")
    expect shows(one, ".riders .seat-0 .badge", ["1 foul"])
      and one.count(css(".riders .badge")) == 1
    expect shows(one, ".posts h3", ["Cold Spring · space 6"])

    story = one.texts(css(".story > *"))
    expect story[..2] == ["Round 3", "{second} cried foul on {first}'s boast about {left}!"]
    expect story[3..] == [
      "Round 2",
      "{first} went on to space 3.",
      "{first} took {taken} at Dry Gulch, and said that {left} has 17: “Fresh horse, honest!”",
      "{second} went on to Dry Gulch.",
      "Round 1",
      "{second} went on to space 1.",
      "{first} galloped 2 to Dry Gulch.",
    ]
  })
}

test "looking at a horse isn't taking it, and the offer goes when time runs out" with test_tabs {
  set_time_limit(2m)
  play(() => {
    duel = start_duel(plan: Plan { ..sample_plan(), clock: :brisk })
    duel.ride([:two, :three])
    (tab, before) = (duel.tab(duel.first()), duel.field())
    tab.click("Take {names.horse(before.stalls[0].horse)}")
    tab.click("Keep {names.horse(before.riders[0].horse)}")
    expect duel.field() == before and tab.count(css("dialog")) == 0

    tab.click("Take {names.horse(before.stalls[1].horse)}")
    wait(65s)
    expect tab.count(css("dialog")) == 0 and duel.field().stalls == before.stalls
    expect tab.is_visible("{duel.name_of(duel.first())} ran out of time.")
  })
}

test "a rider can vouch for a true boast" with test_tabs {
  set_time_limit(2m)
  play(() => {
    duel = start_duel()
    duel.meet_at_the_post()
    horse = duel.leave_horse(Boast { strength: duel.strength(duel.first()) })
    duel.swap(horse, Boast { strength: 0 })
    tab = duel.tab(duel.second())
    expect tab.texts(css(".judgment strong")) is [promised, found] and promised == found
    tab.click("Call it honest")
    expect shows(tab, ".riders .seat-0 .badge", ["1 honest"]) and not tab.is_visible("Cry foul")
  })
}

test "a rider can say nothing of a boast, and ride on" with test_tabs {
  set_time_limit(2m)
  play(() => {
    duel = start_duel()
    duel.trade_boasts("Fresh horse, honest!")
    tab = duel.tab(duel.second())
    expect tab.is_visible("Cry foul")
    tab.click("Gallop 1")
    expect shows(tab, ".judgment", []) and tab.count(css(".riders .badge")) == 0
  })
}

test "a gallop past the finish isn't offered, and the server refuses it" with test_tabs {
  set_time_limit(2m)
  play(() => {
    var plan = sample_plan()
    plan.trail.posts = [Post { space: 9, horses: 1 }]
    duel = start_duel(plan: plan)
    while duel.field().rider().space < 9 { duel.ride([:one]) }
    duel.swap(duel.field().stalls[0].horse, Boast { strength: 0 })  // It has had nine rounds' rest.
    tab = duel.tab(duel.mover())
    expect shows(tab, ".where", ["to the finish", "too far", "too far"])
    expect tab.is_disabled("Gallop 2") and tab.is_disabled("Gallop 3")
    expect duel.ride([:two]) fails e and e.message == "The finish is closer than that."
    tab.click("Gallop 1")
    expect tab.is_visible("You win!")
  })
}

test "a rider is shown the posts ahead of them, and all of the posts after the finish"
    with test_tabs {
  set_time_limit(2m)
  play(() => {
    duel = start_duel()
    tab = duel.tab(duel.first())
    while duel.field().riders[0].space < 6 { duel.ride([:one]) }
    expect shows(tab, ".posts h3", ["Cold Spring · space 6"]) and tab.is_visible("Posts ahead")
    while duel.field().riders[0].space < 7 { duel.ride([:one]) }
    expect shows(tab, ".posts p", ["There are none. It's you and this horse to the finish."])
    expect tab.count(css(".posts h3")) == 0

    duel.walk_home()
    expect shows(tab, ".posts h2", ["Left at the posts"])
    expect tab.texts(css(".posts h3")) == ["Dry Gulch · space 2", "Cold Spring · space 6"]
    expect tab.texts(css(".result p"))[0].ends_with("in round 10, and won by 1 space.")
  })
}

// The first rider stands at the only post, on a horse so tired that a stand-in would swap it.
fn worn_out_at_a_post() -> LiveRace {
  trail = Trail { length: 40, posts: [Post { space: 8, horses: 1 }] }
  duel = start_duel(plan: Plan { ..sample_plan(), trail })
  duel.ride([:three, :one, :one, :two, :one, :one, :one, :one, :one, :one, :one])
  expect duel.field().seat() == 0 and duel.field().rider().space == 8
  duel
}

// The second rider comes up to that post, while the first or their stand-in rides on.
fn LiveRace.catch_up(self) {
  while @field().seat() != 1 or @field().rider().space < 8 {
    if look(@mover(), @id).my_strength is none { wait(2s) } else { @ride([:one]) }
  }
}

test "a stand-in's boast isn't put in the mouth of the rider who has gone" with test_tabs {
  set_time_limit(2m)
  play(() => {
    duel = worn_out_at_a_post()
    duel.first().send(Server.riding.hand_over(duel.id))
    duel.catch_up()
    expect duel.tab(duel.second()).texts(css(".at-post .claim")) is [said]
      and said.starts_with("{duel.name_of(duel.first())}'s stand-in says")
  })
}

type Handover = before_the_boast | before_the_verdict | after_the_verdict

test "whenever the reins are handed over, each deed stays with whoever did it" with test_tabs {
  set_time_limit(2m)
  play(() => {
    (duel, handover) = (worn_out_at_a_post(), each(Handover.all))
    (name, rival) = (duel.name_of(duel.first()), duel.name_of(duel.second()))
    boaster = if handover is :before_the_boast { "{name}'s stand-in" } else { copy name }
    (horse, leaving) = (duel.field().rider().horse, Server.riding.hand_over(duel.id))
    if handover is :before_the_boast {
      duel.first().send(leaving)
    } else {
      duel.swap(duel.field().stalls[0].horse, Boast { strength: 18 })
    }

    if handover is :before_the_verdict { duel.first().send(leaving) }
    duel.catch_up()
    tab = duel.tab(duel.second())
    expect tab.texts(css(".at-post .claim")) is [said] and said.starts_with("{boaster} says")
    duel.swap(horse, Boast { strength: 0 })
    expect becomes_true(5s, () => tab.has_text(css(".saddle"), "By {boaster}'s word"))
    duel.second().send(Server.riding.judge(duel.id, duel.field().turn(), :foul))
    if handover is :after_the_verdict { duel.first().send(leaving) }

    // The rider's tile is now their stand-in's, and so is the record on it.
    expect becomes_true(5s, () => tab.has_text(css(".riders"), "{name}'s stand-in"))
    expect shows(tab, ".riders .badge", if handover is :before_the_boast { ["1 foul"] } else { [] })
    story = tab.texts(css(".story p"))
    expect story.has("{rival} cried foul on {boaster}'s boast about {names.horse(horse)}!")
    expect story.count(line => line.starts_with("{boaster} took")) == 1
    expect story.last() == "{name} galloped 3 to space 3."
  })
}

test "a waiting horse keeps its boaster's name and record when they hand over the reins"
    with test_tabs {
  set_time_limit(2m)
  play(() => {
    duel = start_duel()
    duel.trade_boasts("Fresh horse, honest!")
    duel.second().send(Server.riding.judge(duel.id, duel.field().turn(), :foul))

    // They reach the next post level, and the first rider leads off, so the horse gets no rest.
    duel.ride([:two, :one, :one, :one, :one, :one])
    duel.swap(duel.field().stalls[2].horse, Boast { strength: 5 })
    duel.ride([:one])

    (name, tab) = (duel.name_of(duel.first()), duel.tab(duel.second()))
    for has_left in [false, true] {
      if has_left { duel.first().send(Server.riding.hand_over(duel.id)) }
      expect shows(tab, ".riders .seat-0 strong", [
        if has_left { "{name}'s stand-in" } else { name },
      ])
      expect tab.count(css(".riders .badge")) == (if has_left { 0 } else { 1 })
      expect tab.texts(css(".posts .claim")) == ["{name} says 5"]
      expect tab.texts(css(".posts .reputation > *")) == ["Past boasts:", "1 foul"]
    }
  })
}

test "a stand-in's win isn't the win of the rider who has gone" with test_tabs {
  set_time_limit(2m)
  play(() => {
    (ann, bo) = (joined("ann"), joined("bo"))
    duel = LiveRace.start([ann, bo])
    bo.send(Server.riding.hand_over(duel.id))
    wait(2h)  // Ann runs out of time in every turn.
    for rider in [ann, bo] {
      expect duel.tab(rider).texts(css(".result h2")) == ["bo's stand-in wins!"]
    }

    expect bo.open_tab("/").texts(css(".finished .badge")) == ["bo's stand-in won"]
    expect bo.send(Server.standings.list()).map(it => (it.name, it.races, it.wins)).sorted()
      == [("ann", 1, 0), ("bo", 1, 0)]
  })
}

test "a long title doesn't push the race off a phone's screen" with test_tabs {
  set_time_limit(2m)
  play(() => {
    duel = start_duel(plan: Plan { ..sample_plan(), title: "W".repeat(60) })
    tab = duel.tab(duel.first())
    tab.resize(390, 800)
    expect not tab.overflows_horizontally(css("html"))
  })
}

test "every screen fits a phone, whatever people write" with test_tabs {
  set_time_limit(2m)
  play(() => {
    (ann, bo) = (joined("m".repeat(60)), joined("w".repeat(60)))
    plan = Plan { ..sample_plan(), title: "W".repeat(60) }
    (won, duel) = (LiveRace.start([ann, bo], plan: plan), LiveRace.start([ann, bo], plan: plan))
    won.win_for(0)
    _ = won.first().send(Server.rematch.ride_again(won.id))
    duel.trade_boasts("W".repeat(80))
    duel.first().send(Server.talk.say(duel.id, "W".repeat(200)))
    lobby = gather(ann, [bo], plan: plan)

    paths: List<Text> = ["/", "/standings", "/join/{look(ann, lobby).code}"]
    for rider in [ann, bo] {
      tab = rider.open_tab("/rules")
      tab.resize(390, 800)
      too_wide = (paths + [lobby, duel.id, won.id].map(id => "/races/{id}")).filter(path => {
        tab.visit(path)
        tab.overflows_horizontally(css("html"))
      })

      expect too_wide == []
    }
  })
}

test "the riders at a post don't hide its horses" with test_tabs {
  set_time_limit(2m)
  play(() => {
    duel = start_duel()
    duel.ride([:two, :two])
    tab = duel.tab(duel.first())
    tab.set_reduced_motion(true)
    tab.resize(each(390, 1280), 1400)
    (shoes, pieces) =
      (tab.bounding_boxes(css("[data-space='2'] .shoe")), tab.bounding_boxes(css(".piece")))
    expect shoes.size == 2 and pieces.size == 2
    expect shoes.all(shoe => pieces.all(piece => not shoe.overlaps(piece)))

    // A larger crowd reaches higher, so the shoes are also drawn after the riders.
    expect tab.count(css(".piece ~ [data-space='2'] .shoe")) == 2
  })
}
