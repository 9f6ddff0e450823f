import tasks
import test_tabs { css }
import server/scenarios { TestClient, becomes_true, wait }
import ../share/trail { Length, Post, Route, Trail }
import ./account { joined }
import ./entering
import ./home
import ./main { play }
import ./race { sample_plan }
import ./rematch
import ./scenes/races { gather, look }
import ./watching

with scenarios

fn names(rider: TestClient, id: Str) -> List<Text> { look(rider, id).riders.map(it => it.name) }

test "a friend joins by the code however they type it, once, and can leave again" {
  play(() => {
    (ann, bo) = (joined("ann"), joined("bo"))
    id = gather(ann, [])
    code = look(ann, id).code
    expect bo.send(Server.watching.race(id)) fails e and e.kind is :not_found
    expect bo.send(Server.entering.join("{code[..4]}-{code[4..].lower_ascii()}")) == id
    expect bo.send(Server.entering.join(code)) == id
    expect names(bo, id) == ["ann", "bo"]

    expect ann.send(Server.entering.leave(id)) fails e and e.message.contains("host can't leave")
    bo.send(Server.entering.leave(id))
    expect names(ann, id) == ["ann"]
  })
}

test "only the host arranges a race" {
  play(() => {
    (ann, bo) = (joined("ann"), joined("bo"))
    id = gather(ann, [bo])
    renaming = Edit.of(sample_plan(), Plan { ..sample_plan(), title: "Night mail" })
    expect bo.send(Server.hosting.change_plan(id, renaming)) fails e and e.kind is :forbidden
    for call in [
      Server.hosting.hire(id, :abe),
      Server.hosting.remove(id, look(bo, id).riders[1].entrant),
      Server.hosting.call_off(id),
      Server.hosting.start(id),
    ] {
      expect bo.send(call) fails e and e.message == "Only the host can do that."
    }

    _ = ann.send(Server.hosting.change_plan(id, renaming))
    expect look(bo, id).plan.title == "Night mail"
    ann.send(Server.hosting.call_off(id))
    expect bo.send(Server.watching.race(id)) fails e and e.message.contains("called off")
  })
}

test "someone who is removed can't come back by the old invitation" {
  play(() => {
    (ann, bo) = (joined("ann"), joined("bo"))
    id = gather(ann, [bo])
    seen = look(bo, id)
    expect ann.send(Server.hosting.remove(id, seen.riders[0].entrant)) fails e
      and e.message == "The host has to ride."
    ann.send(Server.hosting.remove(id, seen.riders[1].entrant))
    expect bo.send(Server.entering.join(seen.code)) fails e and e.kind is :not_found
    expect names(ann, id) == ["ann"]
  })
}

test "someone who slips out just as they're removed can't come back either" {
  play(() => {
    (ann, bo) = (joined("ann"), joined("bo"))
    id = gather(ann, [bo])
    seen = look(ann, id)
    bo.send(Server.entering.leave(id))
    ann.send(Server.hosting.remove(id, seen.riders[1].entrant))
    expect bo.send(Server.entering.join(seen.code)) fails e and e.kind is :not_found
  })
}

test "of three people who want the last saddle at once, one gets it" {
  play(() => {
    simulate(only: [], () => {
      ann = joined("ann")
      id = gather(ann, [])
      for hand in [Hand.abe, Hand.abe, Hand.sal, Hand.dusty, Hand.kit] {
        ann.send(Server.hosting.hire(id, hand))
      }

      (code, friends) = (look(ann, id).code, ["bo", "cy", "di"].map(name => joined(name)))
      replies = tasks.map_index(3, i => friends[i].post_call(Server.entering.join(code)))
      expect replies.count(reply => reply.status() == 200) == 1
      expect replies.count(reply => reply.contains("already has six riders")) == 2
      expect ann.send(Server.hosting.hire(id, :deacon)) fails e and e.message.contains("six riders")
    })
  })
}

test "nobody hosts more than twenty unfinished races" {
  play(() => {
    ann = joined("ann")
    ids = List.filled_by(20, _ => ann.send(Server.hosting.open(sample_plan())))
    expect ann.send(Server.hosting.open(sample_plan())) fails e and e.message.contains("20 races")
    ann.send(Server.hosting.call_off(ids[0]))
    _ = ann.send(Server.hosting.open(sample_plan()))
  })
}

test "the server refuses a trail that the editor would never make" {
  play(() => {
    ann = joined("ann")
    posts =
      each(`[]`, `[{"space":10,"horses":1}]`, `[{"space":4,"horses":1},{"space":4,"horses":1}]`)
    body = `{"plan":{"title":"A","clock":"easy","trail":{"length":10,"posts":` + posts + "}}}"
    expect ann.post("/_calls/hosting/open", body)
      .contains("Put 1 to 8 posts between the start and the finish.")
  })
}

// ## Through the page

test "a host lays out a trail on the map, and gets just that trail" with test_tabs {
  play(() => {
    ann = joined("ann")
    tab = ann.open_tab("/")
    tab.click("Host a race")
    tab.click("Long haul")
    tab.type("Length", "15")
    tab.click("Post at space 5")
    tab.press_in("Post at space 3", "enter")
    tab.click("Fewer horses at Dry Gulch")
    tab.click("More horses at Cold Spring")
    expect tab.texts(css(".post .marker")) == ["3", "10"]
    expect tab.texts(css(".post-settings small")) == ["Space 3, 1 horse", "Space 10, 3 horses"]
    expect tab.count(css("[data-space='10'] .shoe")) == 3 and tab.count(css(".space")) == 16

    tab.type("Name of the race", " ")
    tab.click("Open the race")
    expect tab.is_visible("Name the race, in up to 60 characters.")
    tab.type("Name of the race", "Night mail")
    tab.type("Time for each turn", "1 day")
    tab.click("Open the race")
    trail = Trail {
      length: 15,
      posts: [Post { space: 3, horses: 1 }, Post { space: 10, horses: 3 }],
    }

    expect look(ann, ann.send(Server.home.races()).current[0].id).plan
      == Plan { title: "Night mail", trail, clock: :by_mail, boasts: :staked }
  })
}

test "the editor keeps a trail to between one and eight posts" with test_tabs {
  play(() => {
    tab = joined("ann").open_tab("/new")
    for space in [13, 14, 21, 22, 23] { tab.click("Post at space {space}") }
    expect tab.is_visible("A trail has room for eight posts.") and tab.count(css(".post")) == 8

    for space in [5, 10] { tab.click("Post at space {space}") }
    tab.type("Length", "12")
    tab.click("Post at space 6")
    expect tab.has_text(css("body"), "A trail needs a post.")
      and tab.texts(css(".post .marker")) == ["6"]
  })
}

test "a trail that isn't saved yet is still there after a look at the rules, or a reload"
    with test_tabs {
  play(() => {
    ann = joined("ann")
    is_new = each(true, false)
    tab = ann.open_tab(if is_new { "/new" } else { "/races/{gather(ann, [])}/trail" })
    tab.click("Sprint")
    tab.click("Post at space 7")
    tab.click("More horses at Dry Gulch")
    wait(2s)
    if each(true, false) {
      tab.click("How to play")
      tab.back()
    } else {
      tab.reload()
    }

    laid_out: List<Text> = ["Space 5, 3 horses", "Space 7, 2 horses", "Space 10, 1 horse"]
    expect becomes_true(5s, () => tab.texts(css(".post-settings small")) == laid_out)
    tab.click(if is_new { "Open the race" } else { "Save" })
    saved = look(ann, ann.send(Server.home.races()).current[0].id).plan.trail
    expect saved.length == 14 and saved.posts.map(post => post.horses) == [3, 2, 1]
  })
}

test "a trail that was opened or canceled isn't offered again" with test_tabs {
  play(() => {
    tab = joined("ann").open_tab("/new")
    tab.click("Sprint")
    tab.click("Open the race")
    tab.click("Change the trail")
    tab.click("Post at space 7")
    wait(2s)
    tab.click("Cancel")
    tab.click("Change the trail")
    wait(2s)
    expect tab.texts(css(".post .marker")) == ["5", "10"]
    tab.visit("/new")
    wait(2s)
    expect tab.texts(css(".post .marker")) == ["5", "10", "15", "20"]
  })
}

test "sliding the length down and back up doesn't lose any posts" with test_tabs {
  play(() => {
    tab = joined("ann").open_tab("/new")
    tab.type("Length", "12")
    tab.type("Length", "24")
    expect tab.texts(css(".post .marker")) == ["5", "10", "15", "20"]
  })
}

test "wherever the slider has been, the trail has each post that fits" (lengths: [Length; 6])
    with test_tabs {
  play(() => {
    tab = joined("ann").open_tab("/new")
    var posts: List<Int> = [5, 10, 15, 20]
    for step, length in lengths {
      tab.type("Length", "{length}")
      shown = posts.filter(space => space < length)
      expect tab.texts(css(".post .marker")) == shown.map(space => "{space}")

      // Any other edit takes the trail as it's shown.
      if step == 2 {
        tab.click("Post at space 3")
        posts = [3] + shown
      }
    }
  })
}

test "a friend follows the link and joins, and both see who is riding" with test_tabs {
  play(() => {
    (ann, bo) = (joined("ann"), joined("bo"))
    id = gather(ann, [])
    host = ann.open_tab("/races/{id}")
    expect host.is_disabled("Start the race")
    host.click("Copy link")
    path: Text = "/join/{look(ann, id).code}"
    expect host.copied() is some(link) and link.starts_with("http") and link.ends_with(path)

    guest = bo.open_tab(path)
    expect guest.is_visible("10 spaces · 2 posts · 10 minutes a turn")
    guest.click("Saddle up")
    host.click("Hire a rider")
    host.click("Slick Sal")
    expect becomes_true(5s, () => guest.texts(css(".entrants .name")) == ["ann", "bo", "Slick Sal"])
    expect not guest.is_visible("Start the race") and not guest.is_visible("Remove Slick Sal")

    host.click("Remove Slick Sal")
    guest.click("Leave the race")
    expect guest.address() == "/"
    expect becomes_true(5s, () => host.texts(css(".entrants .name")) == ["ann"])
  })
}

test "a link to a race that's full or has set off says so, except to its riders" with test_tabs {
  set_time_limit(2m)
  play(() => {
    (ann, bo, cy) = (joined("ann"), joined("bo"), joined("cy"))
    id = gather(ann, [bo])
    for hand in Hand.all[..4] { ann.send(Server.hosting.hire(id, hand)) }
    path: Text = "/join/{look(ann, id).code}"
    for has_started in [false, true] {
      if has_started { ann.send(Server.hosting.start(id)) }
      why_not = if has_started {
        "This race has already set off."
      } else {
        "This race already has six riders."
      }

      tab = cy.open_tab(path)
      expect tab.texts(css(".alert")) == [why_not] and not tab.is_visible("Saddle up")
      expect bo.open_tab(path).is_visible("You're in. Go to the race")
    }
  })
}

test "an invitation is sent with the names that an earlier release's page reads" {
  play(() => {
    ann = joined("ann")
    asking = Server.entering.invitation(look(ann, gather(ann, [])).code)
    expect joined("bo").post_call(asking).text_at("standing") == "welcome"
  })
}

test "an invitation is three groups of four, and it takes all of them to join" with test_tabs {
  set_time_limit(2m)
  play(() => {
    (ann, bo) = (joined("ann"), joined("bo"))
    id = gather(ann, [])
    (code, host) = (look(ann, id).code, ann.open_tab("/races/{id}"))
    expect code.size == 12
    host.resize(each(320, 390), 800)
    expect host.texts(css(".invitation-code")) == ["{code[..4]}-{code[4..8]}-{code[8..]}"]
    expect not host.overflows_horizontally(css("html"))

    expect bo.send(Server.entering.join(code[..8])) fails e and e.kind is :not_found
    expect bo.send(Server.entering.join("{code[..4].lower_ascii()} {code[4..].lower_ascii()}"))
      == id
  })
}

test "riders see the host change the trail, and are told if the race is called off" with test_tabs {
  play(() => {
    (ann, bo) = (joined("ann"), joined("bo"))
    id = gather(ann, [bo])
    (host, guest) = (ann.open_tab("/races/{id}"), bo.open_tab("/races/{id}"))
    host.click("Change the trail")
    host.click("Post at space 8")
    host.click("Save")
    expect becomes_true(5s, () => guest.texts(css(".post .marker")) == ["2", "6", "8"])
    expect bo.open_tab("/races/{id}/trail").is_visible("Only the host can do that.")

    host.click("Call it off")
    host.click("Call off")
    expect host.address() == "/"
    expect becomes_true(
      5s,
      () => guest.is_visible("You aren't in that race, or it has been called off."),
    )
  })
}

test "a host who edits the trail on two devices isn't left with one that can't be raced"
    with test_tabs {
  play(() => {
    ann = joined("ann")
    id = gather(ann, [], plan: Plan { ..sample_plan(), trail: Route.mail_run.trail() })
    (laptop, phone) =
      (ann.open_tab("/races/{id}/trail"), ann.open_tab("/races/{id}/trail", browser: "phone"))
    laptop.click("Post at space 23")
    phone.type("Length", "22")
    phone.click("Save")
    expect becomes_true(5s, () => laptop.is_visible("Start the trail again"))
    laptop.click("Start the trail again")
    expect laptop.texts(css(".post .marker")) == ["5", "10", "15", "20"]
  })
}

// ## Stakes

const few_boasts = "Few boasts will be tested. Try fewer horses at the posts."

test "a new race is staked, and its host is told if few boasts will be tested" with test_tabs {
  play(() => {
    (ann, bo) = (joined("ann"), joined("bo"))
    host = ann.open_tab("/new")
    host.click("Open the race")
    expect host.texts(css(".boasts")) == ["Staked"] and not host.is_visible(few_boasts)

    guest = bo.open_tab("/join/{look(ann, ann.send(Server.home.races()).current[0].id).code}")
    expect guest.texts(css(".boasts")) == ["Staked"]
    guest.click("Saddle up")
    expect becomes_true(5s, () => host.is_visible(few_boasts)) and not guest.is_visible(few_boasts)
    host.click("Hire a rider")
    host.click("Slick Sal")
    expect not host.is_visible(few_boasts)
    host.click("Remove Slick Sal")
    expect host.is_visible(few_boasts)
    host.click("Start the race")
    expect becomes_true(5s, () => guest.is_visible("Round 1"))
    expect guest.texts(css(".boasts")) == ["Staked"]
  })
}

test "nothing is said of few boasts if they're just talk, or one post is short of horses"
    with test_tabs {
  play(() => {
    (ann, bo) = (joined("ann"), joined("bo"))
    id = gather(ann, [bo], plan: Plan {
      ..sample_plan(),
      trail: Route.mail_run.trail(),
      boasts: :staked,
    })

    (host, is_talk) = (ann.open_tab("/races/{id}/trail"), each(true, false))
    if is_talk { host.type("Boasts", "Just talk") } else { host.click("Fewer horses at Fort Fib") }
    host.click("Save")
    expect host.is_visible("Start the race") and not host.is_visible(few_boasts)
    expect bo.open_tab("/races/{id}").texts(css(".boasts"))
      == [if is_talk { "Just talk" } else { "Staked" }]
  })
}

test "only the host changes the stakes, and only before the start, and a rematch keeps them" {
  play(() => {
    (ann, bo, plan) = (joined("ann"), joined("bo"), Plan { ..sample_plan(), boasts: :staked })
    id = gather(ann, [bo], plan: plan)
    to_talk = Server.hosting.change_plan(id, Edit.of(plan, Plan { ..plan, boasts: :just_talk }))
    expect bo.send(to_talk) fails e and e.message == "Only the host can do that."
    ann.send(Server.hosting.start(id))
    expect ann.send(to_talk) fails e and e.message == "That race has already set off."
    expect look(bo, id).field?.is_staked == true

    wait(4h)
    expect look(bo, bo.send(Server.rematch.ride_again(id))).plan == plan
  })
}
