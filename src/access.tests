import calls { Edit }
import server/access_test { Customer }
import server/request_search
import server/scenarios { TestClient, anonymous }
import server/two_worlds
import ../share/field { Boast, Turn }
import ../share/plan { Plan }
import ./account { joined, signed_in }
import ./entering
import ./hosting
import ./main { play }
import ./people { invited }
import ./race { sample_plan }
import ./rematch
import ./riding
import ./scenes/races { LiveRace, gather, look, start_duel }
import ./talk

// This fails if a user can see or change what's another's, or use what's only for staff. It finds
// each export by itself. What the app is meant to share is listed here.
test "each route keeps users apart" with scenarios {
  set_time_limit(5m)
  access_test.run(play, set_up_users, [
    :shared("/_calls/account/join"),
    :shared("/_calls/reset/*"),
    :shared("/_calls/watching/time"),
    :shared_input("/_calls/entering/invitation /_calls/entering/join", "code"),
  ])
}

// The test above lets a `:shared` route send anything. This one plays a scene twice, changing only
// a secret, and fails if any route then sends an outsider something different.
test "only staff can tell what a member's email address is" with scenarios {
  set_time_limit(5m)
  two_worlds.run(play, worlds => {
    (admin, (bo, _)) = (signed_in("admin"), invited("bo"))
    _ = worlds.secretly_either(
      owner: admin,
      outsiders: [bo, anonymous()],
      () => admin.post_call(Server.people.invite("Ann", "ann@example.com", :member)),
      () => admin.post_call(Server.people.invite("Ann", "amy@example.com", :member)),
    )

    id = gather(bo, [])
    _ = bo.send(Server.hosting.change_plan(id, Edit.of(sample_plan(), sample_plan())))
    bo.send(Server.hosting.hire(id, :abe))
    bo.send(Server.hosting.remove(id, :hired(:abe)))
    cy = joined("cy")
    duel = LiveRace.start([bo, cy])
    duel.win_for(0)
    _ = bo.send(Server.rematch.ride_again(duel.id))

    // The seats are drawn by lot, so Bo may have to try again to be the one who judges.
    var bluff = LiveRace.start([bo, cy])
    while look(bo, bluff.id).my_seat != 1 { bluff = LiveRace.start([bo, cy]) }
    bluff.trade_boasts("says cy")
    bo.send(Server.riding.judge(bluff.id, bluff.field().turn(), :foul))
    bo.send(Server.riding.hand_over(bluff.id))
  })
}

test "nobody outside a race can tell what its riders do or say, not even an admin" with scenarios {
  set_time_limit(5m)
  two_worlds.run(play, worlds => {
    (duel, mal) = (start_duel(plan: Plan { ..sample_plan(), boasts: :staked }), joined("mal"))
    _ = LiveRace.start([mal, joined("cy")])
    (dealt, outsiders) = (duel.field(), [mal, signed_in("admin"), anonymous()])
    _ = worlds.secretly(owner: duel.first(), outsiders: outsiders, () => {
      duel.trade_boasts("Fresh horse, honest!")
      duel.first().post_call(Server.talk.say(duel.id, "Catch me"))
    })

    _ = invited("di")  // so that a visitor has chosen a password

    // One of these turns is the current one in each world, and only one world has a boast to judge.
    for outsider in outsiders {
      for turn in [dealt.turn(), Turn { round: 3, horse: dealt.riders[0].horse }] {
        for call in [
          Server.riding.ride(duel.id, turn, :one),
          Server.riding.swap(duel.id, turn, dealt.stalls[1].horse, Boast { strength: 9 }),
          Server.riding.swap(
            duel.id,
            turn,
            dealt.riders[0].horse,
            Boast { strength: 9 },
            choice: :call,
          ),
          Server.riding.judge(duel.id, turn, :foul),
          Server.riding.hand_over(duel.id),
        ] {
          _ = outsider.post_call(call)
        }
      }
    }
  })
}

// This never gets as far as saving a swap or a verdict, so model.tests searches among those.
test "no request breaks a rule, or makes the server panic" (seed: request_search.Seed)
    with scenarios {
  set_time_limit(5m)
  request_search.run(play, seed, set_up_users, requests: 300)
}

// List what a lower role may use after `except`, so that a route that's added later is refused too.
const only_for_admins = """
  /_calls/people/* except /_calls/people/list /_calls/people/invite /_calls/people/withdraw
  /_calls/people/set_disabled
  """

// This is called for each of two users, on one server. If the test can't make an export work, it
// prints a line to add here, and a release waits for that.
fn set_up_users(name: Str) -> Customer {
  (user, signed_out, admin) = (joined(name), joined("old-{name}"), signed_in("admin"))
  expect signed_out.post("/_calls/sign_out", "").status() == 204
  ((clerk, _), (leaver, leaver_id)) =
    (invited("clerk-{name}", :staff), invited("left-{name}", :staff))
  friend = joined("friend-{name}")
  race_together(name, user, friend, leaver)
  Customer {
    people: [user, friend],
    staff: [copy admin, copy clerk],  // riding.tests checks that they can't see a race.
    staff_only: ["/_calls/people/*"],
    refused: [(signed_out, "/_calls/account/my_name"), (clerk, only_for_admins)],
    leavers: [(leaver, admin.new_call(Server.people.set_disabled(leaver_id, true)))],
  }
}

// Takes a race through every step, and leaves one at each stage for the test to try.
fn race_together(name: Str, host: TestClient, friend: TestClient, spare: TestClient) {
  plan = Plan { ..sample_plan(), title: "{name}'s race", clock: :by_mail, boasts: :staked }
  won = LiveRace.start([host, friend], plan: plan)
  won.win_for(0)
  _ = host.send(Server.rematch.ride_again(won.id))

  duel = LiveRace.start([host, friend], plan: plan)
  duel.trade_boasts("says {name}")
  duel.second().send(Server.riding.judge(duel.id, duel.field().turn(), :foul))

  gathering = gather(host, [friend, spare], plan: plan)
  quicker = Plan { ..plan, title: "{name}'s night race", clock: :easy }
  _ = host.send(Server.hosting.change_plan(gathering, Edit.of(plan, quicker)))
  _ = host.send(Server.hosting.change_plan(gathering, Edit.of(quicker, Plan {
    ..quicker,
    clock: :by_mail,
  })))

  friend.send(Server.entering.leave(gathering))
  _ = friend.send(Server.entering.join(look(host, gathering).code))
  host.send(Server.hosting.hire(gathering, :abe))
  host.send(Server.hosting.hire(gathering, :sal))
  host.send(Server.hosting.remove(gathering, :hired(:abe)))
  host.send(Server.talk.say(gathering, "{name} is ready"))
}
