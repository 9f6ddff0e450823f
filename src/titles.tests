// The tab's title, which is all that tells someone of their turn while they look elsewhere.
import test_tabs { BrowserTab, open_tab }
import server/scenarios { TestClient, becomes_true, checkpoint, wait }
import ../share/plan { Plan }
import ./account { joined, mailed_code, sign_in_by_form, signed_in }
import ./main { play }
import ./people { invited }
import ./race { sample_plan }
import ./riding
import ./scenes/races { LiveRace, gather, look }

with scenarios, test_tabs

fn is_titled(tab: BrowserTab, title: Str) -> Bool { becomes_true(12s, () => tab.title() == title) }

// A new race, in which Bo is waiting for Ann.
fn waiting_race(ann: TestClient, bo: TestClient, title: Str) -> LiveRace {
  duel = LiveRace.start([ann, bo], plan: Plan { ..sample_plan(), title, clock: :by_mail })
  if look(bo, duel.id).my_seat == 0 { duel.ride([:one]) }
  duel
}

fn is_turn_of(rider: TestClient, duel: LiveRace) -> Bool {
  not duel.field().is_over() and duel.field().seat() == look(rider, duel.id).my_seat
}

fn ride_until_turn_of(rider: TestClient, duel: LiveRace) {
  while not is_turn_of(rider, duel) { duel.ride([:one]) }
}

test "a rider who is on another screen is told of their turns by its title" {
  set_time_limit(2m)
  play(() => {
    (ann, bo) = (joined("ann"), joined("bo"))
    (mail, night) = (waiting_race(ann, bo, "Mail run"), waiting_race(ann, bo, "Night mail"))
    tab = bo.open_tab("/rules")
    expect tab.title() == "How to play"
    if each(true, false) { tab.hide() }
    ride_until_turn_of(bo, mail)
    expect is_titled(tab, "(1) Your turn · Fresh Horse, Honest")

    tab.show()
    for link in ["Standings", "Your account", "Races", "Host a race", "Races", "Night mail"] {
      tab.click(link)
      expect tab.title() == "(1) Your turn · Fresh Horse, Honest"
    }

    for link in ["Races", "Mail run"] { tab.click(link) }
    expect tab.title() == "Your turn · Mail run"
    ride_until_turn_of(bo, night)
    wait(1s)
    expect tab.title() == "Your turn · Mail run"
    tab.click("Standings")
    expect tab.title() == "(2) Your turn · Fresh Horse, Honest"

    ride_until_turn_of(ann, mail)
    expect is_titled(tab, "(1) Your turn · Fresh Horse, Honest")
    bo.send(Server.riding.hand_over(night.id))
    expect is_titled(tab, "Standings")
  })
}

test "at every address, the title says so just while a turn is waiting" {
  set_time_limit(5m)
  play(() => {
    (ann, (bo, _)) = (joined("ann"), invited("bo", :staff))
    night = waiting_race(ann, bo, "Night mail")
    won = LiveRace.start([ann, bo], plan: Plan { ..sample_plan(), title: "Old mail" })
    won.win_for(0)
    lobby = gather(bo, [], plan: Plan { ..sample_plan(), title: "New mail" })
    usual: List<(Text, Text)> = [
      ("/", "Fresh Horse, Honest"),
      ("/rules", "How to play"),
      ("/standings", "Standings"),
      ("/account", "Your account"),
      ("/people", "People"),
      ("/new", "Host a race"),
      ("/join/{look(bo, lobby).code}", "New mail"),
      ("/races/{lobby}", "New mail"),
      ("/races/{lobby}/trail", "Change the trail"),
      ("/races/{night.id}", "Night mail"),
      ("/races/{won.id}", "Old mail"),
      ("/races/{night.id}/trail", "Fresh Horse, Honest"),
      ("/races/called-off", "Fresh Horse, Honest"),
      ("/nowhere", "Fresh Horse, Honest"),
      ("/forgot-password", "Forgot your password?"),
      ("/reset", "Choose a password"),
    ]

    (tab, is_hidden) = (bo.open_tab("/"), each(true, false))
    for (path, title) in usual {
      mail = waiting_race(ann, bo, "Mail run")
      tab.visit(path)
      if is_hidden { tab.hide() }
      expect (path, tab.title()) == (path, title)
      ride_until_turn_of(bo, mail)
      expect is_titled(tab, "(1) Your turn · Fresh Horse, Honest")
      bo.send(Server.riding.hand_over(mail.id))
      expect is_titled(tab, title)
      tab.show()
    }
  })
}

test "a title tells of no turn once the session has ended" {
  set_time_limit(2m)
  play(() => {
    (bo, bos_id) = invited("bo")
    duel = waiting_race(joined("ann"), bo, "Mail run")
    ride_until_turn_of(bo, duel)
    (path, title) = each(
      (Text("/standings"), "Sign in again"),
      ("/races/{duel.id}", "Sign in again"),
      ("/nowhere", "Fresh Horse, Honest"),
      ("/forgot-password", "Forgot your password?"),
    )

    tab = bo.open_tab(path)
    signed_in("admin").send(Server.people.set_disabled(bos_id, true))
    wait(30s)
    expect tab.title() == title
  })
}

test "someone who signs in again is told of their turns again" {
  play(() => {
    (bo, bos_id) = invited("bo")
    (tab, admin) = (bo.open_tab("/rules"), signed_in("admin"))
    admin.send(Server.people.set_disabled(bos_id, true))
    expect is_titled(tab, "Sign in again")
    admin.send(Server.people.set_disabled(bos_id, false))
    sign_in_by_form(tab, "bo", "a-password")
    expect is_titled(tab, "How to play")

    again = signed_in("bo")
    ride_until_turn_of(again, waiting_race(joined("ann"), again, "Mail run"))
    expect is_titled(tab, "(1) Your turn · Fresh Horse, Honest")
  })
}

// Setting it ends their session, which the title's query mustn't turn into a demand to sign in.
test "someone who is signed in can still choose a password by a link" {
  play(() => {
    (tab, since) = (joined("ann").open_tab("/forgot-password"), checkpoint())
    tab.type("Email", "ann@example.com")
    tab.click("Send a link")
    tab.visit("/reset#{mailed_code("ann", since)}")
    tab.type("Password", "another-password")
    tab.click("Set password")
    wait(30s)
    expect tab.is_visible("Your password has been set.") and tab.title() == "Choose a password"
  })
}

test "a visitor's title is that of what they came to read" {
  play(() => {
    expect open_tab("/rules").title() == "How to play"
    expect open_tab(each("/", "/standings")).title() == "Fresh Horse, Honest"
  })
}
