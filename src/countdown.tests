// The countdown, on a connection or a device that isn't to be trusted. A scene's page shares the
// server's clock, so slow/in_chromium.py has the device whose own clock is wrong.
import test_server { NetworkMode }
import test_tabs { BrowserTab, css }
import server/scenarios { TestClient, move_clock, wait }
import ../share/plan { Plan }
import ./account { joined }
import ./hosting
import ./main { play }
import ./race { sample_plan }
import ./scenes/races { LiveRace, gather, look, start_duel }
import ./watching

with scenarios, test_tabs

fn time_shown(tab: BrowserTab) -> Duration {
  [shown] = tab.texts(css("[role=timer]")) else panic("there's a countdown")
  (minutes, seconds) = shown.cut(':')
  1m * (minutes.to_int() else panic("{shown}")) + 1s * (seconds?.to_int() else panic("{shown}"))
}

// Looks at the page and at the server's own clock, each second for this long.
fn keeps_time(tab: BrowserTab, rider: TestClient, id: Str, seconds: Int) {
  for _ in 0..seconds {
    due = look(rider, id).due else panic("the race is on")
    left = due - rider.send(Server.watching.time())
    expect (time_shown(tab) - left).abs() <= 2s
    wait(1s)
  }
}

// A mode lasts for one request, so it's set again before the page can send another.
fn spoil_connection(tab: BrowserTab, mode: NetworkMode, seconds: Int) {
  for _ in 0..seconds * 4 {
    tab.set_network(mode, only: if mode is :offline { "" } else { "watching/time" }, optional: true)
    wait(250ms)
  }
}

test "replies that were late as a race started don't put the countdown out for good" {
  set_time_limit(2m)
  play(() => {
    (ann, bo, plan) = (joined("ann"), joined("bo"), Plan { ..sample_plan(), clock: :brisk })
    id = gather(ann, [bo], plan: plan)
    tab = bo.open_tab("/races/{id}")
    spoil_connection(tab, :late_reply(8s), 1)
    ann.send(Server.hosting.start(id))
    spoil_connection(tab, :late_reply(8s), 20)
    tab.set_network(:ok)
    wait(15s)
    keeps_time(tab, bo, id, 20)

    wait(10s)
    expect look(bo, id).field?.turns_done == 1
    keeps_time(tab, bo, id, 5)

    next = LiveRace.start([ann, bo], plan: Plan { ..plan, title: "Night mail" })
    tab.click("Races")
    tab.click("Night mail")
    keeps_time(tab, bo, next.id, 5)
  })
}

type Seconds = Int where 1 <= it <= 25
type Jump = Int where -60 <= it <= 60
type Trouble = late_replies(Seconds) | late_requests(Seconds) | lost_replies | outage

// The clock jumps at the spell's end, which makes any answer that's on its way wrong by that much.
data Spell { trouble: Trouble, seconds: Seconds, jump: Jump }

test "whatever has gone wrong, the countdown is right after 15 quiet seconds" (spells: [Spell; 2]) {
  set_time_limit(2m)
  play(() => {
    (ann, bo) = (joined("ann"), joined("bo"))
    id = gather(ann, [bo])
    tab = bo.open_tab("/races/{id}")
    for number, spell in spells {
      mode: NetworkMode = match spell.trouble {
        :late_replies(delay) => :late_reply(1s * delay)
        :late_requests(delay) => :late_request(1s * delay)
        :lost_replies => :lost_reply(1)
        :outage => :offline
      }

      spoil_connection(tab, mode, 1)
      if number == 0 { ann.send(Server.hosting.start(id)) }
      spoil_connection(tab, mode, spell.seconds)
      move_clock(1s * spell.jump)
      tab.set_network(:ok)
      wait(15s)
      keeps_time(tab, bo, id, 12)
    }
  })
}
