// The countdown, on a connection or a device that isn't to be trusted. A scene's page shares the
// server's clock, so slow/in_chromium.py has the device whose own clock is wrong.
import test_tabs { BrowserTab, css }
import server/scenarios { TestClient, wait }
import ../share/plan { Plan }
import ./account { joined }
import ./hosting { gather, look }
import ./main { play }
import ./race { sample_plan }
import ./riding { Duel, start_duel }
import ./watching

with scenarios, test_tabs

fn time_shown(tab: BrowserTab) -> Duration {
  [shown] = tab.texts(css("[role=timer]")) else panic("there's a countdown")
  (minutes, seconds) = shown.cut(':')
  1m * (minutes.to_int() else panic("{shown}")) + 1s * (seconds?.to_int() else panic("{shown}"))
}

// Looks at the page and at the server's own clock, each second for this long.
fn keeps_time(tab: BrowserTab, rider: TestClient, id: Str, seconds: Int) {
  for _ in 0..seconds {
    due = look(rider, id).due else panic("the race is on")
    left = due - rider.send(Server.watching.time())
    expect (time_shown(tab) - left).abs() <= 2s
    wait(1s)
  }
}

// A mode lasts for one request, so it's set again before the page can send another.
fn hold_replies(tab: BrowserTab, delay: Duration, seconds: Int) {
  for _ in 0..seconds * 4 {
    tab.set_network(:late_reply(delay), only: "watching/time", optional: true)
    wait(250ms)
  }

  tab.set_network(:ok)
}

test "replies that were late as a race started don't put the countdown out for good" {
  set_time_limit(2m)
  play(() => {
    (ann, bo, plan) = (joined("ann"), joined("bo"), Plan { ..sample_plan(), clock: :brisk })
    id = gather(ann, [bo], plan: plan)
    tab = bo.open_tab("/races/{id}")
    tab.set_network(:late_reply(8s), only: "watching/time", optional: true)
    ann.send(Server.hosting.start(id))
    hold_replies(tab, 8s, 20)
    wait(15s)
    keeps_time(tab, bo, id, 20)

    wait(10s)
    expect look(bo, id).field?.turns_done == 1
    keeps_time(tab, bo, id, 5)

    next = Duel.start(ann, bo, Plan { ..plan, title: "Night mail" })
    tab.click("Races")
    tab.click("Night mail")
    keeps_time(tab, bo, next.id, 5)
  })
}
