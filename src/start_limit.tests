// A host may start 100 races in any 24 hours.
import tasks
import test_tabs { css }
import time
import server/scenarios { TestClient, checkpoint, kill, start, wait }
import ../share/plan { Plan }
import ./account { joined }
import ./hosting
import ./main { play }
import ./race { sample_plan }
import ./rematch
import ./scenes/races { LiveRace, gather, look }

with scenarios

const refusal = "You've started 100 races in the last 24 hours. Try again later."

// Counts from the midnight that begins a scene's Monday.
fn wait_until(since_midnight: Duration) {
  monday = time.parse("2027-03-01T00:00:00Z") else never
  wait(Duration.from_ms((monday + since_midnight).ms() - checkpoint().at))
}

fn is_refused(host: TestClient, id: Str) -> Bool {
  host.post_call(Server.hosting.start(id)).contains(refusal)
}

test "a host's hundred and first start waits until their first is 24 hours old" with test_tabs {
  set_time_limit(5m)
  play(() => {
    (ann, bo) = (joined("ann"), joined("bo"))
    first = LiveRace.start([ann, bo])
    first.win_for(0)
    for number in 0..99 {
      wait_until(10h + 36s * number)
      LiveRace.start([ann, bo]).win_for(0)
    }

    wait_until(12h)
    id = ann.send(Server.rematch.ride_again(first.id))
    _ = bo.send(Server.rematch.ride_again(first.id))
    (lobby, tab) = (look(bo, id), ann.open_tab("/races/{id}"))
    tab.click("Start the race")
    expect tab.is_visible(refusal) and tab.texts(css(".entrants .name")) == ["ann", "bo"]
    tab.close()
    kill()
    start([])
    expect is_refused(ann, id) and look(bo, id) == lobby

    LiveRace.start([bo, ann]).win_for(0)

    wait_until(24h + 8h + 59m)
    expect is_refused(ann, id)
    wait_until(24h + 9h + 1m)
    ann.send(Server.hosting.start(id))
    wait_until(24h + 9h + 2m)
    expect is_refused(ann, gather(ann, [bo]))
  })
}

test "of three races that a host starts at once with one start left, one sets off and is finished" {
  set_time_limit(5m)
  play(() => {
    (ann, bo) = (joined("ann"), joined("bo"))
    for number in 1..=99 {
      _ = LiveRace.start([ann, bo], plan: Plan { ..sample_plan(), clock: :brisk })
      if number % 11 == 0 { wait(30m) }  // They finish as the riders run out of time.
    }

    ids = List.filled_by(3, _ => gather(ann, [bo]))
    refused = tasks.map_index(3, i => is_refused(ann, ids[i]))
    expect refused.count(it => it) == 2
    expect ids.map(id => look(bo, id).field is none) == refused

    LiveRace.of(ids[refused.find(false) else never], [ann, bo]).win_for(0)
  })
}
