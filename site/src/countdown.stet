// The time that's left in a turn.
import icons { Icon }
import ../../src/watching

// How far the server's clock is ahead of this device's. A turn ends by the server's.
var skew = 0s

// The server read its clock at some point during the call. So the skew is moved only as far as that
// shows it to be wrong, and a slow answer can't spoil one that was right.
action check_clock() {
  restart if running

  asked = Clock.monotonic()
  server_time = await Server.watching.time() catch _ { return }  // The next check tries again.
  least = server_time - Clock.now()
  @skew = @skew.clamp(least, least + (Clock.monotonic() - asked))
}

pub view Countdown(due: Moment) {
  var now = Clock.now()
  live left = due - @now - @skew

  task tick {
    loop {
      await sleep(1s)
      @now = Clock.now()
    }
  }

  // The device's clock can be changed at any time. This doesn't wait for an answer, so that a call
  // that's stuck can't hold up the next.
  task keep_time {
    loop {
      check_clock()
      await sleep(5s)
    }
  }

  <span class="badge end" class.danger={@left <= 15s} role="timer">
    <Icon name={icons.timer}/>{time_left(@left)}
  </span>
}

fn time_left(left: Duration) -> Text {
  seconds = max(left.ms() + 500, 0) / 1000
  if seconds >= 3600 {
    "{seconds / 3600} h {seconds / 60 % 60} min"
  } else {
    "{seconds / 60}:{(seconds % 60).zero_pad(2)}"
  }
}

expect [-2s, 9s, 59900ms, 10m, 23h + 59m].map(time_left)
  == ["0:00", "0:09", "1:00", "10:00", "23 h 59 min"]
