// Data that was saved before names had to differ, while invitations had eight characters, and
// before there were stakes or a list of boasts.
import calls { Edit }
import test_tabs { css }
import server/members
import server/private_rows { Private }
import server/rules
import server/saved_state
import server/scenarios { anonymous, checkpoint, run_command, start }
import server/store
import ../share/field { Boast, Entry, Field, Rider, Stall, Tag }
import ../share/horses
import ../share/plan { Plan, TurnClock }
import ../share/riders { Entrant }
import ../share/trail { Post, Trail }
import ./account { mailed_code, signed_in }
import ./game { Game, Strengths }
import ./hosting
import ./main { settings_for_scenes }
import ./people
import ./race
import ./rematch
import ./scenes/pages { best_in, rows_in }
import ./scenes/races { LiveRace, look }
import ./stakes { Case, biscuit, cricket, cricket_and_juniper, juniper, pepper, thunder }
import ./state

with scenarios

data EarlierPlan { title: Text, trail: Trail, clock: TurnClock }

data EarlierField {
  finish: Int,
  riders: List<Rider>,
  stalls: List<Stall>,
  order: List<Int>,
  round: Int,
  turns_done: Int = 0,
  has_swapped: Bool = false,
  to_judge: Tag? = none,
  log: List<Entry>,
}

data EarlierRace {
  host_id: Text,
  code: Text,
  plan: EarlierPlan,
  opened: Moment,
  entrants: List<Entrant>,
  field: EarlierField? = none,
  due: Moment? = none,
}

// The same tables, with none of today's rules.
type Earlier {
  names: store.Table<Text, Text> = store.Table(),
  races: store.Table<Text, EarlierRace> = store.Table(),
  strengths: store.Table<Text, Private<Strengths>> = store.Table(),
}

Earlier is store.Tables

Earlier is saved_state.Stored {
  keeps_members = true
  keeps_jobs = true

  fn rules(_before: Earlier, _after: Earlier, edit _tx: saved_state.Tx) {}
}

const earlier = saved_state.Database<Earlier>.new()

fn EarlierField.of(field: Field) -> EarlierField {
  Field { finish, riders, stalls, order, round, log, .. } = field
  EarlierField { finish, riders, stalls, order: order.map(seat => Int(seat)), round, log }
}

// Ann's, Bo's and Cy's race, and the size of its log when Bo handed over the reins.
fn finished_game() -> (Game, Int) {
  var played = Game {
    field: Field {
      finish: 10,
      riders: [cricket, biscuit, thunder].map(horse => Rider { space: 0, horse }),
      stalls: [Stall { space: 2, horse: juniper }, Stall { space: 5, horse: pepper }],
      order: [0, 1, 2],
    },
    strengths: List.filled(horses.herd_size, 12),
  }

  var since = 0
  while not played.field.is_over() {
    turn = (played.field.round, Int(played.field.seat()))
    match turn {
      (2, 1) => played.swap(juniper, Boast { strength: 7 })
      (3, 2) => {
        since = played.field.log.size
        played.swap(biscuit, Boast { strength: 4 })
        game.judge(edit played.field, :honest)
      }
      (5, 1) => played.swap(pepper, Boast { strength: 2 })
      else => {}
    }

    played.ride(if turn == (1, 1) { :two } else { :one })
  }

  (played, since)
}

const refused_today: List<Text> = ["Işık", "IŞIK", "\u{3164}"]

// Three accounts are called Sam, one of which has only been invited. The first hosts race "old".
// In race "running", Bo is about to take Cricket, and race "finished" has been won. Race "alike" is
// the same as "running", for accounts whose names would be refused today.
fn save_old_data() {
  with saved_state.Store = earlier.open(state.store_options) {
    password = members.hash_password("a-password", earlier)
    earlier.change(rules.no_caller(), (db, tx) => {
      for who in ["sam", "samantha", "sammy"] {
        hash = if who == "sammy" { members.no_password() } else { copy password }
        id = copy members.add_account(edit tx, "{who}@example.com", hash, earlier).id
        db.names.insert(id, "Sam")
        if who == "sam" {
          entrants: List<Entrant> = [:person(id)]
          plan = EarlierPlan { title: "Mail run", trail: race.sample_plan().trail, clock: :easy }
          db.races.insert("old", EarlierRace {
            host_id: id,
            code: "BCDF2345",
            plan,
            opened: tx.now,
            entrants,
          })
        }
      }

      var riders = List<Text>()
      for who in ["ann", "bo", "cy"] {
        riders.push(copy members.add_account(edit tx, "{who}@example.com", password, earlier).id)
        db.names.insert(riders[riders.size - 1], who)
      }

      var alike = List<Text>()
      for number, name in refused_today {
        email = "old{number}@example.com"
        alike.push(copy members.add_account(edit tx, email, password, earlier).id)
        db.names.insert(alike[number], name)
      }

      case = Case { boasted: 5 }
      for (id, code, ids) in [("running", "BCDF2346", copy riders), ("alike", "BCDF2348", alike)] {
        db.strengths.insert(id, Private(id, case.strengths()))
        db.races.insert(id, EarlierRace {
          host_id: ids[2],
          code,
          plan: EarlierPlan { title: "Mail run", trail: case.trail(), clock: :easy },
          opened: tx.now,
          entrants: ids.map(rider => :person(rider)),
          field: EarlierField.of(case.field()),
          due: tx.now + 10m,
        })
      }

      (won, since) = finished_game() catch _ { panic("its moves are legal") }
      posts = won.field.stalls.map(stall => Post { space: stall.space, horses: 1 })
      db.strengths.insert("finished", Private("finished", won.strengths))
      db.races.insert("finished", EarlierRace {
        host_id: riders[2],
        code: "BCDF2347",
        plan: EarlierPlan { title: "Mail run", trail: Trail { length: 10, posts }, clock: :easy },
        opened: tx.now,
        entrants: [:person(riders[0]), :stand_in(riders[1], since), :person(riders[2])],
        field: EarlierField.of(won.field),
      })
    })

    earlier.close()
  }
}

fn play_on_old_data(scene: fn()) {
  scenarios.run(
    main.main,
    autostart: false,
    settings: settings_for_scenes(),
    other_programs: _ => {
      save_old_data()
      0
    },
    () => {
      expect run_command("", program: "earlier-release").exit_code == 0
      start([])
      scene()
    },
  )
}

test "old accounts that share a name can still sign in, ride, and be invited again" {
  play_on_old_data(() => {
    duel = LiveRace.start([signed_in("sam"), signed_in("samantha")])
    duel.win_for(0)
    expect look(duel.first(), duel.id).riders.map(rider => rider.name) == ["Sam", "Sam"]

    (admin, since) = (signed_in("admin"), checkpoint())
    admin.send(Server.people.invite("Sam", "sammy@example.com", :member))
    _ = mailed_code("sammy", since)
    expect admin.send(Server.people.invite("Sam", "samuel@example.com", :member)) fails e
      and e.message.contains("name is taken")
  })
}

test "old accounts whose names now count as the same, or as empty, keep them and finish their race" {
  play_on_old_data(() => {
    riders = List.filled_by(3, number => signed_in("old{number}"))
    expect riders.map(rider => rider.send(Server.account.my_name())) == refused_today
    running = LiveRace.of("alike", riders)
    while not running.field().is_over() { running.ride([:one]) }
    expect look(riders[0], running.id).riders.map(rider => rider.name) == refused_today

    joining = Server.account.join(each("ışık", "işik"), "new@example.com", "a-password", none)
    expect anonymous().send(joining) fails e and e.message.contains("name is taken")
  })
}

test "an old invitation is shown and typed as before, and is replaced by a long one"
    with test_tabs {
  play_on_old_data(() => {
    (sam, guest) = (signed_in("sam"), signed_in("samantha").open_tab("/"))
    expect sam.open_tab("/races/old").texts(css(".invitation-code")) == ["BCDF-2345"]
    guest.type("Invitation code", "bcdf 2345")
    guest.click("Join")
    expect guest.address() == "/races/old"

    sam.send(Server.hosting.remove("old", look(sam, "old").riders[1].entrant))
    expect look(sam, "old").code.size == 12
  })
}

test "a race that was running before there were stakes goes on as just talk, and so does its rematch"
    with test_tabs {
  play_on_old_data(() => {
    bo = signed_in("bo")
    running = LiveRace.of("running", [signed_in("ann"), bo, signed_in("cy")])
    tab = running.tab(bo)
    expect tab.texts(css(".boasts")) == ["Just talk"]
    tab.click("Take Cricket")
    expect not tab.is_visible("Call the bluff") and not tab.has_text(css("dialog"), "stake")
    tab.click("Swap for good")
    expect cricket_and_juniper(running) == (5, 9)
      and tab.is_visible("By ann's word, Cricket should have 7. You found 5.")

    while not running.field().is_over() { running.ride([:one]) }
    id = bo.send(Server.rematch.ride_again(running.id))
    plan = look(bo, id).plan
    expect plan.boasts is :just_talk
    _ = bo.send(Server.hosting.change_plan(id, Edit.of(plan, Plan { ..plan, boasts: :staked })))

    expect look(bo, id).plan.boasts is :staked
  })
}

test "a race that had already finished lists its boasts, with no choices or stakes" with test_tabs {
  set_time_limit(2m)
  play_on_old_data(() => {
    for name in ["ann", "bo", "cy"] {
      tab = signed_in(name).open_tab("/races/finished")
      expect rows_in(tab) == [
        "2, bo, Biscuit, 7, cy, Called honest",
        "3, cy, Thunder, 4, Nobody took it, —",
        "5, bo's stand-in, Juniper, 2, Nobody took it, —",
      ]

      expect best_in(tab) is none and not tab.has_text(css(".boast-list"), "stake")
    }
  })
}
