// Data that was saved before names had to differ, while invitations had eight characters, and
// before there were stakes or a list of boasts.
import calls { Edit }
import test_tabs { css }
import server/private_rows { Private }
import server/saved_state
import server/scenarios { anonymous, checkpoint }
import server/store
import ../share/field { Boast, Entry, Field, Rider, Stall, Tag }
import ../share/horses
import ../share/plan { Plan, TurnClock }
import ../share/riders { Entrant }
import ../share/trail { Post, Trail }
import ./account { mailed_code, signed_in }
import ./game { Game, Strengths }
import ./hosting
import ./people
import ./race
import ./rematch
import ./scenes/cricket { Case, biscuit, cricket, cricket_and_juniper, juniper, pepper, thunder }
import ./scenes/pages { best_in, rows_in }
import ./scenes/races { LiveRace, look }
import ./scenes/staging { Account, Added, play_prepared }

with scenarios

// That release's shapes. Don't bring them up to date, or these scenes would try no upgrade.
data EarlierPlan { title: Text, trail: Trail, clock: TurnClock }

data EarlierField {
  finish: Int,
  riders: List<Rider>,
  stalls: List<Stall>,
  order: List<Int>,
  round: Int,
  turns_done: Int = 0,
  has_swapped: Bool = false,
  to_judge: Tag? = none,
  log: List<Entry>,
}

data EarlierRace {
  host_id: Text,
  code: Text,
  plan: EarlierPlan,
  opened: Moment,
  entrants: List<Entrant>,
  field: EarlierField? = none,
  due: Moment? = none,
}

// The same tables, with none of today's rules.
type Earlier {
  names: store.Table<Text, Text> = store.Table(),
  races: store.Table<Text, EarlierRace> = store.Table(),
  strengths: store.Table<Text, Private<Strengths>> = store.Table(),
}

Earlier is store.Tables

Earlier is saved_state.Stored {
  keeps_members = true
  keeps_jobs = true

  fn rules(_before: Earlier, _after: Earlier, edit _tx: saved_state.Tx) {}
}

fn EarlierField.of(field: Field) -> EarlierField {
  Field { finish, riders, stalls, order, round, log, .. } = field
  EarlierField { finish, riders, stalls, order: order.map(seat => Int(seat)), round, log }
}

// Ann's, Bo's and Cy's race, and the size of its log when Bo handed over the reins.
fn finished_game() -> (Game, Int) {
  var played = Game {
    field: Field {
      finish: 10,
      riders: [cricket, biscuit, thunder].map(horse => Rider { space: 0, horse }),
      stalls: [Stall { space: 2, horse: juniper }, Stall { space: 5, horse: pepper }],
      order: [0, 1, 2],
    },
    strengths: List.filled(horses.herd_size, 12),
  }

  var since = 0
  while not played.field.is_over() {
    turn = (played.field.round, Int(played.field.seat()))
    match turn {
      (2, 1) => played.swap(juniper, Boast { strength: 7 })
      (3, 2) => {
        since = played.field.log.size
        played.swap(biscuit, Boast { strength: 4 })
        game.judge(edit played.field, :honest)
      }
      (5, 1) => played.swap(pepper, Boast { strength: 2 })
      else => {}
    }

    played.ride(if turn == (1, 1) { :two } else { :one })
  }

  (played, since)
}

const refused_today: List<Text> = ["Işık", "IŞIK", "\u{3164}"]

// Three accounts are called Sam, one of which has only been invited.
const old_accounts: List<Account> = [
  Account { who: "sam", name: "Sam" },
  Account { who: "samantha", name: "Sam" },
  Account { who: "sammy", name: "Sam", is_invited: true },
  Account { who: "ann", name: "ann" },
  Account { who: "bo", name: "bo" },
  Account { who: "cy", name: "cy" },
  Account { who: "old0", name: refused_today[0] },
  Account { who: "old1", name: refused_today[1] },
  Account { who: "old2", name: refused_today[2] },
]

// Sam hosts race "old". In race "running", Bo is about to take Cricket, and race "finished" has
// been won. Race "alike" is the same as "running", for accounts whose names would be refused today.
fn add_old_rows(edit db: Earlier, added: Map<Text, Added>, now: Moment) {
  for _, account in added { db.names.insert(account.id, account.name) }
  db.races.insert("old", EarlierRace {
    host_id: added["sam"].id,
    code: "BCDF2345",
    plan: EarlierPlan { title: "Mail run", trail: race.sample_plan().trail, clock: :easy },
    opened: now,
    entrants: [:person(added["sam"].id)],
  })

  case = Case { boasted: 5 }
  for (id, code, riders) in [
    ("running", "BCDF2346", ["ann", "bo", "cy"]),
    ("alike", "BCDF2348", ["old0", "old1", "old2"]),
  ] {
    db.strengths.insert(id, Private(id, case.strengths()))
    db.races.insert(id, EarlierRace {
      host_id: added[riders[2]].id,
      code,
      plan: EarlierPlan { title: "Mail run", trail: case.trail(), clock: :easy },
      opened: now,
      entrants: riders.map(who => :person(added[who].id)),
      field: EarlierField.of(case.field()),
      due: now + 10m,
    })
  }

  (won, since) = finished_game() catch _ { panic("its moves are legal") }
  posts = won.field.stalls.map(stall => Post { space: stall.space, horses: 1 })
  db.strengths.insert("finished", Private("finished", won.strengths))
  db.races.insert("finished", EarlierRace {
    host_id: added["cy"].id,
    code: "BCDF2347",
    plan: EarlierPlan { title: "Mail run", trail: Trail { length: 10, posts }, clock: :easy },
    opened: now,
    entrants: [:person(added["ann"].id), :stand_in(added["bo"].id, since), :person(added["cy"].id)],
    field: EarlierField.of(won.field),
  })
}

fn play_on_old_data(scene: fn()) { play_prepared(old_accounts, add_old_rows, scene) }

test "old accounts that share a name can still sign in, ride, and be invited again" {
  play_on_old_data(() => {
    duel = LiveRace.start([signed_in("sam"), signed_in("samantha")])
    duel.win_for(0)
    expect look(duel.first(), duel.id).riders.map(rider => rider.name) == ["Sam", "Sam"]

    (admin, since) = (signed_in("admin"), checkpoint())
    admin.send(Server.people.invite("Sam", "sammy@example.com", :member))
    _ = mailed_code("sammy", since)
    expect admin.send(Server.people.invite("Sam", "samuel@example.com", :member)) fails e
      and e.message.contains("name is taken")
  })
}

test "old accounts whose names now count as the same, or as empty, keep them and finish their race" {
  play_on_old_data(() => {
    riders = List.filled_by(3, number => signed_in("old{number}"))
    expect riders.map(rider => rider.send(Server.account.my_name())) == refused_today
    running = LiveRace.of("alike", riders)
    running.walk_home()
    expect look(riders[0], running.id).riders.map(rider => rider.name) == refused_today

    joining = Server.account.join(each("ışık", "işik"), "new@example.com", "a-password", none)
    expect anonymous().send(joining) fails e and e.message.contains("name is taken")
  })
}

test "an old invitation is shown and typed as before, and is replaced by a long one"
    with test_tabs {
  play_on_old_data(() => {
    (sam, guest) = (signed_in("sam"), signed_in("samantha").open_tab("/"))
    expect sam.open_tab("/races/old").texts(css(".invitation-code")) == ["BCDF-2345"]
    guest.type("Invitation code", "bcdf 2345")
    guest.click("Join")
    expect guest.address() == "/races/old"

    sam.send(Server.hosting.remove("old", look(sam, "old").riders[1].entrant))
    expect look(sam, "old").code.size == 12
  })
}

test "a race that was running before there were stakes goes on as just talk, and so does its rematch"
    with test_tabs {
  play_on_old_data(() => {
    bo = signed_in("bo")
    running = LiveRace.of("running", [signed_in("ann"), bo, signed_in("cy")])
    tab = running.tab(bo)
    expect tab.texts(css(".boasts")) == ["Just talk"]
    tab.click("Take Cricket")
    expect not tab.is_visible("Call the bluff") and not tab.has_text(css("dialog"), "stake")
    tab.click("Swap for good")
    expect cricket_and_juniper(running) == (5, 9)
      and tab.is_visible("By ann's word, Cricket should have 7. You found 5.")

    running.walk_home()
    id = bo.send(Server.rematch.ride_again(running.id))
    plan = look(bo, id).plan
    expect plan.boasts is :just_talk
    _ = bo.send(Server.hosting.change_plan(id, Edit.of(plan, Plan { ..plan, boasts: :staked })))

    expect look(bo, id).plan.boasts is :staked
  })
}

test "a race that had already finished lists its boasts, with no choices or stakes" with test_tabs {
  set_time_limit(2m)
  play_on_old_data(() => {
    for name in ["ann", "bo", "cy"] {
      tab = signed_in(name).open_tab("/races/finished")
      expect rows_in(tab) == [
        "2, bo, Biscuit, 7, cy, Called honest",
        "3, cy, Thunder, 4, Nobody took it, —",
        "5, bo's stand-in, Juniper, 2, Nobody took it, —",
      ]

      expect best_in(tab) is none and not tab.has_text(css(".boast-list"), "stake")
    }
  })
}
