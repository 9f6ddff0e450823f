// Data that was saved before names had to differ, while invitations had eight characters, and
// before there were stakes.
import calls { Edit }
import test_tabs { css }
import server/members
import server/private_rows { Private }
import server/rules
import server/saved_state
import server/scenarios { checkpoint, run_command, start }
import server/store
import ../share/field { Entry, Field, Rider, Stall, Tag }
import ../share/plan { Plan, TurnClock }
import ../share/riders { Entrant }
import ../share/trail { Trail }
import ./account { mailed_code, signed_in }
import ./hosting { look }
import ./main { settings_for_scenes }
import ./game { Strengths }
import ./race
import ./stakes { Case, Trio }
import ./riding { Duel }
import ./state
import ./people
import ./rematch

with scenarios

data EarlierPlan { title: Text, trail: Trail, clock: TurnClock }

data EarlierField {
  finish: Int,
  riders: List<Rider>,
  stalls: List<Stall>,
  order: List<Int>,
  round: Int,
  turns_done: Int = 0,
  has_swapped: Bool = false,
  to_judge: Tag? = none,
  log: List<Entry>,
}

data EarlierRace {
  host_id: Text,
  code: Text,
  plan: EarlierPlan,
  opened: Moment,
  entrants: List<Entrant>,
  field: EarlierField? = none,
  due: Moment? = none,
}

// The same tables, with none of today's rules.
type Earlier {
  names: store.Table<Text, Text> = store.Table(),
  races: store.Table<Text, EarlierRace> = store.Table(),
  strengths: store.Table<Text, Private<Strengths>> = store.Table(),
}

Earlier is store.Tables

Earlier is saved_state.Stored {
  keeps_members = true
  keeps_jobs = true

  fn rules(_before: Earlier, _after: Earlier, edit _tx: saved_state.Tx) {}
}

const earlier = saved_state.Database<Earlier>.new()

// Three accounts are called Sam, one of which has only been invited. The first hosts race "old".
// In race "running", Bo is about to take Cricket.
fn save_old_data() {
  with saved_state.Store = earlier.open(state.store_options) {
    password = members.hash_password("a-password", earlier)
    earlier.change(rules.no_caller(), (db, tx) => {
      for who in ["sam", "samantha", "sammy"] {
        hash = if who == "sammy" { members.no_password() } else { copy password }
        id = copy members.add_account(edit tx, "{who}@example.com", hash, earlier).id
        db.names.insert(id, "Sam")
        if who == "sam" {
          entrants: List<Entrant> = [:person(id)]
          plan = EarlierPlan { title: "Mail run", trail: race.sample_plan().trail, clock: :easy }
          db.races.insert("old", EarlierRace {
            host_id: id,
            code: "BCDF2345",
            plan,
            opened: tx.now,
            entrants,
          })
        }
      }

      var riders = List<Text>()
      for who in ["ann", "bo", "cy"] {
        riders.push(copy members.add_account(edit tx, "{who}@example.com", password, earlier).id)
        db.names.insert(riders[riders.size - 1], who)
      }

      case = Case { boasted: 5 }
      Field { finish, riders: mounted, stalls, order, round, log, .. } = case.field()
      db.strengths.insert("running", Private("running", case.strengths()))
      db.races.insert("running", EarlierRace {
        host_id: riders[2],
        code: "BCDF2346",
        plan: EarlierPlan { title: "Mail run", trail: case.trail(), clock: :easy },
        opened: tx.now,
        entrants: riders.map(id => :person(id)),
        field: EarlierField {
          finish,
          riders: mounted,
          stalls,
          order: order.map(seat => Int(seat)),
          round,
          log,
        },
        due: tx.now + 10m,
      })
    })

    earlier.close()
  }
}

fn play_on_old_data(scene: fn()) {
  scenarios.run(
    main.main,
    autostart: false,
    settings: settings_for_scenes(),
    other_programs: _ => {
      save_old_data()
      0
    },
    () => {
      expect run_command("", program: "earlier-release").exit_code == 0
      start([])
      scene()
    },
  )
}

test "old accounts that share a name can still sign in, ride, and be invited again" {
  play_on_old_data(() => {
    duel = Duel.start(signed_in("sam"), signed_in("samantha"), race.sample_plan())
    duel.win_for(0)
    expect look(duel.first, duel.id).riders.map(rider => rider.name) == ["Sam", "Sam"]

    (admin, since) = (signed_in("admin"), checkpoint())
    admin.send(Server.people.invite("Sam", "sammy@example.com", :member))
    _ = mailed_code("sammy", since)
    expect admin.send(Server.people.invite("Sam", "samuel@example.com", :member)) fails e
      and e.message.contains("name is taken")
  })
}

test "an old invitation is shown and typed as before, and is replaced by a long one"
    with test_tabs {
  play_on_old_data(() => {
    (sam, guest) = (signed_in("sam"), signed_in("samantha").open_tab("/"))
    expect sam.open_tab("/races/old").texts(css(".invitation-code")) == ["BCDF-2345"]
    guest.type("Invitation code", "bcdf 2345")
    guest.click("Join")
    expect guest.address() == "/races/old"

    sam.send(Server.hosting.remove("old", look(sam, "old").riders[1].entrant))
    expect look(sam, "old").code.size == 12
  })
}

test "a race that was running before there were stakes goes on as just talk, and so does its rematch"
    with test_tabs {
  play_on_old_data(() => {
    trio = Trio { id: "running", ann: signed_in("ann"), bo: signed_in("bo"), cy: signed_in("cy") }
    tab = trio.bo.open_tab("/races/running")
    expect tab.texts(css(".boasts")) == ["Just talk"]
    tab.click("Take Cricket")
    expect not tab.is_visible("Call the bluff") and not tab.has_text(css("dialog"), "stake")
    tab.click("Swap for good")
    expect trio.strengths() == (5, 9)
      and tab.is_visible("By ann's word, Cricket should have 7. You found 5.")

    while not trio.field().is_over() { trio.ride(:one) }
    id = trio.bo.send(Server.rematch.ride_again(trio.id))
    plan = look(trio.bo, id).plan
    expect plan.boasts is :just_talk
    _ = trio.bo.send(Server.hosting.change_plan(id, Edit.of(plan, Plan {
      ..plan,
      boasts: :staked,
    })))

    expect look(trio.bo, id).plan.boasts is :staked
  })
}
