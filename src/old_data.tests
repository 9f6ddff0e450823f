// Data that was saved before names had to differ, and while invitations had eight characters.
import test_tabs { css }
import server/members
import server/rules
import server/saved_state
import server/scenarios { checkpoint, run_command, start }
import server/store
import ../share/riders { Entrant }
import ./account { mailed_code, signed_in }
import ./hosting { look }
import ./main { settings_for_scenes }
import ./race { Race, sample_race }
import ./riding { Duel }
import ./state
import ./people

with scenarios

// The same tables, with none of today's rules.
type Earlier {
  names: store.Table<Text, Text> = store.Table(),
  races: store.Table<Text, Race> = store.Table(),
}

Earlier is store.Tables

Earlier is saved_state.Stored {
  keeps_members = true
  keeps_jobs = true

  fn rules(_before: Earlier, _after: Earlier, edit _tx: saved_state.Tx) {}
}

const earlier = saved_state.Database<Earlier>.new()

// Three accounts are called Sam, one of which has only been invited. The first hosts race "old".
fn save_old_data() {
  with saved_state.Store = earlier.open(state.store_options) {
    password = members.hash_password("a-password", earlier)
    earlier.change(rules.no_caller(), (db, tx) => {
      for who in ["sam", "samantha", "sammy"] {
        hash = if who == "sammy" { members.no_password() } else { copy password }
        id = copy members.add_account(edit tx, "{who}@example.com", hash, earlier).id
        db.names.insert(id, "Sam")
        if who == "sam" {
          entrants: List<Entrant> = [:person(id)]
          db.races.insert("old", Race { ..sample_race(), host_id: id, entrants })
        }
      }
    })

    earlier.close()
  }
}

fn play_on_old_data(scene: fn()) {
  scenarios.run(
    main.main,
    autostart: false,
    settings: settings_for_scenes(),
    other_programs: _ => {
      save_old_data()
      0
    },
    () => {
      expect run_command("", program: "earlier-release").exit_code == 0
      start([])
      scene()
    },
  )
}

test "old accounts that share a name can still sign in, ride, and be invited again" {
  play_on_old_data(() => {
    duel = Duel.start(signed_in("sam"), signed_in("samantha"), race.sample_plan())
    duel.win_for(0)
    expect look(duel.first, duel.id).riders.map(rider => rider.name) == ["Sam", "Sam"]

    (admin, since) = (signed_in("admin"), checkpoint())
    admin.send(Server.people.invite("Sam", "sammy@example.com", :member))
    _ = mailed_code("sammy", since)
    expect admin.send(Server.people.invite("Sam", "samuel@example.com", :member)) fails e
      and e.message.contains("name is taken")
  })
}

test "an old invitation is shown and typed as before, and is replaced by a long one"
    with test_tabs {
  play_on_old_data(() => {
    (sam, guest) = (signed_in("sam"), signed_in("samantha").open_tab("/"))
    expect sam.open_tab("/races/old").texts(css(".invitation-code")) == ["BCDF-2345"]
    guest.type("Invitation code", "bcdf 2345")
    guest.click("Join")
    expect guest.address() == "/races/old"

    sam.send(Server.hosting.remove("old", look(sam, "old").riders[1].entrant))
    expect look(sam, "old").code.size == 12
  })
}
