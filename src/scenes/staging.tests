// Scenes that begin on a store which another program has saved, with none of the server's rules.
import server/members
import server/private_rows { Private }
import server/rules
import server/saved_state
import server/scenarios { TestClient, run_command, start }
import server/store
import ../../share/field { Field }
import ../../share/plan { Plan }
import ../../share/riders { Entrant }
import ../account { signed_in }
import ../game { Strengths }
import ../main { settings_for_scenes }
import ../race { Race }
import ../state
import ./races { LiveRace }

// ## Any store

// `who` is what `signed_in` takes. Someone who has only been invited has no password yet.
pub data Account { who: Text, name: Text, is_invited: Bool = false }

// An account that has been added, for its name to be saved under its id.
pub data Added { id: Text, name: Text }

// Saves these accounts and the rows of `add_rows`, and then starts the server on that store. `S`
// has its tables, perhaps in an earlier release's shape. `add_rows` gets the accounts by `who`, and
// the time.
pub fn play_prepared<S: saved_state.Stored>(
  accounts: [Account],
  add_rows: fn(edit S, Map<Text, Added>, Moment),
  scene: fn(),
) {
  scenarios.run(
    main.main,
    autostart: false,
    settings: settings_for_scenes(),
    other_programs: _ => {
      prepare(accounts, add_rows)
      0
    },
    () => {
      expect run_command("", program: "prepare").exit_code == 0
      start([])
      scene()
    },
  )
}

fn prepare<S: saved_state.Stored>(
  accounts: [Account],
  add_rows: fn(edit S, Map<Text, Added>, Moment),
) {
  database = saved_state.Database<S>.new()
  with saved_state.Store = database.open(state.store_options) {
    password = members.hash_password("a-password", database)
    database.change(rules.no_caller(), (db, tx) => {
      var added = Map<Text, Added>()
      for account in accounts {
        hash = if account.is_invited { members.no_password() } else { copy password }
        id = copy members.add_account(edit tx, "{account.who}@example.com", hash, database).id
        added[account.who] = Added { id, name: account.name }
      }

      add_rows(edit db, added, tx.now)
    })

    database.close()
  }
}

// ## Races with the strengths that you choose, where a real deal would draw them by lot

// A race that has started. Its entrants have "ann", "bo" or "cy" in place of an account's id, and
// the last of those is its host.
pub data Setup { plan: Plan, entrants: List<Entrant>, field: Field, strengths: Strengths }

pub data Cast { ann: TestClient, bo: TestClient, cy: TestClient }

const cast_accounts: List<Account> = [
  Account { who: "ann", name: "Ann" },
  Account { who: "bo", name: "Bo" },
  Account { who: "cy", name: "Cy" },
]

// The same tables as the server's, with none of the rules.
type Staged {
  names: store.Table<Text, Text> = store.Table(),
  races: store.Table<Text, Race> = store.Table(),
  strengths: store.Table<Text, Private<Strengths>> = store.Table(),
}

Staged is store.Tables

Staged is saved_state.Stored {
  keeps_members = true
  keeps_jobs = true

  fn rules(_before: Staged, _after: Staged, edit _tx: saved_state.Tx) {}
}

pub fn play_staged(setups: [Setup], scene: fn([LiveRace], Cast)) {
  play_prepared<Staged>(
    cast_accounts,
    (db, added, now) => add_setups(edit db, setups, added, now),
    () => {
      people = Map.of(cast_accounts, account => (account.who, signed_in(account.who)))
      races = List.filled_by(setups.size, number => LiveRace {
        id: "race-{number}",
        seats: setups[number].entrants.map(entrant => copy people.get(try entrant.account())),
      })

      scene(races, Cast { ann: people["ann"], bo: people["bo"], cy: people["cy"] })
    },
  )
}

fn add_setups(edit db: Staged, setups: [Setup], added: Map<Text, Added>, now: Moment) {
  for _, account in added { db.names.insert(account.id, account.name) }
  for number, setup in setups {
    entrants: List<Entrant> = setup.entrants.map(entrant => match entrant {
      :person(who) => :person(added[who].id)
      :stand_in(who, since) => :stand_in(added[who].id, since)
      :hired(_) => entrant
    })

    var race = Race {
      host_id: entrants.filter_map(it => it.account()).last() else panic("someone hosts"),
      code: "code-{number}",
      plan: setup.plan,
      opened: now,
      entrants,
      field: setup.field,
    }

    race.start_clock(now)
    id: Text = "race-{number}"
    db.races.insert(id, race)
    db.strengths.insert(id, Private(id, setup.strengths))
  }
}
