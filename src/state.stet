// What the server saves, and the rules that it follows. Rows are held in memory, and each change is
// synced to a log on disk before the reply is sent.
import server/members
import server/private_rows { Private }
import server/saved_state
import server/store
import ../share/field { Field }
import ../share/stakes { Outcome }
import ./game { Strengths }
import ./race { Race }
import ./race_rules
import ./roles { Role }
import ./user_names

// A form shows the message that follows each `where`.
pub type UserName = Text
  where not it.is_blank() and it.char_count() <= 100, "Enter a name of up to 100 characters."

pub type Words = Text
  where not it.is_blank() and it.char_count() <= 200, "Say something, in up to 200 characters."

pub data Remark { author_id: Text, words: Words }

pub data Start { race_id: Text, at: Moment }

// This isn't unique, since accounts that an earlier release saved may share a name.
pub data NameIndexes { name_key: store.Index<Text> }

pub NameIndexes is store.Indexes<Text, UserName> {
  fn add_keys(edit self, _id: Text, name: UserName) { @name_key.add(user_names.key(name)) }
}

pub data RaceIndexes {
  code: store.Index<Text>,
  entrant: store.Index<Text>,
  host_while_open: store.Index<Text>,
  waits_for: store.Index<Text>,
  due: store.Due,
}

pub RaceIndexes is store.Indexes<Text, Race> {
  fn add_keys(edit self, _id: Text, race: Race) {
    claim @code.has(race.code)

    @code.add_unique(race.code)
    @due.add(race.due)
    if not race.is_over() { @host_while_open.add(race.host_id) }
    if race.waits_for() is some(id) { @waits_for.add(id) }
    for entrant in race.entrants {
      if entrant.account() is some(id) { @entrant.add(id) }
    }
  }
}

pub type State {
  // By user id. Show these to others, and not email addresses.
  pub names: store.Table<Text, UserName, store.InMemory, NameIndexes> = store.Table(),
  pub races: store.Table<Text, Race, store.InMemory, RaceIndexes> = store.Table(),  // by id
  pub remarks: store.Table<(Text, Text), Remark> = store.Table(),  // by race, and then in order

  // By host. A start is kept for at least 24 hours, to count against their limit.
  pub starts: store.Table<Text, List<Start>> = store.Table(),

  // The game's secret, by the race's id, which is also each row's owner. main.stet lists the
  // functions that can look inside.
  pub strengths: store.Table<Text, Private<Strengths>> = store.Table(),

  // How each stake ended, oldest first, which is kept in the same way. A race has no row until
  // then.
  pub outcomes: store.Table<Text, Private<List<Outcome>>> = store.Table(),
}

pub State is store.Tables

pub const database = saved_state.Database<State>.new()

// Users sign in with an email address that they've shown is theirs. Their session is in a cookie.
pub const store_options: saved_state.Options = saved_state.Options {
  members: members.Options {
    token_transport: :cookie,
    names: :confirmed_emails,
    // So that an admin who leaves can be removed by another.
    top_role: Role.admin.rank(),
  },
}

pub State is saved_state.Stored {
  keeps_members = true
  keeps_jobs = true
  staff_role = Role.staff.rank()  // The lowest rank for an export that takes `Staff`.

  // This runs after every change, whichever mutation, job or sign-up made it. If a rule is broken,
  // nothing is saved, and the log names the first. state.tests breaks each one on purpose.
  fn rules(before: State, after: State, edit tx: saved_state.Tx) {
    // A new table won't compile until it's listed here, as a reminder to give it rules.
    State { names: _, races: _, remarks: _, starts: _, strengths: _, outcomes: _ } = after

    // One rule has to be proved here, since a function passes its helpers' `proved require` lines
    // on to the routes only if it has one too. The rest are below, by subject.
    same_result = after.races.all_changes(before.races, (_, old_race, new_race) => {
      old_race is not some(was) or race_rules.keeps_result(was, new_race)
    })

    kept_result = tx.keeps_rule("nothing moves once a race is won", same_result)
    proved require kept_result

    name_rules(before, after, edit tx)
    host_rules(before, after, edit tx)
    rider_rules(before, after, edit tx)
    start_rules(before, after, edit tx)
    horse_rules(before, after, edit tx)
    turn_rules(before, after, edit tx)
    story_rules(before, after, edit tx)
  }

  // This is also tested at a start, on rows that another release saved. The rule about strength
  // says nothing of a race that has none.
  fn invariants(before: State, after: State, edit checks: saved_state.Checks) {
    are_dealt = after.races.all_changes(before.races, (id, _, race) => {
      race?.field is none or after.strengths.get(id)?.owner == id
    })

    checks.guard_rule("a race that has started has its strengths", are_dealt)
  }
}

// Tests the field of each started race that has changed, as it was and as it is now.
fn all_moves(before: State, after: State, is_allowed: fn(Field, Field) -> Bool) -> Bool {
  after.races.all_changes(before.races, (_, old_race, new_race) => {
    was = old_race?.field else return true
    new_race?.field is some(now) and is_allowed(was, now)
  })
}

// ## Names

fn name_rules(before: State, after: State, edit tx: saved_state.Tx) {
  only_own_name =
    after.names.all_changes(before.names, (member_id, _, _) => member_id == tx.user_id)
  tx.guard_rule(
    "only staff can set someone else's name",
    only_own_name or tx.role >= Role.staff.rank(),
  )

  were_free = after.names.all_changes(before.names, (member_id, old_name, new_name) => {
    name = new_name else return true
    name_key = user_names.key(name)
    is_kept = old_name is some(was) and user_names.key(was) == name_key
    is_added_admin =
      name == user_names.admins_name and member_id == tx.user_id and tx.role >= Role.admin.rank()
    is_kept
      or is_added_admin
      or (not user_names.is_reserved(name)
        and after.names.count_by(it => it.name_key, name_key) == 1)
  })

  kept_names = tx.keeps_rule("no account is given a name that's taken", were_free)
  proved require kept_names

  are_visible = after.names.all_changes(before.names, (_, old_name, new_name) => {
    name = new_name else return true
    not user_names.key(name).is_empty() or old_name.map(was => user_names.key(was)) == ""
  })

  tx.guard_rule("no account is given a name that can't be seen", are_visible)
}

// ## What only the host may do

fn host_rules(before: State, after: State, edit tx: saved_state.Tx) {
  opens_own = after.races.all_new_values(before.races, race => race.host_id, id => id == tx.user_id)
  kept_opening = tx.keeps_rule("nobody opens a race in someone else's name", opens_own)
  proved require kept_opening

  same_host = after.races.all_changes(before.races, (_, old_race, new_race) => {
    (some(was), some(now)) = (old_race, new_race) else return true
    race_rules.keeps_host(was, now, tx.user_id)
  })

  kept_host = tx.keeps_rule("a race keeps its host, and only they say who else rides", same_host)
  proved require kept_host

  host_lays_out = after.races.all_changes(before.races, (_, old_race, new_race) => {
    was = old_race else return true
    new_race?.plan == was.plan or (was.host_id == tx.user_id and not was.has_started())
  })

  kept_plan = tx.keeps_rule(
    "only the host changes or removes a trail, and only before the start",
    host_lays_out,
  )
  proved require kept_plan
}

// ## Who is in a race

fn rider_rules(before: State, after: State, edit tx: saved_state.Tx) {
  own_entries = after.races.all_changes(before.races, (_, old_race, new_race) => {
    new_race is not some(now) or race_rules.enter_themselves(old_race, now, tx.user_id)
  })

  kept_entries = tx.keeps_rule("a person enters a race by their own call, and once", own_entries)
  proved require kept_entries

  same_saddles = after.races.all_changes(before.races, (_, old_race, new_race) => {
    old_race is not some(was) or race_rules.keeps_saddles(was, new_race, tx.user_id)
  })

  kept_saddles = tx.keeps_rule("nobody takes your saddle unless you hand it over", same_saddles)
  proved require kept_saddles

  // Wrong tries aren't limited, so this is all that keeps a stranger out.
  long_codes = after.races.all_new_values(before.races, race => race.code, code => code.size >= 12)
  kept_codes = tx.keeps_rule("a new invitation is too long to guess", long_codes)
  proved require kept_codes

  own_words = after.remarks.all_changes(before.remarks, (key, _, new_remark) => {
    remark = new_remark else return true
    remark.author_id == tx.user_id and after.races.get(key.0)?.seat_of(tx.user_id) is not none
  })

  tx.guard_rule("only its riders talk in a race, each in their own name", own_words)
}

// ## The start, and what it fixes

fn start_rules(before: State, after: State, edit tx: saved_state.Tx) {
  fair_start = after.races.all_changes(before.races, (_, old_race, new_race) => {
    if old_race?.field is not none { return true }
    race = new_race else return true
    field = race.field else return true
    race.host_id == tx.user_id
      and race_rules.is_on_trail(field, race.plan.trail)
      and race_rules.is_at_the_start(field)
      and field.is_staked == (race.plan.boasts is not :just_talk)
  })

  kept_fair_start =
    tx.keeps_rule("the host starts everyone level, on the trail as laid out", fair_start)
  proved require kept_fair_start

  same_course = all_moves(before, after, race_rules.keeps_course)
  kept_course = tx.keeps_rule("the finish and the stalls stay where they are", same_course)
  proved require kept_course

  same_stakes = all_moves(before, after, (was, now) => now.is_staked == was.is_staked)
  kept_stakes = tx.keeps_rule("a race stays staked, or just talk", same_stakes)
  proved require kept_stakes

  // By these two rules together, no host starts more than 100 races in 24 hours.
  are_counted = after.races.all_changes(before.races, (id, old_race, new_race) => {
    race = new_race else return true
    old_race?.field is not none
      or race.field is none
      or (after.starts.get(race.host_id) else []).has(Start { race_id: id, at: tx.now })
  })

  kept_count = tx.keeps_rule("each start is counted against its host", are_counted)
  proved require kept_count

  within_limit = after.starts.all_changes(before.starts, (_, old_starts, new_starts) => {
    (had, has) = (old_starts else [], new_starts else [])
    has.size <= 100 and had.all(start => has.has(start) or start.at + 24h <= tx.now)
  })

  kept_limit = tx.keeps_rule("a start counts for 24 hours, and a host has up to 100", within_limit)
  proved require kept_limit
}

// ## Swaps, strengths and stakes

fn horse_rules(before: State, after: State, edit tx: saved_state.Tx) {
  State { races, strengths, outcomes, .. } = after

  final_swaps = all_moves(before, after, race_rules.swaps_are_final)
  kept_swaps = tx.keeps_rule("a swap is made at a post, and is final", final_swaps)
  proved require kept_swaps

  adds_up = races.all_changes(before.races, (id, _, _) => strength_rows_fit(before, after, id))
    and strengths.all_changes(before.strengths, (id, _, _) => strength_rows_fit(before, after, id))

  kept_strengths = tx.keeps_rule("strength changes only by riding, resting or a stake", adds_up)
  proved require kept_strengths

  are_told = races.all_changes(before.races, (id, _, _) => outcome_rows_fit(before, after, id))
    and outcomes.all_changes(before.outcomes, (id, _, _) => outcome_rows_fit(before, after, id))

  kept_outcomes =
    tx.keeps_rule("a stake's two riders are each told its outcome, for good", are_told)
  proved require kept_outcomes
}

// These two find a race's rows, before and after, for race_rules.stet to judge.
pub fn strength_rows_fit(before: State, after: State, id: Str) -> Bool {
  (was, had) = (before.races.get(id)?.field, strengths_of(before, id))
  (now, has) = (after.races.get(id)?.field, strengths_of(after, id))
  match (was, had, now, has) {
    (none, _, none, _) => true
    (none, _, some(field), some(dealt)) => race_rules.is_fairly_dealt(field, dealt)
    (some(from), some(earlier), some(to), some(later)) =>
      race_rules.strengths_add_up(from, to, earlier, later)

    // No race starts without its strengths, but a proof allows for any saved rows at all.
    (some(_), none, _, none) => now == was
    else => false
  }
}

pub fn outcome_rows_fit(before: State, after: State, id: Str) -> Bool {
  (told, tells) = (outcomes_of(before, id), outcomes_of(after, id))
  match (
    before.races.get(id)?.field,
    after.races.get(id)?.field,
    strengths_of(before, id),
    told,
    tells,
  ) {
    (some(was), some(now), some(had), some(earlier), some(later)) =>
      race_rules.outcomes_add_up(was, now, had, earlier, later)
    else => tells == told
  }
}

fn outcomes_of(db: State, id: Str) -> List<Outcome>? {
  stored = db.outcomes.get(id) else return some([])
  copy try stored.read(private_rows.read_as(id))
}

fn strengths_of(db: State, id: Str) -> Strengths? {
  stored = try db.strengths.get(id)
  copy try stored.read(private_rows.read_as(id))
}

// ## Turns

fn turn_rules(before: State, after: State, edit tx: saved_state.Tx) {
  in_turn = after.races.all_changes(before.races, (_, old_race, new_race) => {
    old_race is not some(was) or race_rules.is_played_in_turn(was, new_race, tx.user_id, tx.now)
  })

  kept_turns = tx.keeps_rule("nobody plays your turn until your time is up", in_turn)
  proved require kept_turns

  on_time = after.races.all_changes(before.races, (_, old_race, new_race) => {
    new_race is not some(now) or race_rules.keeps_time(old_race, now, tx.now)
  })

  kept_time = tx.keeps_rule("a turn gets its whole time, and no more", on_time)
  proved require kept_time

  in_order = all_moves(before, after, race_rules.takes_turns)
  kept_order =
    tx.keeps_rule("only the rider whose turn it is moves, and no turn is skipped", in_order)
  proved require kept_order

  only_walks = after.races.all_changes(before.races, (_, old_race, new_race) => {
    (some(was), some(now)) = (old_race, new_race?.field) else return true
    race_rules.only_walks_the_absent(was, now, tx.user_id)
  })

  kept_walks = tx.keeps_rule("out of time, you go one space and keep your horse", only_walks)
  proved require kept_walks

  fresh_turns = all_moves(before, after, race_rules.begins_afresh)
  kept_fresh = tx.keeps_rule("a turn begins with no swap made and no boast to judge", fresh_turns)
  proved require kept_fresh
}

// ## Boasts and the story

fn story_rules(before: State, after: State, edit tx: saved_state.Tx) {
  same_boasts = all_moves(before, after, race_rules.keeps_boasts)
  kept_boasts = tx.keeps_rule("a boast stays with its horse, as it was made", same_boasts)
  proved require kept_boasts

  true_story = all_moves(before, after, race_rules.keeps_story)
  kept_story = tx.keeps_rule("the story tells what was done, and is never rewritten", true_story)
  proved require kept_story

  true_timeouts = after.races.all_changes(before.races, (_, old_race, new_race) => {
    (some(was), some(now)) = (old_race, new_race?.field) else return true
    race_rules.tells_of_timeouts(was, now, tx.user_id, tx.now)
  })

  kept_timeouts = tx.keeps_rule("the story says who ran out of time", true_timeouts)
  proved require kept_timeouts
}
