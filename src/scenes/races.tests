// Opening a race in a scene, riding it, and seeing how it stands.
import json { Json }
import test_tabs { BrowserTab }
import server/scenarios { TestClient, stored_rows, wait }
import ../../share/field { Boast, Choice, Field }
import ../../share/horses { Horse, Pace }
import ../../share/plan { Plan }
import ../account { joined }
import ../entering
import ../hosting
import ../race { sample_plan }
import ../riding
import ../watching { RaceView }

pub fn look(rider: TestClient, id: Str) -> RaceView { rider.send(Server.watching.race(id)) }

// Opens a race that `guests` then join, and returns its id.
pub fn gather(host: TestClient, guests: [TestClient], plan: Plan = sample_plan()) -> Text {
  id = host.send(Server.hosting.open(plan))
  code = look(host, id).code
  for guest in guests { _ = guest.send(Server.entering.join(code)) }
  id
}

data SavedStrengths { owner: Text, row: List<Int> }
SavedStrengths is Json

// No call shows these, so they're read from the server's disk.
pub fn saved_strengths(id: Str) -> List<Int> {
  stored = stored_rows("strengths").first_where(it => it.key == id) else panic("it was dealt")
  json.decode<SavedStrengths>(stored.value).row
}

// A race that has started, with the people in it by seat, and none for a hired rider. Seats are
// drawn by lot, so most scenes go by those and not by name.
pub data LiveRace { id: Text, seats: List<TestClient?> }

// The first of `people` is the host.
pub fn LiveRace.start(people: [TestClient], plan: Plan = sample_plan()) -> LiveRace {
  id = gather(people[0], people[1..], plan: plan)
  people[0].send(Server.hosting.start(id))
  LiveRace.of(id, people)
}

// `people` are all of those who entered it.
pub fn LiveRace.of(id: Str, people: [TestClient]) -> LiveRace {
  seen = people.map(person => look(person, id))
  var seats: List<TestClient?> = List.filled(seen[0].riders.size, none)
  for i, person in people { seats[seen[i].my_seat] = copy person }
  LiveRace { id, seats }
}

// Ann's and Bo's race.
pub fn start_duel(plan: Plan = sample_plan()) -> LiveRace {
  LiveRace.start([joined("ann"), joined("bo")], plan: plan)
}

// ## How it stands

pub fn LiveRace.person(self, seat: Int) -> TestClient {
  copy (@seats[seat] else panic("that's a hired rider's seat"))
}

pub fn LiveRace.first(self) -> TestClient { @person(0) }
pub fn LiveRace.second(self) -> TestClient { @person(1) }
pub fn LiveRace.mover(self) -> TestClient { @person(@field().seat()) }

pub fn LiveRace.field(self) -> Field {
  watcher = @seats.find_where(person => person is not none) else panic("its host is a person")
  look(@person(watcher), @id).field else panic("it has started")
}

pub fn LiveRace.strength(self, rider: TestClient) -> Int {
  look(rider, @id).my_strength else panic("they're riding")
}

pub fn LiveRace.name_of(self, rider: TestClient) -> Text {
  seen = look(rider, @id)
  seen.riders[seen.my_seat].name
}

pub fn LiveRace.tab(self, rider: TestClient) -> BrowserTab { rider.open_tab("/races/{@id}") }

// ## Riding it

// Each pace is for whoever's turn it is by then.
pub fn LiveRace.ride(self, paces: [Pace]) {
  for pace in paces {
    field = @field()
    @person(field.seat()).send(Server.riding.ride(@id, field.turn(), pace))
  }
}

pub fn LiveRace.swap(self, horse: Horse, boast: Boast, choice: Choice? = none) {
  @mover().send(Server.riding.swap(@id, @field().turn(), horse, boast, choice: choice))
}

// Each person goes one space in every turn, until someone has won. Hired riders are waited for.
pub fn LiveRace.walk_home(self) {
  loop {
    field = @field()
    if field.is_over() { return }
    if @seats[field.seat()] is none { wait(2s) } else { @ride([:one]) }
  }
}

// ## A new duel on the sample trail

// Plays it to its end.
pub fn LiveRace.win_for(self, seat: Int) {
  while not @field().is_over() {
    field = @field()
    @ride([if field.seat() == seat and field.round <= 3 { :two } else { :one }])
  }
}

// The first rider gallops to the post on space 2, and the second goes one space. That puts the
// second behind, so they begin round 2, and reach the post too. It's then the first rider's turn.
pub fn LiveRace.meet_at_the_post(self) { @ride([:two, :one, :one]) }

// After they've met there, the first rider swaps and rides on. The second then begins round 3
// beside the horse that was left, which is returned.
pub fn LiveRace.leave_horse(self, boast: Boast) -> Horse {
  field = @field()
  @swap(field.stalls[0].horse, boast)
  @ride([:one])
  field.riders[0].horse
}

// The first rider leaves their horse with these words. The second takes it, calling the bluff if
// it's staked, and may now judge the boast.
pub fn LiveRace.trade_boasts(self, words: Str) {
  @meet_at_the_post()
  horse = @leave_horse(Boast { strength: 18, words })
  @swap(horse, Boast { strength: 18 }, choice: if @field().is_staked { :call } else { none })
}
