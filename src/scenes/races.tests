// Opening a race in a scene, riding it, and seeing how it stands.
import json { Json }
import test_tabs { BrowserTab }
import server/scenarios { TestClient, stored_rows }
import ../../share/field { Boast, Choice, Field }
import ../../share/horses { Horse, Pace }
import ../../share/plan { Plan }
import ../account { joined }
import ../entering
import ../hosting
import ../race { sample_plan }
import ../riding
import ../watching { RaceView }

pub fn look(rider: TestClient, id: Str) -> RaceView { rider.send(Server.watching.race(id)) }

// Opens a race that `guests` then join, and returns its id.
pub fn gather(host: TestClient, guests: [TestClient], plan: Plan = sample_plan()) -> Text {
  id = host.send(Server.hosting.open(plan))
  code = look(host, id).code
  for guest in guests { _ = guest.send(Server.entering.join(code)) }
  id
}

data SavedStrengths { owner: Text, row: List<Int> }
SavedStrengths is Json

// No call shows these, so they're read from the server's disk.
pub fn saved_strengths(id: Str) -> List<Int> {
  stored = stored_rows("strengths").first_where(it => it.key == id) else panic("it was dealt")
  json.decode<SavedStrengths>(stored.value).row
}

// Ann's and Bo's race. The riding order is drawn by lot, so scenes go by that and not by name.
pub data Duel { id: Text, first: TestClient, second: TestClient }

pub fn start_duel(plan: Plan = sample_plan()) -> Duel {
  Duel.start(joined("ann"), joined("bo"), plan)
}

pub fn Duel.start(ann: TestClient, bo: TestClient, plan: Plan) -> Duel {
  id = gather(ann, [bo], plan: plan)
  ann.send(Server.hosting.start(id))
  if look(ann, id).my_seat == 0 {
    Duel { id, first: ann, second: bo }
  } else {
    Duel { id, first: bo, second: ann }
  }
}

pub fn Duel.field(self) -> Field { look(@first, @id).field else panic("it has started") }

pub fn Duel.strength(self, rider: TestClient) -> Int {
  look(rider, @id).my_strength else panic("they're riding")
}

pub fn Duel.mover(self) -> TestClient {
  if @field().seat() == 0 { @first } else { @second }
}

// Each pace is for whoever's turn it is by then.
pub fn Duel.ride(self, paces: [Pace]) {
  for pace in paces {
    @mover().send(Server.riding.ride(@id, @field().turn(), pace))
  }
}

// Plays a new race on the sample trail to its end.
pub fn Duel.win_for(self, seat: Int) {
  while not @field().is_over() {
    field = @field()
    @ride([if field.seat() == seat and field.round <= 3 { :two } else { :one }])
  }
}

pub fn Duel.name_of(self, rider: TestClient) -> Text {
  seen = look(rider, @id)
  seen.riders[seen.my_seat].name
}

pub fn Duel.swap(self, horse: Horse, boast: Boast, choice: Choice? = none) {
  @mover().send(Server.riding.swap(@id, @field().turn(), horse, boast, choice: choice))
}

// In a new race on the sample trail, the first rider leaves their horse with these words. The
// second takes it in round 3, calling the bluff if it's staked, and may now judge the boast.
pub fn Duel.trade_boasts(self, words: Str) {
  horse = @field().riders[0].horse
  @ride([:two, :one, :one])
  @swap(@field().stalls[0].horse, Boast { strength: 18, words })
  @ride([:one])
  @swap(horse, Boast { strength: 18 }, choice: if @field().is_staked { :call } else { none })
}

pub fn Duel.tab(self, rider: TestClient) -> BrowserTab { rider.open_tab("/races/{@id}") }
