// What's saved about a race. Its riders may see all of it.
import ../share/field { Field }
import ../share/plan { Plan }
import ../share/riders { Entrant, most_riders }

pub data Race {
  host_id: Text,
  code: Text,  // the invitation
  plan: Plan,
  opened: Moment,
  entrants: List<Entrant>,  // by seat, once it has started
  field: Field? = none,     // none until it has started
  due: Moment? = none,      // when the server will make the next move itself
  rematch_code: Text? = none,
  ended: Moment? = none,  // also none for a race that ended before this was saved
}
  where entrants.size <= most_riders
    and (field is not some(started) or started.riders.size == entrants.size)

pub fn Race.has_started(self) -> Bool { @field is not none }
pub fn Race.is_over(self) -> Bool { @field is some(field) and field.is_over() }
pub fn Race.is_full(self) -> Bool { @entrants.size >= most_riders }

pub fn Race.seat_of(self, user_id: Str) -> Int? {
  @entrants.find_where(entrant => entrant.account() == user_id)
}

// The person whose turn it is, if the race is on and it's a person's.
pub fn Race.waits_for(self) -> Text? {
  field = try @field
  if not field.is_over() and @entrants[field.seat()] is :person(id) { id } else { none }
}

// Long enough for the others to follow what a computer rider does.
const computers_pause = 1500ms

// Gives whoever's turn it is their time, counting from `now`.
pub fn Race.start_clock(edit self, now: Moment) {
  field = @field else return
  @due = if field.is_over() {
    none
  } else if @entrants[field.seat()] is :person(_) {
    now + @plan.clock.limit
  } else {
    now + computers_pause
  }
}
