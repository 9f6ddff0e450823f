
// Puts the caller on a waiting horse in a copy of the store, and looks at the race there.
export query peek(user: User, db: State, id: Text, stall: Int) -> Strength? {
  var trial = copy db, saved = access.race(db, user, id)
  (field, seat) = (try copy saved.field, try saved.seat_of(user.id))
  var riders = field.riders, stalls = field.stalls
  riders[seat].horse = (try field.stalls.get(stall)).horse
  stalls[stall].horse = field.riders[seat].horse
  saved.field = Field { ..field, riders, stalls }
  // allow(lost-edit): it's only a trial
  trial.races.put(id, saved)
  race(user, trial, id).my_strength
}
