
// Swaps and gallops on a copy of the store, and tells whether the gallop was refused.
export mutation peek(
  user: User,
  edit db: State,
  edit tx: Tx,
  id: Text,
  turn: Turn,
  horse: Horse,
  pace: Pace,
) -> Bool {
  var trial = copy db
  // allow(lost-edit): it's only a trial
  swap(user, edit trial, edit tx, id, turn, horse, Boast { strength: 0 })
  ride(user, edit trial, edit tx, id, Turn { ..turn, horse }, pace) catch _ { return false }
  true
}
