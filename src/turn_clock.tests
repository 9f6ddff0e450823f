import server/scenarios { kill, start, wait }
import ../share/field { Boast }
import ../share/riders { Hand }
import ./account { joined }
import ./hosting
import ./main { play }
import ./riding
import ./scenes/races { gather, look, start_duel }

with scenarios

test "when your time is up you go one space, and a late move is refused" {
  play(() => {
    duel = start_duel()
    (before, late) =
      (duel.strength(duel.first()), Server.riding.ride(duel.id, duel.field().turn(), :three))
    wait(9m + 55s)
    expect duel.field().log.is_empty()
    wait(10s)
    expect duel.field().log.map(entry => entry.deed) == [:ran_out_of_time, :rode(:one, 1)]
    expect duel.strength(duel.first()) == before - 1
    expect duel.first().send(late) fails e and e.message == "It isn't your turn."
  })
}

test "each turn gets the whole time, and a swap doesn't add to it" {
  play(() => {
    duel = start_duel()
    wait(9m)
    duel.ride([:two, :three])
    wait(9m)
    duel.swap(duel.field().stalls[0].horse, Boast { strength: 5 })
    expect duel.field().seat() == 0
    wait(70s)
    expect duel.field().seat() == 1
  })
}

test "a long outage costs only the turn in progress" {
  play(() => {
    duel = start_duel()
    kill()
    wait(5h)
    start([])
    wait(1m)
    expect duel.field().riders.map(rider => rider.space) == [1, 0]
  })
}

test "hired riders take their turns, and a race that's left alone still ends" {
  play(() => {
    ann = joined("ann")
    id = gather(ann, [])
    for hand in Hand.all { ann.send(Server.hosting.hire(id, hand)) }
    ann.send(Server.hosting.start(id))
    wait(30s)
    expect look(ann, id).field?.seat() == look(ann, id).my_seat
    wait(2h)
    ended = look(ann, id)
    expect ended.field?.winner() is some(seat) and seat != ended.my_seat and ended.due is none
  })
}

test "someone who hands over the reins can watch, but not ride or see the horse's strength" {
  play(() => {
    duel = start_duel()
    turn = duel.field().turn()
    duel.first().send(Server.riding.hand_over(duel.id))
    expect look(duel.first(), duel.id).my_strength is none
    expect duel.first().send(Server.riding.ride(duel.id, turn, :one)) fails e
      and e.message == "You've handed over the reins."
    wait(3s)
    expect duel.field().seat() == 1 and duel.field().riders[0].space > 1
  })
}
