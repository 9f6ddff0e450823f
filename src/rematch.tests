import tasks
import test_tabs
import server/scenarios { wait }
import ../share/names
import ./account { joined }
import ./main { play }
import ./scenes/pages { shows }
import ./scenes/races { LiveRace, gather, look, start_duel }

with scenarios

test "both riders see who won, and meet again in the rematch" with test_tabs {
  set_time_limit(2m)
  play(() => {
    duel = start_duel()
    (loser, winner) = (duel.tab(duel.first()), duel.tab(duel.second()))
    expect duel.first().send(Server.rematch.ride_again(duel.id)) fails e
      and e.message == "Finish this race first."
    duel.win_for(1)
    (name, horse) = (duel.name_of(duel.second()), names.horse(duel.field().riders[1].horse))
    expect shows(winner, ".result h2", ["You win!"])
      and shows(loser, ".result h2", ["{name} wins!"])
    expect loser.is_visible("{horse} brought the mail home in round 7, and won by 3 spaces.")
    expect shows(loser, ".riders strong", [name, "{duel.name_of(duel.first())} (you)"])
    expect not loser.is_visible("Gallop 1") and not loser.is_visible("Hand over the reins")

    winner.click("Ride again")
    expect shows(loser, ".result button", ["Go to {name}'s rematch"])
    loser.click("Go to {name}'s rematch")
    expect loser.address() == winner.address()
    expect shows(winner, ".entrants .name", [name, duel.name_of(duel.first())])
  })
}

test "once a rematch is called off, another rider can host one" with test_tabs {
  set_time_limit(2m)
  play(() => {
    (ann, bo) = (joined("ann"), joined("bo"))
    duel = LiveRace.start([ann, bo])
    duel.win_for(0)
    (anns, bos) = (duel.tab(ann), duel.tab(bo))
    called_off = ann.send(Server.rematch.ride_again(duel.id))
    expect shows(bos, ".result button", ["Go to ann's rematch"])
    ann.send(Server.hosting.call_off(called_off))
    expect shows(bos, ".result button", ["Ride again"])

    bos.click("Ride again")
    expect shows(bos, ".entrants .name", ["bo"]) and bos.is_visible("Start the race")
    expect shows(anns, ".result button", ["Go to bo's rematch"])
  })
}

test "two riders who ask at once get the same rematch" {
  play(() => {
    duel = start_duel()
    duel.win_for(0)
    riders = [duel.first(), duel.second()]
    simulate(only: [], () => {
      ids = tasks.map_index(2, i => riders[i].send(Server.rematch.ride_again(duel.id)))
      expect ids[0] == ids[1] and look(duel.first(), ids[0]).riders.size == 2
    })
  })
}

test "a rematch keeps the hired riders, and isn't a way back in for someone who is removed" {
  play(() => {
    (ann, bo) = (joined("ann"), joined("bo"))
    id = gather(ann, [bo])
    ann.send(Server.hosting.hire(id, :kit))
    ann.send(Server.hosting.start(id))
    wait(4h)
    again = Server.rematch.ride_again(id)
    expect joined("mal").send(again) fails e and e.kind is :not_found

    next_id = bo.send(again)
    _ = ann.send(again)
    riders = look(bo, next_id).riders
    expect riders.map(rider => rider.name) == ["bo", "Calamity Kit", "ann"]
    bo.send(Server.hosting.remove(next_id, riders[2].entrant))
    expect ann.send(again) != next_id
  })
}

test "a rider whose rematch set off without them can still ride again" with test_tabs {
  set_time_limit(2m)
  play(() => {
    duel = start_duel()
    duel.win_for(0)
    next_id = duel.first().send(Server.rematch.ride_again(duel.id))
    duel.first().send(Server.hosting.hire(next_id, :abe))
    duel.first().send(Server.hosting.start(next_id))

    tab = duel.tab(duel.second())
    expect shows(tab, ".result button", ["Ride again"])
    tab.click("Ride again")
    expect shows(tab, ".entrants .name", [duel.name_of(duel.second())])
    expect look(duel.first(), duel.id).rematch_host == duel.name_of(duel.second())
  })
}
