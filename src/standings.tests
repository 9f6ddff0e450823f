import test_tabs { css }
import server/scenarios { wait }
import ../share/field { Boast }
import ./account { joined }
import ./hosting
import ./main { play }
import ./riding
import ./scenes/races { gather, start_duel }

with scenarios

test "standings count the wins, boasts and verdicts in your own finished races" with test_tabs {
  set_time_limit(2m)
  play(() => {
    duel = start_duel()
    duel.meet_at_the_post()
    horse = duel.leave_horse(Boast { strength: 18 })
    duel.swap(horse, Boast { strength: 3 })
    duel.second().send(Server.riding.judge(duel.id, duel.field().turn(), :foul))
    expect duel.first().send(Server.standings.list()).is_empty()

    // The second rider's gallop takes them ahead, and they stay there.
    duel.ride([:three])
    duel.walk_home()

    // Cy's race is a win for nobody, since both riders have left it to their stand-ins.
    cy = joined("cy")
    id = gather(cy, [duel.first()])
    cy.send(Server.hosting.start(id))
    for rider in [copy cy, duel.first()] { rider.send(Server.riding.hand_over(id)) }
    wait(2m)

    (first, second) = (duel.name_of(duel.first()), duel.name_of(duel.second()))
    expect duel.first().open_tab("/standings").texts(css("tbody td")).join(" ")
      == "{second} 1 1 1 0 0 cy 1 0 0 0 0 {first} 2 0 1 0 1"
    expect duel.second().send(Server.standings.list()).map(it => (it.name, it.races))
      == [(second, 1), (first, 1)]
  })
}

test "a liar can't wipe their record by handing over the reins" {
  play(() => {
    duel = start_duel()
    duel.trade_boasts("Fresh horse, honest!")
    duel.second().send(Server.riding.judge(duel.id, duel.field().turn(), :foul))
    duel.first().send(Server.riding.hand_over(duel.id))
    wait(2h)

    liar = duel.name_of(duel.first())
    expect duel.second().send(Server.standings.list()).first_where(it => it.name == liar)
        is some(standing)
      and (standing.races, standing.wins, standing.boasts, standing.foul) == (1, 0, 1, 1)
  })
}
