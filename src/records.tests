// A person and their stand-in share a seat, but a computer rider holds each to their own record.
import server/scenarios { wait }
import ../share/field { Boast, Entry, Field, Rider, Stall, Tag, Verdict }
import ../share/horses { Horse, Strength, herd_size }
import ../share/plan { Plan }
import ../share/trail { Post, Trail }
import ./computer { OwnHorse }
import ./game { Strengths }
import ./lots { Lots }
import ./scenes/cricket { biscuit, cricket, juniper, pepper, thunder }
import ./scenes/staging { Setup, play_staged }

// Ann or her stand-in leaves Pepper with a boast, and Cy takes her and may judge it.
fn earlier_boast(round: Int, verdict: Verdict?) -> List<Entry> {
  boast = Boast { strength: 9 }
  var entries: List<Entry> = [
    Entry { round, seat: 0, deed: :swapped(1, pepper, boast, juniper) },
    Entry { round, seat: 2, deed: :swapped(1, thunder, boast, pepper) },
  ]

  if verdict is some(given) {
    entries.push(Entry { round, seat: 2, deed: :judged(0, pepper, given) })
  }

  entries
}

const crickets_boast = Boast { strength: 15 }

fn leaving_cricket(round: Int, space: Int) -> List<Entry> {
  [Entry { round, seat: 0, deed: :swapped(space, cricket, crickets_boast, juniper) }]
}

// A race of Just talk, in which Ann has handed over the reins. It's Abe's turn, and he's at the
// post where Cricket was left in round `left_in`.
data Visit {
  length: Int,
  space: Int,
  left_in: Int,
  round: Int,
  strength: Strength,
  before_handover: List<Entry>,
  after_handover: List<Entry>,
}

fn Visit.setup(self) -> Setup {
  var strengths: Strengths = List.filled(herd_size, 16)
  strengths[biscuit] = @strength
  trail = Trail { length: @length, posts: [Post { space: @space, horses: 1 }] }
  tag = Tag { seat: 0, round: @left_in, boast: crickets_boast }
  Setup {
    plan: Plan { title: "Mail run", trail, clock: :easy },
    entrants: [:stand_in("ann", @before_handover.size), :hired(:abe), :person("cy")],
    field: Field {
      finish: @length,
      riders: [juniper, biscuit, pepper].map(horse => Rider { space: @space, horse }),
      stalls: [Stall { space: @space, horse: cricket, tag }],
      order: [1, 2, 0],
      round: @round,
      log: @before_handover + @after_handover,
    },
    strengths,
  }
}

fn Visit.expect_abe_to_ride(self, horse: Horse) {
  play_staged([@setup()], (races, _) => {
    wait(10s)
    expect races[0].field().seat() == 2 and races[0].field().riders[1].horse == horse
  })
}

test "a hired rider doesn't hold a person's record against their stand-in" with scenarios {
  Visit {
    length: 20,
    space: 4,
    left_in: 4,
    round: 5,
    strength: 3,
    before_handover: earlier_boast(2, each(Verdict.honest, Verdict.foul)),
    after_handover: leaving_cricket(4, 4),
  }.expect_abe_to_ride(cricket)
}

test "a stand-in's good record doesn't clear the person who left a horse" with scenarios {
  verdict: Verdict? = each(none, some(Verdict.honest))
  Visit {
    length: 30,
    space: 10,
    left_in: 5,
    round: 10,
    strength: 7,
    before_handover: earlier_boast(2, :foul) + leaving_cricket(5, 10),
    after_handover: earlier_boast(7, verdict) + earlier_boast(9, verdict),
  }.expect_abe_to_ride(biscuit)
}

fn record_of(verdicts: [Verdict]) -> List<Entry> {
  verdicts.flat_map(verdict => earlier_boast(1, verdict))
}

// A computer rider weighs a boast when they swap, when they trust or call, and when they choose
// where to stop.
test "a computer rider moves just as if a boast's maker were the only one to have had that saddle" (
  persons: List<Verdict>,
  stand_ins: List<Verdict>,
  is_persons_boast: Bool,
  is_staked: Bool,
  seed: Int,
) {
  left = leaving_cricket(5, 10)
  makers_log = record_of(if is_persons_boast { persons } else { stand_ins }) + left
  visit = Visit {
    length: 30,
    space: 10,
    left_in: 5,
    round: 8,
    strength: 0,
    before_handover: if is_persons_boast { copy makers_log } else { record_of(persons) },
    after_handover: if is_persons_boast { record_of(stand_ins) } else { copy makers_log },
  }

  var shared = visit.setup()
  shared.field.is_staked = is_staked
  var alone = copy shared
  (alone.entrants[0], alone.field.log) = (:person("ann"), makers_log)
  for space in 7..=10 {
    for strength in 0..=18 {
      moves = [copy shared, copy alone].map(race => {
        var field = copy race.field, lots = Lots("{seed} {strength}")
        field.riders[1].space = space
        computer.choose(field, race.entrants, OwnHorse { strength, found: strength }, 5, edit lots)
      })

      expect moves[0] == moves[1]
    }
  }
}
