// A staked boast that's about to be taken, with just the strengths that a scene needs.
import ../../share/field { Boast, Choice, Entry, Field, Rider, Stall, Tag }
import ../../share/horses { Horse, Strength, herd_size }
import ../../share/plan { Plan }
import ../../share/riders { Entrant }
import ../../share/trail { Post, Trail }
import ../game { Strengths }
import ../riding
import ./races { LiveRace, saved_strengths }
import ./staging { Cast, Setup, play_staged }

pub const cricket: Horse = 22
pub const juniper: Horse = 11
pub const biscuit: Horse = 0  // Bo's
pub const thunder: Horse = 1  // Cy's
pub const pepper: Horse = 4   // Nobody has ridden her, and she waits further on.

// Cy hosts Ann and Bo. Ann left Cricket at a post, and is on Juniper. Now Bo is there, and it's his
// turn.
pub data Case {
  boasted: Strength,
  left_with: Strength = 3,
  left_in: Int = 3,
  taken_in: Int = 5,
  anns: Strength = 9,
  is_abe_for_bo: Bool = false,
}

pub fn Case.trail(self) -> Trail {
  Trail { length: 10, posts: [Post { space: 4, horses: 1 }, Post { space: 5, horses: 1 }] }
}

pub fn Case.field(self) -> Field {
  boast = Boast { strength: @boasted }
  Field {
    finish: 10,
    riders: [
      Rider { space: 6, horse: juniper },
      Rider { space: 4, horse: biscuit },
      Rider { space: 5, horse: thunder },
    ],
    stalls: [
      Stall { space: 4, horse: cricket, tag: Tag { seat: 0, round: @left_in, boast } },
      Stall { space: 5, horse: pepper },
    ],
    order: [1, 2, 0],
    round: @taken_in,
    log: [Entry { round: @left_in, seat: 0, deed: :swapped(4, cricket, boast, juniper) }],
    is_staked: true,
  }
}

pub fn Case.strengths(self) -> Strengths {
  var all: Strengths = List.filled(herd_size, 0)
  all[cricket] = min(@left_with + @taken_in - @left_in, 18)
  (all[juniper], all[biscuit], all[thunder], all[pepper]) = (@anns, 1, 8, 7)
  all
}

pub fn Case.setup(self) -> Setup {
  taker: Entrant = if @is_abe_for_bo { :hired(:abe) } else { :person("bo") }
  Setup {
    plan: Plan { title: "Mail run", trail: @trail(), clock: :easy, boasts: :staked },
    entrants: [:person("ann"), taker, :person("cy")],
    field: @field(),
    strengths: @strengths(),
  }
}

pub fn play_case(case: Case, scene: fn(LiveRace, Cast)) {
  play_cases([case], (races, cast) => scene(races[0], cast))
}

pub fn play_cases(cases: [Case], scene: fn([LiveRace], Cast)) {
  play_staged(cases.map(case => case.setup()), scene)
}

// Bo takes him, and leaves Biscuit.
pub fn take_cricket(race: LiveRace, choice: Choice?) {
  race.second().send(
    Server.riding.swap(race.id, race.field().turn(), cricket, Boast { strength: 1 }, choice: choice)
  )
}

// Their strengths, from the server's disk.
pub fn cricket_and_juniper(race: LiveRace) -> (Int, Int) {
  all = saved_strengths(race.id)
  (all[cricket], all[juniper])
}
