// Explaining what rides on a boast, and telling a rider how it ended.
import icons { Icon }
import ../../share/field { Choice, Field }
import ../../share/names
import ../../share/stakes { Outcome }
import ../../src/watching { RaceView }
import ./naming { author_of, boaster_of, name_of }

// What a choice pays, as in "If it's honest: you +2, Ann +2".
pub view Terms(choice: Choice, taker: Str, boaster: Str) {
  for is_honest in [true, false] {
    payout = stakes.payout(choice, is_honest)
    <span class="terms">
      if is_honest { "If it's honest: " } else { "If it's a lie: " }
      if payout.taker != 0 { "{taker} {signed(payout.taker)}, " }
      "{boaster} {signed(payout.boaster)}"
    </span>
  }
}

// What rides on the boast that a rider is about to make.
pub view OwnStake() {
  <small class="muted own-stake">
    "Your boast is staked. Within one of the truth it's honest, and wins you {boasters_payout(:trust, true)} strength if it's trusted or {boasters_payout(:call, true)} if it's called. A lie wins you {boasters_payout(:trust, false)} if it's trusted, and costs you {-boasters_payout(:call, false)} if it's called."
  </small>
}

fn boasters_payout(choice: Choice, is_honest: Bool) -> Int {
  stakes.payout(choice, is_honest).boaster
}

fn signed(change: Int) -> Text {
  if change < 0 { "−{-change}" } else { "+{change}" }
}

pub view PrivateLine(race: RaceView, field: Field, outcome: Outcome) {
  <p class="private seat-{outcome.seat}">
    <span class="badge"><Icon name={icons.eye_off}/>"Private"</span>
    " {outcome_in_words(race, field, outcome)}"
  </p>
}

// How the rider's own boasts have fared since they last rode.
pub view LatestOutcomes(race: RaceView, field: Field) {
  live last_ride = field.log.find_last_where(
    entry => entry.seat == race.my_seat and entry.deed is :rode(_, _)
  ) else -1

  <div class="latest-outcomes" aria-live="polite">
    for outcome in race.my_outcomes
        if outcome.at > @last_ride and not is_takers(field, outcome)
        key outcome.at {
      <PrivateLine race={race} field={field} outcome={outcome}/>
    }
  </div>
}

fn is_takers(field: Field, outcome: Outcome) -> Bool { field.log[outcome.at].seat == outcome.seat }

fn outcome_in_words(race: RaceView, field: Field, outcome: Outcome) -> Text {
  :chose(_, taken, choice) = field.log[outcome.at].deed else panic("an outcome is that of a choice")
  payout = stakes.payout(choice, outcome.was_honest)
  truth = if outcome.was_honest { "honest" } else { "a lie" }
  if is_takers(field, outcome) {
    name = name_of(race, boaster_of(race, field, taken, before: outcome.at))
    return "{name}'s boast was {truth}. {gain_or_loss(outcome, payout.taker)}"
  }

  taker = name_of(race, author_of(race, field, outcome.at))
  chosen = if choice is :call { "called it" } else { "took your word" }
  "Your boast about {names.horse(taken)} was {truth}, and {taker} {chosen}. {gain_or_loss(outcome, payout.boaster)}"
}

// `staked` is the table's amount, which tells a loss of 0 from a gain of 0.
fn gain_or_loss(outcome: Outcome, staked: Int) -> Text {
  "{names.horse(outcome.horse)} {if staked < 0 { "lost" } else { "gained" }} {outcome.change.abs()}."
}
