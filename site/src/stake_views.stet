// Explaining what rides on a boast.
import ../../share/field { Choice }
import ../../share/stakes

// What a choice pays, as in "If it's honest: you +2, Ann +2".
pub view Terms(choice: Choice, taker: Str, boaster: Str) {
  for is_honest in [true, false] {
    payout = stakes.payout(choice, is_honest)
    <span class="terms">
      if is_honest { "If it's honest: " } else { "If it's a lie: " }
      if payout.taker != 0 { "{taker} {signed(payout.taker)}, " }
      "{boaster} {signed(payout.boaster)}"
    </span>
  }
}

fn signed(change: Int) -> Text {
  if change < 0 { "−{-change}" } else { "+{change}" }
}
