// How to play, for visitors and for riders.
import icons { Icon }
import ../../share/field { Choice }
import ./layout { Shell }
import ./stake_views { Terms }

view RulesScreen() at "/rules" in Shell {
  <title>"How to play"</title>
  <hgroup>
    <h1>"How to play"</h1>
    <p>"Be the first to carry the mail to the end of the trail."</p>
  </hgroup>
  <Rules/>
}

pub view Rules() {
  <ol class="rules">
    <li>
      <Icon name={icons.eye_off}/>
      <h3>"Only you know your horse"</h3>
      <p>
        "Every horse has up to 18 strength, which only its rider sees. Yours sets off with 10 to 16."
      </p>
    </li>
    <li>
      <Icon name={icons.wind}/>
      <h3>"Speed costs"</h3>
      <p>
        "Each turn, gallop 1, 2 or 3 spaces for 1, 3 or 6 strength. An exhausted horse can always walk one space."
      </p>
    </li>
    <li>
      <Icon name={icons.arrow_left_right}/>
      <h3>"Swap at a post"</h3>
      <p>
        "Stop on a post, and you may begin your next turn by taking any horse there. You see its strength only once it's yours, and there's no swapping back."
      </p>
    </li>
    <li>
      <Icon name={icons.message_square_quote}/>
      <h3>"Boast as you please"</h3>
      <p>
        "Say how strong the horse that you leave is. Whoever takes it finds out, and can call you honest or cry foul. They might be lying too."
      </p>
    </li>
    <li>
      <Icon name={icons.scale}/>
      <h3>"Trust or call"</h3>
      <p>
        "Unless the host makes boasts Just talk, they're Staked. Whoever takes a horse with a boast chooses, as they swap."
      </p>
      for choice in Choice.all {
        <p>
          <strong>{choice.label}</strong><Terms choice={choice} taker="taker" boaster="boaster"/>
        </p>
      }
    </li>
    <li>
      <Icon name={icons.coins}/>
      <h3>"Stakes are paid in strength"</h3>
      <p>
        "A boast is honest if it was within one of what the horse was left with, or could have been, once the horse has rested to 18. The stake goes at once to the horses that the two now ride, and stops at 0 and 18. Everyone sees the choice, but only those two see how it ended."
      </p>
    </li>
    <li>
      <Icon name={icons.moon}/>
      <h3>"Waiting horses rest"</h3>
      <p>
        "Each gains 1 strength at the end of every round. A post's own horses begin the race with 0 to 8."
      </p>
    </li>
    <li>
      <Icon name={icons.list_ordered}/>
      <h3>"The last go first"</h3>
      <p>
        "Each round starts with whoever is furthest behind. Of riders who are level, the one who got there later goes first."
      </p>
    </li>
  </ol>
}
