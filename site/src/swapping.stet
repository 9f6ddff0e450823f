// Changing horses: choosing one, boasting of your own, and judging the boast that you believed.
import calls
import icons { Icon }
import widgets/dialog
import ../../share/boast_lines
import ../../share/field { Boast, BoastWords, Choice, Field, Stall, Tag }
import ../../share/horses { Horse, Strength, full_strength }
import ../../share/names
import ../../share/stakes
import ../../src/riding
import ../../src/watching { RaceView }
import ./naming { boaster_of, name_of }
import ./posts { WaitingHorse }
import ./stake_views { OwnStake, Terms }

// For the rider whose turn it is. It's empty unless they're at a post.
pub view AtThePost(race: RaceView, field: Field, strength: Strength) {
  var chosen: Horse? = none
  live here = field.rider().space
  live stalls = field.stalls.filter(stall => stall.space == @here)

  if field.to_judge is some(tag) {
    <Judgment race={race} field={field} tag={tag} strength={strength}/>
  } else if field.has_swapped {
    <p class="at-post">"{names.horse(field.rider().horse)} is yours now. Ride on!"</p>
  } else if not @stalls.is_empty() {
    <div class="stack at-post">
      <p>
        "You're at "
        <strong>{names.place(race.plan.trail, @here)}</strong>
        ". Swap horses, or ride on."
      </p>
      <ul class="stalls">
        for stall in @stalls key stall.horse {
          <li>
            <WaitingHorse race={race} field={field} stall={stall}/>
            <button
              class="small"
              aria-label="Take {names.horse(stall.horse)}"
              on.click={@chosen = stall.horse}
            >
              "Take"
            </button>
          </li>
        }
      </ul>
    </div>
    if @stalls.first_where(stall => stall.horse == @chosen) is some(stall) {
      <BoastDialog
        race={race}
        field={field}
        stall={stall}
        strength={strength}
        on.close={@chosen = none}
      />
    }
  }
}

// What a rider is told of the boast that they're about to make.
table Tale     | label: Str        | is_honest: Bool {
  truth        | "The truth"       | true
  near_enough  | "Near enough"     | true
  lie          | "A lie"           | false
  playing_down | "Playing it down" | false
  stretch      | "A stretch"       | false
  tall         | "A tall tale"     | false
}

fn kind_of_tale(excess: Int, is_staked: Bool) -> Tale {
  if excess == 0 { return :truth }
  if is_staked {
    return if excess.abs() <= stakes.leeway { :near_enough } else { :lie }
  }

  if excess < 0 { return :playing_down }
  if excess <= 3 { :stretch } else { :tall }
}

view BoastDialog(race: RaceView, field: Field, stall: Stall, strength: Strength, on.close) {
  var claimed: Strength = strength
  var words = ""
  var choice: Choice? = none
  live tale = kind_of_tale(@claimed - strength, field.is_staked)
  live mine = names.horse(field.rider().horse)
  live wanted = names.horse(stall.horse)

  <dialog.Dialog aria-label="Swap horses" class="boast-dialog" on.close={on.close()}>
    <form
      data-never-store=""
      on.submit={
        said =
          BoastWords.of(@words.trim()) else fail calls.invalid("Keep the boast to 80 characters.")
        boast = Boast { strength: @claimed, words: said }
        await Server.riding.swap(race.id, field.turn(), stall.horse, boast, choice: @choice)
      }
    >
      <h2>"Leave {@mine}, and take {@wanted}"</h2>
      if field.has_stake_on(stall) {
        <TrustOrCall race={race} field={field} stall={stall} choice={edit @choice}/>
      }
      <p>"{@mine} really has " <strong>"{strength}"</strong> ". What will you tell the others?"</p>
      <div class="row boast-strength">
        <input
          type="range"
          aria-label="Strength to boast of"
          min="0"
          max={full_strength}
          value={edit @claimed}
        />
        <output>"{@claimed}"</output>
        <span class="badge" class.success={@tale.is_honest} class.warning={not @tale.is_honest}>
          {@tale.label}
        </span>
      </div>
      if field.is_staked { <OwnStake/> }
      <label>
        "A few words, if you like" <input value={edit @words} maxlength="80" autocomplete="off"/>
      </label>
      <div class="row lines">
        for line in boast_lines.suited_to(@claimed) {
          <button type="button" class="small" on.click={@words = line}>{line}</button>
        }
      </div>
      <p class="muted">
        "You'll see {@wanted}'s strength once you've swapped, and there's no swapping back."
      </p>
      <footer>
        <button type="button" on.click={on.close()}>"Keep {@mine}"</button>
        <button class="primary">"Swap for good"</button>
      </footer>
    </form>
  </dialog.Dialog>
}

view TrustOrCall(race: RaceView, field: Field, stall: Stall, edit choice: Choice?) {
  live boaster = name_of(race, boaster_of(race, field, stall.horse))

  <fieldset class="at-post trust-or-call">
    <legend class="sr-only">"Trust or call"</legend>
    <ul class="stalls"><li><WaitingHorse race={race} field={field} stall={stall}/></li></ul>
    <small>"Strength rides on this boast. It's honest if it was within one of the truth."</small>
    for option in Choice.all {
      <label>
        <input
          type="radio"
          name="choice"
          value={option.name}
          aria-label={option.label}
          aria-describedby="terms-{option.name}"
          checked={@choice == option}
          on.change={@choice = option}
        />
        <span>
          <strong>{option.label}</strong>
          <small id="terms-{option.name}">
            <Terms choice={option} taker="you" boaster={@boaster}/>
          </small>
        </span>
      </label>
    }
  </fieldset>
}

view Judgment(race: RaceView, field: Field, tag: Tag, strength: Strength) {
  live horse = field.rider().horse
  live boaster = name_of(race, boaster_of(race, field, @horse))

  <div class="stack at-post judgment">
    <p>
      "By {@boaster}'s word, {names.horse(@horse)} should have "
      if field.is_staked { "had " }
      <strong>"{field.promised(tag)}"</strong>
      ". You found "
      <strong>"{stakes.found(field, strength, race.my_outcomes)}"</strong>
      if field.is_staked { ", and now have " <strong>"{strength}"</strong> }
      "."
    </p>
    <div class="row">
      <button on.click={await Server.riding.judge(race.id, field.turn(), :honest)}>
        <Icon name={icons.thumbs_up}/>"Call it honest"
      </button>
      <button on.click={await Server.riding.judge(race.id, field.turn(), :foul)}>
        <Icon name={icons.thumbs_down}/>"Cry foul"
      </button>
    </div>
    <small class="muted">
      "The others will have only your word for it. Or say nothing, and ride on."
    </small>
  </div>
}
