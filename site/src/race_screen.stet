// One race, from its gathering to its finish.
import widgets/dialog
import ../../share/field { Field }
import ../../share/typed { isolated }
import ../../src/riding
import ../../src/watching { RaceView }
import ./boast_list { BoastList }
import ./finish { Finish }
import ./layout { Shell }
import ./lobby { Lobby }
import ./log { RaceLog }
import ./plan_facts { BoastsBadge }
import ./posts { PostList }
import ./riders { RiderList, RiderPieces }
import ./saddle { Saddle }
import ./trail_map { TrailMap }
import ./trail_talk { TrailTalk }

view RaceScreen(id: Text) at "/races/{id}" in Shell {
  live race = await Server.watching.race(id)

  if @race.field is some(field) {
    <Racing race={@race} field={field}/>
  } else {
    <Lobby race={@race}/>
  }
}

view Racing(race: RaceView, field: Field) {
  live is_riding = race.my_strength is not none and not field.is_over()
  live title = isolated(race.plan.title)

  <title>
    if @is_riding and field.seat() == race.my_seat { "Your turn · {@title}" } else { {@title} }
  </title>
  <header>
    <hgroup>
      <h1>{@title}</h1>
      <p><span>"Round {field.round}"</span><BoastsBadge plan={race.plan}/></p>
    </hgroup>
  </header>
  <div class="board racing">
    <div class="stack">
      <TrailMap trail={race.plan.trail}>
        view overlay(layout) {
          <RiderPieces race={race} field={field} layout={layout}/>
        }
      </TrailMap>
      <RiderList race={race} field={field}/>
      <PostList race={race} field={field}/>
    </div>
    <div class="stack lead">
      if field.winner() is some(seat) {
        <Finish race={race} field={field} winner={seat}/>
        <BoastList race={race} field={field}/>
      } else {
        <Saddle race={race} field={field}/>
      }
    </div>
    <div class="stack">
      <RaceLog race={race} field={field}/>
      <TrailTalk race_id={race.id}/>
      if @is_riding {
        <button class="ghost" on.click={await hand_over(race.id)}>"Hand over the reins"</button>
      }
    </div>
  </div>
}

fn hand_over(id: Text) {
  detail = "A stand-in will ride the rest of this race for you. You can't take the reins back."
  if await dialog.confirm(
    "Hand over the reins?",
    detail: detail,
    accept: "Hand them over",
    decline: "Keep riding",
    is_destructive: true,
  ) {
    await Server.riding.hand_over(id)
  }
}
