// The riders, on the map and in a list. Each seat has a color, from its class.
import ../../share/authors { Author }
import ../../share/field { Field }
import ../../share/names
import ../../share/reputation
import ../../src/watching { RaceView }
import ./horse_art { HorseFigure }
import ./map_layout { MapLayout }
import ./naming { entrants_of, name_of, rider_in }

// Goes inside the map.
pub view RiderPieces(race: RaceView, field: Field, layout: MapLayout) {
  for seat, rider in field.riders key seat {
    spot = layout.spot(rider.space)

    // Riders who share a space fan out around its middle.
    crowd = field.riders.count(other => other.space == rider.space)
    shift = 2 * field.riders[..seat].count(other => other.space == rider.space) - (crowd - 1)
    name = race.riders[seat].name
    <g
      class="piece seat-{seat}"
      class.moving={seat == field.seat() and not field.is_over()}
      style.translate="{spot.ahead(-shift * 11)}px {spot.y + shift * 2}px"
      role="img"
      aria-label="{name} at {names.place(race.plan.trail, rider.space)}"
    >
      <g transform="scale({if spot.faces_left { -0.68 } else { 0.68 }} 0.68) translate(-60 -76)">
        <HorseFigure horse={rider.horse} is_ridden={true}/>
      </g>
      <circle class="pin" cy="27" r="12"/>
      <text y="32">{initial(name)}</text>
    </g>
  }
}

// In this round's order while the race is on, and then by how far they got.
pub view RiderList(race: RaceView, field: Field) {
  live seats =
    field.order.sorted_by(seat => if field.is_over() { -field.riders[seat].space } else { 0 })

  <ol class="riders" aria-label="Riders">
    for seat in @seats { <RiderTile race={race} field={field} seat={seat}/> }
  </ol>
}

view RiderTile(race: RaceView, field: Field, seat: Int) {
  live who = rider_in(race, seat)
  live rider = field.riders[seat]
  live to_go = field.finish - @rider.space

  <li class="seat-{seat}" aria-current={if seat == field.seat() and not field.is_over() { "step" }}>
    <span class="pin" aria-hidden="true">{initial(race.riders[seat].name)}</span>
    <div>
      <strong>
        {name_of(race, @who)}
        if seat == race.my_seat and @who.entrant is :person(_) { " (you)" }
      </strong>
      <small class="muted">
        "On {names.horse(@rider.horse)}, "
        if @to_go == 0 { "home" } else { "{@to_go} to go" }
      </small>
      <Reputation race={race} field={field} boaster={@who}/>
    </div>
  </li>
}

// What the others have said of this rider's boasts, in this race.
pub view Reputation(race: RaceView, field: Field, boaster: Author, label: Str = "") {
  live said = reputation.of(field.log, entrants_of(race), boaster)

  <span class="reputation">
    if @said.honest + @said.foul > 0 and not label.is_empty() {
      <small class="muted">{label}</small>
    }
    if @said.honest > 0 { <span class="badge success">"{@said.honest} honest"</span> }
    if @said.foul > 0 { <span class="badge danger">"{@said.foul} foul"</span> }
  </span>
}

fn initial(name: Str) -> Text {
  for char in name.trim().chars { return "{char}".upper_ascii() }
  ""
}
