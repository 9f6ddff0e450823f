// The parts of the map that are only there to be looked at.
import ../../share/trail { Trail }
import ./map_layout { MapLayout }

pub view Landscape(layout: MapLayout, trail: Trail) {
  <g aria-hidden="true">
    <Skyline width={layout.width()}/>
    <rect class="ground" y="88" width={layout.width()} height={layout.height()}/>
    for space in 1..trail.length if not trail.has_post_at(space) {
      spot = layout.spot(space)
      <g transform="translate({spot.x + space * 37 % 41 - 20} {spot.y - 44 - space * 13 % 17})">
        match space * 7 % 5 {
          0 | 3 => <path class="cactus" d="M0 0V-32M0 -10Q-11 -9 -11 -22M0 -15Q10 -14 10 -27"/>
          1 => <path class="rock" d="M-14 0-9 -10 1 -13 9 -6 11 0ZM14 0 17 -5 23 -4 25 0Z"/>
          2 => <path class="grass" d="M0 0-7 -11M2 0V-15M4 0 11 -10"/>
          else => {}
        }
      </g>
    }
    <path class="verge" d={layout.road()}/>
    <path class="road" d={layout.road()}/>
  </g>
}

pub view Skyline(width: Int) {
  <rect class="sky" width={width} height="90"/>
  <circle class="sun" cx={width * 3 / 4} cy="44" r="24"/>
  <path
    class="far-hills"
    d="M0 90V62L70 48 150 70 260 52 380 74 470 56 600 72 700 60 830 74 920 50 1000 66V90Z"
  />
  <path
    class="mesas"
    d="M150 90 178 62 184 36H246L252 60 262 62 266 44H280L284 66 316 90ZM500 90 522 70 526 52H566L572 72 596 90ZM820 90 850 64 856 30H884L888 56H930L936 72 964 90Z"
  />
}

// These stand just behind the space at (0, 0).
pub view Cabin(name: Str) {
  <g class="cabin">
    <path class="wall" d="M-34 -28V-56H10V-28Z"/>
    <path class="roof" d="M-41 -54-30 -72H6L17 -54Z"/>
    <path class="door" d="M-17 -28V-47H-6V-28Z"/>
    <path class="window" d="M-29 -48H-22V-41H-29ZM-1 -48H6V-41H-1Z"/>
    <text class="place" y="-82">{name}</text>
  </g>
}

// A shoe for each of a post's horses. It hangs on the roof, above a rider's hat.
pub view ShoeRack(horses: Int) {
  <rect class="rack" x="1" y="-77" width={14 * horses + 4} height="17" rx="4"/>
  for i in 0..horses {
    <path class="shoe" d="M{7 + i * 14} -63c-5 -14 11 -14 6 0"/>
  }
}

pub view Signpost(label: Str, is_finish: Bool) {
  <g class="signpost" class.finish={is_finish}>
    <path class="pole" d="M-30 -26V-84"/>
    <path class="flag" d="M-30 -84H42L33 -71 42 -58H-30Z"/>
    <text x="2" y="-66">{label}</text>
  </g>
}
