// A drawing of a horse, which faces right in a box of 120 by 100 and stands on y = 92.
import ../../share/horses { Horse }

table Coat | hide: Literal | mane: Literal {
  chestnut | "#a8572a"     | "#6b3113"
  black    | "#413a38"     | "#191514"
  palomino | "#d9a959"     | "#f7ecd0"
  gray     | "#b4b0ab"     | "#66625f"
  bay      | "#77452a"     | "#251a14"
  dun      | "#c79a6b"     | "#4a3324"
  cream    | "#eadfcb"     | "#b39b78"
}

const standing_legs = ("M47 58 44 74 46 91M73 58 73 91", "M38 54 38 68 32 76 34 91M82 56 82 91")

const running_legs =
  ("M44 58 38 74 24 86M76 58 90 72 82 84", "M38 54 26 69 10 77M82 55 98 63 111 75")

// Goes inside an <svg>. A rider's clothes are the CSS variable --rider.
pub view HorseFigure(horse: Horse, is_ridden: Bool = false) {
  live coat = Coat.all[horse % Coat.all.size]
  live legs = if is_ridden { running_legs } else { standing_legs }

  <g class="horse-figure" stroke-linecap="round" stroke-linejoin="round">
    <path d={@legs.0} fill="none" stroke={@coat.hide} stroke-width="6" class="far-legs"/>
    <path d="M31 41C17 35 13 50 8 64 22 62 24 53 30 50Z" fill={@coat.mane}/>
    <path d={@legs.1} fill="none" stroke={@coat.hide} stroke-width="7"/>
    <path
      d="M28 45C28 36 38 34 48 36S66 37 72 33L84 15Q87 10 92 10L94 3 98 11Q107 20 113 31C114 36 110 39 106 37L95 31Q92 40 90 50C89 60 80 64 70 64Q54 67 42 63C32 63 27 55 28 45Z"
      fill={@coat.hide}
    />
    <path d="M93 9C81 7 74 21 66 36L74 35C79 28 84 19 93 14Z" fill={@coat.mane}/>
    <circle cx="99" cy="19" r="1.7" fill="#191514"/>
    if is_ridden {
      <path d="M45 35H66V50Q56 54 45 50Z" fill="var(--rider)"/>
      <rect
        x="34"
        y="37"
        width="14"
        height="16"
        rx="3"
        fill="#f7ecd0"
        stroke="#6b3113"
        stroke-width="1.5"
      />
      <path d="M56 35 65 45 60 58" fill="none" stroke="#2f3a4d" stroke-width="6"/>
      <path d="M55 31 60 15" stroke="var(--rider)" stroke-width="12"/>
      <path d="M61 17 73 26" stroke="var(--rider)" stroke-width="5"/>
      <path d="M73 26Q90 36 105 31" fill="none" stroke="#251a14" stroke-width="1.3"/>
      <circle cx="63" cy="4" r="6" fill="#e0ac7e"/>
      <path
        d="M51 -2Q63 4 75 -1L69 -2 68 -9H58L57 -2Z"
        fill="#4a3324"
        stroke="#4a3324"
        stroke-width="2"
      />
    }
  </g>
}

pub view HorsePicture(horse: Horse, is_ridden: Bool = false) {
  <svg
    class="horse-picture"
    viewBox={if is_ridden { "2 -12 116 104" } else { "2 -4 116 104" }}
    aria-hidden="true"
  >
    <HorseFigure horse={horse} is_ridden={is_ridden}/>
  </svg>
}
