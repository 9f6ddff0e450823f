// A picture of the game, for screens that have no race to show.
import ./horse_art { HorseFigure }
import ./scenery { Cabin, Skyline }

pub view Poster() {
  <svg class="map" viewBox="0 0 600 250" aria-hidden="true">
    <Skyline width={600}/>
    <rect class="ground" y="88" width="600" height="162"/>
    <path class="verge" d="M-20 215C180 195 380 228 620 205"/>
    <path class="road" d="M-20 215C180 195 380 228 620 205"/>
    <path class="cactus" d="M545 160V120M545 148Q532 149 532 134M545 142Q557 143 557 128"/>
    <g transform="translate(108 222) scale(1.6)"><Cabin name=""/></g>
    <g transform="translate(140 118) scale(0.75)"><HorseFigure horse={3}/></g>
    <g class="seat-0" transform="translate(330 108) scale(1.3)">
      <HorseFigure horse={0} is_ridden={true}/>
    </g>
    <path
      fill="#fff"
      d="M222 62H366Q374 62 374 70V86Q374 94 366 94L394 110 346 94H222Q214 94 214 86V70Q214 62 222 62Z"
    />
    <text class="speech" x="294" y="83">"Barely broke a sweat!"</text>
  </svg>
}
