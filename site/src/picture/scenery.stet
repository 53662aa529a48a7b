// The sea, the shore and the weather, none of which the wagons touch.
import ../rules/shift { Wind }
import ../rules/tracks { hill_track }
import ./geometry { height, path_along, width }

const shore =
  "M 0 262 C 120 268 190 236 300 240 S 470 226 540 186 S 700 138 820 140 S 1200 146 1440 136"

// The shore is lit at night as by day, so that the yard is as easy to read.
pub view Scenery(wind: Wind, is_night: Bool) {
  <g class.night={is_night}>
    if is_night { <NightSky/> } else { <DaySky/> }
    <Sea is_night={is_night}/>
    <Shore/>
    <Windsock wind={wind}/>
  </g>
}

view DaySky() {
  <linearGradient id="sky" x2="0" y2="1">
    <stop offset="0" stop-color="#a9dfe6"/>
    <stop offset="1" stop-color="#ffeccb"/>
  </linearGradient>
  <rect width={width} height="90" fill="url(#sky)"/>
  <circle cx="1130" cy="84" r="58" fill="#fff4d0" opacity="0.6"/>
  <circle class="sun" cx="1130" cy="84" r="38" fill="#ffd77a"/>
  for index, (x, y) in [(330, 40), (640, 58), (900, 34), (1300, 50)] key index {
    <path
      class="cloud"
      d="M {x} {y} a 11 11 0 0 1 12 -14 a 17 17 0 0 1 32 -3 a 12 12 0 0 1 19 5 a 7 7 0 0 1 5 12 z"
    />
  }
  <path class="gull" d="M 500 40 q 7 -8 12 0 q 5 -8 12 0 m 14 -14 q 5 -6 9 0 q 4 -6 9 0"/>
}

// The moon hangs between the two notices that lie over the sky.
view NightSky() {
  <linearGradient id="night-sky" x2="0" y2="1">
    <stop offset="0" stop-color="#101a3f"/>
    <stop offset="1" stop-color="#31467f"/>
  </linearGradient>
  <rect width={width} height="90" fill="url(#night-sky)"/>
  for index, (x, y) in [
    (28, 24), (66, 62), (172, 18), (188, 66), (310, 74), (420, 22), (540, 70), (660, 30), (820, 72),
    (880, 20), (950, 54), (1010, 26), (1180, 70), (1230, 22), (1320, 74), (1410, 66),
  ]
      key index {
    <circle cx={x} cy={y} r={if index % 3 == 0 { 2.0 } else { 1.3 }} fill="#fffaf0"/>
  }
  <circle cx="1096" cy="44" r="36" fill="#fdf3cd" opacity="0.12"/>
  <path class="moon" d="M 1100 20 a 24 24 0 1 0 19 34 a 20 20 0 0 1 -19 -34 z" fill="#fdf3cd"/>
}

view Sea(is_night: Bool) {
  <linearGradient id="sea" x2="0" y2="1">
    <stop offset="0" stop-color={if is_night { "#1b3764" } else { "#2f96ab" }}/>
    <stop offset="1" stop-color={if is_night { "#4488a6" } else { "#74d3c9" }}/>
  </linearGradient>
  <rect y="86" width={width} height="190" fill="url(#sea)"/>
  for index, (x, y) in [
    (30, 210), (230, 120), (250, 195), (400, 160), (580, 112), (930, 116), (1100, 102), (1310, 112),
  ]
      key index {
    <path class="wave" d="M {x} {y} q 7 6 14 0 q 7 6 14 0 q 7 6 14 0"/>
  }
  <g transform="translate(760 106)">
    <g class="boat">
      <path d="M -20 0 h 40 l -8 9 h -25 z" fill="#27435a"/>
      <path d="M 1 -2 v -36 l 19 36 z M -2 -2 v -26 l -13 26 z" fill="#fffaf0"/>
    </g>
  </g>
  <g transform="translate(120 168)">
    <ellipse cy="6" rx="66" ry="9" fill="#d8f6ef" opacity="0.6"/>
    <path d="M -56 6 q 6 -22 26 -20 q 30 -14 56 0 q 22 0 30 20 z" fill="#5d7482"/>
    <path d="M -18 -14 l 6 -88 h 24 l 6 88 z" fill="#fffaf0"/>
    <path
      d="M -16.8 -32 l 1.2 -18 h 31.2 l 1.2 18 z M -14.3 -68 l 1.2 -18 h 26.2 l 1.2 18 z"
      fill="#e8574a"
    />
    <rect x="-9" y="-120" width="18" height="16" fill="#ffd77a"/>
    <path d="M -17 -105 h 34 v 5 h -34 z M -13 -119 l 13 -14 l 13 14 z" fill="#27435a"/>
  </g>
}

view Shore() {
  <pattern id="grains" width="90" height="70" patternUnits="userSpaceOnUse">
    <path class="grain" d="M 10 12 h 2 M 52 30 h 1 M 30 55 h 2 M 76 60 h 1 M 70 6 h 1"/>
  </pattern>
  <path class="surf" d={shore}/>
  <path d="{shore} V {height} H 0 Z" fill="#f3e2bb"/>
  <path d="{shore} V {height} H 0 Z" fill="url(#grains)"/>
  <path class="hill" d="{path_along(hill_track, -70.0, 30.0)} Q 380 396 240 396 T -18 392 Z"/>
  for index, (x, y) in [(50, 380), (130, 362), (200, 348), (262, 350), (345, 376)] key index {
    <path class="tuft" d="M {x} {y} l -4 -8 m 4 8 v -11 m 0 11 l 5 -8"/>
  }
  <path
    class="starfish"
    d="M 690 545 l 2 -11 m -2 11 l 11 -2 m -11 2 l 5 10 m -5 -10 l -8 8 m 8 -8 l -10 -5"
  />
}

// The sock hangs straight down in still air, and lifts away from the wind.
view Windsock(wind: Wind) {
  <g transform="translate(470 196)">
    <ellipse cy="72" rx="12" ry="4" fill="#d9c496"/>
    <path class="pole" d="M 0 -4 V 72"/>
    <g class="sock" style.rotate="{wind.drag * 14}deg">
      <g class.flutter={wind != :calm}>
        <path d="M -10 2 L -4 54 H 4 L 10 2 Z" fill="#f2793a"/>
        <path
          d="M -8.8 12 l 1.2 11 h 15.2 l 1.2 -11 z M -6.4 33 l 1.2 11 h 10.4 l 1.2 -11 z"
          fill="#fffaf0"
        />
      </g>
    </g>
  </g>
}

pub view Gusts(wind: Wind) {
  if wind != :calm {
    <g class="gusts" class.against={wind.drag > 0} class.strong={wind.drag.abs() > 3}>
      for index, (x, y) in [(260, 150), (560, 70), (900, 215), (480, 290), (980, 440), (1020, 60)]
          key index {
        <path
          d="M {x} {y} q 20 -6 40 0 t 40 0 m -62 9 q 14 -4 28 0"
          style.animation-delay="{index * -700}ms"
        />
      }
    </g>
  }
}
