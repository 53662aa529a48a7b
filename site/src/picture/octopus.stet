// The yardmaster in its rock pool, with an arm on each of the eight levers.
import ../rules/tracks { Side, Switch }
import ./geometry { Point }

pub table Mood | mouth: Str                                   | brows: Str {
  content      | "M -8 27 q 8 8 16 0"                         | ""
  alarmed      | "M -6 31 a 6 6 0 1 1 12 0 a 6 4 0 1 1 -12 0" | "M -32 -10 l 18 -7 M 32 -10 l -18 -7"
  delighted    | "M -12 25 q 12 20 24 0 z"                    | ""
  glum         | "M -8 32 q 8 -8 16 0"                        | "M -32 -9 l 18 -5 M 32 -9 l -18 -5"
}

// `lean` goes from -1 for left to 1 for right.
pub data LeverPose { key switch: Switch, lean: F64, is_held: Bool }

pub fn lean_of(side: Side) -> F64 {
  if side == :left { -1.0 } else { 1.0 }
}

const head = Point { x: 280.0, y: 436.0 }
const frame_y = 570.0
const lever_length = 44.0

pub view Octopus(levers: [LeverPose], mood: Mood, watching: Point) {
  <g class="octopus {mood.name}">
    <ellipse class="pool" cx={head.x} cy="530" rx="268" ry="62"/>
    for pose in levers {
      <path class="lever" d="M {pivot(pose).text()} L {handle(pose).text()}"/>
    }
    for pose in levers { <Arm pose={pose}/> }
    <Head mood={mood} watching={watching}/>
    <rect class="lever-frame" x={head.x - 240.0} y={frame_y - 4.0} width="480" height="27" rx="8"/>
    for pose in levers {
      <g class="plate" class.held={pose.is_held} transform="translate({pivot(pose).text()})">
        <circle cy="9.5" r="10"/>
        <text y="14">"{pose.switch.number()}"</text>
      </g>
    }
  </g>
}

// How many places a lever is from the middle of the frame, from -3.5 to 3.5.
fn spread(pose: LeverPose) -> F64 { F64(Int(pose.switch)) - 3.5 }

fn pivot(pose: LeverPose) -> Point { Point { x: head.x + spread(pose) * 60.0, y: frame_y } }

fn handle(pose: LeverPose) -> Point {
  angle = pose.lean * 0.42
  Point { x: pivot(pose).x + lever_length * angle.sin(), y: frame_y - lever_length * angle.cos() }
}

// An arm dips from under the head, arches over, and comes down on its lever. The outer arms arch
// the most.
fn arm_path(pose: LeverPose) -> Text {
  (out, grip) = (spread(pose), handle(pose))
  shoulder = Point { x: head.x + out * 10.0, y: head.y + 46.0 - out.abs() * 4.0 }
  dip = Point { x: head.x + out * 32.0, y: shoulder.y + 30.0 }
  arch = Point { x: grip.x + out * 3.0, y: grip.y - 20.0 - out * out * 12.0 }
  "M {shoulder.text()} C {dip.text()} {arch.text()} {grip.text()}"
}

view Arm(pose: LeverPose) {
  <path class="arm-edge" d={arm_path(pose)}/>
  <path class="arm" d={arm_path(pose)}/>
  <path class="suckers" d={arm_path(pose)}/>
  <g transform="translate({handle(pose).text()})">
    <circle class="knob" cy="3" r="7"/>
    <path class="curl" d="M 0 -4 c 12 0 12 15 0 15 c -7 0 -10 -5 -8 -8"/>
  </g>
}

view Head(mood: Mood, watching: Point) {
  live gaze = (watching.y - head.y).atan2(watching.x - head.x)

  <g transform="translate({head.text()})">
    <path class="mantle" d="M -40 36 C -72 -14 -46 -62 0 -62 S 72 -14 40 36 Q 30 52 0 52 T -40 36"/>
    for side in [-1, 1] {
      <g transform="translate({side * 20} 6)">
        <ellipse class="cheek" cx={side * 12} cy="19" rx="7" ry="4"/>
        <ellipse class="eye" rx="12" ry="14"/>
        <g transform="translate({(5.0 * @gaze.cos()).to_fixed(1)} {(6.0 * @gaze.sin()).to_fixed(1)})">
          <circle class="pupil" r="6.5"/>
          <circle class="eye" cx="-2" cy="-2.5" r="2"/>
        </g>
      </g>
    }
    <path class="mouth" d={mood.mouth}/>
    <path class="brows" d={mood.brows}/>
    <g class="cap">
      <path d="M -32 -42 l -8 -22 q 40 -20 80 0 l -8 22 z" fill="#27435a"/>
      <path d="M -34 -48 q 34 -6 68 0 l -2 7 h -64 z" fill="#cf3527"/>
      <path d="M -36 -41 q 36 -6 72 0 q -36 20 -72 0" fill="#14232f"/>
      <circle class="knob" cy="-60" r="6"/>
    </g>
  </g>
}
