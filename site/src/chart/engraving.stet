// The chart's ornaments.
import math { tau }
import ../island/scenery { Feature, Landmark }
import ../rules/point { Point }
import ./drawing { pair }

const rose = Point { x: 4150.0, y: -3800.0 }
const ship = Point { x: -4200.0, y: 4000.0 }

// The lines of constant bearing that run out from the compass rose.
pub view RhumbLines() {
  live ends = List.filled_by(32, i => rose + Point.polar(15000.0, tau * F64(i) / 32.0))

  <path class="rhumb" d={@ends.map(end => "M {pair(rose)} L {pair(end)}").join(" ")}/>
}

pub view CompassRose() {
  <g class="rose" transform="translate({pair(rose)}) scale(5)">
    <circle r="78"/>
    <circle class="ticks" r="72"/>
    <circle r="40"/>
    for eighth in [1, 3, 5, 7, 0, 2, 4, 6] {
      <g transform="rotate({eighth * 45}) scale({if eighth % 2 == 0 { 1.0 } else { 0.66 }})">
        <path class="lit" d="M 0 0 L -13 -13 L 0 -100 Z"/>
        <path class="shaded" class.north={eighth == 0} d="M 0 0 L 13 -13 L 0 -100 Z"/>
      </g>
    }
    <text y="-108">"N"</text>
  </g>
}

pub view Ship() {
  <g class="ship" transform="translate({pair(ship)}) scale(6)">
    <path d="M -14 0 V -78 M 18 0 V -62 M 38 -8 L 62 -20"/>
    <path
      class="lit"
      d="M -32 -16 q 10 -14 2 -28 h 30 q 10 14 2 28 Z M -26 -48 q 7 -10 1 -21 h 20 q 8 10 2 21 Z"
    />
    <path
      class="lit"
      d="M 8 -16 q 8 -18 1 -38 h 18 q 10 18 3 38 Z M 22 -58 L 58 -20 Q 44 -18 37 -15 Q 38 -40 22 -58"
    />
    <path class="shaded north" d="M -14 -78 l 16 3 l -16 4"/>
    <path class="shaded" d="M -46 -16 h 14 l 2 7 H 42 Q 36 6 24 8 H -32 Q -42 0 -46 -16"/>
    <path class="wave" d="M -64 12 q 8 -8 16 0 t 16 0 t 16 0 t 16 0 t 16 0 t 16 0 t 16 0 t 16 0"/>
  </g>
}

const tree = "m 0 52 v -34 c -58 4 -40 -70 0 -70 c 40 0 58 74 0 70"
const wave = "m -120 0 q 40 0 60 -34 q 20 34 60 34 t 60 -34 q 20 34 60 34"

pub view Landmarks(landmarks: List<Landmark>) {
  live shown = landmarks.filter(it => min(it.at.distance_to(rose), it.at.distance_to(ship)) > 750.0)

  <path class="trees" d={stamped(@shown, :tree, tree)}/>
  <path class="swell" d={stamped(@shown, :wave, wave)}/>
  for i, landmark in @shown key i {
    at = landmark.at
    match landmark.feature {
      :hill(size) => <Hill at={at} size={size}/>
      :sounding(fathoms) => <text class="sounding" x={at.x} y={at.y}>"{fathoms}"</text>
      :water(name) => <text class="water-name" x={at.x} y={at.y + 40.0}>"{name}"</text>
      :tree | :wave => continue
    }
  }
}

// One path with a copy of `shape` at each such feature, which spares the page hundreds of elements.
fn stamped(landmarks: [Landmark], feature: Feature, shape: Str) -> Text {
  landmarks.filter(it => it.feature == feature).map(it => "M {pair(it.at)} {shape}").join(" ")
}

view Hill(at: Point, size: F64) {
  <g transform="translate({pair(at)}) scale({size.round_to(2)})">
    <path class="hill" d="M -170 60 Q -90 10 -10 -110 Q 70 0 170 60"/>
    <path class="hill-shade" d="M -10 -110 Q 70 0 170 60 H 50 L 5 5 L 15 -35 Z"/>
  </g>
}
