// Where the engraver puts the hills, woods, soundings and names. None of it affects the game.
import random { Rng }
import ../rules/point { Point }
import ./island { IslandNumber }
import ./names
import ./noise { Noise }

pub type Feature = hill(size: F64) | tree | sounding(fathoms: Int) | wave | water(name: Text)

pub data Landmark { at: Point, feature: Feature }

// The landmarks are on a shaken grid that reaches this many cells each way from the middle.
const cell = 190.0
const reach = 32

// They come from north to south, so that a nearer hill is drawn in front of a farther one.
pub fn of_island(number: IslandNumber, shore: [Point]) -> List<Landmark> {
  var rng = random.stream(number, 1)
  relief = Noise(edit rng)
  waters = named_waters(shore, edit rng)
  var found = List<Landmark>()
  for row in -reach..=reach {
    for column in -reach..=reach {
      at = Point { x: F64(column) + rng.float() * 0.8, y: F64(row) + rng.float() * 0.6 } * cell
      luck = rng.float()
      if waters.any(name => is_beside(name.at, at, 750.0, 220.0)) { continue }
      feature =
        feature_for(inland(shore, at), relief.layered(at / 1100.0, 2, 0.5), luck) else continue
      if feature is :sounding(_) and crowds_a_sounding(found, at) { continue }
      found.push(Landmark { at, feature })
    }
  }

  (found + waters).sorted_by(landmark => landmark.at.y.to_int_clamped())
}

// `relief` runs from about -1 in the lowlands to 1 in the hills, and `luck` from 0 to 1.
fn feature_for(inland: F64, relief: F64, luck: F64) -> Feature? {
  height = relief + inland / 2500.0
  if inland > 260.0 and height > 0.4 and luck < 0.5 { return :hill(0.6 + min(height, 1.4) * 0.55) }
  if inland > 130.0 and relief < -0.15 and luck < 0.8 { return :tree }
  if -1100.0 < inland < -480.0 and luck < 0.1 {
    return :sounding((-inland / 30.0).to_int_clamped())
  }

  if inland < -1200.0 and luck < 0.025 { :wave } else { none }
}

// Each name goes close to the shore, where there's room for it.
fn named_waters(shore: [Point], edit rng: Rng) -> List<Landmark> {
  var unused = rng.sample(names.waters, 6), found = List<Landmark>()
  for _ in 0..400 {
    at = Point { x: rng.float() - 0.5, y: rng.float() - 0.5 } * (2.0 * island.radius)

    // No name goes in the northwest, where the final chart's key once lay. The key has moved, but
    // without this the names would move too, and so would all the scenery that's drawn after them.
    if at.x < -1000.0 and at.y < -2100.0 { continue }
    if found.any(other => is_beside(other.at, at, 2400.0, 1900.0)) { continue }
    clearance = [-560.0, -280.0, 0.0, 280.0, 560.0].map(x => -inland(shore, at + Point { x })).min()
    if clearance is some(room) and 200.0 < room < 420.0 {
      name = unused.pop() else break
      found.push(Landmark { at, feature: :water(name) })
    }
  }

  found
}

// Figures that are side by side need a space between them too, or they'd read as one number.
fn crowds_a_sounding(landmarks: [Landmark], at: Point) -> Bool {
  landmarks.any(other => other.feature is :sounding(_) and is_beside(other.at, at, 220.0, 160.0))
}

fn is_beside(a: Point, b: Point, across: F64, down: F64) -> Bool {
  (a.x - b.x).abs() < across and (a.y - b.y).abs() < down
}

// How far a point is from the nearest corner of the shore, which is negative at sea.
fn inland(shore: [Point], point: Point) -> F64 {
  var nearest = F64.infinity(), is_inside = false, previous = shore[shore.size - 1]
  for corner in shore {
    (dx, dy) = (corner.x - point.x, corner.y - point.y)
    nearest = min(nearest, dx * dx + dy * dy)

    // A point is on land if the shore passes to the east of it an odd number of times.
    if (corner.y > point.y) != (previous.y > point.y)
        and dx > dy * (previous.x - corner.x) / (previous.y - corner.y) {
      is_inside = not is_inside
    }

    previous = corner
  }

  if is_inside { nearest.sqrt() } else { -nearest.sqrt() }
}
