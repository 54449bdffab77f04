// Where the listed misses' rings and numbers go. The sizes are in pixels.
import math { tau }
import ../island/island
import ../rules/audit { Audit }
import ../rules/point { Point }
import ./drawing { sheet_size }

pub const tag_radius = 9.5

// On the smallest charts, the routes' key is taller than the sea along the top of the sheet.
const key_height = 18.0

// A ring is always at its stop. Its number is on a tag, which is tied to it wherever there's room.
pub data Ring { key number: Int, at: Point, radius: F64, tag: Point }

// `pixel` is one pixel's worth of chart, and `flag` is the middle of the flag's pennant.
pub fn rings_of(audit: Audit, flag: Point, pixel: F64) -> List<Ring> {
  (coast, misses) = (audit.route.coast, audit.listed())
  places = misses.map(miss => miss.stop) + misses.filter_map(miss => miss.better?.place)
  var marks = [flag] + places.map(place => coast.point_at(place)), rings = List<Ring>()
  for i, miss in misses {
    at = coast.point_at(miss.stop)
    tag = room_near(at, rings.map(ring => ring.tag), marks, pixel)

    // Rings that share a stop go one round another.
    radius = 7.0 + 3.5 * F64(misses[..i].count(other => other.stop == miss.stop))
    rings.push(Ring { number: i + 1, at, radius, tag })
    marks.extend([at.toward(tag, 0.5), tag])
  }

  rings
}

// A tag never touches another, or leaves the square that every island fits. Within that, it keeps
// clear of the marks, near to its stop, and out to sea, where it covers the fewest lines.
fn room_near(stop: Point, tags: [Point], marks: [Point], pixel: F64) -> Point {
  spots = [26.0, 38.0, 50.0, 62.0, 74.0].flat_map(distance => {
    List.filled_by(24, i => stop + Point.polar(distance * pixel, tau * F64(i) / 24.0))
  })

  best = spots.max_by(spot => {
    is_inside = max(spot.x.abs(), spot.y.abs()) + tag_radius * pixel <= island.radius
      and spot.y - (tag_radius + key_height) * pixel >= -sheet_size / 2.0
    is_apart = tags.all(tag => tag.distance_to(spot) > 2.3 * tag_radius * pixel)
    room = marks.map(mark => mark.distance_to(spot)).min() else panic("the stop has a mark")
    merit = min(room, 25.0 * pixel) - 0.3 * stop.distance_to(spot) + 0.1 * spot.length()
    (is_apart, is_inside, merit)
  })

  best else panic("there are always spots to try")
}
