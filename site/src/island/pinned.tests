// A saved survey, a best pay and a shared link each name an island by its number alone. So an
// island that has been released has to stay just as it is.
//
// These figures were recorded from the released game. If one fails, then the change would spoil
// what players have saved: undo it, and don't record the figure again.
import crc
import ../rules/coast { Coast, mile }
import ../rules/lap { Lap }
import ../rules/survey { lap_count, ruler_after }
import ../rules/terms { Habit, Terms }
import ./island { IslandNumber }
import ./names

data Checksums { names: u32 = 0, coasts: u32 = 0, terms: u32 = 0, walks: u32 = 0 }

fn add(edit checksum: u32, numbers: [Int]) {
  checksum = crc.crc32(checksum, "{numbers.map(n => "{n}").join(" ")}\n")
}

fn add_shore(edit checksum: u32, coast: Coast) {
  var bytes = List<u8>()
  for corner in coast.corners {
    bytes.put_le64(corner.x.bits())
    bytes.put_le64(corner.y.bits())
  }

  checksum = crc.crc32(checksum, bytes)
  add(edit checksum, [coast.length])
}

test "no island's name, coast, stretch, daylight or walks have changed" {
  set_time_limit(10m)
  var sums = Checksums {}
  for count in 1..=999 {
    number = IslandNumber.of(count) else panic("no such island")
    coast = Frozen.of(island.coast_of(number))
    sums.names = crc.crc32(sums.names, "{names.of_island(number)}\n")
    add_shore(edit sums.coasts, coast.value)
    for laps in 0..lap_count {
      terms = Terms(coast, ruler_after(laps))
      add(edit sums.terms, [terms.reach.ruler, terms.reach.stretch, terms.daylight])
      for habit in Habit.all {
        lap = habit.finish(Lap(coast, terms.reach))
        add(edit sums.walks, lap.stops + [lap.length()])
      }
    }
  }

  expect sums
    == Checksums { names: 12749361, coasts: 1762114185, terms: 3331781304, walks: 97572556 }
}

// The length of the shore, and each lap's stretch in miles and its daylight.
fn particulars(number: IslandNumber) -> (Int, List<(Int, Int)>) {
  coast = Frozen.of(island.coast_of(number))
  terms = List.filled_by(lap_count, laps => Terms(coast, ruler_after(laps)))
  (coast.length, terms.map(it => (it.reach.stretch / mile, it.daylight)))
}

// These show what has changed, which a checksum can't.
test particulars {
  1   => (87685, [(313, 7), (150, 16), (64, 46), (32, 119)])
  3   => (81492, [(270, 7), (104, 16), (57, 45), (27, 115)])
  500 => (64120, [(217, 6), (131, 15), (63, 35), (26, 89)])
  952 => (91318, [(311, 7), (193, 17), (67, 45), (29, 121)])
  999 => (78175, [(215, 8), (102, 17), (53, 41), (21, 113)])
}
