// What things are called on the chart.
import ./island { IslandNumber }

const styles: List<Text> = ["Isle of", "Great", "Little", "Outer", "North", "Old", "Far"]

const starts: List<Text> = [
  "Skerr", "Fret", "Snag", "Crink", "Tatt", "Gnarl", "Frazz", "Kink", "Rumpl", "Scragg", "Wrack",
  "Jagg", "Shard",
]

const ends: List<Text> = [
  "ay", "holm", "ow", "ey", "ness", "more", "wick", "en", "ock", "isk", "ister",
]

pub const waters: List<Text> = [
  "Overtime Bay", "Padding Sound", "Invoice Roads", "The Small Print", "Expenses Reach",
  "Auditor's Rest", "Long Division", "The Remainder", "Roundabout Bay", "Firth of Fractions",
  "Dawdler's Deep", "Richardson Sound", "Mandelbrot Bank", "Gulf of Accounts",
]

// The three lists' sizes have no common factor, so no two islands share a name.
pub fn of_island(number: IslandNumber) -> Text {
  "{styles[number % styles.size]} {starts[number % starts.size]}{ends[number % ends.size]}"
}

test "no two islands share a name" {
  numbers = List.filled_by(999, i => IslandNumber.of(i + 1) else panic("no such island"))
  expect Set.of(numbers.map(number => of_island(number))).size == 999
}
