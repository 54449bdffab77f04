// Lemmas about spans and crossings.
part of coast

pub proof fn span_changes_slowly(coast: Coast, pivot: Int, place: Int, other: Int) {
  require has_no_jumps(coast)
  claim coast.span(pivot, pivot) == 0
  claim (coast.span(pivot, place) - coast.span(pivot, other)).abs() <= (place - other).abs()
  claim (coast.span(place, pivot) - coast.span(other, pivot)).abs() <= (place - other).abs()
}

// There's only one way to choose crossings that are apart and miss none. So two searches agree
// for as far as both go.
pub proof fn searches_agree(
  coast: Coast,
  pivot: Int,
  ruler: Int,
  end: Int,
  first: [Int],
  second: [Int],
) {
  require ruler > 0 and are_apart(first, ruler) and are_apart(second, ruler)
  require misses_none(coast, pivot, ruler, end, first)
    and misses_none(coast, pivot, ruler, end, second)
  require every place in first { place > pivot and coast.span(pivot, place) == ruler }
  require every place in second { place > pivot and coast.span(pivot, place) == ruler }
  claim every place in pivot..end { first.has(place) == second.has(place) }
  decreases max(end - pivot, 0)

  if end > pivot {
    searches_agree(coast, pivot, ruler, end - 1, first, second)
    if first.has(end - 1) { is_found_again(pivot, ruler, end - 1, first, second) }
    if second.has(end - 1) { is_found_again(pivot, ruler, end - 1, second, first) }
  }
}

proof fn is_found_again(pivot: Int, ruler: Int, place: Int, first: [Int], second: [Int]) {
  require ruler > 0
    and are_apart(first, ruler)
    and first.has(place)
    and stands_for(second, ruler, place)
  require every other in second { other > pivot }
  require every earlier in pivot..place { first.has(earlier) == second.has(earlier) }
  claim second.has(place)

  prove every other in second {
    if other < place { first.has(other) }
  }
}
