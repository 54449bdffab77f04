import ../island/island { IslandNumber }
import ../testing/voyages { Style, played, played_out, unplayed }
import ./audit { Audit }
import ./lap { Reach }
import ./shapes { coast_through, wide_square }

test "the verdict rises with the share of the extra pay that was won" {
  verdicts =
    [900, 1029, 1030, 1069, 1070, 1094, 1095, 1200].map(pay => verdict_between(pay, 1000, 1100))
  expect verdicts
    == [:honest, :honest, :thorough, :thorough, :creative, :creative, :ruinous, :ruinous]
}

fn audited_verdict(survey: Survey) -> Verdict? {
  verdict(survey, survey.workdays.sum(workday => Audit.of(workday).most()))
}

test "short cuts alone are honest, and using the spare light does much better" {
  hasty = played_out(unplayed(3), :hasty).survey
  by_the_book = played_out(unplayed(3), :by_the_book).survey
  expect audited_verdict(hasty) == :honest and hasty.pay() == hasty_pay(by_the_book)
  expect audited_verdict(by_the_book) == :creative and verdict(by_the_book, none) is none
}

expect verdict(Survey(wide_square()), none) == :unfinished

type Styles = List<Style> where it.size <= lap_count

test "whatever a player did, the short cuts' pay is what taking them all would earn" (
  number: IslandNumber,
  styles: Styles,
) {
  set_time_limit(2m)
  expect hasty_pay(played(number, styles).survey)
    == played(number, [:hasty, :hasty, :hasty, :hasty]).survey.pay()
}

fn walked(ruler: Int, steps: Int) -> Lap {
  var lap =
    Lap(Frozen.of(coast_through([(0, 0), (90000, 0), (0, 90000)])), Reach { ruler, stretch: ruler })
  for step in 1..=steps {
    if not lap.is_closed() { _ = lap.step_to(step * ruler) }
  }

  lap
}

test "a coast that's half as long again at each halving has the dimension of Sierpinski's triangle" {
  found = growth([walked(3200, 2), walked(1600, 6), walked(800, 18)]) else panic("it grew")
  expect found.factor.is_near(1.5, 1e-9) and found.dimension().is_near(1.585, 0.001)

  // Eight miles is 14,080 yards, and 144 × 14,080 ^ 0.585 is about 38,470.
  expect found.miles_by_the_yard.is_near(38470.0, 20.0)
}

expect growth([]) is none and growth([walked(3200, 2)]) is none
expect growth([walked(3200, 2), walked(1600, 3)]) is none
