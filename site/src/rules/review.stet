// What the Admiralty makes of a finished survey.
import ./coast { mile }
import ./lap { Lap }
import ./survey { Survey, lap_count, ruler_after }
import ./terms { Habit, Terms }

pub table Verdict | title: Str {
  unfinished      | "Out of days"
  honest          | "Honest to a fault"
  thorough        | "A thorough surveyor"
  creative        | "Master of the long way"
  ruinous         | "Terror of the Treasury"
}

// What the whole survey would have paid by every short cut, which always closes all the laps.
pub fn hasty_pay(survey: Survey) -> Int {
  reaches = List.filled_by(lap_count, laps => Terms(survey.coast, ruler_after(laps)).reach)
  reaches.sum(reach => Habit.hasty.finish(Lap(survey.coast, reach)).length())
}

// `most` is the sum of the four laps' mosts. A survey that closed them all has no verdict without
// it.
pub fn verdict(survey: Survey, most: Int?) -> Verdict? {
  if survey.charted.size < lap_count { return :unfinished }
  verdict_between(survey.pay(), hasty_pay(survey), try most)
}

fn verdict_between(pay: Int, least: Int, most: Int) -> Verdict {
  percent = (pay - least) * 100 / max(most - least, 1)
  if percent >= 95 { return :ruinous }
  if percent >= 70 { return :creative }
  if percent >= 30 { :thorough } else { :honest }
}

// Lewis Fry Richardson found that a coast's length grows by about the same factor each time that
// the ruler is halved. That's more than 1, as for a smooth line, and less than 2, as for one that
// fills the plane.
pub data Growth { factor: F64, miles_by_the_yard: F64 } where 1.0 < factor < 2.0

// The average from the first lap to the last. There's none unless it's one that a coast could have.
pub fn growth(laps: [Lap]) -> Growth? {
  (first, last) = (try laps.first(), try laps.last())
  if laps.size < 2 { return none }
  factor = (F64(last.length()) / F64(first.length())).pow(1.0 / F64(laps.size - 1))
  if not (1.0 < factor < 2.0) { return none }
  halvings_to_a_yard = (1760.0 * F64(last.reach.ruler) / F64(mile)).log2()
  Growth {
    factor,
    miles_by_the_yard: F64(last.length()) / F64(mile) * factor.pow(halvings_to_a_yard),
  }
}

// A smooth line has a dimension of 1, and one that fills the plane has 2.
pub fn Growth.dimension(self) -> F64 { 1.0 + @factor.log2() }
