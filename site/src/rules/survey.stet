// The whole commission: four laps of one coast, with a day for each and one day to spare.
import ./coast { Coast, mile }
import ./lap { Lap, Judgment }
import ./outlook { Outlook, true_outlook }
import ./terms { Terms, always_has_a_step, can_be_walked }
import ./workday { Workday, leads_to }

pub const lap_count = 4
pub const day_count = 5
pub const first_ruler = 32 * mile

// A day ends with its lap on the chart, or with the surveyor caught out in the dark.
pub type Stage = walking | home | benighted

pub type Survey {
  pub readonly coast: Frozen<Coast>,
  // The laps that have closed, which include today's once it has.
  pub readonly charted: List<Lap>,
  // How each of those was walked, on the day that it closed.
  pub readonly workdays: List<Workday>,
  pub readonly lap: Lap,
  pub readonly day: Int,
  // How many presses today's light is good for, and how many have been made.
  pub readonly daylight: Int,
  pub readonly presses: Int,
  // How many steps had been taken at dawn today, and after each press.
  progress: List<Int> = [0],
}
  // There's at most one lap a day, and the commission is never overrun.
  claim 1 <= @day <= day_count and @charted.size <= min(@day, lap_count)
  claim if not @lap.is_closed() { @charted.size < min(@day, lap_count) }
  // The coast never changes between laps.
  claim identical(@lap.coast, @coast)
  claim every lap in @charted { identical(lap.coast, @coast) }
  // Only a lap that has closed is on the chart, and each of those halves the ruler.
  claim every lap in @charted { lap.is_closed() }
  claim every i, lap in @charted { lap.reach.ruler == ruler_after(i) }
  claim if @lap.is_closed() { identical(@charted.last(), some(@lap)) }
  claim if not @lap.is_closed() { @lap.reach.ruler == ruler_after(@charted.size) }
  // Every step is paid for in daylight, and none is taken after dark.
  claim @lap.steps() <= @presses <= @daylight
  // There's a day to audit for each lap on the chart, and for no other.
  claim @workdays.size == @charted.size
  claim every i, workday in @workdays { identical(workday.lap, @charted[i]) }
  claim leads_to(@progress, @lap.steps())
  claim if not @lap.is_closed() and @presses < @daylight { @progress.size == @presses + 1 }
  // The stretch has been fitted to the coast.
  claim if can_be_walked(@coast.value, @lap.reach.ruler) {
    always_has_a_step(@coast.value, @lap.reach)
  }

// Until the lap closes, some crossing is open.
pub proof fn is_never_stranded(survey: Survey) {
  require can_be_walked(survey.coast.value, first_ruler) and not survey.lap.is_closed()
  claim not survey.lap.open_crossings().is_empty()
}

// The ruler once some number of laps have closed.
pub fn ruler_after(laps: Int) -> Int {
  require 0 <= laps <= lap_count

  first_ruler >> laps
}

claim every laps in 0..lap_count { ruler_after(laps + 1) * 2 == ruler_after(laps) }

pub fn Survey.new(take coast: Coast) -> Survey {
  claim result.charted.is_empty() and result.stage() == :walking
  claim result.day == 1 and result.presses == 0 and result.pay() == 0

  shared = Frozen.of(coast)
  terms = Terms(shared, first_ruler)
  lap = Lap(shared, terms.reach)
  Survey {
    coast: shared,
    charted: [],
    workdays: [],
    lap,
    day: 1,
    daylight: terms.daylight,
    presses: 0,
  }
}

// Which lap is today's, counting from 1.
pub fn Survey.lap_number(self) -> Int {
  @charted.size + if @lap.is_closed() { 0 } else { 1 }
}

pub fn Survey.light_left(self) -> Int { @daylight - @presses }

pub fn Survey.share_of_day(self) -> F64 { F64(@presses) / F64(@daylight) }

pub fn Survey.outlook(self) -> Outlook {
  claim if not @lap.is_closed() {
    result == true_outlook(
      @coast.value,
      @lap.reach,
      @lap.stops[@lap.stops.size - 1],
      @daylight - @presses,
    )
  }

  Outlook.of(@coast.value, @lap.reach, @lap.pivot(), @light_left())
}

pub fn Survey.stage(self) -> Stage {
  claim (result == :home) == (@lap.gap is not none)
  claim (result == :benighted) == (@lap.gap is none and @presses == @daylight)

  if @lap.is_closed() { return :home }
  if @presses < @daylight { :walking } else { :benighted }
}

pub fn Survey.is_over(self) -> Bool {
  // Nobody is sent home with a lap to walk and light or a day to walk it in, or kept on without.
  claim result != (@charted.size < lap_count and (@stage() == :walking or @day < day_count))

  @stage() != :walking and (@charted.size == lap_count or @day == day_count)
}

// The next step, if there's light for one and just one crossing is open.
pub fn Survey.only_way(self) -> Int? {
  claim (result is not none) == (@stage() == :walking and @lap.open_crossings().size == 1)
  claim if result is some(place) { @lap.open_crossings() == [place] }

  if @stage() != :walking { return none }
  [place] = @lap.open_crossings() else return none
  place
}

// Tries to plant the free point at `place`. A slip takes as long as a step. Once the day has ended,
// a press does nothing and has no judgment.
pub fn Survey.plant(edit self, place: Int) -> Judgment? {
  claim if old @stage() == :walking {
    result == (old @lap).judge(place) and @presses == old @presses + 1
  } else {
    result is none and identical(self, old self)
  }

  claim @lap.stops == if result == :accepted { old @lap.stops + [place] } else { old @lap.stops }
  claim identical(@coast, old @coast) and @day == old @day and @daylight == old @daylight

  // What's on the chart stays there.
  claim @charted.size >= old @charted.size
  claim every i, lap in old @charted { identical(@charted[i], lap) }
  claim every i, workday in old @workdays { identical(@workdays[i], workday) }

  // Every press is noted, and the auditors get the notes and the light of the day that closed.
  claim if result is not none { @progress == old @progress + [@lap.steps()] }
  claim if result is not none and @lap.is_closed() {
    @workdays.last() is some(today) and today.progress == @progress and today.daylight == @daylight
  }

  // A lap is paid for once, on the step that closes it.
  claim @pay()
    == old @pay() + if result == :accepted and @lap.is_closed() { @lap.length() } else { 0 }

  if @stage() != :walking { return none }
  @presses += 1
  judgment = @lap.step_to(place)
  @progress.push(@lap.steps())
  if @lap.is_closed() {
    @charted.push(@lap)
    @workdays.push(Workday(@lap, @daylight, @progress))
  }

  judgment
}

// Lets the rest of the day's light go, for a lap that can't be saved.
pub fn Survey.make_camp(edit self) {
  claim @stage() != :walking
  claim identical(self, Survey { ..old self, presses: @presses })

  if @stage() == :walking { @presses = @daylight }
}

// Starts the next lap from the flag. One that the dark cut short is walked again.
pub fn Survey.begin_next_day(edit self) {
  claim identical(@coast, old @coast) and identical(@charted, old @charted)
  claim identical(@workdays, old @workdays)
  claim if old @stage() == :walking or old @is_over() {
    identical(self, old self)
  } else {
    @day == old @day + 1 and @stage() == :walking and @presses == 0
  }

  if @stage() == :walking or @is_over() { return }
  terms = Terms(@coast, ruler_after(@charted.size))
  @lap = Lap(@coast, terms.reach)
  @day += 1
  @daylight = terms.daylight
  @presses = 0
  @progress = [0]
}

// The pay is in pence. At a pound a mile, that's a penny for each hundredth.
pub fn Survey.pay(self) -> Int { @charted.sum(lap => lap.length()) }
