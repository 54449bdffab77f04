// The day on which a lap closed, press by press. It's all that the auditors are given.
import ./lap { Lap }

pub type Workday {
  pub readonly lap: Lap,
  pub readonly daylight: Int,
  // How many steps had been taken at dawn, and after each press. A slip leaves that as it was.
  pub readonly progress: List<Int>,
}
  claim @lap.is_closed()
  claim leads_to(@progress, @lap.steps()) and @progress.size - 1 <= @daylight
  // The last press is the step that closed the lap.
  claim every steps in @progress[..@progress.size - 1] { steps < @lap.steps() }

pub spec fn leads_to(progress: [Int], steps: Int) -> Bool {
  progress.first() == 0
    and progress.last() == steps
    and every i, so_far in progress { 0 <= so_far <= min(i, steps) }
    and every i in 1..progress.size { 0 <= progress[i] - progress[i - 1] <= 1 }
}

pub fn Workday.new(take lap: Lap, daylight: Int, take progress: List<Int>) -> Workday {
  proved require lap.is_closed()
  proved require leads_to(progress, lap.steps()) and progress.size - 1 <= daylight
  proved require every steps in progress[..progress.size - 1] { steps < lap.steps() }

  Workday { lap, daylight, progress }
}

pub fn Workday.presses(self) -> Int { @progress.size - 1 }
