// What the page knows, and the things that a player can do to it.
import router
import ./island/island { IslandNumber, island_count }
import ./rules/lap { Verdict }
import ./rules/survey { Survey }
import ./rules/swing { Swing }
import ./settings

pub type Scene = briefing | walking | evening | final_chart

pub var number = number_in_address() else any_island()
pub var survey = Survey(island.coast_of(@number))
pub var swing = Swing.of(@survey.lap, settings.pace)
var has_begun = false

// What came of the latest press today.
pub var verdict: Verdict? = none

pub live scene = scene_of(@survey, @has_begun)
pub live can_move_on = settings.pace == :by_hand and @crossings.any(it => it.kind == :short_cut)
pub live is_settling = settle.running

// A view that reads these is drawn again only when they change, and not at each step or frame.
pub live coast = @survey.coast
pub live charted = @survey.charted
pub live outlook = @survey.outlook()
pub live crossings = @swing?.crossings else []
pub live current = @swing?.current()

fn scene_of(survey: Survey, has_begun: Bool) -> Scene {
  if not has_begun { return :briefing }
  if survey.is_over() { return :final_chart }
  if survey.stage() == :walking { :walking } else { :evening }
}

fn number_in_address() -> IslandNumber? {
  IslandNumber.of(try (try router.query("island")).to_int())
}

fn any_island() -> IslandNumber { Random.below(island_count) + 1 }

// The address names the island, so that it can be sent to a friend.
task keep_address {
  restart on @number

  router.replace("?island={@number}")
}

task follow_pace {
  restart on settings.pace

  restart_swing()
}

task keep_swinging {
  run while @swing?.is_waiting() == false

  var last_frame = await Window.next_frame()
  loop {
    now = await Window.next_frame()

    // A hidden tab gets no frames, so a long gap counts as a short one.
    if edit @swing is some(moving) { moving.advance(min(now - last_frame, 100.0) / 1000.0) }
    last_frame = now
  }
}

// The game has one button, which does whatever comes next.
pub fn press() {
  match @scene {
    :briefing => begin()
    :walking => plant()
    :evening => if not settle.running { begin_next_day() }
    :final_chart => return
  }
}

fn begin() {
  @has_begun = true
  restart_swing()
}

fn plant() {
  crossing = @current else return
  @verdict = @survey.plant(crossing.place)

  // After a slip the point starts over too, so that one fumbled double click is only one slip.
  restart_swing()
  if @survey.stage() != :walking { settle() }
}

pub fn move_on() {
  if @can_move_on and edit @swing is some(waiting) { waiting.move_on() }
}

pub fn make_camp() {
  @survey.make_camp()
  restart_swing()
  settle()
}

fn begin_next_day() {
  @survey.begin_next_day()
  @verdict = none
  restart_swing()
}

fn restart_swing() {
  @swing = if @survey.stage() == :walking { Swing.of(@survey.lap, settings.pace) } else { none }
}

// A player who has found a rhythm will press once more after the day has ended. While this runs,
// that press doesn't whisk the day's result away.
action settle() {
  restart if running

  await sleep(1500ms)
}
