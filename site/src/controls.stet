// The way from a press to a move. `press` checks it, and `carry_out` picks one of the functions
// below it. Each of those changes the game, and calls `after_move` if that was a move.
import ./catching_up
import ./game
import ./guards { Input }
import ./rules/swing { Kind }
import ./sound
import ./swinging

// The controls that can make a move. Space and the chart count as the main button.
pub type Control = main | walk_on | make_camp

pub fn press(control: Control, input: Input) {
  // The wait only holds back moves, and a press on the opening page makes none.
  if game.scene != :briefing and guards.is_too_soon(input) { return }
  before = (game.scene, game.journal.moves.size)

  // A tab that was behind only catches up, since the player hasn't seen where that leaves them.
  if not catching_up.catch_up() { carry_out(control) }
  if (game.scene, game.journal.moves.size) != before { guards.start_wait(input) }
}

// The main button does whatever comes next.
fn carry_out(control: Control) {
  match (control, game.scene) {
    (:main, :briefing) => begin_survey()
    (:main, :walking) => plant_point()
    (:main, :evening) => set_out()
    (:main, :final_chart) => return
    (:walk_on, _) => walk_on()
    (:make_camp, _) => make_camp()
  }
}

fn begin_survey() {
  game.begin()
  swinging.start_afresh()
}

fn plant_point() {
  crossing = swinging.current else return
  game.make_move(:plant(crossing.place))
  after_move()
  sound_step(crossing.kind)
}

fn set_out() {
  if guards.is_settling { return }
  game.make_move(:begin_next_day)
  after_move()
}

fn walk_on() {
  if not game.can_walk_on { return }
  game.make_run()
  after_move()
  sound_step(:only_way)
}

fn make_camp() {
  game.make_move(:make_camp)
  after_move()
}

fn after_move() {
  if game.survey.stage() != :walking { guards.settle() }

  // After a slip the point starts over too, so that one fumbled double press is only one slip.
  swinging.start_afresh()
}

fn sound_step(kind: Kind) {
  match game.survey.stage() {
    :home => sound.home()
    :benighted => sound.nightfall()
    :walking if kind == :refused => sound.slip()
    :walking => sound.step(kind == :long_way, game.survey.lap.steps())
  }
}
