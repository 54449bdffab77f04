// Puts another survey on show, which a player asks for by Survey it again or New island.
import widgets/dialog
import ./auditors
import ./game
import ./guards
import ./island/island { island_count }
import ./saving/choice { Choice }
import ./saving/kept
import ./swinging

// Neither button works while this is true.
pub live has_just_finished = game.survey.is_over() and guards.is_settling

// Every change of survey comes this way, so that nothing of the last one lingers.
pub fn switch_to(take chosen: Choice) {
  auditors.prepare_for(chosen.voyage.journal)
  game.show(chosen)
  guards.stop_settling()
  swinging.start_afresh()
}

pub fn start_over() {
  if not @has_just_finished { switch_to(choice.on_starting_over(game.number)) }
}

pub action leave_island() {
  skip if running

  detail = "The laps that you've walked here will go unpaid."
  if not game.has_work_to_lose {
    sail_elsewhere()
  } else if await dialog.confirm(
    "Abandon this survey?",
    detail: detail,
    accept: "Abandon it",
    decline: "Carry on",
  ) {
    abandon()
  }
}

pub fn withdraw_question() { leave_island.stop() }

fn abandon() {
  kept.discard(game.number)
  sail_elsewhere()
}

fn sail_elsewhere() {
  elsewhere = (game.number + Random.below(island_count - 1)) % island_count + 1
  if not @has_just_finished { switch_to(choice.on_sailing(game.number, elsewhere)) }
}
