// The survey on show, which is saved at each move. Only controls.stet and switching.stet change it.
import ./address
import ./island/island { IslandNumber, island_count }
import ./rules/journal { Move, Voyage }
import ./rules/lap { Judgment }
import ./rules/survey { Survey }
import ./saving/best_pay
import ./saving/choice { Choice }
import ./saving/kept
import ./saving/own

pub type Scene = briefing | walking | evening | final_chart

// What the book has to tell of the last thing that happened, until the next move.
pub type News = taken_up | slipped(Judgment) | walked_on(steps: Int)

// The survey on show. A survey has begun once the player is past its opening page.
data Showing { voyage: Voyage, has_begun: Bool, news: News? }

fn Showing.of(take chosen: Choice) -> Showing {
  Showing {
    has_begun: not chosen.voyage.journal.moves.is_empty(),
    news: if chosen.is_taken_up { :taken_up } else { none },
    voyage: chosen.voyage,
  }
}

var showing = Showing.of(choice.on_arriving(first_island()))

pub live journal = @showing.voyage.journal
pub live survey = @showing.voyage.survey
pub live news = @showing.news

pub live number = @journal.island
pub live has_work_to_lose = @showing.voyage.is_under_way()
pub live scene = scene_of(@survey, @showing.has_begun)
pub live can_walk_on = @scene == :walking and @survey.only_way() is not none

// A view that reads these is drawn again only when they change, and not at each step.
pub live coast = @survey.coast
pub live charted = @survey.charted
pub live outlook = @survey.outlook()

// After each event, a reload would find the journal that the page has, unless the tab has only
// looked on.
tested claim own.journal_for(@number) == @journal
  or (@news == :taken_up and not @journal.moves.is_empty() and not own.has_moves_on(@number))

fn first_island() -> IslandNumber {
  address.island_number() else kept.latest_island() else Random.below(island_count) + 1
}

fn scene_of(survey: Survey, has_begun: Bool) -> Scene {
  if not has_begun { return :briefing }
  if survey.is_over() { return :final_chart }
  if survey.stage() == :walking { :walking } else { :evening }
}

task keep_address {
  restart on @number

  address.show(@number)
}

pub fn show(take chosen: Choice) { @showing = Showing.of(chosen) }

pub fn begin() { @showing.has_begun = true }

pub fn make_move(move: Move) {
  judgment = @showing.voyage.make(move)
  @showing.news = if judgment is some(it) and it != :accepted { :slipped(it) } else { none }
  save()
}

// Takes every only way on, as one run.
pub fn make_run() {
  steps = @showing.voyage.walk_on()
  @showing.news = :walked_on(steps)
  save()
}

fn save() {
  own.save(@journal)
  kept.note_move(@showing.voyage)
  if @survey.is_over() { best_pay.note(@number, @survey.pay()) }
}
