// What the page knows, and the things that a player can do to it.
import worker
import ./address
import ./island/island { IslandNumber, island_count }
import ./rules/audit { Audit }
import ./rules/journal { Move, Voyage }
import ./rules/lap { Judgment }
import ./rules/survey { Survey, lap_count }
import ./rules/swing { Swing }
import ./saving/best_pay
import ./saving/choice { Choice }
import ./saving/kept
import ./saving/own
import ./settings

pub type Scene = briefing | walking | evening | final_chart

// What the book has to tell of the last thing that happened, until the next move.
pub type News = taken_up | slipped(Judgment) | walked_on(steps: Int)

// The survey on show. A survey has begun once the player is past its opening page.
data Showing { voyage: Voyage, has_begun: Bool, news: News? }

fn Showing.of(take chosen: Choice) -> Showing {
  Showing {
    has_begun: not chosen.voyage.journal.moves.is_empty(),
    news: if chosen.is_taken_up { :taken_up } else { none },
    voyage: chosen.voyage,
  }
}

var showing = Showing.of(choice.on_arriving(first_island()))

pub live journal = @showing.voyage.journal
pub live survey = @showing.voyage.survey
pub live news = @showing.news
pub var swing = Swing.of(@survey.lap, settings.pace)

// The audits of this survey that are ready, by their lap's place on the chart.
var audits = Map<Int, Audit>()

// The lap that's been picked out from the others on the finished chart, by its place there.
pub var picked: Int? = none

pub live number = @journal.island
pub live has_work_to_lose = @showing.voyage.is_under_way()
pub live scene = scene_of(@survey, @showing.has_begun)
pub live can_move_on = settings.pace == :by_hand and @crossings.any(it => it.kind == :short_cut)
pub live can_walk_on = @scene == :walking and @survey.only_way() is not none

// A view that reads these is drawn again only when they change, and not at each step or frame.
pub live coast = @survey.coast
pub live charted = @survey.charted
pub live outlook = @survey.outlook()
pub live crossings = @swing?.crossings else []
pub live current = @swing?.current()

// The charted lap whose audit is on show, and that audit once it's ready.
pub live audited: Int? = match @scene {
  :evening if @survey.stage() == :home => @charted.size - 1
  :final_chart => @picked
  else => none
}

pub live audit: Audit? = if @audited is some(index) { @audits.get(index) } else { none }

// What the island could have paid, once all four laps have closed and been audited.
pub live island_most: Int? = if @audits.size == lap_count {
  @audits.values().sum(it => it.most())
} else {
  none
}

// An audit that has no miss adds nothing to the chart.
pub live drawn_audit = if @audit?.listed().is_empty() == false { @audit } else { none }

// After each event, a reload would find the journal that the page has, unless the tab has only
// looked on.
tested claim own.journal_for(@number) == @journal
  or (@news == :taken_up and not @journal.moves.is_empty() and not own.has_moves_on(@number))

// Each audit is of a lap that has closed in this survey, and not in one that the tab has left.
tested claim every index, found in @audits {
  @charted.get(index) is some(lap)
    and lap.coast.length == found.route.coast.length
    and if found.misses is some(misses) {
      misses.sum(miss => miss.cost) == found.most() - lap.length()
    }
}

fn first_island() -> IslandNumber {
  address.island_number() else kept.latest_island() else Random.below(island_count) + 1
}

fn scene_of(survey: Survey, has_begun: Bool) -> Scene {
  if not has_begun { return :briefing }
  if survey.is_over() { return :final_chart }
  if survey.stage() == :walking { :walking } else { :evening }
}

task keep_address {
  restart on @number

  address.show(@number)
}

task follow_pace {
  restart on settings.pace

  restart_swing()
}

task keep_swinging {
  run while @swing?.is_waiting() == false

  var last_frame = await Window.next_frame()
  loop {
    now = await Window.next_frame()

    // A hidden tab gets no frames, so a long gap counts as a short one.
    if edit @swing is some(moving) { moving.advance(min(now - last_frame, 100.0) / 1000.0) }
    last_frame = now
  }
}

// The auditors work on another core, and only while the dividers are put away. So even if the
// worker can't be loaded, and the page has to do their work itself, no swing is stalled.
task audit_laps {
  run while @scene is :evening | :final_chart
  restart on @journal

  workdays = @survey.workdays
  for index, workday in reverse workdays {
    if @audits.has(index) { continue }
    found = await worker.run(() => Audit.of(workday)) else Audit.of(workday)
    @audits[index] = found
  }
}

pub fn move_on() {
  if @can_move_on and edit @swing is some(waiting) { waiting.move_on() }
}

// Picking out the same lap again puts it back.
pub fn pick(index: Int) {
  @picked = if @picked == index { none } else { index }
}

pub fn show(take chosen: Choice) {
  if chosen.voyage.journal != @journal { @audits.clear() }
  @showing = Showing.of(chosen)
  @picked = none
}

pub fn restart_swing() {
  @swing = if @survey.stage() == :walking { Swing.of(@survey.lap, settings.pace) } else { none }
}

pub fn begin() { @showing.has_begun = true }

pub fn make_move(move: Move) {
  judgment = @showing.voyage.make(move)
  @showing.news = if judgment is some(it) and it != :accepted { :slipped(it) } else { none }
  save()
}

// Takes every only way on, as one run.
pub fn make_run() {
  steps = @showing.voyage.walk_on()
  @showing.news = :walked_on(steps)
  save()
}

fn save() {
  own.save(@journal)
  kept.note_move(@showing.voyage)
  if @survey.is_over() { best_pay.note(@number, @survey.pay()) }
}
