// What the page knows, and the things that a player can do to it.
import worker
import ./address
import ./clicks { Input }
import ./island/island { IslandNumber, island_count }
import ./kept
import ./records
import ./rules/audit { Audit }
import ./rules/journal { Journal, Move, Voyage }
import ./rules/lap { Judgment }
import ./rules/survey { Survey, lap_count }
import ./rules/swing { Kind, Swing }
import ./settings
import ./sound

pub type Scene = briefing | walking | evening | final_chart

// The controls that can make a move.
pub type Control = press | walk_on | make_camp

var voyage =
  voyage_on(address.island_number() else kept.latest_island() else Random.below(island_count) + 1)

live journal = @voyage.journal
pub live survey = @voyage.survey
pub var swing = Swing.of(@survey.lap, settings.pace)
var has_begun = not @journal.moves.is_empty()

// A kept survey has been taken up, and the tab hasn't moved in it yet.
pub var is_carrying_on = is_taken_up(@journal)

// What was kept when the player chose to survey the island again. It isn't to be taken up.
var passed_over: Text? = none

// The page is in the browser's cache, where what it holds goes out of date.
var is_away = false

// What came of the latest move, if that was planting the point.
pub var judgment: Judgment? = none

// How many steps the latest move took, if that was walking on.
pub var walked_on: Int? = none

// The audits of this survey that are ready, by their lap's place on the chart.
var audits = Map<Int, Audit>()

// The lap that's been picked out from the others on the finished chart, by its place there.
pub var picked: Int? = none

pub live number = @journal.island
pub live has_work_to_lose = @voyage.is_under_way()
pub live scene = scene_of(@survey, @has_begun)
pub live can_move_on = settings.pace == :by_hand and @crossings.any(it => it.kind == :short_cut)
pub live can_walk_on = @scene == :walking and @survey.only_way() is not none
pub live is_settling = settle.running
pub live has_just_finished = @survey.is_over() and settle.running

// A view that reads these is drawn again only when they change, and not at each step or frame.
pub live coast = @survey.coast
pub live charted = @survey.charted
pub live outlook = @survey.outlook()
pub live crossings = @swing?.crossings else []
pub live current = @swing?.current()

// The charted lap whose audit is on show, and that audit once it's ready.
pub live audited: Int? = match @scene {
  :evening if @survey.stage() == :home => @charted.size - 1
  :final_chart => @picked
  else => none
}

pub live audit: Audit? = if @audited is some(index) { @audits.get(index) } else { none }

// What the island could have paid, once all four laps have closed and been audited.
pub live island_most: Int? = if @audits.size == lap_count {
  @audits.values().sum(it => it.most())
} else {
  none
}

// An audit that has no miss adds nothing to the chart.
pub live drawn_audit = if @audit?.listed().is_empty() == false { @audit } else { none }

// After each event, a reload would find the journal that the page has, unless the tab has only
// looked on.
tested claim records.journal_for(@number) == @journal or (@is_carrying_on and is_taken_up(@journal))

// Each audit is of a lap that has closed in this survey, and not in one that the tab has left.
tested claim every index, found in @audits {
  @charted.get(index) is some(lap)
    and lap.coast.length == found.route.coast.length
    and if found.misses is some(misses) {
      misses.sum(miss => miss.cost) == found.most() - lap.length()
    }
}

// The tab's own survey of an island comes first, then the one that's kept, and then a new one.
fn voyage_on(island: IslandNumber) -> Voyage {
  own = records.journal_for(island)
  if own.moves.is_empty() { kept.survey_of(island) else Voyage(own) } else { Voyage(own) }
}

fn is_taken_up(journal: Journal) -> Bool {
  not journal.moves.is_empty() and not records.has_moves_on(journal.island)
}

fn scene_of(survey: Survey, has_begun: Bool) -> Scene {
  if not has_begun { return :briefing }
  if survey.is_over() { return :final_chart }
  if survey.stage() == :walking { :walking } else { :evening }
}

task keep_address {
  restart on @number

  address.show(@number)
}

// Back or Forward can bring this page out of the browser's cache, after others have played on.
task come_back {
  loop {
    await Window.wait_for(["pagehide"])
    @is_away = true
    await Window.wait_for(["pageshow"])
    records.read_again()
    show(voyage_on(@number))
    @is_away = false
  }
}

// A hidden tab may be frozen, and hear nothing of what the others store.
task keep_up {
  run while not @is_away
  restart on @number

  loop {
    _ = catch_up()
    await Window.wait_for(["storage", "visibilitychange"])
  }
}

// Takes up the island's kept survey if the tab is behind it, and returns whether it was.
fn catch_up() -> Bool {
  // It isn't a move, so it's silent, and changes no kept survey and no best.
  claim never uses sound.play
  claim never uses Storage.set except [records.save]

  text = kept.text_of(@number)
  if text == @passed_over { return false }
  @passed_over = none
  found = text else return false
  ahead = Voyage.from_kept(@journal, found) else return false
  show(ahead)
  @is_carrying_on = true

  // A tab that has played here keeps these moves too, whatever becomes of the kept survey.
  if records.has_moves_on(@number) { records.save(@journal) }
  true
}

task follow_pace {
  restart on settings.pace

  restart_swing()
}

task keep_swinging {
  run while @swing?.is_waiting() == false

  var last_frame = await Window.next_frame()
  loop {
    now = await Window.next_frame()

    // A hidden tab gets no frames, so a long gap counts as a short one.
    if edit @swing is some(moving) { moving.advance(min(now - last_frame, 100.0) / 1000.0) }
    last_frame = now
  }
}

// The auditors work on another core, and only while the dividers are put away. So even if the
// worker can't be loaded, and the page has to do their work itself, no swing is stalled.
task audit_laps {
  run while @scene is :evening | :final_chart
  restart on @journal

  workdays = @survey.workdays
  for index, workday in reverse workdays {
    if @audits.has(index) { continue }
    found = await worker.run(() => Audit.of(workday)) else Audit.of(workday)
    @audits[index] = found
  }
}

// Every move comes this way.
pub fn play(control: Control, input: Input) {
  if @scene != :briefing and clicks.is_too_soon(input) { return }
  before = (@scene, @journal.moves.size)

  // A tab that was behind only catches up, since the player hasn't seen where that leaves them.
  if not catch_up() {
    match control {
      :press => press()
      :walk_on => walk_on()
      :make_camp => make(:make_camp)
    }
  }

  if (@scene, @journal.moves.size) != before { clicks.start_wait(input) }
}

// The game has one button, which does whatever comes next.
fn press() {
  match @scene {
    :briefing => begin()
    :walking => plant()
    :evening => if not settle.running { make(:begin_next_day) }
    :final_chart => return
  }
}

fn begin() {
  @has_begun = true
  restart_swing()
}

fn plant() {
  crossing = @current else return
  make(:plant(crossing.place))
  play_sound(crossing.kind)
}

fn walk_on() {
  if not @can_walk_on { return }
  @walked_on = @voyage.walk_on()
  @judgment = none
  follow_move()
  play_sound(:only_way)
}

fn play_sound(kind: Kind) {
  match @survey.stage() {
    :home => sound.home()
    :benighted => sound.nightfall()
    :walking if kind == :refused => sound.slip()
    :walking => sound.step(kind == :long_way, @survey.lap.steps())
  }
}

pub fn move_on() {
  if @can_move_on and edit @swing is some(waiting) { waiting.move_on() }
}

fn make(move: Move) {
  @judgment = @voyage.make(move)
  @walked_on = none
  follow_move()
}

// Does all that comes after a move, or after a whole run of them.
fn follow_move() {
  @is_carrying_on = false
  @passed_over = none
  records.save(@journal)
  kept.note_move(@voyage)
  if @survey.is_over() { records.note_pay(@number, @survey.pay()) }
  if @survey.stage() != :walking { settle() }

  // After a slip the point starts over too, so that one fumbled double press is only one slip.
  restart_swing()
}

// Picking out the same lap again puts it back.
pub fn pick(index: Int) {
  @picked = if @picked == index { none } else { index }
}

pub fn start_over() {
  switch_to(Voyage(Journal { island: @number }))
  @passed_over = kept.text_of(@number)
}

pub fn abandon() {
  kept.discard(@number)
  sail_elsewhere()
}

pub fn sail_elsewhere() {
  switch_to(voyage_on((@number + Random.below(island_count - 1)) % island_count + 1))
}

// Gives up the tab's own survey of this island, and leaves the kept one alone.
fn switch_to(take next: Voyage) {
  if @has_just_finished { return }
  records.save(Journal { island: @number })
  show(next)
}

fn show(take next: Voyage) {
  if next.journal != @journal { @audits.clear() }
  @voyage = next
  @is_carrying_on = is_taken_up(@journal)
  @passed_over = none
  @has_begun = not @journal.moves.is_empty()
  @judgment = none
  @walked_on = none
  @picked = none
  settle.stop()
  restart_swing()
}

fn restart_swing() {
  @swing = if @survey.stage() == :walking { Swing.of(@survey.lap, settings.pace) } else { none }
}

// A player who has found a rhythm will press once more after the day has ended. While this runs,
// that press doesn't whisk the day's result away.
action settle() {
  restart if running

  await sleep(1500ms)
}
