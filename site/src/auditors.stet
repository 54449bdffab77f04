// The audits of the survey on show: working them out, and which one the player is looking at.
import worker
import ./game
import ./rules/audit { Audit }
import ./rules/journal { Journal }
import ./rules/survey { lap_count }

// The audits that are ready, by their lap's place on the chart.
var audits = Map<Int, Audit>()

// The lap that's been picked out from the others on the finished chart, by its place there.
pub var picked: Int? = none

// The charted lap whose audit is on show, and that audit once it's ready.
pub live audited: Int? = match game.scene {
  :evening if game.survey.stage() == :home => game.charted.size - 1
  :final_chart => @picked
  else => none
}

pub live audit: Audit? = if @audited is some(index) { @audits.get(index) } else { none }

// What the island could have paid, once all four laps have closed and been audited.
pub live island_most: Int? = if @audits.size == lap_count {
  @audits.values().sum(it => it.most())
} else {
  none
}

// An audit that has no miss adds nothing to the chart.
pub live drawn_audit = if @audit?.listed().is_empty() == false { @audit } else { none }

// Each audit is of a lap that has closed in this survey, and not in one that the tab has left.
tested claim every index, found in @audits {
  game.charted.get(index) is some(lap)
    and lap.coast.length == found.route.coast.length
    and if found.misses is some(misses) {
      misses.sum(miss => miss.cost) == found.most() - lap.length()
    }
}

// The auditors work on another core, and only while the dividers are put away. So even if the
// worker can't be loaded, and the page has to do their work itself, no swing is stalled.
task audit_laps {
  run while game.scene is :evening | :final_chart
  restart on game.journal

  workdays = game.survey.workdays
  for index, workday in reverse workdays {
    if @audits.has(index) { continue }
    found = await worker.run(() => Audit.of(workday)) else Audit.of(workday)
    @audits[index] = found
  }
}

// Picking out the same lap again puts it back.
pub fn pick(index: Int) {
  @picked = if @picked == index { none } else { index }
}

// This comes just before the game shows `next`. If that's the very same survey, its audits stand.
pub fn prepare_for(next: Journal) {
  if next != game.journal { @audits.clear() }
  @picked = none
}
