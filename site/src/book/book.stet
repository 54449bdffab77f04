// The surveyor's field book, beside the chart. It says what's happening and what to do next.
import widgets/shortcuts { KeyCaps }
import ../auditors
import ../controls
import ../focus
import ../game
import ../guards { Input }
import ../saving/kept
import ../settings
import ../swinging
import ../words { whole_miles }
import ./findings { Findings }
import ./ledger { BestPay, Ledger }
import ./pages { Briefing, Evening, Legend, Today, name_of }
import ./report { Report }

pub view FieldBook() {
  <div class="field-book">
    match game.scene {
      :briefing => <Briefing/>
      :walking => <Today
        survey={game.survey}
        news={game.news}
        outlook={game.outlook}
        on.make_camp={controls.press(:make_camp, value)}
      />
      :evening => <Evening survey={game.survey}/>
      :final_chart => <Report survey={game.survey}/>
    }
    if game.scene != :final_chart {
      <div class="buttons">
        if game.scene == :walking and settings.pace == :by_hand { <NextButton/> }
        if game.scene == :walking { <WalkOnButton/> }
        <MainButton/>
      </div>
    }
    if game.news == :taken_up {
      <p class="note" role="status">"Carrying on where you left off."</p>
    } else if game.has_work_to_lose and kept.has_failed {
      <p class="note unkept" role="status">"Your last move won't be kept if this tab closes."</p>
    }
    if game.scene is :briefing | :walking { <Legend/> }
    if game.scene == :briefing { <BestPay/> }
    // The audit comes after the button, which so stays where it is when the audit is ready.
    if game.scene == :evening and auditors.audited is not none {
      <Findings audit={auditors.audit}/>
    }
    if game.scene == :evening { <Ledger laps={game.charted} pay={game.survey.pay()}/> }
  </div>
}

// It's the same button from one scene to the next, so that it keeps the focus.
view MainButton() {
  live label: Text = match game.scene {
    :briefing => "Begin the survey"
    :evening => "Set out on day {game.survey.day + 1}"
    else => "Plant the point"
  }

  <button
    id={focus.main_button}
    class="primary"
    aria-label={@label}
    aria-disabled={guards.is_settling}
    on.click={controls.press(:main, Input.of_click(event))}
  >
    <span>{@label}</span>
    <KeyCaps keys="space"/>
  </button>
}

view WalkOnButton() {
  <button
    aria-label="Walk on"
    aria-disabled={not game.can_walk_on}
    on.mousedown={focus.divert(event, :main)}
    on.click={controls.press(:walk_on, Input.of_click(event))}
  >
    <span>"Walk on"</span>
    <KeyCaps keys="w"/>
  </button>
}

// With this and its announcement, the game can be played without seeing the chart.
view NextButton() {
  <button
    aria-label="Next crossing"
    aria-disabled={not swinging.can_move_on}
    on.mousedown={focus.divert(event, :where_it_was)}
    on.click={swinging.move_on()}
  >
    <span>"Next"</span>
    <KeyCaps keys="right"/>
  </button>
  <p class="sr-only" aria-live="polite">
    if swinging.current is some(crossing) {
      ahead = crossing.place - game.survey.lap.pivot()
      "{name_of(crossing.kind)}, {whole_miles(ahead)} along the shore"
    }
  </p>
}
