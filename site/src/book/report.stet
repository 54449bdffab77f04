// The last page of the field book, with the Admiralty's view of the survey.
import widgets/toasts
import ../address
import ../auditors
import ../game
import ../rules/review
import ../rules/survey { Survey, lap_count }
import ../switching
import ../words { pounds }
import ./findings { Findings }
import ./ledger { BestPay, Ledger }

action copy_challenge(pay: Int) {
  skip if running

  if await Clipboard.write("I made {pounds(pay)} from this coast. Can you? {address.in_full()}") {
    toasts.show("Copied, with a link to this island.")
  } else {
    toasts.show("That couldn't be copied. The page's address leads to this island.", kind: :error)
  }
}

pub view Report(survey: Survey) {
  live verdict = review.verdict(survey, auditors.island_most)
  live extra = survey.pay() - review.hasty_pay(survey)

  <section>
    <div role="status">
      <p class="kicker">"The Admiralty's verdict"</p>
      <h2>{@verdict?.title else "Awaiting the audit"}</h2>
    </div>
    if auditors.audited is some(index) {
      <div class="audit lap-{index + 1}">
        <p class="kicker">"The audit of lap {index + 1}"</p>
        <Findings audit={auditors.audit}/>
      </div>
    } else if not survey.charted.is_empty() {
      <p class="hint">"Pick out a lap in the key to see its audit."</p>
    }
    <Ledger laps={survey.charted} pay={survey.pay()}/>
    if @verdict == :unfinished {
      <p>"You closed {survey.charted.size} of the {lap_count} laps."</p>
    }
    if @extra > 0 {
      <p>"That's {pounds(@extra)} more than the short cuts would have paid."</p>
    }
    if auditors.island_most is some(most) {
      <p>"This island could have paid {pounds(most)}."</p>
    } else if @verdict is none {
      <p class="hint">"The island's audit isn't ready yet."</p>
    }
    if review.growth(survey.charted) is some(growth) {
      <p class="moral">
        "The coast never changed, yet on average it grew about "
        "{((growth.factor - 1.0) * 100.0).to_fixed(0)}% "
        "each time that the ruler was halved. That's a fractal dimension of "
        <strong>{growth.dimension().to_fixed(2)}</strong>
        ". At that rate, a yardstick would make it "
        <strong>"{growth.miles_by_the_yard.round().to_int_clamped().with_commas()} miles"</strong>
        " long."
      </p>
    }
    <BestPay/>
    <div class="row">
      <button
        class="primary"
        aria-disabled={switching.has_just_finished}
        on.click={switching.start_over()}
      >
        "Survey it again"
      </button>
      <button on.click={copy_challenge(survey.pay())}>"Challenge a friend"</button>
    </div>
  </section>
}
