// What the field book says before the survey, during each day and at the end of one.
import ../chart/step { Mark }
import ../game { News }
import ../guards { Input }
import ../rules/lap { Lap, Judgment }
import ../rules/outlook { Outlook }
import ../rules/survey { Survey, day_count, lap_count, ruler_after }
import ../rules/swing { Kind }
import ../words { miles, pounds, whole_miles }
import ./sky { Sky }

pub view Briefing() {
  <section>
    <h2>"How long is this coast?"</h2>
    <p>
      "The Admiralty will pay " <strong>"£1 for every mile"</strong>
      " that you measure, so you'd like it to be long."
    </p>
    <p>
      "One point of your dividers stays planted while the other swings. Press when it rests on the "
      "crossing that you want, and walk right round to the flag."
    </p>
    <p>
      "Each lap halves your ruler. You have five days for four laps, and every press uses up "
      "daylight. " <strong>"A lap that's open at sunset pays nothing."</strong>
    </p>
  </section>
}

pub view Today(survey: Survey, news: News?, outlook: Outlook, on.make_camp: Input) {
  live lap = survey.lap

  <section class="today">
    <h2>
      "Day {survey.day} of {day_count}"
      <small class="lap-{survey.lap_number()}">"Lap {survey.lap_number()} of {lap_count}"</small>
    </h2>
    <Sky survey={survey}/>
    <dl>
      <div><dt>"Ruler"</dt><dd>{whole_miles(@lap.reach.ruler)}</dd></div>
      <div><dt>"May skip"</dt><dd>{whole_miles(@lap.reach.stretch)}</dd></div>
      <div><dt>"Measured"</dt><dd>{whole_miles(@lap.length())}</dd></div>
    </dl>
    <p role="status" class="remark {outlook.name}">
      if news is some(:slipped(judgment)) {
        <span class="slip">"{reason_for(judgment)} "</span>
      }
      if news is some(:walked_on(steps)) {
        <span class="walked-on">"Walked on {steps.with_noun("step", "steps")}. "</span>
      }
      {advice(outlook)}
      if outlook is :another_way | :too_late {
        " "
        <button class="link" on.click={on.make_camp(Input.of_click(event))}>"Make camp"</button>
      }
    </p>
  </section>
}

table advice(outlook: Outlook) -> Str {
  :ample       => "There's light to spare for the long way."
  :tight       => "It'll be close. Take the short cuts."
  :another_way => "The short cuts won't get you home, but another way will."
  :too_late    => "No way gets you home before dark."
}

table reason_for(judgment: Judgment) -> Str {
  :accepted      => ""
  :behind        => "A slip! That's back the way you came."
  :past_flag     => "A slip! That's past the flag."
  :too_far       => "A slip! That skips too much shore."
  :off_the_ruler => "A slip! That isn't one ruler away."
}

pub view Evening(survey: Survey) {
  live next_ruler = whole_miles(ruler_after(survey.charted.size))

  <section role="status">
    if survey.stage() == :home {
      <h2>
        if survey.light_left() == 0 { "Home on the last ray" } else { "Home before dark" }
      </h2>
      <Sum lap={survey.lap}/>
      <p>
        "That's {pounds(survey.lap.length())} earned. Tomorrow's ruler is {@next_ruler}, and will "
        "find inlets that this one stepped over."
      </p>
    } else {
      <h2>"Caught by the dark"</h2>
      <p>
        "The lap never closed, so its {whole_miles(survey.lap.length())} go unpaid. Tomorrow you'll "
        "walk it again, with the same ruler of {@next_ruler}."
      </p>
    }
  </section>
}

view Sum(lap: Lap) {
  <p class="sum">
    "{lap.steps()} steps × {whole_miles(lap.reach.ruler)} + a gap of {miles(lap.gap else 0)} = "
    <strong>"{miles(lap.length())} miles"</strong>
  </p>
}

pub table name_of(kind: Kind) -> Str {
  :long_way   => "The long way"
  :short_cut  => "The short cut"
  :middle_way => "A middle way"
  :only_way   => "The only way on"
  :refused    => "Refused"
}

// The legend's sentence goes on from the name.
table note_on(kind: Kind) -> Str {
  :long_way   => "hugs the shore, often for more miles."
  :short_cut  => "skips the most, and saves light."
  :middle_way => "does a little of each."
  :only_way   => "leaves you no choice. Walk on takes a run of them."
  :refused    => "is behind, or past the flag or the yellow stretch."
}

pub view Legend() {
  <ul class="legend" aria-label="Kinds of crossing">
    for kind in [Kind.long_way, :short_cut, :middle_way, :only_way, :refused] {
      <li>
        <svg viewBox="-13 -13 26 26" aria-hidden="true"><Mark kind={kind}/></svg>
        <span><strong>{name_of(kind)}</strong>" {note_on(kind)}"</span>
      </li>
    }
  </ul>
}
