// The race between the sun, which moves at each press, and the surveyor on the way to the flag.
import math { pi }
import ../rules/survey { Survey }

const start = 24.0
const finish = 316.0
const horizon = 78.0

fn across(share: F64) -> F64 { start + (finish - start) * share }

pub view Sky(survey: Survey) {
  live day = survey.share_of_day()
  live shore = F64(survey.lap.pivot()) / F64(survey.coast.length)
  live sun_height = 60.0 * (@day * pi).sin()

  <figure class="lap-{survey.lap_number()}">
    <svg viewBox="0 0 340 96" aria-hidden="true">
      <linearGradient id="noon" x2="0" y2="1">
        <stop stop-color="#5f9fc4"/>
        <stop offset="0.85" stop-color="#d5e8e2"/>
      </linearGradient>
      <linearGradient id="twilight" x2="0" y2="1">
        <stop stop-color="#2c2a5c"/>
        <stop offset="0.5" stop-color="#b5566b"/>
        <stop offset="0.85" stop-color="#ffb060"/>
      </linearGradient>
      <rect width="340" height="96" fill="url(#noon)"/>
      <rect width="340" height="96" fill="url(#twilight)" style.opacity={twilight(@day)}/>
      <g class="sun" transform="translate({across(@day)} {horizon - @sun_height})">
        <circle r="16" opacity="0.3"/>
        <circle r="10"/>
      </g>
      <path
        class="hills"
        d="M 0 96 V 70 q 30 -12 62 0 t 70 -2 q 26 -14 58 0 t 64 2 t 40 6 H 340 V 96"
      />
      <rect class="ground" y={horizon} width="340" height="18"/>
      <path class="track" d="M {start} 87 H {finish}"/>
      <path class="walked" d="M {start} 87 H {across(@shore)}"/>
      <path class="pennant" d="M {finish} 87 v -27 l 15 5 l -15 5"/>
      <g class="surveyor" transform="translate({across(@shore)} 87)">
        <path d="M -7 0 L 0 -21 L 7 0 M 0 -21 v -6"/>
        <circle cy="-21" r="3"/>
      </g>
    </svg>
    <figcaption>
      <span>"Light for {survey.light_left().with_noun("more step", "more steps")}"</span>
      <span>"{survey.lap.pivot() * 100 / survey.coast.length}% round"</span>
    </figcaption>
  </figure>
}

// The sky is a little red at dawn, and wholly so at sunset.
fn twilight(day: F64) -> F64 { max(day.powi(3), 0.45 - 2.5 * day) }
