# Paid by the Mile

A game in a web page. You walk a pair of dividers around a ragged island, and the Admiralty pays £1
for every mile that you measure. Each lap halves your ruler, and the same coast comes out longer.

    stet run --watch    # serves it at http://127.0.0.1:8080
    stet test           # checks the code and runs its tests
    stet test --scripts # also checks the islands as JavaScript, and Back in Chromium
    stet prove          # proves its claims
    slow/no_jumps.sh    # checks the proofs' condition on every island
    stet release        # writes the site to site/dist

It's written in Stet, whose pages are experimental. It has been tried only in Chromium.

## Open questions

- Should the opening page that **Survey it again** shows outlast a reload? Here it doesn't. A reload
  counts as coming to the island afresh, and so takes up any kept survey.
- Should a tab that's following another's survey follow it to the finished chart? Here it doesn't,
  since a finished survey isn't kept. It stops short of the last move, and can be finished from there.

## How to play

One point of the dividers stays planted, while the other swings around and rests at each crossing of
the shore that's open to you. Press Space, the chart or the button to plant it at the crossing that
it's nearest to. The gold coin is the long way, which often adds miles. The blue diamond is the short cut,
which saves daylight. Crossings within a third of a ruler along the shore count as one, so that
there's room to aim, and the circle may meet the shore where there's no mark. A red cross is refused,
and pressing there is a slip.

| Where the red cross is | The book says |
|-|-|
| At the flag or through it, no more than half the coast's length on along the shore | That's past the flag. |
| Short of the flag and no more than half the coast on, but beyond the yellow stretch | That skips too much shore. |
| More than half the coast on, so that going back is the shorter way there | That's back the way you came. |

You have five days for four laps, with rulers of 32, 16, 8 and 4 miles. Every step or slip uses the
same amount of daylight, and waiting uses none. A lap that's still open at sunset pays nothing, and
is walked again if there's a day left. A lap is whatever its steps come to, and needn't be longer
than the one before. The final chart lays all the outlines over the island.
The report beside it compares your pay with all four laps by the short cuts, and gives the coast's
average growth if that's one that a coast could have. For a second and a half after a day ends, no
stray press can take its result away.

The field book's advice on the light is the first of these that's true. A way home is a run of steps
on open crossings, and may close the lap on the last of the light.

| When | The book says |
|-|-|
| No way home fits in the light | No way gets you home before dark. |
| Taking every short cut doesn't fit | The short cuts won't get you home, but another way will. |
| The short cuts leave two steps of light, and would still fit after any open crossing | There's light to spare for the long way. |
| Otherwise | It'll be close. Take the short cuts. |

With the first two, **Make camp** gives up the day. The chart warns of all but the third.

Where just one crossing is open, **Walk on** or W takes that step, and every only way on after it,
until there's a choice or the lap closes. It takes them at once, with one sound, at any pace and
wherever the point is. Each step uses its daylight as usual, so a run also ends at sunset, and the
evening is then "Caught by the dark". At a choice, the book says "Walked on 19 steps." before its
advice, until the next move or a reload. The button is dimmed there, and neither it nor W does
anything. Nor does W outside a lap, or in a dialog. A click on the button leaves Space planting the
point.

Walking on never makes a choice for you, and never slips. A run is saved as its steps, so a lap has
the same outline, pay and audit whether they were walked on or planted one by one.

**For 0.4 seconds after a click or tap that makes a move, begins the survey or closes a dialog,
another click or tap makes no move.** One that's ignored uses no light, and doesn't start the wait
again. The keys and **Next** never wait.

With the pace set to **By hand**, the point waits until you move it on with → or Next. That's the
default on a device that asks for less motion. If you tab to a button, Space works that button.

There are 999 islands, and the address names yours, as in `/?island=12`. The browser keeps your
settings and your best pay on each island. Damaged bests aren't salvaged, since the game never writes
them. One entry that can't be read hides them all, and the next finished survey starts them afresh.

## The audit

The Admiralty's auditors go over each lap once it has closed, and never before. Only the day on which
it closed counts.

- A lap's **most** is the greatest length of any way home from the flag within a day's light.
- A press's **cost** is the most that the lap could still have come to just before it, less the most
  just after it. A step or slip that costs anything is a **miss**. A lap's misses add up exactly to
  its most less its length.
- The **better crossing** at a stop is the open one that keeps the most, with the light then left. Of
  equals, it's the nearest along the shore. The **auditors' route** takes it at every stop.

In the evening the book gives the most and numbers the three dearest misses, with the earlier press
first in a tie. Any others make one line. Steps count from 1, and slips aren't steps. The chart draws
the auditors' route in dashes and dots beside your solid outline, and fades the other laps. It rings
the stop of each numbered miss, ties the number to the ring wherever there's room, and marks the
better crossing for a step. With no miss, the book says "Not a penny missed." and the chart is left
alone.

On the finished chart, picking out a lap in the key shows its audit. If all four laps closed, the
report gives the sum of their mosts, and the verdict goes by how far your pay got from the short
cuts' pay to that sum.

| Share of the way | Verdict |
|-|-|
| 95% or more | Terror of the Treasury |
| 70% or more | Master of the long way |
| 30% or more | A thorough surveyor |
| Less | Honest to a fault |

An audit isn't saved, but is worked out again from the survey's moves. The dividers and the main
button never wait for it, and the book says when it isn't ready. Until all four are, the verdict is
"Awaiting the audit". The work is done in a worker, and only while the dividers are put away. If the
worker can't be loaded, the page does it then instead.

**The longest wait that was measured is 0.3 seconds,** for all four audits after a reload of island
952's finished chart, in Chromium on a desktop. No island's audits took longer than that one's when
all 999 were timed natively. No phone has been timed.

An edited journal can have a step to a place just past a crossing, which the page never offers. The
costs have no meaning there, so the book says "This lap left the open crossings, so it can't be
audited." Its most still counts toward the verdict.

## Breaking off

For each island, the browser keeps the unfinished survey in which a move was last made, in whichever
tab. A move is a step, a slip, making camp or setting out on a new day.

- A tab is **behind** if its island's kept survey begins with all the moves that the tab shows, in
  order, and has more. A tab that shows no moves is behind any kept survey.
- A tab that's behind takes up the kept survey by itself, whether it's already there or has just come
  by an address, a reload or **New island**. Until the next move, the book says "Carrying on where you
  left off." Catching up isn't a move. It makes no sound, and changes no kept survey.
- A tab that the browser has frozen catches up when it's next shown. A press that finds a tab still
  behind catches it up, and makes no move.
- An address that names no island opens the island whose kept survey was most recently moved in, or
  a random one if none is kept.
- A tab keeps its own moves on each island through a reload or a link to another, until you choose
  **New island** or **Survey it again**. What it catches up with there becomes its own, so after a
  reload the book no longer says that it's carrying on. A tab that has only looked on has no moves of
  its own, and a reload shows whatever is kept.
- A page that Back or Forward brings back shows the survey that a reload there would.
- **Only one survey of an island is kept.** Where two really differ, each tab keeps its own, and the
  one that moved last is kept, even if the other has got farther. Closing the other loses its moves.
- **Survey it again** always shows the opening page, which stays until another tab next moves on that
  island. Before then, a move of your own replaces the kept survey, and a reload takes it up.
- Finishing a survey, or answering **Abandon it**, discards that island's kept survey, whichever tab
  played it. Nothing else does.
- A kept survey that can't be read is ignored, and costs no best and no other island's survey.
- If the browser won't store a move, as when it's full, the book says so, and what was kept before
  stays. A browser that's killed, and not closed, can lose its last minute of saves.
- A survey that an earlier release saved in a tab opens there, and is kept from its next move.

## Limits

- A double click whose halves are 0.4 seconds or more apart is two presses. Of two quicker clicks
  that were both meant, the second is lost.
- A pen plants the point as it lands on the chart, where a finger waits to see if it's scrolling.
- W does nothing with Shift held, or on a layout that has no W, such as a Russian one. The button
  still works.
- **Abandon it** discards the kept survey even if that's a different one, whose laps the tab has never
  shown.
- A browser has no lock on its storage. If two tabs move within a few milliseconds of each other,
  neither sees the other's move first, and they may go their own ways.
- With storage full, a reload drops the warning that a move won't be kept, though it still isn't.
- One damaged best costs all the others.
- If the worker's request is never answered, and so neither loads nor fails, no audit is made, and
  the verdict stays "Awaiting the audit". The pay is shown as usual.

## The rules that it keeps

Distances are whole hundredths of a mile. A **place** is a spot on the shore, and a **journal** is
the list of a survey's moves, which is what gets saved.

These are **proved**, in `rules/`.

Of steps, laps and pay:

- A step is accepted exactly when it's one ruler long, lands farther along the shore and short of the
  flag, and passes over no more than the allowed stretch. A refused step leaves the lap as it was.
- The reason for a slip is true. It's "past the flag" exactly when the table of red crosses says so,
  "back the way you came" only if going back is the shorter way there, and "too much shore" only if
  it's short of the flag and beyond the stretch.
- A lap closes on the first step that leaves the flag within one ruler, and within the allowed
  stretch of shore.
- A closed lap's length is its whole number of steps times the ruler, plus one closing gap. That's
  also the sum of the sides of its outline.
- Every lap of a survey is of the same coast, and each closed lap halves the ruler.
- Every step or slip uses daylight, and none is made after dark. There are at most five days.
- A survey begins on day 1 with no pay. It's over exactly when four laps have closed or the fifth day
  has ended.
- The pay rises by a lap's length on the step that closes it. No other press changes it, and no move
  takes a lap off the chart.
- Every place is on the shoreline, as far along it from the flag as the rules say. Finding a place,
  or the distance between two, never panics.
- A step to an open crossing is accepted, and open crossings are more than a third of a ruler apart
  along the shore.
- The long way is the nearest open crossing along the shore, and the short cut is the farthest. The
  point rests only at open crossings.

Of the advice:

- While a lap is open, the survey's advice is the first true row of the table of advice, for its own
  place and light.
- After "no way gets you home", no open crossing or slip closes the lap or brings better advice.
  After any other advice, some open crossing closes the lap or leaves a way home.
- If you take any open crossing when there's light to spare, or the short cut when it'll be close,
  then the lap closes, or else there's still light and the advice is one of those two again.

Of the audit:

- An audit's most can really be walked. It's the length of the auditors' route, which closes within
  the day's light, on open crossings, and takes the better one at every stop. No lap that keeps to
  open crossings and closes within that light is longer.
- If a lap keeps to open crossings, its misses are just the presses that cost anything, each with its
  true cost, step, stop and better crossing. All of them together add up exactly to the lap's most
  less its length. The three dearest are the numbered ones.
- Only a lap that has closed can be audited, and only the presses and the light of the day on which
  it closed count.

Of walking on:

- Walking on never slips, and each of its steps is to the one crossing that was open. It goes on for
  as long as there's light, an open lap and just one open crossing, and otherwise changes nothing.
- A run adds its steps to the journal, and nothing else. Planting them one by one gives the very same
  survey, with the same outlines and pay, and the same days for the auditors to go over.

Of saved surveys and bests:

- A journal that's written as text and read back gives the very same survey, with the same laps, day,
  place, light and pay.
- Whatever text is found in place of a kept survey, it's either ignored or taken up as an unfinished
  survey of the island that was asked for. That has just the moves in the text, and they begin with
  all those that the tab showed.
- Given the text of an unfinished survey that a tab is behind, the rule for taking it up gives the
  very same survey, with no more light or pay and no less.
- Catching up plays no sound, and stores nothing but the tab's own survey. This one is in `game.stet`.
- Noting a pay makes that island's best the greater of the old best and that pay, and changes no
  other island's. No rule lowers or forgets a best.
- The page discards a kept survey only at a move, or after the player has said yes in a dialog. This
  one is proved in `app.stet`. That the move has to finish the survey is only tested.

**It isn't proved that saved work is never lost.** Storing a survey or a best, choosing which
survey to open, and catching up before each move are only tested.

These are **proved on one condition**, `has_no_jumps`. It says that a distance is the same from
either end, is 0 from a place to itself, and changes by at most one when an end moves one unit along
the shore. Only rounding could break that, and on some shores it does. `slow/no_jumps.sh` checks that
it doesn't for any two places on any of the 999 islands. The gate tries one place on each to all the
rest.

- No crossing is missed. Any step that would be accepted is to an open crossing, or to a place at
  most a third of a ruler past one, which counts as the same crossing.
- Until a lap closes, some crossing is open. This also needs some of the shore to be 32 miles or
  more from the flag, which that script checks too.
- Every open crossing has a mark, and a mark is a red cross exactly when a press there would be a
  slip.

The proofs stop at these points:

- They say nothing about a call that panics or never ends.
- They take the arithmetic in `rules/point.stet` as given. They say nothing of how an island is made,
  or of whether a day has enough light for its lap.
- The advice, the audit and walking on count only the open crossings, and not the places just past
  them, which the page never offers.
- They don't cover how a press gets to the rules: that the point comes round to each open crossing,
  that a press picks the nearest, or that each kind of move is handed to the right rule.
- They don't cover what the page shows, such as the book's words or which audit is on show. Nor,
  apart from discarding and catching up, do they cover `game.stet`, `records.stet` or `kept.stet`.

These are only **tested**:

- The name, coast, stretch and daylight of all 999 islands, and the greedy and hasty walks round
  them, match recorded checksums, both natively and as JavaScript. **They must never change**, since
  saved surveys, bests and shared links name an island by its number alone. A survey and bests in the
  released game's format still open.
- On all 999 islands, the shore never crosses or touches itself, and every place is where a plain
  walk along the shore finds it.
- On every lap of all 999 islands, some crossing is open at every place that a player can reach.
  This doesn't rest on the condition above.
- On all 999 islands, taking every short cut closes four laps in four days, with the last longer than
  the first, and taking every long way doesn't close all four. A lap is usually longer than the one
  before it, but that's not a rule: a hasty lap can come out shorter.
- A player who follows the advice closes every lap. That also needs the short cuts to fit at dawn,
  and is played out on all 999 islands.
- The page saves its journal after every move. That's checked after each event of every page test,
  but not in a release.
- Each island keeps its steps while the tab visits others. A page that comes out of the browser's
  cache is compared with a fresh one, on drawn surveys, and a script presses Back in Chromium.
- Every move is kept for other tabs, and which survey a tab shows. Three tabs play, leave and close
  at random, and all are compared with a plain model after each step.
- Except after Survey it again, no move erases a saved survey that had only gone farther along the
  same way, and the moves of two tabs are never mixed. That's checked at each of those tabs' moves,
  and for each control in a tab that has heard nothing from the others.
- A finished survey's pay is noted as a best, and tabs that are open together keep each other's.
  Saved bests that can't be read are ignored, and the next finished survey starts them afresh.
- The finished chart opens with all of the shore and every outline in view, clear of the key and the
  zoom buttons. The square that every island fits is measured in 77 sizes of window.
- The current crossing's mark is in the frame with nothing over it. That's tried at the outermost
  crossings of one island's first two laps, in three sizes of window.
- Space plants the point from no button but the main one.
- The second half of a double click or tap makes no move. The chart, the book's buttons and the
  dialog are pressed at random by mouse, finger and key, and each press is checked against the rule.
- When the Walk on button and W work, and what the book says of a run. The button is in sight with
  Next and the main one, and clear of the chart, in eight sizes of window, with and without touch.
- No two soundings overlap.
- The audit agrees with a plain model that tries every press, on laps 1 and 2 of drawn islands. Each
  audit that the page holds is of its present survey, which is checked after each event of every page
  test. The audit's words, its marks on the chart and the island's sum are read back from the page.
- The misses' numbers are large enough, in the frame, and clear of each other and of the keys. That's
  measured in 36 sizes of window, on one evening's chart and one finished chart. Where they go is
  also tried on drawn stops that crowd together.
- The swing's timing, the Admiralty's verdict, and the saved settings.
- What the page shows. Page tests play whole surveys, measure the drawn outlines, and compare them
  with the key, the ledger and the pay.

Nothing tests how the sounds sound, or how soon the advice or an audit comes. Timed by hand on a
desktop, the advice's largest search takes about 40 ms, at the start of lap 4 on island 952. The
audit without its worker was also tried only by hand, and so was a run's having just one sound. The
longest run by the short cuts on any island is 36 steps, on island 292, and takes 10 to 50 ms.
Catching up takes about 70 ms, on lap 4 of island 952.

## The code

| In site/src | |
|-|-|
| rules/ | The coast, a lap, a survey, its journal, the bests, the advice, the swing and the audit, with no vars or views |
| rules/promises.stet, rules/proofs/ | What the advice promises, and lemmas. Only the prover reads them |
| island/ | Makes an island, its name and its scenery from a number |
| game.stet | The page's state, and what a player can do to it |
| records.stet, kept.stet | The bests and a tab's own surveys, and those that are kept for every tab |
| clicks.stet | The wait after a click |
| chart/ | The SVG chart, the dividers, the auditors' marks and the final overlay |
| book/ | The field book beside the chart |

The page uses Stet's look, data_table, zoomable, dialog, toasts, shortcuts and icons. Only the final
chart is a `Zoomable`. During a lap the view has to follow the dividers, and a press on the chart has
to plant the point and not start a drag.
"Carrying on where you left off." is a line of the book and not a toast, which could cover the chart.
The misses are a numbered list of sentences and not a data_table, since they have no columns.
