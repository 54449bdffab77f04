# Paid by the Mile

This is a game in a web page, about why a coast has no one length. You walk a pair of dividers
around a ragged island, and the Admiralty pays £1 for every mile that you measure. Each lap halves
your ruler, and the same coast usually comes out longer. Going into the inlets earns more but uses up
daylight, and a lap that's still open at sunset pays nothing.

## How to play

Run `stet run --watch`, and open <http://127.0.0.1:8080/?island=3>.

One point of the dividers stays planted, while the other swings around and rests at each crossing of
the shore that's open to you. Press Space, the chart or the main button to plant it. The gold coin is
the long way, which often adds miles. The blue diamond is the short cut, which saves daylight. A red
cross is refused, and pressing there is a slip. Where there's only one way on, W walks on for you.

Try the first lap of island 3.

1. Choose **Begin the survey**. The book shows a ruler of 32 miles, and light for 7 more steps.
2. Press W. The book says "Walked on 2 steps.", and there's now a choice.
3. Press Space while the point rests on the blue diamond.
4. Press W. The book says "Walked on 1 step."
5. Press Space on the blue diamond again. The lap closes, and the book says "5 steps × 32 miles + a
   gap of 15.09 = 175.09 miles". The auditors add that it could have paid £185.81.

You have five days for four laps, with rulers of 32, 16, 8 and 4 miles. The final chart lays all
your outlines over the island. If the swing is too quick, choose **By hand**, and the point waits
until you move it on with → or **Next**.

## What's proved, and what's only tested

Stet's compiler **proves** these for every input.

- **Steps.** A step is accepted exactly when it's one ruler long, lands farther along the shore and
  short of the flag, and skips no more than the allowed stretch. A refused step leaves the lap as it
  was, and the reason for it is true. Every place is on the shoreline, at the right distance along it.
- **Laps.** A lap closes on the first step that leaves the flag within one ruler and the allowed
  stretch. Its length is its steps times the ruler plus one closing gap, which is also the length of
  its outline. Each closed lap halves the ruler, and the coast never changes.
- **Days and pay.** Every step or slip uses daylight, and none is made after dark. A survey is over
  exactly when four laps have closed or the fifth day has ended. The pay starts at nothing and rises
  only by a lap's length, on the step that closes it. No move takes a lap off the chart.
- **Crossings.** A step to an open crossing is accepted, and the point rests at no other. The long way
  is the nearest along the shore, and the short cut is the farthest.
- **The advice** follows its table below. Once it says that there's light to spare or that it'll be
  close, a player who keeps doing as it says isn't caught by the dark that day. Once it says that no
  way gets you home, no open crossing does, and until then one always closes the lap or keeps a way.
- **The audit.** The auditors' route can really be walked in the day's light, and no lap on open
  crossings in that light is longer. Such a lap's misses are as the rules below define them, and
  add up exactly to its most less its length.
- **Walking on** never slips or chooses, and lasts for as long as the day does and there's just one
  way on. It gives the very same survey as planting its steps one by one.
- **Saving.** A survey that's written as text and read back is the very same survey. Kept text is
  accepted if it's an unfinished survey of the island that goes beyond the tab's moves, and otherwise
  never. Catching up is silent, and stores nothing but the tab's own survey. A kept survey is
  discarded only at a move, or after the player has said yes in a dialog.
- **Bests.** Noting a pay keeps the greater of it and that island's best, and changes no other.

Three more are **proved on one condition**, `has_no_jumps`, which says that rounding never makes a
distance jump. `slow/no_jumps.sh` checks it on all 999 islands, and that each has room for a step.

- Any step that would be accepted is to an open crossing, or at most a third of a ruler past one.
- Until a lap closes, some crossing is open.
- Every open crossing has a mark, and a mark is a red cross exactly when a press there would slip.

The proofs say nothing of a call that panics or never ends, and they take the arithmetic in
`rules/point.stet` as given. The rest is **only tested**.

- **It isn't proved that saved work is never lost.** Storing, choosing which survey to show, catching
  up before a move and discarding only a finished survey are tested. Three tabs play at random against
  a plain model, a script presses Back in Chromium, and an earlier release's saves are opened.
- All 999 islands match recorded checksums, natively and as JavaScript. On each, the shore never
  touches itself, and no player is stranded. The short cuts close four laps in four days, with the
  last longer than the first. Heeding the advice closes all four too, and taking every long way doesn't.
- The way from a press to a move is tested, which covers the swing, the keys and the guards against
  stray presses. So are the Admiralty's verdict and the settings.
- No proof covers what the page shows. Page tests play whole surveys and read back the book and the
  chart. In several sizes of window, they check that the buttons, the current crossing, the misses'
  numbers and the whole final chart are in sight. No two soundings overlap.

Nothing tests the sounds or the speed. Timed by hand on a desktop, the longest wait was 0.3 seconds,
for all four audits of island 952. Only Chromium has been tried, and Stet's pages are experimental.

## The rules

SPEC.md has the rules of a step and a lap. A **move** is a step, a slip, making camp or setting out on
a new day.

### What must always hold

- All that's proved above stays true.
- **The 999 islands never change,** in name, coast, stretch or daylight. Saved surveys, bests and
  links such as `/?island=12` name an island by its number alone.
- **Whatever an earlier release saved still opens.** A tab's old survey is kept from its next move.
- **No move erases a saved survey that had only gone farther along the same way,** except after
  **Survey it again**. The moves of two tabs are never mixed.

### Steps and daylight

A press plants the point at the crossing that it's nearest to. Crossings within a third of a ruler
along the shore count as one, so the circle may meet the shore where there's no mark.

| Where a red cross is | The book says |
|-|-|
| At the flag or through it, no more than half the coast's length on along the shore | That's past the flag. |
| Short of the flag and no more than half the coast on, but beyond the yellow stretch | That skips too much shore. |
| More than half the coast on, so that going back is the shorter way there | That's back the way you came. |

Every step or slip uses the same amount of daylight, and waiting uses none. A lap that the dark cuts
short is walked again if there's a day left. A lap needn't be longer than the one before.

The book's advice is the first of these that's true. A way home is a run of steps on open crossings,
and may close the lap on the last of the light. With the first two, **Make camp** gives up the day.
The chart warns of all but the third.

| When | The book says |
|-|-|
| No way home fits in the light | No way gets you home before dark. |
| Taking every short cut doesn't fit | The short cuts won't get you home, but another way will. |
| The short cuts leave two steps of light, and would still fit after any open crossing | There's light to spare for the long way. |
| Otherwise | It'll be close. Take the short cuts. |

### The controls

- **Walk on** or W takes every only way on until a choice, the flag or sunset. It takes them at once,
  with one sound, at any pace and wherever the point is. The book counts them until the next move or a
  reload. At a choice the button is dimmed, and W does nothing there, outside a lap or in a dialog.
- For 0.4 seconds after a click or tap that makes a move, begins the survey or closes a dialog, no
  other makes a move. One that's ignored doesn't start the wait again. The keys and **Next** never wait.
- For a second and a half after a day ends, no press takes its result away.
- If you tab to a button, Space works that button. During a lap, a click on one doesn't take Space
  away from the point.
- **By hand** is the default on a device that asks for less motion. All tabs share the pace and **Mute**.

### The audit and the verdict

The auditors go over a lap once it has closed, and only the day on which it closed counts.

- A lap's **most** is the greatest length of any way home from the flag within a day's light.
- A press's **cost** is the most that the lap could still have come to just before it, less the most
  just after it. A step or slip that costs anything is a **miss**.
- The **better crossing** at a stop is the open one that keeps the most, with the light then left. Of
  equals, it's the nearest along the shore. The **auditors' route** takes it at every stop.

In the evening, or for a lap that's picked out in the final chart's key, the book gives the most and
numbers the three dearest misses, with the earlier first in a tie. Any others make one line. Steps
count from 1, and slips aren't steps. The chart draws the auditors' route in dashes and dots, fades
the other laps, rings and numbers those misses, and marks the better crossing for each that's a step.
With no miss, the book says "Not a penny missed." and the chart is left alone. A lap that was edited
in storage to leave the open crossings can't be audited, but its most still counts.

The report compares your pay with all four laps by the short cuts, and gives the coast's average
growth if that's one that a coast could have. With fewer than four laps, the verdict is "Out of days".
Otherwise it goes by how far your pay got from the short cuts' pay to the sum of the four mosts, which
the report also gives.

| Share of the way | Verdict |
|-|-|
| 95% or more | Terror of the Treasury |
| 70% or more | Master of the long way |
| 30% or more | A thorough surveyor |
| Less | Honest to a fault |

Audits aren't saved. They're worked out while the dividers are put away, in a worker if one can be
loaded, and no control waits for them. The book says when one isn't ready, and until all four are, the
verdict is "Awaiting the audit".

### Saved surveys and bests

For each island, the browser **keeps** one unfinished survey, which is the one that was last moved in.
Each tab also has its **own** survey of every island where it has moved. A tab is **behind** if the
kept survey begins with all the moves that the tab shows, and has more.

- A tab's own survey outlasts a reload or a link, until you choose **New island** or **Survey it
  again**. Back and Forward show what a reload would.
- A tab that's behind takes up the kept survey, silently, and says "Carrying on where you left off."
  until the next move. It does so on arriving, when another tab saves, and when it's shown again. A
  press that finds it still behind catches it up, and makes no move.
- What a tab catches up with becomes its own only if it had moved there, and then a reload drops that
  note. A tab that has only looked on shows whatever is kept when it's reloaded.
- Where two surveys really differ, each tab shows its own, and the last to move is kept even if the
  other has got farther. Closing the other loses its moves.
- Only finishing a survey or answering **Abandon it** discards the island's kept survey, whichever tab
  played it, and even if this tab has never shown it.
- A tab that's following another's survey stops short of the press that finishes it, since a finished
  survey isn't kept. It can finish the survey from there.
- **Survey it again** always shows the opening page, until another tab moves on that island or this
  one is reloaded. Either takes up any kept survey. Before then, a move of your own replaces it.
- An address that names no island opens the kept survey that was last moved in, or else a random island.
- A kept survey that can't be read is ignored, and costs no best and no other island's survey.
- If the browser won't store a move, what was kept before stays. The book warns of it until a move is
  stored or the page is reloaded.
- The browser keeps your best pay on each island, from finished surveys that earned something. One
  best that can't be read hides them all, and the next finished survey starts them afresh.

### Limits

- A double click whose halves are 0.4 seconds apart is two presses. Of two quicker clicks that were
  both meant, the second is lost.
- A pen plants the point as it lands on the chart, where a finger waits to see if it's scrolling.
- W does nothing with Shift held, or on a layout that has no W. The button still works.
- Two tabs that move within a few milliseconds of each other may go their own ways, and a browser
  that's killed can lose its last minute of saves.
- If the worker neither loads nor fails, no audit is made.

## The code

    stet test           # checks the code and runs its tests
    stet test --scripts # also checks the islands as JavaScript, and Back in Chromium
    stet prove          # proves the claims
    stet release        # writes the site to site/dist

Distances are whole hundredths of a mile. A **place** is a spot on the shore, a **journal** is the
list of a survey's moves, which is what gets saved, and a **voyage** is a survey with its journal.

| In site/src | |
|-|-|
| rules/ | The coast, a lap, a survey, its journal, the bests, the advice, the swing and the audit, with no vars or views |
| rules/promises.stet, rules/proofs/ | What the advice promises, and lemmas. Only the prover reads them |
| island/ | Makes an island, its name and its scenery from a number |
| game.stet | The survey on show |
| controls.stet, guards.stet, focus.stet | The way from a press to a move, the guards against a stray one, and who gets Space |
| swinging.stet, auditors.stet | The swing's clock, and the audits of the survey on show |
| switching.stet, catching_up.stet, going_back.stet | When another survey is shown: at the player's wish, after another tab's move, or on Back |
| saving/ | The bests, a tab's own surveys, the kept ones, and the choice between own and kept |
| chart/ | The SVG chart, the dividers, the auditors' marks and the final overlay |
| book/ | The field book beside the chart |
| testing/ | What the tests share: ways to play, to read the book, the chart and storage, and surveys that are already played |

The page uses Stet's look, data_table, zoomable, dialog, toasts, shortcuts and icons. Only the final
chart is a `Zoomable`, since during a lap the view follows the dividers, and a press has to plant the
point. The note of carrying on isn't a toast, which could cover the chart. The misses aren't a
data_table, since they have no columns.
