# Paid by the Mile

A game in a web page. You walk a pair of dividers around a ragged island, and the Admiralty pays £1
for every mile that you measure. Each lap halves your ruler, and the same coast comes out longer.

    stet run --watch    # serves it at http://127.0.0.1:8080
    stet test           # checks the code and runs its tests
    stet prove          # proves its claims
    stet release        # writes the site to site/dist

It's written in Stet, whose pages are experimental. It has been tried only in Chromium.

## How to play

One point of the dividers stays planted, while the other swings around and rests at each crossing of
the shore that's open to you. Press Space, the chart or the button to plant it at the crossing that
it's nearest to. The gold coin is the long way, which adds miles. The blue diamond is the short cut,
which saves daylight. A red cross is refused, and pressing there is a slip.

You have five days for four laps, with rulers of 32, 16, 8 and 4 miles. Every step or slip uses the
same amount of daylight, and waiting uses none. A lap that's still open at sunset pays nothing, and
is walked again if there's a day left. The final chart lays all the outlines over the island.

The field book's advice on the light is the first of these that's true. A way home is a run of steps
on open crossings, and may close the lap on the last of the light.

| When | The book says |
|-|-|
| No way home fits in the light | No way gets you home before dark. |
| Taking every short cut doesn't fit | The short cuts won't get you home, but another way will. |
| The short cuts leave two steps of light, and would still fit after any open crossing | There's light to spare for the long way. |
| Otherwise | It'll be close. Take the short cuts. |

With the first two, **Make camp** gives up the day. The chart warns of all but the third.

With the pace set to **By hand**, the point waits until you move it on with → or Next. That's the
default on a device that asks for less motion.

There are 999 islands, and the address names yours, as in `/?island=12`. The browser keeps your
settings and your best pay on each island, and a tab keeps its survey through a reload.

## The rules that it keeps

Distances are whole hundredths of a mile. These are **proved**, in `rules/`:

- A step is accepted exactly when it's one ruler long, lands farther along the shore and short of the
  flag, and passes over no more than the allowed stretch. A refused step leaves the lap as it was.
- A lap closes on the first step that leaves the flag within one ruler, and within the allowed
  stretch of shore.
- A closed lap's length is its whole number of steps times the ruler, plus one closing gap. That's
  also the sum of the sides of its outline.
- Every lap of a survey is of the same coast, and each closed lap halves the ruler.
- Every step or slip uses daylight, and none is made after dark. There are at most five days.
- The pay rises by a lap's length on the step that closes it. No other press changes it, and no move
  takes a lap off the chart.
- A step to an open crossing is accepted.
- For any place and any light, the advice is that it's too late exactly when no way home is left.
- If you take any open crossing when there's light to spare, or the short cut when it'll be close,
  then there's light for that step, and the next advice is one of those two again.

The proofs take the distance between two places from `Coast.span` and the open crossings from
`Reach.open_crossings`, and say nothing about a call that panics.

These are only **tested**:

- The geometry: where a place on the shore is, how far apart two are, and finding the crossings.
  Crossings less than a third of a ruler apart along the shore count as one.
- The allowed stretch is fitted to each lap so that some crossing is always open. That's tried at
  thousands of places on three islands.
- On all 999 islands, taking every short cut closes four laps in four days, with the last longer than
  the first, and taking every long way doesn't close all four. A lap is usually longer than the one
  before it, but that's not a rule: a hasty lap can come out shorter.
- A player who follows the advice closes every lap. That also needs the short cuts to fit at dawn,
  and is played out on all 999 islands.
- Which of the other three kinds of advice is given, and that it's for the survey's own place and
  light. Those are compared with a model that walks every way home.
- The finished chart opens with all of the shore and every outline in view, clear of the key and the
  zoom buttons. The square that every island fits is measured in 77 sizes of window.
- No two soundings overlap.
- The swing, the Admiralty's verdict, and what's saved.
- What the page shows. Page tests play whole surveys, measure the drawn outlines, and compare them
  with the key, the ledger and the pay.

Nothing tests how the sounds sound, or how soon the advice comes. Timed by hand on a desktop, its
largest search takes about 40 ms, at the start of lap 4 on island 952.

## The code

| In site/src | |
|-|-|
| rules/ | The coast, a lap, a survey, the advice and the swing, with no vars or views |
| island/ | Makes an island, its name and its scenery from a number |
| game.stet | The page's state, and what a player can do to it |
| chart/ | The SVG chart, the dividers and the final overlay |
| book/ | The field book beside the chart |

The page uses Stet's look, data_table, zoomable, dialog, toasts, shortcuts and icons. Only the final
chart is a `Zoomable`. During a lap the view has to follow the dividers, and a press on the chart has
to plant the point and not start a drag.
