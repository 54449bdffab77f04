# Reviews

## 2027-01-09, of 437bfb8

One bug was found.

### Bug: the browser's Back button rewinds a survey, and the next move erases the rest

**Input.** Use one tab of Chromium as it comes, on the built site.

1. Open `/?island=3`, begin, and press W. That's 2 steps.
2. Go to `/?island=1`, and then to `/?island=3` again, by the address bar. The survey carries on.
3. Close three laps by the short cuts. The pay is £702.71, and 58 moves are saved.
4. Press Back twice, which leads to `/?island=3`.
5. Take one step, and reload.

**The right answer.** Step 4 shows the evening of day 3, with £702.71. README.md says "A tab keeps
its own moves on each island through a reload or a link to another, until you choose New island or
Survey it again." Neither was chosen, and no second tab was open.

**What it did.** Step 4 shows "Day 1 of 5", "Walked on 2 steps." and 64 miles, with no warning. Step 5
replaces both the tab's own survey and the kept one with 3 moves. The three laps are gone, after the
reload and in a new tab too.

- One Back is enough if step 2 is a visit to `/`, as from a bookmark. That was seen on island 10.
- A survey that has been finished comes back as unfinished in the same way.
- It happens only when Chromium restores the page from its back/forward cache, which it did by
  default. With the page kept out of that cache, step 4 was right.

### For the owner to decide

README.md names the first three. Each of these was seen.

- **An idle tab can erase another's laps.** Leave tab A on island 3's opening page. Close a lap in tab
  B, and close B. A's first move replaces B's survey, with no warning.
- **Abandon it discards laps that the tab never showed.** With 2 steps in A and a closed lap kept from
  B, abandoning in A loses B's lap too. The dialog speaks only of "the laps that you've walked here".
- **One damaged best costs all the others.** With `{"pay":[[5,99999],[1000,1]]}` stored, the next
  finished survey leaves only its own best. The old text stays under a `.unread` key.
- **With storage full, a reload drops the warning** "Your last move won't be kept if this tab closes",
  though the move still isn't kept.
- **W does nothing with Shift held, or on a Russian layout.** Caps Lock and the button are fine.

### What else was tried, with nothing wrong

- Eight whole surveys in Chromium with random choices and reloads, four of them on a phone's screen
  (islands 1, 88, 104, 257, 292, 647, 952 and 999). The outlines, pay, misses and island's sum all
  added up, the advice kept its promises, and no run slipped or stopped short of a choice.
- Every stop that can be reached on every lap of all 999 islands, natively. The point comes to each
  open crossing, and the red crosses are just the slips.
- Odd addresses, full and blocked storage, Back after moves on a different island, and W in a dialog.
- The focus after Walk on, New island and the dialog, and whether the buttons move as the advice
  changes, in seven sizes of window.

No other browser and no real phone was tried, and nobody listened to the sounds.

## 2027-01-09, of 85ed05a

No new bug was found. The program is the same as in the review above, so its Back bug is still open.
This one looked elsewhere, in Chromium on the built site.

### For the owner to decide

Each of these was seen, and neither SPEC.md nor README.md plainly rules it out. The first four make a
move that the player may not have meant, and no move can be taken back.

- **An unhurried double click is two presses.** On island 3 at Steady, three steps into lap 2 by the
  short cuts, click the chart twice, 0.22 s apart. That's a step and then "A slip! That's back the way
  you came." At 0.15 s it's one step. The page's test of a double click has no pause in it.
- **A double click on Carry on plants the point.** At 1280 × 800, choose New island during a lap, and
  double click Carry on. The dialog closes, and the second click takes a step on the chart behind it.
- **On a phone, a double tap on Begin the survey can walk a whole lap.** Walk on appears under the
  finger. On island 10 at 390 × 844 and By hand, two taps on the button's middle, a quarter of a
  second or more apart, went from the opening page to "Home before dark".
- **A pen plants the point as it lands on the chart,** where a finger waits to see if it's scrolling.
- **A worker that neither loads nor fails leaves the audit undone.** With its request never answered,
  a finished chart still said "Awaiting the audit" after 45 seconds. The pay was shown as usual.

### What else was tried, with nothing wrong

- The short cuts, the auditors' route and the scenery of all 999 islands, natively, and the first
  moves on 125 of them in the page. Nothing panicked.
- A worker that's missing, is served as HTML, or comes late, after Survey it again. Each audit was of
  the survey on show.
- The report after 0, 1, 2 and 3 laps, and after a fourth on day 5. The ticket's case 7, and the
  text that Challenge a friend copies.
- Space and Enter held down, presses just after a survey's last step, and a dialog's backdrop.
- Scrolling and pinching on the chart, turning the phone in a lap, and right and middle clicks.
- Settings changed in another tab, and the bests when two islands are finished either side of Back.
- The buttons in ten sizes of window, a zoomed chart that's resized, a large font and forced colors.

Touch and the pen were emulated. No other browser was tried, and nobody listened to the sounds.
