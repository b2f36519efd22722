# Customs at Winter's End

The shaggy dancers have come to chase Winter out, and you do the paperwork. Pick a traveler, read
their plea and references, stamp them **Admit**, **Expel** or **Delay**, and open the gate. All who
are then in town spend the week together. Each harvest needs one meeting, and may be spoiled by
another. The villagers write to say how you're doing, and an illustrated almanac tells the year that
followed.

There are four years to play, of six to eight weeks. You can go back to any week, or ask the dancers
for a hint. The keys are A, E and D to stamp, N for the next traveler and G for the gate. Your stamps
are kept in the browser.

The page is HTML and SVG, written in Stet, whose pages are experimental. It has only been tried in
Chromium. These commands need Node 22.15 or later.

    stet run --watch    # serves the page, and prints its address
    stet prove          # proves the claims
    stet test           # runs the tests
    stet release        # writes the site to site/dist

## The rules, and what's proved

The claims are in site/src/rules, and hold for any stamps in any order.

- **Every traveler is in the queue, in town or gone.** The type that holds them has just one place
  for each. It's proved that each week begins where the last one left off, that nobody enters or
  leaves town without the stamp for that, and that opening the gate never brings back someone who
  has gone, or puts anyone back in the queue.
- **No more cross in a week than the gate allows.** It's proved that those who come in and those who
  go out are together within the week's limit, and that a gate with room refuses nobody who may
  cross. A refused stamp changes nothing. Nobody is admitted without a visa, though reading a visa's
  dates is only tested.
- **Outcomes follow from the exact weeks that travelers overlapped.** It's proved that a meeting's
  weeks are just those when both were in town, less any when their chaperone was there too (Snow
  shields Seedlings from Frost, and North Wind dries Mud and Rain). A harvest is good exactly when one
  meeting was long enough and the other wasn't too long, and two seasons with the same meetings have
  the same harvests.
- **Each failed harvest names the meeting that was missed or should have been prevented.** A failure
  can't be built without one. It's proved that it names each meeting that's to blame, with its
  weeks, and no other, and never asks you to have prevented one that didn't happen.

## What's only tested

- All that the page shows: the desk, the letters, the charts, the score, and the almanac's words and
  pictures. The tests read back samples of these, and not every line of the story.
- The tables of visas, limits and harvests. Each year can be won, and the tests win all four.
- Which letters are sent, and that a harvest that's called lost stays lost.
- The dancers' advice.
- Saving. A save holds only stamps, which are played again through the rules when it's loaded.

## Where the brief was silent

- Winter's followers begin in town. Spring's begin in the queue, with a visa for certain weeks, and
  give up and go when it runs out. Anyone who isn't stamped is delayed.
- Leaving the queue without coming in isn't a crossing.
- Everyone crosses at once, so two who pass in the gateway don't meet.
- Only the season's weeks count. Those who are left in town get a line in the almanac, but change no
  harvest afterward.

## The code

In site/src, rules/ has the rules, game.stet the state, desk/ and almanac/ the two screens, art/ the
drawings and words/ the writing.

The page uses Stet's look, data_table, tabs, dialog, tooltips, shortcuts and icons. It leaves out
extra/undo, since a season already holds its past weeks and they have to outlast a reload, and
toasts, since letters should stay to be read again. The register is a chart, so it isn't a data_table.
