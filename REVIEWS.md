# Reviews

## 2027-01-09, of 28c228f

One bug, which is rare. Everything here was seen in the built page, in Chromium.

### Bug: a link with one letter missing can bring a different season, with no notice

- **Input.** In the Year 1587, admit Lambs and expel Mud in week 1. In week 2 admit Seedlings and delay
  Bees, in week 3 delay Bees, and let week 4 pass. That season's link is
  `?year=1587&stamps=jsZhLZLZZ7765`. Leave out the `h`, and open `?year=1587&stamps=jsZLZLZZ7765` in a
  browser with no save.
- **Right answer.** A notice, and nothing changes. README.md says that a link which is "cut short or
  mistyped gives a notice and not some other season", and the ticket that a link brings just the season
  that was copied.
- **What it did.** It opened week 5 of 1587 and saved it, with no notice, and Seedlings were never admitted.
  Likewise `?year=1861&stamps=ZBZZLZB9939` is week 5, and without its last Z it opens as week 4.
- **How often.** In a model of the link, 58 of 663,684 missing letters in drawn seasons got through, or about
  one in 11,000. I opened three of those in the page, and it took each.

### For the owner to decide

1. **Should a yes tear up stamps that were given after the question was asked?** Press "Start over" in week 3
   of 1742, and leave the question up. In a second tab, open a link that wins that year. "Tear them up" in
   the first tab then clears the won season, and it can't be got back. A yes to a link does the same, and so
   does "Start over" in a tab that missed the other's play, which I staged by hiding the browser's storage
   events. Going back a week refuses in this case. README.md describes it, so it looks deliberate.
2. **Should a link that's cut off inside the word "stamps" give a notice?** `?year=1742&stam` opens the year
   with the browser's own stamps and says nothing, and so does a link whose `&` has become `&amp;`. A player
   could take that for the season that was sent. README.md gives a link cut off there as a plain one.
3. **Should a link ask before it replaces weeks that passed unstamped?** Let all seven weeks of 1742 pass,
   and open `?year=1742&stamps=hfGZpgZm1762`. The finished year is replaced with no question, though the
   chooser counts it as begun. No stamp is lost, so it keeps the rule as it's worded.
4. **Should one unknown name in a save cost every year?** A sound Wet Year beside a year "2000" begins a new
   game, as an earlier ticket asked. There's a notice, and the old text is kept, but the page has no way to
   load it again. Only an edited or damaged save does this.

At 390 by 844, a notice covers "Copy with stamps", "Start over" and "How to play" until it goes, and the one
for full storage covers the gate's buttons. Both can be dismissed, so I don't count them as bugs.

### What else I tried, and found sound

- **Against a separate model of the rules:** 300 drawn links, for the save, everyone's place, the score, the
  blame, the order of stamps and the link that's copied again. The dancers' advice in 150 drawn positions.
  The ways to win that the annals give for all thousand years.
- **Links** that are lower-cased, end in a full stop, have another parameter, bad escapes, a week too many or
  7,000 letters. Opening one twice, over other stamps, over a save that can't be read, and with Back and
  Forward. Copying left the save and the screen as they were, and a clipboard that refuses shows the link.
- **Saving** with storage full or blocked, a damaged save with storage full, two tabs, and a frozen tab. With
  all thousand years finished, nothing that I timed took over half a second, and no other year changed.
- **Double clicks** on the gate, the draws, "Redo" and the question's answers, and the keys under each dialog.
- **Layout.** The captions were in view at 390 by 844 and 1366 by 768 for every traveler in 210 positions each,
  among them the annals' fullest gate bars. The chooser's field and draws were in view at eight sizes.
