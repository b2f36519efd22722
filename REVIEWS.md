# Reviews

## 2027-01-09, of 28c228f

One bug, which is rare. Everything here was seen in the built page, in Chromium.

### Bug: a link with one letter missing can bring a different season, with no notice

- **Input.** In the Year 1587, admit Lambs and expel Mud in week 1. In week 2 admit Seedlings and delay
  Bees, in week 3 delay Bees, and let week 4 pass. That season's link is
  `?year=1587&stamps=jsZhLZLZZ7765`. Leave out the `h`, and open `?year=1587&stamps=jsZLZLZZ7765` in a
  browser with no save.
- **Right answer.** A notice, and nothing changes. README.md says that a link which is "cut short or
  mistyped gives a notice and not some other season", and the ticket that a link brings just the season
  that was copied.
- **What it did.** It opened week 5 of 1587 and saved it, with no notice, and Seedlings were never admitted.
  Likewise `?year=1861&stamps=ZBZZLZB9939` is week 5, and without its last Z it opens as week 4.
- **How often.** In a model of the link, 58 of 663,684 missing letters in drawn seasons got through, or about
  one in 11,000. I opened three of those in the page, and it took each.

### For the owner to decide

1. **Should a yes tear up stamps that were given after the question was asked?** Press "Start over" in week 3
   of 1742, and leave the question up. In a second tab, open a link that wins that year. "Tear them up" in
   the first tab then clears the won season, and it can't be got back. A yes to a link does the same, and so
   does "Start over" in a tab that missed the other's play, which I staged by hiding the browser's storage
   events. Going back a week refuses in this case. README.md describes it, so it looks deliberate.
2. **Should a link that's cut off inside the word "stamps" give a notice?** `?year=1742&stam` opens the year
   with the browser's own stamps and says nothing, and so does a link whose `&` has become `&amp;`. A player
   could take that for the season that was sent. README.md gives a link cut off there as a plain one.
3. **Should a link ask before it replaces weeks that passed unstamped?** Let all seven weeks of 1742 pass,
   and open `?year=1742&stamps=hfGZpgZm1762`. The finished year is replaced with no question, though the
   chooser counts it as begun. No stamp is lost, so it keeps the rule as it's worded.
4. **Should one unknown name in a save cost every year?** A sound Wet Year beside a year "2000" begins a new
   game, as an earlier ticket asked. There's a notice, and the old text is kept, but the page has no way to
   load it again. Only an edited or damaged save does this.

At 390 by 844, a notice covers "Copy with stamps", "Start over" and "How to play" until it goes, and the one
for full storage covers the gate's buttons. Both can be dismissed, so I don't count them as bugs.

### What else I tried, and found sound

- **Against a separate model of the rules:** 300 drawn links, for the save, everyone's place, the score, the
  blame, the order of stamps and the link that's copied again. The dancers' advice in 150 drawn positions.
  The ways to win that the annals give for all thousand years.
- **Links** that are lower-cased, end in a full stop, have another parameter, bad escapes, a week too many or
  7,000 letters. Opening one twice, over other stamps, over a save that can't be read, and with Back and
  Forward. Copying left the save and the screen as they were, and a clipboard that refuses shows the link.
- **Saving** with storage full or blocked, a damaged save with storage full, two tabs, and a frozen tab. With
  all thousand years finished, nothing that I timed took over half a second, and no other year changed.
- **Double clicks** on the gate, the draws, "Redo" and the question's answers, and the keys under each dialog.
- **Layout.** The captions were in view at 390 by 844 and 1366 by 768 for every traveler in 210 positions each,
  among them the annals' fullest gate bars. The chooser's field and draws were in view at eight sizes.

## 2027-01-09, of dd016ad

A second look at the same code, in the built page in Chromium. One more bug, which needs two links to be
opened together. The bug and the questions above are still open.

### Bug: of two links that are opened together, one's season is lost, with no notice

- **Input.** Open `?year=1742&stamps=FZGZ0929` and `?year=1066&stamps=FZGZ2623` in two new tabs at once, as
  "Open all" on a folder of bookmarks would. Each delays Sunshine in week 1 and Mud in week 2. I opened the
  tabs through Chromium's debugging protocol, both with no save and with the Wet Year begun.
- **Right answer.** Both years are saved in week 3, as they are when the links are opened one after the other.
  The ticket says that a link's season is saved and listed in the chooser, and README.md that nothing you do
  in one year changes another year's stamps.
- **What it did.** It kept only one of the two seasons. Both tabs showed that year, and neither gave a notice.
  The other link had gone from its tab's address, so a reload can't bring it back, and it has to be found and
  opened again. A plain `?year=1066` as the second link can lose the first one's season too.
- **How often.** In 11 of 12 tries with the tabs opened together, 6 of 12 when they were 25 ms apart, 5 of 12
  at 50 ms, and none of 12 at 100 ms or at 400 ms. The Wet Year always kept its stamp.

### For the owner to decide

1. **Should the page go on saying that it can't save?** With storage full, stamp in week 1 of 1742 and dismiss
   the notice. Three more weeks are then played with no further notice, and a reload is back in week 1. On a
   phone that notice covers the gate's buttons, so a player has to dismiss it. And if room is made and another
   tab saves first, this tab still can't save.
2. **Should a villager whose harvest is gathered always say thanks?** In the Gentle Year, admit Sunshine and
   Mud in week 1, and then do as the dancers say. That gathers 7 of 7 and brings six letters of thanks. Ferryman
   Pike's only letter is the warning of week 1, the very week in which his trout had their meeting.
3. **Should a key that's held down spend more than one week?** Holding G for three seconds went from week 1 to
   week 4. "Back a week" undoes it.
4. **Should the charts show in high contrast?** With forced colors, the almanac's charts of who met when have
   their names and week numbers, but no marks. The sentence above each still gives the weeks.
5. **Is "under a second" for the dancers meant for phones too?** In 1446, expel Frost and Snow, admit Mud, and
   ask. That took 0.3 s here, and 1.4 s with the processor slowed four times. In a model of their search, it's
   the most work of any choice of week 1's crossers in any numbered year.

### What else I tried, and found sound

- **Long play without a reload.** About 860 random steps, shared between two tabs: stamping, taking back, going
  back, starting over, the dancers and changing year. In 429 comparisons, 26 of them almanacs, the page was
  the same as a fresh load of its save. Nothing panicked.
- **A change of order alone,** by stamping again, from another tab or by a link, is saved and shown, and a
  copied link follows it.
- **Storage that's full or blocked.** Drawing a year keeps the unsaved stamps, also in a rescued save, and
  they're saved once there's room. A tab with unsaved stamps didn't write over a year that another had won.
  A rescue's notice outlasts a run of other notices.
- **Keys** with nothing focused, after the focused button is disabled or removed, with Caps Lock, Ctrl or Alt,
  and Enter twice on "Start over". Double clicks and taps on a crosser and on the almanac's last button.
- **Layout** with touch at six sizes from 320 by 568 to 1024 by 768, where the desk is never too wide, and dark mode.
- **The annals' variety,** counted from the file: 1,000 different years, 106 casts, 223 frozen gates, at least
  330 of each grade, and a year that each traveler misses.
