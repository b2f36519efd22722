# Customs at Winter's End

The shaggy dancers have come to chase Winter out, and you do the paperwork. Pick a traveler, read
their plea and references, stamp them **Admit**, **Expel** or **Delay**, and open the gate. All who
are then in town spend the week together. Each harvest needs one meeting, and may be spoiled by
another. The villagers write to say how you're doing, and an illustrated almanac tells the year that
followed.

There are four named years to play and a thousand numbered ones, of six to eight weeks. You can go back
to any week, or ask the dancers for a hint. The keys are A, E and D to stamp, N for the next traveler and
G for the gate. Your stamps are kept in the browser.

The page is HTML and SVG, written in Stet, whose pages are experimental. It has only been tried in
Chromium. These commands need Node 22.15 or later.

    stet run --watch    # serves the page, and prints its address
    stet prove          # proves the claims
    stet test           # runs the tests
    stet release        # writes the site to site/dist

## The parish annals

After the four come the years 1000 to 1999. All that holds in the four holds in these.

- **A number always means the same year.** It settles who comes, the season's length, the gate's limits
  and the visas. Eight to twelve travelers come, each of whom some harvest needs, and at least seven
  harvests are at stake. The gate allows one to three a week, and may be frozen for one week that's
  neither the first nor the last. A visa runs for one to four weeks. No two years are alike. Each is
  a line of site/src/rules/annals.txt, which must never change.
- **Every harvest can be saved, and a year's grade is true.** A way to win is a choice of crossers for
  each week that gathers every harvest. A *mild* year has 100 to 500, a *brisk* one 20 to 99, and a
  *bitter* one 1 to 19.
- **In the chooser,** type a number, or ask for a grade. That draws a year which you haven't begun, and
  which isn't on the desk. So does the last button in the almanac of a numbered year, or of the fourth.
  The years that you've begun are listed by number, and each keeps its own stamps. On a phone, the number
  field and the draws are in view as it opens.
- **A link** that ends in `?year=1742` puts that year on the desk, with whatever stamps the browser
  already has for it. It's used once, so a reload stays in the year that you turned to afterward. A link
  to a year that doesn't exist gives a notice, and changes nothing.
- **"Copy with stamps"** makes a link that also carries a begun year's stamps, in their order. It has at
  most 250 characters after the question mark, has no spaces, and ends in a digit. It puts that year on
  the desk as it stood, or opens its almanac if the season was over, and from there it's an ordinary game.
  It too is used once. If its year or its stamps can't be read, a notice says so and nothing changes.
- **A link asks before it tears up your own stamps.** If you have stamps in its year, and the link
  doesn't just carry on from where you are, it's followed only after a yes. A no changes nothing.
- **In a save,** a number outside the annals is an unknown name.

## Limits

"Waiting" and "on course" don't promise that a harvest can still be saved. A villager complains only of
what has happened, so a harvest is called lost once it's spoiled, one of its pair has gone, or too few
weeks are left. The dancers do see a dead end before that.

If two tabs change the same year in the same instant, either may win, since a browser has no lock on its
storage. Writing a rescued year over its damaged text counts as a change to it.

Older links, which have no N and no count before their last four digits, open as they always did. They have
only their check digits, which miss about one dropped letter in ten thousand, and such a link then brings
a different season with no notice.

A tab that's still running a version of the page from before each year had its own key doesn't see newer
play. What's played in it counts only in years that the newer page has never saved.

These are meant to stay as they are:

- A link replaces weeks that passed unstamped without asking.
- An unknown name makes a save unreadable. That costs every year in a save that has them under one key, and
  otherwise the year under whose key it is.
- A villager's warning takes the place of that week's thanks.
- A held G goes on opening the gate.
- With forced colors, the register and the almanac's charts lose their marks.
- The dancers may be slower on a phone.

## The rules, and what's proved

The claims hold in every year, for any stamps in any order. Most are in site/src/rules.

- **Every traveler is in the queue, in town or gone.** The type that holds them has just one place
  for each. It's proved that each week begins where the last one left off, that opening the gate
  carries out every stamp, and that nobody enters or leaves town without the stamp for that. Opening
  it never brings back someone who has gone, or puts anyone back in the queue. Someone who is neither
  admitted nor turned away waits until their visa's last week is over and then goes, so the queue is
  empty when a season ends.
- **No more cross in a week than the gate allows.** It's proved that in every week of a season, those
  who come in and those who go out are together within that week's limit, and that nobody is admitted
  outside their visa's dates. It's also proved exactly which stamps are taken: a gate with room
  refuses nobody who may cross, and a full one still takes a Delay, a turning away from the queue, or
  a crosser's own stamp again. A refused stamp changes nothing, and the reason that the rules give
  the desk is true. Giving a stamp or taking it back moves nobody, and changes no other stamp.
- **The desk only offers weeks in which someone can be admitted.** It's proved that these are just the
  weeks in which an empty gate would take them, so never a frozen one, and that their last call is
  the last of those weeks.
- **Outcomes follow from the exact weeks that travelers overlapped.** It's proved that a meeting's
  weeks are just those when both were in town, less any when their chaperone was there too. A harvest
  is good exactly when one meeting was long enough and the other wasn't too long, and nothing else
  about the season affects it. A year is judged on just the harvests whose pair both come that year,
  and the score counts each good one once.
- **Each failed harvest names the meeting that was missed or should have been prevented.** A failure
  can't be built without one. It's proved that it names each meeting that's to blame once, with its
  weeks, and no other, and never asks you to have prevented one that didn't happen. Each point that
  the score falls short is such a failure. Any weeks that the page puts into words are in order.
- **A harvest that's called lost stays lost.** That's proved, and so is that a villager's news is a
  complaint in just the week that their harvest is first called lost, and that they have none after
  it. How early that is, and that the letter is delivered, are only tested.
- **Whoever a stamp sends off says goodbye.** It's proved that someone who is stamped answers with their
  parting words just when they'll be gone once the gate opens. That includes anyone in the queue who's
  delayed in their visa's last week. Any other Delay gets its usual answer.
- **No stamps are torn up without asking.** It's proved that turning to another year changes no year's
  stamps, and that no move drops a past week's stamps. The page starts over, or goes back past later
  stamps, only after a yes to a question. Without a yes, a link leaves each stamp that its year already
  had, in the same week.
- **A yes tears up only the stamps that you were asked about.** It's proved that the rules carry out a yes
  just when its year is still the season that was asked about, down to the order of its stamps, and
  otherwise change nothing. The rest is tested, for starting over, going back and links: that this is the
  season which the tab had when it asked, that play in a different year doesn't stop a yes, and that a
  refused one gives a notice and the tab catches up.
- **Nothing that you do in one year changes another year's stamps.** It's proved that only `save.change`
  writes the save, and that each change it can be handed leaves every year but one as it was. Each year
  is saved under a key of its own, so this holds for tabs that act in the same instant too. That's tested,
  for each button and link that writes the save.
- **A move changes only the season that you were looking at.** That's proved of giving a stamp, taking one
  back, opening the gate and going back with no question. In a tab that has missed what another one played, these change
  nothing, and it's tested that the tab then catches up.
- **A damaged save loses only what it must.** A save holds only stamps, which are played again through
  the rules, so no season that's loaded can break one. It's proved that a rescue keeps each year's
  weeks as they were written, up to the first whose stamps break a rule, and reopens that week with no
  stamps. For a save that has every year under one key, it's also proved that the same year stays on the
  desk, and that a year is listed as cut short just when it has lost a stamp. Reading the text, and the
  notice, are only tested. If a key's text can't be read, no year is rescued from it.
- **A numbered year keeps within the annals' bounds.** Each year is checked as the page is built, for too
  few travelers or harvests, a traveler whom no harvest needs, and a season, a limit or a visa that's out
  of bounds. It's proved that no year can skip that check. That the check itself is right is only tested.
- **A draw never lands on a year that you've begun.** It's proved that the years it picks from are just
  the numbered ones of that grade which have no past week or stamp, and aren't on the desk. It's also
  proved that the chooser's list has just the numbered years that you've begun. The pick itself, and
  the list's order, are only tested.
- **A link brings just the season that was copied.** For a link that arrives whole, it's proved that its
  letters are read back as the same week, with everyone in the same place and each week's stamps in their
  order. It's also proved that the rules put that season on the desk unaltered, unless it would replace
  stamps of yours and you haven't said yes. Putting the year and the letters into the address, taking them
  out again and opening the almanac are only tested. All of this holds for older links too.
- **A link that has lost a character of its stamps is refused.** For links that are copied now, that's
  proved for every season, whichever character it is. The notice, and other slips, are only tested.
- **A link with stamps can be pasted into a message.** It's proved that the part after the question mark has
  at most 250 characters and no space, and ends in a digit.
- **Copying a link changes nothing.** It's proved that neither button writes the save. That the screen
  stays as it was is only tested.

### Where the proofs stop

- They take the tables as given: who comes each year, the visas, the limits, the ways to win, and each
  harvest's pairs, weeks and chaperone (Snow shields Seedlings from Frost, and North Wind dries Mud and
  Rain).
- They end at the values that the rules return. That the buttons call the right rule, and that the page
  draws its answer, is tested. So is all reading and writing of the browser's storage, in save.stet and
  ledger.stet.
- They're about calls that return, and none says that the page can't panic. The claims that it asks
  first, and those about what writes the save, rely on Stet's experimental model of a page.

## What's only tested

Several tests compare with a plain version of the game, in rules/plain.tests. It has its own copy of
the harvests' terms, and works from each traveler's stay. Below, the *tried years* are the old four and
1535, 1650 and 1742, which are unlike them.

- **The tables.** The tests have a second copy of the old four's visas, limits and harvests, and win
  each of them.
- **That every numbered year can be won, and its grade is true.** This isn't sampled. For all thousand,
  a test counts the ways to win by playing through the game's rules, and another wins by following the
  dancers. The counts in the annals came from a separate search, in rules/drafting.tests. The bounds, the
  variety and that no two are alike are checked on all thousand too, and a checksum pins the file.
- **Typed numbers and links** are sampled, with a browser that copies and one that won't. So is that a
  link which carries on from your own stamps doesn't ask. On two seasons' stamps, every cut, missing character,
  swap of neighbors and change of one character to another that links use is refused. A third season's
  are refused in every year but their own. Each is tried as it's copied now, and as an older link.
- **Speed** is measured by hand, in Chromium. With all thousand years begun, stamping took under 0.1 s,
  opening one 0.2 s, and loading the page 0.5 s. The dancers took 0.3 s in the year that's most work.
- **The almanac.** Drawn seasons are read back until every harvest of each tried year has been seen
  gathered, missed and, where it can be, spoiled. Each time the score, pair, blame and weeks are
  checked, in the words and in the chart. Its stories and pictures are only sampled. The order of a
  week's stamps is checked on drawn runs of stamping.
- **The desk.** The register, everyone's place and the complaints are read back for drawn seasons in the
  tried years. The other letters, the pleas and the list of harvests are only sampled. In a window of 1366
  by 768, the stamps and their captions are measured to be in view for each traveler in each week of
  those years. At 390 by 844 the captions are measured in 1742 alone, and the chooser's field and draws
  with no year begun and with twenty. The travelers' tabs are measured to be all one size, for each size
  of cast.
- **No two names in the street touch.** The names are measured in Chromium, made a fifth wider for other
  devices' type, and laid out for every crowd in town and every queue. Two crowds are measured as they're
  drawn. That's once everyone stands still, since people pass each other as they cross.
- **The dancers' advice.** A plain search lists every way to win each tried year. The dancers' search
  agrees with it on every choice of crossers, at every point along those ways. "It went wrong in week N"
  is compared with it on drawn seasons, and so is doing just what they say in that week. On drawn
  half-stamped weeks, obeying their words has to win, with as few changes and then as few crossers as
  any of those ways. The search isn't proved, but three things that it relies on are: a lost harvest
  stays lost, some harvest needs each traveler in the queue, and the same play gathers the same harvests
  in any two seasons that it treats as one.
- **Whenever your play isn't saved, the page says so.** The words are in the gate's bar and at the top of the
  almanac, and go once it's saved. They're checked after each step of drawn play, while storage fills and
  empties. In 1742 they're measured to cover no button or caption, at 390 by 844 and at 1366 by 768.
- **Saving.** Drawn saves, with stamps that are refused for each reason, are opened in the page. The
  notice, each year's stamps and the copy of the old text are read back. Those saves have every year under
  one key. Damage under a year's own key, full storage, a second tab and text that isn't a save are only
  sampled. The tests stage two tabs' writes in one instant, and real tabs were raced by hand, in Chromium.
  The buttons and keys are pressed in the Wet Year, and the annals' own in 1742, with four other years
  won, and their stamps are read back after each press.

## Where the brief was silent

- Winter's followers begin in town. Spring's begin in the queue, with a visa for certain weeks, and
  give up and go when it runs out. Anyone who isn't stamped is delayed.
- Leaving the queue without coming in isn't a crossing.
- A stamp that replaces another counts as given last.
- The dancers advise a winning week that changes the fewest of your Admits and Expels, and among those
  one with the fewest crossers. A Delay counts as no stamp. They name only those whose stamp you still
  have to give or change, and if you've stamped a crosser and nothing is left to do, they say so.
- Each year that's played is saved under its own key, such as "career/1742", and the year on the desk under
  "career/desk". A save that has every year under "career" still loads, and counts for any year with no key
  of its own. It's written only to mend it.
- Play that couldn't be saved is tried again with each move. It gives way, with a notice, if another tab
  saves play in the same year meanwhile. A turn to another year counts as play that has to be saved.
- A notice names each year of a save that was cut short, and the week where it reopens. If the refused
  stamps come after a year's last week, it says that they alone are lost. Text that isn't in a save's
  form, such as one with an unknown name, gives a notice and loses all that was under its key, though a
  tab that already has a game open keeps that one. A notice stays until it's dismissed, and a reload
  brings it back only until your next move is saved.
- Before a damaged save is written over, its text is copied to the key "career.unread", or
  "career.unread.2" and so on for later ones. If there's no room for the copy, nothing is saved.
- A year is begun once it has a past week or a stamp, so one that you only look at, or start over, can be
  drawn again.
- A year's number is exactly four digits, so "01742" and "+1742" are refused. The old four have no links.
- A link with stamps looks like `?year=1742&stamps=hfGZpgZmN0081762`. Each stamp is a letter, and a Z opens
  the gate. Then come an N, three digits that count the letters, and four check digits, so that a link which
  is cut short or mistyped gives a notice and not some other season. The letters are in
  site/src/rules/transcript.stet, and must never change.
- A link that ends partway through the word "stamps", even at its first letter, or has `&amp;` before that
  word, gives the same notice. One that's cut off before the word is a plain link to its year, and other
  extras in the address are ignored.
- A link carries on from your season if it has your past weeks exactly, and your stamps on the desk begin
  that week's. After a no, a yes that's refused, or a reload while the question is up, the link has to be
  opened again.
- A yes to going back follows the same rule as one to starting over, and puts its year back on the desk.
- A link doesn't carry whose papers were open.
- No numbered year has a visa that begins while the gate is frozen.
- In a year without Sunshine, the desk opens on the first of Spring's followers who does come. In one
  without Snow or North Wind, the list of harvests, the reasons in letters and the almanac name no
  chaperone. The pleas and references are the same in every year.
- If an edited save has two copies of a year, only the first counts.
- Those in town stand in two rows if there are more than seven, or if their names wouldn't fit in one.
- Everyone crosses at once, so two who pass in the gateway don't meet.
- Only the season's weeks count. Those who are left in town get a line in the almanac, but change no
  harvest afterward.

## The code

In site/src, rules/ has the rules, game.stet the state, save.stet and ledger.stet the saving, chooser.stet
and link.stet the ways to a year, desk/ and almanac/ the two screens, art/ the drawings and words/ the
writing.

The page uses Stet's look, data_table, tabs, dialog, toasts, tooltips, shortcuts and icons. It leaves out
storage's slot, whose one key two tabs would race for, and its records, which load only after the first
screen is drawn. It leaves out extra/undo, since a season already holds its past weeks and they have to
outlast a reload. Letters aren't toasts, since they should stay to be read again, and nor are the words
about unsaved play, which mustn't be dismissed. The register is a chart, so it isn't a data_table, and nor
are the chooser's years, which are buttons. A year's number goes in a plain field and not a combobox,
since a thousand numbers are nothing to browse.
