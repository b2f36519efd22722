# Customs at Winter's End

This is a puzzle game for the browser, about having the right people in town at the right time. The shaggy
dancers have come to chase Winter out, and you're the clerk at the gate. Each week you stamp travelers' papers,
to say which of Winter's followers leave and which of Spring's come in. Those who are in town together make or
spoil the year's harvests. The villagers write to say how you're doing, and an illustrated almanac tells the
year that followed. You win by gathering every harvest.

## Run it, and win a year

The page is HTML and SVG, written in Stet, whose pages are experimental. It has only been tried in Chromium.
With Stet and Node 22.15 or later, run this in the project's folder, and open the address that it prints.

    stet run --watch

The page opens on your desk, in week 1 of the Gentle Year. Click a traveler to read their plea and references,
and stamp them **Admit**, **Expel** or **Delay**. These stamps win the year.

| Week | Stamp | Then press |
|-|-|-|
| 1 | Admit Sunshine. | Open the gate |
| 2 | Admit Mud. | Open the gate |
| 3 | Expel Frost and Snow. | Open the gate |
| 4 | Admit Blossom and Seedlings. | Open the gate |
| 5 | Expel Long Evenings, and admit Bees. | Open the gate |
| 6 | Stamp nobody. | Let the week pass |

Now press **Read the almanac**. Its score is "7 of 7 harvests gathered".

You can go back to any week, or ask the dancers for a hint. The keys are A, E and D to stamp, N for the next
traveler and G for the gate, which goes on opening while G is held. There are three more commands.

    stet prove          # proves the claims
    stet test           # runs the tests
    stet release        # writes the site to site/dist

## What is proved, and what is only tested

Each section below gives one subject's rules and limits, and then says how they're checked. A rule that's
called proved holds in every year, for any stamps in any order. Any other is at most tested.

- The proofs take the tables as given: who comes each year, the visas, the gate's limits, the ways to win, and
  what each harvest needs.
- They end at the values that the rules return. That the buttons call the right rule, that the page draws its
  answer, and all reading and writing of the browser's storage are only tested.
- They're about calls that return, and none says that the page can't panic. Those about asking first, and about
  what writes the save, rely on Stet's experimental model of a page.

Several tests compare the game with a plain version of it, in site/src/rules/plain.tests, which has its own copy
of the harvests' terms. The slower tests use seven *tried years*: the four that have names, and 1535, 1650 and
1742, which are unlike them.

## The gate

A year is played as a *season* of six to eight weeks. Winter's followers begin in town. Spring's begin in the
queue, each with a visa for certain weeks. Anyone who isn't stamped is delayed, and a stamp that replaces another
counts as given last. Coming into town or leaving it is a *crossing*, but leaving the queue without coming in
isn't. Each week has a limit on crossings, and the gate is *frozen* if that's zero. Everyone crosses at once, so
two who pass in the gateway don't meet.

These rules are proved.

- **Every traveler is in the queue, in town or gone.** Each week begins where the last one left off. Opening the
  gate carries out every stamp, and nobody enters or leaves town without the stamp for that. Nobody who has gone
  comes back, and nobody returns to the queue. Someone who is neither admitted nor turned away goes once their
  visa's last week is over, so the queue is empty when a season ends.
- **No more cross in a week than the gate allows,** and nobody is admitted outside their visa's dates. A gate
  with room refuses nobody who may cross. A full one still takes a Delay, a turning away from the queue, or a
  crosser's own stamp again. A refused stamp changes nothing, and the reason that's given is true. Giving a stamp
  or taking it back moves nobody, and changes no other stamp.
- **The desk offers just the weeks in which an empty gate would admit someone,** so never a frozen one. Their
  last call is the last of those weeks.
- **Whoever a stamp sends off says goodbye.** A stamp gets parting words just when its traveler will be gone once
  the gate opens, so a Delay gets them only in the queue, in a visa's last week.

## Harvests, letters and the almanac

Each harvest needs two travelers to meet for long enough, and is spoiled if another two meet for too long. A
*chaperone* makes such a meeting harmless: Snow shields Seedlings from Frost, and North Wind dries Mud and Rain.
In a year without the chaperone, the list of harvests, the reasons in letters and the almanac name none. Only the
season's weeks count, so those who are left in town get a line in the almanac, but change no harvest.

A villager complains only of what has happened, so a harvest is called lost once it's spoiled, one of its pair
has gone, or too few weeks are left. "Waiting" and "on course" don't promise that it can still be saved. A
villager's warning takes the place of that week's thanks.

These rules are proved.

- **Outcomes follow from the exact weeks that travelers overlapped.** A meeting's weeks are just those when both
  were in town without their chaperone, and nothing but its two meetings affects a harvest. A year is judged on
  just the harvests whose pair both come, and the score counts each good one once.
- **Each failed harvest names the meeting that was missed or should have been prevented.** It names each meeting
  that's to blame once, with its weeks in order, and no other. It never asks you to have prevented one that
  didn't happen. Each point that the score falls short is such a failure.
- **A harvest that's called lost stays lost.** Its villager's news is a complaint in just the week that it's
  first called lost, and they have none after that.

How early a harvest is called lost, and that the letter is delivered, are only tested. So is the almanac. Random
seasons are read back until every harvest of each tried year has been seen gathered, missed and, where it can be,
spoiled. The score, pair, blame and weeks are checked in the words and in the chart, and the order of a week's
stamps on random runs of stamping. The stories, the pictures and the other letters are only sampled.

## The dancers' hints

The dancers see a dead end before any harvest is called lost, and name the week that went wrong. Otherwise they
advise a winning week that changes the fewest of your Admits and Expels, and among those one with the fewest
crossers. A Delay counts as no stamp. They name only those whose stamp you still have to give or change, and if
you've stamped a crosser and nothing is left to do, they say so.

Their search is only tested, against a plain one that lists every way to win each tried year. The two are
compared on every choice of crossers along those ways, and on random seasons and half-stamped weeks, where obeying
the dancers has to win. Three things that the search relies on are proved: a lost harvest stays lost, some harvest
needs each traveler in the queue, and the same play gathers the same harvests in any two seasons that it treats
as one.

## The years

Four years have names, and the code calls them the *old four*. After them come the *annals*, which are the
thousand years numbered 1000 to 1999. Each year keeps its own stamps, and is *begun* once it has a past week or a
stamp. One that you only look at, or start over, isn't begun.

- **A number always means the same year.** Each is a line of site/src/rules/annals.txt, which must never change,
  and no two are alike. A number is exactly four digits, so "01742" and "+1742" are refused.
- **A numbered year keeps within bounds.** Eight to twelve travelers come, each of whom some harvest needs, and
  at least seven harvests are at stake. The gate allows one to three a week, and may be frozen for one week that's
  neither the first nor the last. A visa runs for one to four weeks, and never begins while the gate is frozen.
- **Every year can be won, and its grade is true.** A way to win is a choice of crossers for each week that
  gathers every harvest. A *mild* year has 100 to 500, a *brisk* one 20 to 99, and a *bitter* one 1 to 19.
- **The button that names the year opens the chooser.** It lists the numbered years that you've begun, in order.
  Type a number there, or ask for a grade, which draws a numbered year that isn't begun or on the desk. So does
  the last button in the almanac of a numbered year, or of the fourth named one.

It's proved that a draw picks from just those years, that the chooser lists just the begun ones, and that no
numbered year can skip the check of its bounds as the page is built.

The rest is only tested, including that check, the pick itself and the list's order. For all thousand years, one
test counts the ways to win through the game's rules, and another wins by following the dancers. The annals' own
counts came from a separate search, in site/src/rules/drafting.tests. The bounds and the variety are checked on
all thousand too, and a checksum pins the file. The tests have a second copy of the old four's visas, limits and
harvests, and win each of them. Typed numbers are only sampled.

## Links

Only numbered years have links. A link is used once, so a reload stays in the year that you turned to afterward.

- **"Copy link"** makes one that ends in `?year=1742`. It puts that year on the desk, with whatever stamps the
  browser already has for it.
- **"Copy with stamps"** makes one that also carries a begun year's stamps, such as
  `?year=1742&stamps=hfGZpgZmN0081762`. It puts the year on the desk as it stood, or opens its almanac if the
  season was over, and from there it's an ordinary game. It doesn't carry whose papers were open.
- **Each stamp is a letter,** and a Z opens the gate. Then come an N, three digits that count the letters, and
  four check digits. The letters are in site/src/rules/transcript.stet, and must never change.
- **A link whose year or stamps can't be read gives a notice, and changes nothing.** So does one that ends
  partway through the word "stamps", even at its first letter, or has `&amp;` before it. One that's cut off before
  that word is a plain link to its year, and other extras in the address are ignored.
- **Older links have no N and no count,** and open too. Their check digits miss about one dropped letter in ten
  thousand, and such a link then brings a different season with no notice.

It's proved that the stamps of a whole link, in either form, are read back as the season that was copied, in
their order. The rules then put that season on the desk unaltered, unless it needs a yes (see the next section).
It's also proved that the newer form is refused if any one character of its stamps is missing, and that the part
after the question mark has at most 250 characters, has no space and ends in a digit. Neither button writes the
save, which is proved too.

Reading the address, the notices, opening the almanac and that copying leaves the screen as it was are only
tested, with a browser that copies and one that won't. So are other slips, in both forms. On two seasons' stamps,
every cut, missing character, swap of neighbors and change of one character to another that links use is
refused. A third season's are refused in every year but their own.

## Tearing up stamps

The page asks before it starts a year over, goes back past later stamps, or follows a link that would replace
stamps of yours. A link doesn't ask if it carries on from your season, which means that it has your past weeks
exactly, and your stamps on the desk begin that week's. Nor does it ask if you have no stamp in that
year, so it replaces weeks that passed unstamped.

A no changes nothing. A yes puts its year on the desk, whatever has been played in other years. But if another tab
has changed that year, the yes is refused with a notice, and this tab catches up. After a no, a refused yes, or a
reload while the question is up, a link has to be opened again.

These rules are proved.

- **No stamps are torn up without a yes.** Turning to another year changes no year's stamps, no move drops a past
  week's, and without a yes a link leaves each stamp that its year had, in the same week.
- **A yes tears up only the season that was asked about.** It's carried out just when its year is still that
  season, down to the order of its stamps, and otherwise changes nothing.
- **Starting over leaves its year on the desk with no past week and no stamp,** whenever it's carried out.

It's only tested that a question is about the season which the tab had when it asked, that a refused yes gives a
notice, and that a link which carries on doesn't ask.

## Saving

Your stamps are kept in the browser. Each year that's played has its own key, such as "career/1742", and the year
on the desk is under "career/desk". An older save has every year under the one key "career". That counts for any
year with no key of its own, and is written only to mend it. If it has two copies of a year, the first counts.

### When storage is full

Whenever your play isn't saved, the gate's bar and the top of the almanac say so, until it is. A turn to another
year counts as play, and each move tries the save again. This is only tested, after each step of random play
while storage fills and empties.

### When a save is damaged

- A save holds only stamps, which are played again through the rules. A year with a refused stamp is rescued up
  to that week, and a notice names the year and the week where it reopens. If the refused stamps come after its
  last week, the notice says that they alone are lost.
- Text that isn't in a save's form gives a notice, and costs all that's under its key, which in an older save is
  every year. An unknown name, or a number outside the annals, is enough. A tab that already has a game open
  keeps that one.
- A notice stays until it's dismissed, and a reload brings it back only until your next move is saved.
- Before damaged text is written over, it's copied to the key "career.unread", or "career.unread.2" and so on for
  later ones. If there's no room for the copy, nothing is saved.

It's proved that no season that's loaded breaks a rule. A rescue is proved to keep each year's weeks as they were
written, up to the first whose stamps break one, and to reopen that week with no stamps. For an older save, it's
also proved that the same year stays on the desk, and that a year is listed as cut short just when it lost a stamp.

The rest is only tested. Random saves with stamps that are refused for each reason are opened in the page, both
under one key and with each year under its own. The notice, each year's stamps and the copies of the damaged texts
are read back. Text that isn't a save is only sampled.

### When two tabs are open

- Nothing that you do in one year changes another year's stamps, even if two tabs act in the same instant.
- A move changes only the season that you were looking at. In a tab that has missed what another one played, it
  changes nothing, and the tab catches up.
- Play that couldn't be saved gives way, with a notice, if another tab saves play in the same year.
- If two tabs change the same year in the same instant, either may win, since a browser has no lock on its
  storage. Writing a rescued year over its damaged text counts as a change to it.
- A tab that's running a version of the page from before each year had its own key doesn't see newer play. What's
  played in it counts only in years that have no key of their own.

It's proved that only `save.change` writes the save, and that each change it can be handed leaves every year but
one as it was. It's also proved that giving a stamp, taking one back, opening the gate and going back with no
question change only the season that was shown.

The rest is only tested. For each button and link that writes the save, the tests stage two tabs' writes in one
instant, and real tabs were raced by hand in Chromium. The buttons and keys are also pressed in the Wet Year and
in 1742, and four other years' stamps are read back after each press.

## The screen

None of this is proved. The register, which is the chart of who was in town, is read back for random seasons in
the tried years, and so are everyone's place and the complaints. The pleas and the list of harvests are only
sampled. Below, a laptop's window is 1366 by 768, and a phone's is 390 by 844.

- The pleas and references are the same in every year. In a year without Sunshine, the desk opens on the first
  of Spring's followers who does come.
- The stamps and their captions are in view. That's measured for each traveler in each week, in the tried years
  on a laptop and in 1742 on a phone. In 1742, the words about unsaved play are measured to cover no button or
  caption on either.
- On a phone, the chooser opens with its number field and draws in view. That's measured with no year begun, and
  with twenty.
- The travelers' tabs are all one size, which is measured for each size of cast.
- No two names in the street touch once everyone stands still. Those in town stand in two rows if there are more
  than seven, or if their names wouldn't fit in one. The names are measured in Chromium, made a fifth wider for
  other devices' type, and laid out for every crowd and every queue. Two crowds are measured as they're drawn.
- With forced colors, the register and the almanac's charts lose their marks.
- Speed is measured by hand, in Chromium. With all thousand years begun, stamping took under 0.1 s, opening one
  0.2 s, and loading the page 0.5 s. The dancers took 0.3 s in the year that's most work, and may be slower on a
  phone.

## The code

In site/src, rules/ has the rules and most of the claims, and game.stet has the page's state. The saving is in
save.stet and ledger.stet, and `Career`, in rules/career.stet, says which copy of a year counts. The ways to a year
are in chooser.stet and link.stet, the two screens in desk/ and almanac/, the drawings in art/ and the writing in
words/. Tests are beside what they test, except that those of two tabs are in two_tabs.tests. Their shared helpers
are in clerk.tests and rules/playing.tests.

The page uses Stet's look, data_table, tabs, dialog, toasts, tooltips, shortcuts and icons. It leaves out
storage's slot, whose one key two tabs would race for, and its records, which load only after the first
screen is drawn. It leaves out extra/undo, since a season already holds its past weeks and they have to
outlast a reload. Letters aren't toasts, since they should stay to be read again, and nor are the words
about unsaved play, which mustn't be dismissed. The register is a chart, so it isn't a data_table, and nor
are the chooser's years, which are buttons. A year's number goes in a plain field and not a combobox,
since a thousand numbers are nothing to browse.
