# Community Workday Book

A secretary's book of *faenas*, the days of shared work that communal landholders owe on roads, ditches and firebreaks. It keeps each household's standing through the years, proposes the next crew, and prints an account to read aloud at the assembly. It's in English and Spanish, and has no server: the book stays in the browser.

It's written in Stet, whose pages are experimental. It has been tried only in Chromium.

## Using it

The first visit shows a made-up village. **Start your own book** asks for the assembly's rules and a list of names.

- **Households** shows who is behind or ahead. A household's own page has the dates behind each year, and takes its payments and forgiven days, offices, other exemptions and time away. Its form names whom it usually sends.
- **Next crew** proposes whom to call, with the dates for which they're already called, and says why others aren't available. Calling the crew gives a notice to send round.
- **Workdays** has each roll: who came, sent a substitute, missed or was excused.
- **Account** is the page to print. Mark a figure as disputed, and its dates are added at the end.
- **Rules** has what the assembly has agreed: the days owed each year, the age of exemption, the fine for missing, the rest between calls, and the price of a day.
- **The book** downloads a copy, or opens one. Clearing the browser's data erases the book, so keep copies. A saved book that can't be read is set aside, and can be downloaded, put right and opened as a copy.

To run it, with Node 22.15 or later:

    stet run --watch    # serves it at http://127.0.0.1:8080
    stet test           # some of the tests need Chromium
    stet prove
    stet release        # writes the site to site/dist

Put site/dist at the top of a site, on a host that answers unknown paths with index.html. After one visit, the page opens without a network.

## The rules that it keeps

| Rule | Proved | Only tested |
|-|-|-|
| A substitute's day is credited to exactly one household. | No roll credits two households with one person's work, whether they came, were sent as a holder or were sent by name. That holds after every change, including a correction to the register, and in every book that's read. A household's days given are exactly the rolls on which it came or sent someone. | Which spellings are one name. Case, accents, spacing and invisible characters are ignored, but a nickname counts as another person. |
| No obligation builds up during an exemption. | Nothing falls due and no fine is charged on a day of exemption, so a household falls no further behind during one. Adopting or withdrawing rules never takes back a member's exemption for a day up to today. It's never refused over age. It gives just the exemptions for age that are described below, and changes nothing else in the register. | Which reason is shown for an exemption, that the page names those who'll get one, and that Undo and Redo change the rules only on the day that they were recorded. |
| A new rule never changes earlier years. | Adopting or withdrawing rules leaves every household's standing the same on every date of an earlier year. Both are refused while a marked roll or a settlement is dated after today, so whatever the clock says, neither changes the rules of a year before that of the latest one. No other change to a book touches its rules. The page does both by a date that it has just read from the clock, and not by the one on screen. | That the date is the one in the device's time zone, that Undo and Redo stop at midnight on December 31, and that the page shows the warning about a wrong clock and names the roll or settlement. |
| Among the households available, those furthest behind are proposed first. | The crew has only available households, each once, furthest behind first, with ties broken as below. It's as large as was asked if there are enough, and nobody who's available and further behind is left out, whatever calls are waiting. The dates of each one's waiting calls are all found. | The reason that's given for someone who isn't available, and the first guess at a job's date and size. |
| The figures follow the assembly's rules. | Each year's figures are the sums of its dated entries, under that year's rules, and each entry says what happened on its date. A year's summary has one line with those figures for each household that was a member, was marked on a roll or settled, and the village's days given add up those lines. A household that is a member all year, with no exemption, is asked for exactly the quota, besides fines. The days that are counted as fines are just those for missing a workday. The entries that are picked for a dispute over days owed, given or settled add up to that figure, and the days that a holder stood in for others are all found. | Which months the days fall in, the running standing on a household's page, and the wording of the account. |
| Every standing is what was carried in, plus days owed, less days given, paid and forgiven. | That holds on every date, and for the standings that a crew is chosen by. Each settlement counts once and in full from its date, whatever is corrected later. Only rolls count as days given or as having worked, and only rolls and calls earn rest. | That Households, the bands and the dates show those figures. |
| Recording a settlement never leaves a household ahead on its date, or changes an earlier date or another household. | It takes its days off that household's standing from its date on, and changes no other standing. It leaves them ahead neither on that date nor on that of a later settlement. It's refused only if it would break a rule for settlements below, if its household has gone, or if its price isn't that year's. Removing takes away just one settlement. A household that has one can't be removed. Of the settlements that are looked at, just those that leave the household ahead are found to be too large. | The number of days that a refusal offers, that the form's pesos are those recorded, and that the page and the account look at all of theirs and point them out. |
| A year's pesos are exactly those of its payments, and no change of rules alters them. | A payment is recorded at the price of its date's year. A year's pesos, days paid and days forgiven are the sums of its settlements up to the last day counted, for each household and for the village, members or not. Nothing but recording or removing a settlement changes any. | The account's sentences about them. |
| The village's days still owed are exactly those of its members. | In every year, the days still owed and both counts of households cover just those who are members on the last day counted. A line is marked as having left only if its last day is before that. | The account's sentence about those who left owing. |
| Naming, changing or clearing a usual substitute changes no mark and no standing. | No change to the register touches a roll. A correction to nothing but the usual substitute leaves every household's standing the same on every date, and changes nobody's availability. A usual substitute is another holder of the register, or has a name that isn't the household's own holder's. | That the form records the person who was typed, and changes nothing else, that the proposed crew is the same, and what the page, the roll and Substitute show. |
| "The rest of the crew came" never changes a mark that's already there, or marks a household that wasn't called. | That holds for every roll. Each mark that it adds says that the household sent its usual substitute, or came if it has none. It marks everyone who's awaited, unless that person ends up counted for another household. | Which household gets the day when two would count one person, that the page names those whose usual substitute was already counted, and that one Undo takes it all back. |
| A change touches only what it's about. | Marking or unmarking changes one line of one roll. A workday moves with its call and its roll, and adding, moving or deleting one leaves the others alone. Editing a household, a period or a dispute leaves everything else as it was, including a dispute of another year. Removing a household changes another only by turning its usual substitute from that holder into their name. Each of these is refused only if it would break a rule on this page, or if what it's about has gone. A correction to a household, a period or a job is also refused if that has changed since its form was opened. A change that's refused changes nothing. | That each button and form asks for the right change, and that two tabs keep each other's changes. |

Undo and opening a copy replace the whole book, rules included, so the proofs about changes don't cover them. On the day that a rule is recorded, Undo can take it back, along with any exemption that it gave.

**A saved book or a copy is checked each time that it's read.** It's refused if it counts a person twice on a roll, has a blank name or two holders of one name, calls or marks a household that it doesn't have, has such a holder as a substitute or a usual one, has a household whose usual substitute is its own holder, repeats a dispute, has a settlement of no days or a forgiveness with no reason, or has a workday, a settlement or rules from before its first year. That check is proved to let through no such book, and to pass every book that the page can now make. Writing and parsing the JSON, and mending an earlier version's book, are only tested.

The proofs are in site/src/book/, and cover calls that return. The one about the clock is in app.stet, and assumes that Stet's page runtime keeps to its model. Everything that's drawn, saved, undone or translated is only tested. Those tests read back figures that were worked out by hand. One model compares the standings, and which settlements are refused, with a tally that's kept day by day, and another knows people by number and tries their names in many spellings, as holders, substitutes and usual substitutes. Opening without a network, and printing on several sheets, were tried by hand. No native speaker has checked the Spanish.

These are the smaller rules.

- A year's days fall due on the first of the month, spread evenly from January. What counts is whether the household is a member, and isn't exempt, on that day.
- Rules for the year under way reach back to January. An earlier year's rules are fixed, but its rolls and the register can be corrected, since that's how a dispute is settled.
- Someone who's away goes on owing. Only office, age and illness stop their days.
- Days behind and days ahead both carry over in full. Work that's done during an exemption still counts.
- A holder who has left keeps their debt on their page. They keep their line, with their last day, in the year that they left and in any year whose rolls mark them or in which they settled, and that year's account names them apart from the total if they still owe days. A holder is still a member on their last day. So if an heir takes on the debt, enter the heir from the day after, with those days as days from an older book, and record any payment on the heir's page.
- Age excuses a holder from their birthday. A birthday on February 29 falls on March 1 in other years. The account gives the date in the year of that birthday, once it has come.
- This year's age can be raised or dropped, by recording rules or withdrawing them. Whoever would lose a day on which age excused them as a member is named first, even if they've since left or also held an office. Each gets an ordinary exemption for age, from the first such day of this year through today, and from tomorrow the new age decides. If the old age was a slip, remove the exemptions on the households' pages. One Undo takes back the rules and these exemptions together.
- A household is available unless it's exempt, away, not a member, or passed over by the secretary, or it has worked or is called within the days of rest. Standing in for another household earns no rest.
- A crew is chosen by the standings on the day of the job. A tie goes to whoever has fewer calls waiting, then to whoever has gone longest without working, and then by the order of the register. A call is waiting if its workday is today or later, before or after the job, and the household has no mark on it. A call changes no standing.
- There's one workday to a date, and a household earns at most one day at it. A roll can't be taken before its day, and someone who's left unmarked is neither credited nor fined.
- While a marked roll or a settlement is dated after today, every screen warns that the device's date may be wrong, and no rules can be recorded or withdrawn. The warning and the refusal name the latest such roll, or else the latest such settlement. That roll shows its marks, which can't be changed, but it can be moved to a past date or deleted. That settlement is listed on its household's page, and can be removed. A call with no marks sets off none of this.
- A figure has one dispute at a time in each year, so a second takes the place of the first.
- No two holders have the same name. A household that's on any roll, or has a settlement, can be given a last day, but can't be removed.
- A corrected name is refused if it shows that one person worked for two households, and the page names the roll to put right first.
- Undo goes back 50 changes. It's forgotten at a reload, at the new year, when another tab changes the book, and at the end of a day on which the rules were changed.

These are the rules for settlements, which are days that are paid for or forgiven.

- The price of a day is whole pesos from 1 to 100,000, or none. A book from an earlier version has none.
- A settlement has a date and one or more whole days. The date can't be after today, before the book's first year or before the household joined. A date in an earlier year corrects that year. Holders who are away, exempt or have left may settle.
- A payment costs the price of its date's year, however old the debt, and is refused if that year has none. It may have a note. Its pesos are those that the form showed, and never change afterwards. A forgiveness needs a reason, and no price.
- Nobody settles in advance. A settlement is refused if it would leave the household ahead at the end of its date, or of the date of a later settlement of theirs, and the page says how many days could be settled.
- Settled days come off the standing from their date. They aren't work, so they add nothing to days given, earn no rest, break no tie and cancel no call.
- A settlement can be removed, but not edited. Two that are alike both count, and are removed one at a time.
- No change to a roll, the register or the rules is refused for making a settlement too large, or for putting it before the household joined. It still counts in full. If the household is then ahead at the end of its date, its page and that year's account point it out, for the assembly to decide. They point out every settlement of that date.
- The account gives the days paid for, their pesos and the days forgiven, for each household and for the village, and how many of a household's days owed are fines. It leaves out those that are zero. Whoever settled in a year has a line in it, and counts in those totals.

These are the rules for a usual substitute, who is the person that a household always sends.

- A household has one or none, named when it's added or edited. Blank means none, and a book from an earlier version has none.
- A holder's name means that holder, and follows a correction to their name. If their household is removed, they stay on as a usual substitute under that name.
- A household's own holder is refused, in any spelling. So is giving the holder the name of their usual substitute.
- The household's page says whom it usually sends, and so does its line on a roll while that's unmarked. Substitute opens with that name, and Came means that the holder came in person.
- "The rest of the crew came" first marks each awaited household that has a usual substitute as having sent them, and then the others as having come. So a called holder who's sent by another household is left unmarked, like anyone who stood in, unless they have a usual substitute of their own.
- One person's day still goes to one household. A household whose usual substitute is already counted that day is left unmarked, and the page says so. If two awaited households usually send the same person, the one that's earlier in the call gets the day.
- Naming, changing or clearing a usual substitute changes no mark and no standing, nor who's available or proposed.

## Limits

- A wrong clock that the book shows no sign of is trusted, and so is the device's time zone.
- While it warns about the date, the page still takes the device's date for today, in its figures and for a new roll or settlement.
- An exemption counts only on the days when something falls due. With one day a year, a holder in office from January 2 to December 31 owes it, and one who's ill just on January 1 doesn't.
- A substitute who was entered by name doesn't follow a holder's new name. If Hugo Gil was sent, later joined the register, and was then renamed Hugo Gil Mora, they count as two people, and both can be credited on that day. That's also how two people of one name are told apart. The same goes for a usual substitute who was named before they joined, so name them again after such a correction.
- A version of the page from before settlements drops them, and the price, if it saves or opens a newer book. So reload any tab or device that still has the old page before using it. A version from before usual substitutes drops those in the same way.
- A book from an earlier version that has one person twice is mended as it's read, and the page says how. A substitute's mark that counts someone twice is taken off, so that the roll can be finished again. A second holder of one name gets a number after it.

## The code

In site/src/, book/ has the rules and their claims, with no views. desk.stet holds the open book and saves it. screens/, forms/ and parts/ draw it, and wording/ writes the account. The Spanish is in site/catalogs/es.json.

It uses Stet's look, data tables, dialogs, toasts, tooltips, combobox, file button, icons and undo. The roll, the proposed crew and a household's settlements are plain lists and not data tables, since they're rows of buttons in a fixed order. Tabs were left because each screen has its own address. MultiSelect was left because a roll needs a mark for each household, and not just a set of them. The year bands and the bars are drawn by hand, since there's no part for charts.
