# Community Workday Book

A secretary's book of *faenas*, the days of shared work that communal landholders owe on roads, ditches and firebreaks. It keeps each household's standing through the years, proposes the next crew, and prints an account to read aloud at the assembly. It's in English and Spanish, and has no server: the book stays in the browser.

It's written in Stet, whose pages are experimental. It has been tried only in Chromium.

## Using it

The first visit shows a made-up village. **Start your own book** asks for the assembly's rules and a list of names.

- **Households** shows who is behind or ahead. A household's own page has the dates behind each year, and takes its payments and forgiven days, offices, other exemptions and time away. Its form names whom it usually sends.
- **Next crew** proposes whom to call, with the dates for which they're already called, and says why others aren't available. Calling the crew gives a notice to send round.
- **Workdays** has each roll: who came, sent a substitute, missed or was excused.
- **Account** is the page to print. Mark a figure as disputed, and its dates are added at the end.
- **Rules** has what the assembly has agreed: the days owed each year, the age of exemption, the fine for missing, the rest between calls, and the price of a day.
- **The book** downloads a copy, or opens one. Clearing the browser's data erases the book, so keep copies. A saved book that can't be read is set aside, and can be downloaded, put right and opened as a copy.

To run it, with Node 22.15 or later:

    stet run --watch    # serves it at http://127.0.0.1:8080
    stet test           # some of the tests need Chromium
    stet prove
    stet release        # writes the site to site/dist

Put site/dist at the top of a site, on a host that answers unknown paths with index.html. After one visit, the page opens without a network.

## The rules that it keeps

The proofs are about the book and the figures that are worked out from it. These gaps apply to every rule below.

- **The page is only tested.** That covers what it shows and prints, in both languages, that each button and form asks for the right change, that a double tap asks once and Withdraw asks first, and saving and Undo.
- **A person is known only by their name as it's now written.** Which spellings count as one name, or as blank, is only tested. Case, accents, extra spaces and invisible characters are ignored. A nickname counts as another person, and so does a holder's former name if it's typed or is already on a roll.
- **"Today" and "an earlier year" go by the device's clock,** which may be wrong. That its time zone is followed is only tested.
- **Undo, opening a copy and starting a new book replace the whole book,** rules included, so the proofs about changes don't cover them. On the day that a rule is recorded, Undo can take it back, along with any exemption that it gave.

| Rule | Proved | Only tested |
|-|-|-|
| A substitute's day is credited to exactly one household. | No roll credits two households with work under one name, even after the register is corrected. A household's days given are exactly the rolls on which it came or sent someone. | |
| No obligation builds up during an exemption. | Nothing falls due and no fine is charged on a day of exemption. A change of rules never takes back a day on which a member was excused, up to today. It keeps such days by the exemptions for age that are described below, and changes nothing else in the register. | Which reason is given for an exemption. |
| What the account says of who was excused is true. | A date is given as excused only for a member who was exempt on it, or for someone who was marked Excused. The check for an exemption between two dates finds one just if there is one. | Which days of an absence that check is given, and which sentences follow a household's figures. |
| A new rule never changes earlier years. | Recording or withdrawing rules changes no standing in an earlier year, and the page reads the clock afresh to do either. Both are refused while a marked roll or a settlement is dated after today. So even with a wrong clock, a year's rules are fixed once a later year has one of those. No other change touches the rules. | |
| Among the households available, those furthest behind are proposed first. | The proposed crew has only available households, each once, furthest behind first, with ties broken as below. It's as large as was asked, if there are enough. Nobody who's available and further behind is left out. The dates for which each is already called are all found. | The reason that's given for someone who isn't available, and the first guess at a job's date and size. |
| The figures follow the assembly's rules. | Each year's figures are the sums of what happened on its dates, under that year's rules. A member all year, with no exemption, owes exactly the year's days, plus fines for missed workdays. Each household that was a member, was marked or settled has one line in the year, and the village's days given add up those lines. The dates behind disputed days owed, given or settled add up to that figure, and the days that a holder stood in for others are all found. | Which months the days fall in, and the running standing on a household's page. |
| Every standing is what was carried in, plus days owed, less days given, paid and forgiven. | That holds on every date. Each settlement counts once and in full from its date, whatever is corrected later. It never counts as work, or earns rest. | |
| Recording a settlement never leaves a household ahead on its date, or changes an earlier date or another household. | All of that, and it doesn't leave them ahead on the date of a later settlement either. It's accepted if it keeps the rules for settlements below. Removing takes away just one. The check for a settlement that has become too large finds just those that leave the household ahead. | The number of days that a refusal offers, and that the page runs that check on every settlement. |
| A year's pesos are exactly those of its payments, and no change of rules alters them. | A payment is recorded at the price of its date's year. A year's pesos, days paid and days forgiven are the sums of its settlements so far, for each household and for the village, members or not. Only recording or removing a settlement changes them. | |
| The village's days still owed are exactly those of its members. | The days still owed, and both counts of households, cover just those who are members today, or on December 31 of an earlier year. | Who is named as having left owing, and with how many days. |
| Naming, changing or clearing a usual substitute changes no mark and no standing. | All of that, and it changes nobody's availability. A usual substitute is never the household's own holder. | That the proposed crew is the same. |
| A usual substitute who has become a holder is one person under any later name. | No book has a usual substitute who's kept by a name that's a holder's. Adding a household, correcting one and reading a book each make that substitute that holder, and change no mark. They stay that holder until the household names someone else, or theirs is removed. | That Substitute is refused if it was left open on their old name. |
| "The rest of the crew came" never changes a mark that's already there, or marks a household that wasn't called. | All of that. It marks each awaited household as having sent its usual substitute, or as having come if it has none. It skips one only if that substitute or holder ends up counted for another household. | Which household gets the day when two would count one person. |
| A change touches only what it's about. | Marking or unmarking changes one line of one roll. A workday moves with its call and its roll, and adding, moving or deleting one leaves the others alone. Editing a household, a period or a dispute leaves everything else as it was, except that a usual substitute may become the holder whose name they have. Removing a household changes no other, except that its holder stays on by name as a usual substitute. Each of these is accepted unless it breaks a rule on this page, or what it's about has gone. A correction to a household, a period or a job is also refused if that has changed since its form was opened, and so is recording or withdrawing rules if those in force for that year have. A change that's refused changes nothing. | That two tabs keep each other's changes. That Substitute, Dispute, Delete and Remove are refused in the same way. |

**A saved book or a copy is checked each time that it's read.** Unless it can be mended, as Limits describes, it's refused if it:

- counts a person twice on a roll, or has a blank name or two holders of one name;
- calls, marks or has as a substitute a holder who isn't in the register;
- has a household whose usual substitute is its own holder, or repeats a dispute;
- has a settlement of no days, or a forgiveness with no reason;
- has a workday, a settlement or rules from before its first year.

That check is proved to let through no such book, and to pass every book that the page can now make. Writing and reading the file, and mending it, are only tested.

The proofs are in site/src/book/, and don't rule out a crash or a hang. The one about reading the clock is in app.stet, and relies on Stet's page runtime. The page's tests read back figures that were worked out by hand. Other tests compare the standings and settlements with a tally that's kept day by day, check who the account calls excused in the same way, and try people's names in many spellings. Double taps are tried on Chromium's emulated touch screen, and not on a real phone. Opening without a network, and printing on several sheets, were tried by hand. No native speaker has checked the Spanish. REVIEWS.md has the bugs that a review has found.

These are the smaller rules.

- A year's days fall due on the first of the month, spread evenly from January. What counts is whether the household is a member, and isn't exempt, on that day.
- Rules for the year under way reach back to January. An earlier year's rules are fixed, but its rolls and the register can be corrected, since that's how a dispute is settled.
- Withdraw takes away all of the rules that begin in a year, so that those of the year before carry on. It always asks first, and gives in full the rules that the year would go back to.
- Someone who's away goes on owing. Only office, age and illness stop their days.
- A year's account reads out an exemption or an absence only if it touches a day of that year, so far, on which the holder was a member. It says "but not excused" of an absence only if office, age or illness excused them on none of those days of it. Being excused from one workday doesn't count for that.
- Someone who's marked Missed when they aren't a member is read out as having missed, with no fine. An exempt member who's marked Missed is read out as excused.
- Days behind and days ahead both carry over in full. Work that's done during an exemption still counts.
- A holder who has left keeps their debt on their page. They keep their line, with their last day, in the year that they left and in any year whose rolls mark them or in which they settled, and that year's account names them apart from the total if they still owe days. A holder is still a member on their last day. So if an heir takes on the debt, enter the heir from the day after, with those days as days from an older book, and record any payment on the heir's page.
- Age excuses a holder from their birthday. A birthday on February 29 falls on March 1 in other years. The account gives the date in the year of that birthday, once it has come.
- This year's age can be raised or dropped, by recording rules or withdrawing them. Whoever would lose a day on which age excused them as a member is named first, even if they've since left or also held an office. Each gets an ordinary exemption for age, from the first such day of this year through today, and from tomorrow the new age decides. If the old age was a slip, remove the exemptions on the households' pages. One Undo takes back the rules and these exemptions together.
- A household is available unless it's exempt, away, not a member, or passed over by the secretary, or it has worked or is called within the days of rest. Standing in for another household earns no rest.
- A crew is chosen by the standings on the day of the job. A tie goes to whoever has fewer calls waiting, then to whoever has gone longest without working, and then by the order of the register. A call is waiting if its workday is today or later, before or after the job, and the household has no mark on it. A call changes no standing.
- There's one workday to a date, and a household earns at most one day at it. A roll can't be taken before its day, and someone who's left unmarked is neither credited nor fined.
- While a marked roll or a settlement is dated after today, every screen warns that the device's date may be wrong, and no rules can be recorded or withdrawn. The warning and the refusal name the latest such roll, or else the latest such settlement. That roll shows its marks, which can't be changed, but it can be moved to a past date or deleted. That settlement is listed on its household's page, and can be removed. A call with no marks sets off none of this.
- A figure has one dispute at a time in each year, so a second takes the place of the first.
- No two holders have the same name. A household that's on any roll, or has a settlement, can be given a last day, but can't be removed.
- A corrected name is refused if it shows that one person worked for two households, and the page names the roll to put right first.
- A form or a question that was left open is refused if another tab has changed what it would replace or remove: the household, period, job, workday, mark or dispute, or the rules in force for the chosen year. That tab's other changes are kept. Opening a copy or starting a new book replaces the whole book as it then stands, and one Undo brings it back.
- Two taps on one spot within half a second count as one, on a bin, on a mark, and wherever the first puts another control under the finger. So does a double click. Quick presses on Undo and Redo all count, since that's how they're used.
- Undo goes back 50 changes. It's forgotten at a reload, at the new year, when another tab changes the book, and at the end of a day on which the rules were changed.

These are the rules for settlements, which are days that are paid for or forgiven.

- The price of a day is whole pesos from 1 to 100,000, or none. A book from an earlier version has none.
- A settlement has a date and one or more whole days. The date can't be after today, before the book's first year or before the household joined. A date in an earlier year corrects that year. Holders who are away, exempt or have left may settle.
- A payment costs the price of its date's year, however old the debt, and is refused if that year has none. It may have a note. Its pesos are those that the form showed, and never change afterwards. A forgiveness needs a reason, and no price.
- Nobody settles in advance. A settlement is refused if it would leave the household ahead at the end of its date, or of the date of a later settlement of theirs, and the page says how many days could be settled.
- Settled days come off the standing from their date. They aren't work, so they add nothing to days given, earn no rest, break no tie and cancel no call.
- A settlement can be removed, but not edited. Two that are alike both count, and are removed one at a time.
- No change to a roll, the register or the rules is refused for making a settlement too large, or for putting it before the household joined. It still counts in full. If the household is then ahead at the end of its date, its page and that year's account point it out, for the assembly to decide. They point out every settlement of that date.
- The account gives the days paid for, their pesos and the days forgiven, for each household and for the village, and how many of a household's days owed are fines. It leaves out those that are zero. Whoever settled in a year has a line in it, and counts in those totals.

These are the rules for a usual substitute, who is the person that a household always sends.

- A household has one or none, named when it's added or edited. Blank means none, and a book from an earlier version has none.
- A holder's name means that holder, and follows a correction to their name. That's so whether the holder had the name first, joined with it or was given it by a correction, and in a book from an earlier version too. Marks that are already on rolls stay as they are. If their household is removed, they stay on as a usual substitute under that name.
- A household's own holder is refused, in any spelling, going by the two names as they'd be once saved. So the holder can't be given just the name of their usual substitute, but the two names can be swapped in one Save.
- The household's page says whom it usually sends, and so does its line on a roll while that's unmarked. Substitute opens with that name, and won't credit it if another tab has since changed it. Came means that the holder came in person.
- "The rest of the crew came" first marks each awaited household that has a usual substitute as having sent them, and then the others as having come. So a called holder who's sent by another household is left unmarked, like anyone who stood in, unless they have a usual substitute of their own.
- One person's day still goes to one household. A household whose usual substitute is already counted that day is left unmarked, and the page says so. If two awaited households usually send the same person, the one that's earlier in the call gets the day.
- Naming, changing or clearing a usual substitute changes no mark and no standing, nor who's available or proposed.

## Limits

- A wrong clock that the book shows no sign of is trusted, and so is the device's time zone.
- While it warns about the date, the page still takes the device's date for today, in its figures and for a new roll or settlement.
- An exemption counts only on the days when something falls due. With one day a year, a holder in office from January 2 to December 31 owes it, and one who's ill just on January 1 doesn't.
- A substitute who was entered on a roll by name doesn't follow a holder's new name. If Hugo Gil was sent, later joined the register, and was then renamed Hugo Gil Mora, they count as two people, and both can be credited on that day. That's also how two people of one name are told apart.
- A name can't tell namesakes apart. If a holder joins with a usual substitute's name, or is given it even by a slip, they're taken for one person, and the substitute follows that holder's later names. If they're two people, name the substitute again, with a second surname or a nickname. If an earlier version saved the book after a substitute had both joined and been renamed, nothing connects the two names, so name that substitute again too.
- A version of the page from before settlements drops them, and the price, if it saves or opens a newer book. So reload any tab or device that still has the old page before using it. A version from before usual substitutes drops those in the same way.
- A book from an earlier version that has one person twice is mended as it's read, and the page says how. A substitute's mark that counts someone twice is taken off, so that the roll can be finished again. A second holder of one name gets a number after it.

## The code

In site/src/, book/ has the rules and their claims, with no views. desk.stet holds the open book and saves it. screens/, forms/ and parts/ draw it, and wording/ writes the account. The Spanish is in site/catalogs/es.json.

It uses Stet's look, data tables, dialogs, toasts, tooltips, combobox, file button, icons and undo. The roll, the proposed crew and a household's settlements are plain lists and not data tables, since they're rows of buttons in a fixed order. Tabs were left because each screen has its own address. MultiSelect was left because a roll needs a mark for each household, and not just a set of them. The year bands and the bars are drawn by hand, since there's no part for charts.
