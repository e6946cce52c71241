# Community Workday Book

This page is a village secretary's book of *faenas*, the days of shared work that communal landholders owe on roads, ditches and firebreaks. It keeps each household's standing through the years, proposes the next crew, and prints an account to read aloud at the assembly. It's in English and Spanish. It has no server, so the book stays in the browser.

## Running it

The page is written in Stet, whose pages are experimental, and needs Node 22.15 or later to build.

    stet run --watch    # serves it at http://127.0.0.1:8080
    stet test           # some of the tests need Chromium
    stet prove
    stet release        # writes the site to site/dist

Put site/dist at the top of a site, on a host that answers unknown paths with index.html. After one visit, the page opens without a network.

## An example

The first visit shows a made-up village. These steps replace it, and give the same results on any date.

1. **Start a book.** Press *Start your own book*, and call the village La Ciénega. Set *Days owed each year* to 1 and *Extra days for missing* to 1. Enter Rosa Gil, Luis Paz, Eva Ríos and Juan Peña, one on each line, and press *Start the book*. Each is 1 day behind, since that day fell due on January 1.
2. **Take a roll.** Under *Workdays*, press *Log a workday* and then *Open its roll*. Press *Came* for Rosa and *Missed* for Eva. For Luis, press *Substitute*, enter Beto Gil, and press *Credit the day*.
3. **Get the next crew.** Under *Next crew*, set *Households needed* to 2. The page proposes Eva and then Juan, and says that Rosa and Luis are resting. *Call this crew* gives a notice to send round.
4. **Read the account.** Open *Account*, which is the page to print. After the year's rules, it says:

> The village held 1 workday, and 2 days were given. 2 households are behind, by 3 days in all.
>
> Eva Ríos began up to date, owed 2 days, 1 of them a fine, gave none, and ended 2 days behind.
>
> Juan Peña began up to date, owed 1 day, gave none, and ended 1 day behind.
>
> Luis Paz began up to date, owed 1 day, gave 1, and ended up to date.
>
> Rosa Gil began up to date, owed 1 day, gave 1, and ended up to date.

*Dispute* adds the dates behind a figure to the account. A name under *Households* opens that household's page, which takes its payments, forgiven days, exemptions and time away. *Rules* records what the assembly agrees. *The book* downloads a copy or opens one. Clearing the browser's data erases the book, so keep copies.

## What's proved and what's only tested

The four rules of SPEC.md are proved.

1. **A substitute's day is credited to exactly one household.** No roll credits two households with work under one name, even after the register is corrected. A household's days given are exactly the rolls on which it came or sent someone. Which spellings count as one name, or as blank, is only tested.
2. **No obligation builds up during an exemption.** Nothing falls due and no fine is charged on a day of exemption. A change of rules never takes back a day, up to today, on which a member was excused. Which reason is given for an exemption is only tested.
3. **A new rule never changes earlier years.** Recording or withdrawing rules changes no standing in an earlier year, and the page reads the clock afresh to do either. Both are refused while a marked roll or a settlement is dated after today, so even with a wrong clock, a year's rules are fixed once a later year has one of those. No other change touches the rules.
4. **Among the households available, those furthest behind are proposed first.** A crew has only available households, each once, in that order and with ties broken as below. It's as large as was asked, if there are enough, and leaves out nobody who's available and further behind. The dates for which each is already called are all found. The reason given for someone who isn't available, and the first guess at a job's date and size, are only tested.

These are proved too.

- **The figures add up.** On every date, a standing is what was carried in, plus days owed, less days given, paid and forgiven. Each year's figures are the sums of what happened on its dates, under its rules. The village's totals lose no household's days or pesos, and its days still owed are exactly those of its members. A member all year with no exemption owes exactly the year's days, plus any fines. Which months the days fall in, the running standing on a household's page, and who is named as having left owing, with how many days, are only tested.
- **A disputed figure has its true dates.** The dates behind days owed, given or settled add up to that figure, and the days that a holder stood in for others are all found. A date is given as excused only for a member who was exempt on it, or for someone who was marked Excused. The check for an exemption between two dates is right, but which dates it's given, and which sentences follow a household's figures, are only tested.
- **A settlement is accepted just if it keeps the rules below.** It counts once and in full from its date, never as work, and changes no earlier date or other household. Removing takes away just one, and nothing else changes a year's pesos. The check for a settlement that has become too large finds just those that leave the household ahead. That the page runs it on every settlement, and the number of days that a refusal offers, are only tested.
- **A usual substitute stays one person.** It's never the household's own holder, and is never kept by a name that's a holder's. Naming, changing or clearing one changes no mark, no standing and nobody's availability. That the proposed crew is then the same is only tested.
- **"The rest of the crew came" changes no mark that's already there,** and marks only households that were called, as having sent their usual substitute or else come. It skips one only if the person who'd work for it ends up counted for another household. Which of two households gets that person's day is only tested.
- **A change touches only what it's about.** Marking changes one line of one roll, and a workday moves with its call and its roll. Changing a workday, a household, a period or a dispute leaves the others alone, except that a usual substitute may become a holder or cease to be one. A change of rules alters the register only by the exemptions for age that it keeps. Each change is accepted unless it breaks a rule on this page or what it's about has gone, and one that's refused changes nothing.
- **A form's change is refused if what it would replace isn't what the secretary saw.** That each form passes on what it saw, and that two tabs keep each other's changes, are only tested.
- **A saved book or a copy is checked each time that it's read.** The check passes every book that the page can make, and none that has a fault listed under "Copies and Undo". Writing, reading and mending the file are only tested.

The proofs are about the book and its figures, and don't rule out a crash or a hang. They know a person only by their name as it's now written, and take today's date from the device. The one about reading the clock relies on Stet's page runtime. They don't cover Undo, opening a copy or starting a new book, since those replace the whole book, rules included.

The page itself is only tested. That covers what it shows and prints in both languages, what each button and form asks for, the time zone, saving, Undo and the example above. The tests read back figures that were worked out by hand, compare the standings and the account with a tally that's kept day by day, and try names in many spellings. Opening without a network, and printing on several sheets, were tried by hand. The page has been tried only in Chromium, with an emulated touch screen, and no native speaker has checked the Spanish.

## The other rules

### Days owed and exemptions

- A year's days fall due on the first of the month, spread evenly from January, for each household that's a member and isn't exempt on that day. Days behind and days ahead both carry over in full.
- Office, age and illness are exemptions, and work that's done during one still counts. Someone who's away goes on owing.
- Age excuses a holder from their birthday. A birthday on February 29 falls on March 1 in other years.

### The assembly's rules

- Rules for the year under way reach back to January. An earlier year's rules are fixed, but its rolls and the register can be corrected, since that's how a dispute is resolved.
- Withdraw takes away all of the rules that begin in a year, so that those of the year before carry on. It always asks first, and gives in full the rules that the year would go back to.
- If a change to this year's rules raises or drops the age, the page first names each holder who'd lose a day on which age excused them as a member, even if they've since left or also held an office. Each gets an ordinary exemption for age, from the first such day of this year through today, and from tomorrow the new age decides. If the old age was a slip, remove those exemptions on the households' pages.

### Households and names

- Case, accents, extra spaces and most invisible characters are ignored in a name. A nickname counts as another person, and so does a holder's former name if it's typed or is already on a roll.
- No two holders have the same name. A corrected name is refused if it shows that one person worked for two households, and the page names the roll to put right first.
- A household that's on any roll, or has a settlement, can be given a last day but can't be removed.
- A holder is still a member on their last day, and keeps their debt on their page afterwards. If an heir takes on the debt, enter the heir from the day after, with those days as days from an older book, and record any payment on the heir's page.

### Crews and rolls

- A household is available unless it's exempt, away, not a member or passed over by the secretary, or it has worked or is called within the days of rest. Standing in for another household earns no rest.
- A crew is chosen by the standings on the day of the job. A tie goes to whoever has fewer calls waiting, then to whoever has gone longest without working, and then by the order of the register. A call is waiting if its workday is today or later, before or after the job, and the household has no mark on it.
- There's one workday to a date, and a household earns at most one day at it. A roll can't be taken before its day. A holder who's entered as their own substitute is marked as having come. A call changes no standing, so someone who's left unmarked is neither credited nor fined.

### Usual substitutes

- A household can name one person whom it usually sends, when it's added or edited. A name that shows nothing means none. Its page says whom it sends, and so does its line on a roll while that's unmarked. Substitute opens with that name, and Came means that the holder came in person.
- A holder's name means that holder, and follows a correction, whether they had the name first, joined with it or were given it later. Marks that are already on rolls stay as they are. If their household is removed, they stay on as a usual substitute under that name.
- A household's own holder is refused in any spelling, going by the two names as they'd be once saved. So the two names can be swapped in one Save.
- "The rest of the crew came" first marks each awaited household that has a usual substitute as having sent them, and then the others as having come. So a called holder who's sent by another household is left unmarked, unless they have a usual substitute of their own.
- A household whose usual substitute is already counted that day is left unmarked, and the page says so. If two awaited households usually send one person, the day goes to the one that's earlier in the call as it then stands.

### Settlements

- A settlement is one or more whole days that are paid for or forgiven. Its date can't be after today, before the book's first year or before the household joined, and a date in an earlier year corrects that year. Holders who are away, exempt or have left may settle.
- The price of a day is whole pesos from 1 to 100,000, or none. A payment costs the price of its date's year, however old the debt, and is refused if that year has none. Its pesos are those that the form showed, and never change. A payment may have a note, and a forgiveness needs a reason but no price.
- Nobody settles in advance. A settlement is refused if it would leave the household ahead at the end of its date, or of the date of a later settlement of theirs, and the page says how many days could be settled.
- Settled days come off the standing from their date. They aren't work, so they add nothing to days given, earn no rest, break no tie and cancel no call.
- A settlement can be removed, but not edited. Two that are alike both count, and are removed one at a time.
- A settlement still counts in full if a later change makes it too large, or puts it before the household joined, and no change is refused for that. If the household is then ahead at the end of its date, its page and that year's account point out every settlement of that date, for the assembly to decide.

### The account

- A household has one line in each year in which it was a member, was marked on a roll or settled.
- The days still owed, and both counts of households, cover just those who are members today, or on December 31 of an earlier year. The line of a holder who has left gives their last day, and they're named apart from the total if they still owe days.
- The account gives the days paid for, their pesos and the days forgiven, for each household and for the village, members or not. It also says how many of a household's days owed are fines. It leaves out any of these that's zero.
- An exemption or an absence is read out only if it touches a day of that year, so far, on which the holder was a member. The birthday that excuses a holder is given in its own year, once it has come.
- An absence is "not excused" only if no exemption covers any of those days of it. Being excused from one workday doesn't count for that.
- An exempt member who's marked Missed is read out as excused. Someone who's marked Missed when they aren't a member is read out as having missed, with no fine.
- A figure has one dispute at a time in each year, so a second takes the place of the first.

### The clock

While a marked roll or a settlement is dated after today, every screen warns that the device's date may be wrong, and no rules can be recorded or withdrawn. The warning and the refusal name the latest such roll, or else the latest such settlement. The roll's marks are shown and can't be changed, but it can be moved to a past date or deleted. The settlement is listed on its household's page, and can be removed. A call with no marks sets off none of this.

### Open forms and double taps

- A form or a question that was left open is refused if another tab has changed what it would replace or remove. That's the household, period, job, workday, mark or dispute, or the rules in force for the chosen year. Substitute is also refused if it still has a usual name that has since changed. The other tab's other changes are kept.
- Two taps on one spot within half a second count as one, on a bin, on a mark, and wherever the first puts another control under the finger. So does a double click. Quick presses on Undo and Redo all count.

### Copies and Undo

- Opening a copy or starting a new book replaces the whole book as it then stands, and one Undo brings it back.
- Undo goes back 50 changes, and takes back rules together with any exemptions that they gave. It's forgotten at a reload, at the new year, when another tab changes the book, and at the end of a day on which the rules were changed.
- A book from before there were prices or usual substitutes opens with none. If a book from an earlier version has one person twice, it's mended as it's read, and the page says how. A substitute's mark that counts someone twice is taken off, and a second holder of one name gets a number after it. A usual substitute who was saved under a holder's name becomes that holder.
- Otherwise a book is refused if it counts a person twice on a roll, has a blank name or two holders of one name, or refers to a holder who isn't in the register. So is one that has a holder as their own usual substitute, a repeated dispute, a settlement of no days, a forgiveness with no reason, or a workday, a settlement or rules from before its first year. A saved book that can't be read is set aside, and can be downloaded, put right and opened as a copy.

## Limits

These four bugs are known.

- A day that's credited after a holder's last day changes what the account says they "left" with.
- Taking a household off a call can reorder the rest, which decides who gets a shared substitute's day.
- The invisible character U+FEFF inside a name makes another person. A name of only U+200E isn't taken as blank, so such a line in a new book starts a nameless household.
- On a phone, a period's dates and a roll's notes can be cut off.

These are the other limits.

- A wrong clock that the book shows no sign of is trusted, and so is the time zone. Rules that were agreed after today don't set off the warning. While it warns, the page still takes the device's date for today.
- A change to this year's rules doesn't reach later rules that are already recorded.
- An exemption counts only on the days when something falls due. With one day a year, a holder in office from January 2 to December 31 owes it, and one who's ill just on January 1 doesn't.
- A holder can't leave and come back, and a birth year such as 1085 is accepted.
- A dispute is hidden if its household loses that year's line.
- "The rest of the crew came" credits someone who's away or has left, or a usual substitute who's marked Missed or Excused.
- Full stops and hyphens make two names, so "Ma. Luisa Gil" and "Ma Luisa Gil" are two people.
- A substitute who was entered on a roll by name doesn't follow a holder's new name. If Hugo Gil was sent, joined the register and was then renamed Hugo Gil Mora, both can be credited on that day.
- Namesakes are taken for one person. If a holder gets a usual substitute's name, even by a slip, the substitute follows that holder's later names. If they're two people, name the substitute again, with a second surname or a nickname. Do that too if an earlier version saved the book after a substitute had both joined and been renamed.
- Opening a copy that's older than the book gives no warning.
- A version of the page from before settlements or usual substitutes drops them, and the price, from a newer book that it saves or opens. So reload any tab or device that still has an old page before using it.

## The code

In site/src/, book/ has the rules and their claims, with no views. book/book.stet has the claims that every change must keep, and book/subjects/ has the changes, with a file for each subject. Read other_tabs.stet there before you add a form. desk.stet holds the open book and saves it. screens/, forms/ and parts/ draw it, and wording/ writes the account. The Spanish is in site/catalogs/es.json. The page's tests share the village in el_sauz.tests and the steps in secretary.tests.

The page uses Stet's look, data tables, dialogs, toasts, tooltips, combobox, file button, icons and undo. The roll, the proposed crew and a household's settlements are plain lists and not data tables, since they're rows of buttons in a fixed order. Tabs were left because each screen has its own address. MultiSelect was left because a roll needs a mark for each household, and not just a set of them. The year bands and the bars are drawn by hand, since there's no part for charts.
