# Reviews

Of the bugs below, 1, 3, 6, 7, 8 and 10 have since been fixed, and 2, 4, 5 and 9 are open. Of the questions, the owner has had a usual substitute follow their name and Withdraw ask first, and has left the page as it is on the rest.

## January 9, 2027, at 31cbc10

I read the code and the Spanish, and drove the built page in Chromium. I tried usual substitutes against other marks, absences and new names, two tabs, double clicks, Undo after replacing the book, full storage, a restart, no network, damaged copies, odd names and numbers, a slow clock, a phone and printing. With 300 households and 15 years, each step took under a second, and a crew for the year 9027 took four. No standing or total was added up wrongly, and no claim failed.

Below, today is March 1, 2027, and the book is the tests' El Sauz at 200 pesos a day. Each case starts afresh.

### Bugs, worst first

**1. A rules form that's left open erases what another tab recorded, and payments are then taken at the old price.**
- Input: in one tab, press Record new rules and pick 2027. In a second, record a price of 300 for 2027. In the first, change only the extra days for missing to 2, and adopt. Then have Ana pay for 4 days.
- Right: the price stays 300 and she pays 1,200 pesos, or the first form is refused, as a household's, a period's or a job's is. README.md has two tabs keeping each other's changes.
- Seen: the price is back at 200, and she "Paid 800 pesos for 4 days". Neither tab says so, and the second can't undo. The form says that it replaces the rules for 2027, but it said that before the other tab's change too.

**2. The account misstates what a holder owed when they left.**
- Input: give Ana the last day February 20. On the roll of February 28, mark her as having sent Beto Gil, or press "The rest of the crew came". Open Account.
- Right: she left 7 days behind, as her own page shows, and is now 6 behind. An heir's debt is copied from what she left with. After a payment, the account does say "has left and is still … behind".
- Seen: "Apart from that, Ana Ruiz left 6 days behind." Before the mark, it said 7.

**3. The account reads out that an excused holder isn't excused.**
- Input: record Bruno, who's 65, as away from January 15. Open Account.
- Right: he's excused and owes nothing for those dates, so nothing should say otherwise.
- Seen: "Excused for age. Away, but not excused, since January 15, 2027." Carmen, who's in office, gets the same sentence if she's away.

**4. Taking one household off a call reorders the others, and the wrong one gets a substitute's day.**
- Input: delete the workday of February 28. Give Diego and Gloria the usual substitute Beto Gil. Call the crew for March 7, which is Ana, Diego and Gloria, and untick Ana. On March 8, press "The rest of the crew came".
- Right: Diego gets the day. README.md gives it to whoever is earlier in the call, and he was called ahead of Gloria, being further behind.
- Seen: the notice turns into "Gloria Vega and Diego Luna". Gloria "Sent Beto Gil", and Diego is left unmarked, with a message.

**5. Two invisible characters aren't ignored in a pasted name,** though README.md says that they are.
- Input: on the roll of February 28, have Ana send "Beto Gil" with U+FEFF after "Be", and Diego send "Beto Gil". Right: the second is refused, as it is with the seven other invisible characters that I tried. Seen: both are credited, and Ana "Sent Be to Gil".
- Input: start a book with three lines: "Rosa Gil", a left-to-right mark (U+200E) alone, and "Juan Peña". Right: two households, as with a blank line. Seen: three, one with no name, and the account says "3 households are behind, by 9 days in all."

### For the owner to decide

These follow the rules as they're written, but could hurt someone. I saw each one.

- **Should "The rest of the crew came" credit someone who the book says wasn't there?** If Ana usually sends Diego, and he's marked Missed, she still gets the day, and his line says "Fined 1 day · Worked for Ana Ruiz". It also records that Elena stood in while she's away, that Félix did after his last day, and that a called holder came who has since gone away or left. It gives no message.
- **Should a called holder who stood in for another be left unmarked?** If Ana usually sends Diego, and both are called, his line stays unmarked after the button, so the account says "some days may be missing". His call also counts as rest, so he's left out on March 7, though he's 7 behind and got no credit.
- **Should a usual substitute follow their name once they join the register?** Ana usually sends Hugo Gil, who joins and is renamed Hugo Gil Mora. When he's marked Came, the button credits his day to Ana as well. This is in Limits, but it now happens without anyone typing the old name. "Juan de la Cruz" and "Juan Dela Cruz" are two people too.
- **Should a date of birth have an earliest year?** With 1085 for 1985, Ana is "Aged 941" and excused, and goes from 8 days behind to up to date.
- **Should typing replace the name that Substitute opens with?** Typing "Lupe" straight away gives "Beto GilLupe".
- **Should rules that were agreed after today set off the warning about the clock?** With no marked roll in 2027, but rules agreed on March 1, 2027, a clock at December 20, 2026 gave no warning. I raised 2026's days to 20, and Ana ended that year 22 behind in place of 6, which is fixed once the clock is right.

The owner has already accepted two other limits, which are as README.md says. An office from January 2 doesn't excuse a year's only day. A version from before settlements silently drops them, the price and usual substitutes from a copy that it opens.

## January 9, 2027, a second review, at 51a6db1

The code is as it was at 31cbc10, so the bugs above stand and aren't repeated. I read it, and drove the built page in Chromium in Mexico City's time zone. I tried touch and the keyboard, long names on a phone, disputes and the account's sentences after a correction, withdrawing rules, opening an older copy, Back with a form open, Spanish numbers, changing language offline, and a table's search, sorting and pages. I also opened 25 random books, and compared the standings, the days still owed and the proposed crews with a day-by-day tally of my own. All 1,333 comparisons agreed. Touch was emulated, and no real phone was used.

The cases start as above: March 1, 2027, in El Sauz at 200 pesos a day.

### Bugs, worst first

**6. On a phone, a double tap on a bin removes two payments, or two exemptions.**
- Input: have Ana pay for 1 day on February 1, 2 on February 10 and 3 on February 20. On a touch screen 390 pixels wide, tap the first payment's bin twice, a quarter of a second apart.
- Right: only that payment goes, and she's 3 days behind, as after a double click with a mouse. README.md says "Removing takes away just one".
- Seen: the 400 pesos of February 10 go too, and she's 5 behind, with no question or message. One Undo brings back only the second.
- The same happens to periods, unless the page is scrolled to its very end. Record Carmen as ill from February 10 to 20, 2026, and double-tap that bin. Her office goes too, and she goes from 1 day ahead to 5 behind.

**7. A holder who's marked Missed is read out as having been excused.**
- Input: give Diego the last day February 20, and mark him Missed on February 28. On Account, dispute his days given.
- Right: he missed it, with no fine, or it says that he was no longer a member. Nobody excused him, and the roll counts 1 who missed and 0 excused.
- Seen: "February 28, 2027: was excused from the workday." His own page says "Excused" too.

**8. A rule that was made after a holder left is read out as excusing them.**
- Input: give Félix, who left on May 31, 2026, the birth date January 10, 1964, and have him pay for 1 day today. Lower the age to 60 from 2027, and open Account.
- Right: nothing about age. He left at 62, when the age was 65, so it never excused him. His page and 2026's account don't say that it did.
- Seen: "… and ended up to date. Excused for age. Left on May 31, 2026."

**9. On a phone, a period's last day and a roll's notes are cut off.**
- Input: end Carmen's office on December 31, 2028, and open her page in Spanish, 390 pixels wide. Right: both dates can be read. Seen: "Del 1 de abril de 2026 al 31 de diciem…", without the year in which it ends.
- Input: have Ana usually send José Francisco Hernández Martínez, and on February 28 have Diego send Ana. Right: her line says "Worked for Diego Luna", which is why she can't be marked Came. Seen, at that width: "Called · Usually sends José Francisco Hernández Mart…", and no more.

**10. A usual substitute is refused as the household's own holder, though their names differ.**
- Input: edit Diego Luna. In the one form, rename him Diego Luna Paz, and name his son, Diego Luna, as the usual substitute.
- Right: it's saved. README.md counts a holder's former name as another person, and the page itself advises a second surname to tell two people apart.
- Seen: "A household’s own holder can’t be its usual substitute."

### For the owner to decide

I saw each of these too.

- **Should Withdraw ask first, or go back to the rules that were replaced?** Start with no price, record one for 2027, and then withdraw those rules. December's 12 days a year go as well, and 2027 is counted at 2026's 4. With one press and no question, the village's days still owed fall from 23 to 15.
- **Should a change to this year's rules say that it ends in December?** Start with no price, and record 15 days for 2028. Then record a price and the age of 60 for 2027. In 2028 there's no price and the age is 65 again, and the form doesn't mention it.
- **Should Open a copy warn that the copy is older than the book?** A copy from before Ana's three payments has the same "7 households and 4 workdays", which is all that the question counts. Unlike Start a new book, it doesn't advise a download first. After a reload, Undo can't bring the payments back.
- **Should a dispute list a call that was never marked?** Diego disputes his days given, saying that he came on February 28. The account answers "The book has no dates for this figure", though he's called and unmarked on that roll. A year later, 2028's account doesn't say that the roll is unfinished, though what he carried in depends on it.
- **Should an open dispute outlast its household's line?** Diego disputes what he carried into 2027, and is then given the last day December 15, 2026. The dispute is in neither year's account nor on his page, so it can't be read out or resolved. It comes back if he pays in 2027.
- **Should pressing Substitute on a line that already has one let the name be corrected?** It takes the mark off. If the household wasn't called, its line then disappears from On the roll.
- **Should a holder be able to leave and come back?** Adding Félix again is refused for his name. Clearing his last day charges him for the months since, from 1 day behind to 6.
- **Should a workday that was logged ahead get a proposed crew?** Log March 7 with nobody called. Next crew says only that the date has a workday, and Households says "Called for Sunday, March 7, 2027", with no names.
- **Should full stops and hyphens in a name be ignored?** "Ma. Luisa Gil" and "Ma Luisa Gil" are credited to two households on one roll, as are "Ana-Luz Gil" and "Ana Luz Gil".
- **Should Spanish always write numbers as Mexico does?** In a browser that's set to English, the Spanish account has "12.000 pesos", and a price of "1,500" is refused with "Escriba 1500 o 1,5". Set to Mexican Spanish, the account has "12,000 pesos".
