# Reviews

## January 9, 2027, at 31cbc10

I read the code and the Spanish, and drove the built page in Chromium. I tried usual substitutes against other marks, absences and new names, two tabs, double clicks, Undo after replacing the book, full storage, a restart, no network, damaged copies, odd names and numbers, a slow clock, a phone and printing. With 300 households and 15 years, each step took under a second, and a crew for the year 9027 took four. No standing or total was added up wrongly, and no claim failed.

Below, today is March 1, 2027, and the book is the tests' El Sauz at 200 pesos a day. Each case starts afresh.

### Bugs, worst first

**1. A rules form that's left open erases what another tab recorded, and payments are then taken at the old price.**
- Input: in one tab, press Record new rules and pick 2027. In a second, record a price of 300 for 2027. In the first, change only the extra days for missing to 2, and adopt. Then have Ana pay for 4 days.
- Right: the price stays 300 and she pays 1,200 pesos, or the first form is refused, as a household's, a period's or a job's is. README.md has two tabs keeping each other's changes.
- Seen: the price is back at 200, and she "Paid 800 pesos for 4 days". Neither tab says so, and the second can't undo. The form says that it replaces the rules for 2027, but it said that before the other tab's change too.

**2. The account misstates what a holder owed when they left.**
- Input: give Ana the last day February 20. On the roll of February 28, mark her as having sent Beto Gil, or press "The rest of the crew came". Open Account.
- Right: she left 7 days behind, as her own page shows, and is now 6 behind. An heir's debt is copied from what she left with. After a payment, the account does say "has left and is still … behind".
- Seen: "Apart from that, Ana Ruiz left 6 days behind." Before the mark, it said 7.

**3. The account reads out that an excused holder isn't excused.**
- Input: record Bruno, who's 65, as away from January 15. Open Account.
- Right: he's excused and owes nothing for those dates, so nothing should say otherwise.
- Seen: "Excused for age. Away, but not excused, since January 15, 2027." Carmen, who's in office, gets the same sentence if she's away.

**4. Taking one household off a call reorders the others, and the wrong one gets a substitute's day.**
- Input: delete the workday of February 28. Give Diego and Gloria the usual substitute Beto Gil. Call the crew for March 7, which is Ana, Diego and Gloria, and untick Ana. On March 8, press "The rest of the crew came".
- Right: Diego gets the day. README.md gives it to whoever is earlier in the call, and he was called ahead of Gloria, being further behind.
- Seen: the notice turns into "Gloria Vega and Diego Luna". Gloria "Sent Beto Gil", and Diego is left unmarked, with a message.

**5. Two invisible characters aren't ignored in a pasted name,** though README.md says that they are.
- Input: on the roll of February 28, have Ana send "Beto Gil" with U+FEFF after "Be", and Diego send "Beto Gil". Right: the second is refused, as it is with the seven other invisible characters that I tried. Seen: both are credited, and Ana "Sent Be to Gil".
- Input: start a book with three lines: "Rosa Gil", a left-to-right mark (U+200E) alone, and "Juan Peña". Right: two households, as with a blank line. Seen: three, one with no name, and the account says "3 households are behind, by 9 days in all."

### For the owner to decide

These follow the rules as they're written, but could hurt someone. I saw each one.

- **Should "The rest of the crew came" credit someone who the book says wasn't there?** If Ana usually sends Diego, and he's marked Missed, she still gets the day, and his line says "Fined 1 day · Worked for Ana Ruiz". It also records that Elena stood in while she's away, that Félix did after his last day, and that a called holder came who has since gone away or left. It gives no message.
- **Should a called holder who stood in for another be left unmarked?** If Ana usually sends Diego, and both are called, his line stays unmarked after the button, so the account says "some days may be missing". His call also counts as rest, so he's left out on March 7, though he's 7 behind and got no credit.
- **Should a usual substitute follow their name once they join the register?** Ana usually sends Hugo Gil, who joins and is renamed Hugo Gil Mora. When he's marked Came, the button credits his day to Ana as well. This is in Limits, but it now happens without anyone typing the old name. "Juan de la Cruz" and "Juan Dela Cruz" are two people too.
- **Should a date of birth have an earliest year?** With 1085 for 1985, Ana is "Aged 941" and excused, and goes from 8 days behind to up to date.
- **Should typing replace the name that Substitute opens with?** Typing "Lupe" straight away gives "Beto GilLupe".
- **Should rules that were agreed after today set off the warning about the clock?** With no marked roll in 2027, but rules agreed on March 1, 2027, a clock at December 20, 2026 gave no warning. I raised 2026's days to 20, and Ana ended that year 22 behind in place of 6, which is fixed once the clock is right.

The owner has already accepted two other limits, which are as README.md says. An office from January 2 doesn't excuse a year's only day. A version from before settlements silently drops them, the price and usual substitutes from a copy that it opens.
