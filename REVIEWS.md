# Reviews

## 2027-01-08, after cleanings' notes (3afeb84)
I ran the built server, its page in Chromium, and scenes. I tried:
- a visitor, a rival's buyer and a demoted planner on others' statements and the planners' routes;
- a repeated call, eight amendments started at once, a kill and a restart, and data from an early release;
- two planners correcting one cleaning, double clicks, lost replies, Back and reload;
- odd costs, dates and notes, 27 spellings of a rival's name or recipe, 262 accounts, and 400 of the longest questions and answers on one statement.

I found no wrong charge, no lost data and no way into another brand's statement.

### Bugs
**1. A rival's recipe reaches a buyer if it was entered as a plural and is typed in the singular.**
- Input: Alder runs "Fish cakes" (alone $300) and Tiffin runs "Chicken korma" (alone $500). Give a $70 rinse the note "Fish cake residue", and send the day.
- Right answer: the sending is refused, as it is for "Fish cakes residue", and for "Fish pies residue" if the recipe is "Fish pie". SPEC.md says that buyers can't see other brands' recipes, and NOTES.md that a plural's "s" makes no difference.
- What it did: it sent the day with no warning, and Tiffin's buyer read "Fish cake residue" on her statement.
- These were sent to Tiffin too, though each was refused when spelled with its "s": the answer "The fish cake run left residue", the reason "Missed the rinse after the fish cake run", the line "Fish cake line", and, with a rival called "Alder Foods", the recipe "Alder Food korma". "Meatball sauce burnt on" gets past "Meatballs" in the same way.

**2. A question is mailed to nobody if an earlier one is waiting, even when the planner who got that one has left.** This is minor, since the statement is still on the planners' lists and its day can't be closed.
- Input: Sam sends a day. Tess questions her charge, and Sam is mailed. An admin disables Sam. Tess's colleague then asks another question.
- Right answer: the remaining planners are mailed. NOTES.md says that a question is mailed to the sender, "or to all the planners if that one has left", and makes no exception for a second one.
- What it did: it mailed nobody, so no planner who's left has had a mail about either question.

### For the owner to decide
I saw each of these happen. README.md or NOTES.md allows or names them, apart from the first and the last two.
1. **Should part of a rival's name be refused?** "After Alder's run" is sent to Tiffin if the brand was entered as "Alder Foods". So is "Fish pie residue" for the recipe "Fish pie 400g", "Mac and cheese" for "Mac & cheese", "beef curries" for "Beef curry", "AlderFishPie", and a Thai recipe inside unspaced Thai text. Notes make such slips likelier, since a cleaning is often explained by what ran before it.
2. **Are the screen's known gaps acceptable?** A buyer was sent a rival's former name, a recipe that had been taken off every day, a rival's dish entered under her brand, and a planner's name with a rival's in it. The other way round, a rival's recipe "Sauce" stops the note "Burnt-on sauce".
3. **May a buyer work out a rival's cost?** On a day with two brands, Tiffin sees $800 in all and its own $500, so the other's is $300.
4. **May one line be billed twice under two spellings?** "Line 1" and "Line one" each charged Tiffin $375 for the same date, with no warning. Two days that an early release saved as "Line 1", with one space and with two, both closed as well.
5. **Should an amendment that changes only the factory's own part be allowed?** I credited such a duplicate day by taking its run off. Its $70 rinse then counted as the factory's own, and a second amendment to remove it could be neither sent nor closed. So the month's totals kept a cleaning that never happened.
6. **May a day close on a brand that never had its say?** It closed after 73 hours with no buyer, and with the only buyer disabled. A planner also invited a second address as a buyer, accepted with it and closed the day at once.
7. **Should a holding reply use up the 24 hours?** The planner answered "Looking", and Tess asked again. After 73 hours the planner gave the real answer, and closed the day in the same moment.
8. **Should the CSV begin with a byte-order mark?** It has none, and Stet's guide to CSV says that Excel then garbles a name such as "Café Süß". I couldn't try Excel.
9. **Should the planner's screen for an amended day still say "its charges are final"?** The ticket changed that wording only on statements.
