# Reviews

## 2027-01-08, after cleanings' notes (3afeb84)
I ran the built server, its page in Chromium, and scenes. I tried:
- a visitor, a rival's buyer and a demoted planner on others' statements and the planners' routes;
- a repeated call, eight amendments started at once, a kill and a restart, and data from an early release;
- two planners correcting one cleaning, double clicks, lost replies, Back and reload;
- odd costs, dates and notes, 27 spellings of a rival's name or recipe, 262 accounts, and 400 of the longest questions and answers on one statement.

I found no wrong charge, no lost data and no way into another brand's statement.

### Bugs
**1. A rival's recipe reaches a buyer if it was entered as a plural and is typed in the singular.**
- Input: Alder runs "Fish cakes" (alone $300) and Tiffin runs "Chicken korma" (alone $500). Give a $70 rinse the note "Fish cake residue", and send the day.
- Right answer: the sending is refused, as it is for "Fish cakes residue", and for "Fish pies residue" if the recipe is "Fish pie". SPEC.md says that buyers can't see other brands' recipes, and NOTES.md that a plural's "s" makes no difference.
- What it did: it sent the day with no warning, and Tiffin's buyer read "Fish cake residue" on her statement.
- These were sent to Tiffin too, though each was refused when spelled with its "s": the answer "The fish cake run left residue", the reason "Missed the rinse after the fish cake run", the line "Fish cake line", and, with a rival called "Alder Foods", the recipe "Alder Food korma". "Meatball sauce burnt on" gets past "Meatballs" in the same way.

**2. A question is mailed to nobody if an earlier one is waiting, even when the planner who got that one has left.** This is minor, since the statement is still on the planners' lists and its day can't be closed.
- Input: Sam sends a day. Tess questions her charge, and Sam is mailed. An admin disables Sam. Tess's colleague then asks another question.
- Right answer: the remaining planners are mailed. NOTES.md says that a question is mailed to the sender, "or to all the planners if that one has left", and makes no exception for a second one.
- What it did: it mailed nobody, so no planner who's left has had a mail about either question.

### For the owner to decide
I saw each of these happen. README.md or NOTES.md allows or names them, apart from the first and the last two.
1. **Should part of a rival's name be refused?** "After Alder's run" is sent to Tiffin if the brand was entered as "Alder Foods". So is "Fish pie residue" for the recipe "Fish pie 400g", "Mac and cheese" for "Mac & cheese", "beef curries" for "Beef curry", "AlderFishPie", and a Thai recipe inside unspaced Thai text. Notes make such slips likelier, since a cleaning is often explained by what ran before it.
2. **Are the screen's known gaps acceptable?** A buyer was sent a rival's former name, a recipe that had been taken off every day, a rival's dish entered under her brand, and a planner's name with a rival's in it. The other way round, a rival's recipe "Sauce" stops the note "Burnt-on sauce".
3. **May a buyer work out a rival's cost?** On a day with two brands, Tiffin sees $800 in all and its own $500, so the other's is $300.
4. **May one line be billed twice under two spellings?** "Line 1" and "Line one" each charged Tiffin $375 for the same date, with no warning. Two days that an early release saved as "Line 1", with one space and with two, both closed as well.
5. **Should an amendment that changes only the factory's own part be allowed?** I credited such a duplicate day by taking its run off. Its $70 rinse then counted as the factory's own, and a second amendment to remove it could be neither sent nor closed. So the month's totals kept a cleaning that never happened.
6. **May a day close on a brand that never had its say?** It closed after 73 hours with no buyer, and with the only buyer disabled. A planner also invited a second address as a buyer, accepted with it and closed the day at once.
7. **Should a holding reply use up the 24 hours?** The planner answered "Looking", and Tess asked again. After 73 hours the planner gave the real answer, and closed the day in the same moment.
8. **Should the CSV begin with a byte-order mark?** It has none, and Stet's guide to CSV says that Excel then garbles a name such as "Café Süß". I couldn't try Excel.
9. **Should the planner's screen for an amended day still say "its charges are final"?** The ticket changed that wording only on statements.

## 2027-01-08, a second look at the same program (0b7f40d)
The code hasn't changed since the review above, so its two bugs are still open. I ran the built server and its page in Chromium, and tried:
- 45 more spellings of a rival's name or recipe, with other scripts, symbols and emoji;
- a colleague's change, or a buyer's question, arriving just before Add cleaning, Send, Accept, Send answer, Close and Delete;
- unsaved typing carried to another day, statement or invitation, and a buyer signing in at a planner's tab;
- costs typed in six browser languages and time zones, a phone's width and a printed adjustment;
- the month's table sorted, searched, paged and downloaded;
- an SMTP relay that delays, refuses or hangs on one buyer, odd addresses, and a changed ADMIN_EMAIL;
- two years of six lines (4,380 days, 400 of them open), where no call that I timed took half a second;
- a data file that was cut short, altered or missing, a linked data folder, and two servers on one folder.

I found no mistake in the sharing, no lost data and no way into another brand's statement. I couldn't try `stet deploy docker` or out/backup, since this copy of Stet lacks the tool that makes them.

### Bugs
**1. Some emoji hide a rival's name or recipe from the screen.**
- Input: Alder runs "Beef chili 🌶️" (alone $300) and Tiffin runs "Chicken korma" (alone $500). Give a $70 rinse the note "Beef chili residue", and send the day. The pepper is U+1F336 U+FE0F, which is its standard form as an emoji.
- Right answer: the sending is refused, as it is if the pepper is U+1F336 alone. The note has every word of the recipe. SPEC.md says that buyers can't see other brands' names or recipes, and NOTES.md that spacing and punctuation make no difference.
- What it did: it sent the day with no warning, and Tiffin's buyer read "Beef chili residue" on her statement. The reason "Missed the rinse after the beef chili" and the line "Beef chili line" were sent to Tiffin too.
- It also happens with plain names, if the emoji is in the message. With the brand "Alder" and the recipe "Fish pie", Tiffin was sent the notes "⚠️Alder run" and "⚠️Fish pie residue", an answer that began "⚠️Alder ran first", and the recipe "⭐️Alder korma". Each of those emoji ends in U+FE0F. With a space after it, "⚠️ Fish pie residue" is refused.

**2. A plural's "s" gets a rival's recipe past the screen if it isn't on the last word.** This is close to the first review's bug 1, but here the recipe is entered in the singular.
- Input: the same day, with Alder's recipe "Sausage and mash" and the note "Sausages and mash burnt on".
- Right answer: the sending is refused, as it is for "Sausage and mash burnt on". NOTES.md says that a plural's "s" makes no difference.
- What it did: it sent the day, and the note was on Tiffin's statement. "Meatballs marinara residue" gets past "Meatball marinara" in the same way.

**3. A colleague's work on another day changes the cost of the cleaning that a planner is entering.** This is minor, since the new cost is on the screen for a planner who looks again.
- Input: Pat's Line 1 has Alder (alone $300), Tiffin (alone $500) and a $450 wash. Sam has since started Line 2. Pat's form for a new cleaning shows a rinse at the suggested $70.00, which is right, so Pat leaves it and starts to type the note "Swab test failed". Meanwhile Sam adds a $190 rinse to Line 2. Pat finishes the note, presses Enter, and sends the day.
- Right answer: the rinse is saved at $70 and Tiffin is charged $325, or else Pat is told that the cost has changed. Send, Accept, Send answer, Close and Delete all stop if what they showed has changed.
- What it did: the cost became $190.00 while Pat was typing the note, and was saved with no warning. Tiffin was charged $400.

### For the owner to decide
I saw each of these happen.
1. **Should planners be told when a buyer's mail is refused?** The relay refused Alder's only buyer with "550 no such user". The mail was given up after one try, and only the server's log said so. The day's screen said "Buyers have until…" with no warning. NOTES.md lets the 72 hours run whether or not the mail arrives.
2. **Should a searched list's CSV say that it's partial?** I searched December for "Alder", went to November, where the search stayed, and downloaded. The file was still called charges-2026-11.csv, and lacked Tiffin's $375.
3. **Should a correction say what changed?** After Tiffin accepted, I moved its day from 10 December to 10 November, which is another month's invoice. Its history said only "corrected the statement, with a charge of $400.00", and the old date was nowhere on it.
4. **Should renaming a brand be screened, and should it reach closed statements?** I renamed Tiffin to "Tiffin (now owned by Alder)", and its buyer then saw that name, even on a closed statement. NOTES.md allows a brand's own whole name, but also says that a closed statement never changes.
5. **Should these spellings be refused too?** Tiffin was sent "Shepherd pie residue" for "Shepherd's pie", half-width "ｶﾚｰ" for "カレー", and "🐟 run" for a brand called "🐟".
