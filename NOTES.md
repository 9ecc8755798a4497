# Notes

## Open questions
None.

## Rules that must always hold
### Who may see and do what
- Nobody joins without an invitation, and a visitor sees only the sign-in form.
- A **buyer** works for one brand. They see that brand's statements and adjustments, and can accept or question them.
- A **planner** sees everything. Only planners add brands, say which brand a buyer works for, enter days, send statements, answer questions, and close and amend days.
- An **admin** is a planner who can also give out roles.
- Buyers can't see other brands' names or recipes. No mail gives a buyer another brand's name, or news of its statements.
- No regular plural or emoji gets a rival's name or recipe to a buyer, in any text that's screened.
- A buyer sees a cleaning's note, or a change to one, only once it has been sent.
- Only a brand's own buyer can accept or question its charge. No planner's or admin's account can do it for them.

### Money
- The cleaning that was done is shared in proportion to the brands' stand-alone costs.
- No brand pays more than its stand-alone cost.
- What the brands don't pay is shown as the factory's own, so every cent is accounted for.
- Reordering runs without changing the total never changes a charge.
- A cleaning is saved at the cost that its planner typed or was offered, whatever other planners do meanwhile.
- A cleaning's note never changes any amount.
- What's sent to the buyers is what the day's figures give. A day is sent to all of its brands at once, so its bills and the factory's own part add up to its cleaning.
- A brand's closed charge and closed adjustments for a day add up to exactly what the day's standing figures give it, so never to more than its stand-alone cost there. With the factory's own part, they add up to the standing cleaning.

### Closing a day
- A day isn't closed while a question is unanswered.
- Every question is mailed to someone who can answer it.
- A question ends only by a planner's answer, or by the acceptance of the account that asked it.
- Unless a brand has accepted, its day isn't closed within 72 hours of its bill, or within 24 hours of the first answer after that bill.
- A day isn't closed on figures that its buyers haven't been sent.
- A corrected statement has to be accepted afresh, and its 72 hours start again.
- A closed day never changes, and nor do its statements. It can't be reopened, so a mistake that's found later is put right by an amendment.
- A day that has been sent isn't deleted, and nothing that was said about a statement is ever changed or removed.
- Each change to a statement is recorded in its history, in the name of whoever made it.
- Nobody is charged twice. A line has one day for each date, and all the statements for a line and date come from one day. Its amendments charge only the difference.

### Amending a closed day
- Every rule above about a day also holds of an amendment, and every rule about a statement holds of an adjustment. So neither changes once it's closed.
- A day's **standing figures** are those of its latest closed amendment, or else its own. An amendment begins with them, and keeps its day's date and line.
- Only a closed day is amended. Its amendments are numbered from 1, and only one is open at a time.
- An amendment is sent with a reason, and all at once to each brand whose bill would differ from its standing one. An adjustment's amount is the brand's new charge, less all that it has been charged for the day.
- An adjustment stays in the month (UTC) in which it was first sent to its brand.

## Other rules
- Planners are trusted staff. The app can't tell who is behind an address, and a brand doesn't approve its buyers.
- The factory has the last word. A question has to be answered, but the buyer needn't agree with the answer.
- Amounts are in US dollars. Each charge is rounded down, and the factory pays the odd cents.
- A buyer sees what the day's cleaning cost and the sum of its stand-alone costs. On a day with two brands, that tells them the other's stand-alone cost, though not whose it is.
- A day is one line's work on one date. Lines' names, like brands', are compared without regard to case, extra spaces or characters that aren't drawn. Lines are typed, so "Line 1" and "Line one" are two lines, and each can be billed for the same date.
- A sent day whose date or line is changed holds the old one too, until its corrections are sent. No other day can be started there, moved there or sent from there meanwhile. So to swap two sent days, first send one under a spare line's name.
- A brand has one stand-alone cost for a day, however many runs it has. The figure goes when its last run does.
- Buyers see nothing of a day until it's sent, and see later edits only when those are sent as corrections.
- A day can be sent once its date has come, it has a run, and every brand in it has a stand-alone cost.
- The form for a new cleaning suggests the latest cost of its kind. It only takes a fresh suggestion when the screen is opened, the kind is changed or it has added a cleaning, even if it had none to offer. A cost that was typed stays when the kind is changed.
- A day's screen doesn't offer to send or close it while a stand-alone cost there has been changed but not saved.
- A brand whose runs are all taken off a day that was sent keeps its statement, corrected to nothing.
- A buyer can still question a charge after accepting it. Accepting twice in a row is recorded once.
- A buyer can't accept while another account's question is waiting, even if that account has been disabled or moved, or the bill has been corrected. Their screen says so. Accepting withdraws the waiting questions if they're all the buyer's own, and one answer answers them all.
- If a colleague accepted over a question under an earlier release, that acceptance stands. The asker can ask again until the day is closed.
- A statement's deadline is the later of 72 hours after its bill and 24 hours after that bill's first answer. Further answers on the same bill add no time, and accepting settles it at once. Past its deadline, an answered statement is also marked "Closing soon" on the to-do list.
- A cost is from $0 to $1,000,000. A day has up to 200 runs and cleanings, and a statement takes up to 50 questions, and 50 more after each correction.
- An answer, a cleaning's note, an amendment's reason or a line's name isn't sent to a brand if it spells out another brand's name, or a recipe that's entered for another on any day or amendment, even a draft. Case, accents, spacing, punctuation, emoji and regular plurals make no difference. The brand's own whole name is allowed, and so is a recipe that's part of that name or of one that it ran that day. For an amendment, that goes by the amended runs.
- A regular plural is "s" (or "'s"), "ies" for "y", or "es" after s, x, z, ch, sh or o, where the singular has three letters or more. It may be on any word, as that was entered or as it's typed. An "s" or "es" that's added to the end of any name counts too, as in "BJs" for "BJ".
- An emoji counts as a space, even ℹ️ or a keycap such as 7️⃣. So the screen doesn't find a name that's all emoji, or one that's spelled with them. What's sent keeps its emoji.
- A rival's name is only excused by the brand's own name as it was entered, and not by a plural of that. So if one brand is "Alder" and another "Alders", each may read only its own.
- A recipe isn't sent to its brand if it spells out another brand's name. It may match another's recipe.
- That screen also refuses innocent words, such as "Pizza line" if a rival has ever run "Pizza". It doesn't know a brand's former name, a recipe that has been taken off every day, or that a rival's dish was entered under the wrong brand. Nor does it look at people's names on a statement, such as "Pat (Alder account)".
- Planners are warned of a brand that has no buyer who can sign in. An invitation that hasn't been taken up doesn't count. A day can still be closed on such a brand.
- A brand's buyers are mailed a link when its statement is sent, corrected or answered. Each question is mailed to the planner who sent the latest bill, or to all the planners if that one has left, even while another question is waiting. Such mail that's waiting isn't sent to someone who has lost the statement meanwhile. The 72 hours run whether or not the mail arrives, and a bill's mail says when they end.
- An answer's mail gives the deadline as it stands when the mail goes. If that has passed, or the brand has accepted by then, it says that the day may be closed at any time.
- When a brand gains a buyer (invited, moved to it or enabled) or loses one (disabled, moved away or given another role), everyone who could sign in as its buyer just before is mailed, including whoever is losing that. The mail says that a buyer was added or removed, or that the reader was removed, and who did it and when. It names no brand, buyer or buyer's address, and it's still sent if its reader loses access while it waits.
- No such mail goes for sending the same invitation again, withdrawing one, or a change that changes nothing. Inviting someone again for another brand or role counts as a move. A disabled account is no brand's buyer, so moving it mails nobody until it's enabled.
- In that mail, a planner's name is cut short of any brand's name in it, so "Pat (Alder account)" is "Pat". If nothing is left, it says "A planner".
- Mail that the relay hasn't taken after three days is given up.

### Cleanings' notes
- A rinse or a full wash may have a note, which is one line of up to 120 characters once the spaces around it are dropped. A blank means no note. A longer one, or one with a line break inside it, is refused.
- The form for a new cleaning always begins with no note, even after a reload.
- Under the day's cleaning total, a statement or an adjustment lists the cleanings that have notes, each with its kind, cost and note. A brand that was taken off the day sees none of them.
- The costliest comes first. Ties go in the notes' alphabetical order, without regard to case or accents, then by their exact spelling, and then a rinse comes before a wash.
- That list is part of the bill, so changing it after sending is a correction for every brand on the day. Moving a run or a cleaning isn't one, and nor is moving a note to another cleaning of the same kind and cost.
- Notes are screened when they're sent, and not when they're saved. One that gives a rival away to any brand stops the whole sending until it's reworded. That includes a note which that brand has been sent before, if its bill is being corrected or adjusted.

### Amendments
- An amendment's runs, cleanings, notes and stand-alone costs begin as the standing ones, and are edited as an open day's are, within the same limits. Its reason has up to 2,000 characters, and has to be saved before the screen offers to send or close it.
- A draft that changes no bill can't be sent. One that takes every run off can. A deleted draft's number is used again.
- A bill also differs if only its recipes, the day's totals, its list of notes or the number of rinses or washes do. Its adjustment is then $0.00.
- An amendment can't add a brand to a day whose line's name gives away a rival to it, such as "Alder line", since the line can't be changed. A brand that has already been sent that line's name for the day still gets its adjustment.
- A brand that's taken off is credited everything, and sees none of the new totals. Later amendments that leave it off send it nothing.
- A brand that has been sent an adjustment keeps it, even if corrections bring it back to $0.00.
- Changing the reason is a correction for every brand that has an adjustment. Like the rest of a corrected bill, the earlier reason is no longer shown.
- An adjustment has its amendment's number, so a brand that got nothing from amendment 1 may have only an "Adjustment 2".
- A closed statement says that its charge is final until its brand is sent an adjustment for the day. From then on it says that the day was closed and has since been amended, even while that adjustment is open.
- A closed day's screen says the same to planners once any of its amendments has been sent, to any brand. A draft doesn't count. A closed amendment and its adjustments say that they're final, even after a later one.
- An adjustment's row has the day's date and line, its new recipes, and the differences in its three amounts. A month with an open adjustment says that it isn't final yet, even if the open amounts come to $0.00.
- The list of closed days shows their standing figures. A day is marked "Amended" once a closed amendment has changed a bill or the cleaning, so not by one that was corrected back to the figures that it began with.
- The forms' suggestions come from recent days, and not from amendments.
