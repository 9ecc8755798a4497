# Notes

## Open questions
None.

## Rules that must always hold
### Who may see and do what
- Nobody joins without an invitation, and a visitor sees only the sign-in form.
- A **buyer** works for one brand, and sees only its statements and adjustments. Only a brand's own buyer can accept or question its charge, so no planner's or admin's account can.
- A **planner** sees everything. Only planners add brands, say which brand a buyer works for, enter days, send statements, answer questions, and close and amend days. An **admin** is a planner who can also give out roles.
- Buyers can't see other brands' names or recipes. No regular plural or emoji gets one past screening, and no mail gives a buyer another brand's name or news of its statements.
- Buyers see nothing of a day until it's sent. They see a later edit, even to a cleaning's note, only once it's sent as a correction.

### Money
- The cleaning that was done is shared in proportion to the brands' stand-alone costs, and no brand pays more than its own.
- What the brands don't pay is shown as the factory's own, so every cent is accounted for.
- Reordering runs without changing the total never changes a charge, and a cleaning's note never changes any amount.
- A cleaning is saved at the cost that its planner typed or was offered, whatever other planners do meanwhile.
- What's sent to the buyers is what the day's figures give. A day is sent to all of its brands at once, so its bills and the factory's own part add up to its cleaning.
- Nobody is charged twice. A line has one day for each date, all the statements for a line and date come from one day, and its amendments charge only the difference.

### Closing a day
- A day isn't closed on figures that its buyers haven't been sent, or while a question is waiting.
- Every question is mailed to someone who can answer it. It ends only by a planner's answer, or by the acceptance of the account that asked it.
- Unless a brand has accepted, its day isn't closed before its **deadline**. That's the later of 72 hours after its bill and 24 hours after that bill's first answer, and further answers add no time. A corrected statement has to be accepted afresh, and its deadline starts again.
- A closed day never changes, and nor do its statements. It can't be reopened, so a later mistake is put right by an amendment.
- A day that has been sent isn't deleted. Each change to a statement is recorded in its history, in the name of whoever made it, and nothing there is ever changed or removed.

### Amending a closed day
- Every rule above about a day also holds of an amendment, and every rule about a statement holds of an adjustment.
- Only a closed day is amended. Its amendments are numbered from 1, and only one is open at a time.
- A day's **standing figures** are those of its latest closed amendment, or else its own. An amendment begins with them, and keeps its day's date and line.
- An amendment is sent with a reason, and all at once to each brand whose bill would differ from its standing one. An adjustment's amount is the brand's new charge, less all that it has been charged for the day.
- A brand's closed charge and closed adjustments add up to exactly what the standing figures give it, so never to more than its stand-alone cost there. With the factory's own part, all the brands' add up to the standing cleaning.
- An adjustment stays in the month (UTC) in which it was first sent to its brand.

## Other rules
### Entering and sending a day
- Amounts are in US dollars, and the factory pays the odd cents that rounding leaves. A cost is from $0 to $1,000,000, and a day or an amendment has up to 200 runs and cleanings.
- A day is one line's work on one date. Lines' names, like brands', are compared without regard to case, extra spaces or characters that aren't drawn. "Line 1" and "Line one" are two lines, and each can be billed for the same date.
- A sent day whose date or line is changed holds the old one too, until its corrections are sent. No other day can be started there, moved there or sent from there meanwhile. So to swap two sent days, first send one under a spare line's name.
- A brand has one stand-alone cost for a day, however many runs it has. The figure goes when its last run does.
- A day is ready to send once it has a run and every brand in it has a stand-alone cost. Sending is still refused until its date has come somewhere, which is at 10:00 UTC on the day before.
- A screen doesn't offer to send or close while a stand-alone cost or a reason there has been changed but not saved.
- A brand whose runs are all taken off a sent day keeps its statement, corrected to nothing. One that an amendment takes off is credited everything, and later amendments that leave it off send it nothing. Neither sees the new totals or notes.
- Planners are warned of a brand that has no buyer who can sign in, and an invitation that hasn't been taken up doesn't count. A day can still be closed on such a brand.
- The forms' suggestions come from the last 60 days that were started, and not from amendments.
- The form for a new cleaning suggests the latest cost of its kind. It only takes a fresh suggestion when the screen is opened, the kind is changed or it has added a cleaning, even if it had none to offer. A cost that was typed stays when the kind is changed.

### Cleanings' notes
- A cleaning may have a note, which is one line of up to 120 characters once the spaces around it are dropped. A blank means no note. The form for a new cleaning always begins with none, even after a reload.
- Under the day's cleaning total, a statement lists the cleanings that have notes, each with its kind, cost and note. The costliest comes first. Ties go alphabetically without regard to case or accents, then by exact spelling, and then a rinse comes before a wash.
- That list is part of the bill, so changing it after sending is a correction for every brand on the day. Moving a run or a cleaning isn't one, and nor is moving a note to another cleaning of the same kind and cost.

### Reviewing a statement
- A buyer sees what the day's cleaning cost and the sum of its stand-alone costs. On a day with two brands, that tells them the other's stand-alone cost, though not whose it is.
- A buyer can still question a charge after accepting it, and accepting twice in a row is recorded once. A statement takes up to 50 questions, and 50 more after each correction.
- One answer answers all the waiting questions, and the buyer needn't agree with it. Accepting withdraws them if they're all the buyer's own. Otherwise the buyer can't accept, and their screen says so, even if the asker has been disabled or moved or the bill has been corrected.
- Past its deadline, an answered statement is also marked "Closing soon" on the to-do list.

### Screening
README.md says what screening misses.
- An answer, a note, a reason or a line's name isn't sent to a brand if it spells out another brand's name, or a recipe that's entered for another on any day or amendment, even a draft. A recipe isn't sent to its own brand if it spells out another's name, but it may match another's recipe.
- A brand may read its own whole name as it was entered, so with brands "Alder" and "Alders", each may read only its own. It may also read a recipe that's part of its name, or of one that it ran in the figures that are being sent or answered.
- Case, accents, spacing, punctuation and regular plurals make no difference. Every emoji counts as a space, even ℹ️ or 7️⃣, though what's sent keeps it.
- A regular plural is "s" or "'s", "ies" for "y", or "es" after s, x, z, ch, sh or o, where the singular has three letters or more. It may be on any word, as that was entered or as it's typed. An "s" or "es" on the end of any name counts too, as in "BJs" for "BJ".
- Texts aren't screened when they're saved. One slip for one brand stops the whole sending, even in a note which that brand has been sent before. The refusal names the first slip: in the reason, then in the notes as they're listed, and then in each brand's line and recipes.
- An amendment can't change its line, so it can't add a brand to which the line's name gives a rival away. A brand that has already been sent that name for the day still gets its adjustment.

### Amendments
- A reason has up to 2,000 characters. Changing it is a correction for every brand that has an adjustment, and the earlier one is no longer shown.
- A draft that changes no bill can't be sent, but one that takes every run off can. A deleted draft's number is used again.
- A bill also differs if only its recipes, the day's totals, its notes or the number of rinses or washes do, and its adjustment is then $0.00. A brand keeps an adjustment even if corrections bring it back to $0.00.
- An adjustment has its amendment's number, so a brand that got nothing from amendment 1 may have only an "Adjustment 2".
- A closed day is called final until an amendment is sent, and from then on it's said to have since been amended. A statement goes by its own brand's adjustments, and the planners' screen by any brand's. A closed amendment and its adjustments are always called final, even after a later one.
- An adjustment's row has the day's date and line, its new recipes, and the differences in its three amounts. A month with an open adjustment says that it isn't final yet, even if the open amounts come to $0.00.
- The list of closed days shows their standing figures. A day is marked "Amended" once a closed amendment has changed a bill or the cleaning, so not by one that was corrected back to where it began.

### Mail
- A brand's buyers are mailed a link when its statement is sent, corrected or answered. Each question is mailed to the planner who sent the latest bill, or to all the planners if that one has left. Such mail isn't sent to someone who has lost the statement while it waited.
- The deadline runs whether or not the mail arrives. A bill's mail says when its 72 hours end, and an answer's gives the deadline as it stands when the mail goes. If that has passed, or the brand has accepted by then, it says that the day may be closed at any time.
- When a brand gains a buyer (invited, moved to it or enabled) or loses one (disabled, moved away or given another role), everyone who could sign in as its buyer just before is mailed. That includes whoever is losing it, and anyone who loses it while the mail waits.
- That mail says that a buyer was added or removed, or that the reader was removed, and who did it and when. It names no brand, buyer or buyer's address. So "Pat (Alder account)" is cut short to "Pat", and if nothing is left, it says "A planner".
- No such mail goes for sending the same invitation again, withdrawing one, or moving a disabled account. Inviting someone again for another brand or role counts as a move.
- Mail that the relay hasn't taken after three days is given up.
