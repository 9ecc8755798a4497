# Washdown

A frozen meal factory uses this to divide each day's cleaning among the brands that it cooks for.

1. A **planner** enters a line's runs, the rinses and washes that were done, and each brand's stand-alone cost. The real cost is shared in proportion to those figures. A cleaning can have a **note** that says why it was needed.
2. The planner sends the statements. Each brand's **buyer** sees their charge, what sharing saved them, the arithmetic and the notes, and accepts or questions it.
3. When every question is answered, and each brand has accepted or had 72 hours (and 24 since its bill's first answer), the planner closes the day. A month's charges can be downloaded for invoicing.
4. If a closed day turns out to be wrong, the planner starts an **amendment** from it. Each brand whose bill changes is sent an **adjustment** for the difference, which is reviewed and closed like a statement, and invoiced in the month that it was first sent.

NOTES.md has the rules.

## Starting it
    ADMIN_EMAIL=you@example.com ADMIN_PASSWORD=choose-a-long-one stet run --watch

That needs Node 22.15 or later. Sign in at http://127.0.0.1:8081, add your brands, and invite their buyers. `stet run` prints each mail, with its link, and a built server does that if you set SMTP=log. The server also starts with no settings at all, but nobody can sign in until it's been given an admin.

Planners invite and disable buyers. Admins also give roles, and can demote or disable each other. A brand's buyers are mailed whenever it gains or loses one.

**Planners are trusted staff, and the app can't tell who is behind an address.** A planner could invite a second address of their own as a brand's buyer, under any name, and accept with it whenever no other account's question is waiting. They could also disable a buyer until the deadline has passed. The brand's buyers are mailed about both, but can't stop either. So give that role only to people whom the brands can trust.

## Keeping brands apart
The app refuses to send a buyer an answer, a note, a reason or a line's name that has a rival's name or recipe in it. Case, accents, spacing, punctuation, emoji and regular plurals make no difference. But it can't tell which part of a name gives a rival away, so it looks only for whole names and recipes. It misses:
- Part of one, such as "Alder" for "Alder Foods", or "Fish pie" for "Fish pie 400g".
- Other wordings and spellings, such as "Mac and cheese" for "Mac & cheese", "meat loaves" for "Meat loaf", or half-width "ｶﾚｰ" for "カレー".
- One that's inside a longer word, as in "AlderFishPie" or unspaced Thai, and one that's written in emoji.
- A brand's former name, a recipe that has been taken off every day, and a rival's dish that was entered under the wrong brand.
- A rival's name in a person's name on a statement, or in the reader's own brand's name.

**So enter brands and recipes under the names that people really use:** "Alder" and "Fish pie", and not "Alder Foods" and "Fish pie 400g". Texts are screened as they're sent, so what an earlier release sent stays as it was.

## What's proved, and what's tested
`stet prove --thorough` checks the proofs, and `stet test --thorough --scripts` runs the tests.

The proofs are about the server, and take Stet's own store and sign-in on trust. All that the page shows is only tested. The proofs also don't vouch for data that an earlier release saved.

**Proved of each bill** (src/sharing.stet, sheet.stet and billing.stet):
- Its two totals are the sum of its day's cleanings, and the sum of that day's stand-alone costs.
- No brand pays more than its stand-alone cost. If sharing saved anything, it pays its proportion of the cleaning, rounded down to a cent.
- The factory pays only what the cleaning cost beyond all the stand-alone costs, plus at most a cent of rounding for each brand.
- Moving a run or a cleaning changes no charge. Nor does any other change that keeps the cleaning's total and the stand-alone costs.
- A brand that was taken off the day is charged nothing, and its bill has none of the day's totals or notes.
- A bill lists only recipes that were entered for its brand. That it lists them all is only tested.
- Adding, changing or removing notes changes no amount on a bill, nor the factory's own part.
- The bill of a brand that ran lists just the cleanings that have notes, each with its kind and cost, and the costliest first. Moving a run or a cleaning doesn't change that list. The alphabetical order of ties is only tested.

Saving what the planner typed is only tested, including a note's limit and trimming. So are a bill's counts of rinses and washes, and that a move never calls for a correction.

**Proved of every change to the saved data,** and also checked as each one is saved (src/rules.stet and bill_rules.stet). These hold of amendments and adjustments too, except where the next list differs:
- Only a planner changes brands, days or bills, or says which brand a buyer works for. That only an admin can make someone a planner is only tested.
- A bill that's sent or closed is what its day's figures give at that moment, and every brand that ran has a stand-alone cost by then. The day's bills and the factory's own part add up to its cleaning.
- No bill is sent for a line and date while another day has a statement for them. That two names which look alike count as one line is only tested.
- Only a brand's own buyer can accept or question its statement. That means an account that a planner has given to the brand, whoever is behind it.
- Each change to a statement adds one event to its history, which says what was done, by whom and when. Nobody can add one in another's name.
- A question keeps its statement open until a planner answers it, or the account that asked it accepts. No other account can accept meanwhile.
- Unless it's been accepted, a statement isn't closed within 72 hours of its bill, or within 24 hours of the first answer after that bill. Those hours run even if no buyer can read it. A corrected bill loses its acceptance, and starts them again.
- A day and its statements are closed together, and by then every brand that ran has one.
- A closed day or statement never changes. A day that has been sent isn't deleted, and a statement's history is only added to.

These rules say what's refused. That a proper request goes through is only tested, apart from a bill's first question.

**Proved of amendments** (src/amendment_rules.stet, bill_rules.stet and closing.stet):
- An amendment begins with the date, line and figures of a closed day or amendment, and has the next number. Its date, line and number never change.
- An adjustment isn't sent or closed unless its amendment has a reason. It charges only the brand's new share less its earlier one.
- An amendment isn't closed until every brand whose charge it changes has an adjustment. The new charges, the other brands' earlier ones and the factory's own part add up to its cleaning.
- Once an amendment is closed, a brand's charge for the day and its adjustments so far add up to exactly its share of the amended figures. So they never come to more than its stand-alone cost in those figures.

The last of those relies on no two of a day's amendments having the same number, which is checked but not proved. It's only tested that an adjustment shows the right reason and the right earlier stand-alone cost, which its "If run alone" and "Saved" amounts come from.

**Proved of what buyers see and can do** (src/access.stet, secrecy.stet, charges.stet and statements.stet):
- A buyer can open only their own brand's saved records, and their lists never look up another brand's statement. Mail that looks up a statement's deadline has the same limit.
- Renaming another brand, or editing a day or an amendment, changes nothing that a buyer gets, not even a refusal. So they see no note that hasn't been sent. That covers statements, adjustments, the lists of those, the to-do list and the buyer's own details.
- What a buyer gets on asking for any one statement is the same whatever a rival has been sent or has said.
- While its day is open, a brand's buyer can question any bill that hasn't been questioned yet, including a corrected one.
- A question is never taken without a mail being asked for. That the mail is queued and sent, and who gets it, are only tested.
- A statement has the bill that was sent, and each row of a list has that bill's date, line and amounts. An adjustment's row has the differences from the earlier figures on its bill.

It's only tested that a list has each of the buyer's statements once, in the right month and with the right status. So is that a rival's statements don't affect a list's order, or the month that it opens on.

**It isn't proved that a buyer never learns a rival's name or recipe,** since a planner can type one. Answers, notes, amendments' reasons and lines' names are screened for rivals' names and recipes. Recipes are screened for rivals' names, and people's names aren't screened. The screen is only tested, including that regular plurals and emoji make no difference to it. [Keeping brands apart](#keeping-brands-apart) says what it misses.

**Proved of a planner's report on a day** (src/day_reports.stet): whenever the day is ready to send, or is with its buyers and has every figure, the total charged to brands and the factory's own part add up to its cleaning. The report's row for each brand is only tested.

**Checked on every change, but not proved:**
- No day is given a line and date that another has, counting drafts.
- No two of a day's amendments have the same number. That's what lets only one be open, and has each begin from the latest figures.

**Also only tested:**
- That no route at all tells a buyer a rival's name, recipe or question, or a note that hasn't been sent.
- That a brand whose charge stays the same is sent an adjustment just if the rest of its bill changes.
- The rest of the planners' reports, including the standing figures of closed days, and the spreadsheet.
- The mail, including who is told of a change of buyers, and that it names no rival.
- That another planner's work doesn't change the cost that's offered for a new cleaning.
- Out-of-date screens, races, lost replies and crashes.

src/stories.tests plays generated stories of two days, in which runs, brands, notes, dates and lines change and a closed day is amended several times. It compares every statement and buyer's list with the plain model in src/model.tests. src/say.tests does the same for two buyers' questions and their deadline. test/upgrade.py opens data that two earlier releases saved, and test/largest_day.py puts days of 200 steps through the built server. Both need Python 3.

**Data from earlier releases may bill a line and date twice:**
- The first release could do that if a sent day was moved. Sending the moved day's corrections mends it, and the day can't be closed until then.
- Earlier releases took names such as "Line 1" with one space and with two for different lines. Two days that were saved that way can both be closed, but neither can be sent or corrected until one is moved.

## Finding your way
- src/ is the server. Start at sharing.stet, then state.stet, rules.stet and access.stet. routes.stet lists the files that the page calls.
- An amendment is saved as a day that has `amends`, and an adjustment as a statement whose bill has an `adjustment`. So one set of routes, rules and screens serves both.
- site/ is the page, which starts in site/src/app.stet. share/ has what both sides use.
- The .tests files are the tests, and most begin from the factory in src/helpers.tests.
- After changing a saved type, run `stet accept`.

The page uses Stet's look, data tables, sortable list, dialogs, toasts, menus, combobox and icons. It leaves out data_table's grid, which might have edited the stand-alone costs, since a small form in each row also asks what to keep when two planners change the same figure. The bars are plain markup, as there's no part for charts.

## Putting it online
Stet's pages are experimental, and `stet doc KNOWN.pages` lists their known bugs.

For a hosting service, run `stet release --verify --target x86_64-linux-gnu` and then `stet deploy docker`, which adds a Dockerfile and out/backup. Ship everything in out/, and give it these settings. `stet doc DEPLOY BACKUPS` has the rest.
- HOST=0.0.0.0 serves other machines, and PORT is 8080 by default. HOSTS lists the names that people call it by, separated by commas, such as notes.example.com or a router's nas.lan or nas.fritz.box. The server refuses any other, apart from an address or a local name such as localhost.
- STET_BEHIND_PROXY=https says that a proxy in front of it handles TLS. With no proxy, as on a local network, set it to `none`. Passwords and cookies then travel unencrypted.
- DATA is the folder that it saves in, which has to be on a disk that lasts. After the first start, set DATA_THERE=1, so that it won't start empty if that disk is missing. Back it up with `out/backup --from FOLDER --to NEW_FOLDER`, and never with cp.
- Back up before upgrading to the release with amendments. While any is saved, an earlier release refuses to start. Don't force it to, since it would take each adjustment for a second charge in full.
- Back up before upgrading to the release with cleanings' notes too. An earlier release refuses data that has any.
- ADMIN_EMAIL and ADMIN_PASSWORD add an admin. Use an address that's yours, since its mail can reset the password. If no admin can sign in, a new address adds another.
- SMTP is the mail relay's HOST:PORT, and SMTP_LOGIN is user:password@HOST if it needs a login. MAIL_FROM is the sender's address, and SITE_URL is where a mail's links lead.
