# Washdown

A frozen meal factory uses this web app to divide each day's cleaning among the brands that it cooks for, so that no brand pays extra for its place in the day's order.

A **planner** enters a line's runs, the rinses and washes that were done, and each brand's **stand-alone cost**, which is what its cleanup would have cost if it had run alone. The real cost is shared in proportion to those figures. Each brand's **buyer** is sent a statement, and can accept or question it before the day is closed. If a closed day turns out to be wrong, an **amendment** sends the brands **adjustments** for the difference. NOTES.md has the rules.

## A first day
You need Stet, and Node 22.15 or later. Start the server from this folder:

    ADMIN_EMAIL=pat@example.com ADMIN_PASSWORD=choose-a-long-one stet run

1. Once the terminal says `ready 8080`, open http://127.0.0.1:8080 and sign in with that address and password. You're an admin, so you can do all that a planner can.
2. Under **Brands**, add Alder and Tiffin. Press **Invite a buyer** beside each, and invite Al (al@example.com) for Alder and Tess (tess@example.com) for Tiffin.
3. A buyer gets in by the link in their invitation. No mail is really sent here, so the terminal prints each link, which has `/reset#` in it. Open both in a private window, so that you stay signed in as Pat, and give each buyer a password of at least eight characters.
4. As Pat, go to **Days** and press **New day**. Keep today's date and Line 1, and press **Start the day**.
5. Add a run of Fish pie for Alder, a full wash that cost 600, and a run of Chicken korma for Tiffin. Save a stand-alone cost of 300 for Alder and 500 for Tiffin. The screen now shows these charges:

   | Brand | Stand-alone cost | Charge | Saved |
   |-|-|-|-|
   | Alder | $300.00 | $225.00 | $75.00 |
   | Tiffin | $500.00 | $375.00 | $125.00 |

6. Press **Send statements**.
7. In the private window, press **Sign in with it** and sign in as Al. Open the statement under **For you to review**, and press **Accept $225.00**. Sign out, and do the same as Tess, who accepts $375.00.
8. As Pat, press **Close the day** and then **Close it for good**. Under **Charges**, **Download CSV** gives the month's charges for invoicing.

A brand that says nothing holds its day open for 72 hours, and a question holds it open until it's answered or withdrawn.

## Planners are trusted
The app can't tell who is behind an address. A planner could invite a second address of their own as a brand's buyer and accept with it, or disable a buyer until the deadline has passed. The brand's buyers are mailed about both, but can't stop either. So give that role only to people whom the brands can trust. Only admins give roles, and they can demote or disable each other.

## What screening misses
Screening refuses to send a buyer a planner's text that has a rival's name or recipe in it. It looks only for whole names and recipes, so it misses these:
- It misses part of one, such as "Alder" for "Alder Foods", or "Fish pie" for "Fish pie 400g".
- It misses other wordings and spellings, such as "Mac and cheese" for "Mac & cheese", "meat loaves" for "Meat loaf", or half-width "ｶﾚｰ" for "カレー".
- It misses one that's inside a longer word, as in "AlderFishPie" or unspaced Thai, and one that's written in emoji.
- It doesn't know a brand's former name, a recipe that has been taken off every day, or that a rival's dish was entered under the wrong brand.
- It doesn't look at people's names on a statement, or at the reader's own brand's name.

So enter brands and recipes under the names that people really use, such as "Alder" and "Fish pie". Screening also refuses some innocent words, such as "Pizza line" if a rival has ever run "Pizza".

## What's proved, and what's only tested
`stet prove --thorough` checks the proofs, and `stet test --thorough --scripts` runs the tests, which need Python 3. The proofs are about the server, and take Stet's own store and sign-in on trust. These things are proved:
- No brand pays more than its stand-alone cost. If sharing saved anything, each pays its proportion, rounded down to a cent. Neither the order of the runs nor a cleaning's note changes a charge.
- A bill that's sent or closed is what its day's figures give, and the day's bills and the factory's own part add up to its cleaning. An adjustment charges only the difference.
- No day is sent for a line and date while another day has a statement for them. Telling that two names mean the same line is only tested.
- Only a planner changes brands, days or bills, and only a brand's own buyer accepts or questions its statement.
- A statement isn't closed while a question is waiting, or before its deadline unless it's been accepted. A closed day or statement never changes, and a history is only added to.
- A buyer can open only their own brand's statements. Renaming a rival or editing a day changes nothing in the statements and lists that a buyer gets.

Two rules are checked as each change is saved, but aren't proved. No day is given another's line and date, and no two of a day's amendments have the same number.

**It isn't proved that a buyer never learns a rival's name or recipe,** since a planner can type one, and screening is only tested. So are all that the page shows, the mail, the CSV, saving what a planner types, that a list leaves nothing out, and that most proper requests go through. The tests also cover races and crashes, and compare generated stories with a plain model.

## Putting it online
Stet's pages are experimental, and `stet doc KNOWN.pages` lists their known bugs.

For a hosting service, run `stet release --verify --target x86_64-linux-gnu` and then `stet deploy docker`, which adds a Dockerfile and out/backup. Ship everything in out/, and give it these settings. `stet doc DEPLOY BACKUPS` has the rest.
- HOST=0.0.0.0 serves other machines, and PORT is 8080 by default. HOSTS lists the names that people call the server by, separated by commas. It refuses any other, apart from an address or a local name such as localhost.
- STET_BEHIND_PROXY=https says that a proxy in front of it handles TLS. With no proxy, as on a local network, set it to `none`. Passwords and cookies then travel unencrypted.
- DATA is the folder that it saves in, which has to be on a disk that lasts. After the first start, set DATA_THERE=1, so that it won't start empty if that disk is missing.
- ADMIN_EMAIL and ADMIN_PASSWORD add an admin, and nobody can sign in until there is one. Use an address that's yours, since its mail can reset the password. If no admin can sign in, a new address adds another.
- SMTP is the mail relay's HOST:PORT, or `log` to print each mail. SMTP_LOGIN is user:password@HOST if the relay needs a login. MAIL_FROM is the sender's address, and SITE_URL is where a mail's links lead.

Back the data up with `out/backup --from FOLDER --to NEW_FOLDER`, and never with cp.

## Upgrading from an earlier release
Back up first. This release opens earlier releases' data and sends the mail that they left waiting, but the proofs don't vouch for what they saved.
- A release from before amendments, or from before cleanings' notes, refuses data that has any. Don't force one to start, since it could take each adjustment for a second charge in full.
- The first release could bill a line and date twice if a sent day was moved. Sending the moved day's corrections mends that, and the day can't be closed until then.
- Earlier releases took "Line 1" with one space and with two for different lines. Two days that were saved that way can both be closed, but neither can be sent or corrected until one is moved.
- If a colleague accepted over a buyer's question under an earlier release, that acceptance stands. The buyer can ask again until the day is closed.
- Texts are screened as they're sent, so what an earlier release sent stays as it was.

## Finding your way
The server is in src/, the page is in site/, and share/ has what both use. AGENTS.md says where to start.

The page uses Stet's look, data tables, sortable list, dialogs, toasts, menus, combobox and icons. It leaves out data_table's grid for the stand-alone costs, since a small form in each row can ask what to keep when two planners change the same figure. The bars are plain markup, as there's no part for charts.
