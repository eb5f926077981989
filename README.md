# Common Purchase Point Finder

When many cards are misused at once, where did their details leak? This page holds 13 weeks of
made-up purchases by 1,200 cards at 44 merchants. It ranks each merchant's most suspicious weeks by
their **gap**: the share of affected cards that were used there, less the share of unaffected ones.

1. Read the list, and filter it by region or terminal type.
2. Open a suspect to see its weeks, try another window, or read the cards behind its count.
3. Accept it. The cards that it explains or puts at risk are set aside, its innocent neighbors fall,
   and any second source rises. Reopen the finding to bring them back. Either step can be undone.
4. Clear the filters, and try each terminal type. When every window is Chance, reveal the answer, or
   download the misused and at-risk cards.

There are five written cases, one of them small enough to check by hand, and thousands of random
ones. "Open purchases" makes a case of a file from her own bank. The address names the case, and
findings are saved in the browser. There's no server.

    stet run --watch    # serves it at http://127.0.0.1:8080, and needs Node 22.15 or later
    stet test           # some tests need Chromium, and --scripts times the largest file
    stet prove
    stet release        # writes the site to site/dist

It's written in Stet, whose pages are experimental. It has been tried only in Chromium.

## Her own purchases

"Open purchases" takes a CSV file in UTF-8, with a heading row and a purchase on each row, in any
order. For a sample, press "Download purchases" in a made-up case.

    Card,Time,Merchant,Region,Terminal,Amount,Fraud
    A7,2025-03-04 10:00,Kwik Gas,East,Fuel pump,40.00,No
    A7,2025-03-20,Gift Hub,Online,Web,300,Yes
    007,2025-03-13 09:00,"Bean, Inc.",West,Counter,4.50,No

| Column | Holds |
|-|-|
| Card, Merchant, Region | Any text but empty. Cards "007" and "7" differ. A merchant has one region. |
| Time | A date like 2025-03-04, or a date and time like 2025-03-04 10:00, with no time zone. Seconds may follow, and are dropped. |
| Terminal | Counter, Kiosk, Fuel pump, ATM or Web. A merchant has the types that its rows show. |
| Amount | Dollars, like 45 or 45.00. A refund isn't a purchase, and -45.00 is a bad row, so leave refunds out. |
| Fraud | Yes or No. |

The columns may come in any order, and others are ignored. So are blank lines, spaces around a cell,
and letter case in headings, Terminal and Fraud.

- **Choose unaffected cards that are used about as much as the misused ones,** or busy shops will look
  guilty. Cards that are seldom used lower every shop's unaffected share, and can make a big shop
  Strong with no leak. A file can't settle this, so the page gives this advice, and neither detects
  it nor corrects for it.
- **The weeks** are the 13, Monday to Sunday, that end with the latest row's week. Earlier rows are
  left out, and so are all rows of a card that was first misused before those weeks. The case has
  only the cards, merchants and regions of the rows that are used.
- **Any row may have only a date,** even on a card whose other rows have times. It sets the weeks, and
  is used or left out, as any row of that day would be. A statement shows just its date, at the top
  of that day's rows. The page never shows a time of day that her file didn't give.
- **A purchase counts only if it's sure to have come before the first fraud.** So if either has only a
  date, the purchase has to be on an earlier day. One on the same day is marked "Too late to count",
  even where the statement lists it above the fraud.
- **A file opens whole or changes nothing.** It's refused, with the reason, if it can't be read as
  CSV, lacks or repeats a column, has a bad row anywhere, puts a merchant in two regions, or leaves no
  misused card or no unaffected one. So is one with more than 200,000 rows, 500 merchants or 30
  regions, counting the rows that are left out. She's told how many rows are bad, and what's wrong
  with the first five.
- **A file can be up to 500 MB** (524,288,000 bytes). A larger one is refused without being read. One
  near that size takes about half a minute, and is refused if the browser reports that it has no room.
- **Each row is used or counted as left out,** and their order changes no count, rank or download.
- **She works it as any case,** but it has no answer to reveal. Cards, regions and merchants that tie
  go in order of their text, by Unicode code point.
- **Her purchases are never saved or sent anywhere.** The case goes by its file's name, and stays on
  the menu until she opens another file or reloads. Reloading it asks for the file again.
- **Her findings are saved.** They come back for a file with exactly the same contents, under any
  name, and never show for another.

## The rules, and what's proved

These are proved for any cards and purchases, in any order, with the gaps that follow the tables. A
**suspect** is a merchant in a window of weeks, perhaps at one type of terminal, and a **finding** is
a suspect that she has accepted. A card **counts for** a suspect if it was used there before any fraud
on it. "Affected" and "misused" mean the same.

| Counting and ranking | Where |
|-|-|
| **A card counts once** for a merchant and window, however often it shopped there. | cards.stet, tally.stet |
| **A purchase after a card's first fraud never counts.** One counts just when it's earlier than every fraud on the card, and on an earlier day if either has only a date. So it came first, whatever times the bank left out. Adding a purchase after the first fraud never changes which suspects the card counts for. | cards.stet |
| **Size gains nothing.** A merchant is listed only if a greater share of affected cards went there. Adding the same share of each group to its visitors leaves its gap as it was. That only protects a big shop if both groups are used about as much. | ranking.stet, tally.stet |
| Every merchant that fits the filter and has a gap above zero in any window of one to four weeks is listed once, with the right counts, in a window with its widest gap. The widest comes first, and ties are broken as described below. | ranking.stet, quarter.stet |
| A window that she chooses has the right counts too. So has the plot, which has every merchant that fits the filter. | ranking.stet |
| The purchases behind a count are split exactly into too late, repeats and counted, and leave out other terminals. In a card's statement, the right purchases are marked as counted, repeats or too late. | audit.stet |
| The labels Strong, Possible and Chance change at the limits given below. Working out the probability is only tested. | chance.stet |
| A row's label judges its own window. It names another just when one has a better label. That's the window with the best label, then the widest gap, with ties broken as for the row. | advice.stet, ranking.stet, quarter.stet |
| **"Nothing in this list stands out from luck"** is said only when every window of every listed merchant is Chance, and the filter hides nothing Strong. | advice.stet |
| **She's told that something is Strong outside the filter** just when no listed merchant is Strong in any window, and with no filter some listed merchant is. That goes for an empty list too. | advice.stet |

| Findings | Where |
|-|-|
| **A card that counts for a finding has no part in any gap or label,** whether or not it was misused. The cards that are compared are just those that count for no finding, so a Reopen brings back those that no other finding took. | findings.stet |
| A suspect can be accepted just when its gap among the remaining cards is above zero, and it then has no cards left. | findings.stet |
| Reopening takes back that one finding, and keeps the others in order, even at the same merchant. Reopening what was just accepted leaves the findings as they were. | findings.stet, notebook.stet |
| **Reopen and then Undo leaves the findings exactly as they were,** and both steps always finish. That Undo is refused just when the case's findings are no longer as the Reopen left them, and then it changes nothing. | notebook.stet |
| Accept, Reopen and Undo never change another case's findings. | notebook.stet |
| Every misused card is either still unexplained, or listed under just the earliest finding that explains it. A finding's at-risk cards are all the unaffected cards that count for it. | findings.stet |
| **The download has one row** for every misused card in the case, and for every at-risk card, and none for any other. A card that was left out of her case has no row, even if it was misused. A row goes under the earliest finding that the card counts for, and names each later one in order. The rows go finding by finding, misused before at risk, by the card's text, and the unexplained cards come last. | report.stet |
| Each misused card has one tile, on the day of its first fraud, marked as set aside, explained by the open suspect, or left over. | wave.stet |

| Made-up cases | Where |
|-|-|
| The answer marks each leak as found, found at only one terminal, found in other weeks or missed, and each finding that overlaps no leak as wrongly blamed. A plain "Found" means that the findings cover every purchase that leaked there. | verdict.stet |
| **A headline begins "You found every leak"** just when there was a leak, none was missed, and the findings cover every purchase that leaked. It adds "but blamed too much" just when a merchant was wrongly blamed. If none was missed but one is only partly covered, it's "You found only part of a leak.", whoever else she blamed. | verdict.stet |
| "Random case" never deals a written one. | cases.stet |

| Her file | Where |
|-|-|
| **Each row is used or counted as left out.** It's used just when it's in the 13 weeks that end with the latest row's week, and its card wasn't misused before them. It's then one purchase on that card, with its merchant, date, time if it has one, terminal, amount and fraud. | intake.stet, quarter.stet |
| A card's purchases go by time, with those that have only a date at the top of their day. Its first fraud has a time just when every fraud on that day has one. | intake.stet, cards.stet |
| Leaving rows out never makes a misused card look unaffected, or puts its first fraud later. | intake.stet |
| **The order of her rows changes nothing** in the cards, merchants, regions, weeks or counts of rows. Cards, merchants and regions go in order of their text, and a merchant has just the terminals that its used rows show. | intake.stet |
| A file is refused if it leaves no misused card or no unaffected one. The other reasons to refuse one are only tested, including the limits on size and a merchant in two regions. If none of them applies, it opens. | intake.stet |

The proofs cover the working, and not what goes in or comes out. These are only tested:

- Reading her file's text into rows, and writing out dates, percentages and the download's cells.
- Which cards, filter or suspect the page passes in, and what it draws from the result.
- The browser's storage. Two tabs that save at the same moment can lose a finding, even in different
  cases.

Outside Reopen and its Undo, the proofs don't rule out a panic, where a step stops with "Something
went wrong." An index or a sum that the compiler can't prove safe is checked at run time.

The compiler also checks that only the answer asks a case for its true sources, that nothing makes a
request or a link, that only the notebook uses the browser's storage, and that only
the desk changes the address (package.stet). What those two put there is only tested.

## What's only tested

- All that the page shows, including percentages, charts and the download's cells. Page tests read
  them back against the eighteen-card case, whose figures were worked out by hand. The list, the
  download and the cards behind a count are also compared with a slow, plain model on full-size cases.
- That the controls do what they say. Ten random sessions of forty steps filter, pick, accept, undo,
  reopen and reload, and the page and its download are compared with that model after each step. In
  four more, another tab accepts suspects too, and eight short ones undo a Reopen.
- The labels and advice that the page shows. Sixteen drawn cases are compared with a plain model,
  under five filters, before and after an acceptance.
- Reading her file, each reason to refuse one, and that a refusal changes nothing. Files drawn at
  random, with times on all, some or none of their rows, are opened and ranked, and compared with a
  plain model. "Download purchases" is read back.
- That a file that's too large is refused by name. test/too_large.mjs tries sizes up to 8 GiB.
- That the page shows no time of day that her file didn't give.
- That only a file's hash and findings are saved, that they come back for just the same contents, and
  that her case's address holds nothing of hers.
- Speed. test/largest_file.mjs opens 200,000 rows with 2,000 misused cards in Chromium. Opening took
  under 2 s here, and a click under 0.7 s. By hand, 99,000 misused cards took 4 s and under 2 s.
- That the page fits a phone with thirty regions, crowded tiles and long names.
- When Undo is offered, what it says, and when the offer ends.
- That the keyboard reaches every button outside the dialogs, and that no tooltip is for the mouse
  alone. The tiles are one stop for Tab, and the left and right arrows go through them.
- Saving: that findings outlast a reload, that two tabs keep each other's, and that an earlier
  version's are kept. If any saved text can't be right, all of it is left out, and the page says so.
  That findings outlast a killed browser was tried by hand.
- Fisher's probability, against exact counting for up to 45 cards, and just either side of each
  limit for 1,200.
- The answer's other headlines, and the order of tiles within a day.
- The made-up cases, and that no two of a case's cards share a number. Following the Strong leads
  finds just the planted merchants in the four large written cases and in twenty random ones. In one
  trial of all 9,994 random cases, it blamed an innocent merchant in 6 and missed a leak in 44.

## Choices that the brief left open

- The order goes by the gap alone, as the brief says, and only the labels allow for luck. Luck makes
  wider gaps at a busy shop, so in the 1,255 random cases with no leak, one of the three largest
  merchants comes first 44% of the time, against an even share of 7%, though never labeled Strong.
- The labels come from Fisher's exact test, multiplied by 46 windows times the case's merchants,
  which is 2,024 in a made-up case. Strong is under 0.005, and Possible under 0.2.
- A window is one to four whole weeks, from Monday to Sunday. If a merchant's windows tie, the
  shortest wins, and then the earliest. Made-up merchants that tie keep the order of town.stet.
- A purchase in the same minute as the first fraud doesn't count, and nor does the fraud itself.
- A region narrows the merchants, and a terminal type narrows the purchases. A suspect that's
  accepted under a terminal filter explains only the cards that were used on that type.
- The notice that something is Strong outside the filter takes the place of "Nothing in this list
  stands out from luck". Both judge the whole list, and not just the names that she searched for.
  Nothing tells her of a leak that's Strong only under another terminal filter, so the help says to
  try each.
- A misused card stays in its group's total until a finding explains it. That can hide a leak that
  began after many cards had been misused. No made-up case has one so late, but her file may.
- The unaffected cards that an accepted suspect took are called at risk. The findings' at-risk
  counts on the page can add up to more than the download's at-risk rows. Above the list, the page
  says how many are set aside, counting each once, and how many unaffected cards that leaves.
- Findings that an earlier version saved may leave misused cards but no unaffected one. They're kept,
  no dossier opens, and the empty list says why.
- A misused card that two findings explain is credited to the earlier.
- The download needs a finding. Its last column, "Also at", names a card's later findings as the page
  does, joined by "; ". A misused card that no finding explains has only its number and status.
- A leak's own mark is "Found" if a finding at that merchant shares a week with it, and isn't
  confined to another terminal. It says so if the weeks differ, or else if one of the leak's
  terminals was left out. If the weeks differ and the leak isn't wholly found, it's "Found only in
  part".
- For the headline, a leak is wholly found when her findings, taken together, cover each of its weeks
  at each terminal that leaked. Wider weeks do no harm, and nor does covering it with several.
- Undo is offered for ten seconds after an acceptance or a Reopen. The offer ends sooner if she
  accepts, reopens another or changes case, and an Undo makes no further offer. There's none for a
  step that another tab had just taken.
- Undo puts a reopened finding back in its old place, and that's saved. If another tab has changed
  this case's findings meanwhile, it changes nothing and says so. A change that the other tab has
  since taken back doesn't count.
- Two tabs that save within a few milliseconds may lose one change, since a browser has no lock on
  its storage. In a trial at 20 ms apart, both were kept.

## Choices about her file

- A line of nothing but commas is blank, since that's how a spreadsheet writes one. A row with more or
  fewer cells than the heading is bad. Lines are numbered as an editor does, blank ones included.
- An Amount has at most two decimals, and no sign, "$" or comma. 35.5 is taken as 35.50.
- The latest row sets the weeks, even if its card is left out.
- If a card has several frauds on its first day of misuse, and one has only a date, that one may have
  been the first. So the statement gives no time for the first fraud, and nothing on that day counts.
- A file is known by the SHA-256 of its bytes, so even other line endings make it another file. Its
  findings are saved with each merchant's position among the names, and not the name.
- Her case's address is `?case=file`, whichever file is open.
- "Download cards" puts a ' before a card that a spreadsheet would change, such as 007 or one of
  sixteen digits, and before any name that could run as a formula.
- More than eight regions are in a menu, and a day with more than 28 tiles has them side by side. On a
  card's timeline, visits of one kind in the same hour share a mark, and one with only a date is drawn
  at the start of its day.

## The code

Everything is in site/src, with each file's tests beside it. Tests that span several files are in
tests/, and what tests share is in tests/support/. The plain models are in model.tests,
file_model.tests and advice_model.tests, and the random sessions are in session.tests.

- **The rules** have no vars or views: quarter, setting, cards, tally, scan, ranking, findings,
  audit, chance, advice, wave, verdict and report.
- **A case** comes from cases. A made-up one is from town, simulation and practice, and hers is from
  purchase_file and intake.
- **The state** is in desk, and what's saved is in notebook. **The views** are in views/.

The page uses Stet's look, data_table, dialog, toasts, tooltips, list_keys, icons and the file button
of uploads. It leaves out these parts:

- uploads' queue and drop zone, because nothing is sent and she opens one file at a time.
- widgets/range_slider, because a grid can show every window's gap as well as choose one.
- widgets/combobox and data_table's filters, because a filter has at most thirty fixed choices, and
  the terminal changes the counts and not just which rows show.
- data_table's cards on a phone, which made each suspect three times as tall.
- extra/undo, because only the latest step is on offer, and it has to allow for another tab's changes.
