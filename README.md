# Common Purchase Point Finder

When many cards are misused at once, where did their details leak? This page helps a fraud analyst
find the shop. It ranks each merchant's most suspicious weeks by their **gap**, which is the share of
misused cards that were used there, less the share of unaffected cards that were. You can practice on
made-up cases, or open a file from your own bank. It runs in the browser, with no server.

It's written in Stet, whose pages are experimental, and it has been tried only in Chromium.

    stet run --watch       # serves it at http://127.0.0.1:8080, and needs Node 22.15 or later
    stet test --scripts    # runs the tests, some of which need Chromium
    stet prove             # proves the claims
    stet release           # writes the site to site/dist

## Work a case

The page opens on "The autumn wave", which has 13 weeks of made-up purchases by 1,200 cards at 44
merchants. Of those cards, 110 were misused, which the page also calls affected. The list begins:

| Merchant | Weeks | Affected | Unaffected | Gap | Label |
|-|-|-|-|-|-|
| Gull Point Fuel | Oct 19 – Nov 8 | 71.8% | 8.6% | +63.2 | Strong |
| Early Tide Coffee | Oct 19 – Nov 8 | 49.1% | 10.9% | +38.2 | Strong |
| Suds Car Wash | Oct 19 – Nov 15 | 46.4% | 13.6% | +32.8 | Strong |
| Boathouse Grill | Nov 16 – Nov 29 | 21.8% | 6.1% | +15.7 | Strong |

1. **Read the top suspect's dossier,** beside the list. Gull Point Fuel took 79 of the 110 affected
   cards, and only 94 of the 1,090 others. Strong means that luck would almost never do that. Here you
   can also try other weeks, or read the cards behind the count.
2. **Press "Accept and set aside 79 cards".** The other 94 are at risk, and are set aside too. The
   coffee shop and the car wash fall, since they were only next door, and Boathouse Grill rises to the
   top at +51.8. "Reopen" would bring the cards back, and either step can be undone.
3. **Accept Boathouse Grill,** which explains 18 more cards and leaves 13. The page now says "Nothing
   in this list stands out from luck."
4. **Before you stop, clear any filters, and try each terminal type,** since a busy shop can hide a
   leak in just one. Here none of them shows anything more.
5. **Press "Reveal the answer",** which says "You found every leak." "Download cards" gives the 266
   cards to replace, of which 110 were misused and 156 are at risk.

The menu has five written cases, of which "Eighteen cards" is small enough to check by hand, and
"Random case" deals one of thousands more. The address names the case, and your findings are saved.

## Open your own purchases

Save this as purchases.csv, press "Open purchases" and choose it. The list has just Kwik Gas, for
Mar 3 – Mar 9, with 1 of 1 affected cards and 1 of 2 unaffected ones. That's +50.0, and with so few
cards it's only Chance. For a larger sample, press "Download purchases" in a made-up case.

    Card,Time,Merchant,Region,Terminal,Amount,Fraud
    A7,2025-03-04 10:00,Kwik Gas,East,Fuel pump,40.00,No
    A7,2025-03-20,Gift Hub,Online,Web,300,Yes
    B2,2025-03-06,Kwik Gas,East,Counter,12.00,No
    007,2025-03-13 09:00,"Bean, Inc.",West,Counter,4.50,No

The file is CSV in UTF-8, with a heading row and a purchase on each row. You work it as any other
case, but it has no answer to reveal. **Your purchases are never saved or sent anywhere.**

| Column | What it holds |
|-|-|
| Card, Merchant, Region | Each is any text but empty. Cards "007" and "7" differ. A merchant has one region. |
| Time | It's a date like 2025-03-04, or a date and time like 2025-03-04 10:00, with no time zone. Seconds may follow, and are dropped. |
| Terminal | It's Counter, Kiosk, Fuel pump, ATM or Web. |
| Amount | It's dollars, like 45, 35.5 or 45.00, with at most two decimals and no sign, "$" or comma. So leave refunds out. |
| Fraud | It's Yes or No. |

## Known limits

- **Choose unaffected cards that are used about as much as the misused ones.** Cards that are seldom
  used can make a big shop Strong with no leak. The page says so, but can't detect or correct it.
- With dates alone, a leak whose cards are misused the same day isn't listed.
- One mistyped late date moves all 13 weeks.
- A leak of more than four weeks can leave exposed cards off the download.
- A misused card stays in its group's total until a finding explains it, so an earlier wave of fraud
  can hide a later leak. No made-up case has one so late, but your file may.
- Nothing warns you of a leak that's Strong only under a terminal filter that you haven't chosen.
- Luck makes wider gaps at a busy shop. In the 1,255 random cases with no leak, one of the three
  largest merchants comes first 44% of the time, against an even share of 7%, though never as Strong.
- Names are taken exactly as written, and a refusal may not show a cell's odd spaces.
- Two stray quotes, even in an ignored column, swallow the rows between them.
- A file near the size limit can hold the page for a minute or more.
- A spreadsheet may take a downloaded cell like MAR12 for a date.
- Two tabs that save within a few milliseconds may lose one change, even in different cases.
- The charts lose their marks in forced colors.

## The rules

A **window** is one to four whole weeks, from Monday to Sunday. A **suspect** is a merchant in a
window, perhaps at one type of terminal, and a **finding** is a suspect that you've accepted. A card
**counts for** a suspect if it was used there before any fraud on it.

A rule that names a file is proved there, for any cards and purchases in any order, apart from what the
next section leaves out. The others are only tested.

| Counting and ranking | Proved in |
|-|-|
| **A card counts once** for a merchant and window, however often it shopped there. | cards.stet, tally.stet, scan.stet |
| **A purchase counts just when it's sure to have come before every fraud on its card.** So a fraud doesn't count, and nor does a purchase in the same minute. Adding a purchase after the first fraud never changes which suspects the card counts for. | cards.stet |
| **Size gains nothing.** A merchant is listed only if a greater share of affected cards went there, and adding the same share of each group to its visitors leaves its gap as it was. | ranking.stet, tally.stet |
| A region narrows the merchants, and a terminal type narrows the purchases too. Every merchant that fits the filter and has a gap above zero in any window is listed once, with the right counts, in the window with its widest gap. If its windows tie, the shortest wins, and then the earliest. | ranking.stet, quarter.stet |
| The order goes by the gap alone, widest first. Merchants that tie keep the case's own order, which is that of town.stet, or for your file that of their names. | ranking.stet |
| A window that you choose has the right counts too. So has the plot, which has every merchant that fits the filter. | ranking.stet |
| The purchases behind a count are split exactly into too late, repeats and counted, and leave out other terminals. A card's statement marks the right purchases as each. | audit.stet |

| Labels and advice | Proved in |
|-|-|
| Only the labels allow for luck. They come from Fisher's exact test, multiplied by 46 windows times the case's merchants, which is 2,024 in a made-up case. Strong is under 0.005, Possible is under 0.2, and the rest is Chance. Working out Fisher's probability is only tested. | chance.stet |
| A row's label judges its own window, and the row names another just when one has a better label. That's the window with the best label, then the widest gap, with ties broken as for the row. | advice.stet, ranking.stet, quarter.stet |
| **"Nothing in this list stands out from luck"** is said only when every window of every listed merchant is Chance, and the filter hides nothing Strong. | advice.stet |
| **You're told instead that something is Strong outside the filter** just when no listed merchant is Strong in any window, and with no filter some listed merchant is. That goes for an empty list too. | advice.stet |
| Both notices judge the whole list, and not just the names that you searched for. | Only tested |

| Findings | Proved in |
|-|-|
| A suspect can be accepted just when its gap among the remaining cards is above zero, and it then has no cards left. One with a terminal type takes only the cards that were used on that type. | findings.stet |
| **A card that counts for a finding has no part in any gap or label,** whether or not it was misused. All the other cards are compared, so a Reopen brings back those that no other finding took. | findings.stet |
| Every misused card is either unexplained, or credited to just the earliest finding that explains it. It has one tile, on the day of its first fraud, marked as set aside, explained by the open suspect, or left over. | findings.stet, wave.stet |
| A finding's **at-risk** cards are all the unaffected cards that count for it. So the findings' at-risk counts can add up to more than the download's at-risk rows. | findings.stet |
| Above the list, the page says how many at-risk cards are set aside, counting each once, and how many unaffected cards that leaves. | Only tested |
| Reopen takes back that one finding, and keeps the others in order, even at the same merchant. Reopening what was just accepted leaves the findings as they were. Accept, Reopen and Undo never change another case's findings. | findings.stet, notebook.stet |
| **Reopen and then Undo leaves the findings exactly as they were,** and both steps always finish. That Undo is refused just when the case's findings are no longer as the Reopen left them, as when another tab has made a change and not taken it back. It then changes nothing. | notebook.stet |
| Undo is offered for ten seconds after an acceptance or a Reopen, unless another tab had just taken that step. The offer ends sooner if you accept, reopen another or change case. An Undo is saved and makes no further offer, and one that's refused says so. | Only tested |
| **The download has one row** for every misused card in the case and every at-risk card, and none for any other, not even a misused card that was left out of your case. A row goes under the earliest finding that the card counts for, and names each later one in order. The rows go finding by finding, misused before at risk, by the card's text, and the unexplained cards come last. | report.stet |
| The download needs a finding. Its last column, "Also at", names the later findings as the page does, joined by "; ". An unexplained card has only its number and status. A ' goes before a card that a spreadsheet would change as a number, such as 007 or one of sixteen digits, and before any name that could run as a formula. | Only tested |

| Made-up cases | Proved in |
|-|-|
| A finding **matches** a leak if it's at that merchant, shares a week with it, and isn't confined to another terminal. A leak that no finding matches is "Missed", and a finding that matches no leak is "Wrongly blamed". | verdict.stet |
| A leak is **wholly found** when your findings together cover each of its weeks at each terminal that leaked, and wider weeks do no harm. If every finding that matches it has exactly its weeks, it's "Found" when it's wholly found, and otherwise "Found, but at only one terminal". If the weeks differ, it's "Found, but your weeks differ" when it's wholly found, and otherwise "Found only in part". | verdict.stet |
| **The headline begins "You found every leak"** just when there was a leak, none was missed, and each is wholly found. It adds "but blamed too much" just when a merchant was wrongly blamed. If none was missed but one isn't wholly found, it's "You found only part of a leak.", whoever else you blamed. The other headlines are only tested. | verdict.stet |
| "Random case" never deals a written one. | cases.stet |

| Your file | Proved in |
|-|-|
| The columns may come in any order, and others are ignored. So are spaces around a cell, letter case in headings, Terminal and Fraud, and lines that are blank or have nothing but commas. | Only tested |
| **A file opens whole or changes nothing.** It's refused, with the reason, if it can't be read as CSV, lacks or repeats a column, puts a merchant in two regions, or has a bad row anywhere. A row is bad if a cell is, or if it has more or fewer cells than the heading. You're told how many rows are bad, and what's wrong with the first five. Lines are numbered as an editor does, blank ones included. | Only tested |
| **A file can have up to 200,000 rows, 500 merchants and 30 regions,** counting the rows that are left out. One of more than 500 MB (524,288,000 bytes) is refused without being read, and a smaller one is refused if the browser reports that it has no room. | Only tested |
| A file is also refused if it leaves no misused card or no unaffected one. If none of these reasons applies, it opens. | intake.stet |
| **Each row is used or counted as left out.** The case covers the 13 weeks that end with the latest row's week, even if that row is left out. A row is used just when it's in those weeks and its card wasn't misused before them. It's then one purchase on that card, with its merchant, date, any time, terminal, amount and fraud. Leaving rows out never makes a misused card look unaffected, or puts its first fraud later. | intake.stet, quarter.stet |
| The case has just the cards, merchants and regions of the rows that are used, each in order of their text, by Unicode code point. A merchant has just the terminals that those rows show. | intake.stet |
| **The order of the rows changes nothing** in the cards, merchants, regions, weeks or counts of rows, and so it changes no count, rank or download. | intake.stet |
| Your case goes by its file's name, and stays on the menu until you open another file or reload. Its address is always `?case=file`, and reloading it asks for the file again. | Only tested |

| A date alone | Proved in |
|-|-|
| Any row may have only a date, even on a card whose other rows have times. It sets the weeks, and is used or left out, as any row of that day would be. A card's purchases go by time, and those with only a date are at the top of their day. | intake.stet |
| **If a purchase or a fraud has only a date, the purchase counts only if it's on an earlier day.** So it came first, whatever times the bank left out. One on the same day is too late to count, even where the statement lists it above the fraud. | cards.stet |
| A card's first fraud has a time just when every fraud on that day has one, since any that hasn't may have been the first. | cards.stet |
| The page never shows a time of day that your file didn't give. A statement shows just the date, and a timeline draws the visit at the start of its day. | Only tested |

| Saving and layout | Proved in |
|-|-|
| Findings outlast a reload, and two tabs keep each other's. If any saved text can't be right, all of it is left out, and the page says so. | Only tested |
| Findings that an earlier version saved are kept. If they leave misused cards but no unaffected one, no dossier opens, and the empty list says why. | Only tested |
| **Your file's findings come back for exactly the same contents,** under any name, and never show for another file, even one that differs only in its line endings. All that's saved is the SHA-256 of its bytes, and its findings, which give each merchant's position among the names and not the name. | Only tested |
| The page fits a phone, even with long names. More than eight regions are in a menu, and a day with more than 28 tiles has them side by side. On a timeline, visits of one kind in the same hour share a mark. | Only tested |
| The keyboard reaches every button outside the dialogs, and no tooltip is for the mouse alone. The tiles are one stop for Tab, and the left and right arrows go through them. | Only tested |

## What the proofs leave out

The proofs cover the working, and not what goes in or comes out. Reading your file, the browser's
storage, which cards, filter or suspect the page passes in, and all that it draws or writes out are
only tested. Outside Reopen and its Undo, the proofs don't rule out a panic, where a step stops with
"Something went wrong." An index or a sum that the compiler can't prove safe is checked at run time.

By package.stet, the compiler also checks that nothing makes a request or a link, and that only the
answer asks for a case's true sources, only the notebook uses storage and only the desk changes the
address. What those two put there is only tested.

## What the tests do

- They read the page back against the eighteen cards, whose figures were worked out by hand, and they
  follow both of the examples above.
- They compare it with slow, plain models, on full-size cases, on files drawn at random, on sixteen
  drawn cases for the labels and advice, and through 22 random sessions, some with two tabs.
- They check Fisher's probability against exact counting for up to 45 cards, and just either side of
  each limit for 1,200.
- They check that a made-up case's cards have different numbers, and that following the Strong leads
  finds just the planted merchants in the four large written cases and twenty random ones. In one trial
  of all 9,994 random cases, it blamed an innocent merchant in 6 and missed a leak in 44.
- test/largest_file.mjs times 200,000 rows with 2,000 misused cards in Chromium. They open in about
  2 s, and a click takes under 0.7 s. test/too_large.mjs tries files of up to 8 GiB.

Two things were only tried by hand. Findings outlast a killed browser, and a file with 99,000 misused
cards opens in 4 s and takes under 2 s for a click.

## The code

Everything is in site/src. Start with cards.stet and tally.stet, which define a count and a gap.

- **The rules** have no vars or views. They're in quarter, setting, cards, tally, scan, ranking,
  findings, audit, chance, advice, wave, verdict and report.
- **A case** comes from cases. A made-up one is from town, simulation and practice, and a file's is
  from purchase_file and intake.
- **The state** is in desk, and what's saved is in notebook. **The views** are in views/.
- **A file's tests** are beside it. Those that span several files are in tests/, by subject, and what
  they share is in tests/support/. The plain models are model.tests, file_model.tests and
  advice_model.tests. Keep them and every spec function apart from the code that they check.

The page uses Stet's look, data_table, dialog, toasts, tooltips, list_keys, icons and the file button
of uploads. It leaves out these parts:

- uploads' queue and drop zone, because nothing is sent and you open one file at a time.
- widgets/range_slider, because a grid can show every window's gap as well as choose one.
- widgets/combobox and data_table's filters, because a filter has at most thirty fixed choices, and
  the terminal changes the counts and not just which rows show.
- data_table's cards on a phone, which would make each suspect three times as tall.
- extra/undo, because only the latest step is on offer, and it has to allow for another tab's changes.
