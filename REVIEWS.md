# Reviews

## 2027-01-09, at 96b7f6e

One small bug was found. No count, rank or download row was wrong.

### What was tried

All of this was on the built site, in Chromium.

- 65 random files with odd names, many ties and both forms of Time, each worked for 14 steps of
  filtering, choosing a window, accepting, reopening, undoing and reloading. The list, dossier,
  statements, findings and download matched a model written for this review, in 5,871 comparisons.
- Odd Times and Amounts, years from 0000 to 9999, each kind of line ending, quotes, a byte-order mark,
  UTF-16, the same rows twice, and each limit and one past it.
- Double clicks, Back, sorting, searching, replacing a file and getting its findings back, two tabs,
  full storage, damaged storage and a phone's width.
- 200,000 rows opened in 1.4 s, and clicks took about 0.3 s with 40 findings. With 40 more columns
  (139 MB) it took 7 s, and with 100 more (331 MB) 14 s.

### Bugs

1. **A file of more than about 512 MiB gets a panic, and not a refusal.**
   - Input: the ticket's days.csv, followed by 11 million copies of the line
     `C2,2025-03-13 10:00,Deli 9,West,Counter,12.00,No` (539 MB). Nine million varied rows (610 MB) do
     the same, and a bank's whole quarter could be that large.
   - Right answer: "… wasn't opened. It has more than 200,000 rows, which is the most that the page
     takes." README.md says that such a file is refused with the reason, and with 10 million copies
     (490 MB) it is.
   - What it did: it threw an uncaught error, and said only "Something went wrong." She isn't told
     that the file wasn't opened, or why. The case that was open stays, and nothing is lost.

### For the owner to decide

Each of these was seen, and could hurt an analyst, though it may be what's wanted. Worst first.

1. **She can be told to stop while a merchant has a Strong window.** The list labels only the window
   with the widest gap. Take 100 misused cards and 1,000 unaffected ones. At Mart, 10 misused cards
   buy on 2025-02-04, and 41 others and 400 unaffected ones on 2025-02-11. The frauds are on
   2025-03-20. The list has Mart for Feb 3–16 at +11.0, as Chance, under "Nothing in this list stands
   out from luck", and the help says to stop there. Yet choosing Feb 3–9 gives 10 of 100 against 0 of
   1,000, which is Strong. Following the Strong leads in made-up cases 1 to 2,500 never ended so, but
   in seven a merchant that was listed as Possible had a Strong window.
2. **A leak whose cards are misused the same day vanishes, if the file has only dates.** This is
   README.md's open question. Ten cards use one ATM on 2025-03-20 and are misused that day, and none
   of 100 unaffected cards uses it. The list is empty, and doesn't say that ten purchases were dropped
   for want of a time.
3. **An earlier wave of fraud can hide a later leak.** 80 cards are misused on 2025-01-15, with no
   shop in common before that. 20 more buy at Mart on 2025-03-04 and are misused on 2025-03-20, and
   200 of 1,000 unaffected cards buy there that week. Mart took every misused card that could still
   count, against 20% of the others, but it isn't listed. The owner has kept this rule before, when
   there were only made-up cases.
4. **One mistyped date moves all 13 weeks.** In days.csv, change C2's 2025-03-13 to 2025-06-13. It
   opens with 4 rows used and 6 left out, and Kwik Gas is gone. The page gives those counts and the
   weeks, but not the row that set them.
5. **A card that was first misused before the 13 weeks isn't in "Download cards".** Add to days.csv a
   fraud on D1 on 2024-12-22, and a purchase by D1 at Kwik Gas on 2025-03-05. Accept Kwik Gas, and D1
   has no row. The page counts the rows that were left out, but not the misused cards among them.
6. **Names are taken exactly as written.** Give one of days.csv's Kwik Gas rows two spaces in the
   name, and the list has two rows that both read "Kwik Gas", each at +50.0. "KWIK GAS" splits it
   too. The other way round, cards that a spreadsheet has rounded to 4.11111E+15 become one card.
7. **Saving her file again can hide its findings.** The same rows with other line endings open with
   no findings, and no word that there were any. They come back only with the original bytes.
8. **Two tabs that accept in the same millisecond lost one finding in each of six tries,** though they
   were on different cases. The losing tab still said that it had explained the cards. The owner has
   accepted this before.
9. **The download doesn't mark every cell that a spreadsheet may change.** The card MAR12 and the
   merchant 7-11 get no ', and a spreadsheet may take either for a date. None was at hand to try.

## 2027-01-09, a second review, at 31a528d

No new bug was found. The code is as it was for the review above, so its bug and gaps still stand.

### What was tried

All of this was on the release build, in Chromium, and it goes where the review above didn't.

- The charts and labels. 45 random files were each worked for 25 steps, by mouse and keyboard, at
  three widths. The tiles, bars, grid of windows, plot, timelines, arrows and labels matched a new
  model, with Fisher's test in whole numbers, in 10,505 comparisons.
- The answer. Following the Strong leads in made-up cases 6 to 305 ended with "You found every leak."
  in 256, and each time the download had every card that was used at a leak.
- Things that overlap: two files chosen at once, a file that opens under a statement, Back and Forward
  under a dialog, Undo after another tab's finding, and a held Enter on Accept and Reopen.
- The browser: killed just after Accept or Reopen, storage blocked, a frozen tab, plain HTTP, five
  time zones and languages, and odd addresses. No card, merchant or file name that was looked for
  afterwards was in its profile.
- 34 odd files, such as two exports joined, one cut short, cells of several lines, stray quotes, names
  like `__proto__`, and the page's own download of cards.
- 200,000 rows on one card, with long names, or all bad, and a million blank rows. The slowest was
  199,998 cards misused on one day, which took 5 s to open and up to 3 s for a click.

### For the owner to decide

Each of these was seen, and follows from a rule or a choice that may be what's wanted. Worst first.

1. **Accepting a real leak can make an innocent merchant a Strong second source.** On 2025-02-04,
   1,000 cards buy at East Mart and 1,000 others at West Mart. On 2025-03-20, 30 of each are misused
   for no shop's fault, and so are 100 more of East Mart's. Only East Mart is listed, which is right.
   Accept it, and West Mart comes first, at +47.3 (30 of 30, and 970 of 1,840) and Strong. Accept that
   too, and its 970 unaffected cards are called at risk. East Mart's misused customers were set aside
   and its unaffected ones weren't, so a shop with other customers looks guilty. README.md gives that
   choice, but the only cost that it names is a missed leak.
2. **Cards that are seldom used make a big shop Strong, with no leak.** Of 100 misused cards and 1,000
   unaffected ones, 80% of each buy at Superstore and 10% of each at Deli, on 2025-02-04. Nothing is
   listed. Add 1,000 unaffected cards that only pay one bill, on 2025-03-20. Superstore is now at +40.0
   and Strong, and Deli at +5.0 and Chance. So size does pay if misused cards are the busier ones, and
   the help doesn't tell her to choose unaffected cards that are used as much.
3. **A leak of more than four weeks can leave exposed cards off the download.** Cafe leaks for six
   weeks from 2025-01-20. Its 20 misused cards buy there every week, and 120 of 1,000 unaffected cards
   buy there once, 20 in each week. The list offers only Jan 20–26. She can choose Jan 20 – Feb 16,
   which puts 80 cards at risk. The last two weeks then have no misused card left, so they can't be
   accepted, and their 40 cards get no row.
4. **Two stray quotes in an ignored column swallow the rows between them.** Add a Memo column to
   days.csv, empty but for `"gift` on line 2 and `TV 42"` on line 6. That's valid CSV, with one cell of
   five lines. It opens with "5 rows used and 1 left out" of her ten, A7 is unaffected, and the list is
   empty. Nothing says that a row ran over several lines.
5. **A filter outlasts Accept, and can hide the second source.** In "The autumn wave", choose Fuel pump
   and accept Gull Point Fuel. The list says "Nothing in this list stands out from luck", and the help
   says to stop. Under All types, Boathouse Grill is at +49.7 and Strong.
6. **A refusal can quote a cell that looks right.** With a no-break space in Fuel pump, she reads
   "Terminal “Fuel pump” isn’t Counter, Kiosk, Fuel pump, ATM or Web." A Time with two spaces before its
   hour is shown with one, just like the example that follows it.
7. **In a high-contrast theme (forced colors), the charts lose their marks.** "Week by week" is blank,
   the tiles all look alike, and the timelines show no purchase that counts and no first fraud. The
   figures can still be read.
