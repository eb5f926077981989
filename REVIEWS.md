# Reviews

## 2027-01-09, at 96b7f6e

One small bug was found. No count, rank or download row was wrong.

### What was tried

All of this was on the built site, in Chromium.

- 65 random files with odd names, many ties and both forms of Time, each worked for 14 steps of
  filtering, choosing a window, accepting, reopening, undoing and reloading. The list, dossier,
  statements, findings and download matched a model written for this review, in 5,871 comparisons.
- Odd Times and Amounts, years from 0000 to 9999, each kind of line ending, quotes, a byte-order mark,
  UTF-16, the same rows twice, and each limit and one past it.
- Double clicks, Back, sorting, searching, replacing a file and getting its findings back, two tabs,
  full storage, damaged storage and a phone's width.
- 200,000 rows opened in 1.4 s, and clicks took about 0.3 s with 40 findings. With 40 more columns
  (139 MB) it took 7 s, and with 100 more (331 MB) 14 s.

### Bugs

1. **A file of more than about 512 MiB gets a panic, and not a refusal.**
   - Input: the ticket's days.csv, followed by 11 million copies of the line
     `C2,2025-03-13 10:00,Deli 9,West,Counter,12.00,No` (539 MB). Nine million varied rows (610 MB) do
     the same, and a bank's whole quarter could be that large.
   - Right answer: "… wasn't opened. It has more than 200,000 rows, which is the most that the page
     takes." README.md says that such a file is refused with the reason, and with 10 million copies
     (490 MB) it is.
   - What it did: it threw an uncaught error, and said only "Something went wrong." She isn't told
     that the file wasn't opened, or why. The case that was open stays, and nothing is lost.

### For the owner to decide

Each of these was seen, and could hurt an analyst, though it may be what's wanted. Worst first.

1. **She can be told to stop while a merchant has a Strong window.** The list labels only the window
   with the widest gap. Take 100 misused cards and 1,000 unaffected ones. At Mart, 10 misused cards
   buy on 2025-02-04, and 41 others and 400 unaffected ones on 2025-02-11. The frauds are on
   2025-03-20. The list has Mart for Feb 3–16 at +11.0, as Chance, under "Nothing in this list stands
   out from luck", and the help says to stop there. Yet choosing Feb 3–9 gives 10 of 100 against 0 of
   1,000, which is Strong. Following the Strong leads in made-up cases 1 to 2,500 never ended so, but
   in seven a merchant that was listed as Possible had a Strong window.
2. **A leak whose cards are misused the same day vanishes, if the file has only dates.** This is
   README.md's open question. Ten cards use one ATM on 2025-03-20 and are misused that day, and none
   of 100 unaffected cards uses it. The list is empty, and doesn't say that ten purchases were dropped
   for want of a time.
3. **An earlier wave of fraud can hide a later leak.** 80 cards are misused on 2025-01-15, with no
   shop in common before that. 20 more buy at Mart on 2025-03-04 and are misused on 2025-03-20, and
   200 of 1,000 unaffected cards buy there that week. Mart took every misused card that could still
   count, against 20% of the others, but it isn't listed. The owner has kept this rule before, when
   there were only made-up cases.
4. **One mistyped date moves all 13 weeks.** In days.csv, change C2's 2025-03-13 to 2025-06-13. It
   opens with 4 rows used and 6 left out, and Kwik Gas is gone. The page gives those counts and the
   weeks, but not the row that set them.
5. **A card that was first misused before the 13 weeks isn't in "Download cards".** Add to days.csv a
   fraud on D1 on 2024-12-22, and a purchase by D1 at Kwik Gas on 2025-03-05. Accept Kwik Gas, and D1
   has no row. The page counts the rows that were left out, but not the misused cards among them.
6. **Names are taken exactly as written.** Give one of days.csv's Kwik Gas rows two spaces in the
   name, and the list has two rows that both read "Kwik Gas", each at +50.0. "KWIK GAS" splits it
   too. The other way round, cards that a spreadsheet has rounded to 4.11111E+15 become one card.
7. **Saving her file again can hide its findings.** The same rows with other line endings open with
   no findings, and no word that there were any. They come back only with the original bytes.
8. **Two tabs that accept in the same millisecond lost one finding in each of six tries,** though they
   were on different cases. The losing tab still said that it had explained the cards. The owner has
   accepted this before.
9. **The download doesn't mark every cell that a spreadsheet may change.** The card MAR12 and the
   merchant 7-11 get no ', and a spreadsheet may take either for a date. None was at hand to try.
