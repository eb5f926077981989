# Common Purchase Point Finder

When many cards are misused at once, where did their details leak? This page holds 13 weeks of
made-up purchases by 1,200 cards at 44 merchants. It ranks each merchant's most suspicious weeks by
their **gap**: the share of affected cards that were used there, less the share of unaffected ones.

1. Read the list, and filter it by region or terminal type.
2. Open a suspect to see its weeks, try another window, or read the cards behind its count.
3. Accept it. The cards that it explains are set aside, its innocent neighbors fall, and any second
   source rises. Reopen the finding to bring them back.
4. When only chance is left, reveal the answer, or download the misused and at-risk cards.

There are five written cases, one of them small enough to check by hand, and thousands of random
ones. The address names the case, and findings are saved in the browser. There's no server.

    stet run --watch    # serves it at http://127.0.0.1:8080, and needs Node 22.15 or later
    stet test           # some tests need Chromium
    stet prove
    stet release        # writes the site to site/dist

It's written in Stet, whose pages are experimental. It has been tried only in Chromium.

## The rules, and what's proved

These are proved for any cards and purchases, in any order.

| Rule | Where |
|-|-|
| **A card counts once** for a merchant and window, however often it shopped there. | cards.stet, tally.stet |
| **A purchase after a card's first fraud never counts.** One counts only if it's earlier than every fraud on the card, and adding a later one changes nothing that the card points to. | cards.stet |
| **Size gains nothing.** A merchant is listed only if a greater share of affected cards went there. Adding the same share of each group to its visitors leaves its gap as it was. | ranking.stet, tally.stet |
| Every merchant that fits the filter and has a gap above zero is listed once, with the right counts, in a window with its widest gap. The widest comes first. | ranking.stet |
| Accepting a suspect sets aside just the affected cards that count for it, and no unaffected card. | findings.stet |
| A suspect can be accepted just when its gap among the remaining cards is above zero, and it then has no affected cards left. | findings.stet |

## What's only tested

- That the list of windows is complete, and how ties are broken. The whole ranking is compared with
  a slow, plain model, on generated cards and on a full-size case.
- All that the page shows and saves, including percentages, charts, each finding's cards, the
  download and the answer. Page tests read them back, mostly against the eighteen-card case, whose
  figures were worked out by hand.
- The Strong, Possible and Chance labels.
- The made-up cases. Following the Strong leads finds just the planted merchants in the four large
  written cases and in twenty random ones. In one trial of 300 random cases it blamed no innocent
  merchant, and missed a faint leak in five.

## Choices that the brief left open

- A window is one to four whole weeks, from Monday to Sunday. If a merchant's windows tie, the
  shortest wins, and then the earliest. Merchants that tie keep the order of town.stet.
- A purchase in the same minute as the first fraud doesn't count, and nor does the fraud itself.
- A card that's already been misused stays in its group's total. So late windows lean toward
  innocence.
- A region narrows the merchants, and a terminal type narrows the purchases. A suspect that's
  accepted under a terminal filter explains only the cards that were used on that type.
- Unaffected cards are never set aside. Those that an accepted suspect took are called at risk.
  A card that two findings took is at risk under both, and has a row for each in the download. So
  the findings' at-risk counts can add up to more than the number of cards at risk.
- A misused card that two findings explain is credited to the earlier.
- Luck makes wider gaps at a busy shop than at a quiet one, so a busy one can still drift up the
  list. The labels allow for that, and never change the order. They come from Fisher's exact test,
  multiplied by the 2,024 pairs of merchant and window. Strong is under 0.005, and Possible under 0.2.

## The code

Everything is in site/src, with each file's tests beside it.

- **The rules** have no vars or views: cards, tally, ranking, findings, audit, chance, wave, verdict
  and report.
- **The made-up world** is town, quarter, simulation, cases and practice.
- **The state** is in desk, and what's saved is in notebook. **The views** are in views/.

The page uses Stet's look, data_table, dialog, toasts, tooltips and icons. It leaves out these parts:

- widgets/range_slider, because a grid can show every window's gap as well as choose one.
- widgets/combobox and data_table's filters, because each filter has a few fixed choices, and the
  terminal changes the counts and not just which rows show.
- data_table's cards on a phone, which made each suspect three times as tall.
- extra/undo, because any finding can be reopened, and not only the latest.
