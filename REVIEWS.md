# Reviews

## 2027-01-07, at 7d729e3

One small bug, in how entries are printed. No wrong total, wrong card or panic was found.

**Tried,** all on the built program:
- 100,000 drawn menus with tokens, limits and cards. A separate script read each receipt back, and
  checked its pieces, sum, tokens at each line and card. The 25,000 small ones also matched a
  brute-force search, in price and in tokens left. Another 290,000 were aimed at entries and at
  searches that are cut short.
- Odd text: byte-order marks, split accents, no-break spaces, `1,000 concha`, comments beside commas,
  odd cards and step limits, and a receipt or a menu given as a tray.
- Links, pipes and folders as input, closed streams, and a full disk.
- A million pieces in up to 10,000 kinds (at most 7 s and 2.8 GB), and 200 overlapping deals (16 s).
  With the example menu, all 200 drawn trays of up to 200 pieces finished, with a card or without.

### Bug: uses are printed apart although their tokens all come from above

    piece café: 10
    piece dona: 10
    token stamp: kept
    token star: kept
    deal Free coffee
      spend stamp
      take café: free
      earn star
    deal Star dona
      spend 2 star
      take dona: 20% off
      earn stamp
      earn star
    deal Dona stamp
      take dona: 10% off
      earn stamp

- **Input:** that menu, the tray `4 café, 6 dona`, and `--card stamp`.
- **What it did:** it printed `Free coffee`, `Dona stamp (3 times)`, `Free coffee (3 times)`, and then
  `Star dona` three times in a row.
- **The right answer:** `Star dona (2 times)`, and then one `Star dona`. The entries above have earned
  4 stars and spent none, which pays for two uses. NOTES.md says that uses are joined "where their
  tokens, taken oldest first, all come from above the entry". It allows more entries than the
  fewest, but only as a result of that rule.
- With `40 café, 60 dona`, it prints 21 `Star dona` in a row below 22 unspent stars, and later 18
  more. The totals and the cards are right.

### For the owner to decide

README.md or NOTES.md allows each of these.

1. **A search that's cut short can miss the largest saving on the tray.** Add this to the example
   menu:

       piece cake: 400
       token club
       deal Join the club
         take café
         price 35
         earn club
         limit 1
       deal Club cake
         spend club
         take cake: 50% off
         earn club

   Take 1 café, 3 cakes and 20 of every other piece, which is 224 in all. The default limit gives
   $3,715.00, with the cakes at full price, and says that it didn't finish. `--steps 20000000` gives
   $3,154.00. With 30 of each, that many steps still miss the cakes. Is that close enough?
2. **Bringing a card can cost more, and use up its stamps.** With the example menu and the default
   limit, `170 oreja, 290 bolillo, 180 garibaldi, 70 cuernito, 300 café` costs $13,425.00. With
   `--card "2 stamp"` it costs $13,427.00, and the card ends with a gold star and no stamps. Neither
   search finishes. Should a card never raise the price?
3. **A search that's cut short can charge for a useless token.** At `--steps 50`, one drawn menu
   charged $10.00 and a kept token for a $3.50 piece, to earn tokens that no deal spends and no card
   keeps. It was rare: 1 of 80,000 runs with low limits. Should such a use be left off?
4. **A deal often still has several entries** (the open questions in NOTES.md). On drawn trays of 5
   to 60 pieces from the example menu, that was 11% of receipts without a card, and 67% of those
   with 1 to 6 stamps. One is `6 oreja, 2 café` with `--card stamp`. A deal that spends a `member`
   token and earns it again prints 2,000 lines for 500 flans, which is what the ticket set out to
   end. Using such a deal twice can also split an unrelated deal that would otherwise be one entry.
