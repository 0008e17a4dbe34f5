# Reviews

## 2027-01-07, at 7d729e3

One small bug, in how entries are printed. No wrong total, wrong card or panic was found.

**Tried,** all on the built program:
- 100,000 drawn menus with tokens, limits and cards. A separate script read each receipt back, and
  checked its pieces, sum, tokens at each line and card. The 25,000 small ones also matched a
  brute-force search, in price and in tokens left. Another 290,000 were aimed at entries and at
  searches that are cut short.
- Odd text: byte-order marks, split accents, no-break spaces, `1,000 concha`, comments beside commas,
  odd cards and step limits, and a receipt or a menu given as a tray.
- Links, pipes and folders as input, closed streams, and a full disk.
- A million pieces in up to 10,000 kinds (at most 7 s and 2.8 GB), and 200 overlapping deals (16 s).
  With the example menu, all 200 drawn trays of up to 200 pieces finished, with a card or without.

### Bug: uses are printed apart although their tokens all come from above

    piece café: 10
    piece dona: 10
    token stamp: kept
    token star: kept
    deal Free coffee
      spend stamp
      take café: free
      earn star
    deal Star dona
      spend 2 star
      take dona: 20% off
      earn stamp
      earn star
    deal Dona stamp
      take dona: 10% off
      earn stamp

- **Input:** that menu, the tray `4 café, 6 dona`, and `--card stamp`.
- **What it did:** it printed `Free coffee`, `Dona stamp (3 times)`, `Free coffee (3 times)`, and then
  `Star dona` three times in a row.
- **The right answer:** `Star dona (2 times)`, and then one `Star dona`. The entries above have earned
  4 stars and spent none, which pays for two uses. NOTES.md says that uses are joined "where their
  tokens, taken oldest first, all come from above the entry". It allows more entries than the
  fewest, but only as a result of that rule.
- With `40 café, 60 dona`, it prints 21 `Star dona` in a row below 22 unspent stars, and later 18
  more. The totals and the cards are right.

### For the owner to decide

README.md or NOTES.md allows each of these.

1. **A search that's cut short can miss the largest saving on the tray.** Add this to the example
   menu:

       piece cake: 400
       token club
       deal Join the club
         take café
         price 35
         earn club
         limit 1
       deal Club cake
         spend club
         take cake: 50% off
         earn club

   Take 1 café, 3 cakes and 20 of every other piece, which is 224 in all. The default limit gives
   $3,715.00, with the cakes at full price, and says that it didn't finish. `--steps 20000000` gives
   $3,154.00. With 30 of each, that many steps still miss the cakes. Is that close enough?
2. **Bringing a card can cost more, and use up its stamps.** With the example menu and the default
   limit, `170 oreja, 290 bolillo, 180 garibaldi, 70 cuernito, 300 café` costs $13,425.00. With
   `--card "2 stamp"` it costs $13,427.00, and the card ends with a gold star and no stamps. Neither
   search finishes. Should a card never raise the price?
3. **A search that's cut short can charge for a useless token.** At `--steps 50`, one drawn menu
   charged $10.00 and a kept token for a $3.50 piece, to earn tokens that no deal spends and no card
   keeps. It was rare: 1 of 80,000 runs with low limits. Should such a use be left off?
4. **A deal often still has several entries** (the open questions in NOTES.md). On drawn trays of 5
   to 60 pieces from the example menu, that was 11% of receipts without a card, and 67% of those
   with 1 to 6 stamps. One is `6 oreja, 2 café` with `--card stamp`. A deal that spends a `member`
   token and earns it again prints 2,000 lines for 500 flans, which is what the ticket set out to
   end. Using such a deal twice can also split an unrelated deal that would otherwise be one entry.

## 2027-01-07, a second review, at 5818d8c

No new bug was found. The code hasn't changed since the review above, so its bug and its questions
still stand.

**Tried,** all on the built program, and where the first review didn't look:
- 40,000 drawn trays, half on the example menu, against the build from before entries (6868693).
  Each deal's uses, charges, pieces and tokens added up alike, and the totals and cards were the
  same. Every deal had one entry, in its place, whenever the tokens allowed that. One receipt had two
  entries in a row that could be one, as in the bug above. That never happened with the example menu.
- Menus that a bakery might write: points, stamps, sales or members' prices with a deal for each
  piece, and boxes of several sizes. Also a hunt for the example menu's hardest trays. Without a card,
  the worst found of 200 pieces finished within 800,000 steps. With 9 stamps, one needed just over
  the default limit, but already had its best price.
- Signals while reading, searching and printing, a terminal that goes away, pipes that don't block,
  and a writer or a reader that stalls for two minutes. No half-read tray was priced.
- The example menu cut at every byte, and given twice. Wide and invisible characters, names such as
  `deal` and `nothing`, 100,000 nested groups, a chain of 300 tokens, and cards without their quotes.

### For the owner to decide

README.md or NOTES.md allows each of these.

1. **On a tray of just 24 pieces, a member can pay more than a stranger.** This is question 2 above,
   at an everyday size. To the example menu, add `token member: kept`, and a deal like this for each
   of its 12 pieces:

       deal Member
         spend member
         take concha: 10% off
         earn member

   Take `3 concha, 2 cuernito, 2 dona, 2 garibaldi, 2 polvorón, 4 mantecada, 2 pan de muerto,
   2 bolillo, 3 telera, 2 atole`. It costs $258.00 without a card. With `--card member` it costs
   $265.50, and the search gives up after 0.3 s. `--steps 10000000` finishes in a second, at $251.30.
   So does the default limit, if the offer is written as one deal on a group. The member paid more
   than a stranger on 2 of 115 drawn trays of 24 pieces, 15 of 121 of 30, and 33 of 112 of 40.

   A blank card can do it too. Keep just the example's pieces and groups, and give each piece a deal
   that earns a kept point for each whole peso. Add one that spends 100 points for a free `bread`.
   Four of every piece then cost $620.00 without a card, and $656.00 with `--card ""`. Should the
   default limit be higher, or should a card never raise the price?
2. **A kept token can be traded away for no saving,** since all kinds count alike. Say that `gold`
   buys a free $38 flan, and another deal has `spend gold`, `take café` and `earn 2 point`, where no
   deal spends points. With both tokens kept, `café` with `--card gold` costs the ordinary price, and
   the card ends with 2 points and no gold. Should a token only be spent if that saves money?
3. **A second `--card` drops the first without a word.** With the example menu, `café` with
   `--card "2 stamp" --card "gold star"` costs $30.00 and not $15.00, and the card afterwards has no
   stamps. Should two cards be added up, or refused?
4. **A comment in a group can hide its other members.** In the example menu, write
   `group plain roll: bolillo # white, telera`. Then `10 telera` costs $40.00 and not $30.00, with no
   warning. A tray refuses such a comment. Should a `group` line refuse it too?
5. **With many kinds on the tray, even seven deals can take minutes.** Price 300 kinds from $10.00 up,
   25 centavos apart, in one group. Sell boxes of 3, 6, 12, 24, 50 and 100 for $50, $96, $185, $360,
   $740 and $1,450, and any third piece at 60% off. Three of each kind take 137 s at the default
   limit, and ten each of the first 100 kinds take 21 s. Neither search finishes. With 10,000 steps
   they take 2.5 s and 0.2 s, and cost under 2% more. Should there be a limit on time as well?
