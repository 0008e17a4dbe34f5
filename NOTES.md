# Notes

## What must always hold
1. My receipt lists and charges every piece on my tray exactly once, alone or within one deal. Its
   charges are whole centavos, and add up to my total, however a deal's uses are put together.
2. I never pay more than the ordinary prices add up to, than I would at a lower step limit, or than
   I would without my card at the same limit. That holds even if the search was cut short.
3. The order in which my pieces are entered never changes my price.
4. A deal is only given on the owner's terms: the right pieces and the right price. Reading down my
   receipt, use by use, no token is spent before I hold it.
5. A deal never costs me more than its pieces, over all its uses, unless another deal on my receipt
   spends a token that it earns.
6. My card afterwards has exactly what I brought, plus what the receipt earns, less what it spends,
   however a deal's uses are put together.
7. If the receipt says that the search finished, there's no cheaper way to ring up my whole tray
   with my card, and none as cheap leaves more tokens on the card.
8. The whole tray never takes more steps than its limit, or twice that with a card.
9. A comment after an item on my tray, or after a member of a group, never hides another behind a
   comma.

## Other rules

### Menus and trays
- A line ends at LF, CR LF or CR, or at any of Unicode's other line breaks: a vertical tab, a form
  feed, U+0085, U+2028 or U+2029.
- A comment is a line that begins with `#`, or the rest of a line after a `#` that stands alone. So
  `Combo #1` is a title, and a name such as `pan #` is refused.
- The menu's own words, such as `piece` and `kept`, are written in lower case.
- Pieces, groups and tokens can't share a name. A name begins with a letter and has no comma or
  colon. Accents count, so `cafe` isn't `café`. A deal's title is free text, and may be repeated.
- A price may begin with `$`. One with a comma, or more than two decimal places, is refused.
- A percentage is whole, from 1 to 100. It comes off each piece separately, and a fraction of a
  centavo goes to the customer.
- A deal with no set price, no discount and no token to earn is refused, as a likely mistake.
- An empty tray costs $0.00. A tray with anything that isn't a piece on the menu is refused whole.

### Cards
- A card may have a spare comma, as a tray may. A line break in it is only a space, and a `#` is
  part of a name.
- If the menu has a token called `nothing`, a card names it with a count or a comma, as in
  `1 nothing` or `nothing,`.
- A card that ends with more than 1,000,000 of a token is printed in full, and is refused on the
  next visit.

### Which receipt is given
- A discount falls on whichever pieces make the tray cheapest. So in "three for two" on a group, the
  free one is the dearest of the three.
- A deal that costs more than its pieces is still used if its token saves more than the difference.
  A part that's cut short may use it more often than it has to.
- Between equally cheap receipts that leave as many tokens, the choice is arbitrary, but it's the
  same for the same menu, tray, card and step limit.
- If a part costs the same with the card and without, the plan that was found with it is used.

### The step limit
- If `--steps` is given twice, the last one counts, but both have to be valid.
- If no deal is within reach, the search has finished, even at `--steps 0`.
- An equal share of the limit is rounded down, and steps that one part doesn't need go to the
  others.
- With a card, a search that's sure of the total but not yet of the count of tokens is unfinished,
  and its last line is the usual one. A higher limit may leave fewer tokens, if it saves money.

### The order of entries
- In a part that's stuck, no deal moves down. A deal's uses are joined where their tokens, taken
  oldest first, all come from above the entry, and then wherever they're neighbours. That may give
  more entries than the fewest that are possible.
- Deals that ask for a token on the card are first used in the order that they would be if they
  didn't ask. But if another deal can use that token up, they come first in their part.
