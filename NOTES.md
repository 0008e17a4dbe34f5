# Notes

## Open questions
None.

## What must always hold
1. Every piece on my tray is charged exactly once, alone or within one deal.
2. My total is a whole number of centavos, and it's the sum of the lines on my receipt.
3. I never pay more than the ordinary prices add up to, even if the search was cut short, and with a
   card too.
4. The order in which my pieces are entered never changes my price.
5. A deal is only given on the owner's terms: the right pieces and the right price. Reading down my
   receipt, use by use, no token is spent before I hold it.
6. If the receipt says that the search finished, there's no cheaper way to ring up my whole tray
   with my card, and none as cheap leaves more tokens on the card.
7. The whole tray never takes more steps than its limit, or twice that with a card, and a higher
   limit never gives me a dearer receipt, with a card or without.
8. A comment after an entry on my tray, or after a member of a group, never hides another behind a
   comma.
9. My card afterwards has exactly what I brought, plus what the receipt earns, less what it spends.
10. Printing uses together never changes what I pay, or what's on my card afterwards.
11. My receipt lists every piece once, and its charges add up to my total.
12. With a card, I never pay more than I would without one, at the same step limit.
13. A deal never costs me more than its pieces, over all its uses, unless another deal on my receipt
    spends a token that it earns.

## Other rules
- A tray starts with just the card's tokens. A token that isn't kept is worth nothing once the tray
  is rung up, and nor is a kept one if there's no card.
- A card may have a spare comma, as a tray may. A line break in it is only a space, and a `#` is
  part of a name. A second `--card` is refused, even if it's blank or the same as the first.
- If `--steps` is given twice, the last one counts, but both have to be valid.
- `--card nothing` is an empty card, even if the menu has a token of that name. With a count or a
  comma, as in `1 nothing` or `nothing,`, the word names a token.
- A card that ends with more than 1,000,000 of a token is printed in full, and is refused on the
  next visit.
- In a part whose deals can't each be listed as one entry, no deal moves down. A deal's uses are
  joined where their tokens, taken oldest first, all come from above the entry, and then wherever
  they're neighbours. That may give more entries than the fewest that are possible.
- Deals that ask for a token on the card are first used in the order that they would be if they
  didn't ask. But if another deal can use that token up, they come first in their part.
- `kept` is written in lower case, like the menu's other words.
- A discount falls on whichever pieces make the tray cheapest. So in "three for two" on a group, the
  free one is the dearest of the three.
- Every deal takes at least one piece, so none only trades tokens.
- A million pieces may take gigabytes of memory, which the owner accepts.
- A percentage is whole, from 1 to 100. It comes off each piece separately, and a fraction of a
  centavo goes to the customer.
- A price may begin with `$`. One with a comma, or more than two decimal places, is refused.
- A deal that costs more than its pieces is still used if its token saves more than the difference.
- A receipt at the ordinary prices has a deal only if the card ends with more tokens than it began
  with. Between equally cheap receipts that leave as many, the choice is arbitrary, but it's the
  same for the same menu, tray, card and step limit.
- With a card, a search that's sure of the total but not yet of the count of tokens is unfinished,
  and its last line is the usual one. A higher limit may leave fewer tokens, if it saves money.
- If a part costs the same with the card and without, the plan that was found with it is used.
- `--steps 0` gives the ordinary prices. If no deal is within reach, that search has finished.
- An equal share of the step limit is rounded down, and steps that one part doesn't need go to the
  others. A part that's cut short may use a deal that costs extra more often than it has to, if
  another deal spends any of its tokens.
- A deal with no set price, no discount and no token to earn is refused, as a likely mistake.
- Pieces, groups and tokens can't share a name. A name begins with a letter and has no comma or
  colon. Accents count, so `cafe` isn't `café`. A deal's title is free text, and may be repeated.
- A comment is a line that begins with `#`, or the rest of a line after a `#` that stands alone. So
  `Combo #1` is a title, and a name such as `pan #` is refused.
- A line ends at LF, CR LF or CR, or at any of Unicode's other line breaks: a vertical tab, a form
  feed, U+0085, U+2028 or U+2029.
- An empty tray costs $0.00. A tray with anything that isn't a piece on the menu is refused whole.
