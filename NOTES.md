# Notes

## Open questions
None.

## What must always hold
1. Every piece on my tray is charged exactly once, alone or within one deal.
2. My total is a whole number of centavos, and it's the sum of the lines on my receipt.
3. I never pay more than the ordinary prices add up to, even if the search was cut short.
4. The order in which my pieces are entered never changes my price.
5. A deal is only given on the owner's terms: the right pieces, the right price, and no token
   spent before it's earned.
6. If the receipt says that the search finished, there's no cheaper way to ring up my whole tray.
7. The whole tray never takes more steps than its limit, and a higher limit never gives me a dearer
   receipt.
8. A comment after an entry on my tray never hides another entry behind a comma.

## Other rules
- A token lasts for one tray: every tray starts with none, and those left over are worth nothing.
- A discount falls on whichever pieces make the tray cheapest. So in "three for two" on a group, the
  free one is the dearest of the three.
- Every deal takes at least one piece, so none only trades tokens.
- A million pieces may take gigabytes of memory, which the owner accepts.
- A percentage is whole, from 1 to 100. It comes off each piece separately, and a fraction of a
  centavo goes to the customer.
- A price may begin with `$`. One with a comma, or more than two decimal places, is refused.
- A deal that costs more than its pieces is still used if its token saves more than the difference.
- If no deal saves anything, alone or with others, none is used. Between equally cheap receipts the
  choice is arbitrary, but it's the same for the same menu, tray and step limit.
- `--steps 0` gives the ordinary prices. If no deal is within reach, that search has finished.
- An equal share of the step limit is rounded down, and steps that one part doesn't need go to the
  others. A part that's cut short may include a deal that costs extra for a token that's never
  spent.
- A deal with no set price, no discount and no token to earn is refused, as a likely mistake.
- Pieces, groups and tokens can't share a name. A name begins with a letter and has no comma or
  colon. Accents count, so `cafe` isn't `café`. A deal's title is free text, and may be repeated.
- A comment is a line that begins with `#`, or the rest of a line after a `#` that stands alone. So
  `Combo #1` is a title, and a name such as `pan #` is refused.
- A line ends at LF, CR LF or CR, or at any of Unicode's other line breaks: a vertical tab, a form
  feed, U+0085, U+2028 or U+2029.
- An empty tray costs $0.00. A tray with anything that isn't a piece on the menu is refused whole.
