# Notes

## Open questions
- **Does a token outlive the tray that earned it?** The spec doesn't say. Here it doesn't: every
  tray starts with no tokens, and those left over are worth nothing.
- **May a deal take no bread, and only trade tokens?** The spec's rules "consume pieces", so here
  every deal takes at least one.
- **Which piece is the free one in "three for two" on a group?** The spec asks for the customer's
  cheapest total, so here it's the dearest of the three, where many shops would give the cheapest.
  So if a group has both, two $3.50 bolillos get a $400 cake for nothing.
- **How good must an unfinished search be?** The spec only asks for the cheapest receipt found. Here
  all deals are searched together, so even unrelated ones multiply the steps: 14 kinds with two bulk
  deals each, and seven pieces of each kind, use up the default limit. Such a receipt may miss a
  saving on other pieces that they'd get on a tray of their own, or include a deal that costs extra
  for a token that's never spent. The alternative is to search unrelated deals separately.

## What must always hold
1. Every piece on my tray is charged exactly once, alone or within one deal.
2. My total is a whole number of centavos, and it's the sum of the lines on my receipt.
3. I never pay more than the ordinary prices add up to, even if the search was cut short.
4. The order in which my pieces are entered never changes my price.
5. A deal is only given on the owner's terms: the right pieces, the right price, and no token
   spent before it's earned.
6. If the receipt says that the search finished, there's no cheaper way to ring up my tray.
7. The search never takes more steps than its limit.
8. A comment after an entry on my tray never hides another entry behind a comma.

## Other rules
- A percentage is whole, from 1 to 100. It comes off each piece separately, and a fraction of a
  centavo goes to the customer.
- A price may begin with `$`. One with a comma, or more than two decimal places, is refused.
- A deal that costs more than its pieces is still used if its token saves more than the difference.
- If no deal saves anything, alone or with others, none is used. Between equally cheap receipts the
  choice is arbitrary, but it's the same for the same menu, tray and step limit.
- A higher step limit never gives a dearer receipt, and `--steps 0` gives the ordinary prices.
- A deal with no set price, no discount and no token to earn is refused, as a likely mistake.
- Pieces, groups and tokens can't share a name. A name begins with a letter and has no comma or
  colon. Accents count, so `cafe` isn't `café`. A deal's title is free text, and may be repeated.
- A comment is a line that begins with `#`, or the rest of a line after a `#` that stands alone. So
  `Combo #1` is a title, and a name such as `pan #` is refused.
- A line ends at LF, CR LF or CR, or at any of Unicode's other line breaks: a vertical tab, a form
  feed, U+0085, U+2028 or U+2029.
- An empty tray costs $0.00. A tray with anything that isn't a piece on the menu is refused whole.
