# Notes

## Open questions
- **Does a token outlive the tray that earned it?** The spec doesn't say. Here it doesn't: every
  tray starts with no tokens, and those left over are worth nothing.
- **May a deal take no bread, and only trade tokens?** The spec's rules "consume pieces", so here
  every deal takes at least one.

## What must always hold
1. Every piece on my tray is charged exactly once, alone or within one deal.
2. My total is a whole number of centavos, and it's the sum of the lines on my receipt.
3. I never pay more than the ordinary prices add up to, even if the search was cut short.
4. The order in which my pieces are entered never changes my price.
5. A deal is only given on the owner's terms: the right pieces, the right price, and no token
   spent before it's earned.
6. If the receipt says that the search finished, there's no cheaper way to ring up my tray.
7. The search never takes more steps than its limit.
