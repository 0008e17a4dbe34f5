# charola

charola prices a tray of bread (a *charola*) by a bakery's deals. The owner writes a menu of pieces
and deals, such as six sweet rolls for a set price, or a stamp that buys a drink at half price. For
each tray, charola searches the ways that those deals can be combined, prints the cheapest receipt
that it found, and says whether the search finished.

## Pricing a tray

Build the program with `stet build`, which writes `tmp/main`. Then give it a menu and a tray:

    $ echo "café, 4 concha, oreja, 2 dona, 3 bolillo" | tmp/main examples/esperanza.menu
    Half a dozen sweet rolls   $72.00
      4 concha
      1 oreja
      1 dona
      (earns 1 stamp)
    Drink at half price        $15.00
      1 café, 50% off
      (spends 1 stamp)
    1 dona                     $13.50
    3 bolillo                  $10.50

    At ordinary prices        $139.50
    You save                   $28.50
    TOTAL                     $111.00

    Search finished: no receipt is cheaper.

The command line is `MENU [TRAY] [--card TOKENS] [--steps N]`.

- `MENU` is the owner's file of pieces and deals.
- `TRAY` is a file of items such as `4 concha`, with commas or line breaks between them. If it's
  left out, the tray is read from standard input.
- `--card` gives the tokens that a regular customer has brought.
- `--steps` limits the search, and is 1,000,000 by default. With the example menu, that many steps
  take about a second, and are enough for a mixed tray of 200 pieces. If they run out, the receipt
  is still valid, and its last line says that a cheaper one may exist.

| Exit code | Meaning |
|-|-|
| 0 | A receipt was printed, whether or not the search finished. |
| 1 | There's a mistake in the menu, the tray or the card. |
| 2 | The command line is wrong, or a file can't be read. |
| 3 | The receipt couldn't be written. |
| 141 | The receipt's pipe was closed, which ends the program quietly. |

## Writing a menu

examples/esperanza.menu is a whole bakery's menu. This is a shorter one:

    # Prices are in pesos.
    piece concha: 14.00
    piece oreja: 16.00
    piece café: 30.00
    group sweet roll: concha, oreja
    token stamp

    deal Half a dozen
      take 6 sweet roll
      price 72.00
      earn stamp

    deal Coffee at half price, with any two rolls
      spend stamp
      take 2 sweet roll
      take café: 50% off
      limit 1

| Line | Meaning |
|-|-|
| `piece NAME: PRICE` | Something for sale, at its ordinary price. |
| `group NAME: NAME, NAME` | A name for any of these pieces or groups. |
| `token NAME` | Something that one deal earns and another spends, within one tray. |
| `token NAME: kept` | The same, but it can also live on a customer's card. |
| `deal TITLE` | Begins a deal, which has the lines below, in any order. |
| `take COUNT NAME` | The deal consumes exactly this many of a piece, or of a group in any mix. Every deal needs a `take`. |
| `take COUNT NAME: free` or `: 25% off` | The same, with a discount on each of these pieces. |
| `price PRICE` | A set price for all that the deal takes, in place of discounts. |
| `earn COUNT TOKEN` | The deal yields tokens. |
| `spend COUNT TOKEN` | The deal uses up tokens from the card or from earlier deals. To only ask for a token, spend it and earn it again. |
| `limit COUNT` | The most uses for one tray. Without it, a deal may be used again and again. |

A count of 1 can be left out before a name. Names are defined before they're used, may have spaces,
and ignore case. Indenting is optional. Prices go up to 999999999.99, and counts and whole trays up
to 1,000,000, so that no total can overflow.

## Cards

`--card` gives the kept tokens that a customer brought, and blank text is a new card:

    $ echo "6 oreja, 10 bolillo" | tmp/main examples/esperanza.menu --card ""
    Half a dozen sweet rolls   $72.00
      6 oreja
      (earns 1 stamp)
    Ten plain rolls            $30.00
      10 bolillo
      (earns 1 stamp)

    At ordinary prices        $131.00
    You save                   $29.00
    TOTAL                     $102.00

    Card before: nothing
    Card after: 2 stamp

    Search finished: no receipt is cheaper.

No file is written, so on the next visit, give it what the last receipt listed:

    $ echo "café" | tmp/main examples/esperanza.menu --card "2 stamp"
    Drink at half price  $15.00
      1 café, 50% off
      (spends 1 stamp)

    At ordinary prices   $30.00
    You save             $15.00
    TOTAL                $15.00

    Card before: 2 stamp
    Card after: 1 stamp

    Search finished: no receipt is cheaper.

Today's total comes first, even if that empties the card. Among the cheapest receipts, a finished
search gives one that leaves the most kept tokens, counting all kinds alike. So a deal that only
earns a stamp is used where that costs nothing.

## What's proved, and what's only tested

The proofs cover any menu, tray and card once they've been read, and any run that prints a receipt.
They're about the receipt's figures, and not the text that shows them.

**These rules are proved:**
- Each piece is charged and listed exactly once. The charges are whole centavos and add up to the
  total, which is never negative or above the ordinary prices.
- Each deal gets exactly its pieces and its price, and keeps to its limit. Reading down the receipt,
  use by use, no token is spent before it's held.
- No deal's uses cost more than their pieces, unless another deal on the receipt spends a token that
  it earns.
- The card ends with exactly what was brought of each kept token, plus what the receipt earns, less
  what it spends.
- If the search finished, no receipt is cheaper, and none as cheap leaves more tokens on the card.
- The order of the tray's items never changes the price. A higher step limit never raises it, and
  nor does a card at the same limit.
- The search takes no more steps than its limit, or twice that with a card, and only gives up once
  it has reached the limit. The last line says truly whether it finished.

Nothing says how close an unfinished search comes to the cheapest receipt.

**These jobs are only tested:**
- Reading the text of a menu, a tray and a card is only tested, as are the command line, its
  messages and its exit codes.
- Printing is only tested, apart from the last line's verdict. The tests cover every amount, count
  and name as it appears, the order of the entries, and the card's two lines.
- It's only tested that a run gets as far as a receipt, with no overflow or failed internal check,
  and that the search finishes when it's given enough steps.

The tests draw random bakeries, and compare their prices with a slow model that tries every deal in
every order. A separate audit reads every printed line back. Scripts run the largest trays, prices
and counts through the built program. To check it all, run `stet prove --thorough` and then
`stet test --thorough --scripts`.

## Fine points

NOTES.md has the rules that always hold, and some smaller ones that aren't here.

### Comments

A menu or a tray may have comments, as in `2 concha # vanilla`. On a tray, one that has a comma
needs a line to itself: `2 concha # vanilla, 3 dona` is a mistake, since the donas may or may not
have been meant. The same goes for a `group` line. Any other comment in a menu may have commas.

### More about cards

- Commas separate a card's items, as in `"3 stamp, gold star"`. Case and order are ignored, repeats
  add up, and there are no comments. A card may only name kept tokens, and up to 1,000,000 of each.
- The word `nothing` by itself is an empty card, as on a receipt.
- A second `--card` makes a wrong command line, even if it's blank or the same as the first.
- The tray starts with just the card's tokens, and deals spend them like any others. Without
  `--card`, a kept token lasts for one tray, like any other.
- Being sure of the tokens too takes more steps. With the example menu and 9 stamps, a mixed tray of
  40 pieces takes a few thousand.
- If a search with a card is cut short, the tray is searched again without the card, and each part
  (see below) gets the cheaper of its two plans. That's why such a run may take twice the limit's
  steps. Its last line still gives the limit.

### Steps and parts

A step tries one more use of one deal. Menus with many overlapping deals need more steps, and each
takes longer. Memory grows with the steps and with the kinds of piece: a million pieces of 100
kinds, each at 10% off, take about 3 GB.

Deals that have nothing to do with each other are searched separately:
- A deal is *out of reach* if one of its `take` lines asks for more than the tray has of that piece
  or group. It takes no steps, and links nothing.
- Two other deals are in the same *part* if both can take some kind of piece that's on the tray, or
  both name the same token, or a chain of such links joins them.
- The parts take turns, a step each, so their steps add up. One limit covers them all, and the
  search has finished once every part has. If the limit runs out, a part that needs no more than an
  equal share of it still gets its best price.
- Asking for a token that's on the card takes no extra steps. It still links the deals into one
  part, but they're searched as if they didn't ask. The exception is a deal that also spends
  something else, and asks for a token that another deal can use up.
- The receipt lists each part's deals together, and then the pieces that are charged alone. The
  parts are in the menu's order of pieces, each by the first kind on the tray that its deals can
  take.

### Entries

A deal that's used several times is one *entry*, with its charges, pieces and tokens added up:

    $ echo "500 bolillo" | tmp/main examples/esperanza.menu
    Ten plain rolls (50 times)  $1,500.00
      500 bolillo
      (earns 50 stamp)

    At ordinary prices          $1,750.00
    You save                      $250.00
    TOTAL                       $1,500.00

    Search finished: no receipt is cheaper.

An entry can be paid if its uses can, one after another, from the card and the entries above it. So
it may spend what its own earlier uses earn, and its token lines still show the full sums. Within
each part, the next entry is the deal with the earliest first use, among those whose whole entry can
be paid.

If some deals are left and none can be paid, the part is *stuck*, and that part alone may have
several entries for a deal. A deal that spends nothing still has one, and two entries for the same
deal are never next to each other.

### How far the proofs go

These smaller rules are proved too:
- A receipt has no deal unless its total is below the ordinary prices, or the card ends with more
  tokens than it began with. A step limit of 0 uses no deal.
- The figures for the ordinary total and the saving are right.
- The card holds just the tokens that the menu calls kept.
- The search's plan always passes the final check, called the till, which accepts just the plans
  that keep the rules.
- Each deal that's in reach is in just one part, and no two parts share a kind on the tray or a
  token. A part is only left unfinished if it has had an equal share of the limit.
- Between them, a deal's entries have all of its uses, charges and pieces, and no others. Two
  entries for the same deal are never next to each other.

The rest of the rules for parts and entries are only tested. That includes which deals share a part,
how many steps a part or a token that's asked for takes, and how a stuck part's uses, pieces and
charges are shared among its entries. So is the rule that without `--card`, it makes no difference
which tokens are kept.

Every run also checks that each deal takes a piece and only names the menu's own pieces and tokens,
and that a second search has the same parts as the first. The till still checks every plan.
