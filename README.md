# charola

Prices a tray of bread (a *charola*) by a bakery's deals. It searches the ways that the deals can
consume the tray, prints the cheapest receipt that it found, and says whether the search finished.

Build it with `stet build`, which writes `tmp/main`. Then:

    $ echo "café, 4 concha, oreja, 2 dona, 3 bolillo" | tmp/main examples/esperanza.menu
    Half a dozen sweet rolls   $72.00
      4 concha
      1 oreja
      1 dona
      (earns 1 stamp)
    Drink at half price        $15.00
      1 café, 50% off
      (spends 1 stamp)
    1 dona                     $13.50
    3 bolillo                  $10.50

    At ordinary prices        $139.50
    You save                   $28.50
    TOTAL                     $111.00

    Search finished: no receipt is cheaper.

A deal that's used several times is one entry, with its charges, pieces and tokens added up:

    $ echo "500 bolillo" | tmp/main examples/esperanza.menu
    Ten plain rolls (50 times)  $1,500.00
      500 bolillo
      (earns 50 stamp)

    At ordinary prices          $1,750.00
    You save                      $250.00
    TOTAL                       $1,500.00

    Search finished: no receipt is cheaper.

An entry can be paid if its uses can, one after another, from the card and the entries above it. So
it may spend what its own earlier uses earn, and its token lines still show the full sums. Within
each part (see below), the next entry is the deal with the earliest first use, among those whose
whole entry can be paid. If some deals are left and none can be paid, that part alone may have
several entries for a deal. A deal that spends nothing still has one, and two entries for the same
deal are never next to each other.

The command line is `MENU [TRAY] [--card TOKENS] [--steps N]`. The tray is a file, or else standard
input, with commas or line breaks between its entries. The exit code is 0 for a receipt, whether or
not the search finished, 1 for a mistake in the menu, the tray or the card, 2 for a wrong command
line or a file that can't be read, and 3 if the receipt couldn't be written. A closed pipe ends it
quietly, with 141.

A tray may have comments, as in `2 concha # vanilla`. One that has a comma needs a line to itself:
`2 concha # vanilla, 3 dona` is a mistake, since the donas may or may not have been meant. The same
goes for a `group` line. Any other comment in a menu may have commas.

A step tries one more use of one deal, and the limit is 1,000,000 unless `--steps` says otherwise.
With the example menu, that many take about a second, and are enough for a mixed tray of 200 pieces.
Menus with many overlapping deals need more steps, and each takes longer. Memory grows with the
  steps and with the kinds of piece: a million pieces of 100 kinds, each at 10% off, take about 3
  GB. 
Deals that have nothing to do with each other are searched separately:
- A deal is *out of reach* if one of its `take` lines asks for more than the tray has of that piece
  or group. It takes no steps, and links nothing.
- Two other deals are in the same *part* if both can take some kind of piece that's on the tray, or
  both name the same token, or a chain of such links joins them.
- The parts take turns, a step each, so their steps add up. One limit covers them all, and the
  search has finished once every part has. If the limit runs out, a part that needs no more than an
  equal share of it still gets its best price.
- Asking for a token that's on the card takes no extra steps. It still links the deals into one
  part, but they're searched as if they didn't ask. The exception is a deal that also spends
  something else, and asks for a token that another deal can use up.
- The receipt lists each part's deals together, and then the pieces that are charged alone. The
  parts are in the menu's order of pieces, each by the first kind on the tray that its deals can
  take.

## Cards

`--card` gives the kept tokens that a customer brought, and blank text is a new card:

    $ echo "6 oreja, 10 bolillo" | tmp/main examples/esperanza.menu --card ""
    Half a dozen sweet rolls   $72.00
      6 oreja
      (earns 1 stamp)
    Ten plain rolls            $30.00
      10 bolillo
      (earns 1 stamp)

    At ordinary prices        $131.00
    You save                   $29.00
    TOTAL                     $102.00

    Card before: nothing
    Card after: 2 stamp

    Search finished: no receipt is cheaper.

No file is written, so on the next visit, give it what the last receipt listed:

    $ echo "café" | tmp/main examples/esperanza.menu --card "2 stamp"
    Drink at half price  $15.00
      1 café, 50% off
      (spends 1 stamp)

    At ordinary prices   $30.00
    You save             $15.00
    TOTAL                $15.00

    Card before: 2 stamp
    Card after: 1 stamp

    Search finished: no receipt is cheaper.

- Commas separate a card's entries, as in `"3 stamp, gold star"`. Case and order are ignored,
  repeats add up, and there are no comments. It may only name kept tokens, and up to 1,000,000 of
  each. The word `nothing` by itself is an empty card, as on a receipt.
- A second `--card` makes a wrong command line.
- The tray starts with the card's tokens, and deals spend them like any others.
- Today's total comes first, even if that empties the card. Among the cheapest receipts, a finished
  search gives one that leaves the most kept tokens, counting all kinds alike. So a deal that only
  earns a stamp is used where that costs nothing.
- Being sure of the tokens too takes more steps. With the example menu and 9 stamps, a mixed tray of
  40 pieces takes a few thousand.
- A card never raises the price. If the search is cut short, the tray is searched again without the
  card, and each part gets the cheaper of its two plans. So a run with a card may take twice the
  limit's steps. Its last line still gives the limit.
- Without `--card`, a kept token acts like any other.

## The menu language

    # Prices are in pesos.
    piece concha: 14.00
    piece oreja: 16.00
    piece café: 30.00
    group sweet roll: concha, oreja
    token stamp

    deal Half a dozen
      take 6 sweet roll
      price 72.00
      earn stamp

    deal Coffee at half price, with any two rolls
      spend stamp
      take 2 sweet roll
      take café: 50% off
      limit 1

| Line | Meaning |
|-|-|
| `piece NAME: PRICE` | Something for sale, at its ordinary price. |
| `group NAME: NAME, NAME` | A name for any of these pieces or groups. |
| `token NAME` | Something that one deal earns and another spends, within one tray. |
| `token NAME: kept` | The same, but it can also live on a customer's card. |
| `deal TITLE` | Begins a deal, which has the lines below, in any order. |
| `take COUNT NAME` | The deal consumes exactly this many of a piece, or of a group in any mix. Every deal needs a `take`. |
| `take COUNT NAME: free` or `: 25% off` | The same, with a discount on each of these pieces. |
| `price PRICE` | A set price for all that the deal takes, in place of discounts. |
| `earn COUNT TOKEN` | The deal yields tokens. |
| `spend COUNT TOKEN` | The deal uses up tokens from the card or from earlier deals. To only ask for a token, spend it and earn it again. |
| `limit COUNT` | The most uses for one tray. Without it, a deal may be used again and again. |

A count of 1 can be left out before a name. Names are defined before they're used, may have spaces,
and ignore case. Indenting is optional. Prices go up to 999999999.99, and counts and whole trays up
to 1,000,000, so that no total can overflow. NOTES.md has the finer points.

## What's proved, and what isn't

The proofs are about any menu and card once they've been read, and about runs that print a receipt.

**Proved:**
- **The tray** holds just the pieces that were read from its entries. The same entries in another
  order make the same tray, so order can't change the price, even if the search is cut short.
- **Every receipt,** before a deal's uses are put together:
  - charges each piece exactly once, alone or within one deal;
  - has lines in whole centavos that add up to the total, which is never negative or above the sum
    of the ordinary prices;
  - gives each deal exactly its pieces and its price, keeps to its limit, and only spends tokens
    that are held at that line, from the card or from the deals above it;
  - has no deal whose uses together cost more than their pieces, unless another deal on it spends a
    token that this one earns, whether or not the search finished;
  - has no deal at all, unless its total is below the ordinary prices or the card ends with more
    tokens than it began with.
- **The card.** It holds just the tokens that the menu calls kept. Afterwards it has exactly what
  was brought of each, plus what the receipt earns, less what it spends, whether or not the search
  finished.
- **A finished search has found the cheapest receipt.** No other choice of deals, pieces or order
  that keeps those rules costs less, and none that costs the same leaves more tokens on the card.
  That's for the whole tray, and covers each of the search's shortcuts, such as searching parts
  separately and leaving out deals that are out of reach.
- **The deals that the search chooses always pass the final check,** called the till, whether or not
  the search finished. The till accepts just the choices that keep those rules.
- **The step limit.** All the parts together take no more steps than that, or twice as many with a
  card, and the search is only called unfinished if they reached it. For the same tray and card, a
  higher limit never gives a dearer receipt. A limit of 0 uses no deal.
- **A card never raises the price** of a tray, at the same step limit.
- **The parts.** Each deal that's in reach is in just one part, and no two parts share a kind on the
  tray or a token. A part is only left unfinished if it has had an equal share of the limit.
- **Putting uses together** changes no total and no card. Between them, a deal's entries have all of
  its uses, charges and pieces, and no others. Reading down the entries, use by use, no token is
  spent before it's held. Two entries for the same deal are never next to each other.
- **The figures that are sent for printing** list each piece once, and their charges add up to the
  total. The ordinary total and the saving are right.
- **The last line** says that no receipt is cheaper if the search finished, and otherwise that a
  cheaper one may exist.

The rest of the printed text is only tested. That includes the card's two lines, and the counts in
`(2 times)`, `(spends 2 stamp)` and `(earns 2 stamp)`.

Nothing says how close an unfinished search comes to the cheapest receipt.

**Checked on every run:** that each deal takes a piece, and only names the menu's own pieces and
tokens. The till also still checks the deals that the search chose. A second search, without the
card, is checked to have the same parts as the first.

**Only tested:**
- **Reading text:** that the whole of each file is read, where lines, comments and a tray's entries
  begin and end, what a menu's lines mean, and which piece and count an entry names. Drawn menus are
  written as text, and their prices are compared with a model that tries every deal in every order.
  Those have up to 20 deals of four `take` lines, or up to 50 deals where five bakeries share a
  menu. Drawn menus and trays also have to read the same with comments and any kind of line break,
  and on drawn lines of a tray or a group, no comment may hide what follows a comma.
- **Reading and printing a card:** which token and count an entry names, that order and case don't
  matter, the word `nothing`, the limit of 1,000,000, and the two printed lists. Drawn cards are
  checked against the model as printed, and are brought back for another visit.
- That without `--card`, it makes no difference which tokens are kept.
- **The rest of the rules for parts:** that only linked deals share a part, that a part takes the
  same steps and gets the same price as on a tray of its own, and their order on the receipt. Drawn
  menus of up to five bakeries are compared with the model's parts, each priced by itself.
- **Putting uses together:** the order of the entries, that a deal only has several in a part where
  that order gets stuck, and that a deal which spends no token always has one. Where a deal has
  several entries, that each has the right pieces and charge for its own uses.
- **Writing the receipt out:** that each amount, count and name appears as it should, the total
  included, which deal each row is under, the order of the rows, the notes on discounts and tokens,
  and that nothing else is printed. On drawn menus, a separate reader checks every printed line
  against the model.
- **That a run gets as far as a receipt.** It isn't proved that each step ends, or that no overflow
  or other internal check stops the program. The drawn menus try that, and so do the largest tray,
  prices and counts.
- That the search finishes when it's given enough steps, and how many that takes. Drawn menus have
  to take the same number when their deals ask for a token that's on the card.
- The command line, its messages and its exit codes.
