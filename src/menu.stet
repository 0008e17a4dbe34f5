// What the bakery sells, as the owner's file describes it.
import ./money { Price }

// This is far beyond any real tray, and keeps every total well inside an Int.
pub const max_count = 1_000_000

pub type Count = Int where 1 <= it <= max_count

// A kind of piece, such as the concha, by its position in the menu's pieces.
pub type Kind = Size

// A position in the menu's deals.
pub type DealId = Size

// A position in the menu's tokens.
pub type Token = Size

pub data Piece { name: Text, price: Price }

// A kept token can live on a customer's card. Any other lasts for one tray.
pub data TokenType { name: Text, is_kept: Bool }

pub type Percent = Int where 0 <= it <= 100

// Room in a deal for exactly `count` pieces, in any mix of these kinds.
pub data Slot { count: Count, kinds: List<Kind>, percent_off: Percent }

// One use of a deal costs `price`, plus what its slots charge for their pieces. So the slots of a
// deal with a set price take 100% off, and any other deal has a price of 0. `limit` is the most
// uses that one tray may get. A use has to hold what it spends before it gets what it earns.
pub data Deal {
  name: Text,
  slots: List<Slot>,
  price: Price,
  limit: Count? = none,
  spends: Map<Token, Count> = Map(),
  earns: Map<Token, Count> = Map(),
}

pub data Menu { pieces: List<Piece> = [], tokens: List<TokenType> = [], deals: List<Deal> = [] }
  where deals.all(deal => not deal.slots.is_empty()),
    deals.all(deal => deal.only_names(pieces.size, tokens.size))

fn Deal.only_names(self, kind_count: Size, token_count: Size) -> Bool {
  @slots.all(slot => slot.kinds.all(kind => kind < kind_count))
    and @spends.all((token, _) => token < token_count)
    and @earns.all((token, _) => token < token_count)
}

// How many more of a token there are after one use. It's 0 if the deal only asks for the token.
pub fn Deal.net_earning(self, token: Token) -> Int {
  Int(@earns.get(token) else 0) - (@spends.get(token) else 0)
}

pub fn Deal.adds_a_token(self) -> Bool { @earns.any((token, _) => @net_earning(token) > 0) }

// What a piece costs in this slot. A fraction of a centavo goes to the customer.
pub fn Slot.charge_for(self, piece: Piece) -> Price {
  claim 0 <= piece.price * (100 - @percent_off) - result * 100 < 100

  piece.price * (100 - @percent_off) / 100
}

// How many pieces one use of a deal takes.
pub spec fn pieces_in(menu: Menu, deal: Int) -> Int {
  if menu.deals.get(deal) is some(found) { found.slots.sum(slot => slot.count) } else { 0 }
}
