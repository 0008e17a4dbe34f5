// What the bakery sells, as the owner's file describes it.
import ./money { Price }

// This is far beyond any real tray, and keeps every total well inside an Int.
pub const max_count = 1_000_000

pub type Count = Int where 1 <= it <= max_count

// A kind of piece, such as the concha, by its position in the menu's pieces.
pub type Kind = Size

pub data Piece { name: Text, price: Price }

pub data Menu { pieces: List<Piece> = [] }
