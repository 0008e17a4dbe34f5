// What the bakery sells, as the owner's file describes it.
import ./money { Price }

// A kind of piece, such as the concha, by its position in the menu's pieces.
pub type Kind = Size

pub data Piece { name: Text, price: Price }

pub data Menu { pieces: List<Piece> = [] }
