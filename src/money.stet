// All money is counted in whole centavos.

// What the owner may charge for a piece or a deal. With a full tray, sums of these fit in an Int.
pub type Price = Int where 0 <= it <= 99_999_999_999

type Pesos = Decimal(2)

// Reads pesos, as in 14, 14.5 or $14.50. A fraction of a centavo is refused, and never rounded.
pub fn read_price(text: Str) -> Price? {
  number = text.trim_prefix("$")
  (whole, fraction) = number.cut('.')
  if not is_digits(whole) { return none }

  // Three places are refused even if they're zeros, since 1.000 may have been meant as a thousand.
  if fraction is some(places) and not (is_digits(places) and places.size <= 2) { return none }
  Price.of((try Pesos.read(number)).units)
}

fn is_digits(text: Str) -> Bool {
  not text.is_empty() and text.bytes.all(byte => byte.is_digit())
}

pub fn show(centavos: Int) -> Text { "${Pesos.units(centavos).text().with_commas()}" }
