fn uses_of(deals: [u8]) -> Uses {
  var uses = Uses()
  for deal in deals { uses.add(deal % 4) }
  uses
}

test "uses are counted, and their order is forgotten" (deals: List<u8>) {
  expect uses_of(deals) == uses_of(deals.reversed())
  for deal in 0..4 {
    expect uses_of(deals).times(deal) == deals.count(each => each % 4 == deal)
  }
}

test "removing a use leaves no trace of it" (deals: List<u8>, extra: u8) {
  var uses = uses_of(deals)
  uses.add(extra % 4)
  uses.remove(extra % 4)
  expect uses == uses_of(deals)
}
