// Gathers the uses of each deal into the entries of a printed receipt.
import ./card { Card }
import ./menu { DealId, Menu }
import ./moves { add_tokens }
import ./till { Line, Pick }

// One or more uses of a deal, with their charges and their pieces added up.
pub data Entry { deal: DealId, times: Size, charge: Int, picks: List<Pick> }

// Each deal has one entry, where its first use stands, unless that would move a use above the
// tokens that pay for it. `card` is what the customer brought.
pub fn entries_of(menu: Menu, card: Card, lines: [Line]) -> List<Entry> {
  uses = lines.map(line => Entry {
    deal: line.bundle.deal,
    times: 1,
    charge: line.charge,
    picks: line.bundle.picks,
  })

  whole = one_for_each_deal(uses)
  if can_pay(menu, card, whole) { whole } else { uses }
}

fn one_for_each_deal(uses: [Entry]) -> List<Entry> {
  var sheet = Sheet {}
  for each in uses { sheet.add(each) }
  sheet.entries
}

// An entry has to hold all that it spends before it gets what it earns.
fn can_pay(menu: Menu, card: Card, entries: [Entry]) -> Bool {
  var held = card.first_tokens(menu)
  for entry in entries {
    deal = menu.deals[entry.deal]
    if deal.spends.any((token, count) => entry.times * count > held[token]) { return false }
    add_tokens(edit held, deal.spends, -entry.times)
    add_tokens(edit held, deal.earns, entry.times)
  }

  true
}

// The entries so far, and where each deal's last one stands.
type Sheet { entries: List<Entry> = [], last: Map<DealId, Size> = Map() }

fn Sheet.add(edit self, more: Entry) {
  if @last.get(more.deal) is some(at) {
    @entries[at].times += more.times
    @entries[at].charge += more.charge
    @entries[at].picks.extend(more.picks)
  } else {
    @last[more.deal] = @entries.size
    @entries.push(more)
  }
}
