// How often each deal is used. The search remembers one of these for every node that it enters, so
// it only lists the deals that are used, however long the menu is.
import ./menu { DealId }

pub data Tally { deal: DealId, times: Size }

// The tallies are sorted by deal and never 0, so the same uses in any order are equal.
pub type Uses { pub readonly tallies: List<Tally> = [] }
  claim every at, tally in @tallies {
    tally.times > 0 and every earlier in 0..at { @tallies[earlier].deal < tally.deal }
  }

pub spec fn Uses.are_those_of(self, used: [DealId]) -> Bool {
  opaque
  every deal: DealId { @times(deal) == used.count_of(deal) }
}

pub fn Uses.new() -> Uses {
  claim result.are_those_of([])

  Uses {}
}

pub fn Uses.times(self, deal: DealId) -> Size {
  @tallies.first_where(tally => tally.deal == deal)?.times else 0
}

pub fn Uses.deals(self) -> List<DealId> {
  claim every deal: DealId { result.has(deal) == (@times(deal) > 0) }

  @tallies.map(tally => tally.deal)
}

pub fn Uses.add(edit self, deal: DealId) {
  claim every each: DealId {
    @times(each) == (old self).times(each) + if each == deal { 1 } else { 0 }
  }

  at = @tallies.partition_point(tally => tally.deal < deal)
  if @tallies.get(at)?.deal == deal {
    @tallies[at].times += 1
  } else {
    @tallies.insert(at, Tally { deal, times: 1 })
  }
}

pub fn Uses.remove(edit self, deal: DealId) {
  claim every each: DealId {
    @times(each) == (old self).times(each) - if each == deal { 1 } else { 0 }
  }

  at = @tallies.find_where(tally => tally.deal == deal) else panic("only a used deal is removed")
  @tallies[at].times -= 1
  if @tallies[at].times == 0 { _ = @tallies.remove(at) }
}

pub proof fn same_uses(uses: Uses, a: [DealId], b: [DealId]) {
  require uses.are_those_of(a), uses.are_those_of(b)

  claim is_permutation(a, b)
}
