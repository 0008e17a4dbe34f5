// The search of one part. It's a plain Search, unless the part's deals ask for tokens on the card.
// Those are then waived, and the rest may fall into smaller parts, which get a Rota of their own.
//
// So a tray's Rota can hold other Rotas, but it goes no deeper. One waiver takes out all that can
// be waived, and each of the smaller parts has a plain Search.
import ./menu { Menu }
import ./proposal { Proposal, does_no_better, joined }
import ./rota { Rota, savings_add_up }
import ./search { Search }
import ./till { Bundle, added_to_card, is_allowed }
import ./tray { Tray }
import ./waiver { allowed_when_waived, in_real_order, is_waived, waiver_for }

pub type PartSearch = plain(Search) | waived(WaivedSearch)

// `rota` searches the waived menu, and its parts share this part's turns. `menu` is the real one.
pub type WaivedSearch { rota: Rota, goes_first: List<Bool>, menu: ProofOnly<Menu> }
  claim is_waived(@rota.menu, @goes_first, @menu, @rota.tray.card)

// What's being searched, and what the best plan so far saves and adds to the card.
pub spec data Standing { menu: Menu, tray: Tray, saving: Int, card_gain: Int }

pub spec fn PartSearch.standing(self) -> Standing {
  match self {
    :plain(one) => Standing {
      menu: one.menu(),
      tray: one.tray(),
      saving: one.best_saving(),
      card_gain: one.best_card_gain(),
    }
    :waived(waived) => Standing {
      menu: waived.menu,
      tray: waived.rota.tray,
      saving: waived.rota.best_saving(),
      card_gain: waived.rota.best_card_gain(),
    }
  }
}

pub spec fn PartSearch.is_for(self, menu: Menu, tray: Tray) -> Bool {
  identical(@standing().menu, menu) and identical(@standing().tray, tray)
}

pub spec fn PartSearch.best_saving(self) -> Int { @standing().saving }

pub spec fn PartSearch.best_card_gain(self) -> Int { @standing().card_gain }

pub fn PartSearch.new(menu: Menu, tray: Tray) -> PartSearch {
  require tray.counts.size == menu.pieces.size

  claim result.is_for(menu, tray) and result.best_saving() == 0 and result.best_card_gain() == 0

  waiver = waiver_for(menu, tray.card) else return :plain(Search.new(menu, tray))
  rota = Rota.new(waiver.menu, tray)
  :waived(WaivedSearch { rota, goes_first: waiver.goes_first, menu: proof_only(menu) })
}

pub fn PartSearch.is_finished(self) -> Bool {
  match self {
    :plain(search) => search.is_finished()
    :waived(search) => search.rota.is_finished()
  }
}

pub fn PartSearch.step(edit self) {
  require not @is_finished()

  spec was = (old self).standing()
  claim @is_for(was.menu, was.tray) and @best_saving() >= was.saving
  claim Search.step.calls.size == 1

  match edit self {
    :plain(search) => search.step()
    :waived(search) => {
      spec before = search.rota.savings()
      search.rota.step()
      proof savings_add_up(search.rota.savings(), before)
    }
  }
}

pub fn PartSearch.proposal(self) -> Proposal {
  spec now = @standing()
  claim result.is_sound(now.menu, now.tray) and result.saving == @best_saving()
  claim added_to_card(now.menu, now.tray, result.bundles) == @best_card_gain()

  match self {
    :plain(search) => search.proposal()
    :waived(search) => search.proposal()
  }
}

fn WaivedSearch.proposal(self) -> Proposal {
  claim result.is_sound(@menu, @rota.tray) and result.saving == @rota.best_saving()
  claim added_to_card(@menu, @rota.tray, result.bundles) == @rota.best_card_gain()

  own = joined(
    proof_only(@rota.menu),
    proof_only(@rota.tray),
    proof_only(@rota.deals_by_part()),
    @rota.proposals(),
  )

  in_real_order(proof_only(@rota.menu), @goes_first, proof_only(@menu), proof_only(@rota.tray), own)
}

// No plan that the till would allow does better than a finished search's.
pub proof fn nothing_saves_more(own: PartSearch, menu: Menu, tray: Tray, bundles: [Bundle]) {
  require own.is_finished(), own.is_for(menu, tray), is_allowed(menu, tray, bundles)

  claim does_no_better(menu, tray, bundles, own.best_saving(), own.best_card_gain())

  match own {
    :plain(one) => search.nothing_saves_more(one, menu, tray, bundles)
    :waived(waived) => {
      allowed_when_waived(waived.rota.menu, waived.goes_first, menu, tray, bundles)
      rota.nothing_saves_more(waived.rota, waived.rota.menu, tray, bundles)
    }
  }
}
