// Searches each part of a tray by itself. The parts take turns, a step each, so a long one can't
// starve a short one. The turns don't depend on the step limit, so more steps only add to them.
import ./excerpt { excerpt_of, in_whole_menu }
import ./menu { DealId, Menu }
import ./parts { parts_of }
import ./search { Search }
import ./till { Bundle, is_allowed, saving_of }
import ./tray { Tray }

// The search is of the menu's excerpt for these deals.
type Part { deals: List<DealId>, search: Search }

pub type Rota {
  parts: List<Part>,
  waiting: Deque<Size>,  // the unfinished parts, in the order of their turns
  menu: ProofOnly<Menu>,
  tray: ProofOnly<Tray>,
}

pub spec fn Rota.is_for(self, menu: Menu, tray: Tray) -> Bool {
  identical(@menu, menu) and identical(@tray, tray)
}

// What the cheapest plan so far saves.
pub spec fn Rota.best_saving(self) -> Int { @parts.sum(part => part.search.best_saving()) }

pub fn Rota.new(menu: Menu, tray: Tray) -> Rota {
  require tray.counts.size == menu.pieces.size

  claim result.is_for(menu, tray) and result.best_saving() == 0

  var parts = List<Part>(), waiting = Deque<Size>()
  for deals in parts_of(menu, tray) {
    search = Search.new(excerpt_of(menu, deals), tray)
    if not search.is_finished() { waiting.push_back(parts.size) }
    parts.push(Part { deals, search })
  }

  Rota { parts, waiting, menu: proof_only(menu), tray: proof_only(tray) }
}

pub fn Rota.is_finished(self) -> Bool { @waiting.is_empty() }

// A finished search has found the greatest saving that the till would allow.
pub proof fn nothing_saves_more(rota: Rota, menu: Menu, tray: Tray, bundles: [Bundle]) {
  require rota.is_finished(), rota.is_for(menu, tray), is_allowed(menu, tray, bundles)

  claim saving_of(menu, bundles) <= rota.best_saving()
}

pub fn Rota.step(edit self) {
  require not @is_finished()

  claim @is_for(old @menu, old @tray) and @best_saving() >= (old self).best_saving()

  at = @waiting.pop_front() else panic("an unfinished search has a part waiting")
  @parts[at].search.step()
  if not @parts[at].search.is_finished() { @waiting.push_back(at) }
}

// Each part's cheapest plan so far, one after another.
pub fn Rota.best_bundles(self) -> List<Bundle> {
  claim is_allowed(@menu, @tray, result) and saving_of(@menu, result) == @best_saving()
  claim @best_saving() > 0 or (@best_saving() == 0 and result.is_empty())

  var bundles = List<Bundle>()
  for part in @parts {
    bundles.append(in_whole_menu(part.search.best_bundles(), part.deals))
  }

  bundles
}
