// Terms and lemmas for the proofs that compare two searches of one tray.
part of pricing

spec fn Findings.savings(self) -> [Int] { @proposals.map(each => each.saving) }

spec fn Findings.saving(self) -> Int { @proposals.sum(each => each.saving) }

spec fn Findings.card_gain(self, menu: Menu, tray: Tray) -> Int {
  @proposals.sum(each => added_to_card(menu, tray, each.bundles))
}

spec fn Findings.are_sound(self, menu: Menu, tray: Tray, step_limit: Int) -> Bool {
  are_parts(menu, tray, @search.parts)
    and are_for_parts(menu, tray, @search.parts, @proposals)
    and 0 <= @search.steps <= step_limit
    and (@search.is_finished or @search.steps == step_limit)
    and (step_limit > 0 or every each in @proposals { each.bundles.is_empty() })
    and search_after(menu, tray, @search.steps) is some(state)
    and state.has_shared(step_limit)
    and @search.is_finished == state.is_finished()
    and are_no_less(@savings(), state.savings())
    and (not @search.is_finished or @are_unbeaten(menu, tray))
}

spec fn Findings.are_unbeaten(self, menu: Menu, tray: Tray) -> Bool {
  every plan: List<Bundle> {
    if is_allowed(menu, tray, plan) {
      does_no_better(menu, tray, plan, @saving(), @card_gain(menu, tray))
    }
  }
}

spec fn are_greater_of(savings: [Int], a: [Int], b: [Int]) -> Bool {
  savings.size == a.size == b.size and every at, saving in savings { saving == max(a[at], b[at]) }
}

proof fn more_steps_save_more(menu: Menu, tray: Tray, fewer: Int, more: Int) {
  require tray.counts.size == menu.pieces.size, 0 <= fewer <= more

  claim if search_once(menu, tray, fewer) returns first {
    if search_once(menu, tray, more) returns second {
      are_no_less(second.savings(), first.savings())
        and (second.search.is_finished or not first.search.is_finished)
    }
  } by {
    if search_once(menu, tray, fewer) returns first {
      if search_once(menu, tray, more) returns second {
        search_improves(
          menu,
          tray,
          min(first.search.steps, second.search.steps),
          max(first.search.steps, second.search.steps),
        )
      }
    }
  }
}

// This is none if the search finished earlier.
spec fn search_after(menu: Menu, tray: Tray, steps: Int) -> Rota? {
  if steps <= 0 { started(menu, tray) } else { stepped(try search_after(menu, tray, steps - 1)) }
}

fn started(menu: Menu, tray: Tray) -> Rota? { Rota.new(menu, tray) }

fn stepped(search: Rota) -> Rota? {
  if search.is_finished() { return none }
  var next = copy search
  next.step()
  next
}

proof fn search_improves(menu: Menu, tray: Tray, fewer: Int, more: Int) {
  require tray.counts.size == menu.pieces.size, 0 <= fewer <= more

  claim if fewer < more and search_after(menu, tray, more) is some(later) {
    search_after(menu, tray, fewer) is some(earlier)
      and not earlier.is_finished()
      and are_no_less(later.savings(), earlier.savings())
  }

  decreases more - fewer

  if fewer < more { search_improves(menu, tray, fewer, more - 1) }
}
