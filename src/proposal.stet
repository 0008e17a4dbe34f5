// What the search proposes for each part of a tray, and how those plans are put together.
import ./card { no_card }
import ./menu { DealId, Menu }
import ./parts { allowed_together, are_parts }
import ./till { Bundle, added_to_card, is_allowed, saving_of }
import ./tray { Tray }
import ./trimming { is_trim, trim_together }

// A plan, in an order in which its tokens can be paid, and the centavos that it saves.
pub data Proposal { bundles: List<Bundle> = [], saving: Int = 0 }

// The plan keeps the rules, and has no needless deal. It has none at all unless the customer saves
// money, or else pays the same and gains tokens.
pub spec fn Proposal.is_sound(self, menu: Menu, tray: Tray) -> Bool {
  gain = added_to_card(menu, tray, @bundles)
  is_allowed(menu, tray, @bundles)
    and is_trim(menu, @bundles)
    and saving_of(menu, @bundles) == @saving
    and (@saving > 0 or (@saving == 0 and (gain > 0 or (gain == 0 and @bundles.is_empty()))))
}

pub spec fn Proposal.is_for_part(self, menu: Menu, tray: Tray, part: [DealId]) -> Bool {
  @is_sound(menu, tray) and every bundle in @bundles { part.has(bundle.deal) }
}

pub spec fn are_for_parts(
  menu: Menu,
  tray: Tray,
  parts: [List<DealId>],
  proposals: [Proposal],
) -> Bool {
  proposals.size == parts.size
    and every at, proposal in proposals { proposal.is_for_part(menu, tray, parts[at]) }
}

// The plan saves less than this, or as much with no more tokens for the card.
pub spec fn does_no_better(
  menu: Menu,
  tray: Tray,
  bundles: [Bundle],
  saving: Int,
  card_gain: Int,
) -> Bool {
  saving_of(menu, bundles) < saving
    or (saving_of(menu, bundles) == saving and added_to_card(menu, tray, bundles) <= card_gain)
}

// The parts' plans, one after another.
pub fn joined(
  menu: ProofOnly<Menu>,
  tray: ProofOnly<Tray>,
  parts: ProofOnly<List<List<DealId>>>,
  take proposals: List<Proposal>,
) -> Proposal {
  proved require are_parts(menu, tray, parts) and are_for_parts(menu, tray, parts, proposals)

  claim result.is_sound(menu, tray) and result.saving == (old proposals).sum(each => each.saving)
  claim added_to_card(menu, tray, result.bundles)
    == (old proposals).sum(each => added_to_card(menu, tray, each.bundles))
  claim if (old proposals).all(each => each.bundles.is_empty()) { result.bundles.is_empty() }

  var whole = Proposal {}
  for at, own in take proposals {
    // The plans so far keep the rules together, and their savings and tokens add up.
    invariant whole.is_sound(menu, tray) and are_from(parts[..at], whole.bundles)
    invariant whole.saving == (old proposals)[..at].sum(each => each.saving)
    invariant added_to_card(menu, tray, whole.bundles)
      == (old proposals)[..at].sum(each => added_to_card(menu, tray, each.bundles))

    proof part_is_added(menu, tray, parts, at, whole.bundles, own.bundles)
    whole.saving += own.saving
    whole.bundles.append(own.bundles)
  }

  whole
}

// Gives each part the plan that was found without the card, if that's cheaper.
pub fn cheaper_by_part(
  menu: ProofOnly<Menu>,
  tray: ProofOnly<Tray>,
  parts: ProofOnly<List<List<DealId>>>,
  with_card: [Proposal],
  without: [Proposal],
) -> List<Proposal> {
  proved require are_for_parts(menu, tray, parts, with_card)
  proved require are_for_parts(menu, tray.with_card(no_card), parts, without)

  claim are_for_parts(menu, tray, parts, result)
  claim every at, chosen in result {
    chosen.saving == max(with_card[at].saving, without[at].saving)
  }

  prove every other in without { is_allowed(menu, tray, other.bundles) } by {
    allowed_with_any_card(menu, tray, other.bundles)
  }

  List.filled_by(with_card.size, at => {
    if without[at].saving > with_card[at].saving { without[at] } else { with_card[at] }
  })
}

pub proof fn allowed_with_any_card(menu: Menu, tray: Tray, bundles: [Bundle]) {
  require is_allowed(menu, tray.with_card(no_card), bundles)

  claim is_allowed(menu, tray, bundles)
}

spec fn are_from(parts: [List<DealId>], bundles: [Bundle]) -> Bool {
  every bundle in bundles { parts.count(part => part.has(bundle.deal)) > 0 }
}

proof fn part_is_added(
  menu: Menu,
  tray: Tray,
  parts: [List<DealId>],
  at: Int,
  others: [Bundle],
  own: [Bundle],
) {
  require are_parts(menu, tray, parts), 0 <= at < parts.size
  require is_allowed(menu, tray, others), are_from(parts[..at], others)
  require is_allowed(menu, tray, own), every bundle in own { parts[at].has(bundle.deal) }
  require is_trim(menu, others), is_trim(menu, own)

  claim is_trim(menu, others + own)
  claim is_allowed(menu, tray, others + own) and are_from(parts[..at + 1], others + own)
  claim added_to_card(menu, tray, others + own)
    == added_to_card(menu, tray, others) + added_to_card(menu, tray, own)

  allowed_together(menu, tray, parts[at], others, own)
  trim_together(menu, others, own)
}
