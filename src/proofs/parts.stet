// Terms and lemmas for the proof that deals with different labels are unrelated.
part of parts

spec fn are_links_of(menu: Menu, tray: Tray, id: Int, links: [Size]) -> Bool {
  opaque
  links.is_empty() == not is_in_reach(menu, tray, id)
    and every link in links { link < tray.counts.size + menu.tokens.size }
    and (links.is_empty() or every kind in 0..tray.counts.size {
      if can_take(menu, tray, id, kind) { links.has(kind) }
    })
    and (links.is_empty() or every token in 0..menu.tokens.size {
      if names(menu, id, token) { links.any(link => link == tray.counts.size + token) }
    })
}

// All the links of one deal have the same label.
spec fn are_joined(links: [List<Size>], labels: [Size]) -> Bool {
  every own in links {
    every link in own {
      if link < labels.size and own[0] < labels.size { labels[link] == labels[own[0]] }
    }
  }
}

spec fn label_of(links: [List<Size>], labels: [Size], id: Int) -> Size? {
  labels.get(try (try links.get(id)).first())
}

proof fn takes_some_kind(tray: Tray, slot: Slot) {
  require slot.kinds.sum(kind => tray.counts.get(kind) else 0) > 0

  claim any kind in slot.kinds { (tray.counts.get(kind) else 0) > 0 }
}

proof fn labels_make_parts(
  menu: Menu,
  tray: Tray,
  links: [List<Size>],
  labels: [Size],
  parts: [List<DealId>],
) {
  require links.size == menu.deals.size, labels.size == tray.counts.size + menu.tokens.size
  require every id, own in links { are_links_of(menu, tray, id, own) }, are_joined(links, labels)
  require every label, part in parts {
    are_ascending(part) and every id in part { label_of(links, labels, id) == label }
  }

  require every id in 0..links.size {
    if label_of(links, labels, id) is some(label) { label < parts.size and parts[label].has(id) }
  }

  claim are_parts(menu, tray, parts)

  prove every part in parts {
    every id in part {
      every other in 0..menu.deals.size {
        if is_in_reach(menu, tray, other) and not part.has(other) {
          are_unrelated(menu, tray, id, other)
        }
      }
    }
  } by {
    labels_keep_apart(menu, tray, links, labels, id, other)
  }
}

proof fn labels_keep_apart(
  menu: Menu,
  tray: Tray,
  links: [List<Size>],
  labels: [Size],
  a: Int,
  b: Int,
) {
  require labels.size == tray.counts.size + menu.tokens.size, are_joined(links, labels)
  require 0 <= a < links.size, are_links_of(menu, tray, a, links[a]), not links[a].is_empty()
  require 0 <= b < links.size, are_links_of(menu, tray, b, links[b]), not links[b].is_empty()
  require label_of(links, labels, a) != label_of(links, labels, b)

  claim are_unrelated(menu, tray, a, b)
}

proof fn without_empty_parts(menu: Menu, tray: Tray, parts: [List<DealId>]) {
  require are_parts(menu, tray, parts)

  claim are_parts(menu, tray, parts.filter(part => not part.is_empty()))
}
