// Lemmas about a region's weights. Nothing here is built.
part of weights

// Different weights are never written alike.
pub proof fn text_tells_weights(a: Region, b: Region, site: Text) {
  claim if a.weights_text() == b.weights_text() { a.weights.get(site) == b.weights.get(site) }

  if a.weights_text() == b.weights_text() {
    spells_one_map(a.weights_text(), a.sorted_weights(), b.sorted_weights(), site)
  }
}

proof fn spells_one_map(text: [u8], a: Map<Text, Share>, b: Map<Text, Share>, site: Text) {
  require json.spells(text, a) and json.spells(text, b)
  claim a.get(site) == b.get(site)
}

// Both total 100, so if `a` has more than `b` at no site, it has less at none.
pub proof fn no_surplus_no_deficit(a: Region, b: Region) {
  require every site, share in a.weights { share <= weight(b, site) }
  claim every site: Text { weight(a, site) == weight(b, site) }

  sites = a.weights.keys()
  prove sites.all_distinct(site => site)
  prove sites.sum(site => weight(a, site)) == 100
  prove every site: Text { weight(a, site) == weight(b, site) } by {
    if sites.has(site) {
      within_total(sites, b.weights.entry_list())
      prove sites.sum(each => weight(b, each)) <= 100
      prove sites.sum(each => weight(b, each) - weight(a, each)) <= 0
    } else {
      within_total(sites + [site], b.weights.entry_list())
      prove (sites + [site]).sum(each => weight(b, each)) <= 100
      prove sites.sum(each => weight(b, each)) >= 100
    }
  }
}

// The shares of different sites add up to no more than all the shares do.
proof fn within_total(sites: [Text], entries: [MapEntry<Text, Share>]) {
  require sites.all_distinct(site => site)
  claim sites.sum(site => map_get(entries, site) else 0) <= entries.sum(entry => entry.value)

  if entries.first() is some(first) {
    within_total(sites, entries[1..])
    counted_once(sites, first.key, first.value)
    prove every site in sites {
      (map_get(entries, site) else 0)
        <= (map_get(entries[1..], site) else 0) + (if site == first.key { first.value } else { 0 })
    }
  }
}

proof fn counted_once(sites: [Text], one: Text, share: Share) {
  require sites.all_distinct(site => site)
  claim sites.sum(site => if site == one { share } else { 0 })
    == if sites.has(one) { share } else { 0 }
}

// Taking one more point off a site adds at most one to the points that have moved.
pub proof fn one_more_point(was: Region, before: Region, now: Region, from: Text) {
  require weight(now, from) == weight(before, from) - 1
  require every other: Text { other == from or weight(now, other) >= weight(before, other) }
  claim points_moved(was, now) <= points_moved(was, before) + 1
}
