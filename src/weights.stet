// The routing table: each region's shares among the sites.
import json { Json }

part proofs/weights

pub type Share = Int where 0 <= it <= 100

// The sites that `weights` lists, even with 0, are the ones that can serve the region. The label is
// whatever the region's last writer left there.
pub type Region { pub readonly weights: Map<Text, Share>, pub label: Text = "" }
  // **Always 100.** This is tested when a region is read, and proved of every change to one.
  claim @weights.values().sum() == 100

pub Region is Json

pub fn Region.share(self, site: Str) -> Share { @weights.get(site) else 0 }

pub fn Region.has_same_shares(self, other: Region) -> Bool {
  claim result == every site: Text { weight(self, site) == weight(other, site) }

  prove if @weights.all((site, share) => share == other.share(site)) {
    every site: Text { weight(self, site) == weight(other, site) }
  } by {
    no_surplus_no_deficit(self, other)
  }

  @weights.all((site, share) => share == other.share(site))
}

// Moves one point of weight between two sites.
pub fn Region.move_point(edit self, from: Str, to: Str) {
  require from != to and @share(from) > 0 and @share(to) < 100
  claim @share(from) == (old self).share(from) - 1 and @share(to) == (old self).share(to) + 1
  claim every other: Text {
    other == from or other == to or @share(other) == (old self).share(other)
  }

  claim every site: Text {
    @weights.has(site) == (site == to or (old @weights).has(site))
  }

  (left, gained) = (@share(from) - 1, @share(to) + 1)
  @weights[from] = left
  @weights[to] = gained
}

// The weights as JSON, in a form that doesn't depend on the order that a server listed them in.
pub fn Region.weights_text(self) -> Text {
  claim json.spells(result, @sorted_weights())

  json.encode(@sorted_weights())
}

fn Region.sorted_weights(self) -> Map<Text, Share> {
  claim result == @weights

  Map.of(@weights.keys().sorted(), site => (site, @share(site)))
}

// A site that no drain may send viewers to, and the id of the drain that closed it.
pub data Closure is Json { site: Text, by: Text }

pub data Table is Json {
  version: Int,
  changed_at: Moment,  // when any region's weights last changed
  closed: List<Closure> = [],
  regions: Map<Text, Region>,
}

// The regions that one step replaces.
pub type Changes = Map<Text, Region>

pub fn Table.is_closed(self, site: Str) -> Bool { @closed.any(closure => closure.site == site) }

pub fn Table.is_closed_by_another(self, site: Str, drain_id: Str?) -> Bool {
  @closed.any(closure => closure.site == site and drain_id != closure.by)
}

// The open sites that a region lists beside `site`.
pub fn Table.open_neighbors(self, region: Region, site: Str) -> List<Text> {
  region.weights.filter_map((other, _) => if other == site or @is_closed(other) {
    none
  } else {
    other
  })
}

pub fn Table.routes_to(self, site: Str) -> Bool {
  @regions.any((_, region) => region.share(site) > 0)
}

pub fn Table.shows_any(self, changes: Changes) -> Bool {
  changes.any((name, region) => @regions.get(name) == region)
}

// It keeps its version and `changed_at`, since only the routing server knows the new ones.
pub fn Table.changed_by(self, changes: Changes) -> Table {
  claim every name: Text {
    identical(result.regions.get(name), changes.get(name) else @regions.get(name))
  }

  var table = copy self
  for name, region in changes { table.regions[name] = region }
  table
}

// ## The terms that claims use

pub spec fn weight(region: Region, site: Str) -> Int { region.weights.get(site) else 0 }

// How many points change sites on the way from `was` to `now`.
pub spec fn points_moved(was: Region, now: Region) -> Int {
  was.weights.keys().sum(site => max(weight(was, site) - weight(now, site), 0))
}
