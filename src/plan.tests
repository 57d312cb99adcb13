import ./samples { site, snapshot_of, usual_pace }
import ./traffic { Mbps, Site }
import ./weights { Closure }

fn new_record(id: Str = "d1") -> Record { Record { id, routing_server: "" } }

// Every plan in these tests has to pass the safety check.
fn planned_drain(seen: Snapshot, from: Str, edit record: Record) -> Plan {
  plan = drain_step(seen, from, usual_pace, edit record)
  expect seen.allows(plan.changes, usual_pace)
  plan
}

fn drain_fra(seen: Snapshot) -> Plan {
  var record = new_record()
  planned_drain(seen, "fra", edit record)
}

// de has 1,000 Mbps, so one of its points is 10. uk is idle, unless `lon` says otherwise.
fn three_sites(ams: Site, lon: Site) -> Snapshot {
  nyc = site(9000, `{}`)
  snapshot_of(
    [("de", `{"fra": 60, "ams": 40, "lon": 0}`), ("uk", `{"lon": 100}`)],
    [("fra", site(1000, `{"de": 600}`)), ("ams", ams), ("lon", lon), ("nyc", nyc)],
  )
}

const idle = `{"de": 0, "uk": 0}`

test "points go to the listed sites with the most room" {
  plan = drain_fra(three_sites(site(900, `{"de": 400}`), site(560, `{"de": 0, "uk": 100}`)))
  expect plan.changes.keys() == ["de"] and plan.obstacles.is_empty()
  expect plan.changes["de"].weights_text() == `{"ams":47,"fra":50,"lon":3}`
}

test "the roomiest site is the one that's furthest under its limit" {
  seen = three_sites(site(1000, `{"de": 400}`), site(5000, `{"de": 0, "uk": 3900}`))
  var record = new_record()
  plan = drain_step(seen, "fra", Pace { ..usual_pace, headroom: 20 }, edit record)
  expect plan.changes["de"].weights_text() == `{"ams":50,"fra":50,"lon":0}`
  expect drain_fra(seen).changes["de"].weights_text() == `{"ams":40,"fra":50,"lon":10}`
}

test "a step is cut down to what capacity and warm-up allow" {
  plan = drain_fra(three_sites(site(429, `{"de": 400}`), site(9000, idle, ramp: 39)))
  expect plan.changes["de"].weights_text() == `{"ams":42,"fra":55,"lon":3}`
  expect plan.obstacles == [:no_room("de", "lon", :warm_up)]
}

test "a stuck region is given its roomiest site's reason, and that site's capacity before its ramp" {
  plan = drain_fra(three_sites(site(401, `{"de": 400}`), site(9, idle, ramp: 0)))
  expect plan == Plan { obstacles: [:no_room("de", "lon", :capacity)] }
}

test "closed sites are passed over" {
  var seen = three_sites(site(409, `{"de": 400}`), site(9000, idle))
  seen.table.closed.push(Closure { site: "lon", by: "d2" })
  expect drain_fra(seen) == Plan { obstacles: [:no_room("de", "ams", :capacity)] }

  seen.table.closed.push(Closure { site: "ams", by: "d3" })
  expect drain_fra(seen) == Plan { obstacles: [:no_destination("de")] }
}

test "room is kept for a region that has nowhere else to go" {
  plan = drain_fra(
    snapshot_of(
      [("de", `{"fra": 100, "ams": 0, "lon": 0}`), ("nl", `{"fra": 100, "ams": 0}`)],
      [
        ("fra", site(2000, `{"de": 500, "nl": 1000}`)),
        ("ams", site(1000, `{"de": 0, "nl": 0}`)),
        ("lon", site(500, `{"de": 0}`)),
      ],
    )
  )
  expect plan.changes["de"].weights_text() == `{"ams":0,"fra":90,"lon":10}`
  expect plan.changes["nl"].weights_text() == `{"ams":10,"fra":90}`
}

test "a region waits for the drain that has begun on it" {
  var seen = three_sites(site(9000, `{"de": 400}`), site(9000, idle))
  seen.table.closed = [Closure { site: "fra", by: "d1" }, Closure { site: "ams", by: "d2" }]
  var other = new_record("d2")
  seen.table.regions["de"] = planned_drain(seen, "ams", edit other).changes["de"]
  expect drain_fra(seen) == Plan { obstacles: [:other_drain("de", "ams")] }
}

// Small numbers, so that the limits are often reached.
type Small = Int where 0 <= it <= 400
data DrawnSite { capacity: Small, ramp: Small }
data DrawnRegion { shares: [weights.Share; 2], load: [Small; 3], lists_last: Bool }

fn drawn_snapshot(sites: [DrawnSite; 3], regions: [DrawnRegion]) -> Snapshot {
  names: [Str; 3] = ["fra", "ams", "lon"]
  var seen = snapshot_of([], [])
  for at, drawn in sites {
    var load = Map<Text, Mbps>()
    for n, region in regions { load["r{n}"] = region.load[at] }
    seen.traffic.sites[names[at]] = Site { capacity: drawn.capacity * 5, ramp: drawn.ramp, load }
  }

  for n, drawn in regions {
    fra = drawn.shares[0]
    ams = if drawn.lists_last { min(drawn.shares[1], 100 - fra) } else { 100 - fra }
    lon = if drawn.lists_last { ", \"lon\": {100 - fra - ams}" } else { "" }
    seen.table.regions["r{n}"] = samples.region("\{\"fra\": {fra}, \"ams\": {ams}{lon}\}")
  }

  seen
}

test "any drain step is safe and small, and only stalls if no single point could move" (
  sites: [DrawnSite; 3],
  regions: [DrawnRegion; 3],
) {
  seen = drawn_snapshot(sites, regions)
  plan = drain_fra(seen)
  for name, region in plan.changes {
    was = seen.table.regions[name]
    expect 1 <= was.share("fra") - region.share("fra") <= usual_pace.points
    expect region.share("ams") >= was.share("ams") and region.share("lon") >= was.share("lon")
  }

  // A flexible region may also be held back by the room that's kept for a confined one.
  if plan.changes.is_empty() and regions.all(drawn => drawn.lists_last) {
    for name, region in seen.table.regions {
      if region.share("fra") == 0 { continue }
      for to in ["ams", "lon"] {
        var moved = copy region
        moved.move_point("fra", to)
        expect not seen.allows(Map.of_pairs([(copy name, moved)]), usual_pace)
      }
    }
  }
}

data SwitchedOff { is_reported: Bool, is_listed: [Bool; 3] }

test "any drain takes the same steps with sites switched off as with them closed" (
  sites: [DrawnSite; 3],
  regions: [DrawnRegion; 3],
  has_idle_region: Bool,
  others: [SwitchedOff; 2],
) {
  var open = drawn_snapshot(sites, regions), closures = List<Closure>()
  if has_idle_region {
    for _, edit measured in open.traffic.sites { measured.load["r0"] = 0 }
  }

  for at, other in others {
    name = "off{at}"
    closures.push(Closure { site: name, by: "someone" })
    if other.is_reported {
      open.traffic.sites[name] = site(0, `{"r0": 0, "r1": 0, "r2": 0}`)
    }

    for n, is_listed in other.is_listed {
      edit region = open.table.regions["r{n}"]
      if is_listed {
        region = samples.region(region.weights_text().replace("}", ",\"{name}\":0}"))
      }
    }
  }

  loop {
    var closed = copy open
    closed.table.closed = closures
    plan = drain_fra(open)
    expect plan.changes == drain_fra(closed).changes
    if plan.changes.is_empty() { break }
    apply(edit open, plan)
  }
}

test "not even an idle region is sent to a switched-off site for want of another" {
  seen = snapshot_of(
    [("de", `{"fra": 100, "lon": 0, "par": 0}`)],
    [("fra", site(9, `{"de": 0}`)), ("par", site(0, `{"de": 0}`))],
  )
  expect drain_fra(seen) == Plan { obstacles: [:no_room("de", "par", :capacity)] }
}

// ## Restoring

fn apply(edit seen: Snapshot, plan: Plan) {
  for name, region in plan.changes { seen.table.regions[name] = region }
  seen.table.version += 1
}

fn planned_restore(seen: Snapshot, record: Record) -> Plan {
  var target = Target("fra", 100)
  plan = restore_step(seen, usual_pace, record, edit target)
  expect seen.allows(plan.changes, usual_pace)
  plan
}

test "restoring counts the viewers who never left only once" {
  var seen = three_sites(site(9000, `{"de": 400}`), site(9000, idle)), record = new_record()
  apply(edit seen, planned_drain(seen, "fra", edit record))

  seen.traffic.sites["fra"].capacity = 599
  expect planned_restore(seen, record) == Plan { obstacles: [:no_room("de", "fra", :capacity)] }
  seen.traffic.sites["fra"].capacity = 600
  expect planned_restore(seen, record).changes["de"] == record.baselines["de"].region
}

test "restoring any drain moves safely toward the old weights, and reaches them given room" (
  sites: [DrawnSite; 3],
  regions: [DrawnRegion; 3],
) {
  var seen = drawn_snapshot(sites, regions), record = new_record()
  start = copy seen.table.regions
  for _ in 0..3 { apply(edit seen, planned_drain(seen, "fra", edit record)) }

  first = planned_restore(seen, record)
  for name, region in first.changes {
    was = seen.table.regions[name]
    expect 1 <= region.share("fra") - was.share("fra") <= usual_pace.points
    for name_of_site, share in region.weights {
      ends = [was.share(name_of_site), start[name].share(name_of_site)]
      expect min(ends[0], ends[1]) <= share <= max(ends[0], ends[1])
    }
  }

  apply(edit seen, first)
  seen.traffic.sites["fra"].capacity = 1_000_000
  seen.traffic.sites["fra"].ramp = 1_000_000
  for _ in 0..3 { apply(edit seen, planned_restore(seen, record)) }
  expect seen.table.regions == start and planned_restore(seen, record) == Plan {}
}
