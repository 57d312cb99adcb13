// Builds the values that the other tests use.
import json
import ./safety { Pace, Snapshot }
import ./traffic { Mbps, Site, Traffic }
import ./weights { Region, Table }

pub fn region(weights_json: Str) -> Region {
  json.decode<Region>("\{\"weights\": {weights_json}\}")
}

pub fn table_of(regions: [(Str, Str)]) -> Table {
  Table {
    version: 1,
    changed_at: Moment.epoch(),
    regions: Map.of(regions, ((name, weights_json)) => (copy name, region(weights_json))),
  }
}

pub fn site(capacity: Mbps, load_json: Str, ramp: Mbps = 1_000_000) -> Site {
  Site { capacity, ramp, load: json.decode<Map<Text, Mbps>>(load_json) }
}

// Measured an hour after `table_of`'s last change.
pub fn traffic_of(sites: [(Str, Site)]) -> Traffic {
  Traffic {
    measured_at: Moment.epoch() + 1h,
    sites: Map.of(sites, ((name, measured)) => (copy name, copy measured)),
  }
}

pub const usual_pace = Pace { points: 10, interval: 1m, max_age: 5m }

pub fn snapshot_of(regions: [(Str, Str)], sites: [(Str, Site)]) -> Snapshot {
  traffic = traffic_of(sites)
  Snapshot { table: table_of(regions), taken_at: traffic.measured_at, traffic }
}
