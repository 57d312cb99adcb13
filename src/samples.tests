// Builds the values that the other tests use.
import json
import ./traffic { Mbps, Site, Traffic }
import ./weights { Region, Table }

pub fn region(weights_json: Str) -> Region {
  json.decode<Region>("\{\"weights\": {weights_json}\}")
}

pub fn table_of(regions: [(Str, Str)]) -> Table {
  Table {
    version: 1,
    changed_at: Moment.epoch(),
    regions: Map.of(regions, ((name, weights_json)) => (copy name, region(weights_json))),
  }
}

pub fn site(capacity: Mbps, load_json: Str, ramp: Mbps = 1_000_000) -> Site {
  Site { capacity, ramp, load: json.decode<Map<Text, Mbps>>(load_json) }
}

// Measured an hour after `table_of`'s last change.
pub fn traffic_of(sites: [(Str, Site)]) -> Traffic {
  Traffic {
    measured_at: Moment.epoch() + 1h,
    sites: Map.of(sites, ((name, measured)) => (copy name, copy measured)),
  }
}
