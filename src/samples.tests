// Builds the values that the other tests use.
import json
import ./weights { Region, Table }

pub fn region(weights_json: Str) -> Region {
  json.decode<Region>("\{\"weights\": {weights_json}\}")
}

pub fn table_of(regions: [(Str, Str)]) -> Table {
  Table {
    version: 1,
    changed_at: Moment.epoch(),
    regions: Map.of(regions, ((name, weights_json)) => (copy name, region(weights_json))),
  }
}
