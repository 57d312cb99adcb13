// Builds small networks for the scenes to start from.
import json
import server/scenarios { Peers }
import ../main { with_network }
import ./network { Entry, Network, Pop }

with scenarios
with Peers = Network.new()

// It starts with no regions or sites. Viewers follow the weights at once, and are measured at once.
pub fn with_empty_network(story: fn()) {
  with_network(() => {
    Peers.routing.regions = Map()
    Peers.sites = Map()
    Peers.drift = 1000
    Peers.lag = 0s
    story()
  })
}

pub fn with_de_alone(story: fn()) {
  with_empty_network(() => {
    put_region("de", `{"fra": 60, "ams": 40}`)
    story()
  })
}

pub fn give_de_two_neighbors() { put_region("de", `{"fra": 60, "ams": 30, "lon": 10}`) }

// Adds or replaces a region, and adds any new site that it lists. Unless `load` gives its Mbps at
// each site, it has 1,000 Mbps that have followed its weights.
pub fn put_region(name: Str, weights: Str, load: Str? = none) {
  shares = json.decode<Map<Text, Int>>(weights)
  Peers.routing.regions[name] = Entry { weights: shares }
  for site in shares.keys() {
    if not Peers.sites.has(site) { add_site(site) }
  }

  mbps = match load {
    some(given) => json.decode<Map<Text, Int>>(given)
    none => Map.of(shares.keys(), site => (copy site, shares[site] * 10))
  }

  for site in Peers.sites.keys() { Peers.sites[site].load[name] = mbps.get(site) else 0 }
}

// It has no viewers, a capacity of 2,000 and an ample ramp.
pub fn add_site(name: Str) {
  load = Map.of(Peers.routing.regions.keys(), region => (copy region, 0))
  Peers.sites[name] = Pop { capacity: 2000, ramp: 100_000, load }
}
