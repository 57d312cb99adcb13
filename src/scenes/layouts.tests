// Small networks for the scenes to start from.
import server/scenarios { Peers }
import ../main { with_network }
import ./network { Entry, Network, Pop }

with scenarios
with Peers = Network.new()

pub fn roomy_site(from_de: Int) -> Pop {
  Pop { capacity: 2000, ramp: 100_000, load: Map.of_pairs([("de", from_de)]) }
}

// The only region is de, with 1,000 Mbps whose viewers follow the weights at once.
pub fn with_de_alone(story: fn()) {
  with_network(() => {
    de = Entry { weights: Map.of_pairs([("fra", 60), ("ams", 40)]) }
    Peers.routing.regions = Map.of_pairs([("de", de)])
    Peers.sites = Map.of_pairs([("fra", roomy_site(600)), ("ams", roomy_site(400))])
    Peers.drift = 1000
    Peers.lag = 0s
    story()
  })
}

pub fn list_lon_without_weight() {
  Peers.routing.regions["de"].weights["lon"] = 0
  Peers.sites["lon"] = roomy_site(0)
}

pub fn give_de_two_neighbors() {
  Peers.routing.regions["de"].weights = Map.of_pairs([("fra", 60), ("ams", 30), ("lon", 10)])
  Peers.sites["ams"] = roomy_site(300)
  Peers.sites["lon"] = roomy_site(100)
}

// Gives de's two sites a second region of 1,000 Mbps.
pub fn add_nl(fra: Int) {
  shares: Map<Text, Int> = Map.of_pairs([("fra", fra), ("ams", 100 - fra)])
  for site, share in shares { Peers.sites[site].load["nl"] = share * 10 }
  Peers.routing.regions["nl"] = Entry { weights: shares }
}
