// Generated networks, and what happens to them during a run.
import ./network { Entry, Happening, Pop, Routing }

const site_names: List<Text> = ["fra", "ams", "lon", "par"]

type Percent = Int where 0 <= it <= 100
type Hundreds = Int where 0 <= it <= 30    // of Mbps, so a region is idle or has up to 3,000
type Spare = Int where -200 <= it <= 3000  // Mbps
type Headroom = Int where 0 <= it <= 99
type Ramp = Int where 0 <= it <= 2000
pub type Pick = Int where 0 <= it <= 11
type Seconds = Int where 0 <= it <= 90
type Interval = Int where 1 <= it <= 90  // seconds
type Drift = Int where 20 <= it <= 1000
type Points = Int where 1 <= it <= 100

// Each site but the last takes this percentage of the points that are left.
type Split = [Percent; 3]

type Listing = ams | ams_lon | lon_par | all

data DrawnRegion {
  demand: Hundreds,
  others: Listing,  // the sites that it lists beside fra
  weights: Split,
  viewers: Split?,  // where its viewers are, if they haven't settled yet
}

data DrawnSite { spare: Spare, ramp: Ramp }

type Change =
  | demand(Hundreds)
  | edit_weights(Split, keeps_label: Bool)
  | roll_back(steps: Pick)
  | leave_out
  | drop_figure(site: Pick)
  | drop_site(Pick)
  | report_again

// It comes this many readings of the routing table after the one before.
data Event { readings: Pick, region: Pick, change: Change }

type Regions = List<DrawnRegion> where 1 <= it.size <= 4
pub type Events = List<Event> where it.size <= 5

pub data Story {
  sites: [DrawnSite; 4],
  regions: Regions,
  lag: Seconds,
  drift: Drift,
  omits_zeros: Bool,
  step: Points,
  interval: Interval,
  headroom: Headroom?,  // It's optional so that many drains have none.
  while_draining: Events,
  while_restoring: Events,
}

fn DrawnRegion.shares(self, split: Split) -> Map<Text, Int> {
  listed: List<Text> = match @others {
    :ams => ["fra", "ams"]
    :ams_lon => ["fra", "ams", "lon"]
    :lon_par => ["fra", "lon", "par"]
    :all => ["fra", "ams", "lon", "par"]
  }

  var shares = Map<Text, Int>(), left = 100
  for at, site in listed {
    share = if at == listed.size - 1 { left } else { left * split[at] / 100 }
    shares[site] = share
    left -= share
  }

  shares
}

pub fn Story.routing(self) -> Routing {
  var regions = Map<Text, Entry>()
  for n, region in @regions {
    regions["r{n}"] = Entry { weights: region.shares(region.weights) }
  }

  Routing { regions }
}

pub fn Story.pops(self) -> Map<Text, Pop> {
  var pops = Map<Text, Pop>()
  for at, site in site_names {
    var load = Map<Text, Int>()
    for n, region in @regions {
      viewers = region.shares(region.viewers else region.weights)
      load["r{n}"] = region.demand * (viewers.get(site) else 0)
    }

    capacity = max(load.values().sum() + @sites[at].spare, 0)
    pops[site] = Pop { capacity, ramp: @sites[at].ramp, load }
  }

  pops
}

// The events, and then whatever it takes for the command to finish, once it has had time to stall.
pub fn Story.script(self, events: Events) -> List<(Int, Happening)> {
  var script = List<(Int, Happening)>()
  for event in events {
    n = event.region % @regions.size
    happening: Happening = match event.change {
      :demand(hundreds) => :demand("r{n}", hundreds * 100)
      :edit_weights(split, keeps_label) => :by_hand("r{n}", @regions[n].shares(split), keeps_label)
      :roll_back(steps) => :roll_back("r{n}", steps + 1)
      :leave_out => :leave_out("r{n}")
      :drop_figure(site) => :drop_figure(site_names[site % site_names.size], "r{n}")
      :drop_site(site) => :drop_site(site_names[site % site_names.size])
      :report_again => :report_all
    }

    script.push((event.readings, happening))
  }

  script.push((30, :make_room))
  script.push((0, :report_all))
  script
}
