// What the traffic server measured, and the load that it projects to under a set of weights.
import json { Json }
import ./weights { Changes, Table }

// The limit, a petabit a second, keeps every total inside an Int.
pub type Mbps = Int where 0 <= it <= 1_000_000_000

pub data Site is Json {
  capacity: Mbps,
  ramp: Mbps,             // how much new traffic it can take on in a minute
  load: Map<Text, Mbps>,  // by the viewers' region. One that doesn't list the site may be left out.
}

pub data Traffic is Json { measured_at: Moment, sites: Map<Text, Site> }

pub fn Site.load_from(self, region: Str) -> Mbps { @load.get(region) else 0 }

pub fn Site.total_load(self) -> Int { @load.values().sum() }

pub fn Traffic.is_switched_off(self, site: Str) -> Bool {
  @sites.get(site) is not some(measured) or measured.capacity == 0
}

// Each routed region's traffic, at whichever sites it's served. A share is a percentage, so demand
// times share is exact in hundredths of a Mbps, which is the unit of every projection.
pub type Demands = Map<Text, Int>

pub fn Traffic.demands(self, table: Table) -> Demands {
  claim are_demands(result, self, table)

  sites = @sites.values()
  var demands = Demands()
  for region, _ in table.regions { demands[region] = sites.sum(site => site.load_from(region)) }
  demands
}

pub data Outlook {
  projected: Int,  // the most that the site could come to carry
  gain: Int,       // how much of that the changes newly route to it
}

// Works out what a site faces once `changes` are made. Viewers follow the weights slowly, so from
// each region it has to allow for those it has now or those it's due, whichever is more.
pub fn Traffic.outlook(
  self,
  site: Str,
  demands: Demands,
  table: Table,
  changes: Changes,
) -> Outlook {
  require @sites.has(site)
  proved require are_demands(demands, self, table)
  claim result.projected == projected_load(self, site, table, changes)
  claim result.gain == added_load(self, site, table, changes)

  measured = @sites[site]
  names = table.regions.keys()
  var arriving = 0, gain = 0
  for at, name in names {
    invariant arriving == names[..at].sum(each => unseen_from(self, site, each, table, changes))
    invariant gain == names[..at].sum(each => added_from(self, site, each, table, changes))

    current = table.regions[name]
    share = (changes.get(name) else current).share(site)
    arriving += max(demands[name] * share - measured.load_from(name) * 100, 0)
    gain += demands[name] * max(share - current.share(site), 0)
  }

  Outlook { projected: measured.total_load() * 100 + arriving, gain }
}

// Every site's projected load under the table's weights. This takes one pass over the table, where
// `outlook` takes one for each site.
pub fn Traffic.projections(self, demands: Demands, table: Table) -> Map<Text, Int> {
  proved require are_demands(demands, self, table)
  claim every site, load in result { load == projected_load(self, site, table, Map()) }

  var loads = Map<Text, Int>()
  for site, measured in @sites { loads[site] = measured.total_load() * 100 }

  names = table.regions.keys()
  for at, name in names {
    invariant every site, load in loads {
      @sites.get(site) is some(measured)
        and load
          == measured.load.values().sum() * 100
            + names[..at].sum(each => unseen_from(self, site, each, table, Map()))
    }

    region = table.regions[name]
    demand = demands[name]
    spec before = loads
    for site, share in region.weights {
      invariant every each, load in loads {
        before.get(each) is some(had)
          and load
            == had + if _rest.has(each) { 0 } else { unseen_from(self, each, name, table, Map()) }
      }

      measured = @sites.get(site) else continue
      loads[site] += max(demand * share - measured.load_from(name) * 100, 0)
    }
  }

  loads
}

// ## The terms that claims use

spec fn measured_load(traffic: Traffic, site: Str, region: Str) -> Int {
  if traffic.sites.get(site) is some(measured) { measured.load.get(region) else 0 } else { 0 }
}

spec fn demand_of(traffic: Traffic, region: Str) -> Int {
  traffic.sites.values().sum(site => site.load.get(region) else 0)
}

pub spec fn are_demands(demands: Demands, traffic: Traffic, table: Table) -> Bool {
  every region, _ in table.regions {
    demands.get(region) is some(demand) and demand == demand_of(traffic, region)
  }
}

pub spec fn share_before(site: Str, region: Str, table: Table) -> Int {
  if table.regions.get(region) is some(found) { found.weights.get(site) else 0 } else { 0 }
}

pub spec fn share_after(site: Str, region: Str, table: Table, changes: Changes) -> Int {
  changed = changes.get(region) else return share_before(site, region, table)
  changed.weights.get(site) else 0
}

// What a region's changed weights route to a site, beyond what's measured there.
pub spec fn unseen_from(
  traffic: Traffic,
  site: Str,
  region: Str,
  table: Table,
  changes: Changes,
) -> Int {
  due = demand_of(traffic, region) * share_after(site, region, table, changes)
  max(due - measured_load(traffic, site, region) * 100, 0)
}

spec fn added_from(
  traffic: Traffic,
  site: Str,
  region: Str,
  table: Table,
  changes: Changes,
) -> Int {
  points = share_after(site, region, table, changes) - share_before(site, region, table)
  demand_of(traffic, region) * max(points, 0)
}

pub spec fn projected_load(traffic: Traffic, site: Str, table: Table, changes: Changes) -> Int {
  measured = if traffic.sites.get(site) is some(found) { found.load.values().sum() } else { 0 }
  unseen = table.regions.keys().sum(region => unseen_from(traffic, site, region, table, changes))
  measured * 100 + unseen
}

// What the changes newly route to a site. One region's loss doesn't offset another's gain.
pub spec fn added_load(traffic: Traffic, site: Str, table: Table, changes: Changes) -> Int {
  table.regions.keys().sum(region => added_from(traffic, site, region, table, changes))
}
