// How much more each site can take while a step is being planned, one point at a time.
import ./safety { Headroom, Pace, Snapshot }
import ./traffic { Demands, Mbps, Traffic, are_demands }
import ./weights { Region, Share }

// What a site has left, in hundredths of a Mbps.
data Room {
  under_limit: Int,  // A site that's already over its limit has less than none.
  warm_up: Int,
}

pub type Budget { demands: Demands, rooms: Map<Text, Room>, headroom: Headroom }

// Why a site can't take another point.
pub table Shortage | words: LogLine {
  unmeasured       | "isn't reported by the traffic server"
  capacity         | "would be over its capacity"
  limit            | "would be over its limit"
  warm_up          | "can't warm up to one point in an interval"
}

pub fn Budget.new(seen: Snapshot, demands: Demands, pace: Pace) -> Budget {
  proved require are_demands(demands, seen.traffic, seen.table)

  projected = seen.traffic.projections(demands, seen.table)
  var rooms = Map<Text, Room>()
  for name, site in seen.traffic.sites {
    rooms[name] = Room {
      under_limit: safety.load_limit(site.capacity, pace.headroom) - projected[name],
      warm_up: safety.warm_up_allowance(site.ramp, pace.interval),
    }
  }

  Budget { demands, rooms, headroom: pace.headroom }
}

data Candidate { site: Str, under_limit: Int, growth: Int }

// Takes room for one more point of a region, at the roomiest of the choices that has enough.
pub fn Budget.place(
  edit self,
  traffic: Traffic,
  name: Str,
  region: Region,
  choices: [Text],
) -> Text? {
  claim if result is some(site) { choices.has(site) }

  point = @demands[name]
  var best: Candidate? = none
  for site in choices {
    room = @rooms.get(site) else continue
    if point > room.warm_up { continue }
    if best is some(earlier) and earlier.under_limit >= room.under_limit { continue }

    growth = projection_growth(point, region.share(site), traffic.sites[site].load_from(name))
    if growth <= room.under_limit {
      best = Candidate { site, under_limit: room.under_limit, growth }
    }
  }

  chosen = try best
  edit room = @rooms[chosen.site]
  room.under_limit -= chosen.growth
  room.warm_up -= point
  chosen.site
}

// When a region's next point can go to none of these sites, this gives the roomiest one's reason.
pub fn Budget.shortage(
  self,
  traffic: Traffic,
  name: Str,
  region: Region,
  sites: [Text],
) -> (Text, Shortage)? {
  site = try sites.max_by(each => @rooms.get(each)?.under_limit else Int.min_value())
  room = @rooms.get(site) else return (site, :unmeasured)
  point = @demands[name]
  growth = projection_growth(point, region.share(site), traffic.sites[site].load_from(name))
  if growth <= room.under_limit and point > room.warm_up { return (site, :warm_up) }
  (site, if @headroom > 0 { :limit } else { :capacity })
}

// What one more point adds at a site. Viewers who still linger there are in its projection already.
fn projection_growth(point: Int, share: Share, measured: Mbps) -> Int {
  max(point * (share + 1), measured * 100) - max(point * share, measured * 100)
}

// Keeps room for points that a later step will have to send to this site.
pub fn Budget.reserve(edit self, name: Str, points: Int, site: Str) {
  if edit @rooms.get(site) is some(room) { room.under_limit -= @demands[name] * points }
}
