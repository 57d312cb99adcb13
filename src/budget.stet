// How much more each site can take while a step is being planned, one point at a time.
import ./safety { Headroom, Pace, Snapshot }
import ./traffic { Demands, Traffic, are_demands }
import ./weights { Region }

// In hundredths of a Mbps. A site that's already over its limit has less than none.
data Room { capacity: Int, warm_up: Int }

pub type Budget { demands: Demands, rooms: Map<Text, Room>, headroom: Headroom }

// Why a site can't take another point.
pub table Shortage | words: LogLine {
  unmeasured       | "isn't reported by the traffic server"
  capacity         | "would be over its capacity"
  limit            | "would be over its limit"
  warm_up          | "can't warm up to one point in an interval"
}

pub fn Budget.new(seen: Snapshot, demands: Demands, pace: Pace) -> Budget {
  proved require are_demands(demands, seen.traffic, seen.table)

  projected = seen.traffic.projections(demands, seen.table)
  var rooms = Map<Text, Room>()
  for name, site in seen.traffic.sites {
    rooms[name] = Room {
      capacity: safety.load_limit(site.capacity, pace.headroom) - projected[name],
      warm_up: safety.warm_up_allowance(site.ramp, pace.interval),
    }
  }

  Budget { demands, rooms, headroom: pace.headroom }
}

pub type Placement = at(site: Text) | refused(site: Text, shortage: Shortage)

// Finds room for one more point of a region, at the roomiest of the choices that can take it. If
// none can, it gives the roomiest one's reason.
pub fn Budget.place(
  edit self,
  traffic: Traffic,
  name: Str,
  region: Region,
  choices: [Text],
) -> Placement {
  require not choices.is_empty()
  claim if result is :at(site) { choices.has(site) }

  point = @demands[name]
  var refusal: Placement? = none
  for site in @roomiest_first(choices) {
    // Viewers who still linger at the site are in its projection already.
    measured = traffic.sites[site].load_from(name) * 100
    due = point * region.share(site)
    growth = max(due + point, measured) - max(due, measured)

    edit room = @rooms[site]
    if growth <= room.capacity and point <= room.warm_up {
      room.capacity -= growth
      room.warm_up -= point
      return :at(site)
    }

    if refusal is none {
      refusal = :refused(site, if growth > room.capacity { @lack_of_room() } else { :warm_up })
    }
  }

  refusal else :refused(choices[0], :unmeasured)
}

// This leaves out the sites that aren't reported.
pub fn Budget.roomiest_first(self, sites: [Text]) -> List<Text> {
  sites.filter(site => @rooms.has(site)).sorted_by(site => -@rooms[site].capacity)
}

pub fn Budget.lack_of_room(self) -> Shortage {
  if @headroom > 0 { :limit } else { :capacity }
}

// Keeps capacity for points that a later step will have to send to this site.
pub fn Budget.reserve(edit self, name: Str, points: Int, site: Str) {
  if edit @rooms.get(site) is some(room) { room.capacity -= @demands[name] * points }
}
