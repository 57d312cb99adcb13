// Decides whether a step may be taken. The planner only proposes steps, and this has the last word.
import ./traffic {
  Demands, Mbps, Traffic, added_load, are_demands, projected_load, share_before, unseen_from,
}
import ./weights { Changes, Table }

pub type Points = Int where 1 <= it <= 100
pub type Headroom = Int where 0 <= it <= 99
pub type Period = Duration where it > 0s, "must be more than 0"

pub data Pace {
  points: Points,          // the most that one step moves in each region
  interval: Period,        // the least time between changes to the weights
  max_age: Period,         // how old a measurement may be
  headroom: Headroom = 0,  // the percentage of each site's capacity that steps leave free
}

// What both servers said, just before `taken_at`.
pub data Snapshot { table: Table, traffic: Traffic, taken_at: Moment }

// How far the traffic server's clock may be ahead of ours.
const clock_slack = 5s

// Why a snapshot can't be acted on.
pub type Hold =
  | too_soon
  | stale
  | postdated
  | predates_change
  | missing_figure(site: Text, region: Text)

pub Hold is Shown {
  fn text(self) -> LogLine {
    match self {
      :too_soon => "the weights changed less than an interval ago"
      :stale => "the latest measurement is too old"
      :postdated => "the latest measurement is dated in the future"
      :predates_change => "there's no measurement since the weights last changed"
      :missing_figure(site, name) => "the traffic server has no figure for region {name} at {site}"
    }
  }
}

// What a step has to wait for. Of several reasons, it gives the most useful. A measurement of the
// wrong age is a fault that the interval won't mend, so that comes first. But it's normal for new
// weights not to be measured yet, so that's only worth saying once the interval has passed.
pub fn Snapshot.hold(self, pace: Pace) -> Hold? {
  claim (result is none) == is_dependable(self, pace)

  @age_hold(pace.max_age) else @interval_hold(pace.interval) else @coverage_hold()
}

// What a preview has to wait for. It changes nothing, so the weights needn't have stood for long.
pub fn Snapshot.measurement_hold(self, max_age: Period) -> Hold? {
  claim (result is none) == is_well_measured(self, max_age)

  @age_hold(max_age) else @coverage_hold()
}

fn Snapshot.age_hold(self, max_age: Period) -> Hold? {
  age = @taken_at - @traffic.measured_at
  if age > max_age { :stale } else if age < -clock_slack { :postdated } else { none }
}

fn Snapshot.interval_hold(self, interval: Period) -> Hold? {
  if @taken_at - @table.changed_at < interval { :too_soon } else { none }
}

// Why the measurement doesn't cover these weights.
fn Snapshot.coverage_hold(self) -> Hold? {
  // An older measurement would miss viewers who came under weights that have since been replaced.
  if @traffic.measured_at <= @table.changed_at { return :predates_change }

  // A missing figure would hide both a site's load and some of a region's demand. But a site with
  // no weight anywhere may be switched off.
  for name, region in @table.regions {
    for site, share in region.weights {
      is_missing = match @traffic.sites.get(site) {
        some(measured) => not measured.load.has(name)
        none => share > 0
      }

      if is_missing { return :missing_figure(site, name) }
    }
  }

  none
}

// The same measurement with an earlier table, if that one was still current when it was made. Only
// the very next version shows that no other weights came between.
pub fn Snapshot.backdated_to(take self, earlier: Table, max_age: Period) -> Snapshot? {
  claim if result is some(seen) {
    identical(seen, Snapshot { ..old self, table: earlier }) and is_well_measured(seen, max_age)
  }

  is_one_change = earlier.version.checked_add(1) == @table.version
  if not is_one_change or @traffic.measured_at > @table.changed_at { return none }

  seen = Snapshot { ..self, table: earlier }
  if seen.measurement_hold(max_age) is none { seen } else { none }
}

// The most that a step may fill a site to, in hundredths of a Mbps.
pub fn load_limit(capacity: Mbps, headroom: Headroom) -> Int { capacity * (100 - headroom) }

// What a site may gain in one step, in hundredths of a Mbps. Its ramp is a limit on every minute,
// so it's shared among the most steps that can fall in one.
pub fn warm_up_allowance(ramp: Mbps, interval: Period) -> Int {
  claim every added: Int { (added <= result) == fits_ramp(added, ramp, interval) }

  most_steps = 1m.micros().ceil_div(interval.micros())
  prove can_fall_in_a_minute(most_steps, interval)

  ramp * 100 / most_steps
}

pub fn Snapshot.allows(self, changes: Changes, pace: Pace) -> Bool {
  claim if result { is_safe_step(self, changes, pace) }

  if @hold(pace) is not none { return false }
  if not changes.all((name, _) => @table.regions.has(name)) { return false }

  demands = @traffic.demands(@table)
  for site in receivers(@table, changes) {
    if not @can_receive(site, demands, changes, pace) { return false }
  }

  true
}

// The sites that gain weight in any region.
pub fn receivers(table: Table, changes: Changes) -> Set<Text> {
  require changes.all((name, _) => table.regions.has(name))
  claim every name, region in changes {
    every site, share in region.weights {
      share <= share_before(site, name, table) or result.has(site)
    }
  }

  var sites = Set<Text>()
  for name, region in changes {
    for site, share in region.weights {
      if share > table.regions[name].share(site) { sites.add(site) }
    }
  }

  sites
}

fn Snapshot.can_receive(self, site: Str, demands: Demands, changes: Changes, pace: Pace) -> Bool {
  proved require are_demands(demands, @traffic, @table)
  claim result == copes(self, site, changes, pace)

  measured = @traffic.sites.get(site) else return false
  outlook = @traffic.outlook(site, demands, @table, changes)
  not @table.is_closed(site)
    and outlook.projected <= load_limit(measured.capacity, pace.headroom)
    and outlook.gain <= warm_up_allowance(measured.ramp, pace.interval)
}

// ## The rules

// The weights have stood for an interval, and are well measured.
pub spec fn is_dependable(seen: Snapshot, pace: Pace) -> Bool {
  seen.taken_at - seen.table.changed_at >= pace.interval and is_well_measured(seen, pace.max_age)
}

// The measurement is recent, and later than the last change. Each region has a figure at every site
// that it lists, except one that's left out and that no region gives weight.
pub spec fn is_well_measured(seen: Snapshot, max_age: Period) -> Bool {
  seen.traffic.measured_at > seen.table.changed_at
    and -5s <= seen.taken_at - seen.traffic.measured_at <= max_age
    and every name, region in seen.table.regions {
      every site, share in region.weights {
        has_figure(seen.traffic, site, name) or (share == 0 and not seen.traffic.sites.has(site))
      }
    }
}

spec fn has_figure(traffic: Traffic, site: Str, region: Str) -> Bool {
  traffic.sites.get(site) is some(measured) and measured.load.has(region)
}

// The site is open, stays within its limit, and stays within its ramp even if every step that
// can fall in the same minute gives it as much.
spec fn copes(seen: Snapshot, site: Str, changes: Changes, pace: Pace) -> Bool {
  measured = seen.traffic.sites.get(site) else return false
  added = added_load(seen.traffic, site, seen.table, changes)
  limit = measured.capacity * (100 - pace.headroom)
  (every closure in seen.table.closed { closure.site != site })
    and projected_load(seen.traffic, site, seen.table, changes) <= limit
    and fits_ramp(added, measured.ramp, pace.interval)
}

spec fn fits_ramp(added: Int, ramp: Mbps, interval: Period) -> Bool {
  every steps: Int {
    if can_fall_in_a_minute(steps, interval) { steps * added <= ramp * 100 }
  }
}

spec fn can_fall_in_a_minute(steps: Int, interval: Period) -> Bool {
  steps >= 1 and (steps - 1) * interval.micros() < 60_000_000
}

// Every site that gains weight in any region copes with the whole step.
pub spec fn is_safe_step(seen: Snapshot, changes: Changes, pace: Pace) -> Bool {
  is_dependable(seen, pace) and every name, region in changes {
    seen.table.regions.has(name) and every site, share in region.weights {
      share <= share_before(site, name, seen.table) or copes(seen, site, changes, pace)
    }
  }
}

// **No harm to any site.** After a safe step, a site is within its limit or no worse off.
pub proof fn no_site_is_pushed_over(seen: Snapshot, changes: Changes, pace: Pace, site: Text) {
  require is_safe_step(seen, changes, pace) and seen.traffic.sites.has(site)
  claim projected_load(seen.traffic, site, seen.table, changes) <= max(
    seen.traffic.sites[site].capacity * (100 - pace.headroom),
    projected_load(seen.traffic, site, seen.table, Map()),
  )

  if not copes(seen, site, changes, pace) {
    prove every name in seen.table.regions.keys() {
      unseen_from(seen.traffic, site, name, seen.table, changes)
        <= unseen_from(seen.traffic, site, name, seen.table, Map())
    }
  }
}

// When a step was made, in microseconds, and what it gave a site.
pub spec data Gain { at: Int, added: Int }

// **No site is warmed up too fast.** Safe steps that are an interval apart give a site no more than
// its ramp in any span shorter than a minute.
pub proof fn no_minute_exceeds_the_ramp(gains: [Gain], ramp: Mbps, interval: Period) {
  require every gain in gains { fits_ramp(gain.added, ramp, interval) }
  require every n in 1..gains.size { gains[n].at - gains[n - 1].at >= interval.micros() }
  require gains.size > 0 and gains[gains.size - 1].at - gains[0].at < 60_000_000
  claim gains.sum(gain => gain.added) <= ramp * 100

  spans_its_intervals(gains, interval, gains.size - 1)
  prove can_fall_in_a_minute(gains.size, interval)
  prove every gain in gains { gains.size * gain.added <= ramp * 100 }
  spec most = ramp * 100 / gains.size
  prove every gain in gains { gain.added <= most }
}

proof fn spans_its_intervals(gains: [Gain], interval: Period, last: Int) {
  require every n in 1..gains.size { gains[n].at - gains[n - 1].at >= interval.micros() }
  require 0 <= last < gains.size
  claim gains[last].at - gains[0].at >= last * interval.micros()

  if last > 0 { spans_its_intervals(gains, interval, last - 1) }
}
