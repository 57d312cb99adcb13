// Works out a whole drain from one measurement, with the planner that a real drain uses.
import system { unquoted_line }
import ./plan { Obstacle }
import ./safety { Pace, Period, Snapshot }
import ./traffic { Demands, Mbps, are_demands, projected_load }
import ./weights { Changes, Table, weight }

// A site that would gain weight, and its projected loads in hundredths of a Mbps.
pub data Receiver { now: Int, at_end: Int, capacity: Mbps }

pub data Forecast {
  site: Text,
  steps: Int,
  interval: Period,
  regions: Changes,  // the final weights of each region that's now routed to the site
  receivers: Map<Text, Receiver>,
  stuck: List<Obstacle>,
  left: Int,  // what those weights still route to the site, in hundredths of a Mbps
}

pub fn Forecast.new(seen: Snapshot, site: Str, pace: Pace) -> Forecast {
  // **No false promise.** It covers each region that's routed to the site, and only says that the
  // drain would finish if they all end with no weight there.
  claim every name, was in seen.table.regions {
    result.regions.has(name) == (weight(was, site) > 0)
  }

  claim if result.would_finish() {
    every _, region in result.regions { weight(region, site) == 0 }
  }

  claim every name, receiver in result.receivers {
    receiver.now == projected_load(seen.traffic, name, seen.table, Map())
  }

  demands = seen.traffic.demands(seen.table)
  ending = play_out(seen, site, demands, pace)

  var regions = Changes(), left = 0
  for name, region in seen.table.regions {
    if region.share(site) == 0 { continue }
    regions[name] = ending.table.regions[name]
    left += demands[name] * regions[name].share(site)
  }

  now = seen.traffic.projections(demands, seen.table)
  at_end = seen.traffic.projections(demands, ending.table)
  var receivers = Map<Text, Receiver>()
  for name in safety.receivers(seen.table, regions) {
    capacity = seen.traffic.sites[name].capacity
    receivers[name] = Receiver { now: now[name], at_end: at_end[name], capacity }
  }

  Forecast {
    site,
    steps: ending.steps,
    interval: pace.interval,
    regions,
    receivers,
    stuck: ending.stuck,
    left,
  }
}

data Ending { table: Table, steps: Int, stuck: List<Obstacle> }

// Takes steps in a copy of the table until there's none to take. The figures stay as they are.
fn play_out(seen: Snapshot, site: Str, demands: Demands, pace: Pace) -> Ending {
  proved require are_demands(demands, seen.traffic, seen.table)
  claim are_demands(demands, seen.traffic, result.table)
  claim if result.stuck.is_empty() {
    every _, region in result.table.regions { weight(region, site) == 0 }
  }

  var ahead = copy seen, steps = 0
  loop {
    step = plan.shift_off(ahead, site, demands, pace)
    if step.changes.is_empty() {
      return Ending { table: ahead.table, steps, stuck: step.obstacles }
    }

    for name, changed in step.changes {
      // A real step replaces the label. An old one might come to match the weights again, and pass
      // for another drain's unfinished work.
      var region = copy changed
      region.label = ""
      ahead.table.regions[name] = region
    }

    steps += 1
  }
}

pub fn Forecast.would_finish(self) -> Bool { @stuck.is_empty() }

// Every line of a preview but its verdict.
pub fn Forecast.details(self) -> List<LogLine> {
  var lines = List<LogLine>()
  for name in @regions.keys().sorted() {
    region = @regions[name]
    var line: LogLine = "Region {unquoted_line(name)}:"
    for site in region.weights.keys().sorted() {
      line.add(" {unquoted_line(site)}={region.share(site)}")
    }

    lines.push(line)
  }

  for name in @receivers.keys().sorted() {
    Receiver { now, at_end, capacity } = @receivers[name]
    lines.push("Site {unquoted_line(name)}: {mbps(now)} to {mbps(at_end)} of {capacity} Mbps")
  }

  for obstacle in @stuck.sorted_by(obstacle => obstacle.region()) {
    lines.push("Stuck: {obstacle}.")
  }

  lines
}

pub fn Forecast.verdict(self) -> LogLine {
  (site, steps) = (unquoted_line(@site), counted(@steps, "step"))
  if not @would_finish() {
    return "Draining {site} would stall: {steps}, {mbps(@left)} Mbps left."
  }

  seconds = (i128(@steps) * @interval.micros() + 999_999) / 1_000_000
  "Draining {site} would finish: {steps}, {counted(seconds, "second")}."
}

fn mbps(hundredths: Int) -> Int { hundredths.ceil_div(100) }

// Unlike `with_noun`, this puts no commas in the number.
fn counted(count: i128, noun: LogLine) -> LogLine {
  if count == 1 { "1 {noun}" } else { "{unquoted_line(count.text())} {noun}s" }
}
