// Proposes the next step. Nothing here calls a server, and src/safety checks what it proposes.
import ./budget { Budget, Shortage }
import ./labels
import ./record { Record, can_undo, is_next_write }
import ./safety { Pace, Snapshot }
import ./target { Target }
import ./traffic { Demands, are_demands }
import ./weights { Changes, Region, Table, points_moved, weight }

// Why a region didn't move as far as the pace allows.
pub type Obstacle =
  | no_destination(region: Text)
  | other_drain(region: Text, site: Text)
  | no_room(region: Text, site: Text, shortage: Shortage)

pub Obstacle is Shown {
  fn text(self) -> LogLine {
    match self {
      :no_destination(region) => "region {region} has no other open site"
      :other_drain(region, site) => "region {region} is still being drained from {site}"
      :no_room(region, site, shortage) => "region {region} can't move, as {site} {shortage.words}"
    }
  }
}

pub fn Obstacle.region(self) -> Str {
  match self {
    :no_destination(region) | :other_drain(region, _) | :no_room(region, _, _) => region
  }
}

pub data Plan { changes: Changes = Map(), obstacles: List<Obstacle> = [] }

pub spec fn Plan.is_empty(self) -> Bool { @changes.is_empty() and @obstacles.is_empty() }

// Moves up to a step's points off `site` in every region. Each region that changes is adopted into
// the record, which has to be saved before the changes are sent.
pub fn drain_step(seen: Snapshot, site: Str, pace: Pace, edit record: Record) -> Plan {
  claim is_drain_step(seen.table, result.changes, site, pace.points)
  claim can_undo(record, old record, seen.table, result.changes)

  plan = shift_off(seen, site, seen.traffic.demands(seen.table), pace)
  Plan { changes: adopt_and_sign(plan.changes, seen.table, edit record), obstacles: plan.obstacles }
}

// Chooses the weights of a drain's next step, for a real drain and for a preview alike.
pub fn shift_off(seen: Snapshot, site: Str, demands: Demands, pace: Pace) -> Plan {
  proved require are_demands(demands, seen.traffic, seen.table)
  claim is_drain_step(seen.table, result.changes, site, pace.points)

  // A plan with work left moves something, or says why not.
  claim if result.is_empty() {
    every _, region in seen.table.regions { weight(region, site) == 0 }
  }

  var plan = Plan {}, budget = Budget(seen, demands, pace)
  var confined = List<(Text, List<Text>)>(), flexible = List<(Text, List<Text>)>()
  for name, region in seen.table.regions {
    invariant every (each, sites) in confined { lists_all(seen.table, each, sites) }
    invariant every (each, sites) in flexible { lists_all(seen.table, each, sites) }
    invariant every (each, _) in confined { weight(seen.table.regions[each], site) > 0 }
    invariant every (each, _) in flexible { weight(seen.table.regions[each], site) > 0 }
    invariant if plan.is_empty() and confined.is_empty() and flexible.is_empty() {
      every each, done in seen.table.regions { _rest.has(each) or weight(done, site) == 0 }
    }

    if region.share(site) == 0 { continue }
    match destinations(seen, name, region, site, budget) {
      :blocked(obstacle) => plan.obstacles.push(obstacle)
      :sites(choices) if choices.size == 1 => confined.push((name, choices))
      :sites(choices) => flexible.push((name, choices))
    }
  }

  spec before_moves = plan

  // Regions with one place to go move first, and the others leave room for the rest of them.
  for at, (name, choices) in confined {
    invariant if plan.is_empty() { at == 0 and before_moves.is_empty() }

    plan.spread(seen, name, site, choices, pace, edit budget)
  }

  for (name, choices) in confined {
    left = (plan.changes.get(name) else seen.table.regions[name]).share(site)
    budget.reserve(name, left, choices[0])
  }

  for at, (name, choices) in flexible.sorted_by(((_, choices)) => choices.size) {
    invariant if plan.is_empty() { at == 0 and confined.is_empty() and before_moves.is_empty() }
    invariant is_drain_step(seen.table, plan.changes, site, pace.points)

    plan.spread(seen, name, site, choices, pace, edit budget)
  }

  plan
}

type Destinations = sites(List<Text>) | blocked(Obstacle)

// Where a drain of `site` may send a region's viewers. A switched-off site doesn't count, or a
// region with only one real choice would have no room kept for it there.
fn destinations(
  seen: Snapshot,
  name: Str,
  region: Region,
  site: Str,
  budget: Budget,
) -> Destinations {
  claim if result is :sites(choices) {
    every choice in choices { region.weights.has(choice) }
  }

  if unfinished_drain(seen.table, region, site) is some(other) {
    return :blocked(:other_drain(name, other))
  }

  neighbors = seen.table.open_neighbors(region, site)
  choices = neighbors.filter(other => not seen.traffic.is_switched_off(other))
  if choices.is_empty() {
    return :blocked(obstacle_at(neighbors, seen, name, region, budget))
  }

  :sites(choices)
}

// Why a region's next point can go to none of these open sites.
fn obstacle_at(
  sites: [Text],
  seen: Snapshot,
  name: Str,
  region: Region,
  budget: Budget,
) -> Obstacle {
  (site, shortage) =
    budget.shortage(seen.traffic, name, region, sites) else return :no_destination(name)
  :no_room(name, site, shortage)
}

fn adopt_and_sign(changes: Changes, table: Table, edit record: Record) -> Changes {
  claim can_undo(record, old record, table, result)
  claim every name, region in result {
    changes.get(name) is some(changed) and identical(region.weights, changed.weights)
  }

  var signed = Changes()
  for name, changed in changes {
    invariant can_undo(record, old record, table, signed)
    invariant every done, _ in signed { not _rest.has(done) }

    var region = copy changed
    record.adopt(name, table)
    record.sign(name, table, edit region)
    signed[name] = region
  }

  signed
}

// Another site whose drain has begun on this region and not finished it. Two drains that took turns
// at one region would each make the other's half-done work its baseline.
fn unfinished_drain(table: Table, region: Region, site: Str) -> Text? {
  id = try labels.last_drain(region)
  closure = try table.closed.first_where(closure => closure.by == id)
  if closure.site != site and region.share(closure.site) > 0 { closure.site } else { none }
}

// Moves as many of a step's points off `site` as the choices have room for.
fn Plan.spread(
  edit self,
  seen: Snapshot,
  name: Str,
  site: Str,
  choices: [Text],
  pace: Pace,
  edit budget: Budget,
) {
  proved require lists_all(seen.table, name, choices)
  proved require is_drain_step(seen.table, @changes, site, pace.points)
  claim is_drain_step(seen.table, @changes, site, pace.points)
  claim if @is_empty() {
    (old self).is_empty() and weight(seen.table.regions[name], site) == 0
  }

  var region = copy seen.table.regions[name]
  spec was = seen.table.regions[name]
  for moved in 0..min(pace.points, region.share(site)) {
    invariant weight(region, site) == weight(was, site) - moved
    invariant moved > 0 or identical(region, was)
    invariant every other: Text { other == site or weight(region, other) >= weight(was, other) }
    invariant every other: Text { region.weights.has(other) == was.weights.has(other) }

    to = budget.place(seen.traffic, name, region, choices) else {
      @obstacles.push(obstacle_at(choices, seen, name, region, budget))
      break
    }

    region.move_point(site, to)
  }

  if region != seen.table.regions[name] { @changes[name] = region }
}

// Moves each region up to a step's points back toward its baseline, as far as the target.
pub fn restore_step(seen: Snapshot, pace: Pace, record: Record, edit target: Target) -> Plan {
  // **Hands off.** Only a region that's exactly as the drain last wrote it is changed.
  claim every name, _ in result.changes {
    seen.table.regions.get(name) is some(region) and record.owns(name, region)
  }

  claim is_restoring_step(seen.table, result.changes, record, pace.points)
  claim if target.percent < 100 {
    is_trial_step(seen.table, result.changes, record, target.site, target.percent)
  }

  var plan = Plan {}, budget = Budget(seen, seen.traffic.demands(seen.table), pace)
  for name, current in seen.table.regions {
    invariant is_restoring_step(seen.table, plan.changes, record, pace.points)
    invariant if target.percent < 100 {
      is_trial_step(seen.table, plan.changes, record, target.site, target.percent)
    }

    if not record.owns(name, current) { continue }

    baseline = record.baselines[name].region
    if target.stops_at(current, baseline) { continue }

    var region = copy current
    if move_back(edit region, baseline, name, seen, pace, edit target, edit budget)
        is some(obstacle) {
      plan.obstacles.push(obstacle)
    }

    // The last step puts the old label back too, in case it's an earlier drain's.
    if region.has_same_shares(baseline) {
      plan.changes[name] = baseline
    } else if not region.has_same_shares(current) {
      record.sign(name, seen.table, edit region)
      plan.changes[name] = region
    }
  }

  plan
}

fn move_back(
  edit region: Region,
  baseline: Region,
  name: Str,
  seen: Snapshot,
  pace: Pace,
  edit target: Target,
  edit budget: Budget,
) -> Obstacle? {
  claim moves_toward(old region, region, baseline, pace.points)
  claim identical(region, old region)
    or target.percent == 100
    or is_within(region, baseline, target.site, target.percent)

  for moved in 0..pace.points {
    invariant moves_toward(old region, region, baseline, moved)
    invariant identical(region, old region)
      or target.percent == 100
      or is_within(region, baseline, target.site, target.percent)

    if region.has_same_shares(baseline) or target.stops_at(region, baseline) { break }

    choices = baseline.weights.keys()
      .filter(site => region.share(site) < baseline.share(site) and not seen.table.is_closed(site))
    if choices.is_empty() { return :no_destination(name) }

    from = target.next_giver(name, region, baseline)
    to = budget.place(seen.traffic, name, region, choices)
      else return obstacle_at(choices, seen, name, region, budget)

    spec before = region
    region.move_point(from, to)
    proof weights.one_more_point(old region, before, region, from)
  }

  none
}

// ## The rules

// In each region that changes, `site` loses from 1 to `points` points, and no other site loses any.
// Since weights total 100, no more than that moves. The region lists the same sites as before.
pub spec fn is_drain_step(table: Table, changes: Changes, site: Str, points: Int) -> Bool {
  every name, now in changes {
    table.regions.get(name) is some(was)
      and 1 <= weight(was, site) - weight(now, site) <= points
      and (every other: Text { other == site or weight(now, other) >= weight(was, other) })
      and every other: Text { now.weights.has(other) == was.weights.has(other) }
  }
}

// Each region that changes moves toward its baseline. It's still the drain's to restore afterwards,
// unless it has got there.
pub spec fn is_restoring_step(table: Table, changes: Changes, record: Record, points: Int) -> Bool {
  every name, now in changes {
    table.regions.get(name) is some(was)
      and record.baselines.get(name) is some(baseline)
      and moves_toward(was, now, baseline.region, points)
      and (identical(now, baseline.region) or is_next_write(record, name, table, now))
  }
}

// Each region that changes leaves the site within the percentage, and is still the drain's to
// restore.
pub spec fn is_trial_step(
  table: Table,
  changes: Changes,
  record: Record,
  site: Str,
  percent: Int,
) -> Bool {
  every name, now in changes {
    record.baselines.get(name) is some(baseline)
      and is_within(now, baseline.region, site, percent)
      and is_next_write(record, name, table, now)
  }
}

// The site has at most that percentage of its old weight.
spec fn is_within(region: Region, baseline: Region, site: Str, percent: Int) -> Bool {
  weight(region, site) * 100 <= weight(baseline, site) * percent
}

// At most `points` points move, and no site's weight moves away from the goal's, or past it.
spec fn moves_toward(was: Region, now: Region, goal: Region, points: Int) -> Bool {
  points_moved(was, now) <= points and every site: Text {
    weight(was, site) <= weight(now, site) <= weight(goal, site)
      or weight(was, site) >= weight(now, site) >= weight(goal, site)
  }
}

spec fn lists_all(table: Table, name: Str, sites: [Text]) -> Bool {
  table.regions.get(name) is some(region) and every site in sites { region.weights.has(site) }
}
