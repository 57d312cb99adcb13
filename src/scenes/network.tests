// A fake delivery network behind both servers. It checks the rules at every write and every tick,
// and uses none of the program's code to do it.
import json { Json }
import server/scenarios { FakeResponse, PeerRequest, Peers }

pub data Entry is Json { weights: Map<Text, Int>, label: Text = "" }
pub data Closed is Json { site: Text, by: Text }

pub data Routing is Json {
  version: Int = 1,
  changed_at: Moment = Moment.epoch(),
  closed: List<Closed> = [],
  regions: Map<Text, Entry>,
}

pub data Pop is Json { capacity: Int, ramp: Int, load: Map<Text, Int> }
data Report is Json { measured_at: Moment, sites: Map<Text, Pop> }
data Edit is Json { regions: Map<Text, Entry> = Map(), closed: List<Closed>? = none }

// Something that the program has no say in.
pub type Happening =
  | demand(region: Text, mbps: Int)
  | by_hand(region: Text, weights: Map<Text, Int>, keeps_label: Bool)
  | roll_back(region: Text, steps: Int)
  | leave_out(region: Text)
  | drop_figure(site: Text, region: Text)
  | drop_site(site: Text)
  | report_all
  | make_room

// A change that the program made to a region, and the weights that a person had last given it.
pub data Move {
  region: Text,
  was: Map<Text, Int>,
  now: Map<Text, Int>,
  by_hand: Map<Text, Int>,
  is_first: Bool,
}

// What becomes of a step on its way to the routing server and back.
pub table Fate | is_made: Bool | status: u16 {
  confirmed    | true          | 204
  reply_lost   | true          | 0
  sent_twice   | true          | 412  // by a gateway, which passes on the second answer
  failed_late  | true          | 504
  failed_early | false         | 504
  turned_away  | false         | 429
  conflict     | false         | 412  // though no reading shows another version
  overtaken    | false         | 412  // by someone else's write
}

// A replica of the routing server, which answers some readings with an earlier table.
pub data Replica {
  after_patches: Int,       // It starts once `patch_count` has reached this,
  after_readings: Int = 0,  // and this many more readings have been current.
  writes_behind: Int = 1,
  readings: Int = 1,
}

// When the latest step was made, the version that it made, and the requests that have come since.
pub data LastStep { at: MonotonicTime, version: Int, later_requests: Int = 0 }

const tick = 10s

pub shared type Network {
  pub routing: Routing,
  pub sites: Map<Text, Pop>,      // as they really are
  pub lag: Duration = 20s,        // how far the measurements are behind
  pub clock_lead: Duration = 0s,  // how far ahead the traffic server dates them
  pub ticks_per_report: Int = 1,
  pub drift: Int = 50,  // how many Mbps of a region follow the weights in a tick
  pub headroom: Int = 0,  // the percentage of a site's capacity that each step has to leave free
  pub left_out: Set<Text> = Set(),  // regions that the traffic server doesn't report
  pub dropped_figures: Set<(Text, Text)> = Set(),  // nor these, each of a site and a region
  pub dropped_sites: Set<Text> = Set(),  // nor these sites at all
  pub omits_zeros: Bool = false,  // at the sites that a region doesn't list
  pub is_figure_owed: Bool = false,  // whether the last report lacked one that it had to have
  pub script: List<(Int, Happening)> = [],  // each with the readings to wait for after the last
  pub moves: List<Move> = [],
  moved_from: Map<Text, Map<Text, Int>> = Map(),  // for each region that the program wrote last
  replaced: Map<Text, List<Entry>> = Map(),  // what each of the program's writes took the place of
  pub fates: List<Fate> = [],  // of the next steps, after which they're all confirmed
  pub reply_delay: Duration = 0s,  // from when a write is made until it's answered
  pub replica: Replica? = none,
  earlier_tables: List<Routing> = [],  // from before each of the program's writes
  pub step_count: Int = 0,
  pub patch_count: Int = 0,      // whether or not they were made
  pub least_gap: Duration = 0s,  // that any two steps have to keep, whichever runs take them
  pub last_step: LastStep? = none,
  history: List<Report> = [],
  last_served: Report? = none,  // with all the viewers that the program has to count
  // The sites that something other than the program may have overloaded, and when that was. A site
  // is the program's responsibility again once it sends viewers there on a later measurement.
  excused: Map<Text, Moment> = Map(),
  last_change: MonotonicTime? = none,  // Sites warm up in real time, whatever the clock is set to.
  gains: Map<Text, List<(MonotonicTime, Int)>> = Map(),  // what each site has lately been sent
}

// Each region has 1,000 Mbps. fra carries 900, and the other two have 1,100 to spare.
pub fn Network.new() -> Network {
  Network {
    routing: Routing {
      regions: json.decode<Map<Text, Entry>>(`
        {"de": {"weights": {"fra": 60, "ams": 40, "lon": 0}, "label": "by hand"},
         "nl": {"weights": {"fra": 30, "ams": 60, "lon": 10}},
         "uk": {"weights": {"lon": 100, "ams": 0}}}
        `) catch _ {
        panic("the regions are valid")
      },
    },
    sites: json.decode<Map<Text, Pop>>(`
      {"fra": {"capacity": 2000, "ramp": 400, "load": {"de": 600, "nl": 300, "uk": 0}},
       "ams": {"capacity": 1500, "ramp": 400, "load": {"de": 400, "nl": 600, "uk": 0}},
       "lon": {"capacity": 1700, "ramp": 400, "load": {"de": 0, "nl": 100, "uk": 1000}}}
      `) catch _ {
      panic("the sites are valid")
    },
  }
}

pub Network is Peers {
  fn respond(edit self, request: PeerRequest) -> FakeResponse {
    @advance(request.at)
    if edit @last_step is some(step) { step.later_requests += 1 }
    is_signed_in = request.header("authorization") == "Bearer placeholder-token"
    expect is_signed_in == (request.peer == "routing")

    match request.route {
      ["GET", "traffic"] => FakeResponse { body: json.encode(@report(request.at)) }
      ["GET", "routing"] => {
        @follow_script(request.at)
        FakeResponse { body: json.encode(@table_to_serve()) }
      }
      ["PATCH", "routing"] => {
        @patch_count += 1
        expected = request.header("if-match") else panic("every write is conditional")
        if expected != "\"{@routing.version}\"" { return FakeResponse { status: 412 } }
        change = json.decode<Edit>(request.body) catch _ { panic("a write is valid") }
        is_fated = not change.regions.is_empty() and not @fates.is_empty()
        fate = if is_fated { @fates.remove(0) } else { Fate.confirmed }
        if fate.is_made { @apply(change, request.at) }
        if fate == :overtaken { @routing.version += 1 }
        FakeResponse { status: fate.status, delay_ms: @reply_delay.ms() }
      }
      else => FakeResponse { status: 404 }
    }
  }
}

fn Network.table_to_serve(edit self) -> Routing {
  edit replica = @replica else return @routing
  if @patch_count < replica.after_patches or replica.readings == 0 { return @routing }
  if replica.after_readings > 0 {
    replica.after_readings -= 1
    return @routing
  }

  replica.readings -= 1
  @earlier_tables[max(@earlier_tables.size - replica.writes_behind, 0)]
}

fn Network.report(edit self, now: Moment) -> Report {
  due = @history.find_last_where(each => each.measured_at <= now - @lag) else 0
  latest = @history[due - due % @ticks_per_report]
  var report = copy latest, counted = copy latest
  report.measured_at += @clock_lead
  @is_figure_owed = false
  for site, edit pop in report.sites {
    listing = @routing.regions.keys().filter(name => @routing.regions[name].weights.has(site))
    pop.load.retain((name, _) => not @left_out.has(name) and not @dropped_figures.has((site, name)))
    if @omits_zeros {
      pop.load.retain((name, mbps) => mbps > 0 or listing.has(name))
    }

    if not @dropped_sites.has(site) and listing.any(name => not pop.load.has(name)) {
      @is_figure_owed = true
    }
  }

  report.sites.retain((site, _) => not @dropped_sites.has(site))
  for site in @dropped_sites.keys() {
    if @points_at(site) > 0 {
      @is_figure_owed = true
    } else if counted.sites[site].load.any((_, mbps) => mbps > 0) {
      // It may be left out, so nobody can know of the viewers who linger there.
      for _, edit mbps in counted.sites[site].load { mbps = 0 }
      @excuse_all(now)
    }
  }

  @last_served = counted
  report
}

fn Network.follow_script(edit self, now: Moment) {
  while not @script.is_empty() and @script[0].0 == 0 {
    match @script.remove(0).1 {
      :demand(region, mbps) => @set_demand(region, mbps, now)
      :by_hand(region, weights, keeps_label) => {
        // Writing both the label and the weights that the region has already is no change.
        is_news = @moved_from.has(region) and weights != @routing.regions[region].weights
        label = if keeps_label and is_news { copy @routing.regions[region].label } else { "" }
        @set_entry(region, Entry { weights, label }, now)
        @excuse_all(now)
      }
      :roll_back(region, steps) => {
        @roll_back(region, steps, now)
        @excuse_all(now)
      }
      :leave_out(region) => { @left_out.add(region) }
      :drop_figure(site, region) => { @dropped_figures.add((site, region)) }
      :drop_site(site) => { @dropped_sites.add(site) }
      :report_all => (@left_out, @dropped_figures, @dropped_sites) = (Set(), Set(), Set())
      :make_room => for _, edit pop in @sites { (pop.capacity, pop.ramp) = (2_000_000, 100_000) }
    }
  }

  if not @script.is_empty() { @script[0].0 -= 1 }
}

fn Network.apply(edit self, change: Edit, now: Moment) {
  @earlier_tables.push(@routing)
  @routing.version += 1
  if change.closed is some(closed) { @routing.closed = closed }
  if change.regions.is_empty() { return }
  expect not @is_figure_owed
  if @last_step is some(step) { expect Clock.monotonic() - step.at >= @least_gap }
  @last_step = LastStep { at: Clock.monotonic(), version: @routing.version }

  // Nobody can know of a change in demand until it's been measured.
  measured = copy @last_served else panic("a step follows a measurement")
  for site, pop in @sites {
    var gain = 0, has_gained = false, most = copy measured.sites[site].load
    for name, was in @routing.regions {
      point = point_of(measured.sites, name)
      share = (change.regions.get(name) else was).weights.get(site) else 0
      points = max(share - (was.weights.get(site) else 0), 0)
      gain += point * points
      has_gained = has_gained or points > 0
      most[name] = max(most[name], point * share)
    }

    if not has_gained { continue }
    if @excused.get(site) is some(at) and at < measured.measured_at { @excused.swap_remove(site) }
    expect most.values().sum() * 100 <= pop.capacity * (100 - @headroom)
    edit recent = @gains.get_or_insert(site, [])
    recent.retain(((at, _)) => Clock.monotonic() - at < 1m)
    recent.push((Clock.monotonic(), gain))
    expect recent.sum(((_, mbps)) => mbps) <= pop.ramp
    if @last_change is some(at) { expect 1m * gain <= (Clock.monotonic() - at) * pop.ramp }
    expect not @routing.closed.any(closed => closed.site == site)
  }

  for name, entry in change.regions {
    expect entry.weights.values().sum() == 100 and entry.weights.all((_, share) => share >= 0)
    (was, is_first) = (copy @routing.regions[name].weights, not @moved_from.has(name))
    by_hand = copy @moved_from.get_or_insert(name, was)
    @moves.push(Move { region: name, was, now: entry.weights, by_hand, is_first })
    @replaced.get_or_insert(name, []).push(@routing.regions[name])
    @routing.regions[name] = entry
  }

  @routing.changed_at = now
  @last_change = Clock.monotonic()
  @step_count += 1
}

// Lets viewers follow the weights, a tick at a time.
fn Network.advance(edit self, now: Moment) {
  if @history.is_empty() {
    @history.push(Report { measured_at: now - @lag, sites: @sites })
  }

  while @history.last() is some(latest) and latest.measured_at + tick <= now {
    measured_at = latest.measured_at + tick
    for name, entry in @routing.regions { drift_toward(edit @sites, name, entry, @drift, @excused) }
    @history.push(Report { measured_at, sites: @sites })
  }
}

// A region's demand is always whole hundreds of Mbps, so a point of its weight is whole too.
fn point_of(sites: Map<Text, Pop>, region: Str) -> Int {
  sites.values().sum(pop => pop.load[region]) / 100
}

fn drift_toward(
  edit sites: Map<Text, Pop>,
  region: Str,
  entry: Entry,
  most: Int,
  excused: Map<Text, Moment>,
) {
  point = point_of(sites, region)
  var left = most
  for from, from_share in entry.weights {
    for to, to_share in entry.weights {
      surplus = sites[from].load[region] - from_share * point
      moved = min(left, min(surplus, to_share * point - sites[to].load[region]))
      if moved <= 0 { continue }
      sites[from].load[region] -= moved
      sites[to].load[region] += moved
      left -= moved
      expect excused.has(to) or sites[to].load.values().sum() <= sites[to].capacity
    }
  }
}

// Viewers come or go all at once, at each site in proportion to those it has.
pub fn Network.set_demand(edit self, region: Str, mbps: Int, now: Moment) {
  require mbps % 100 == 0

  @advance(now)
  was = point_of(@sites, region) * 100
  if mbps > was { @excuse_all(now) }

  shares = copy @routing.regions[region].weights
  for site, edit pop in @sites {
    pop.load[region] = if was == 0 {
      mbps / 100 * (shares.get(site) else 0)
    } else {
      pop.load[region] * mbps / was
    }
  }

  rounded_off = mbps - @sites.values().sum(pop => pop.load[region])
  busiest = copy @sites.keys().max_by(site => @sites[site].load[region]) else panic("a site exists")
  @sites[busiest].load[region] += rounded_off
}

pub fn Network.excuse_all(edit self, now: Moment) {
  for site in @sites.keys() { @excused[site] = now }
}

// An engineer's edit.
pub fn Network.set_weights(edit self, region: Str, weights_json: Str, now: Moment) {
  weights = json.decode<Map<Text, Int>>(weights_json) catch _ { panic("the weights are valid") }
  @set_entry(region, Entry { weights }, now)
}

// An engineer undoes the program's latest steps in a region, and puts back the label too.
pub fn Network.roll_back(edit self, region: Str, steps: Int, now: Moment) {
  earlier = copy @replaced.get(region) else return
  @set_entry(region, earlier[max(earlier.size - steps, 0)], now)
}

pub fn Network.set_entry(edit self, region: Str, take entry: Entry, now: Moment) {
  @advance(now)
  @routing.regions[region] = entry
  @moved_from.swap_remove(region)
  @routing.version += 1
  @routing.changed_at = now
  @last_change = Clock.monotonic()
}

// The weights that a person last gave the region.
pub fn Network.by_hand(self, region: Str) -> Map<Text, Int> {
  copy (@moved_from.get(region) else @routing.regions[region].weights)
}

pub fn Network.load_at(self, site: Str) -> Int { @sites[site].load.values().sum() }

pub fn Network.points_at(self, site: Str) -> Int {
  @routing.regions.values().sum(entry => entry.weights.get(site) else 0)
}

pub fn Network.weights_of(self, region: Str) -> Text {
  json.encode(@routing.regions[region].weights)
}

pub fn Network.is_as_new(self) -> Bool {
  @routing.regions == Network.new().routing.regions and @routing.closed.is_empty()
}
