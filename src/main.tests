// These tests run the real main against the fake network, on a simulated disk and clock.
import server/scenarios {
  HostProcess, Peers, peer_address, read_file, run_command, set_disk_fault, set_peer, start_command,
  wait, write_file,
}
import ./scenes/commands {
  drain_fra, expect_ending, expect_failure, expect_lines, expect_partial_trial, expect_prompt_end,
  is_record_kept, is_record_set_aside, restore_in, run_one_step,
}
import ./scenes/drawn { Pick, Story }
import ./scenes/layouts { give_de_two_neighbors, with_de_alone }
import ./scenes/network { Entry, Fate, Network }
import ./scenes/turns { SiteName, TrialPercent, Turn, expect_restores_to, restore_every_site }

with scenarios
with Peers = Network.new()

pub fn with_network(story: fn()) {
  settings: [Str] = [
    "TRAFFIC_URL={peer_address("traffic")}",
    "ROUTING_URL={peer_address("routing")}",
    "ROUTING_TOKEN=placeholder-token",
  ]
  scenarios.run(main, autostart: false, settings: settings, story)
}

test "a bad option or setting exits with 2" {
  with_network(() => {
    command = each(
      "drain",
      "drain fra --step 0",
      "drain fra --interval 0s",
      "drain fra --interval 1h",
      "drain fra --headroom 100",
      "drain fra --headroom -1",
      "drain fra --headroom 2.5",
      "restore fra --headroom 20",
      "preview fra --headroom 100",
      "preview fra --anyway",
      "restore fra --percent 0",
      "restore fra --percent 101",
      "restore fra --percent 2.5",
      "drain fra --percent 50",
      "preview fra --percent 50",
      "ROUTING_URL=nonsense drain fra",
    )
    expect run_command(command).exit_code == 2
  })
}

// ## Overlapping drains

test "two sites can be drained at once, and restored in either order" {
  with_network(() => {
    Peers.sites["lon"].capacity = 3000
    (fra, ams) = (start_command("drain fra"), start_command("drain ams"))
    expect fra.wait_for_exit(1h) == 0 and ams.wait_for_exit(1h) == 0
    expect Peers.load_at("lon") == 3000

    // Whichever drain got to de first has to wait for the other to be restored.
    (first, second) = each(("fra", "ams"), ("ams", "fra"))
    id = Peers.routing.closed.first_where(closed => closed.site == first)?.by else panic("closed")
    is_on_top = Peers.routing.regions["de"].label.contains(id)
    expect run_command("restore {first}").exit_code == if is_on_top { 0 } else { 3 }
    expect run_command("restore {second}").exit_code == 0
    if not is_on_top { expect run_command("restore {first}").exit_code == 0 }
    expect Peers.is_as_new()
  })
}

test "a region isn't taken for restored when another drain has happened on its old weights" {
  with_network(() => {
    Peers.script = [(0, :make_room)]
    Peers.set_weights("de", `{"fra": 100, "ams": 0}`, Clock.now())
    Peers.set_weights("nl", `{"fra": 0, "ams": 0, "lon": 100}`, Clock.now())
    drain_fra()
    run_one_step("restore fra")
    expect run_command("drain ams").exit_code == 0
    expect Peers.weights_of("de") == `{"fra":100,"ams":0}`

    expect run_command("restore fra").exit_code == 3
    expect run_command("restore ams").exit_code == 0
    expect run_command("restore fra").exit_code == 0
    expect Peers.weights_of("de") == `{"fra":100,"ams":0}`
  })
}

test "a site that's drained again, over another drain, still gets its first weights back" {
  with_network(() => {
    Peers.script = [(0, :make_room)]
    drain_fra()
    run_one_step("restore fra")
    expect run_command("drain ams").exit_code == 0
    drain_fra()

    expect run_command("restore fra").exit_code == 3
    expect run_command("restore ams").exit_code == 0
    expect run_command("restore fra").exit_code == 0 and Peers.is_as_new()
  })
}

test "after a trial, another drain may fill the site, and the next trial leaves that alone" {
  with_de_alone(() => {
    drain_fra()
    _ = restore_in(3, "--percent 25")
    expect run_command("drain ams").exit_code == 0
    expect_partial_trial([
      "Region de was left alone, as another drain has changed it. Restore that one, then this again."
        + " Before the drain: fra=60 ams=40",
      "Restored fra to 50% in 0 of 1 regions.",
    ])
    expect Peers.points_at("fra") == 100 and run_command("restore ams").exit_code == 0

    _ = restore_in(3, "--percent 50")
    expect Peers.weights_of("de") == `{"fra":30,"ams":70}`
  })
}

fn expect_undone(turns: [Turn], is_one_pair: Bool) {
  with_network(() => {
    Peers.script = [(0, :make_room)]
    Peers.drift = 1000
    if is_one_pair {
      Peers.set_weights("de", `{"fra": 100, "ams": 0}`, Clock.now())
      Peers.routing.regions.retain((name, _) => name == "de")
    }

    start = copy Peers.routing.regions
    for turn in turns {
      command = turn.command()
      if turn.is_interrupted {
        run_one_step("{command} --step 20")
      } else {
        _ = run_command("{command} --step 50 --patience 2m")  // It may be refused, or have to wait.
      }
    }

    expect_restores_to(start, rounds: turns.size)
  })
}

fn each_turn() -> Turn {
  Turn { site: each(SiteName.all), is_interrupted: each(false, true) }
}

test "after a drain and any three commands, restoring every site brings back the first weights" {
  set_time_limit(120s)
  first = Turn { site: :fra, is_interrupted: false }
  expect_undone([first, each_turn(), each_turn(), each_turn()], each(false, true))
}

test "after a trial and any three drains or trials, restoring brings back the first weights" {
  set_time_limit(120s)
  sites: [SiteName; 5] = [:fra, :fra, each(SiteName.all), each(SiteName.all), each(SiteName.all)]
  expect_undone(
    sites.map(site => Turn { site, is_interrupted: false, trial: 50 }),
    each(false, true),
  )
}

test "after a long series of commands, restoring every site brings back the first weights" (
  turns: [Turn; 10],
  is_one_pair: Bool,
) {
  set_time_limit(120s)
  expect_undone(turns, is_one_pair)
}

// ## Rollbacks across drains

// Drains fra again, over a drain of ams that followed fra's trial. Returns de as that trial left
// it.
fn drain_over_another() -> Entry {
  give_de_two_neighbors()
  drain_fra()
  expect_ending("restore fra --percent 25", 0, `{"fra":15,"ams":45,"lon":40}`)
  after_trial = copy Peers.routing.regions["de"]
  expect_ending("drain ams", 0, `{"fra":50,"ams":0,"lon":50}`)
  expect_ending("drain fra", 0, `{"fra":0,"ams":0,"lon":100}`)
  after_trial
}

test "a rollback of the site's own steps is left alone, even if it undid another drain too" {
  with_de_alone(() => {
    after_trial = drain_over_another()
    Peers.set_entry("de", after_trial, Clock.now())
    listed =
      "Region de was left alone, as someone has changed it. Before the drain: fra=60 ams=30 lon=10"
    expect_partial_trial([listed, "Restored fra to 50% in 0 of 1 regions."])
    expect_lines("restore fra", 3, ["Reopened fra.", listed, "Restored fra in 0 of 1 regions."])
    expect Peers.routing.regions["de"] == after_trial and is_record_set_aside()
  })
}

test "if the site is drained again after such a rollback, restoring stops at the rollback" {
  with_de_alone(() => {
    Peers.set_entry("de", drain_over_another(), Clock.now())
    drain_fra()
    expect_ending("restore fra", 3, `{"fra":15,"ams":45,"lon":40}`)
  })
}

// Kills a restoring when its only step has reached the routing server, and hasn't been answered.
fn kill_during_last_step(fate: Fate) {
  (Peers.patch_count, Peers.fates, Peers.reply_delay) = (0, [fate], 5s)
  run = start_command("restore fra --step 100")
  while Peers.patch_count < 2 { wait(1s) }
  run.signal(:kill)
  _ = run.wait_for_exit(1s)
  Peers.reply_delay = 0s
}

// Rewrites fra's record as it was saved before baselines said what had become of their steps.
fn age_the_record() {
  saved = read_file("drains/fra.json") else panic("a drain leaves a record")
  var compact = saved.lines().map(line => line.trim()).join("")
  for word in ["standing", "undone"] { compact = compact.replace(",\"steps\": \"{word}\"", "") }
  expect saved.contains(`"steps"`) and not compact.contains(`"steps"`)
  write_file("drains/fra.json", compact)
}

type Undoing = confirmed | killed | by_older_release | by_hand

test "once a site's later drain is undone, restoring the one beneath isn't taken for a rollback" {
  with_de_alone(() => {
    after_trial = drain_over_another()
    how = each(Undoing.all)
    if how == :by_hand { Peers.roll_back("de", 10, Clock.now()) }
    if how == :killed {
      kill_during_last_step(:confirmed)
    } else {
      expect_ending("restore fra", 3, `{"fra":50,"ams":0,"lon":50}`)
    }

    if how == :by_older_release { age_the_record() }
    if each(false, true) { Peers.set_entry("de", after_trial, Clock.now()) }
    expect_ending("restore ams", 0, `{"fra":15,"ams":45,"lon":40}`)
    expect_ending("restore fra", 0, `{"fra":60,"ams":30,"lon":10}`)
  })
}

test "a last step that was never made doesn't hide a rollback that comes straight after it" {
  with_de_alone(() => {
    after_trial = drain_over_another()
    fate: Fate = each(:failed_early, :turned_away, :conflict)
    if each(false, true) {
      kill_during_last_step(fate)
    } else {
      Peers.fates = List.filled(9, fate)
      expect_failure("restore fra --step 100 --patience 1m", "without progress")
      Peers.fates = []
    }

    Peers.set_entry("de", after_trial, Clock.now())
    _ = run_command(each("preview fra", "restore fra --percent 50", "drain fra"))
    expect_ending("restore fra", 3, `{"fra":15,"ams":45,"lon":40}`)
  })
}

test "a last step that's known to be unmade doesn't hide a rollback that comes much later" {
  with_de_alone(() => {
    after_trial = drain_over_another()
    kill_during_last_step(:failed_early)
    Peers.fates = List.filled(9, Fate.overtaken)
    _ = run_command(
      "{each("restore --step 100", "restore --percent 1", "drain")} fra --patience 1m"
    )
    Peers.fates = []
    Peers.routing.version += 7
    Peers.set_entry("de", after_trial, Clock.now())
    expect_ending("restore fra", 3, `{"fra":15,"ams":45,"lon":40}`)
  })
}

// How a command on this site left de.
data Stage { site: SiteName, entry: Entry }

// Runs a command, and keeps `stages` as those that haven't been restored, oldest first.
fn run_stage(edit stages: List<Stage>, command: Str, site: SiteName) {
  _ = run_command("{command} {site.name} --step 100 --patience 2m")
  entry = copy Peers.routing.regions["de"]
  if entry.label.is_empty() { return stages.clear() }
  match stages.find_where(stage => stage.entry == entry) {
    some(at) => stages.truncate(at + 1)
    none => stages.push(Stage { site, entry })
  }
}

test "after any drains, a rollback stands unless it undid nothing but other sites' drains" (
  drained: [SiteName; 5],
  restored: [SiteName?; 2],
  pick: Pick,
  later: [Turn?; 3],
) {
  set_time_limit(120s)
  with_de_alone(() => {
    give_de_two_neighbors()
    var stages = List<Stage>()
    for site in drained {
      run_stage(edit stages, "drain", site)
      run_stage(edit stages, "restore --percent 50", site)
    }

    for choice in restored {
      if choice is some(site) { run_stage(edit stages, "restore", site) }
    }

    if stages.is_empty() { return }
    at = pick % stages.size
    Stage { site, entry } = stages[at]
    Peers.set_entry("de", entry, Clock.now())
    if stages[at + 1..].all(undone => undone.site != site) {
      run_stage(edit stages, "restore", site)
      expect stages.size <= at
      return
    }

    for choice in later {
      if choice is some(turn) { _ = run_command("{turn.command()} --step 100 --patience 2m") }
    }

    restore_every_site(rounds: later.size + 1)
    expect Peers.routing.regions["de"] == entry
  })
}

// ## Any network

fn set_up(story: Story) {
  Peers.routing = story.routing()
  Peers.sites = story.pops()
  Peers.lag = Duration.from_seconds(story.lag)
  Peers.drift = story.drift
  Peers.omits_zeros = story.omits_zeros
  Peers.excuse_all(Clock.now())  // A site may start out over its capacity, or on its way there.
}

test "any network is drained and restored safely, whatever changes meanwhile" (story: Story) {
  set_time_limit(120s)
  with_network(() => {
    set_up(story)
    Peers.least_gap = Duration.from_seconds(story.interval)
    fra = copy Peers.sites["fra"]
    options = "--step {story.step} --interval {story.interval}s --patience 24h"

    Peers.script = story.script(story.while_draining)
    Peers.headroom = story.headroom else 0
    drain_fra("{options} --anyway --headroom {Peers.headroom}")
    Peers.headroom = 0
    var originals = Map<Text, Map<Text, Int>>()
    for move in copy Peers.moves {
      expect 1 <= move.was["fra"] - move.now["fra"] <= story.step
      expect move.was.all((site, share) => site == "fra" or move.now[site] >= share)
      _ = originals.get_or_insert(move.region, move.was)
    }

    // Any room that fra was given for the drain's sake is taken away again.
    Peers.sites["fra"].capacity = fra.capacity
    Peers.sites["fra"].ramp = fra.ramp
    wait(2m)
    Peers.moves = []
    Peers.script = story.script(story.while_restoring)
    run = run_command("restore fra {options}")
    expect_prompt_end()
    for move in copy Peers.moves {
      expect not move.is_first  // That would overwrite a person's change.
      expect 1 <= move.now["fra"] - move.was["fra"] <= story.step
      for site, share in move.now {
        ends = [move.was[site], move.by_hand[site]]
        expect min(ends[0], ends[1]) <= share <= max(ends[0], ends[1])
      }
    }

    regions = copy Peers.routing.regions
    for name, entry in regions { expect entry.weights == Peers.by_hand(name) }
    is_complete = originals.all((name, weights) => regions[name].weights == weights)
    expect run.exit_code == if is_complete { 0 } else { 3 }
    expect Peers.routing.closed.is_empty()
  })
}

// Since `start`, each of fra's neighbors has given back the same fraction of its excess.
fn expect_relieved_alike(start: Map<Text, Int>, now: Map<Text, Int>, old_weights: Map<Text, Int>) {
  (gained, owed) = (now["fra"] - start["fra"], old_weights["fra"] - start["fra"])
  for site, share in start {
    if site == "fra" { continue }
    (given, excess) = (share - now[site], share - old_weights[site])
    expect (given * owed - excess * gained).abs() < owed
  }
}

data Trial { percent: TrialPercent, is_interrupted: Bool, is_drained_after: Bool }

fn run_trial(trial: Trial, options: Str) {
  start = copy Peers.routing.regions
  command = "restore fra --percent {trial.percent} {options}"
  Peers.moves = []
  if trial.is_interrupted {
    run_one_step(command)
  } else {
    run = run_command(command)
    expect run.exit_code == if run.stdout.contains("\nRegion ") { 3 } else { 0 }
    expect_prompt_end()
  }

  expect is_record_kept()
  for move in copy Peers.moves {
    expect not move.is_first and move.was["fra"] < move.now["fra"]
    expect move.now["fra"] * 100 <= move.by_hand["fra"] * trial.percent
  }

  for name, entry in copy Peers.routing.regions {
    (was, now, old_weights) = (start[name].weights, entry.weights, Peers.by_hand(name))
    if now == old_weights { continue }  // It was never drained, or a person wrote it last.
    expect_relieved_alike(was, now, old_weights)
    if not trial.is_interrupted {
      expect now["fra"] == max(was["fra"], old_weights["fra"] * trial.percent / 100)
    }
  }
}

test "any network comes back from any trials and drains, whatever changes meanwhile" (
  story: Story,
  trials: [Trial; 3],
) {
  set_time_limit(120s)
  with_network(() => {
    set_up(story)
    Peers.least_gap = Duration.from_seconds(story.interval)
    fra = copy Peers.sites["fra"]
    options = "--step {max(story.step, 5)} --interval {story.interval}s --patience 24h"
    Peers.script = story.script(story.while_draining)
    drain_fra("{options} --anyway")

    Peers.sites["fra"].capacity = fra.capacity
    Peers.sites["fra"].ramp = fra.ramp
    wait(2m)
    Peers.script = story.script(story.while_restoring)
    for trial in trials {
      run_trial(trial, options)
      if trial.is_drained_after { drain_fra("{options} --anyway") }
    }

    _ = run_command("restore fra {options}")
    for name, entry in copy Peers.routing.regions { expect entry.weights == Peers.by_hand(name) }
    expect read_file("drains/fra.json") is none
  })
}

// What a region's weights route to a site, in hundredths of a Mbps.
fn routed(regions: Map<Text, Entry>, name: Str, site: Str) -> Int {
  Peers.sites.values().sum(pop => pop.load[name]) * (regions[name].weights.get(site) else 0)
}

fn projected_mbps(regions: Map<Text, Entry>, site: Str) -> Int {
  regions.keys()
    .sum(name => max(routed(regions, name, site), Peers.sites[site].load[name] * 100))
    .ceil_div(100)
}

// The Region and Site lines for what has really happened since the table was `start`.
fn lines_in_hindsight(start: Map<Text, Entry>) -> List<Text> {
  end = copy Peers.routing.regions
  var lines = List<Text>()
  for name in start.keys().sorted() {
    if start[name].weights["fra"] == 0 { continue }
    shares = end[name].weights.map((site, share) => "{site}={share}")
    lines.push("Region {name}: {shares.sorted().join(" ")}")
  }

  for site in Peers.sites.keys().sorted() {
    if site == "fra"
        or start.all((name, was) => was.weights.get(site) == end[name].weights.get(site)) {
      continue
    }

    (was, now) = (projected_mbps(start, site), projected_mbps(end, site))
    lines.push("Site {site}: {was} to {now} of {Peers.sites[site].capacity} Mbps")
  }

  lines
}

test "while any network's figures stay the same, a drain does just what its preview said" (
  story: Story,
) {
  set_time_limit(120s)
  with_network(() => {
    set_up(story)
    Peers.drift = 0
    Peers.headroom = story.headroom else 0
    start = copy Peers.routing.regions
    options = "--step {story.step} --interval {story.interval}s --headroom {Peers.headroom}"
      + " --residual 1000000 --patience 3m"
    preview = run_command("preview fra {options}")
    lines = preview.stdout.lines().map(line => copy line)
    expect Peers.patch_count == 0

    var drain = run_command("drain fra {options}")
    if preview.exit_code == 4 {
      expect drain == preview and Peers.patch_count == 0
      drain = run_command("drain fra {options} --anyway")
    }

    end = copy Peers.routing.regions
    stuck = lines.filter(line => line.starts_with("Stuck: "))
    expect stuck.size == end.count((_, entry) => entry.weights["fra"] > 0)
    expect (preview.exit_code, drain.exit_code) == if stuck.is_empty() { (0, 0) } else { (4, 1) }
    expect stuck.is_empty()
      or stuck.any(line => drain.stdout.contains(line.replace("Stuck", "Waiting")))

    steps = Peers.step_count.with_noun("step")
    seconds = (Peers.step_count * story.interval).with_noun("second").replace(",", "")
    left = end.keys().sum(name => routed(end, name, "fra")).ceil_div(100)
    verdict = if stuck.is_empty() {
      "finish: {steps}, {seconds}"
    } else {
      "stall: {steps}, {left} Mbps left"
    }

    expect lines == lines_in_hindsight(start) + stuck + ["Draining fra would {verdict}."]
  })
}

type Pause = Int where 0 <= it <= 120  // seconds

test "any network comes back from runs that overlap, are killed and lose their replies" (
  story: Story,
  turns: [(Turn, Pause); 10],
  fates: [Fate; 12],
) {
  set_time_limit(120s)
  with_network(() => {
    set_up(story)
    Peers.script = story.script([])
    Peers.fates = copy fates[..]
    start = copy Peers.routing.regions
    var runs = List<HostProcess>()
    for (turn, pause) in turns {
      run = start_command("{turn.command()} --step {max(story.step, 10)} --patience 3m")
      wait(Duration.from_seconds(pause))
      if turn.is_interrupted { run.signal(:kill) }
      runs.push(run)
    }

    for run in runs { expect run.wait_for_exit(24h) is some(code) and code != 101 }
    expect_restores_to(start, rounds: turns.size)
  })
}

// ## Failures

// Runs restore unless an earlier run got as far as retiring the record, or never made one.
fn finish_restoring() {
  if read_file("drains/fra.json") is not none { expect run_command("restore fra").exit_code == 0 }
}

test "whatever fails during a drain, it can be finished and undone" {
  set_time_limit(120s)
  with_network(() => {
    run = simulate(() => run_command("drain fra --step 100"))
    if run.stdout.contains("is empty") { expect Peers.load_at("fra") == 0 }
    if each(true, false) { drain_fra("--step 100") }
    finish_restoring()
    expect Peers.is_as_new()
  })
}

test "whatever fails during a restore, it can be finished" {
  set_time_limit(120s)
  with_network(() => {
    drain_fra("--step 100")
    _ = simulate(() => run_command("restore fra --step 100"))
    finish_restoring()
    expect Peers.is_as_new()
  })
}

test "a step that an engineer undoes isn't redone, even though its reply was lost" {
  with_network(() => {
    drain_fra()
    drained = Peers.weights_of("de")
    restore = start_command("restore fra")
    wait(10s)
    before = Peers.weights_of("de")
    Peers.fates = [:reply_lost]
    wait(30s)
    expect Peers.weights_of("de") != before and before != drained

    Peers.set_weights("de", before, Clock.now())
    expect restore.wait_for_exit(1h) == 3 and Peers.weights_of("de") == before
  })
}

test "a first step that was made is undone, even though the answer to it was a conflict" {
  with_network(() => {
    Peers.fates = [:sent_twice]
    drain_fra()
    expect run_command("restore fra").exit_code == 0
    expect Peers.weights_of("de") == `{"fra":60,"ams":40,"lon":0}` and Peers.is_as_new()
  })
}

test "whatever becomes of each step, the old weights come back" {
  with_network(() => {
    fates: List<Fate> = [each(Fate.all), each(Fate.all), each(Fate.all)]
    Peers.fates = fates
    drain_fra("--step 20")
    Peers.fates = fates
    expect run_command("restore fra --step 20").exit_code == 0 and Peers.is_as_new()
  })
}

test "steps that are made count as progress, even though none is confirmed" {
  with_network(() => {
    Peers.fates = List.filled(12, Fate.failed_late)
    drain_fra("--patience 2m")
  })
}

test "viewers who leave count as progress, even though the site was emptier before" {
  with_network(() => {
    Peers.script = [(0, :make_room)]
    Peers.drift = 10
    drain = start_command("drain fra --step 100 --patience 2m")
    wait(9m)
    expect 0 < Peers.load_at("fra") < 100

    // Someone sends de back there, and all its viewers arrive before the drain's next step.
    Peers.set_weights("de", `{"fra": 60, "ams": 40, "lon": 0}`, Clock.now())
    Peers.set_demand("de", 0, Clock.now())
    Peers.set_demand("de", 1000, Clock.now())
    expect drain.wait_for_exit(1h) == 0 and Peers.load_at("fra") == 0
  })
}

test "a run with little patience finishes if its steps are made, and gives up if they aren't" {
  with_network(() => {
    fate = each(Fate.all)
    sent_back: Map<Text, Int> = Map.of_pairs([("fra", 60), ("ams", 40), ("lon", 0)])
    Peers.script = [(0, :make_room), (each(3, 12, 18, 24), :by_hand("de", sent_back, false))]
    Peers.drift = 5
    Peers.fates = List.filled(100, fate)
    if not fate.is_made {
      return expect_failure("drain fra --anyway --patience 2m", "without progress")
    }

    drain_fra("--anyway --step 10 --patience 2m")
    _ = run_command("restore fra --step 10 --patience 2m")
    expect Peers.points_at("fra") == 90
  })
}

test "a drain and a restore ride out flaky servers" {
  with_network(() => {
    for command in ["drain fra", "restore fra"] {
      set_peer("routing", :ok)
      run = start_command(command)
      wait(10s)
      set_peer("routing", :flaky(30))
      set_peer("traffic", :flaky(30))
      expect run.wait_for_exit(5h) == 0
    }

    expect Peers.is_as_new()
  })
}

test "no weight changes if the record can't be saved" {
  with_network(() => {
    drain = start_command("drain fra")
    wait(10s)
    set_disk_fault(:full)
    expect drain.wait_for_exit(1h) == 1 and Peers.step_count == 1
  })
}

test "a step isn't sent if its measurement grew too old while the record was being saved" {
  with_network(() => {
    set_disk_fault(:slow(3m))
    expect_failure("drain fra", "too old")
    expect Peers.step_count == 0
  })
}
