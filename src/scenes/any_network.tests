// The commands on generated networks.
import server/scenarios { HostProcess, Peers, read_file, run_command, start_command, wait }
import ../main { with_network }
import ./commands { drain_fra, expect_prompt_end, is_record_kept, run_one_step }
import ./drawn { Story }
import ./network { Entry, Fate, Network }
import ./turns { TrialPercent, Turn, expect_restores_to }

with scenarios
with Peers = Network.new()

fn set_up(story: Story) {
  Peers.routing = story.routing()
  Peers.sites = story.pops()
  Peers.lag = Duration.from_seconds(story.lag)
  Peers.drift = story.drift
  Peers.omits_zeros = story.omits_zeros
  Peers.excuse_all(Clock.now())  // A site may start out over its capacity, or on its way there.
}

test "any network is drained and restored safely, whatever changes meanwhile" (story: Story) {
  set_time_limit(120s)
  with_network(() => {
    set_up(story)
    Peers.least_gap = Duration.from_seconds(story.interval)
    fra = copy Peers.sites["fra"]
    options = "--step {story.step} --interval {story.interval}s --patience 24h"

    Peers.script = story.script(story.while_draining)
    Peers.headroom = story.headroom else 0
    drain_fra("{options} --anyway --headroom {Peers.headroom}")
    Peers.headroom = 0
    var originals = Map<Text, Map<Text, Int>>()
    for move in copy Peers.moves {
      expect 1 <= move.was["fra"] - move.now["fra"] <= story.step
      expect move.was.all((site, share) => site == "fra" or move.now[site] >= share)
      _ = originals.get_or_insert(move.region, move.was)
    }

    // Any room that fra was given for the drain's sake is taken away again.
    Peers.sites["fra"].capacity = fra.capacity
    Peers.sites["fra"].ramp = fra.ramp
    wait(2m)
    Peers.moves = []
    Peers.script = story.script(story.while_restoring)
    run = run_command("restore fra {options}")
    expect_prompt_end()
    for move in copy Peers.moves {
      expect not move.is_first  // That would overwrite a person's change.
      expect 1 <= move.now["fra"] - move.was["fra"] <= story.step
      for site, share in move.now {
        ends = [move.was[site], move.by_hand[site]]
        expect min(ends[0], ends[1]) <= share <= max(ends[0], ends[1])
      }
    }

    regions = copy Peers.routing.regions
    for name, entry in regions { expect entry.weights == Peers.by_hand(name) }
    is_complete = originals.all((name, weights) => regions[name].weights == weights)
    expect run.exit_code == if is_complete { 0 } else { 3 }
    expect Peers.routing.closed.is_empty()
  })
}

// Since `start`, each of fra's neighbors has given back the same fraction of its excess.
fn expect_relieved_alike(start: Map<Text, Int>, now: Map<Text, Int>, old_weights: Map<Text, Int>) {
  (gained, owed) = (now["fra"] - start["fra"], old_weights["fra"] - start["fra"])
  for site, share in start {
    if site == "fra" { continue }
    (given, excess) = (share - now[site], share - old_weights[site])
    expect (given * owed - excess * gained).abs() < owed
  }
}

data Trial { percent: TrialPercent, is_interrupted: Bool, is_drained_after: Bool }

fn run_trial(trial: Trial, options: Str) {
  start = copy Peers.routing.regions
  command = "restore fra --percent {trial.percent} {options}"
  Peers.moves = []
  if trial.is_interrupted {
    run_one_step(command)
  } else {
    run = run_command(command)
    expect run.exit_code == if run.stdout.contains("\nRegion ") { 3 } else { 0 }
    expect_prompt_end()
  }

  expect is_record_kept()
  for move in copy Peers.moves {
    expect not move.is_first and move.was["fra"] < move.now["fra"]
    expect move.now["fra"] * 100 <= move.by_hand["fra"] * trial.percent
  }

  for name, entry in copy Peers.routing.regions {
    (was, now, old_weights) = (start[name].weights, entry.weights, Peers.by_hand(name))
    if now == old_weights { continue }  // It was never drained, or a person wrote it last.
    expect_relieved_alike(was, now, old_weights)
    if not trial.is_interrupted {
      expect now["fra"] == max(was["fra"], old_weights["fra"] * trial.percent / 100)
    }
  }
}

test "any network comes back from any trials and drains, whatever changes meanwhile" (
  story: Story,
  trials: [Trial; 3],
) {
  set_time_limit(120s)
  with_network(() => {
    set_up(story)
    Peers.least_gap = Duration.from_seconds(story.interval)
    fra = copy Peers.sites["fra"]
    options = "--step {max(story.step, 5)} --interval {story.interval}s --patience 24h"
    Peers.script = story.script(story.while_draining)
    drain_fra("{options} --anyway")

    Peers.sites["fra"].capacity = fra.capacity
    Peers.sites["fra"].ramp = fra.ramp
    wait(2m)
    Peers.script = story.script(story.while_restoring)
    for trial in trials {
      run_trial(trial, options)
      if trial.is_drained_after { drain_fra("{options} --anyway") }
    }

    _ = run_command("restore fra {options}")
    for name, entry in copy Peers.routing.regions { expect entry.weights == Peers.by_hand(name) }
    expect read_file("drains/fra.json") is none
  })
}

// What a region's weights route to a site, in hundredths of a Mbps.
fn routed(regions: Map<Text, Entry>, name: Str, site: Str) -> Int {
  Peers.sites.values().sum(pop => pop.load[name]) * (regions[name].weights.get(site) else 0)
}

fn projected_mbps(regions: Map<Text, Entry>, site: Str) -> Int {
  regions.keys()
    .sum(name => max(routed(regions, name, site), Peers.sites[site].load[name] * 100))
    .ceil_div(100)
}

// The Region and Site lines for what has really happened since the table was `start`.
fn lines_in_hindsight(start: Map<Text, Entry>) -> List<Text> {
  end = copy Peers.routing.regions
  var lines = List<Text>()
  for name in start.keys().sorted() {
    if start[name].weights["fra"] == 0 { continue }
    shares = end[name].weights.map((site, share) => "{site}={share}")
    lines.push("Region {name}: {shares.sorted().join(" ")}")
  }

  for site in Peers.sites.keys().sorted() {
    if site == "fra"
        or start.all((name, was) => was.weights.get(site) == end[name].weights.get(site)) {
      continue
    }

    (was, now) = (projected_mbps(start, site), projected_mbps(end, site))
    lines.push("Site {site}: {was} to {now} of {Peers.sites[site].capacity} Mbps")
  }

  lines
}

test "while any network's figures stay the same, a drain does just what its preview said" (
  story: Story,
) {
  set_time_limit(120s)
  with_network(() => {
    set_up(story)
    Peers.drift = 0
    Peers.headroom = story.headroom else 0
    start = copy Peers.routing.regions
    options = "--step {story.step} --interval {story.interval}s --headroom {Peers.headroom}"
      + " --residual 1000000 --patience 3m"
    preview = run_command("preview fra {options}")
    lines = preview.stdout.lines().map(line => copy line)
    expect Peers.patch_count == 0

    var drain = run_command("drain fra {options}")
    if preview.exit_code == 4 {
      expect drain == preview and Peers.patch_count == 0
      drain = run_command("drain fra {options} --anyway")
    }

    end = copy Peers.routing.regions
    stuck = lines.filter(line => line.starts_with("Stuck: "))
    expect stuck.size == end.count((_, entry) => entry.weights["fra"] > 0)
    expect (preview.exit_code, drain.exit_code) == if stuck.is_empty() { (0, 0) } else { (4, 1) }
    expect stuck.is_empty()
      or stuck.any(line => drain.stdout.contains(line.replace("Stuck", "Waiting")))

    steps = Peers.step_count.with_noun("step")
    seconds = (Peers.step_count * story.interval).with_noun("second").replace(",", "")
    left = end.keys().sum(name => routed(end, name, "fra")).ceil_div(100)
    verdict = if stuck.is_empty() {
      "finish: {steps}, {seconds}"
    } else {
      "stall: {steps}, {left} Mbps left"
    }

    expect lines == lines_in_hindsight(start) + stuck + ["Draining fra would {verdict}."]
  })
}

type Pause = Int where 0 <= it <= 120  // seconds

test "any network comes back from runs that overlap, are killed and lose their replies" (
  story: Story,
  turns: [(Turn, Pause); 10],
  fates: [Fate; 12],
) {
  set_time_limit(120s)
  with_network(() => {
    set_up(story)
    Peers.script = story.script([])
    Peers.fates = copy fates[..]
    start = copy Peers.routing.regions
    var runs = List<HostProcess>()
    for (turn, pause) in turns {
      run = start_command("{turn.command()} --step {max(story.step, 10)} --patience 3m")
      wait(Duration.from_seconds(pause))
      if turn.is_interrupted { run.signal(:kill) }
      runs.push(run)
    }

    for run in runs { expect run.wait_for_exit(24h) is some(code) and code != 101 }
    expect_restores_to(start, rounds: turns.size)
  })
}
