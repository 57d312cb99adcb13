// Drains of several sites in the same regions, and rollbacks that reach across them.
import server/scenarios { Peers, read_file, run_command, start_command, wait, write_file }
import ../main { with_network }
import ./commands {
  drain_fra, expect_ending, expect_failure, expect_lines, expect_partial_trial, is_record_set_aside,
  restore_in, run_one_step,
}
import ./drawn { Pick }
import ./layouts { give_de_two_neighbors, with_de_alone }
import ./network { Entry, Fate, Network }
import ./turns { SiteName, Turn, expect_restores_to, restore_every_site }

with scenarios
with Peers = Network.new()

// ## Overlapping drains

test "two sites can be drained at once, and restored in either order" {
  with_network(() => {
    Peers.sites["lon"].capacity = 3000
    (fra, ams) = (start_command("drain fra"), start_command("drain ams"))
    expect fra.wait_for_exit(1h) == 0 and ams.wait_for_exit(1h) == 0
    expect Peers.load_at("lon") == 3000

    // Whichever drain got to de first has to wait for the other to be restored.
    (first, second) = each(("fra", "ams"), ("ams", "fra"))
    id = Peers.routing.closed.first_where(closed => closed.site == first)?.by else panic("closed")
    is_on_top = Peers.routing.regions["de"].label.contains(id)
    expect run_command("restore {first}").exit_code == if is_on_top { 0 } else { 3 }
    expect run_command("restore {second}").exit_code == 0
    if not is_on_top { expect run_command("restore {first}").exit_code == 0 }
    expect Peers.is_as_new()
  })
}

test "a region isn't taken for restored when another drain has happened on its old weights" {
  with_network(() => {
    Peers.script = [(0, :make_room)]
    Peers.set_weights("de", `{"fra": 100, "ams": 0}`, Clock.now())
    Peers.set_weights("nl", `{"fra": 0, "ams": 0, "lon": 100}`, Clock.now())
    drain_fra()
    run_one_step("restore fra")
    expect run_command("drain ams").exit_code == 0
    expect Peers.weights_of("de") == `{"fra":100,"ams":0}`

    expect run_command("restore fra").exit_code == 3
    expect run_command("restore ams").exit_code == 0
    expect run_command("restore fra").exit_code == 0
    expect Peers.weights_of("de") == `{"fra":100,"ams":0}`
  })
}

test "a site that's drained again, over another drain, still gets its first weights back" {
  with_network(() => {
    Peers.script = [(0, :make_room)]
    drain_fra()
    run_one_step("restore fra")
    expect run_command("drain ams").exit_code == 0
    drain_fra()

    expect run_command("restore fra").exit_code == 3
    expect run_command("restore ams").exit_code == 0
    expect run_command("restore fra").exit_code == 0 and Peers.is_as_new()
  })
}

test "after a trial, another drain may fill the site, and the next trial leaves that alone" {
  with_de_alone(() => {
    drain_fra()
    _ = restore_in(3, "--percent 25")
    expect run_command("drain ams").exit_code == 0
    expect_partial_trial([
      "Region de was left alone, as another drain has changed it. Restore that one, then this again."
        + " Before the drain: fra=60 ams=40",
      "Restored fra to 50% in 0 of 1 regions.",
    ])
    expect Peers.points_at("fra") == 100 and run_command("restore ams").exit_code == 0

    _ = restore_in(3, "--percent 50")
    expect Peers.weights_of("de") == `{"fra":30,"ams":70}`
  })
}

fn expect_undone(turns: [Turn], is_one_pair: Bool) {
  with_network(() => {
    Peers.script = [(0, :make_room)]
    Peers.drift = 1000
    if is_one_pair {
      Peers.set_weights("de", `{"fra": 100, "ams": 0}`, Clock.now())
      Peers.routing.regions.retain((name, _) => name == "de")
    }

    start = copy Peers.routing.regions
    for turn in turns {
      command = turn.command()
      if turn.is_interrupted {
        run_one_step("{command} --step 20")
      } else {
        _ = run_command("{command} --step 50 --patience 2m")  // It may be refused, or have to wait.
      }
    }

    expect_restores_to(start, rounds: turns.size)
  })
}

fn each_turn() -> Turn {
  Turn { site: each(SiteName.all), is_interrupted: each(false, true) }
}

test "after a drain and any three commands, restoring every site brings back the first weights" {
  set_time_limit(120s)
  first = Turn { site: :fra, is_interrupted: false }
  expect_undone([first, each_turn(), each_turn(), each_turn()], each(false, true))
}

test "after a trial and any three drains or trials, restoring brings back the first weights" {
  set_time_limit(120s)
  sites: [SiteName; 5] = [:fra, :fra, each(SiteName.all), each(SiteName.all), each(SiteName.all)]
  expect_undone(
    sites.map(site => Turn { site, is_interrupted: false, trial: 50 }),
    each(false, true),
  )
}

test "after a long series of commands, restoring every site brings back the first weights" (
  turns: [Turn; 10],
  is_one_pair: Bool,
) {
  set_time_limit(120s)
  expect_undone(turns, is_one_pair)
}

// ## Rollbacks across drains

// Drains fra again, over a drain of ams that followed fra's trial. Returns de as that trial left
// it.
fn drain_over_another() -> Entry {
  give_de_two_neighbors()
  drain_fra()
  expect_ending("restore fra --percent 25", 0, `{"fra":15,"ams":45,"lon":40}`)
  after_trial = copy Peers.routing.regions["de"]
  expect_ending("drain ams", 0, `{"fra":50,"ams":0,"lon":50}`)
  expect_ending("drain fra", 0, `{"fra":0,"ams":0,"lon":100}`)
  after_trial
}

test "a rollback of the site's own steps is left alone, even if it undid another drain too" {
  with_de_alone(() => {
    after_trial = drain_over_another()
    Peers.set_entry("de", after_trial, Clock.now())
    listed =
      "Region de was left alone, as someone has changed it. Before the drain: fra=60 ams=30 lon=10"
    expect_partial_trial([listed, "Restored fra to 50% in 0 of 1 regions."])
    expect_lines("restore fra", 3, ["Reopened fra.", listed, "Restored fra in 0 of 1 regions."])
    expect Peers.routing.regions["de"] == after_trial and is_record_set_aside()
  })
}

test "if the site is drained again after such a rollback, restoring stops at the rollback" {
  with_de_alone(() => {
    Peers.set_entry("de", drain_over_another(), Clock.now())
    drain_fra()
    expect_ending("restore fra", 3, `{"fra":15,"ams":45,"lon":40}`)
  })
}

// Kills a restoring when its only step has reached the routing server, and hasn't been answered.
fn kill_during_last_step(fate: Fate) {
  (Peers.patch_count, Peers.fates, Peers.reply_delay) = (0, [fate], 5s)
  run = start_command("restore fra --step 100")
  while Peers.patch_count < 2 { wait(1s) }
  run.signal(:kill)
  _ = run.wait_for_exit(1s)
  Peers.reply_delay = 0s
}

// Rewrites fra's record as it was saved before baselines said what had become of their steps.
fn age_the_record() {
  saved = read_file("drains/fra.json") else panic("a drain leaves a record")
  var compact = saved.lines().map(line => line.trim()).join("")
  for word in ["standing", "undone"] { compact = compact.replace(",\"steps\": \"{word}\"", "") }
  expect saved.contains(`"steps"`) and not compact.contains(`"steps"`)
  write_file("drains/fra.json", compact)
}

type Undoing = confirmed | killed | by_older_release | by_hand

test "once a site's later drain is undone, restoring the one beneath isn't taken for a rollback" {
  with_de_alone(() => {
    after_trial = drain_over_another()
    how = each(Undoing.all)
    if how == :by_hand { Peers.roll_back("de", 10, Clock.now()) }
    if how == :killed {
      kill_during_last_step(:confirmed)
    } else {
      expect_ending("restore fra", 3, `{"fra":50,"ams":0,"lon":50}`)
    }

    if how == :by_older_release { age_the_record() }
    if each(false, true) { Peers.set_entry("de", after_trial, Clock.now()) }
    expect_ending("restore ams", 0, `{"fra":15,"ams":45,"lon":40}`)
    expect_ending("restore fra", 0, `{"fra":60,"ams":30,"lon":10}`)
  })
}

test "a last step that was never made doesn't hide a rollback that comes straight after it" {
  with_de_alone(() => {
    after_trial = drain_over_another()
    fate: Fate = each(:failed_early, :turned_away, :conflict)
    if each(false, true) {
      kill_during_last_step(fate)
    } else {
      Peers.fates = List.filled(9, fate)
      expect_failure("restore fra --step 100 --patience 1m", "without progress")
      Peers.fates = []
    }

    Peers.set_entry("de", after_trial, Clock.now())
    _ = run_command(each("preview fra", "restore fra --percent 50", "drain fra"))
    expect_ending("restore fra", 3, `{"fra":15,"ams":45,"lon":40}`)
  })
}

test "a last step that's known to be unmade doesn't hide a rollback that comes much later" {
  with_de_alone(() => {
    after_trial = drain_over_another()
    kill_during_last_step(:failed_early)
    Peers.fates = List.filled(9, Fate.overtaken)
    _ = run_command(
      "{each("restore --step 100", "restore --percent 1", "drain")} fra --patience 1m"
    )
    Peers.fates = []
    Peers.routing.version += 7
    Peers.set_entry("de", after_trial, Clock.now())
    expect_ending("restore fra", 3, `{"fra":15,"ams":45,"lon":40}`)
  })
}

// How a command on this site left de.
data Stage { site: SiteName, entry: Entry }

// Runs a command, and keeps `stages` as those that haven't been restored, oldest first.
fn run_stage(edit stages: List<Stage>, command: Str, site: SiteName) {
  _ = run_command("{command} {site.name} --step 100 --patience 2m")
  entry = copy Peers.routing.regions["de"]
  if entry.label.is_empty() { return stages.clear() }
  match stages.find_where(stage => stage.entry == entry) {
    some(at) => stages.truncate(at + 1)
    none => stages.push(Stage { site, entry })
  }
}

test "after any drains, a rollback stands unless it undid nothing but other sites' drains" (
  drained: [SiteName; 5],
  restored: [SiteName?; 2],
  pick: Pick,
  later: [Turn?; 3],
) {
  set_time_limit(120s)
  with_de_alone(() => {
    give_de_two_neighbors()
    var stages = List<Stage>()
    for site in drained {
      run_stage(edit stages, "drain", site)
      run_stage(edit stages, "restore --percent 50", site)
    }

    for choice in restored {
      if choice is some(site) { run_stage(edit stages, "restore", site) }
    }

    if stages.is_empty() { return }
    at = pick % stages.size
    Stage { site, entry } = stages[at]
    Peers.set_entry("de", entry, Clock.now())
    if stages[at + 1..].all(undone => undone.site != site) {
      run_stage(edit stages, "restore", site)
      expect stages.size <= at
      return
    }

    for choice in later {
      if choice is some(turn) { _ = run_command("{turn.command()} --step 100 --patience 2m") }
    }

    restore_every_site(rounds: later.size + 1)
    expect Peers.routing.regions["de"] == entry
  })
}
