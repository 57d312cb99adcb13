// Readings that lack a figure, show a site switched off, or are out of date.
import server/scenarios { Peers, read_file, run_command, start_command, wait }
import ../main { with_network }
import ./commands {
  drain_fra, each_start, expect_ending, expect_failure, expect_lines, expect_to_finish,
  is_record_kept, is_record_set_aside, restore_in, under,
}
import ./drawn { Pick }
import ./layouts { add_site, put_region, with_de_alone, with_empty_network }
import ./network { Fate, Happening, Network, Replica }

with scenarios
with Peers = Network.new()

// ## Missing figures

fn expect_no_figure(command: Str, site: Str) {
  expect_failure(
    "{command} --step 100 --patience 2m",
    "without progress: the traffic server has no figure for region de at {site}",
  )
}

test "a site isn't called empty when its figure drops out" {
  with_de_alone(() => {
    Peers.drift = 0
    Peers.script = [(4, :drop_figure("fra", "de"))]  // That's the reading after the step.
    expect_no_figure("drain fra --residual {each(0, 1000)}", "fra")
    expect Peers.weights_of("de") == `{"fra":0,"ams":100}` and Peers.load_at("fra") == 600
  })
}

test "a drain takes no step while a figure is missing" {
  with_de_alone(() => {
    Peers.sites["ams"].capacity = 700
    Peers.dropped_figures.add(("fra", "de"))
    expect_no_figure("drain fra {each_start()}", "fra")
    expect Peers.step_count == 0
  })
}

test "a drain goes on once a missing figure returns" {
  with_de_alone(() => {
    Peers.dropped_figures.add(("fra", "de"))
    drain = start_command("drain fra --step 100 {each_start()}")
    wait(10m)
    expect Peers.step_count == 0

    Peers.dropped_figures = Set()
    expect drain.wait_for_exit(5m) == 0 and Peers.weights_of("de") == `{"fra":0,"ams":100}`
  })
}

test "restoring takes no step while a figure is missing, and keeps its record" {
  with_de_alone(() => {
    drain_fra("--step 100")
    record = read_file("drains/fra.json") else panic("a drain leaves a record")
    Peers.sites["fra"].capacity = 300
    Peers.dropped_figures.add(("ams", "de"))
    expect_no_figure("restore fra", "ams")
    expect Peers.step_count == 1 and read_file("drains/fra.json") == record
  })
}

test "a site with no weight may be left out, and one that isn't listed needs no figure" {
  with_de_alone(() => {
    put_region("de", `{"fra": 60, "ams": 40, "lon": 0}`)
    Peers.dropped_sites.add("lon")
    if each(false, true) {
      add_site("syd")
      Peers.dropped_figures.add(("syd", "de"))
    }

    drain_fra("--step 100")
    expect Peers.weights_of("de") == `{"fra":0,"ams":100,"lon":0}`
  })
}

test "a site that's reported needs a figure even where its weight is 0" {
  with_de_alone(() => {
    put_region("de", `{"fra": 60, "ams": 40, "lon": 0}`)
    Peers.dropped_figures.add(("lon", "de"))
    expect_no_figure("drain fra", "lon")
    expect Peers.step_count == 0
  })
}

test "a drained site that's left out isn't called empty, and is sent nothing" {
  with_de_alone(() => {
    drain_fra("--step 100")
    Peers.dropped_sites.add("fra")
    expect_failure("drain fra --patience 2m", "the traffic server doesn't report fra")
    expect_failure("restore fra --patience 2m", "fra isn't reported by the traffic server")
    expect Peers.step_count == 1
  })
}

test "whatever drops out of the measurements, and whenever, both commands wait until it's back" {
  with_network(() => {
    site = each("fra", "ams", "lon")
    loss: Happening = each(:drop_figure(site, "de"), :drop_figure(site, "uk"), :drop_site(site))
    script: List<(Int, Happening)> = [(each(0, 3, 5, 7), loss), (10, :report_all)]
    Peers.script = script
    drain_fra("--step 100 {each_start()}")
    Peers.script = script
    expect run_command("restore fra --step 100").exit_code == 0 and Peers.is_as_new()
  })
}

// ## Switched-off sites

// Par is open, and is either left out of the measurements or reported with no capacity.
fn switch_off_par(is_reported: Bool) {
  Peers.sites["par"].capacity = 0
  if not is_reported { Peers.dropped_sites.add("par") }
}

test "a switched-off site doesn't stall a drain that fits" {
  with_empty_network(() => {
    put_region("de", `{"fra": 60, "ams": 40, "par": 0}`)
    put_region("nl", `{"fra": 20, "ams": 0, "lon": 80}`)
    Peers.sites["ams"].capacity = 1100
    Peers.sites["lon"].capacity = 1100
    switch_off_par(is_reported: each(false, true))
    expect_to_finish("preview fra", "12 steps, 360 seconds.")
    expect_ending("drain fra", 0, `{"fra":0,"ams":100,"par":0}`)
    expect Peers.weights_of("nl") == `{"fra":0,"ams":0,"lon":100}`
  })
}

test "a region that lists no other site is stuck on a switched-off one, and says so" {
  with_empty_network(() => {
    put_region("de", `{"fra": 100, "par": 0}`)
    (is_reported, words) =
      each((false, "isn't reported by the traffic server"), (true, "would be over its capacity"))
    switch_off_par(is_reported)
    run = run_command("drain fra")
    expect run.exit_code == 4
      and run.stdout.contains("Stuck: region de can't move, as par {words}.")
  })
}

test "a drain doesn't send even an idle region to a site whose capacity is 0" {
  with_empty_network(() => {
    put_region("de", `{"fra": 100, "par": 0}`, load: `{}`)
    switch_off_par(is_reported: true)
    expect_lines("preview fra --headroom 10", 4, [
      "Region de: fra=100 par=0",
      "Stuck: region de can't move, as par would be over its limit.",
      "Draining fra would stall: 0 steps, 0 Mbps left.",
    ])
  })
}

test "restoring sends an idle region back to a site whose capacity is 0" {
  with_empty_network(() => {
    put_region("de", `{"fra": 60, "ams": 40}`, load: `{}`)
    drain_fra()
    expect Peers.step_count == 12

    Peers.sites["fra"].capacity = 0
    wait(10s)  // That's until the next measurement.
    _ = restore_in(steps: 12)
    expect Peers.weights_of("de") == `{"fra":60,"ams":40}`
  })
}

// ## Outdated tables

const outdated = "the routing server gave an outdated table"

test "restoring waits out a table from before its latest step" {
  with_de_alone(() => {
    drain_fra()
    Peers.replica = Replica { after_patches: Peers.patch_count + 3 }
    expect restore_in(steps: 12) == "Restored fra in 1 of 1 regions."
    expect Peers.weights_of("de") == `{"fra":60,"ams":40}`
  })
}

test "restoring gives up on a table that stays outdated, and keeps its record" {
  with_de_alone(() => {
    drain_fra()
    Peers.replica = Replica { after_patches: Peers.patch_count + 3, readings: 1_000_000 }
    run = run_command("restore fra")
    expect run.exit_code == 1 and run.stderr.contains(outdated)
    expect run.stdout.ends_with("to 10 points in all.\nWaiting: {outdated}.\n")
    expect Peers.weights_of("de") == `{"fra":10,"ams":90}` and is_record_kept()

    Peers.replica = none
    expect restore_in(steps: 10) == "Restored fra in 1 of 1 regions."
  })
}

test "a table from before a site was closed or reopened isn't taken for someone's change" {
  with_de_alone(() => {
    for command in ["drain fra", "restore fra"] {
      Peers.replica = Replica { after_patches: Peers.patch_count + 1 }
      Peers.step_count = 0
      run = run_command(command)
      expect run.exit_code == 0 and run.stdout.contains(outdated) and Peers.step_count == 12
    }
  })
}

type Few = Int where 0 <= it <= 3

data Lapse { after_patches: Few, after_readings: Few, writes_behind: Pick, readings: Pick }

test "whichever readings after its first write are outdated, each command ends as it would have" (
  lapses: [Lapse; 3],
  fates: [Fate; 3],
) {
  with_network(() => {
    Peers.script = [(0, :make_room)]
    commands = [("drain fra", 3, 0), ("restore fra --percent 50", 2, 45), ("restore fra", 2, 90)]
    for at, (command, steps, points) in commands {
      Peers.replica = Replica {
        after_patches: Peers.patch_count + 1 + lapses[at].after_patches,
        after_readings: lapses[at].after_readings,
        writes_behind: 1 + lapses[at].writes_behind,
        readings: 1 + lapses[at].readings,
      }

      (Peers.fates, Peers.step_count) = (copy fates[..], 0)
      expect run_command("{command} --step 20").exit_code == 0
      expect Peers.step_count == steps and Peers.points_at("fra") == points
    }

    expect Peers.is_as_new() and is_record_set_aside()
  })
}

test "a step that was answered with a conflict isn't taken for unmade by a table from before it" {
  with_network(() => {
    Peers.fates = [:sent_twice]
    Peers.replica = Replica { after_patches: 2, writes_behind: each(1, 2) }
    drain_fra()
    expect run_command("restore fra").exit_code == 0 and Peers.is_as_new()
  })
}

test "no command gives a verdict or changes anything by a table that's older than its first" {
  with_de_alone(() => {
    drain_fra("--step 100")
    _ = restore_in(3, "--percent 25")
    (record, patch_count) = (read_file("drains/fra.json"), Peers.patch_count)
    Peers.replica = Replica {
      after_patches: 0,
      after_readings: 1,
      writes_behind: each(1..7),
      readings: 1000,
    }

    verb = each("preview", "drain", "restore")
    run = run_command(under(each("", "?key=pomegranate"), "{verb} fra --patience 2m"))
    expect run.exit_code == 1 and run.stdout == "Waiting: {outdated}.\n"
    expect Peers.patch_count == patch_count and read_file("drains/fra.json") == record
  })
}
