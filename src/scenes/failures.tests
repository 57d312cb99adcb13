// Crashes, lost replies, failing servers and disks, and a run's patience with them.
import server/scenarios {
  Peers, read_file, run_command, set_disk_fault, set_peer, start_command, wait,
}
import ../main { with_network }
import ./commands { drain_fra, expect_failure }
import ./network { Fate, Network }

with scenarios
with Peers = Network.new()

// Runs restore unless an earlier run got as far as retiring the record, or never made one.
fn finish_restoring() {
  if read_file("drains/fra.json") is not none { expect run_command("restore fra").exit_code == 0 }
}

test "whatever fails during a drain, it can be finished and undone" {
  set_time_limit(120s)
  with_network(() => {
    run = simulate(() => run_command("drain fra --step 100"))
    if run.stdout.contains("is empty") { expect Peers.load_at("fra") == 0 }
    if each(true, false) { drain_fra("--step 100") }
    finish_restoring()
    expect Peers.is_as_new()
  })
}

test "whatever fails during a restore, it can be finished" {
  set_time_limit(120s)
  with_network(() => {
    drain_fra("--step 100")
    _ = simulate(() => run_command("restore fra --step 100"))
    finish_restoring()
    expect Peers.is_as_new()
  })
}

test "a step that an engineer undoes isn't redone, even though its reply was lost" {
  with_network(() => {
    drain_fra()
    drained = Peers.weights_of("de")
    restore = start_command("restore fra")
    wait(10s)
    before = Peers.weights_of("de")
    Peers.fates = [:reply_lost]
    wait(30s)
    expect Peers.weights_of("de") != before and before != drained

    Peers.set_weights("de", before, Clock.now())
    expect restore.wait_for_exit(1h) == 3 and Peers.weights_of("de") == before
  })
}

test "a first step that was made is undone, even though the answer to it was a conflict" {
  with_network(() => {
    Peers.fates = [:sent_twice]
    drain_fra()
    expect run_command("restore fra").exit_code == 0
    expect Peers.weights_of("de") == `{"fra":60,"ams":40,"lon":0}` and Peers.is_as_new()
  })
}

test "whatever becomes of each step, the old weights come back" {
  with_network(() => {
    fates: List<Fate> = [each(Fate.all), each(Fate.all), each(Fate.all)]
    Peers.fates = fates
    drain_fra("--step 20")
    Peers.fates = fates
    expect run_command("restore fra --step 20").exit_code == 0 and Peers.is_as_new()
  })
}

test "steps that are made count as progress, even though none is confirmed" {
  with_network(() => {
    Peers.fates = List.filled(12, Fate.failed_late)
    drain_fra("--patience 2m")
  })
}

test "viewers who leave count as progress, even though the site was emptier before" {
  with_network(() => {
    Peers.script = [(0, :make_room)]
    Peers.drift = 10
    drain = start_command("drain fra --step 100 --patience 2m")
    wait(9m)
    expect 0 < Peers.load_at("fra") < 100

    // Someone sends de back there, and all its viewers arrive before the drain's next step.
    Peers.set_weights("de", `{"fra": 60, "ams": 40, "lon": 0}`, Clock.now())
    Peers.set_demand("de", 0, Clock.now())
    Peers.set_demand("de", 1000, Clock.now())
    expect drain.wait_for_exit(1h) == 0 and Peers.load_at("fra") == 0
  })
}

test "a run with little patience finishes if its steps are made, and gives up if they aren't" {
  with_network(() => {
    fate = each(Fate.all)
    sent_back: Map<Text, Int> = Map.of_pairs([("fra", 60), ("ams", 40), ("lon", 0)])
    Peers.script = [(0, :make_room), (each(3, 12, 18, 24), :by_hand("de", sent_back, false))]
    Peers.drift = 5
    Peers.fates = List.filled(100, fate)
    if not fate.is_made {
      return expect_failure("drain fra --anyway --patience 2m", "without progress")
    }

    drain_fra("--anyway --step 10 --patience 2m")
    _ = run_command("restore fra --step 10 --patience 2m")
    expect Peers.points_at("fra") == 90
  })
}

test "a drain and a restore ride out flaky servers" {
  with_network(() => {
    for command in ["drain fra", "restore fra"] {
      set_peer("routing", :ok)
      run = start_command(command)
      wait(10s)
      set_peer("routing", :flaky(30))
      set_peer("traffic", :flaky(30))
      expect run.wait_for_exit(5h) == 0
    }

    expect Peers.is_as_new()
  })
}

test "no weight changes if the record can't be saved" {
  with_network(() => {
    drain = start_command("drain fra")
    wait(10s)
    set_disk_fault(:full)
    expect drain.wait_for_exit(1h) == 1 and Peers.step_count == 1
  })
}

test "a step isn't sent if its measurement grew too old while the record was being saved" {
  with_network(() => {
    set_disk_fault(:slow(3m))
    expect_failure("drain fra", "too old")
    expect Peers.step_count == 0
  })
}
