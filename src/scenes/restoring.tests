// A full restoring, what it leaves alone, and how it ends.
import server/scenarios {
  Behavior, Peers, read_file, run_command, set_peer, set_peer_behavior, start_command, wait,
}
import ../main { with_network }
import ./commands {
  drain_fra, expect_failure, expect_prompt_end, expect_refusal, is_record_kept, is_record_set_aside,
  restore_in,
}
import ./layouts { with_de_alone }
import ./network { Closed, Network }

with scenarios
with Peers = Network.new()

// ## Restoring

test "restoring brings back the old weights, as fast as the site can warm up" {
  with_network(() => {
    drain_fra("--step 100")
    Peers.step_count = 0
    run = run_command("restore fra --step 100")
    expect run.exit_code == 0 and run.stdout.ends_with("Restored fra in 2 of 2 regions.\n")
    expect Peers.is_as_new() and Peers.step_count == 5
    expect read_file("drains/fra.json.done") is not none
    expect_failure("restore fra", "nothing to restore")
  })
}

test "restoring stops short of the site's capacity, and the drain can be taken up again" {
  with_network(() => {
    drain_fra()
    Peers.sites["fra"].capacity = 509
    expect_failure("restore fra --patience 2m", "fra would be over its capacity")
    expect Peers.points_at("fra") == 50

    drain_fra()
    Peers.sites["fra"].capacity = 900
    expect run_command("restore fra").exit_code == 0 and Peers.is_as_new()
  })
}

test "restoring stops at the site's capacity if a region has grown in the meantime" {
  with_network(() => {
    drain_fra()
    Peers.sites["fra"].capacity = 900
    restore = start_command("restore fra")
    wait(45s)
    Peers.set_demand("de", 2000, Clock.now())
    wait(20m)
    expect Peers.load_at("fra") == 900 and Peers.points_at("fra") == 60

    Peers.set_demand("de", 1000, Clock.now())
    expect restore.wait_for_exit(1h) == 0 and Peers.is_as_new()
  })
}

test "restoring stops if someone closes the site again, and goes on once their closure is gone" {
  with_de_alone(() => {
    drain_fra()
    restore = start_command("restore fra")
    while Peers.points_at("fra") < 10 { wait(1s) }
    Peers.routing.closed = [Closed { site: "fra", by: "someone" }]
    Peers.routing.version += 1
    expect restore.wait_for_exit(1m) == 1
    expect restore.stderr().contains("someone has closed fra again, so restoring it has stopped")
    expect Peers.weights_of("de") == `{"fra":10,"ams":90}` and is_record_kept()
    expect_refusal("restore fra", "was closed by someone else")

    Peers.routing.closed = []
    Peers.routing.version += 1
    _ = restore_in(steps: 10)
  })
}

test "a restoring that can't read the traffic leaves the site open, and a drain closes it again" {
  with_de_alone(() => {
    drain_fra()
    set_peer("traffic", :status(404))
    restore = start_command("restore fra")
    expect restore.wait_for_exit(1s) == 1 and restore.stdout() == "Reopened fra.\n"
    expect restore.stderr().contains("can't read the traffic")
    expect Peers.step_count == 12 and Peers.routing.closed.is_empty() and is_record_kept()

    set_peer("traffic", :ok)
    drain = run_command("drain fra")
    expect drain.stdout.starts_with("Draining fra would finish: 0 steps, 0 seconds.\n")
    expect drain.exit_code == 0 and Peers.routing.closed.any(closed => closed.site == "fra")
    _ = restore_in(steps: 12)
  })
}

test "a second maintenance goes back to its own old weights, and its record replaces the first's" {
  with_de_alone(() => {
    drain_fra()
    first_id = copy Peers.routing.closed[0].by
    _ = restore_in(steps: 12)

    Peers.set_weights("de", `{"fra": 30, "ams": 70}`, Clock.now())
    Peers.step_count = 0
    drain_fra()
    second_id = copy Peers.routing.closed[0].by
    expect Peers.step_count == 6
    expect restore_in(steps: 6) == "Restored fra in 1 of 1 regions."
    expect Peers.weights_of("de") == `{"fra":30,"ams":70}`

    set_aside = read_file("drains/fra.json.done") else panic("restoring sets its record aside")
    expect set_aside.contains(second_id) and not set_aside.contains(first_id)
  })
}

test "a region that an engineer changed after the drain is left alone" {
  with_network(() => {
    drain_fra()
    Peers.set_weights("nl", `{"fra": 0, "ams": 65, "lon": 35}`, Clock.now())
    run = run_command("restore fra")
    expect run.exit_code == 3
    expect run.stdout.contains("changed it. Before the drain: fra=30 ams=60 lon=10\n")
    expect Peers.weights_of("nl") == `{"fra":0,"ams":65,"lon":35}`
    expect Peers.weights_of("de") == `{"fra":60,"ams":40,"lon":0}`
  })
}

test "a region that an engineer copied from another, label and all, is left alone" {
  with_network(() => {
    Peers.set_weights("nl", `{"fra": 5, "ams": 85, "lon": 10}`, Clock.now())
    drain_fra()
    Peers.sites["ams"].capacity = 2000
    Peers.sites["lon"].capacity = 2000
    (weights, label) = (Peers.weights_of("de"), copy Peers.routing.regions["de"].label)
    expect Peers.weights_of("nl") != weights
    Peers.set_weights("nl", weights, Clock.now())
    Peers.routing.regions["nl"].label = label

    expect run_command("restore fra").exit_code == 3
    expect Peers.weights_of("nl") == weights
    expect Peers.weights_of("de") == `{"fra":60,"ams":40,"lon":0}`
  })
}

test "a restoring step that an engineer rolls back, label and all, isn't redone" {
  with_network(() => {
    drain_fra()
    restore = start_command("restore fra")
    wait(each(10s, 45s, 160s))  // The last of those is just after nl's final step.
    is_interrupted = each(false, true)
    if is_interrupted { restore.signal(:kill) }

    Peers.roll_back("nl", 1, Clock.now())
    rolled_back = Peers.weights_of("nl")
    exit_code = restore.wait_for_exit(1h)
    expect Peers.weights_of("nl") == rolled_back
    if is_interrupted {
      expect run_command("restore fra").exit_code == 3
    } else {
      expect exit_code == 3
    }

    expect Peers.weights_of("nl") == rolled_back
    expect Peers.weights_of("de") == `{"fra":60,"ams":40,"lon":0}`
  })
}

test "a region that an engineer rolled back to an earlier step of the drain is left alone" {
  with_network(() => {
    drain_fra()
    Peers.roll_back("de", each(1, 6), Clock.now())
    rolled_back = Peers.weights_of("de")
    expect run_command("restore fra").exit_code == 3 and Peers.weights_of("de") == rolled_back
  })
}

test "whenever a region is rolled back, and however far, it ends with the engineer's weights" {
  with_network(() => {
    Peers.script = [(0, :make_room), (each(0..17), :roll_back(each("de", "nl"), each(1..7)))]
    drain_fra("--step 20")
    Peers.moves = []
    _ = run_command("restore fra --step 20")
    expect Peers.moves.all(move => not move.is_first)
    for name, entry in copy Peers.routing.regions { expect entry.weights == Peers.by_hand(name) }
  })
}

test "a region that an engineer changed during the drain goes back to their weights" {
  with_network(() => {
    drain = start_command("drain fra")
    wait(45s)
    Peers.set_weights("de", `{"fra": 45, "ams": 40, "lon": 15}`, Clock.now())
    expect drain.wait_for_exit(1h) == 0

    run = run_command("restore fra")
    expect run.exit_code == 3 and run.stdout.contains("de has the weights that someone gave it")
    expect Peers.weights_of("de") == `{"fra":45,"ams":40,"lon":15}`
  })
}

test "a change that lands between a restoring step's read and its write survives" {
  with_network(() => {
    drain_fra()
    set_peer_behavior("traffic", Behavior { delay: 4s })
    restore = start_command("restore fra")
    wait(2s)
    Peers.set_weights("de", `{"fra": 1, "ams": 69, "lon": 30}`, Clock.now())
    expect restore.wait_for_exit(1h) == 3
    expect Peers.weights_of("de") == `{"fra":1,"ams":69,"lon":30}`
  })
}

test "a change that gets in just before the drain's first step is simply the old weights" {
  with_network(() => {
    set_peer_behavior("traffic", Behavior { delay: 4s })
    drain = start_command("drain fra")
    wait(each(2s, 6s))  // That's during its first look, or the reading for that step.
    Peers.set_weights("de", `{"fra": 55, "ams": 40, "lon": 5}`, Clock.now())
    expect drain.wait_for_exit(1h) == 0 and run_command("restore fra").exit_code == 0
    expect Peers.weights_of("de") == `{"fra":55,"ams":40,"lon":5}`
  })
}

test "a region that's been removed isn't brought back" {
  with_network(() => {
    drain_fra()
    _ = Peers.routing.regions.swap_remove("nl")
    run = run_command("restore fra")
    expect run.exit_code == 3 and run.stdout.contains("someone has removed it")
    expect not Peers.routing.regions.has("nl")
  })
}

// ## The end of a restoring

test "a restoring or a trial ends with its last step, even if both servers then go down" {
  with_de_alone(() => {
    drain_fra()
    (percent, steps, last_line) = each(
      (100, 12, "Restored fra in 1 of 1 regions.\n"),
      (25, 3, "Restored fra to 25% in 1 of 1 regions.\n"),
    )
    Peers.step_count = 0
    run = start_command("restore fra --percent {percent}")
    while Peers.step_count < steps { wait(500ms) }
    for server in ["routing", "traffic"] { set_peer(server, :status(503), optional: true) }
    expect run.wait_for_exit(1s) == 0 and run.stdout().ends_with(last_line)
    expect if percent == 100 { is_record_set_aside() } else { is_record_kept() }
  })
}

test "whichever command follows a restoring at once, its first step waits for an interval" {
  with_de_alone(() => {
    Peers.least_gap = 30s
    drain_fra()
    (first, second) = each(
      ("restore fra --percent 25", each("restore fra", "drain fra", "drain ams")),
      ("restore fra", "drain fra --anyway"),
    )
    expect run_command(first).exit_code == 0
    expect_prompt_end()
    expect run_command(second).exit_code == 0
  })
}
