// A drain's steps, and the capacities, headroom and ramps that limit them.
import server/scenarios { Peers, read_file, run_command, set_peer, start_command, wait }
import ../main { with_network }
import ./commands { drain_fra, each_start, expect_failure, expect_lines }
import ./layouts { with_de_alone }
import ./network { Fate, Network }

with scenarios
with Peers = Network.new()

// ## Draining

test "a drain empties the site a step at a time" {
  with_network(() => {
    drain_fra()
    expect Peers.step_count == 12 and read_file("drains/fra.json") is not none
  })
}

test "a drain waits for slow viewers and late measurements" {
  with_network(() => {
    Peers.drift = 5
    Peers.lag = 90s
    drain_fra("--step 100")
  })
}

test "a drain stops short of a neighbor's capacity, and goes on once there's room" {
  with_network(() => {
    Peers.drift = each(0, 50)
    Peers.sites["lon"].capacity = 1499
    expect_failure("drain fra --anyway --patience 2m", "would be over its capacity")
    expect Peers.points_at("fra") == 1

    Peers.drift = 50
    Peers.sites["lon"].capacity = 1500
    drain_fra()
  })
}

test "a small region moves into room that one point of a large region wouldn't fit" {
  with_network(() => {
    Peers.sites["fra"].capacity = 1830
    Peers.sites["ams"].capacity = 1260 + 29
    Peers.sites["lon"].capacity = 1010 + 1
    Peers.set_demand("de", 3000, Clock.now())
    Peers.set_demand("nl", 100, Clock.now())
    wait(1m)

    expect_failure("drain fra --anyway --patience 2m", "region de can't move")
    expect Peers.weights_of("de") == `{"fra":60,"ams":40,"lon":0}`
    expect Peers.weights_of("nl") == `{"fra":0,"ams":89,"lon":11}`
  })
}

test "a drain stops when a neighbor's own demand takes up its room, and goes on when that falls" {
  with_network(() => {
    drain = start_command("drain fra")
    wait(45s)
    Peers.set_demand("uk", 1400, Clock.now())
    wait(20m)
    expect Peers.points_at("fra") == 20
    expect Peers.load_at("ams") == 1500 and Peers.load_at("lon") == 1700

    Peers.set_demand("uk", 1000, Clock.now())
    expect drain.wait_for_exit(1h) == 0 and Peers.load_at("fra") == 0
  })
}

test "a site isn't empty while viewers linger, unless they're few enough" {
  with_network(() => {
    Peers.sites["fra"].load["elsewhere"] = 3
    expect_failure("drain fra --residual 2 --patience 2m", "viewers linger at fra, with 3 Mbps")
    expect run_command("drain fra --residual 3").exit_code == 0
  })
}

test "nothing moves on old measurements, or without any" {
  with_network(() => {
    Peers.lag = 121s
    expect_failure("drain fra {each_start()} --patience 2m", "too old")
    set_peer("traffic", :status(503))
    expect_failure("drain fra --patience 2m", "can't read the traffic")
    expect Peers.step_count == 0
  })
}

test "a region that the measurements leave out isn't taken for an idle one" {
  with_network(() => {
    // de and nl would put 1,900 Mbps on ams, though nl alone fits there.
    _ = Peers.routing.regions.swap_remove("uk")
    Peers.sites["lon"].load["uk"] = 0
    Peers.sites["lon"].capacity = 200
    Peers.sites["ams"].capacity = 1100
    Peers.left_out.add("de")
    expect_failure("drain fra --anyway --patience 2m", "has no figure for region de at fra")
    expect Peers.step_count == 0

    Peers.left_out = Set()
    expect_failure("drain fra --patience 2m", "would be over its capacity")
    expect Peers.load_at("ams") == 1100 and Peers.load_at("lon") == 200
  })
}

test "a site isn't called empty while a region that may linger there is left out" {
  with_network(() => {
    Peers.drift = 0
    expect_failure("drain fra --step 100 --patience 2m", "viewers linger at fra, with 900 Mbps")
    Peers.left_out = Set.of(["de", "nl"])
    expect_failure("drain fra --patience 2m", "has no figure for region de at fra")
  })
}

test "a drain that can't work is refused before it changes anything" {
  with_network(() => {
    expect_failure("drain far", "no region lists a site called far")
    Peers.routing.regions["uk"].weights = Map.of_pairs([("fra", 100)])
    expect_failure("drain fra", "region uk has no other open site")
    Peers.routing.regions["uk"].weights["fra"] = 99
    expect_failure("drain fra", "can't read the weights")
    set_peer("routing", :status(401))
    expect_failure("drain fra", "401")
    expect Peers.routing.version == 1
  })
}

test "a drain shuts out a second one, and stops if an engineer reopens the site" {
  with_network(() => {
    first = start_command("drain fra")
    wait(45s)
    expect_failure("drain fra", "another run")
    expect_failure("drain fra --records elsewhere", "closed by someone else")

    Peers.routing.closed = []
    Peers.routing.version += 1
    expect first.wait_for_exit(1m) == 1 and Peers.step_count == 2
  })
}

// ## Headroom

test "a drain may fill a site exactly to its limit" {
  with_de_alone(() => {
    Peers.sites["ams"].capacity = 1250
    drain_fra("--headroom 20")
    expect Peers.weights_of("de") == `{"fra":0,"ams":100}`
  })
}

test "a drain stops short of a site's limit, which no later run remembers" {
  with_de_alone(() => {
    Peers.sites["ams"].capacity = 1249
    expect_lines("drain fra --headroom 20", 4, [
      "Region de: ams=99 fra=1",
      "Site ams: 400 to 990 of 1249 Mbps",
      "Stuck: region de can't move, as ams would be over its limit.",
      "Draining fra would stall: 12 steps, 10 Mbps left.",
    ])
    expect_failure("drain fra --anyway --headroom 20 --patience 2m", "ams would be over its limit")
    expect Peers.weights_of("de") == `{"fra":1,"ams":99}`

    drain_fra()
    Peers.sites["fra"].capacity = 600
    expect run_command("restore fra").exit_code == 0
  })
}

// ## Warming up

test "a step gives a site its ramp, divided by the most steps that can fall in a minute" {
  with_de_alone(() => {
    (seconds, points) = each((7, 1), (25, 4), (30, 6), (50, 6), (59, 6), (60, 12), (90, 12))
    Peers.sites["ams"].ramp = 120
    drain_fra("--step 20 --interval {seconds}s")
    expect Peers.moves[0].now["fra"] == 60 - points
  })
}

test "restoring shares a ramp among a minute's steps too" {
  with_de_alone(() => {
    drain_fra("--step 100")
    Peers.sites["fra"].ramp = 120
    Peers.moves = []
    expect run_command("restore fra --step 20 --interval 50s").exit_code == 0
    expect Peers.moves.map(move => move.now["fra"] - move.was["fra"]) == List.filled(10, 6)
    expect Peers.weights_of("de") == `{"fra":60,"ams":40}`
  })
}

// The fake network adds up what each site has been sent in the last minute.
test "no site is sent more than its ramp in a minute, whatever the interval or a step's answer" {
  with_de_alone(() => {
    options = "--step 100 --interval {each(7, 14, 19, 20, 29, 30, 35, 59, 60, 61)}s"
    fates = List.filled(3, each(Fate.all))
    Peers.sites["ams"].ramp = 240
    Peers.sites["fra"].ramp = 240
    Peers.fates = fates
    drain_fra(options)
    Peers.fates = fates
    expect run_command("restore fra {options}").exit_code == 0
  })
}
