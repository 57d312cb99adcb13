// Restoring part of the way, with --percent.
import server/scenarios { Peers, read_file, run_command }
import ./commands {
  drain_fra, expect_failure, expect_lines, expect_partial_trial, is_record_kept, restore_in,
  run_one_step,
}
import ./layouts { give_de_two_neighbors, put_region, with_de_alone }
import ./network { Fate, Network }

with scenarios
with Peers = Network.new()

test "each trial stops at its percentage, never goes back, and keeps the record" {
  with_de_alone(() => {
    drain_fra()
    for (percent, steps, fra) in [(25, 3, 15), (25, 0, 15), (50, 3, 30), (10, 0, 30)] {
      last_line = restore_in(steps, "--percent {percent}")
      expect last_line == "Restored fra to {percent}% in 1 of 1 regions."
      expect Peers.points_at("fra") == fra and is_record_kept()
    }

    expect restore_in(steps: 6) == "Restored fra in 1 of 1 regions."
    expect Peers.weights_of("de") == `{"fra":60,"ams":40}`
    expect read_file("drains/fra.json") is none and read_file("drains/fra.json.done") is not none
  })
}

// Leaves ams 40 points above its old weight, and lon 20.
fn drain_to_two_neighbors() {
  give_de_two_neighbors()
  Peers.sites["ams"].capacity = 700
  Peers.sites["lon"].capacity = 300
  drain_fra()
  expect Peers.weights_of("de") == `{"fra":0,"ams":70,"lon":30}`
}

test "a trial relieves the site's neighbors alike, whatever the size of its steps" {
  with_de_alone(() => {
    drain_to_two_neighbors()
    step = each(1, 5, 100)
    _ = restore_in(30.ceil_div(step), "--percent 50 --step {step}")
    expect Peers.weights_of("de") == `{"fra":30,"ams":50,"lon":20}`
    _ = restore_in(15.ceil_div(step), "--percent 75 --step {step}")
    expect Peers.weights_of("de") == `{"fra":45,"ams":40,"lon":15}`
  })
}

test "when they give up, a trial has relieved neighbors alike, and a restoring the largest excess" {
  with_de_alone(() => {
    drain_to_two_neighbors()
    Peers.sites["fra"].capacity = 150
    (percent, ending) =
      each((99, `{"fra":15,"ams":60,"lon":25}`), (100, `{"fra":15,"ams":55,"lon":30}`))
    expect_failure("restore fra --percent {percent} --patience 2m", "over its capacity")
    expect Peers.weights_of("de") == ending
  })
}

test "whatever becomes of each step, a trial ends at the same weights" {
  with_de_alone(() => {
    drain_to_two_neighbors()
    Peers.fates = [each(Fate.all), each(Fate.all)]
    _ = restore_in(2, "--percent 50 --step 20")
    expect Peers.weights_of("de") == `{"fra":30,"ams":50,"lon":20}`
  })
}

test "a trial rounds down, even to nothing" {
  with_de_alone(() => {
    put_region("nl", `{"fra": 3, "ams": 97}`)
    drain_fra()
    expect restore_in(4, "--percent 33") == "Restored fra to 33% in 2 of 2 regions."
    expect Peers.weights_of("de") == `{"fra":19,"ams":81}`
    expect Peers.weights_of("nl") == `{"fra":0,"ams":100}`
  })
}

test "a site can be drained again after a trial, and still gets its old weights back" {
  with_de_alone(() => {
    drain_fra()
    _ = restore_in(3, "--percent 25")
    run = run_command("drain fra")
    expect run.stdout.contains("Draining fra would finish: 3 steps, 90 seconds.\nClosed fra.")
    expect run.exit_code == 0 and Peers.points_at("fra") == 0 and Peers.routing.closed.size == 1

    _ = restore_in(6, "--percent 50")
    expect Peers.weights_of("de") == `{"fra":30,"ams":70}`
    _ = restore_in(steps: 6)
    expect Peers.weights_of("de") == `{"fra":60,"ams":40}`
  })
}

test "a trial lists a region that an engineer changed, however much the site has there" {
  with_de_alone(() => {
    put_region("nl", `{"fra": 40, "ams": 60}`)
    drain_fra()
    edited = each(`{"fra":5,"ams":95}`, `{"fra":20,"ams":80}`, `{"fra":90,"ams":10}`)
    Peers.set_weights("nl", edited, Clock.now())
    expect_partial_trial([
      "Region nl was left alone, as someone has changed it. Before the drain: fra=40 ams=60",
      "Restored fra to 50% in 1 of 2 regions.",
    ])
    expect Peers.weights_of("de") == `{"fra":30,"ams":70}` and Peers.weights_of("nl") == edited
  })
}

test "a trial goes by the weights that an engineer gave a region during the drain, and says so" {
  with_de_alone(() => {
    run_one_step("drain fra")
    Peers.set_weights("de", `{"fra": 20, "ams": 80}`, Clock.now())
    drain_fra()
    expect_partial_trial([
      "Region de is part of the way back to the weights that someone gave it during the drain."
        + " Before the drain: fra=60 ams=40",
      "Restored fra to 50% in 0 of 1 regions.",
    ])
    expect Peers.weights_of("de") == `{"fra":10,"ams":90}`
  })
}

test "a trial keeps the record even if every region has its old weights already" {
  with_de_alone(() => {
    drain_fra()
    Peers.set_weights("de", `{"fra": 60, "ams": 40}`, Clock.now())
    expect restore_in(0, "--percent 99") == "Restored fra to 99% in 1 of 1 regions."
    expect is_record_kept()
  })
}

test "a trial stops short of the site's capacity" {
  with_de_alone(() => {
    drain_fra()
    Peers.sites["fra"].capacity = 200
    _ = restore_in(3, "--percent 25")
    expect Peers.weights_of("de") == `{"fra":15,"ams":85}`
    expect_failure("restore fra --percent 50", "fra would be over its capacity")
    expect Peers.weights_of("de") == `{"fra":20,"ams":80}` and is_record_kept()
  })
}

test "restoring 100 percent is a full restoring" {
  with_de_alone(() => {
    drain_fra()
    expect_lines("restore fra --step 30 {each("", "--percent 100")}", 0, [
      "Reopened fra.",
      "Shifted 1 region: the weights of fra went from 0 to 30 points in all.",
      "Shifted 1 region: the weights of fra went from 30 to 60 points in all.",
      "Restored fra in 1 of 1 regions.",
    ])
    expect read_file("drains/fra.json") is none and Peers.routing.regions["de"].label == ""
  })
}
