// Which values of ROUTING_URL a record opens under.
import server/scenarios { Peers, count_files_containing, peer_address, run_command, write_file }
import ./commands { drain_fra, expect_ending, expect_refusal, run_one_step, under }
import ./layouts { with_de_alone }
import ./network { Network }

with scenarios
with Peers = Network.new()

test "a record is refused under another path, but a slash at the end makes no difference" {
  with_de_alone(() => {
    drain_fra()
    for verb in ["preview", "drain", "restore"] {
      command = under("/v2", "{verb} fra")
      expect_refusal(command, "is the record of a drain on another routing server")
    }

    expect_ending(under("/", "restore fra"), 0, `{"fra":60,"ams":40}`)
  })
}

test "a run on staging leaves production's record alone" {
  with_de_alone(() => {
    staging = copy Peers.routing
    expect run_command(under("?env=prod", "drain fra --step 100")).exit_code == 0
    production = copy Peers.routing

    Peers.routing = staging
    expect_refusal(under("?env=staging", "restore fra --step 100"), "another query")
    expect_refusal(under("?env=staging", "drain fra --step 100"), "another query")

    Peers.routing = production
    expect run_command(under("?env=prod", "restore fra --step 100")).exit_code == 0
    expect Peers.weights_of("de") == `{"fra":60,"ams":40}`
  })
}

test "a key in the query can be replaced during maintenance, and is never shown or saved" {
  with_de_alone(() => {
    for (query, command) in [("?key=tangerine", "drain"), ("?key=pomegranate", "restore")] {
      run = run_command(under(query, "{command} fra --step 100"))
      expect run.exit_code == 0
      for key in ["tangerine", "pomegranate"] {
        expect not "{run.stdout}{run.stderr}".contains(key) and count_files_containing(key) == 0
      }
    }

    expect Peers.weights_of("de") == `{"fra":60,"ams":40}`
  })
}

fn each_query() -> Str {
  each("", "?", "?a=b&c", "?c&a=b", "?a=B&c", "?a=%62&c", "?a=b&c/", "?a=b&c?")
}

test "on a table that shows nothing of a drain, its record only opens under the very same query" {
  with_de_alone(() => {
    (first, second, untouched) = (each_query(), each_query(), copy Peers.routing)
    expect run_command(under(first, "drain fra --step 100")).exit_code == 0

    Peers.routing = untouched
    command = under(second, "{each("drain", "restore")} fra --step 100")
    if first == second {
      expect run_command(command).exit_code == 0
    } else {
      expect_refusal(command, "another query")
    }
  })
}

// All that a table shows of any drain.
type Remnant = nothing | closure | label | label_on_other_weights

test "under another query, a record opens just if the table has its drain's closure or a label" {
  with_de_alone(() => {
    run_one_step(under("?key=tangerine", "drain fra"))
    (remnant, is_its_own) = (each(Remnant.all), each(true, false))
    id = copy Peers.routing.closed[0].by
    shown_id = if is_its_own { id } else { "{id}0" }
    label = Peers.routing.regions["de"].label.replace(id, shown_id)
    Peers.routing.closed[0].by = shown_id
    if remnant != :closure { Peers.routing.closed = [] }
    if remnant == :label_on_other_weights {
      Peers.set_weights("de", `{"fra": 60, "ams": 40}`, Clock.now())
    }

    Peers.routing.regions["de"].label = if remnant is :nothing | :closure { "" } else { label }

    verb = each("drain", "restore")
    command = under("?key=pomegranate", "{verb} fra --step 100")
    if remnant == :nothing or not is_its_own {
      expect_refusal(command, "another query")
      message = run_command(command).stderr
      expect not message.contains("tangerine") and not message.contains("pomegranate")
    } else {
      // A half-drained region that has lost its label is someone else's change.
      is_partial = remnant == :closure and verb == "restore"
      expect run_command(command).exit_code == if is_partial { 3 } else { 0 }
    }
  })
}

test "a record that's been opened under another query still belongs to its first" {
  with_de_alone(() => {
    untouched = copy Peers.routing
    run_one_step(under("?key=tangerine", "drain fra"))
    expect run_command(under("?key=pomegranate", "drain fra")).exit_code == 0

    Peers.routing = untouched
    expect_refusal(under("?key=pomegranate", "restore fra"), "another query")
    expect run_command(under("?key=tangerine", "restore fra")).exit_code == 0
  })
}

test "a record from before queries were compared opens under any, even once it's saved again" {
  with_de_alone(() => {
    untouched = copy Peers.routing
    address = peer_address("routing")
    write_file("drains/fra.json", "\{\"id\": \"d1\", \"routing_server\": \"{address}\"\}")
    expect run_command(under(each_query(), "drain fra --step 100")).exit_code == 0
    expect Peers.routing.closed[0].by == "d1"

    Peers.routing = untouched
    expect run_command(under("?env=staging", "restore fra")).exit_code == 0
  })
}
