// Previews, and the look that a drain takes before it starts.
import server/scenarios {
  HostProcess, Peers, main_host, read_file, run_command, set_peer, start_command, wait, write_file,
}
import ./commands {
  drain_fra, expect_failure, expect_lines, expect_refusal, expect_to_finish, run_one_step, under,
}
import ./layouts { put_region, with_de_alone, with_empty_network }
import ./network { Closed, Network }

with scenarios
with Peers = Network.new()

// ## Previews

// How many changes the disk has been asked for, and what's on it.
fn disk_state() -> (Int, List<Text>) {
  var state = (0, List<Text>())
  main_host().edit_disk(disk => {
    state = (disk.changes_tried, disk.folders.keys() + disk.files.keys())
  })

  state
}

test "a preview says where viewers go and how long that takes, and changes nothing" {
  with_de_alone(() => {
    disk = disk_state()
    expect_lines("preview fra {each("", "--residual 5 --records elsewhere")}", 0, [
      "Region de: ams=100 fra=0",
      "Site ams: 400 to 1000 of 2000 Mbps",
      "Draining fra would finish: 12 steps, 360 seconds.",
    ])
    expect Peers.patch_count == 0 and disk_state() == disk

    drain_fra()
    drained = disk_state()
    expect_lines("preview fra", 0, ["Draining fra would finish: 0 steps, 0 seconds."])
    expect drained != disk and disk_state() == drained
  })
}

fn expect_stall_at_700(command: Str) {
  expect_lines(command, 4, [
    "Region de: ams=70 fra=30",
    "Site ams: 400 to 700 of 700 Mbps",
    "Stuck: region de can't move, as ams would be over its capacity.",
    "Draining fra would stall: 6 steps, 300 Mbps left.",
  ])
}

test "a preview says where a drain would stall" {
  with_de_alone(() => {
    Peers.sites["ams"].capacity = 700
    expect_stall_at_700("preview fra")
  })
}

test "headroom changes which site a preview finds roomiest" {
  with_empty_network(() => {
    put_region("de", `{"fra": 10, "ams": 90, "lon": 0}`)
    put_region("uk", `{"lon": 100}`, load: `{"lon": 3900}`)
    Peers.sites["ams"].capacity = 1500
    Peers.sites["lon"].capacity = 5000

    verdict = "Draining fra would finish: 2 steps, 60 seconds."
    expect_lines("preview fra", 0, [
      "Region de: ams=90 fra=0 lon=10",
      "Site lon: 3900 to 4000 of 5000 Mbps",
      verdict,
    ])
    expect_lines("preview fra --headroom 20", 0, [
      "Region de: ams=100 fra=0 lon=0",
      "Site ams: 900 to 1000 of 1500 Mbps",
      verdict,
    ])
  })
}

test "a preview counts viewers who linger or have yet to arrive, and sorts its regions" {
  with_empty_network(() => {
    Peers.drift = 0
    put_region("nl", `{"fra": 50, "ams": 50}`, load: `{"fra": 167, "ams": 166}`)
    put_region("uk", `{"ams": 0, "lon": 100}`, load: `{"ams": 250}`)
    put_region("de", `{"fra": 60, "ams": 40}`)

    expect_lines("preview fra", 0, [
      "Region de: ams=100 fra=0",
      "Region nl: ams=100 fra=0",
      "Site ams: 817 to 1583 of 2000 Mbps",
      "Draining fra would finish: 12 steps, 360 seconds.",
    ])
  })
}

test "a preview waits for a complete measurement" {
  with_de_alone(() => {
    Peers.script = [(0, :drop_figure("fra", "de")), (5, :report_all)]
    expect_lines("preview fra", 0, [
      "Waiting: the traffic server has no figure for region de at fra.",
      "Region de: ams=100 fra=0",
      "Site ams: 400 to 1000 of 2000 Mbps",
      "Draining fra would finish: 12 steps, 360 seconds.",
    ])
  })
}

test "there's no verdict without a usable measurement" {
  with_de_alone(() => {
    Peers.dropped_figures.add(("fra", "de"))
    expect_refusal("{each("preview", "drain")} fra", "no figure for region de at fra")
  })
}

test "there's no verdict on a measurement that's dated in the future" {
  with_de_alone(() => {
    Peers.clock_lead = 1m
    expect_refusal(
      "{each("preview", "drain")} fra",
      "without progress: the latest measurement is dated in the future",
    )
  })
}

test "a preview refuses the sites and records that a drain would" {
  with_de_alone(() => {
    expect_refusal("preview syd", "no region lists a site called syd")
    Peers.routing.closed = [Closed { site: "fra", by: "someone" }]
    expect_refusal("preview fra", "closed by someone else")
    expect_refusal("preview ams", "region de has no other open site")

    Peers.routing.closed = []
    untouched = copy Peers.routing
    drain_fra("--step 100")
    Peers.routing = untouched
    expect_refusal(under("?env=staging", "preview fra"), "another query")
    write_file("drains/fra.json", "")
    expect_failure("preview fra", "is damaged")
  })
}

test "a closure that someone makes during the wait for a measurement is refused too" {
  with_de_alone(() => {
    Peers.dropped_figures.add(("fra", "de"))
    run = start_command("{each("preview", "drain")} fra")
    wait(12s)
    Peers.routing.closed = [Closed { site: "fra", by: "someone" }]
    Peers.dropped_figures = Set()
    expect run.wait_for_exit(1m) == 1 and run.stderr().contains("closed by someone else")
    expect Peers.patch_count == 0 and read_file("drains/fra.json") is none
  })
}

test "a preview notices someone's closure even while the traffic server is down" {
  with_de_alone(() => {
    set_peer("traffic", :status(503))
    preview = start_command("preview fra")
    expect preview.wait_for_exit(1m) is none
    Peers.routing.closed = [Closed { site: "fra", by: "someone" }]
    Peers.routing.version += 1
    expect preview.wait_for_exit(1m) == 1
    expect preview.stderr().contains("was closed by someone else")
  })
}

test "previews work while a drain or its restoring is running" {
  with_de_alone(() => {
    put_region("de", `{"fra": 60, "ams": 40, "lon": 0}`)
    Peers.sites["ams"].capacity = 5000
    drain = start_command("drain fra")
    wait(165s)
    expect_to_finish("preview fra --interval 1s", "6 steps, 6 seconds.")
    expect_lines("preview ams --interval 1s", 4, [
      "Region de: ams=70 fra=30 lon=0",
      "Stuck: region de is still being drained from fra.",
      "Draining ams would stall: 0 steps, 700 Mbps left.",
    ])
    expect drain.wait_for_exit(1h) == 0 and Peers.step_count == 12

    restore = start_command("restore fra")
    wait(45s)
    expect_to_finish("preview fra --interval 1s", "2 steps, 2 seconds.")
    expect restore.wait_for_exit(1h) == 0
  })
}

// Starts a drain whose steps each come a second before a measurement, and waits for its sixth.
fn start_half_a_drain() -> HostProcess {
  expect_to_finish("preview fra", "12 steps, 360 seconds.")  // Measurements are timed from this.
  wait(9s)
  drain = start_command("drain fra")
  while Peers.step_count < 6 { wait(100ms) }
  drain
}

test "beside a drain, a preview answers as soon as the latest step has been measured" {
  with_de_alone(() => {
    drain = start_half_a_drain()
    var lines: List<Str> = [
      "Region de: ams=100 fra=0",
      "Site ams: 700 to 1000 of 2000 Mbps",
      "Draining fra would finish: 6 steps, 180 seconds.",
    ]
    if each(true, false) {
      wait(2s)
    } else {
      lines.insert(0, "Waiting: there's no measurement since the weights last changed.")
    }

    expect_lines("preview fra", 0, lines)
    expect drain.wait_for_exit(1h) == 0 and Peers.step_count == 12
  })
}

// The first measurement is made now.
fn measure_every(ticks: Int) {
  Peers.ticks_per_report = ticks
  expect_to_finish("preview fra", "12 steps, 360 seconds.")
}

test "beside a drain that steps just after each minute's measurement, a preview answers in one" {
  with_de_alone(() => {
    measure_every(ticks: 6)
    wait(each(3s, 100ms))
    drain = start_command("drain fra")
    wait(10.5s + 1s * each(0..5))
    preview = start_command("preview fra")
    expect preview.wait_for_exit(1m) == 0
    expect preview.stdout().ends_with("Draining fra would finish: 11 steps, 330 seconds.\n")
    expect drain.wait_for_exit(1h) == 0
  })
}

type Ticks = Int where 1 <= it <= 9
type Tenths = Int where 1 <= it <= 99  // of a second

test "however a drain and a preview are timed, the preview answers by the next measurement" (
  ticks: Ticks,
  drain_start: Tenths,
  preview_start: Tenths,
) {
  with_de_alone(() => {
    measure_every(ticks + 2)
    next_measurement = Clock.now() + 10s * (ticks + 2)
    wait(100ms * drain_start)
    drain = start_command("drain fra --interval 10s")
    wait(100ms * preview_start)
    expect_to_finish("preview fra", "11 steps, 330 seconds.")
    expect Clock.now() < next_measurement + 6s and drain.wait_for_exit(1h) == 0
  })
}

type Flaw = flawless | too_old | incomplete | before_the_weights | second_change

test "only a preview goes by replaced weights, and only if they were measured and replaced once" {
  with_de_alone(() => {
    (verb, flaw) = (each("preview", "drain"), each(Flaw.all))
    measure_every(ticks: 6)
    wait(3s)
    Peers.set_weights("de", `{"fra": 50, "ams": 50}`, Clock.now())
    run = start_command("{verb} fra --max-age {if flaw == :too_old { 2s } else { 2m }}")

    // It last reads the table 2 s before the measurement, and next reads it 3 s after.
    wait(58s)
    Peers.set_weights("de", `{"fra": 40, "ams": 60}`, Clock.now())
    match flaw {
      :incomplete => { Peers.left_out.add("de") }
      :before_the_weights => Peers.lag = 30s
      :second_change => Peers.set_weights("de", `{"fra": 30, "ams": 70}`, Clock.now())
      :flawless | :too_old => {}
    }

    if verb == "preview" and flaw == :flawless {
      expect run.wait_for_exit(3s) == 0 and run.stdout().ends_with(": 10 steps, 300 seconds.\n")
    } else {
      expect run.wait_for_exit(50s) is none and not run.stdout().contains("Draining")
      run.signal(:kill)
    }
  })
}

test "a drain can begin while a preview waits, and isn't taken for someone else's closure" {
  with_de_alone(() => {
    Peers.lag = 20s
    preview = start_command("preview fra --max-age 15s")
    wait(12s)
    drain_fra()
    Peers.lag = 0s
    expect preview.wait_for_exit(1h) == 0 and preview.stdout().ends_with(": 0 steps, 0 seconds.\n")
  })
}

// ## A drain's first look

test "a drain prints its preview's verdict alone, and takes that many steps" {
  with_de_alone(() => {
    (ramp, options, steps, ending) = each(
      (100_000, "", 12, "12 steps, 360 seconds."),
      (60, "", 20, "20 steps, 600 seconds."),
      (100_000, "--step 100 --interval 1500ms", 1, "1 step, 2 seconds."),
    )
    Peers.sites["ams"].ramp = ramp
    expect_to_finish("preview fra {options}", ending)
    run = run_command("drain fra {options}")
    expect run.stdout.starts_with("Draining fra would finish: {ending}\nClosed fra.")
    expect run.exit_code == 0 and Peers.step_count == steps
  })
}

test "a drain's first look waits for the weights to stand for an interval" {
  with_de_alone(() => {
    Peers.routing.changed_at = Clock.now() - 2s
    drain = start_command("drain fra")
    wait(25s)
    expect Peers.patch_count == 0 and drain.wait_for_exit(1h) == 0
    expect drain.stdout()
      .starts_with("Waiting: the weights changed less than an interval ago.\nDraining fra would")
  })
}

test "a drain that would stall is refused, unless it's forced or carried on" {
  with_de_alone(() => {
    Peers.sites["ams"].capacity = 700
    expect_stall_at_700("drain fra")
    expect Peers.patch_count == 0 and read_file("drains/fra.json") is none

    for command in ["drain fra --anyway", "drain fra"] {
      run = run_command(command)
      expect run.exit_code == 1 and run.stdout.starts_with("Closed fra.")
      expect Peers.step_count == 6 and Peers.weights_of("de") == `{"fra":30,"ams":70}`
    }

    Peers.sites["ams"].capacity = 2000
    wait(10s)
    expect_lines("preview fra", 0, [
      "Region de: ams=100 fra=0",
      "Site ams: 700 to 1000 of 2000 Mbps",
      "Draining fra would finish: 6 steps, 180 seconds.",
    ])
  })
}

test "a drain whose closure is gone looks first, and leaves its record alone if it's refused" {
  with_de_alone(() => {
    drain_fra()
    run_one_step("restore fra")
    (record, patch_count) = (read_file("drains/fra.json"), Peers.patch_count)
    expect run_command("drain fra --headroom 51").exit_code == 4
    expect Peers.patch_count == patch_count and read_file("drains/fra.json") == record
  })
}
