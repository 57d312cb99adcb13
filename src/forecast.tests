import ./samples { site, snapshot_of, usual_pace }
import ./weights { Closure }

fn lines_for(seen: Snapshot, pace: Pace = usual_pace) -> List<Text> {
  forecast = Forecast(seen, "fra", pace)
  forecast.details().map(line => line.unquoted()) + [forecast.verdict().unquoted()]
}

fn de_alone() -> Snapshot {
  snapshot_of(
    [("de", `{"fra": 60, "ams": 40}`)],
    [("fra", site(2000, `{"de": 600}`)), ("ams", site(2000, `{"de": 400}`))],
  )
}

test "the time is rounded up once, and has no separators" {
  (points, interval, ending) = each(
    (100, 100ms, "1 step, 1 second."),
    (100, 1s, "1 step, 1 second."),
    (100, 1s + 1us, "1 step, 2 seconds."),
    (5, 1500ms, "12 steps, 18 seconds."),
    (1, 1m, "60 steps, 3600 seconds."),
    (1, 100_000_000h, "60 steps, 21600000000000 seconds."),
  )
  lines = lines_for(de_alone(), Pace { ..usual_pace, points, interval })
  expect lines[2] == "Draining fra would finish: {ending}"
}

test "names are sorted byte by byte, and what's left is rounded up once" {
  idle = `{"é": 0, "a": 0, "Z": 0}`
  seen = snapshot_of(
    [
      ("é", `{"fra": 100, "ö": 0}`),
      ("a", `{"fra": 100, "ams": 0}`),
      ("Z", `{"fra": 100, "off": 0, "Lon": 0}`),
    ],
    [
      ("fra", site(9, `{"é": 3, "a": 3, "Z": 3}`)),
      ("ö", site(3, idle)),
      ("ams", site(1, idle)),
      ("Lon", site(1, idle)),
    ],
  )
  expect lines_for(seen) == [
    "Region Z: Lon=33 fra=67 off=0",
    "Region a: ams=33 fra=67",
    "Region é: fra=0 ö=100",
    "Site Lon: 0 to 1 of 1 Mbps",
    "Site ams: 0 to 1 of 1 Mbps",
    "Site ö: 0 to 3 of 3 Mbps",
    "Stuck: region Z can't move, as Lon would be over its capacity.",
    "Stuck: region a can't move, as ams would be over its capacity.",
    "Draining fra would stall: 10 steps, 5 Mbps left.",
  ]
}

test "a region is stuck even if it has no traffic" {
  seen = snapshot_of([("de", `{"fra": 100, "ams": 0}`)], [("fra", site(9, `{"de": 0}`))])
  expect lines_for(seen) == [
    "Region de: ams=0 fra=100",
    "Stuck: region de can't move, as ams isn't reported by the traffic server.",
    "Draining fra would stall: 0 steps, 0 Mbps left.",
  ]
}

test "a region is stuck if no site can warm up to one of its points" {
  var seen = de_alone()
  seen.traffic.sites["ams"].ramp = 9
  expect lines_for(seen)[1]
    == "Stuck: region de can't move, as ams can't warm up to one point in an interval."
}

test "another drain's old label doesn't stop a region that passes through the weights it quotes" {
  var seen = de_alone()
  seen.traffic.sites["lon"] = site(2000, `{"de": 0}`)
  seen.table.closed = [Closure { site: "lon", by: "d2" }]
  seen.table.regions["de"] = samples.region(`{"fra": 60, "ams": 30, "lon": 10}`)
  seen.table.regions["de"].label =
    `sitedrain d2 in de from version 1 step 1: {"ams":40,"fra":50,"lon":10}`
  expect lines_for(seen)[0] == "Region de: ams=90 fra=0 lon=10"
}
