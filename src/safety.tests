import ./samples { region, site, snapshot_of, usual_pace }
import ./weights { Closure }

// de's 1,000 Mbps are measured as 600 at fra and 400 at ams, but ams is already due 500.
fn mid_drain(capacity: Mbps = 9000, ramp: Mbps = 9000) -> Snapshot {
  snapshot_of(
    [("de", `{"fra": 50, "ams": 50}`)],
    [("fra", site(100, `{"de": 600}`)), ("ams", site(capacity, `{"de": 400}`, ramp))],
  )
}

fn ten_points() -> Changes { Map.of_pairs([("de", region(`{"fra": 40, "ams": 60}`))]) }

test "a step may fill a site exactly, even if the site that it relieves is over capacity" {
  expect mid_drain(capacity: 600).allows(ten_points(), usual_pace)
  expect not mid_drain(capacity: 599).allows(ten_points(), usual_pace)
}

test "a site's limit isn't rounded" {
  (headroom, needed) = each((1, 607), (20, 750), (33, 896), (99, 60_000))
  pace = Pace { ..usual_pace, headroom }
  expect mid_drain(capacity: needed).allows(ten_points(), pace)
  expect not mid_drain(capacity: needed - 1).allows(ten_points(), pace)
}

test "a site's ramp has to cover as many steps as can fall in a minute" {
  (interval, needed) =
    each((1500us, 4_000_000), (30s - 1us, 300), (30s, 200), (1m - 1us, 200), (1m, 100), (1h, 100))
  pace = Pace { ..usual_pace, interval }
  expect mid_drain(ramp: needed).allows(ten_points(), pace)
  expect not mid_drain(ramp: needed - 1).allows(ten_points(), pace)
}

test "a closed site gains nothing" {
  var seen = mid_drain()
  seen.table.closed.push(Closure { site: "ams", by: "other" })
  expect not seen.allows(ten_points(), usual_pace)
}

test "a step can't add a region, or use a site that isn't measured" {
  (name, weights_json) = each(("fr", `{"ams": 100}`), ("de", `{"fra": 40, "ams": 50, "lon": 10}`))
  expect not mid_drain().allows(Map.of_pairs([(copy name, region(weights_json))]), usual_pace)
}

// Each duration is how long before the snapshot that happened.
fn hold_when(changed: Duration, measured: Duration) -> Hold? {
  var seen = mid_drain()
  seen.table.changed_at = seen.taken_at - changed
  seen.traffic.measured_at = seen.taken_at - measured
  hold = seen.hold(usual_pace)
  expect seen.allows(ten_points(), usual_pace) == (hold is none)
  hold
}

test "a step waits for a recent measurement of the current weights" {
  expect hold_when(changed: 1m, measured: 0s) is none
  expect hold_when(changed: 1h, measured: 5m) is none
  expect hold_when(changed: 59s, measured: 0s) == :too_soon
  expect hold_when(changed: -1000h, measured: 0s) == :too_soon
  expect hold_when(changed: 1h, measured: 301s) == :stale
  expect hold_when(changed: 1h, measured: -1000h) == :postdated
  expect hold_when(changed: 2m, measured: 2m) == :predates_change
}

test "a measurement of the wrong age is reported even while the weights are new" {
  expect hold_when(changed: 1s, measured: 301s) == :stale
  expect hold_when(changed: 1s, measured: -6s) == :postdated
  expect hold_when(changed: 1s, measured: 2s) == :too_soon
}

test "a preview needs no interval, even if the servers' clocks are a little ahead" {
  var seen = mid_drain()
  seen.table.changed_at = seen.taken_at + each(-2s, 2s)
  seen.traffic.measured_at = seen.table.changed_at
  expect seen.measurement_hold(5m) == :predates_change and seen.hold(usual_pace) == :too_soon

  seen.traffic.measured_at += 1s
  expect seen.measurement_hold(5m) is none and seen.hold(usual_pace) == :too_soon
}

test "a site that has weight and isn't reported holds every step" {
  var seen = mid_drain()
  _ = seen.traffic.sites.swap_remove("fra")
  expect seen.hold(usual_pace) == :missing_figure("fra", "de")
}

test "a region holds every step until each site that it lists has a figure for it, even a 0" {
  var seen = mid_drain()
  seen.table.regions["uk"] = region(`{"ams": 100, "fra": 0}`)
  for name in ["ams", "fra"] {
    expect seen.hold(usual_pace) == :missing_figure(name, "uk")
    expect not seen.allows(ten_points(), usual_pace)
    seen.traffic.sites[name].load["uk"] = 0
  }

  expect seen.allows(ten_points(), usual_pace)
}

test "a site may only be left out while it has no weight in any region" {
  var seen = mid_drain()
  seen.table.regions["de"] = region(`{"fra": 50, "ams": 50, "lon": 0}`)
  expect seen.hold(usual_pace) is none

  seen.table.regions["uk"] = region(`{"lon": 100}`)
  expect seen.hold(usual_pace) == :missing_figure("lon", "uk")
}
