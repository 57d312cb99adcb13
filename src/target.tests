import ./samples

const baseline_json = `{"fra": 96, "n0": 3, "n1": 1}`

// The baseline, after a drain has given each of n0, n1 and so on that many points.
fn drained(gains: [Int]) -> Region {
  var region = samples.region(baseline_json)
  for n, gain in gains {
    for _ in 0..gain { region.move_point("fra", "n{n}") }
  }

  region
}

// Gives every point back, and checks after each that no site is a whole point from its exact part.
fn expect_alike(edit target: Target, gains: [Int]) {
  (baseline, total) = (samples.region(baseline_json), gains.sum())
  var region = drained(gains)
  for moved in 1..=total {
    region.move_point(target.next_giver("de", region, baseline), "fra")
    for n, gain in gains {
      given = baseline.share("n{n}") + gain - region.share("n{n}")
      expect (given * total - gain * moved).abs() < total
    }
  }
}

type Large = Int where 0 <= it <= 24
type Small = Int where 0 <= it <= 3

test "any neighbors are within a point of their parts, after every point" (
  large: [Large; 3],
  small: [Small; 8],
) {
  var gains = List<Int>(), target = Target("fra", 99)
  for gain in small { gains.push(gain) }
  for n, gain in large { gains.insert(n * 5, gain) }
  expect_alike(edit target, gains)
}

test "many small excesses don't crowd out a large one, nor it them" {
  var target = Target("fra", 99)
  large = List.filled(each(1..=3), each(1..=20))
  expect_alike(edit target, List.filled(each(3, 10, 36), 1) + large)
}

test "a region that's taken back past where the trial found it is measured afresh" {
  var target = Target("fra", 99)
  expect_alike(edit target, [4, 0, 2])
  expect_alike(edit target, [4, 9, 12])
}
