// How far one run of restoring goes: all the way, or part of it as a trial.
import ./weights { Region, weight }

pub type Percent = Int where 1 <= it <= 100

// How far each site is above its old weight in one region. The others are left out.
type Excesses = Map<Text, Int>

pub type Target {
  pub readonly site: Text,
  pub readonly percent: Percent,                // of the site's old weight in each region
  first_excesses: Map<Text, Excesses> = Map(),  // by region, as this trial found them
}

pub fn Target.new(site: Str, percent: Percent) -> Target { Target { site, percent } }

pub fn Target.is_trial(self) -> Bool { @percent < 100 }

// Whether a trial has gone far enough in a region. A full restoring never stops short.
pub fn Target.stops_at(self, region: Region, baseline: Region) -> Bool {
  @is_trial() and region.share(@site) >= baseline.share(@site) * @percent / 100
}

// The site that gives back a region's next point.
pub fn Target.next_giver(edit self, name: Str, region: Region, baseline: Region) -> Text {
  proved require not region.has_same_shares(baseline)
  claim weight(region, result) > weight(baseline, result)

  if not @is_trial() { return furthest_above(region, baseline) }

  left = excesses(region, baseline)
  edit first = @first_excesses.get_or_insert(name, left)

  // A rollback that goes unnoticed can take a region back past where the trial found it.
  if left.any((site, points) => points > (first.get(site) else 0)) { first = left }
  next_in_proportion(first, left)
}

fn furthest_above(region: Region, baseline: Region) -> Text {
  proved require not region.has_same_shares(baseline)
  claim weight(region, result) > weight(baseline, result)

  from = copy region.weights.keys().max_by(site => region.share(site) - baseline.share(site))
    else panic("weights that total 100 name a site")
  prove weight(region, from) > weight(baseline, from) by {
    if weight(region, from) <= weight(baseline, from) {
      weights.no_surplus_no_deficit(region, baseline)
    }
  }

  from
}

fn excesses(region: Region, baseline: Region) -> Excesses {
  claim every site, excess in result {
    excess > 0 and excess == weight(region, site) - weight(baseline, site)
  }

  var found = Excesses()
  for site, share in region.weights {
    excess = share - baseline.share(site)
    if excess > 0 { found[site] = excess }
  }

  found
}

// Balinski and Young's quota method, which keeps each site within a point of its exact part however
// many points have been given back. Of the sites that are behind, it takes the one that would
// soonest be a whole point behind. Taking the one that's furthest behind now isn't enough.
fn next_in_proportion(first: Excesses, left: Excesses) -> Text {
  total = first.values().sum()
  due = total - left.values().sum() + 1
  behind = left.keys().filter(site => (first[site] - left[site]) * total < due * first[site])
  copy behind.min_by(site => ((first[site] - left[site] + 1) * total).ceil_div(first[site]))
    else panic("the sites' parts add up to more than they've given")
}
