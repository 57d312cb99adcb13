// How far one run of restoring goes: all the way, or part of it as a trial.
import ./weights { Region }

pub type Percent = Int where 1 <= it <= 100

pub type Target {
  pub readonly site: Text,
  pub readonly percent: Percent,  // of the site's old weight in each region
}

pub fn Target.new(site: Str, percent: Percent) -> Target { Target { site, percent } }

pub fn Target.is_trial(self) -> Bool { @percent < 100 }

// Whether a trial has gone far enough in a region. A full restoring never stops short.
pub fn Target.stops_at(self, region: Region, baseline: Region) -> Bool {
  @is_trial() and region.share(@site) >= baseline.share(@site) * @percent / 100
}
