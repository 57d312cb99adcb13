// Series of commands on several sites, and the restorings that undo them all.
import server/scenarios { Peers, read_file, run_command }
import ./network { Entry, Network }

with scenarios
with Peers = Network.new()

pub type SiteName = fra | ams | lon

pub type TrialPercent = Int where 1 <= it <= 99

// A site is drained if it's open, and restored if it's closed, in full or as a trial.
pub data Turn {
  site: SiteName,
  is_interrupted: Bool,
  looks_first: Bool = false,
  trial: TrialPercent? = none,
}

pub fn Turn.command(self) -> Text {
  is_closed = Peers.routing.closed.any(closed => closed.site == @site.name)
  if is_closed and @trial is some(percent) { return "restore {@site.name} --percent {percent}" }
  verb = if is_closed { "restore" } else if @looks_first { "drain" } else { "drain --anyway" }
  "{verb} {@site.name}"
}

// Each round undoes at least the latest drain in each region.
pub fn restore_every_site(rounds: Int) {
  for _ in 0..rounds {
    for site in SiteName.all { _ = run_command("restore {site.name} --step 100") }
  }
}

pub fn expect_restores_to(start: Map<Text, Entry>, rounds: Int) {
  restore_every_site(rounds)
  expect Peers.routing.regions == start and Peers.routing.closed.is_empty()
  expect SiteName.all.all(site => read_file("drains/{site.name}.json") is none)
}
