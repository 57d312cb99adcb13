// What a restoring or a trial says once it has nothing more to undo.
import ./record { Baseline, Record }
import ./target { Target }
import ./weights { Table }

// It's partial if some region didn't get as far as was asked, because someone else changed it.
pub type Outcome = complete | partial

// Lists the regions that weren't restored, and then counts those that were.
pub fn print(table: Table, record: Record, target: Target) -> Outcome {
  var restored = 0
  for name, baseline in record.baselines {
    outcome = region_outcome(name, baseline, table, record)
    if outcome == :restored {
      restored += 1
    } else {
      var line: LogLine = "Region {name} {outcome.words}. Before the drain:"
      for site, share in baseline.original.weights { line.add(" {site}={share}") }
      Console.line(line)
    }
  }

  var summary: LogLine = "Restored {target.site}"
  if target.is_trial() { summary.add(" to {target.percent}%") }
  Console.line("{summary} in {restored} of {record.baselines.size} regions.")
  if restored == record.baselines.size { :complete } else { :partial }
}

table RegionOutcome | words: LogLine {
  restored          | "has its old weights, or a trial's part of them"
  rebased           | "has the weights that someone gave it during the drain"
  partly_rebased    | "is part of the way back to the weights that someone gave it during the drain"
  changed           | "was left alone, as someone has changed it"
  removed           | "was left alone, as someone has removed it"
  drained_again     | "was left alone, as another drain has changed it. Restore that one, then this again"
}

fn region_outcome(name: Str, baseline: Baseline, table: Table, record: Record) -> RegionOutcome {
  region = table.regions.get(name) else return :removed

  // Only a trial ends with a region that's still the drain's.
  if record.owns(name, region) {
    is_rebased = not baseline.region.has_same_shares(baseline.original)
    return if is_rebased { :partly_rebased } else { :restored }
  }

  // Whatever its weights are now, restoring the other drain may bring this one's back.
  if record.has_work_beneath(name, region) { return :drained_again }
  if region.has_same_shares(baseline.original) { return :restored }
  if region.has_same_shares(baseline.region) { :rebased } else { :changed }
}
