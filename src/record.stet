// What a drain has to remember so that it can be undone.
//
// The record holds a *baseline* for each region, which is the region as the drain found it, and
// each step leaves a label on the regions that it writes. So after a crash or a lost reply, the
// routing table itself says whether the drain *owns* a region, which means that it wrote it last.
// Restoring only moves the regions that the drain owns, and takes each back to its baseline, label
// and all.
//
// Drains that overlap in a region form a stack, and are undone from the top. No record knows of
// another, so the labels are all that links them:
//
// 1. Fra is drained and given a trial. Its record owns de.
// 2. Ams is drained, which *covers* fra's work. Ams's baseline for de has fra's label. Restoring
//    fra now would leave de alone, and keep its record for the work that's beneath.
// 3. Fra is drained again. It *buries* its first baseline, and takes a new one, with ams's label.
// 4. Restoring fra goes back to that new baseline, so ams's record owns de again.
// 5. Restoring ams brings back the label from fra's trial.
// 6. Restoring fra finds that label, *unearths* the first baseline and goes back to it.
//
// An engineer who rolls de back from 3 to 1 leaves it just as 5 does. But then fra's steps from 3
// are still *standing* in its record, so nothing is unearthed, and the rollback is left alone.
import json { Json }
import ./labels { step_in }
import ./weights { Changes, Region, Table }

part record_steps, proofs/record

pub data Baseline {
  version: Int,      // of the table that `region` was read from
  region: Region,    // as someone else last left it, which is what restoring goes back to
  original: Region,  // as the drain first found it, which is only reported
  // This is false in an earlier release's record, whose labels are still in the routing table.
  label_names_region: Bool = false,
  // An earlier step's label can only be there because someone put it back.
  confirmed_step: Int = 0,
  // While they're standing, the same goes for the label of any baseline that's buried beneath.
  steps: Steps = :none_known,
}

pub data Record {
  id: Text,
  routing_server: Text,
  // Of the query that the drain began under. An earlier release's record has none.
  query_digest: Text? = none,
  baselines: Map<Text, Baseline> = Map(),
  // A region's earlier baselines, oldest first, if it was drained again on top of another drain.
  // Restoring that one brings back what this one wrote under it.
  buried: Map<Text, List<Baseline>> = Map(),
}

pub Record is Json { is_saved = true }

fn Record.label_start(self, name: Str, baseline: Baseline) -> Text {
  labels.start_for(@id, if baseline.label_names_region { name } else { none }, baseline.version)
}

// Whether the table has this drain's closure or one of its labels, even on weights that have since
// been changed.
pub fn Record.shows_in(self, table: Table) -> Bool {
  table.closed.any(closure => closure.by == @id)
    or table.regions.any((_, region) => labels.names_drain(region.label, @id))
}

// Whether the region is exactly as this drain last wrote it.
pub fn Record.owns(self, name: Str, region: Region) -> Bool {
  @baselines.get(name) is some(baseline) and @wrote(name, baseline, region)
}

fn Record.wrote(self, name: Str, baseline: Baseline, region: Region) -> Bool {
  start = @label_start(name, baseline)
  step = step_in(region.label, start)
  step >= baseline.confirmed_step and region.label == labels.text(start, step, region)
}

// What has become of a region since the drain took its latest baseline there.
type RegionState =
  | unrecorded   // The drain has no baseline for it.
  | owned        // It's exactly as the drain last wrote it.
  | at_baseline  // It's exactly as the drain found it.
  | covered      // Another drain has changed it.
  | edited       // A person has changed it, or rolled it back.

fn Record.state_of(self, name: Str, region: Region) -> RegionState {
  baseline = @baselines.get(name) else return :unrecorded
  if @wrote(name, baseline, region) { return :owned }
  if region == baseline.region { return :at_baseline }
  if @is_another_drains(region) { :covered } else { :edited }
}

// Whether another drain wrote the region last, and restoring it may give this one more to undo.
pub fn Record.has_work_beneath(self, name: Str, region: Region) -> Bool {
  baseline = @baselines.get(name) else return false
  has_buried = @buried.get(name) is some(earlier) and not earlier.is_empty()
  @is_another_drains(region) and (has_buried or region != baseline.region)
}

fn Record.is_another_drains(self, region: Region) -> Bool {
  labels.last_drain(region) is some(id) and id != @id
}

// Goes back to a buried baseline in each region where what was written from it is on top again,
// unless it got there by a rollback of this drain's later steps.
pub fn Record.unearthed(self, table: Table) -> Record {
  claim is_same_drain(result, self)
  claim every name: Text {
    has_same_entry(result, self, name)
      or (table.regions.get(name) is some(region)
        and result.owns(name, region)
        and is_unearthed(result, self, name))
  }

  var record = copy self
  for name, earlier in @buried {
    region = table.regions.get(name) else continue
    at = earlier.find_last_where(baseline => @wrote(name, baseline, region)) else continue
    latest = @baselines.get(name) else continue
    if latest.is_standing() or earlier[at + 1..].any(later => later.is_standing()) { continue }

    record.baselines[name] = earlier[at]
    record.buried[name] = copy earlier[..at]
  }

  record
}

// Prepares to change a region. If someone else wrote it last, their weights become the baseline.
pub fn Record.adopt(edit self, name: Str, table: Table) {
  require table.regions.has(name)
  claim has_baseline_for(self, old self, name, table)
  claim if (old self).owns(name, table.regions[name]) { identical(self, old self) }
  claim is_same_drain(self, old self)
  claim every other: Text { other == name or has_same_entry(self, old self, other) }

  region = table.regions[name]
  match @state_of(name, region) {
    :owned => return
    :unrecorded | :at_baseline => {}
    :covered => @buried.get_or_insert(name, []).push(@baselines[name])
    // A rollback of standing steps may have a buried baseline's label. Restoring has to stop there.
    :edited => if @baselines[name].is_standing() { _ = @buried.swap_remove(name) }
  }

  original = copy (@baselines.get(name)?.original else region)
  @baselines[name] = Baseline { version: table.version, region, original, label_names_region: true }
}

// ## The terms that claims use

// The record holds the weights to go back to. If the drain wrote the region last, those are the
// ones that it `had` already. Otherwise they're the ones in the table.
pub spec fn has_baseline_for(record: Record, had: Record, name: Str, table: Table) -> Bool {
  current = table.regions.get(name) else return false
  baseline = record.baselines.get(name) else return false
  if had.owns(name, current) {
    has_same_entry(record, had, name)
  } else {
    identical(baseline.region, current)
      and baseline.version == table.version
      and baseline.label_names_region
      and identical(buried_of(record, name), kept_beneath(had, name, current))
  }
}

// What has to be buried when `current` becomes the baseline. All of the drain's work is kept
// beneath another drain's, and none beneath weights that a person put in place of its confirmed
// steps.
spec fn kept_beneath(had: Record, name: Str, current: Region) -> [Baseline] {
  latest = had.baselines.get(name) else return buried_of(had, name)
  if current == latest.region { return buried_of(had, name) }
  if had.is_another_drains(current) { return stack_of(had, name) }
  if latest.steps is :standing { [] } else { buried_of(had, name) }
}

spec fn is_same_drain(record: Record, had: Record) -> Bool {
  record.id == had.id
    and record.routing_server == had.routing_server
    and record.query_digest == had.query_digest
}

spec fn buried_of(record: Record, name: Str) -> [Baseline] { record.buried.get(name) else [] }

// All of a region's baselines, oldest first.
spec fn stack_of(record: Record, name: Str) -> [Baseline] {
  latest = record.baselines.get(name) else return buried_of(record, name)
  buried_of(record, name) + [latest]
}

spec fn has_same_entry(record: Record, had: Record, name: Str) -> Bool {
  identical(record.baselines.get(name), had.baselines.get(name))
    and identical(record.buried.get(name), had.buried.get(name))
}

// The region's baseline is one that was buried, and all those beneath that one are still there.
// **No confirmed step was still standing above it.**
spec fn is_unearthed(record: Record, had: Record, name: Str) -> Bool {
  depth = buried_of(record, name).size
  depth < buried_of(had, name).size
    and identical(buried_of(record, name), buried_of(had, name)[..depth])
    and identical(record.baselines.get(name), some(buried_of(had, name)[depth]))
    and every later in stack_of(had, name)[depth + 1..] { later.steps is not :standing }
}

// The record can undo these changes, since it has their baselines and will know them for its own.
// In every other region, it can still undo whatever it could before.
pub spec fn can_undo(record: Record, had: Record, table: Table, changes: Changes) -> Bool {
  is_same_drain(record, had)
    and (every name, changed in changes {
      has_baseline_for(record, had, name, table) and is_next_write(record, name, table, changed)
    })
    and every name: Text { changes.has(name) or has_same_entry(record, had, name) }
}
