// What a drain has to remember so that it can be undone.
//
// The record holds each region as the drain found it, and each step leaves a numbered label on the
// regions that it writes. So after a crash or a lost reply, the routing table itself says whether a
// region's last change was the drain's or someone else's.
import json { Json }
import ./labels { step_in }
import ./weights { Changes, Region, Table }

part record_steps, proofs/record

pub data Baseline {
  version: Int,      // of the table that `region` was read from
  region: Region,    // as someone else last left it, which is what restoring goes back to
  original: Region,  // as the drain first found it, which is only reported
  // This is false in an earlier release's record, whose labels are still in the routing table.
  label_names_region: Bool = false,
  // An earlier step's label can only be there because someone put it back.
  confirmed_step: Int = 0,
  // While they're standing, the same goes for the label of any baseline that's buried beneath.
  steps: Steps = :undone,
}

pub data Record {
  id: Text,
  routing_server: Text,
  // Of the query that the drain began under. An earlier release's record has none.
  query_digest: Text? = none,
  baselines: Map<Text, Baseline> = Map(),
  // A region's earlier baselines, oldest first, if it was drained again on top of another drain.
  // Restoring that one brings back what this one wrote under it.
  buried: Map<Text, List<Baseline>> = Map(),
}

pub Record is Json { is_saved = true }

fn Record.label_start(self, name: Str, baseline: Baseline) -> Text {
  labels.start_for(@id, if baseline.label_names_region { name } else { none }, baseline.version)
}

// Whether the table has this drain's closure or one of its labels, even on weights that have since
// been changed.
pub fn Record.shows_in(self, table: Table) -> Bool {
  table.closed.any(closure => closure.by == @id)
    or table.regions.any((_, region) => labels.names_drain(region.label, @id))
}

// Whether the region is exactly as this drain last wrote it.
pub fn Record.owns(self, name: Str, region: Region) -> Bool {
  @baselines.get(name) is some(baseline) and @wrote(name, baseline, region)
}

fn Record.wrote(self, name: Str, baseline: Baseline, region: Region) -> Bool {
  start = @label_start(name, baseline)
  step = step_in(region.label, start)
  step >= baseline.confirmed_step and region.label == labels.text(start, step, region)
}

// Whether another drain has written the region since this one last found it.
pub fn Record.is_covered(self, name: Str, region: Region) -> Bool {
  baseline = @baselines.get(name) else return false
  region != baseline.region and @is_another_drains(region)
}

// Whether restoring another drain may give this one more to undo in the region.
pub fn Record.waits_for_another(self, name: Str, region: Region) -> Bool {
  baseline = @baselines.get(name) else return false
  has_buried = @buried.get(name) is some(earlier) and not earlier.is_empty()
  @is_another_drains(region) and (has_buried or region != baseline.region)
}

// Whether a region that no drain wrote last was changed by hand while this one's steps stood there.
fn Record.is_overruled(self, name: Str, region: Region) -> Bool {
  @baselines.get(name) is some(baseline) and baseline.is_standing() and region != baseline.region
}

fn Record.is_another_drains(self, region: Region) -> Bool {
  labels.last_drain(region) is some(id) and id != @id
}

// Goes back to a buried baseline in each region where what was written from it is on top again,
// unless it got there by a rollback of this drain's later steps.
pub fn Record.unearthed(self, table: Table) -> Record {
  claim is_same_drain(result, self)
  claim every name: Text {
    has_same_entry(result, self, name)
      or (table.regions.get(name) is some(region)
        and result.owns(name, region)
        and is_unearthed(result, self, name))
  }

  var record = copy self
  for name, earlier in @buried {
    region = table.regions.get(name) else continue
    at = earlier.find_last_where(baseline => @wrote(name, baseline, region)) else continue
    latest = @baselines.get(name) else continue
    if latest.is_standing() or earlier[at + 1..].any(later => later.is_standing()) { continue }

    record.baselines[name] = earlier[at]
    record.buried[name] = copy earlier[..at]
  }

  record
}

// Prepares to change a region. If someone else wrote it last, their weights become the baseline.
pub fn Record.adopt(edit self, name: Str, table: Table) {
  require table.regions.has(name)
  claim has_baseline_for(self, old self, name, table)
  claim if (old self).owns(name, table.regions[name]) { identical(self, old self) }
  claim is_same_drain(self, old self)
  claim every other: Text { other == name or has_same_entry(self, old self, other) }

  region = table.regions[name]
  if @owns(name, region) { return }

  if @is_covered(name, region) {
    @buried.get_or_insert(name, []).push(@baselines[name])
  } else if @is_overruled(name, region) {
    // These weights may have a buried baseline's label, and restoring still has to stop at them.
    _ = @buried.swap_remove(name)
  }

  original = copy (@baselines.get(name)?.original else region)
  @baselines[name] = Baseline { version: table.version, region, original, label_names_region: true }
}

// ## The terms that claims use

// The record holds the weights to go back to. If the drain wrote the region last, those are the
// ones that it `had` already. Otherwise they're the ones in the table, and if another drain wrote
// those, the ones that it had are kept beneath them. Nothing is kept beneath weights that a person
// put in place of its confirmed steps.
pub spec fn has_baseline_for(record: Record, had: Record, name: Str, table: Table) -> Bool {
  current = table.regions.get(name) else return false
  baseline = record.baselines.get(name) else return false
  if had.owns(name, current) {
    has_same_entry(record, had, name)
  } else {
    identical(baseline.region, current)
      and baseline.version == table.version
      and baseline.label_names_region
      and identical(
        buried_of(record, name),
        if had.is_covered(name, current) {
          stack_of(had, name)
        } else if had.is_overruled(name, current) {
          []
        } else {
          buried_of(had, name)
        },
      )
  }
}

spec fn is_same_drain(record: Record, had: Record) -> Bool {
  record.id == had.id
    and record.routing_server == had.routing_server
    and record.query_digest == had.query_digest
}

spec fn buried_of(record: Record, name: Str) -> [Baseline] { record.buried.get(name) else [] }

// All of a region's baselines, oldest first.
spec fn stack_of(record: Record, name: Str) -> [Baseline] {
  latest = record.baselines.get(name) else return buried_of(record, name)
  buried_of(record, name) + [latest]
}

spec fn has_same_entry(record: Record, had: Record, name: Str) -> Bool {
  identical(record.baselines.get(name), had.baselines.get(name))
    and identical(record.buried.get(name), had.buried.get(name))
}

// The region's baseline is one that was buried, and all those beneath that one are still there.
// **No confirmed step was still standing above it.**
spec fn is_unearthed(record: Record, had: Record, name: Str) -> Bool {
  depth = buried_of(record, name).size
  depth < buried_of(had, name).size
    and identical(buried_of(record, name), buried_of(had, name)[..depth])
    and identical(record.baselines.get(name), some(buried_of(had, name)[depth]))
    and every later in stack_of(had, name)[depth + 1..] { later.steps is not :standing }
}

// The record can undo these changes, since it has their baselines and will know them for its own.
// In every other region, it can still undo whatever it could before.
pub spec fn can_undo(record: Record, had: Record, table: Table, changes: Changes) -> Bool {
  is_same_drain(record, had)
    and (every name, changed in changes {
      has_baseline_for(record, had, name, table) and is_next_write(record, name, table, changed)
    })
    and every name: Text { changes.has(name) or has_same_entry(record, had, name) }
}
