// What a drain has to remember so that it can be undone.
//
// The record holds each region as the drain found it, and each step leaves a numbered label on the
// regions that it writes. So after a crash or a lost reply, the routing table itself says whether a
// region's last change was the drain's or someone else's.
import json { Json }
import ./labels { step_in }
import ./weights { Changes, Region, Table }

// What has become of the confirmed steps that were taken from a baseline.
pub type Steps =
  | undone  // or there were none, or an earlier release's record doesn't say
  | standing
  | undoing(version: Int)  // The step that undoes them may have been made, from this version.

pub data Baseline {
  version: Int,      // of the table that `region` was read from
  region: Region,    // as someone else last left it, which is what restoring goes back to
  original: Region,  // as the drain first found it, which is only reported
  // This is false in an earlier release's record, whose labels are still in the routing table.
  label_names_region: Bool = false,
  // An earlier step's label can only be there because someone put it back.
  confirmed_step: Int = 0,
  // While they're standing, the same goes for the label of any baseline that's buried beneath.
  steps: Steps = :undone,
}

fn Baseline.is_standing(self) -> Bool { @steps is :standing }

pub data Record {
  id: Text,
  routing_server: Text,
  // Of the query that the drain began under. An earlier release's record has none.
  query_digest: Text? = none,
  baselines: Map<Text, Baseline> = Map(),
  // A region's earlier baselines, oldest first, if it was drained again on top of another drain.
  // Restoring that one brings back what this one wrote under it.
  buried: Map<Text, List<Baseline>> = Map(),
}

pub Record is Json { is_saved = true }

fn Record.label_start(self, name: Str, baseline: Baseline) -> Text {
  labels.start_for(@id, if baseline.label_names_region { name } else { none }, baseline.version)
}

// Whether the table has this drain's closure or one of its labels, even on weights that have since
// been changed.
pub fn Record.shows_in(self, table: Table) -> Bool {
  table.closed.any(closure => closure.by == @id)
    or table.regions.any((_, region) => labels.names_drain(region.label, @id))
}

// Whether the region is exactly as this drain last wrote it.
pub fn Record.owns(self, name: Str, region: Region) -> Bool {
  @baselines.get(name) is some(baseline) and @wrote(name, baseline, region)
}

fn Record.wrote(self, name: Str, baseline: Baseline, region: Region) -> Bool {
  start = @label_start(name, baseline)
  step = step_in(region.label, start)
  step >= baseline.confirmed_step and region.label == labels.text(start, step, region)
}

// Whether another drain has written the region since this one last found it.
pub fn Record.is_covered(self, name: Str, region: Region) -> Bool {
  baseline = @baselines.get(name) else return false
  region != baseline.region and @is_another_drains(region)
}

// Whether restoring another drain may give this one more to undo in the region.
pub fn Record.waits_for_another(self, name: Str, region: Region) -> Bool {
  baseline = @baselines.get(name) else return false
  has_buried = @buried.get(name) is some(earlier) and not earlier.is_empty()
  @is_another_drains(region) and (has_buried or region != baseline.region)
}

// Whether a region that no drain wrote last was changed by hand while this one's steps stood there.
fn Record.is_overruled(self, name: Str, region: Region) -> Bool {
  @baselines.get(name) is some(baseline) and baseline.is_standing() and region != baseline.region
}

fn Record.is_another_drains(self, region: Region) -> Bool {
  labels.last_drain(region) is some(id) and id != @id
}

// Goes back to a buried baseline in each region where what was written from it is on top again,
// unless it got there by a rollback of this drain's later steps.
pub fn Record.unearthed(self, table: Table) -> Record {
  claim is_same_drain(result, self)
  claim every name: Text {
    has_same_entry(result, self, name)
      or (table.regions.get(name) is some(region)
        and result.owns(name, region)
        and is_unearthed(result, self, name))
  }

  var record = copy self
  for name, earlier in @buried {
    region = table.regions.get(name) else continue
    at = earlier.find_last_where(baseline => @wrote(name, baseline, region)) else continue
    latest = @baselines.get(name) else continue
    if latest.is_standing() or earlier[at + 1..].any(later => later.is_standing()) { continue }

    record.baselines[name] = earlier[at]
    record.buried[name] = copy earlier[..at]
  }

  record
}

// Prepares to change a region. If someone else wrote it last, their weights become the baseline.
pub fn Record.adopt(edit self, name: Str, table: Table) {
  require table.regions.has(name)
  claim has_baseline_for(self, old self, name, table)
  claim if (old self).owns(name, table.regions[name]) { identical(self, old self) }
  claim is_same_drain(self, old self)
  claim every other: Text { other == name or has_same_entry(self, old self, other) }

  region = table.regions[name]
  if @owns(name, region) { return }

  if @is_covered(name, region) {
    @buried.get_or_insert(name, []).push(@baselines[name])
  } else if @is_overruled(name, region) {
    // These weights may have a buried baseline's label, and restoring still has to stop at them.
    _ = @buried.swap_remove(name)
  }

  original = copy (@baselines.get(name)?.original else region)
  @baselines[name] = Baseline { version: table.version, region, original, label_names_region: true }
}

// Labels new weights for a region that has been adopted.
pub fn Record.sign(self, name: Str, table: Table, edit region: Region) {
  require @baselines.has(name)
  claim is_next_write(self, name, table, region) and identical(region.weights, old region.weights)

  region.label = labels.text(@label_start(name, @baselines[name]), @next_step(name, table), region)
}

fn Record.next_step(self, name: Str, table: Table) -> Int {
  (baseline, was) = (@baselines[name], table.regions[name])
  max(step_in(was.label, @label_start(name, baseline)), baseline.confirmed_step) + 1
}

// Notes that a step has been made from this table.
pub fn Record.confirm(edit self, table: Table, changes: Changes) {
  // **A rollback is noticed.** What the step replaced is no longer the drain's own.
  claim every name, _ in changes {
    table.regions.get(name) is some(was) and not @owns(name, was)
  }

  // What it wrote still is.
  claim every name, now in changes {
    if is_next_write(old self, name, table, now) { @owns(name, now) }
  }

  // The drain's steps stand in each region, unless this one brought it all the way back.
  claim every name, now in changes {
    @baselines.get(name) is some(baseline) and baseline.is_standing() == (now != baseline.region)
  }

  // Only what it knows of the steps changes, and only in those regions.
  claim is_same_drain(self, old self) and identical(@buried, old @buried)
  claim every name: Text {
    identical(@baselines.get(name), (old @baselines).get(name))
      or (changes.has(name)
        and @baselines.get(name) is some(now)
        and (old @baselines).get(name) is some(had)
        and identical(now, Baseline {
          ..had,
          confirmed_step: now.confirmed_step,
          steps: now.steps,
        }))
  }

  for name, changed in changes {
    invariant every each, _ in _rest { identical(@baselines.get(each), (old @baselines).get(each)) }
    invariant every each, now in changes {
      if is_next_write(old self, each, table, now) { @owns(each, now) }
    }

    step = @next_step(name, table)
    edit baseline = @baselines[name]
    baseline.confirmed_step = step
    baseline.steps = if changed == baseline.region { :undone } else { :standing }
  }
}

// The record as it has to be while a restoring step is in doubt, if that's any different.
pub fn Record.in_doubt_of(self, table: Table, changes: Changes) -> Record? {
  claim if result is some(record) { has_same_baselines(record, self) }

  ending = @buried.keys()
    .filter(name => @baselines.get(name) is some(latest) and changes.get(name) == latest.region)
  if ending.is_empty() { return none }

  var record = copy self
  for name in ending { record.baselines[name].steps = :undoing(table.version) }
  record
}

// Notes what a table shows of the steps above buried baselines, and says whether any of it is news.
// It goes by the table's version, so that needn't be the latest.
pub fn Record.learn_from(edit self, table: Table) -> Bool {
  claim has_same_baselines(self, old self)

  // Steps only stop standing if the table shows just what they were taken from.
  claim every name, was in old @baselines {
    if was.is_standing() {
      @baselines[name].is_standing() or table.regions.get(name) == was.region
    }
  }

  var has_news = false
  for name in @buried.keys() {
    region = table.regions.get(name) else continue
    latest = @baselines.get(name) else continue
    steps = @steps_shown(name, latest, region, table.version)
    has_news = has_news or steps != latest.steps
    @baselines[name].steps = steps
  }

  has_news
}

fn Record.steps_shown(self, name: Str, baseline: Baseline, region: Region, version: Int) -> Steps {
  if version > baseline.version and region == baseline.region { return :undone }

  // Had that step been made, the very next version would show it, and no later one what it undid.
  is_unmade = baseline.steps is :undoing(sent)
    and version > sent
    and (version - 1 == sent or @owns(name, region))
  if is_unmade { :standing } else { baseline.steps }
}

// The record holds the weights to go back to. If the drain wrote the region last, those are the
// ones that it `had` already. Otherwise they're the ones in the table, and if another drain wrote
// those, the ones that it had are kept beneath them. Nothing is kept beneath weights that a person
// put in place of its confirmed steps.
pub spec fn has_baseline_for(record: Record, had: Record, name: Str, table: Table) -> Bool {
  current = table.regions.get(name) else return false
  baseline = record.baselines.get(name) else return false
  if had.owns(name, current) {
    has_same_entry(record, had, name)
  } else {
    identical(baseline.region, current)
      and baseline.version == table.version
      and baseline.label_names_region
      and identical(
        buried_of(record, name),
        if had.is_covered(name, current) {
          stack_of(had, name)
        } else if had.is_overruled(name, current) {
          []
        } else {
          buried_of(had, name)
        },
      )
  }
}

// The record knows `now` for its own, and for a later step than the one in the table.
pub spec fn is_next_write(record: Record, name: Str, table: Table, now: Region) -> Bool {
  was = table.regions.get(name) else return false
  baseline = record.baselines.get(name) else return false
  start = record.label_start(name, baseline)
  record.owns(name, now)
    and step_in(now.label, start) > max(step_in(was.label, start), baseline.confirmed_step)
}

spec fn is_same_drain(record: Record, had: Record) -> Bool {
  record.id == had.id
    and record.routing_server == had.routing_server
    and record.query_digest == had.query_digest
}

spec fn buried_of(record: Record, name: Str) -> [Baseline] { record.buried.get(name) else [] }

// All of a region's baselines, oldest first.
spec fn stack_of(record: Record, name: Str) -> [Baseline] {
  latest = record.baselines.get(name) else return buried_of(record, name)
  buried_of(record, name) + [latest]
}

spec fn has_same_entry(record: Record, had: Record, name: Str) -> Bool {
  identical(record.baselines.get(name), had.baselines.get(name))
    and identical(record.buried.get(name), had.buried.get(name))
}

// The two only differ in what they say has become of each region's latest steps.
pub spec fn has_same_baselines(record: Record, had: Record) -> Bool {
  is_same_drain(record, had) and identical(record.buried, had.buried) and every name: Text {
    match (record.baselines.get(name), had.baselines.get(name)) {
      (some(now), some(was)) => identical(now, Baseline { ..was, steps: now.steps })
      (none, none) => true
      else => false
    }
  }
}

// The region's baseline is one that was buried, and all those beneath that one are still there.
// **No confirmed step was still standing above it.**
spec fn is_unearthed(record: Record, had: Record, name: Str) -> Bool {
  depth = buried_of(record, name).size
  depth < buried_of(had, name).size
    and identical(buried_of(record, name), buried_of(had, name)[..depth])
    and identical(record.baselines.get(name), some(buried_of(had, name)[depth]))
    and every later in stack_of(had, name)[depth + 1..] { later.steps is not :standing }
}

// The record can undo these changes, since it has their baselines and will know them for its own.
// In every other region, it can still undo whatever it could before.
pub spec fn can_undo(record: Record, had: Record, table: Table, changes: Changes) -> Bool {
  is_same_drain(record, had)
    and (every name, changed in changes {
      has_baseline_for(record, had, name, table) and is_next_write(record, name, table, changed)
    })
    and every name: Text { changes.has(name) or has_same_entry(record, had, name) }
}

// ## What `owns` means

// **An edit is noticed.** A region that keeps the drain's label isn't owned once any site's
// weight has been changed, added or removed.
pub proof fn changed_weights_are_not_owned(
  record: Record,
  name: Text,
  written: Region,
  edited: Region,
  site: Text,
) {
  require edited.label == written.label and edited.weights.get(site) != written.weights.get(site)
  claim not (record.owns(name, written) and record.owns(name, edited))

  if record.owns(name, written) and record.owns(name, edited) {
    weights.text_tells_weights(written, edited, site)
  }
}

// Nor is one whose label has been cleared, or replaced by any that doesn't name this drain.
pub proof fn other_labels_are_not_owned(record: Record, name: Text, region: Region) {
  claim if record.owns(name, region) { region.label.starts_with("sitedrain {record.id} ") }
}

// Nor is one that has been given another region's label, whatever its weights.
pub proof fn copied_labels_are_not_owned(
  record: Record,
  name: Text,
  written: Region,
  other: Text,
  edited: Region,
) {
  require edited.label == written.label and other != name
  require record.baselines.get(name) is some(baseline) and baseline.label_names_region
  claim not (record.owns(name, written) and record.owns(other, edited))

  if record.owns(name, written) and record.owns(other, edited) {
    // Both labels go on with "in " and an encoded name, which has no space in it.
    start = "sitedrain {record.id} "
    rest = written.label.bytes[start.size..]
    prove rest[0] == 'i'
    first_word(rest[3..], name.bytes.url_coded(), other.bytes.url_coded())
  }
}

proof fn first_word(text: [u8], a: [u8], b: [u8]) {
  require not a.has(' ') and text.starts_with(a + " ")
  require not b.has(' ') and text.starts_with(b + " ")
  claim a == b
}
