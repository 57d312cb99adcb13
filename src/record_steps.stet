// What a record knows of the steps from each baseline, which is how it notices a rollback.
part of record

// Whether any confirmed steps from a baseline are known to stand. Steps that were undone and steps
// that an earlier release didn't keep track of are one case, since restoring goes on after both.
pub type Steps =
  | none_known
  | standing
  | undoing(version: Int)  // The step that undoes them may have been made, from this version.

pub Steps is Json { none_known as "undone" }

fn Baseline.is_standing(self) -> Bool { @steps is :standing }

// Labels new weights for a region that has been adopted.
pub fn Record.sign(self, name: Str, table: Table, edit region: Region) {
  require @baselines.has(name)
  claim is_next_write(self, name, table, region) and identical(region.weights, old region.weights)

  region.label = labels.text(@label_start(name, @baselines[name]), @next_step(name, table), region)
}

fn Record.next_step(self, name: Str, table: Table) -> Int {
  (baseline, was) = (@baselines[name], table.regions[name])
  max(step_in(was.label, @label_start(name, baseline)), baseline.confirmed_step) + 1
}

// Notes that a step has been made from this table.
pub fn Record.confirm(edit self, table: Table, changes: Changes) {
  // **A rollback is noticed.** What the step replaced is no longer the drain's own.
  claim every name, _ in changes {
    table.regions.get(name) is some(was) and not @owns(name, was)
  }

  // What it wrote still is.
  claim every name, now in changes {
    if is_next_write(old self, name, table, now) { @owns(name, now) }
  }

  // The drain's steps stand in each region, unless this one brought it all the way back.
  claim every name, now in changes {
    @baselines.get(name) is some(baseline) and baseline.is_standing() == (now != baseline.region)
  }

  // Only what it knows of the steps changes, and only in those regions.
  claim is_same_drain(self, old self) and identical(@buried, old @buried)
  claim every name: Text {
    identical(@baselines.get(name), (old @baselines).get(name))
      or (changes.has(name)
        and @baselines.get(name) is some(now)
        and (old @baselines).get(name) is some(had)
        and identical(now, Baseline {
          ..had,
          confirmed_step: now.confirmed_step,
          steps: now.steps,
        }))
  }

  for name, changed in changes {
    invariant every each, _ in _rest { identical(@baselines.get(each), (old @baselines).get(each)) }
    invariant every each, now in changes {
      if is_next_write(old self, each, table, now) { @owns(each, now) }
    }

    step = @next_step(name, table)
    edit baseline = @baselines[name]
    baseline.confirmed_step = step
    baseline.steps = if changed == baseline.region { :none_known } else { :standing }
  }
}

// The record as it has to be while a restoring step is in doubt, if that's any different.
pub fn Record.in_doubt_of(self, table: Table, changes: Changes) -> Record? {
  claim if result is some(record) { has_same_baselines(record, self) }

  ending = @buried.keys()
    .filter(name => @baselines.get(name) is some(latest) and changes.get(name) == latest.region)
  if ending.is_empty() { return none }

  var record = copy self
  for name in ending { record.baselines[name].steps = :undoing(table.version) }
  record
}

// Notes what a table shows of the steps above buried baselines, and says whether any of it is news.
// It goes by the table's version, so that needn't be the latest.
pub fn Record.learn_from(edit self, table: Table) -> Bool {
  claim has_same_baselines(self, old self)

  // Steps only stop standing if the table shows just what they were taken from.
  claim every name, was in old @baselines {
    if was.is_standing() {
      @baselines[name].is_standing() or table.regions.get(name) == was.region
    }
  }

  var has_news = false
  for name in @buried.keys() {
    region = table.regions.get(name) else continue
    latest = @baselines.get(name) else continue
    steps = @steps_shown(name, latest, region, table.version)
    has_news = has_news or steps != latest.steps
    @baselines[name].steps = steps
  }

  has_news
}

fn Record.steps_shown(self, name: Str, baseline: Baseline, region: Region, version: Int) -> Steps {
  if version > baseline.version and region == baseline.region { return :none_known }

  // Had that step been made, the very next version would show it, and no later one what it undid.
  is_unmade = baseline.steps is :undoing(sent)
    and version > sent
    and (version - 1 == sent or @owns(name, region))
  if is_unmade { :standing } else { baseline.steps }
}

// ## The terms that claims use

// The record knows `now` for its own, and for a later step than the one in the table.
pub spec fn is_next_write(record: Record, name: Str, table: Table, now: Region) -> Bool {
  was = table.regions.get(name) else return false
  baseline = record.baselines.get(name) else return false
  start = record.label_start(name, baseline)
  record.owns(name, now)
    and step_in(now.label, start) > max(step_in(was.label, start), baseline.confirmed_step)
}

// The two only differ in what they say has become of each region's latest steps.
pub spec fn has_same_baselines(record: Record, had: Record) -> Bool {
  is_same_drain(record, had) and identical(record.buried, had.buried) and every name: Text {
    match (record.baselines.get(name), had.baselines.get(name)) {
      (some(now), some(was)) => identical(now, Baseline { ..was, steps: now.steps })
      (none, none) => true
      else => false
    }
  }
}
