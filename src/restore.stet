// The command that brings a drained site's viewers back, or some of them as a trial.
import error
import ./job { Job, Sent }
import ./plan { Plan }
import ./record { Record, has_same_baselines }
import ./record_file { RecordFile }
import ./report { Outcome }
import ./safety { Snapshot }
import ./target { Percent, Target }
import ./weights { Table, weight }

pub fn run(edit job: Job, percent: Percent) -> Outcome {
  // The first turn starts from the record on disk, and each later one from what the last one left.
  claim before take_turn(_, _, record, _) { is_handed_on(record) }

  // Each step is planned from the latest reading, whose version its write names.
  claim before take_turn(_, seen, _, _) {
    last Job.look returned latest and identical(latest, seen)
  }

  // Every turn goes by this job's site, and by this percentage.
  claim before take_turn(_, _, _, target) {
    target.site == old job.site and target.percent == percent
  }

  var record = job.load_record()
    else fail error.other("there's nothing to restore, as {job.file.path} doesn't exist")

  table = job.read_table()
  job.refuse_if_closed_by_another(table, record.id)
  job.record_reading(table, edit record)
  job.set_closed(record, false)
  Console.line("Reopened {job.site}.")

  var target = Target(job.site, percent)
  loop {
    invariant is_handed_on(record)

    seen = job.look()
    if seen.table.is_closed(job.site) {
      fail error.other("someone has closed {job.site} again, so restoring it has stopped")
    }

    job.record_reading(seen.table, edit record)
    if take_turn(edit job, seen, edit record, edit target) is some(outcome) { return outcome }
  }
}

// Finishes, waits or takes a step. After the last step it finishes with no pause or new reading.
fn take_turn(edit job: Job, seen: Snapshot, edit record: Record, edit target: Target) -> Outcome? {
  // Each part goes by the latest table, the record as it's been unearthed there, and this target.
  claim before Record.unearthed(given, table) {
    is_latest_table(table, seen) and is_latest_record(given, old record)
  }

  claim before take_step(_, given, current, goal) {
    identical(given, seen)
      and is_unearthed_in(seen.table, current)
      and is_same_target(goal, old target)
  }

  claim before finish(_, table, current, goal) {
    is_latest_table(table, seen)
      and is_unearthed_in(table, current)
      and is_same_target(goal, old target)
  }

  claim if succeeds {
    last Record.unearthed returned left and has_same_baselines(record, left)
  }

  claim if succeeds { has_finished_or_paused(result) }

  record = record.unearthed(seen.table)
  if is_done(seen.table, record, target) { return finish(job, seen.table, record, target) }
  if seen.hold(job.pace) is some(hold) {
    job.wait("{hold}")
    return none
  }

  (step, sent) = take_step(edit job, seen, edit record, edit target)
  if sent is :confirmed {
    table = seen.table.changed_by(step.changes)
    record = record.unearthed(table)
    if is_done(table, record, target) { return finish(job, table, record, target) }
  }

  job.pause_after(sent)
  none
}

fn take_step(
  edit job: Job,
  seen: Snapshot,
  edit record: Record,
  edit target: Target,
) -> (Plan, Sent) {
  // **Hands off.** Every region that a step changes was last written by the recorded drain.
  claim before Job.send_step(_, given, step) {
    identical(given, seen) and every name, _ in step.changes {
      seen.table.regions.get(name) is some(region) and (old record).owns(name, region)
    }
  }

  // **A little at a time, and only back toward the recorded weights.**
  claim before Job.send_step(_, _, step) {
    plan.is_restoring_step(seen.table, step.changes, old record, old job.pace.points)
  }

  // **A trial never goes too far,** and leaves a full restoring all that it needs.
  claim before Job.send_step(_, _, step) {
    old target.percent == 100
      or plan.is_trial_step(
        seen.table,
        step.changes,
        old record,
        old target.site,
        old target.percent,
      )
  }

  // A step is recorded just when it's confirmed, and nothing else changes the baselines.
  claim if succeeds {
    (Job.record_step called) == (last Job.send_step returned :confirmed)
  }

  claim before Job.record_step(_, table, changes, given) {
    identical(table, seen.table)
      and last Job.send_step(_, _, step) returned :confirmed
      and identical(changes, step.changes)
      and identical(given, old record)
  }

  step = plan.restore_step(seen, job.pace, record, edit target)
  sent = send(edit job, seen, step, edit record)
  if sent is :confirmed { job.record_step(seen.table, step.changes, edit record) }
  (step, sent)
}

// If a region's last step went unrecorded, restoring the drain beneath it would look like a
// rollback. So the record says beforehand that the step may have been made.
fn send(edit job: Job, seen: Snapshot, step: Plan, edit record: Record) -> Sent {
  claim before RecordFile.save(file, saved) {
    file.path == old job.file.path and has_same_baselines(saved, old record)
  }

  claim before Job.send_step(_, _, _) {
    (old record).in_doubt_of(seen.table, step.changes) is not some(needed)
      or (last RecordFile.save(_, saved) returned _ and identical(saved, needed))
  }

  in_doubt = record.in_doubt_of(seen.table, step.changes) else return job.send_step(seen, step)
  job.file.save(in_doubt)
  sent = job.send_step(seen, step)
  if sent.is_unmade() { job.file.save(record) }
  if sent is :unconfirmed(_) { record = in_doubt }
  sent
}

fn is_done(table: Table, record: Record, target: Target) -> Bool {
  table.regions.all((name, region) => {
    not record.owns(name, region) or target.stops_at(region, record.baselines[name].region)
  })
}

fn finish(job: Job, table: Table, record: Record, target: Target) -> Outcome {
  // A run doesn't stop early. Only a trial leaves a region that's still the drain's, and one more
  // point would be too many there.
  proved require every name, region in table.regions {
    if record.owns(name, region) {
      target.percent < 100
        and (weight(region, target.site) + 1) * 100
          > weight(record.baselines[name].region, target.site) * target.percent
    }
  }

  // The record is kept after a trial, and for as long as the routing table has a region that it
  // could restore, now or after another drain has been restored.
  claim before RecordFile.retire(_) {
    target.percent == 100 and every name, region in table.regions {
      not record.owns(name, region) and not record.has_work_beneath(name, region)
    }
  }

  claim never uses Http

  outcome = report.print(table, record, target)
  is_record_needed =
    target.is_trial() or table.regions.any((name, region) => record.has_work_beneath(name, region))
  if not is_record_needed { job.file.retire() }
  outcome
}

// ## The terms that claims use

spec fn is_handed_on(record: Record) -> Bool {
  (last take_turn(_, _, left, _) returned _ and has_same_baselines(record, left))
    or (take_turn never called
      and last RecordFile.load returned some(loaded)
      and has_same_baselines(record, loaded))
}

// It's the table as it was read, or as the turn's own confirmed step left that.
spec fn is_latest_table(table: Table, seen: Snapshot) -> Bool {
  (Job.send_step never called and identical(table, seen.table))
    or (last Job.send_step(_, _, step) returned :confirmed
      and identical(table, seen.table.changed_by(step.changes)))
}

// It's the record that the turn began with, or that one with the turn's confirmed step in it.
spec fn is_latest_record(record: Record, had: Record) -> Bool {
  (Job.record_step never called and identical(record, had))
    or (last Job.record_step(_, _, _, left) returned _ and identical(record, left))
}

spec fn is_unearthed_in(table: Table, record: Record) -> Bool {
  last Record.unearthed(_, given) returned found
    and identical(given, table)
    and identical(found, record)
}

// A turn has an outcome just if it finished. Otherwise, any step was followed by its pause.
spec fn has_finished_or_paused(outcome: Outcome?) -> Bool {
  (last finish returned given and outcome == given)
    or (outcome is none
      and finish never called
      and after Job.send_step returned sent { Job.pause_after(_, sent) returned _ })
}

spec fn is_same_target(target: Target, had: Target) -> Bool {
  target.site == had.site and target.percent == had.percent
}
