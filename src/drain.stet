// The command that empties a site.
import error
import uuid
import ./job { Job }
import ./plan
import ./preview
import ./record { Record, can_undo, has_same_baselines }
import ./record_file { RecordFile }
import ./safety { Pace, Snapshot }
import ./servers { Servers }
import ./traffic { Mbps }

// `residual` is how much lingering traffic still counts as empty.
pub fn run(edit job: Job, residual: Mbps, skips_preview: Bool) {
  // **Look first.** Nothing is saved or sent until the drain has been cleared to start.
  claim before RecordFile.save(_, _) { skips_preview or is_cleared(old job.site) }
  claim before Servers.write_closures(_, _, _) { skips_preview or is_cleared(old job.site) }
  claim before take_step(_, _, _) { skips_preview or is_cleared(old job.site) }

  // **No baseline is forgotten.** The first step starts from the record that was on disk, if there
  // was one, and each later step from what the one before it left.
  claim before take_step(_, _, record) { is_handed_on(record) }

  // Nothing is saved over it but that same record, or the one that goes with the latest plan,
  // before or after its step is confirmed.
  claim before RecordFile.save(_, record) {
    is_handed_on(record)
      or (last plan.drain_step(_, _, _, planned) returned _ and identical(record, planned))
      or (last Record.confirm(confirmed, _, _) returned _ and identical(record, confirmed))
  }

  // Each step is planned from the latest reading, whose version its write names.
  claim before take_step(_, seen, _) { last Job.look returned latest and identical(latest, seen) }

  // **Really empty.** The last reading shows this job's site empty, to within this residual.
  claim if succeeds {
    last Job.look returned seen and shows_empty(seen, old job.site, old job.pace, residual)
  }

  // It says so only then.
  claim before announce_empty(site) {
    site == old job.site
      and last Job.look returned seen
      and shows_empty(seen, site, old job.pace, residual)
  }

  var record = job.load_record() else new_record(job.servers)
  table = job.read_table()
  job.refuse_if_closed_by_another(table, record.id)
  job.refuse_if_hopeless(table)

  is_carried_on = table.is_closed(job.site)
  if not skips_preview and not is_carried_on { preview.take_first_look(edit job, record.id) }

  job.record_reading(table, edit record)
  job.file.save(record)
  job.set_closed(record, true)
  Console.line("Closed {job.site}. Its record is {job.file.path}.")

  var lowest_load: Int? = none  // since a region was last routed to the site
  loop {
    invariant is_handed_on(record)

    seen = job.look()
    job.refuse_if_closed_by_another(seen.table, record.id)
    if not seen.table.is_closed(job.site) {
      fail error.other("someone has reopened {job.site}, so its drain has stopped")
    }

    job.record_reading(seen.table, edit record)
    if is_empty(seen, job.site, job.pace, residual) { break }
    if seen.table.routes_to(job.site) { lowest_load = none }

    if seen.hold(job.pace) is some(hold) {
      job.wait("{hold}")
    } else if seen.table.routes_to(job.site) {
      take_step(edit job, seen, edit record)
    } else if seen.traffic.sites.get(job.site) is some(site) {
      load = site.total_load()
      if lowest_load is not some(lowest) or load < lowest {
        lowest_load = load
        job.note_progress()
      }

      job.wait("viewers linger at {job.site}, with {load} Mbps", job.pace.interval)
    } else {
      job.wait("the traffic server doesn't report {job.site}")
    }
  }

  announce_empty(job.site)
}

fn new_record(servers: Servers) -> Record {
  id = "{uuid.v4(Random.bytes(16))}"
  Record { id, routing_server: servers.routing_address, query_digest: servers.query_digest(id) }
}

fn announce_empty(site: Str) { Console.line("Site {site} is empty.") }

fn take_step(edit job: Job, seen: Snapshot, edit record: Record) {
  // **Record first.** No region is changed until a record that can undo the change has been saved.
  claim before Servers.write_weights(_, table, changes) {
    identical(table, seen.table)
      and last RecordFile.save(file, saved) returned _
      and file.path == old job.file.path
      and can_undo(saved, (old record).unearthed(table), table, changes)
  }

  // **A little at a time, and only off this site.**
  claim before Servers.write_weights(_, table, changes) {
    plan.is_drain_step(table, changes, old job.site, old job.pace.points)
  }

  // A step is recorded just when it's confirmed, in the record that was saved for it.
  claim if succeeds {
    (Job.record_step called) == (last Job.send_step returned :confirmed)
  }

  claim before Job.record_step(_, table, changes, given) {
    identical(table, seen.table)
      and last Job.send_step(_, _, step) returned :confirmed
      and identical(changes, step.changes)
      and last RecordFile.save(_, saved) returned _
      and identical(given, saved)
  }

  // The next step starts from that record, unless this one is known not to have happened.
  claim if succeeds {
    (last Job.send_step returned :unsent(_) | :overtaken(_) and identical(record, old record))
      or (last Job.send_step returned :unconfirmed(_) | :confirmed
        and last RecordFile.save(_, saved) returned _
        and identical(record, saved))
  }

  // Every step is followed by its pause.
  claim if succeeds {
    after Job.send_step returned sent { Job.pause_after(_, sent) returned _ }
  }

  var updated = record.unearthed(seen.table)
  step = plan.drain_step(seen, job.site, job.pace, edit updated)
  if not step.changes.is_empty() { job.file.save(updated) }

  // A step that didn't happen mustn't settle what a region had before the drain.
  sent = job.send_step(seen, step)
  if not sent.is_unmade() { record = updated }
  if sent is :confirmed { job.record_step(seen.table, step.changes, edit record) }
  job.pause_after(sent)
}

// Its preview would finish, or the site was closed already when the run began.
spec fn is_cleared(site: Str) -> Bool {
  preview.take_first_look returned _
    or (last Job.refuse_if_hopeless(_, table) returned _ and table.is_closed(site))
}

spec fn is_handed_on(record: Record) -> Bool {
  (last take_step(_, _, left) returned _ and has_same_baselines(record, left))
    or (take_step never called and is_as_loaded(record))
}

spec fn is_as_loaded(record: Record) -> Bool {
  last RecordFile.load returned found
    and (found is not some(loaded) or has_same_baselines(record, loaded))
}

fn is_empty(seen: Snapshot, site: Str, pace: Pace, residual: Mbps) -> Bool {
  claim result == shows_empty(seen, site, pace, residual)

  measured = seen.traffic.sites.get(site) else return false
  seen.hold(pace) is none and not seen.table.routes_to(site) and measured.total_load() <= residual
}

// A site that isn't reported, or only in an old measurement, doesn't count.
spec fn shows_empty(seen: Snapshot, site: Str, pace: Pace, residual: Mbps) -> Bool {
  safety.is_dependable(seen, pace)
    and (every _, region in seen.table.regions { (region.weights.get(site) else 0) == 0 })
    and seen.traffic.sites.get(site) is some(measured)
    and measured.load.values().sum() <= residual
}
