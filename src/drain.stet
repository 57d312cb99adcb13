// The command that empties a site.
import error
import uuid
import ./job { Job }
import ./plan
import ./record { Record }
import ./record_file { RecordFile }
import ./safety { Pace, Snapshot }
import ./traffic { Mbps }
import ./weights { Table }

// `residual` is how much lingering traffic still counts as empty.
pub fn run(edit job: Job, residual: Mbps) {
  // **Record first.** No region is changed until a record with its baseline has been saved.
  claim before Job.follow(_, _, step) {
    step.changes.is_empty()
      or (last RecordFile.save(_, saved) returned _
        and every name, _ in step.changes { saved.baselines.has(name) })
  }

  // Each step is planned from the latest reading, whose version its write names.
  claim before Job.follow(_, seen, _) { last Job.look returned latest and identical(latest, seen) }

  claim if succeeds { last is_empty returned true }

  address = job.servers.routing_address
  var record = job.file.load(address)
    else Record { id: "{uuid.v4(Random.bytes(16))}", routing_server: address }

  table = job.servers.read_table()
  job.refuse_if_closed_by_another(table, record)
  refuse_if_hopeless(table, job.site)

  job.file.save(record)
  job.set_closed(record, true)
  Console.line("Closed {job.site}. Its record is {job.file.path}.")

  var lowest_load: Int? = none
  loop {
    seen = job.look()
    job.refuse_if_closed_by_another(seen.table, record)
    if not seen.table.is_closed(job.site) {
      fail error.other("someone has reopened {job.site}, so its drain has stopped")
    }

    if is_empty(seen, job.site, job.pace, residual) { break }

    if seen.hold(job.pace) is some(hold) {
      job.wait("{hold}")
    } else if seen.table.routes_to(job.site) {
      var updated = copy record
      step = plan.drain_step(seen, job.site, job.pace, edit updated)
      if not step.changes.is_empty() { job.file.save(updated) }

      // A step that didn't happen mustn't settle what a region had before the drain.
      if job.follow(seen, step) { record = updated }
    } else if seen.traffic.sites.get(job.site) is some(site) {
      load = site.total_load()
      if lowest_load is not some(lowest) or load < lowest {
        lowest_load = load
        job.note_progress()
      }

      job.wait("viewers linger at {job.site}, with {load} Mbps", job.pace.interval)
    } else {
      job.wait("{safety.Hold.unmeasured(job.site)}")
    }
  }

  Console.line("Site {job.site} is empty.")
}

fn refuse_if_hopeless(table: Table, site: Str) {
  if not table.regions.any((_, region) => region.weights.has(site)) {
    fail error.other("no region lists a site called {site}")
  }

  for name, region in table.regions {
    if region.share(site) > 0 and plan.destinations(table, region, site).is_empty() {
      fail error.other("can't drain {site}: {plan.Obstacle.no_destination(name)}")
    }
  }
}

fn is_empty(seen: Snapshot, site: Str, pace: Pace, residual: Mbps) -> Bool {
  // **Really empty.** A site that isn't reported, or only in an old measurement, doesn't count.
  claim result
    == (safety.is_dependable(seen, pace)
      and (every _, region in seen.table.regions { (region.weights.get(site) else 0) == 0 })
      and seen.traffic.sites.get(site) is some(measured)
      and measured.load.values().sum() <= residual)

  measured = seen.traffic.sites.get(site) else return false
  seen.hold(pace) is none and not seen.table.routes_to(site) and measured.total_load() <= residual
}
