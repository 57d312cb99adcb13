// What the commands share: looking, waiting, and the only two writes.
import error
import system
import tasks
import ./plan { Plan }
import ./record { Record, has_same_baselines }
import ./record_file { RecordFile }
import ./safety { Hold, Pace, Period, Snapshot }
import ./servers { Servers, Setback }
import ./weights { Changes, Closure, Table }

// One run of a command on one site.
pub type Job {
  pub readonly site: Text,
  pub readonly servers: Servers,
  pub readonly file: RecordFile,
  pub readonly pace: Pace,
  patience: Period,
  progress_at: MonotonicTime,
  last_reason: Text = "",
  // The last step that was sent and not confirmed. It counts as progress once a reading shows it.
  unconfirmed_step: Changes = Map(),
}

const poll_interval = 5s

pub fn Job.new(
  site: Str,
  take servers: Servers,
  records: Path,
  pace: Pace,
  patience: Period,
  is_read_only: Bool = false,
) -> Job {
  // Its record is the one for its own site.
  claim if succeeds {
    any RecordFile.at(folder, name) returned opened {
      folder == records and name == result.site and result.file.path == opened.path
    }
  }

  file = if is_read_only { RecordFile.at(records, site) } else { RecordFile.open(records, site) }
  Job { site, servers, file, pace, patience, progress_at: Clock.monotonic() }
}

// Another query in the routing URL may choose another table, or may only have a new key. So a
// record that was made under one is refused unless the table shows its drain.
pub fn Job.load_record(edit self) -> Record? {
  claim if succeeds {
    last RecordFile.load returned found and identical(result, found)
  }

  claim if succeeds and result is some(record) and record.query_digest is some(digest) {
    digest == @servers.query_digest(record.id)
      or (last Servers.read_table returned table and record.shows_in(table))
  }

  record = try @file.load(@servers.routing_address)
  digest = record.query_digest else return record
  if digest != @servers.query_digest(record.id) and not record.shows_in(@read_table()) {
    fail error.other(
      "{@file.path} is from another query in ROUTING_URL, and this table doesn't show its drain"
    )
  }

  record
}

// Waits out any trouble that may pass, unless this is the run's first reading.
pub fn Job.read_table(edit self) -> Table {
  claim if succeeds {
    last Servers.read_table returned table and identical(result, table)
  }

  loop {
    return @servers.read_table() catch Setback(setback) {
      if not @servers.has_read_table() { fail setback }
      @wait(setback.reason)
      continue
    }
  }
}

// Adds a measurement to a table that has just been read. After any trouble that may pass, it waits
// and returns none, since the table then has to be read again.
pub fn Job.measure(edit self, take table: Table) -> Snapshot? {
  @servers.measure(table) catch Setback(setback) {
    @wait(setback.reason)
    return none
  }
}

// Reads both servers, until they've answered one straight after the other.
pub fn Job.look(edit self) -> Snapshot {
  // Both readings are new, and their age is judged by the clock once they've both arrived.
  claim if succeeds {
    (last Servers.read_table returned table and identical(result.table, table))
      and (last Servers.read_traffic returned traffic and identical(result.traffic, traffic))
      and after Servers.read_traffic returned _ { Clock.now returned result.taken_at }
  }

  loop {
    table = @read_table()
    seen = @measure(table) else continue
    if seen.table.shows_any(@unconfirmed_step) { @note_progress() }
    return seen
  }
}

// Saves whatever a reading has to tell the record.
pub fn Job.record_reading(self, table: Table, edit record: Record) {
  claim has_same_baselines(record, old record)
  claim before RecordFile.save(file, saved) {
    file.path == @file.path and has_same_baselines(saved, old record)
  }

  if record.learn_from(table) { @file.save(record) }
}

// Closes or reopens the site. This writes even if there's nothing to change, since a new version
// also stops any write that an earlier run left in flight.
pub fn Job.set_closed(edit self, record: Record, is_closed: Bool) {
  // The write names the version that was just read, and leaves every other closed site closed.
  claim before Servers.write_closures(_, table, closed) {
    last Servers.read_table returned latest
      and identical(latest, table)
      and every closure in table.closed { closure.site == old @site or closed.has(closure) }
  }

  loop {
    table = @read_table()
    @refuse_if_closed_by_another(table, record.id)
    var closed = table.closed.filter(closure => closure.site != @site)
    if is_closed { closed.push(Closure { site: @site, by: record.id }) }
    @servers.write_closures(table, closed) catch Setback(setback) {
      @wait(setback.reason)
      continue
    }

    return @note_progress()
  }
}

pub fn Job.refuse_if_closed_by_another(self, table: Table, drain_id: Str?) {
  if table.is_closed_by_another(@site, drain_id) {
    fail error.other("{@site} was closed by someone else, and {@file.path} isn't their record")
  }
}

pub fn Job.refuse_if_hopeless(self, table: Table) {
  if not table.regions.any((_, region) => region.weights.has(@site)) {
    fail error.other("no region lists a site called {@site}")
  }

  for name, region in table.regions {
    if region.share(@site) > 0 and table.open_neighbors(region, @site).is_empty() {
      fail error.other("can't drain {@site}: {plan.Obstacle.no_destination(name)}")
    }
  }
}

// What's known of a step. The run goes on after any of these, and plans afresh from a new reading.
pub type Sent =
  | unsent(reason: LogLine)
  | overtaken(reason: LogLine)    // Someone else's write came first, so it wasn't made.
  | unconfirmed(reason: LogLine)  // It may have been made, or may yet be.
  | confirmed

pub fn Sent.is_unmade(self) -> Bool { self is :unsent(_) | :overtaken(_) }

// Sends a plan's changes. The caller brings the record up to date, and then calls `pause_after`.
pub fn Job.send_step(edit self, seen: Snapshot, plan: Plan) -> Sent {
  claim before Servers.write_weights(_, table, changes) {
    identical(table, seen.table)
      and identical(changes, plan.changes)
      and not changes.is_empty()
      and safety.is_safe_step(seen, changes, old @pace)
  }

  claim if succeeds { (result is :confirmed) == (Servers.write_weights returned _) }

  // A step is unmade just when nothing was sent, or the routing server called it a conflict and
  // then showed none of it in a later table.
  claim if succeeds {
    result.is_unmade()
      == (Servers.write_weights never called
        or (Servers.write_weights failed Setback { is_conflict: true, .. }
          and last Servers.read_table returned table
          and table.version > seen.table.version
          and every name, region in plan.changes { table.regions.get(name) != region }))
  }

  if plan.changes.is_empty() {
    obstacle = plan.obstacles.first() else panic("a plan with work left moves or says why not")
    return :unsent("{obstacle}")
  }

  if not seen.allows(plan.changes, @pace) { panic("the planner proposed an unsafe step") }

  // Saving the record may have taken a long time.
  if Clock.now() - seen.traffic.measured_at > @pace.max_age { return :unsent("{Hold.stale}") }

  // Even a write that wasn't confirmed may have moved viewers.
  @servers.write_weights(seen.table, plan.changes) catch Setback(setback) {
    // The conflict may be with the write itself, if a gateway sent it twice.
    if setback.is_conflict and not @may_have_made(seen.table, plan.changes) {
      return :overtaken(setback.reason)
    }

    @unconfirmed_step = plan.changes
    return :unconfirmed(setback.reason)
  }

  Console.line(describe_step(@site, seen.table, plan.changes))
  :confirmed
}

// Saves that a step from this table has been confirmed.
pub fn Job.record_step(self, table: Table, changes: Changes, edit record: Record) {
  claim before Record.confirm(had, given, made) {
    identical(had, old record) and identical(given, table) and identical(made, changes)
  }

  claim before RecordFile.save(file, saved) {
    file.path == @file.path
      and last Record.confirm(confirmed, _, _) returned _
      and identical(saved, confirmed)
  }

  claim if succeeds {
    last RecordFile.save(_, saved) returned _ and identical(record, saved)
  }

  record.confirm(table, changes)
  @file.save(record)
}

// This is when an engineer is likeliest to stop the run and roll a step back, so the record has to
// be saved by now.
pub fn Job.pause_after(edit self, sent: Sent) {
  // An unconfirmed step uses up an interval's share of each ramp too.
  claim if succeeds and not sent.is_unmade() {
    any sleep(length) returned _ { length == old @pace.interval }
  }

  match sent {
    :unsent(reason) => @wait(reason)
    :overtaken(reason) | :unconfirmed(reason) => @wait(reason, @pace.interval)
    :confirmed => {
      sleep(@pace.interval)
      @note_progress()
    }
  }
}

// After a conflict, a step is only shown unmade by a later table than the one it was planned from.
fn Job.may_have_made(edit self, planned_from: Table, changes: Changes) -> Bool {
  table = @servers.read_table() catch Setback(_) { return true }
  table.version <= planned_from.version or table.shows_any(changes)
}

fn describe_step(site: Str, table: Table, changes: Changes) -> LogLine {
  var was = 0, now = 0
  for name, region in table.regions {
    was += region.share(site)
    now += (changes.get(name) else region).share(site)
  }

  regions = system.unquoted_line(changes.size.with_noun("region", "regions"))
  "Shifted {regions}: the weights of {site} went from {was} to {now} points in all."
}

pub fn Job.note_progress(edit self) {
  @progress_at = Clock.monotonic()
  @last_reason = ""
  @unconfirmed_step = Map()
}

// Pauses before the next try, or gives up if nothing has moved for too long.
pub fn Job.wait(edit self, reason: LogLine, pause: Duration = poll_interval) {
  if Clock.monotonic() - @progress_at >= @patience {
    fail error.other("gave up after {@patience} without progress: {reason}")
  }

  if reason.unquoted() != @last_reason {
    Console.line("Waiting: {reason}.")
    @last_reason = reason.unquoted()
  }

  sleep(min(pause, @pace.interval))
}

fn sleep(length: Duration) {
  if tasks.sleep(length) is not :woke { fail error.other("the run was interrupted") }
}
