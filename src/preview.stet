// The command that says what a drain would do, and the first look that a drain takes itself.
//
// Both wait for a reading and forecast from it. They differ in four ways:
// - The first look waits for all that a step would. The command only needs weights that have been
//   measured, even if they're new or have just been replaced.
// - The command holds no lock, so it may have to read the record again.
// - The command notices someone's closure even while the traffic server is down. The first look
//   only does once both servers answer.
// - The first look only prints the details if the drain would stall.
import ./forecast { Forecast }
import ./job { Job }
import ./safety { Snapshot }
import ./weights { Table }

// The preview has been printed, and says why.
pub data WouldStall {}

pub fn run(edit job: Job) {
  claim before Forecast.new(seen, _, _) { safety.is_well_measured(seen, old job.pace.max_age) }

  seen = wait_until_measured(edit job)
  forecast = Forecast(seen, job.site, job.pace)
  print_details(forecast)
  give_verdict(forecast)
}

// Fails if the drain would stall.
pub fn take_first_look(edit job: Job, drain_id: Str) {
  claim if succeeds {
    last Forecast.new(seen, site, pace) returned forecast
      and last Job.look returned latest
      and identical(latest, seen)
      and site == old job.site
      and pace == old job.pace
      and safety.is_dependable(seen, pace)
      and forecast.would_finish()
  }

  seen = wait_until_ready_to_step(edit job, drain_id)
  forecast = Forecast(seen, job.site, job.pace)
  if not forecast.would_finish() { print_details(forecast) }
  give_verdict(forecast)
  job.note_progress()
}

fn wait_until_measured(edit job: Job) -> Snapshot {
  var drain_id = recorded_id(edit job)
  var table = job.read_table()
  check_closure(edit job, table, edit drain_id)
  job.refuse_if_hopeless(table)

  loop {
    earlier = replace(edit table, job.read_table())
    check_closure(edit job, table, edit drain_id)
    seen = job.measure(table) else continue
    hold = seen.measurement_hold(job.pace.max_age) else return seen

    // A running drain may take its next step as soon as there's a new measurement.
    if seen.backdated_to(earlier, job.pace.max_age) is some(backdated) { return backdated }
    job.wait("{hold}")
  }
}

fn wait_until_ready_to_step(edit job: Job, drain_id: Str) -> Snapshot {
  loop {
    seen = job.look()
    job.refuse_if_closed_by_another(seen.table, drain_id)
    hold = seen.hold(job.pace) else return seen
    job.wait("{hold}")
  }
}

// A drain may have begun since the command read the record. It saves its record before it closes
// the site, so reading that again settles whose closure it is.
fn check_closure(edit job: Job, table: Table, edit drain_id: Text?) {
  if table.is_closed_by_another(job.site, drain_id) { drain_id = recorded_id(edit job) }
  job.refuse_if_closed_by_another(table, drain_id)
}

fn recorded_id(edit job: Job) -> Text? { job.load_record()?.id }

fn print_details(forecast: Forecast) {
  for line in forecast.details() { Console.line(line) }
}

// Prints the verdict, and fails if the drain would stall.
fn give_verdict(forecast: Forecast) {
  Console.line(forecast.verdict())
  if not forecast.would_finish() { fail WouldStall {} }
}
