// The command that says what a drain would do, and changes nothing.
import ./forecast { Forecast }
import ./job { Job }
import ./safety
import ./servers { Setback }
import ./weights { Table }

// The preview has been printed, and says why.
pub data WouldStall {}

pub fn run(edit job: Job) {
  claim before Forecast.new(seen, _, _) { safety.is_well_measured(seen, old job.pace.max_age) }

  var drain_id = recorded_id(edit job)
  var table = job.read_table()
  check_closure(edit job, table, edit drain_id)
  job.refuse_if_hopeless(table)

  loop {
    earlier = replace(edit table, job.read_table())
    check_closure(edit job, table, edit drain_id)
    var seen = job.measure(table) else continue

    // A running drain may take its next step as soon as there's a new measurement.
    if seen.measurement_hold(job.pace.max_age) is some(hold) {
      seen = seen.backdated_to(earlier, job.pace.max_age) else {
        job.wait("{hold}")
        continue
      }
    }

    forecast = Forecast(seen, job.site, job.pace)
    print_details(forecast)
    return give_verdict(forecast)
  }
}

pub fn print_details(forecast: Forecast) {
  for line in forecast.details() { Console.line(line) }
}

// Prints the verdict, and fails if the drain would stall.
pub fn give_verdict(forecast: Forecast) {
  Console.line(forecast.verdict())
  if not forecast.would_finish() { fail WouldStall {} }
}

// A preview holds no lock, so a drain may have begun since it read the record. A drain saves its
// record before it closes the site, so reading that again settles whose closure it is.
fn check_closure(edit job: Job, table: Table, edit drain_id: Text?) {
  if table.is_closed_by_another(job.site, drain_id) { drain_id = recorded_id(edit job) }
  job.refuse_if_closed_by_another(table, drain_id)
}

fn recorded_id(edit job: Job) -> Text? { job.load_record()?.id }
