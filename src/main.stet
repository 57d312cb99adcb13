// sitedrain: empties a video delivery site for maintenance, and later brings its viewers back.
import cli
import client
import error
import io
import ./drain
import ./job { Job }
import ./preview { WouldStall }
import ./record_file { RecordFile }
import ./restore
import ./safety { Headroom, Pace, Period, Points, Snapshot }
import ./servers { Refusal, Servers, Setback }
import ./target { Percent }
import ./traffic { Mbps }

// Weights are only written by `Job.send_step`, whose claim says that each step is safe.
claim never uses Servers.write_weights except [Job.send_step]
claim never uses Job.send_step except [drain.take_step, restore.take_step]
claim never uses drain.announce_empty except [drain.run]
claim never uses drain.take_step except [drain.run]
claim never uses restore.take_step except [restore.take_turn]
claim never uses restore.take_turn except [restore.run]

// Only a drain, a step or news of one saves a record, and only restoring sets one aside.
claim never uses files except [RecordFile.open, RecordFile.load, RecordFile.save, RecordFile.retire]

claim never uses RecordFile.save except [
  drain.run,
  restore.send,
  Job.record_step,
  Job.record_reading,
]

claim never uses Job.record_step except [drain.take_step, restore.take_step]
claim never uses RecordFile.retire except [restore.finish]
claim never uses restore.finish except [restore.take_turn]

// A preview's RecordFile has no lock, so only a run that has taken one may change a record.
claim before RecordFile.save(_, _) { RecordFile.open returned _ }
claim before RecordFile.retire(_) { RecordFile.open returned _ }

// Nothing but a preview goes by weights that have been replaced.
claim never uses Snapshot.backdated_to except [preview.run]

// Nothing is saved or sent until any record on disk has been accepted for this routing table.
claim never uses RecordFile.load except [Job.load_record]
claim before RecordFile.save(_, _) { Job.load_record returned _ }
claim before RecordFile.retire(_) { Job.load_record returned _ }
claim before Servers.write_closures(_, _, _) { Job.load_record returned _ }
claim before Servers.write_weights(_, _, _) { Job.load_record returned _ }

claim never uses Http except [
  Servers.read_table,
  Servers.measure,
  Servers.write_weights,
  Servers.write_closures,
]

// Empties a video delivery site in measured steps, and later brings its viewers back. It needs
// TRAFFIC_URL, ROUTING_URL and ROUTING_TOKEN in the environment.
data Options {
  step: Points = 5,        // the most points of weight that a step moves in each region
  interval: Period = 30s,  // the least time between steps
  max_age: Period = 2m,    // how old a measurement may be
  patience: Period = 30m,  // give up after this long without progress
  records: cli.File?,      // the folder of records (default: drains)
  command: Command,
} where patience > interval, "--patience has to be longer than --interval"

type Command =
  | preview(site: Text, PreviewOptions)  // say what a drain would do, and change nothing
  | drain(site: Text, DrainOptions)  // shift a site's viewers elsewhere, and wait until it's empty
  | restore(site: Text, RestoreOptions)  // reopen a drained site, and bring its weights back

data DrainOptions {
  residual: Mbps = 0,      // call the site empty once it serves no more than this
  headroom: Headroom = 0,  // the percentage of each receiving site's capacity to leave free
  anyway: Bool,            // start without a preview, even if the drain would stall
}

data PreviewOptions {
  residual: Mbps = 0,      // as for a drain, though it makes no difference to the steps
  headroom: Headroom = 0,  // the percentage of each receiving site's capacity to leave free
}

data RestoreOptions {
  percent: Percent = 100,  // stop at this percentage of the site's old weights, as a trial
}

Options is cli.Cli { records as "--records FOLDER", command as "COMMAND" }
DrainOptions is cli.Cli { residual as "--residual MBPS" }
PreviewOptions is cli.Cli { residual as "--residual MBPS" }

fn run(options: Options, take servers: Servers) -> u8 {
  // Each command runs on the site, and at the pace, that the command line gave.
  claim before drain.run(job, residual, skips_preview) {
    options.command is :drain(site, settings)
      and is_job_for(job, site, options, settings.headroom)
      and residual == settings.residual
      and skips_preview == settings.anyway
  }

  claim before restore.run(job, percent) {
    options.command is :restore(site, settings)
      and is_job_for(job, site, options, 0)
      and percent == settings.percent
  }

  claim before preview.run(job) {
    options.command is :preview(site, settings)
      and is_job_for(job, site, options, settings.headroom)
  }

  // **A preview changes nothing.** These are the only calls that write to a server or the disk.
  claim if options.command is :preview(_, _) {
    Servers.write_weights never called
      and Servers.write_closures never called
      and RecordFile.open never called
      and RecordFile.save never called
      and RecordFile.retire never called
  }

  // A drain's exit code is only given once it has succeeded.
  claim if succeeds and options.command is :drain(_, _) { drain.run returned _ }

  records: Path = if options.records is some(folder) { folder.path() } else { "drains" }
  match options.command {
    :preview(site, settings) => {
      pace = options.pace(settings.headroom)
      var job = Job(site, servers, records, pace, options.patience, is_read_only: true)
      preview.run(edit job)
      0
    }
    :drain(site, settings) => {
      var job = Job(site, servers, records, options.pace(settings.headroom), options.patience)
      drain.run(edit job, settings.residual, skips_preview: settings.anyway)
      0
    }
    :restore(site, settings) => {
      var job = Job(site, servers, records, options.pace(headroom: 0), options.patience)
      match restore.run(edit job, settings.percent) {
        :complete => 0
        :partial => 3
      }
    }
  }
}

fn Options.pace(self, headroom: Headroom) -> Pace {
  Pace { points: @step, interval: @interval, max_age: @max_age, headroom }
}

spec fn is_job_for(job: Job, site: Str, options: Options, headroom: Int) -> Bool {
  job.site == site
    and job.pace.points == options.step
    and job.pace.interval == options.interval
    and job.pace.max_age == options.max_age
    and job.pace.headroom == headroom
}

fn main() -> u8 {
  options = cli.read<Options>("sitedrain") catch e { return cli.report(e) }

  // A job reports each failed call itself.
  with Http = client.new_pool(quiet: true) {
    servers = Servers.from_env() catch e { return io.report(2, "sitedrain: {e}") }
    run(options, servers) catch e {
      reason: LogLine = match e {
        WouldStall(_) => return 4
        Setback(setback) => setback.reason
        Refusal(refusal) => refusal.reason
        error.Error(other) => "{other}"
        io.Error(other) => "{other}"
      }

      io.report(1, "sitedrain: {reason}")
    }
  }
}
