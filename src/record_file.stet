// Where a site's record is kept. Only one run at a time may have it open.
import error
import io
import json
import ./record { Record }

pub type RecordFile { pub readonly path: Path, retired_path: Path, lock: io.Lock? = none }

// This is only for reading. It makes no folder, and takes no lock.
pub fn RecordFile.at(folder: Path, site: Str) -> RecordFile {
  claim result.path == record_path(folder, site)

  name = site.percent_encode()
  RecordFile { path: "{folder}/{name}.json", retired_path: "{folder}/{name}.json.done" }
}

pub fn RecordFile.open(folder: Path, site: Str) -> RecordFile {
  claim if succeeds { result.path == record_path(folder, site) }

  // This has a call of its own so that the folder is synced, even if a run that failed made it.
  io.make_folders(folder)
  name = site.percent_encode()

  // The lock is on a folder, since a lock file could only be opened by the user who made it.
  io.make_folders("{folder}/{name}.lock")
  lock = io.lock("{folder}/{name}.lock/", 0s) catch io.Error { reason: :busy, .. } {
    fail error.other("another run is already draining or restoring {site}")
  }

  RecordFile { ..RecordFile.at(folder, site), lock }
}

// This is only for the claims above, which can't write out a Path.
fn record_path(folder: Path, site: Str) -> Path { "{folder}/{site.percent_encode()}.json" }

pub fn RecordFile.load(self, routing_server: Str) -> Record? {
  // It returns what the file holds, and none only if there's no such file.
  claim before io.read(path, _) { path == @path }
  claim if succeeds and result is none { io.read failed io.Error { reason: :missing, .. } }
  claim if succeeds and result is some(record) {
    record.routing_server == routing_server
      and last io.read returned saved
      and json.means_as_saved(json.unmarked(saved), record)
  }

  claim never uses files except [io.read]

  saved = io.read(@path) catch io.Error { reason: :missing, .. } { return none }
  record = json.decode_saved<Record>(saved) catch e { fail error.other("{@path} is damaged: {e}") }
  if record.routing_server != routing_server {
    fail error.other("{@path} is the record of a drain on another routing server")
  }

  record
}

pub fn RecordFile.save(self, record: Record) {
  // The whole record is synced to the file that `load` reads, in a form that reads back.
  claim before io.save(path, saved, durable) {
    path == @path and durable and json.means_as_saved(saved, record)
  }

  claim if succeeds { io.save returned _ }
  claim never uses files except [io.save]

  io.save(@path, json.pretty(json.encode(record)))
}

// Sets a finished record aside, where a person can still read it and the next drain won't.
pub fn RecordFile.retire(self) { io.rename(@path, @retired_path) }
