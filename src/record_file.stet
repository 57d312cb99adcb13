// Where a site's record is kept. Only one run at a time may have it open.
import error
import io
import json
import ./record { Record }

pub type RecordFile { pub readonly path: Path, retired_path: Path, lock: io.Lock }

pub fn RecordFile.open(folder: Path, site: Str) -> RecordFile {
  // This has a call of its own so that the folder is synced, even if a run that failed made it.
  io.make_folders(folder)
  name = site.percent_encode()

  // The lock is on a folder, since a lock file could only be opened by the user who made it.
  io.make_folders("{folder}/{name}.lock")
  lock = io.lock("{folder}/{name}.lock/", 0s) catch io.Error { reason: :busy, .. } {
    fail error.other("another run is already draining or restoring {site}")
  }

  RecordFile { path: "{folder}/{name}.json", retired_path: "{folder}/{name}.json.done", lock }
}

pub fn RecordFile.load(self, routing_server: Str) -> Record? {
  saved = io.read(@path) catch io.Error { reason: :missing, .. } { return none }
  record = json.decode_saved<Record>(saved) catch e { fail error.other("{@path} is damaged: {e}") }
  if record.routing_server != routing_server {
    fail error.other("{@path} is the record of a drain on another routing server")
  }

  record
}

pub fn RecordFile.save(self, record: Record) {
  claim if succeeds { io.save returned _ }

  io.save(@path, json.pretty(json.encode(record)))
}

// Sets a finished record aside, where a person can still read it and the next drain won't.
pub fn RecordFile.retire(self) { io.rename(@path, @retired_path) }
