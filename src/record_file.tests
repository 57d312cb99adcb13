import system { FakeDisk }
import ./samples { table_of }

with Fs, Disk, FileInfo, FileControl = FakeDisk.new()

test "a record is read back, but only for its own routing server" {
  file = RecordFile.open("drains", each("fra", "eu/fra 1", ".."))
  expect file.load("https://live.example") is none

  var saved = Record { id: "d1", routing_server: "https://live.example" }
  saved.adopt("de", table_of([("de", `{"fra": 60, "ams": 40}`)]))
  file.save(saved)
  expect file.load("https://live.example") == saved
  expect file.load("https://staging.example") fails error.Error { .. }
}

test "a damaged record isn't taken for a missing one" {
  file = RecordFile.open("drains", "fra")
  io.save(file.path, each("", `{"id": "d1"`))
  expect file.load("") fails error.Error { .. }
}

test "a site's record can't be opened twice, but another site's can" {
  _first = RecordFile.open("drains", "fra")
  expect RecordFile.open("drains", "fra") fails error.Error { .. }
  _second = RecordFile.open("drains", "ams")
}
