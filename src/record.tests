import ./labels { last_drain }
import ./samples { region, table_of }

// A record and a table, after one step of a drain.
fn after_a_step() -> (Record, Table) {
  var record = Record { id: "d1", routing_server: "" }
  var table = table_of([("de", `{"fra": 60, "ams": 40}`)])
  take_a_step(edit record, edit table)
  (record, table)
}

fn take_a_step(edit record: Record, edit table: Table) {
  record.adopt("de", table)
  var moved = copy table.regions["de"]
  moved.move_point("fra", "ams")
  record.sign("de", table, edit moved)
  record.confirm(table, Map.of_pairs([("de", moved)]))
  table.regions["de"] = moved
  table.version += 1
}

test "a drain's own steps leave its baseline alone" {
  var (record, table) = after_a_step()
  take_a_step(edit record, edit table)
  expect record.owns("de", table.regions["de"]) and last_drain(table.regions["de"]) == "d1"
  expect record.baselines["de"].region == region(`{"fra": 60, "ams": 40}`)
}

test "an engineer's change is noticed, whether it keeps the label or keeps the weights" {
  (record, table) = after_a_step()
  var edited = region(`{"fra": 10, "ams": 90}`)
  edited.label = table.regions["de"].label
  changed = each(edited, region(`{"fra": 59, "ams": 41}`))
  expect not record.owns("de", changed) and last_drain(changed) is none
}

test "a change during the drain becomes the baseline, and an old copy of the record is no use" {
  var (record, table) = after_a_step()
  old_copy = copy record
  table.regions["de"] = region(`{"fra": 10, "ams": 90}`)
  take_a_step(edit record, edit table)

  expect record.baselines["de"].region == region(`{"fra": 10, "ams": 90}`)
  expect record.baselines["de"].original == region(`{"fra": 60, "ams": 40}`)
  expect record.owns("de", table.regions["de"]) and not old_copy.owns("de", table.regions["de"])
}

test "a label doesn't match in another region, even one with the same baseline" {
  other = each("nl", "de ", "d%65", "")
  var table = table_of([("de", `{"fra": 60, "ams": 40}`), (other, `{"fra": 60, "ams": 40}`)])
  var record = Record { id: "d1", routing_server: "" }
  record.adopt(other, table)
  take_a_step(edit record, edit table)
  expect record.owns("de", table.regions["de"]) and not record.owns(other, table.regions["de"])
}

test "a drain that began before labels named their regions is still recognized" {
  var record = json.decode_saved<Record>(`
    {"id": "d1", "routing_server": "",
     "baselines": {"de": {"version": 1,
                          "region": {"weights": {"fra": 60, "ams": 40}},
                          "original": {"weights": {"fra": 60, "ams": 40}}}}}
    `)
  var table = table_of([("de", `{"fra": 59, "ams": 41}`)])
  table.regions["de"].label = `sitedrain d1 from version 1: {"ams":41,"fra":59}`
  unnumbered = copy table.regions["de"]
  expect record.owns("de", unnumbered)

  take_a_step(edit record, edit table)
  expect not record.owns("de", unnumbered)
  expect record.owns("de", table.regions["de"]) and last_drain(table.regions["de"]) == "d1"
  expect record.baselines["de"].region == region(`{"fra": 60, "ams": 40}`)
}

test "what's known of a baseline's steps is saved in the same words as ever" {
  (steps, saved) = each(
    (Steps.none_known, `"undone"`),
    (Steps.standing, `"standing"`),
    (Steps.undoing(7), `{"undoing":7}`),
  )
  expect json.encode(steps) == saved and json.decode<Steps>(saved) == steps
}
