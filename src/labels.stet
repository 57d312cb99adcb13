// The label that a step leaves on each region that it writes. It has had three forms, and a routing
// table may still hold any of them. The newest is first.
//
//     sitedrain ID in de from version 7 step 2: {"ams":50,"fra":50}
//     sitedrain ID in de from version 7: {"ams":50,"fra":50}
//     sitedrain ID from version 7: {"ams":50,"fra":50}
//
// A baseline from the oldest release goes on without the region's name, though it numbers new
// steps.
//
// Each part keeps restoring from overwriting someone's change:
// - The region's name stops it from matching in another region that it's copied to.
// - The baseline's version stops an old copy of the record from recognizing it.
// - The step's number shows when a region has been rolled back.
// - The weights stop it from matching after an edit that keeps the label.
import ./weights { Region }

const prefix = "sitedrain"

// What the labels of all the steps from one baseline begin with.
pub fn start_for(drain_id: Str, region_name: Str?, version: Int) -> Text {
  place = if region_name is some(name) { "in {name.percent_encode()} " } else { "" }
  "{prefix} {drain_id} {place}from version {version}"
}

// A label with no number counts as step 0.
pub fn text(start: Str, step: Int, region: Region) -> Text {
  claim if step > 0 { step_in(result, start) == step }

  if step > 0 {
    proof number_reads_back(step, 0)
  }

  number = if step == 0 { "" } else { " step {step}" }
  "{start}{number}: {region.weights_text()}"
}

pub fn step_in(label: Str, start: Str) -> Int {
  rest = label.strip_prefix("{start} step ") else return 0
  rest.cut(':').0.parse_digits(10) else 0
}

pub fn names_drain(label: Str, drain_id: Str) -> Bool { label.starts_with("{prefix} {drain_id} ") }

// The id of the drain that wrote these weights, if one did.
pub fn last_drain(region: Region) -> Str? {
  (id, _) = (try region.label.strip_prefix("{prefix} ")).cut(' ')
  if region.label.ends_with(region.weights_text()) { id } else { none }
}
