// What a drain has to remember so that it can be undone.
//
// The record holds each region as the drain found it, and nothing about the steps since. Instead,
// each step leaves a label on the regions that it writes. So after a crash or a lost reply, the
// routing table itself says whether a region's last change was the drain's or someone else's.
import json { Json }
import ./weights { Region, Table }

pub data Baseline {
  version: Int,      // of the table that `region` was read from
  region: Region,    // as someone else last left it, which is what restoring goes back to
  original: Region,  // as the drain first found it, which is only reported
  // This is false in an earlier release's record, whose labels are still in the routing table.
  label_names_region: Bool = false,
}

pub data Record { id: Text, routing_server: Text, baselines: Map<Text, Baseline> = Map() }

pub Record is Json { is_saved = true }

const label_prefix = "sitedrain"

// A label quotes the weights, so it stops matching even if an engineer's edit keeps it. It names
// the region, so it doesn't match in another that it's copied to, and it names the baseline, so an
// old copy of the record can't restore a region either.
fn Record.label(self, name: Str, baseline: Baseline, region: Region) -> Text {
  place = if baseline.label_names_region { "in {name.percent_encode()} " } else { "" }
  "{label_prefix} {@id} {place}from version {baseline.version}: {region.weights_text()}"
}

// The id of the drain that wrote these weights, if one did.
pub fn last_drain(region: Region) -> Str? {
  (id, _) = (try region.label.strip_prefix("{label_prefix} ")).cut(' ')
  if region.label.ends_with(region.weights_text()) { id } else { none }
}

// Whether the region is exactly as this drain last wrote it.
pub fn Record.owns(self, name: Str, region: Region) -> Bool {
  @baselines.get(name) is some(baseline) and region.label == @label(name, baseline, region)
}

// Prepares to change a region. If someone else wrote it last, their weights become the baseline.
pub fn Record.adopt(edit self, name: Str, table: Table) {
  require table.regions.has(name)
  claim @baselines.has(name)
  claim if (old self).owns(name, table.regions[name]) {
    identical(self, old self)
  } else {
    identical(@baselines[name].region, table.regions[name])
  }

  region = table.regions[name]
  if @owns(name, region) { return }

  original = copy (@baselines.get(name)?.original else region)
  @baselines[name] = Baseline { version: table.version, region, original, label_names_region: true }
}

// Labels new weights for a region that has been adopted.
pub fn Record.sign(self, name: Str, edit region: Region) {
  require @baselines.has(name)

  region.label = @label(name, @baselines[name], region)
}
