// Lemmas about what `Record.owns` means. Nothing here is built.
part of record

// **An edit is noticed.** A region that keeps the drain's label isn't owned once any site's
// weight has been changed, added or removed.
pub proof fn changed_weights_are_not_owned(
  record: Record,
  name: Text,
  written: Region,
  edited: Region,
  site: Text,
) {
  require edited.label == written.label and edited.weights.get(site) != written.weights.get(site)
  claim not (record.owns(name, written) and record.owns(name, edited))

  if record.owns(name, written) and record.owns(name, edited) {
    weights.text_tells_weights(written, edited, site)
  }
}

// Nor is one whose label has been cleared, or replaced by any that doesn't name this drain.
pub proof fn other_labels_are_not_owned(record: Record, name: Text, region: Region) {
  claim if record.owns(name, region) { region.label.starts_with("sitedrain {record.id} ") }
}

// Nor is one that has been given another region's label, whatever its weights.
pub proof fn copied_labels_are_not_owned(
  record: Record,
  name: Text,
  written: Region,
  other: Text,
  edited: Region,
) {
  require edited.label == written.label and other != name
  require record.baselines.get(name) is some(baseline) and baseline.label_names_region
  claim not (record.owns(name, written) and record.owns(other, edited))

  if record.owns(name, written) and record.owns(other, edited) {
    // Both labels go on with "in " and an encoded name, which has no space in it.
    start = "sitedrain {record.id} "
    rest = written.label.bytes[start.size..]
    prove rest[0] == 'i'
    first_word(rest[3..], name.bytes.url_coded(), other.bytes.url_coded())
  }
}

proof fn first_word(text: [u8], a: [u8], b: [u8]) {
  require not a.has(' ') and text.starts_with(a + " ")
  require not b.has(' ') and text.starts_with(b + " ")
  claim a == b
}
