# Notes

## Rules that must always hold
1. Each region's weights are whole numbers that total exactly 100.
2. No step sends viewers to a site that's closed, or whose projected load would then be over its
   limit. In any span shorter than a minute, a run never gives a site more than its ramp.
3. A step moves at most `--step` points in a region. A drain only takes weight off its own site.
   Restoring only moves toward the old weights, and a trial never raises its site above `--percent`
   of its old weight in any region.
4. Restoring never overwrites an engineer's later change. Rolling back a confirmed step of its own
   site is one, whatever other drains came between. But where the record can't tell a rollback from
   a restoring, restoring goes on. README.md's limits list those cases.
5. No weight is changed before the record that can undo it is safely on disk.
6. However drains and trials overlap or repeat, restoring them all in full brings back the old
   weights in every region that no engineer changed.
7. A site is only called empty when no region is routed to it and its viewers have left.
8. No step is taken, and no site is called empty, while a needed figure is missing. A run never
   writes, finishes or sets a record aside because of a table that it can tell is outdated.
9. A record that has a query's digest is never touched by a run that starts under another query and
   finds nothing of that drain. The query is never readable in a record or a message.
10. A preview sends no PATCH, and creates or alters no file or folder.
11. While the figures stay the same and nobody else changes the table, a drain with the same options
    takes exactly as many steps as its preview said, and ends at its weights.
12. A drain sends and saves nothing until its own preview says that it would finish, unless it has
    `--anyway` or its closure is still in the table.

## Other rules
### Steps
- A site may be filled exactly to its limit. One that's over it only blocks steps that would give it
  more.
- Each point goes to the region's open site with the most room under its limit, and room is kept for
  regions that have only one. A site that's full, or has a ramp of 0, still counts as one of a
  region's sites, unlike one that's switched off. Points aren't moved a second time.
- A drain never sends even an idle region to a site whose capacity is 0. Restoring sends one back.
- A step that's answered with a conflict stays in doubt unless the next reading has a later version.
- A drain and a restoring save the record after each step, and stop if they can't.

### Starting and stopping
- A drain or a preview is refused at the start if no region lists the site, or one that's routed to
  it has no other open site.
- Every command refuses a site that someone else closed. A preview or a first look also stops if
  that happens while it waits, though a first look only notices once both servers answer.
- Taking a site off the closed list stops its drain, and putting it back on stops its restoring.
- After a run's first reading, it waits out a server that's down or makes no sense, for as long as
  its patience lasts. A redirect, or a 4xx other than 408, 409, 412 or 429, ends it at once.
- Patience starts again after a drain's first look, a step that's been made, or a new low in the
  site's load once nothing is routed to it.
- A run that gives up leaves the weights where they are, and keeps the record. A drain's site stays
  closed.

### Previews
- A measurement with the very same time as a change counts as made before it.
- If the table has changed just once since a preview last read it, and only after a usable
  measurement of the earlier weights, the preview answers for those weights. A first look always
  waits until the current weights have been measured, and have stood for an interval.
- A preview reads the site's record, to tell its drain's closure from someone else's, and refuses
  the records that a drain would. It doesn't find out whether one could be saved.

### Trials and restoring
- If an engineer or another drain changes a region that's then drained further, the drain goes on,
  and their weights become the old ones that a restoring or a trial goes by.
- A restoring or a trial ends as soon as its last step is confirmed, without waiting for the
  viewers, and reports on the table as that step left it. If that step isn't confirmed, it waits an
  interval and reads both servers again.
- SITE.json.done replaces any earlier one. Until a record is set aside, a new drain carries it on. A
  trial keeps the record even if there's nothing left to restore.
- In a trial, each site that's above its old weight when the run starts gives back the same fraction
  of that excess, to within a point. That holds after every step, and so also if it gives up.
- In a trial, a region that someone else has changed doesn't count as done however much the site has
  there, unless they gave it exactly its weights from before the drain.

### Overlapping drains
- Two drains don't take turns in one region: the second waits for the first to finish there. If the
  first is restored first, it leaves those regions and keeps its record, to be restored again later.
  That goes even for a region that the second happened to leave at its first weights. A site that's
  drained again in the meantime has to be restored both before the other one and after it.
- If a site's second drain is rolled back to just how another drain left a region, restoring the
  site before the other one and after it brings back the first weights. If it's only restored after,
  the region is left alone and listed.

### ROUTING_URL
- A slash at the end of the path makes no difference. Queries are compared as written, and having
  none counts as one, which differs from a bare `?`.
- Under another query, a label counts as its drain's even on edited weights.
- A record stays with its first query. One from before queries were compared opens under any, even
  once it's saved again.
