# Notes

## Rules that must always hold
1. Each region's weights are whole numbers that total exactly 100.
2. No step sends viewers to a site that's closed, or whose projected load would then be over its
   limit. In any span shorter than a minute, a run never gives a site more than its ramp.
3. A step moves at most `--step` points in a region. A drain only takes weight off its own site.
   Restoring only moves toward the old weights, and a trial never raises its site above `--percent`
   of its old weight in any region.
4. Restoring never overwrites an engineer's later change. Rolling back a confirmed step of its own
   site is one, whatever other drains came between. But where the record can't tell a rollback from
   a restoring, restoring goes on. README.md's limits list those cases.
5. No weight is changed before the record that can undo it is safely on disk.
6. However drains and trials overlap or repeat, restoring them all in full brings back the old
   weights in every region that no engineer changed.
7. A site is only called empty when no region is routed to it and its viewers have left.
8. No step is taken, and no site is called empty, while a needed figure is missing. A run never
   writes, finishes or sets a record aside because of a table that it can tell is outdated.
9. A record that has a query's digest is never touched by a run that starts under another query and
   finds nothing of that drain. The query is never readable in a record or a message.
10. A preview sends no PATCH, and creates or alters no file or folder.
11. While the figures stay the same and nobody else changes the table, a drain with the same options
    takes exactly as many steps as its preview said, and ends at its weights.
12. A drain sends and saves nothing until its own preview says that it would finish, unless it has
    `--anyway` or its closure is still in the table.

## Other rules and limits
- The servers' API is the one in README.md.
- A site that's over its limit only blocks steps that would give it more.
- An engineer's edit during a drain becomes what restoring returns to. The drain goes on.
- After any change to the weights, by anyone, the next step waits for an interval and a new
  measurement. So a table that never stands still that long blocks a run.
- A drain doesn't rearrange other regions, so it may stall where another arrangement would fit. It
  then says which region and site are in the way.
- A site may be filled exactly to its limit. Restoring keeps no headroom.
- A rollback that keeps the label isn't noticed if its step was never confirmed, as when the reply
  was lost or the run was killed before recording it. Clearing the label prevents that.
- A rollback of nothing but another site's drain, label and all, counts as restoring that drain.
- If a site's second drain is rolled back to just how another drain left a region, restoring the
  site before the other one and after it brings back the first weights. If it's only restored after,
  the region is left alone and listed.
- A step that's answered with a conflict stays in doubt unless the next reading has a later version.
- Each point goes to the region's open site with the most room under its limit, and room is kept for
  regions that have only one. A site that's full, or has a ramp of 0, still counts as one of a
  region's sites, unlike one that's switched off. Points aren't moved a second time.
- A drain never sends even an idle region to a site whose capacity is 0. Restoring sends one back.
- A region whose single point is more than a step's share of a site's ramp can't move there.
- A drain is refused at the start if no region lists the site, or one has no other open site.
- A preview reads the site's record, to tell its drain's closure from someone else's, and refuses
  the records that a drain would. It doesn't find out whether one could be saved.
- A measurement with the very same time as a change counts as made before it.
- A preview stops, as does a drain's first look, if someone else closes the site while it waits.
- A drain's patience starts again after its first look.
- Progress is a step that's been made, or a new low in the site's load once nothing is routed to it.
- Both commands save the record after each step, and stop if they can't.
- A run that gives up leaves the weights where they are. A drain's site stays closed.
- Taking a site off the closed list stops its drain, and putting it back on stops its restoring.
- A site that someone else closed, or a record made for another routing host or path, is refused.
- A bare `?` is a query, and differs from none. A label counts as its drain's even on edited
  weights.
- A record stays with its first query, and an older release's with none. So once a table has lost
  all sign of a drain, a replaced key doesn't open its record. If another drain is on top, restore
  that first. Otherwise there's nothing left to restore there, and the file can be moved away by
  hand.
- Two drains don't take turns in one region: the second waits for the first to finish there. If the
  first is restored first, it leaves those regions and keeps its record, to be restored again later.
  That goes even for a region that the second happened to leave at its first weights. A site that's
  drained again in the meantime has to be restored both before the other one and after it.
- If restoring's last step isn't confirmed, it waits an interval and reads both servers again.
- Restoring ends when the weights are back, without waiting for the viewers. A full restoring then
  renames the record to SITE.json.done, in place of any earlier one. Until then, a new drain carries
  it on. A trial keeps the record even if there's nothing left to restore.
- A trial relieves a region's other sites alike after every step, and so also if it gives up. Each
  run measures their excess afresh.
- In a trial, a region that someone else has changed doesn't count as done however much the site has
  there, unless they gave it exactly its weights from before the drain. One that an engineer or
  another drain changed during the drain goes part of the way to their weights.
- After a run's first reading, it waits out a server that's down or makes no sense, for as long as
  its patience lasts. A redirect, or a 4xx other than 408, 409, 412 or 429, ends it at once.
- The three clocks have to agree to a few seconds. A measurement more than 5 s ahead isn't used.
- A server's answer may be up to 1 GiB, and has to arrive within 10 s.
