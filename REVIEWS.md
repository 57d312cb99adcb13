# Reviews

## 2027-01-08, at 0f7e246
Four bugs, all seen in the built program against fake servers. Unless a case says otherwise, de is
the only region and starts at fra 60, ams 30, lon 10, listed in that order. Each region has 1,000
Mbps, the figures follow the weights, each site has a capacity of 2,000 and an ample ramp, and every
step is confirmed. The interval was shortened, except in bug 2.

### Bugs, worst first
**1. Restoring overwrites an engineer's rollback, if the site was drained again over another drain.**
- Input: `drain fra`, then `restore fra --percent 25`, which leaves fra 15, ams 45, lon 40. Then
  `drain ams` and `drain fra`, which leave fra 0, ams 0, lon 100. An engineer rolls de back to how
  the trial left it, label and all. Then `restore fra`.
- Right: de stays at fra 15, ams 45, lon 40, is listed, and the exit code is 3. SPEC.md says that
  restoring never overwrites an engineer's later change, and rule 4 in NOTES.md says that rolling
  back a confirmed step is one. This rollback undid ten of fra's own. Without `drain ams`, or with
  the label cleared, the program gives that answer.
- Seen: it moves de to fra 60, ams 30, lon 10, prints "Restored fra in 1 of 1 regions." and exits 0,
  with no warning.

**2. A preview beside a drain can still answer only after the drain's last step.**
- Input: de is fra 60, ams 40, and the traffic server makes a new measurement once a minute. Start
  `drain fra` 3 s after a measurement, and `preview fra` 10.5 s after that, with default options.
- Right: "11 steps, 330 seconds.", within a minute. README.md says that a preview "answers as soon as
  that run's latest step has been measured", and this wait is the one that the trials ticket asked
  to have removed.
- Seen: it said "there's no measurement since the weights last changed", waited 711 s through eleven
  usable measurements, and then answered "0 steps, 0 seconds." It depends on when it starts: one at
  11.5 s took 526 s, and those at 12.5, 13.5 and 14.5 s took 45 s.

**3. A region that's fully restored is reported as changed, with the wrong old weights.**
- Input: add nl, at fra 0, ams 80, lon 20. Run `drain fra`, `restore fra --percent 25`, `drain ams`,
  `drain fra` and `restore fra`. Then, as that says to, run `restore ams` and `restore fra`. No
  engineer touches anything.
- Right: the last command lists nothing and exits 0, since both regions are back at exactly the
  weights that they had before the first command.
- Seen: it exits 3 with the lines below. The weights that it gives for nl are those that the drain
  of ams left, so an engineer who put them "back" would take all of nl off ams.

      Region nl was left alone, as someone has changed it. Before the drain: fra=55 ams=0 lon=45
      Restored fra in 1 of 2 regions.

**4. Restoring says to restore another drain that's been restored already.**
- Input: `drain fra`, then `drain ams`. An engineer rolls back the last step, label and all, to
  fra 0, ams 5, lon 95. `restore ams` rightly leaves de alone, and sets its record aside. Then
  `restore fra`.
- Right: de is listed as changed by someone, and the record is set aside, as after any other edit.
- Seen: "another drain has changed it. Restore that one, then this again." But `restore ams` exits 1
  with "there's nothing to restore". `restore fra` then says the same again, and keeps its record.

### Gaps for the owner to decide
Each of these was seen too.
1. **Should a rollback of another site's drain be left alone?** After `drain fra` and `drain ams`, an
   engineer puts de back as fra's drain left it, label and all. `restore fra` takes that for a
   restoring of ams, goes to fra 60 and exits 0.
2. **Should a trial go by weights that another drain gave the site?** From fra 10, ams 80, lon 10,
   run `drain fra`, a 50% trial, `drain ams`, `drain fra` and another 50% trial. That ends at fra 25,
   two and a half times its usual weight, and only then lists the region and exits 3.
3. **Should a drain warn if the site's trial is in a record that it can't see?** A trial leaves the
   site open, so a drain with another records folder starts a new record. Its full restoring stopped
   at the trial's fra 15, with "Restored fra in 1 of 1 regions." and exit 0. The first record still
   restored the rest. The default folder depends on where the command is run.
4. **Should "empty" allow for viewers who are still on their way?** With viewers who follow the
   weights 1 s late, and `--step 20 --interval 200ms`, a drain straight after a 25% trial said "Site
   fra is empty." The trial's 150 Mbps arrived 0.6 s later.
5. **Should a region's other fields be kept?** One that's outside README.md's API, such as
   `"ttl": 30`, is accepted, dropped by the first step, and not brought back by restoring.

These limits are settled already, but can hurt:
- A trial's last step was made but answered with a 500, and an engineer rolled it back after the
  trial had exited 0. `restore fra` overwrote that.
- A drained ams was left out of the measurements while 300 Mbps lingered there. `drain fra` then
  routed all 1,000 Mbps to lon, whose capacity was 800, and exited 0.
- With a ramp of 15, fra is drained without a warning, and can't be restored at the default interval.

### Tried, with no bug found
- The trials ticket's cases 1 to 6, and `--percent` at and beyond its limits.
- 1,500 random series of drains, trials and restorings, on up to 7 sites and 5 regions, with two runs
  at once, kills, and failed or misreported writes. No site was overfilled, no trial that ran alone
  went too far or relieved neighbors unequally, and restoring everything brought back all weights.
- Odd names, a label that looks like a drain's, huge versions, and timestamps in several forms.
- A record that's cut short, replaced in use or reached by a link, a second run on the same site, a
  write that arrives after its time limit, and errors that echo a key in the query.
- 20,000 regions and 200 sites. With 6 sites in a region, a preview of 40 steps takes 1.5 s. With all
  200 in every region it takes 56 s, and a drain, trial or restoring of one step about 25 s and 2 GB.

## 2027-01-08, second review, at f8b9680
Four more bugs, all seen in the built program against fake servers. None of them overfills a site or
overwrites an engineer's change. Bugs and gaps are numbered on from the first review, and its setup
holds, except that de starts at fra 60, ams 40. The interval and patience were shortened, except in
previews and where a case gives a time.

### Bugs, worst first
**5. A switched-off site makes a drain that fits stall.**
- Input: de is fra 60, ams 40, par 0, and nl is fra 20, ams 0, lon 80. Ams and lon each have a
  capacity of 1,100. Par is switched off, so the measurements leave it out. Run `drain fra`.
- Right: 12 steps take de to ams 100 and nl to lon 100, with exit 0. README.md says that such a site
  "holds nothing up". The program gives that answer if de doesn't list par, or if par is closed.
- Seen: it exits 4 with "Draining fra would stall: 10 steps, 100 Mbps left.", and so does the
  preview. Both blame ams. With `--anyway` it gives nl the room at ams that de needs, and gives up
  with fra closed and de at fra 10, while lon has 300 Mbps free.

**6. Restoring doesn't end when the weights are back.**
- Input: `drain fra`, then `restore fra`. Once its last step has brought back fra 60, ams 40 and been
  confirmed, do one of the things below.
- Right: it has printed "Restored fra in 1 of 1 regions.", renamed the record and exited 0 by then.
  NOTES.md says "Restoring ends when the weights are back".
- Seen: it says nothing for another interval, and then needs both servers again.
  - If the traffic server goes down, it waits out its patience, exits 1 and keeps the record.
  - If an engineer edits de 20 s later, it exits 3 with "Region de was left alone" and "Restored fra
    in 0 of 1 regions."
  - If you press Ctrl-C 3 s later, the record stays. Change de to fra 30, ams 70, and only then
    drain and restore fra again. The weights rightly return to fra 30, but it exits 3, and says that
    someone gave them "during the drain. Before the drain: fra=60 ams=40".

**7. A preview takes minutes when the ramps set the pace.**
- Input: 20,000 regions of 100 Mbps, each with 40 at fra and 12 at each of the same five other sites.
  Capacities are ample, and each ramp is 400, as in README.md. Run `preview fra --interval 5s`.
- Right: an answer in seconds. With ample ramps it places the same 800,000 points in 0.8 s, and the
  previews ticket allowed 15 s for as many regions and points, in 40 steps.
- Seen: "4856 steps, 24280 seconds." after 106 s without a word, and after 141 s in another run.
  `drain` took 112 s to print its first line. At the default interval the preview takes 20 s.

**8. A run gives up "without progress" just after a step was made.**
- Input: `drain fra --interval 1s --patience 10s`. The routing server makes the third step at once,
  but takes 11 s to answer it. Every other answer is prompt.
- Right: the drain finishes. NOTES.md says "Progress is a step that's been made."
- Seen: it exits 1 at fra 45, with "gave up after 10s without progress". A restoring did the same
  when it had spent most of its patience waiting for room, and its first step was then made but
  answered late with a 504. With a 200 that was just as late, it finished.

### Gaps for the owner to decide
Each of these was seen too.

6. **Should a run refuse a table that's older than its own confirmed write?** README.md requires the
   current table, which a replica or a cache may not give. One reading that was a version behind
   ended a restoring at fra 10. It said that someone had changed de, exited 3 and set the record
   aside, so that there was then "nothing to restore". A drain rode out the same reading.
7. **Should a copy of the table open the record?** Drain under `?env=prod`, copy that table to
   staging, and restore under `?env=staging`. It passes for a replaced key, and exits 0. Production
   is left drained and closed, with "nothing to restore".
8. **Should a restoring that can't start leave the site open?** With a `TRAFFIC_URL` that answers
   404, `restore fra` reopened fra and exited 1 without a step. From fra 0, ams 50, lon 50,
   `drain ams` then sent the untried fra 500 Mbps.
9. **Should a drain warn that it takes away room that a running one needs?** De is fra 60, ams 40,
   lon 0, uk is lon 50, man 50, and ams has a capacity of 800 and lon of 700. `drain fra` says that
   it would finish. `drain lon`, started after its first step, exits 0 with no warning, and fra's
   drain gives up at fra 20.
10. **Should saving a region unchanged count as an edit?** An engineer saved de's weights as they
    were, without the label, when the drain was at fra 5. The drain said nothing, and restoring
    stopped at fra 5, with exit 3.
11. **Should one bad region stop everything?** If au has only syd 99, `restore fra` exits 1, and its
    message calls the region `"regions.*"`, so nobody is told which to mend. A bad figure isn't
    named either.

These limits are settled already, but can hurt:
- A site that dies and goes unreported while it has weight can't be drained, even with `--anyway`.
  Nor can any other, even one that shares no region with it.
- A region that's measured at 0 Mbps is sent in full to a site whose capacity and ramp are 0.
- As in gap 5, closing or reopening a site drops any extra field from other people's closures.

### Tried, with no bug found
- 1,000 random series of drains, trials and restorings with kills, in which engineers made about
  1,000 edits between any two requests, keeping or clearing labels and adding or removing sites.
  Restoring everything always ended at each region's last edit, or else at its first weights.
- 800 random previews against their drains, with headroom, tight ramps and lingering viewers. The
  steps, weights and loads agreed, and no step broke a limit or a ramp.
- Four signals, a full standard output, odd durations and records folders, and records of finished
  and half-done drains that the program made at 04dd0a4.
- HTTPS, an untrusted certificate, proxy settings, paths and queries in both URLs, and dropped idle
  connections. The token never went to the traffic server.
- Answers that are chunked, gzipped or without a length, a PATCH answered with 204 or with a table of
  23 MB, a 429 with an hour's Retry-After, and JSON with nulls, exponents or repeated keys.
