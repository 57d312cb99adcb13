# Reviews

## 2027-01-08, at 0f7e246
Four bugs, all seen in the built program against fake servers. Unless a case says otherwise, de is
the only region and starts at fra 60, ams 30, lon 10, listed in that order. Each region has 1,000
Mbps, the figures follow the weights, each site has a capacity of 2,000 and an ample ramp, and every
step is confirmed. The interval was shortened, except in bug 2.

### Bugs, worst first
**1. Restoring overwrites an engineer's rollback, if the site was drained again over another drain.**
- Input: `drain fra`, then `restore fra --percent 25`, which leaves fra 15, ams 45, lon 40. Then
  `drain ams` and `drain fra`, which leave fra 0, ams 0, lon 100. An engineer rolls de back to how
  the trial left it, label and all. Then `restore fra`.
- Right: de stays at fra 15, ams 45, lon 40, is listed, and the exit code is 3. SPEC.md says that
  restoring never overwrites an engineer's later change, and rule 4 in NOTES.md says that rolling
  back a confirmed step is one. This rollback undid ten of fra's own. Without `drain ams`, or with
  the label cleared, the program gives that answer.
- Seen: it moves de to fra 60, ams 30, lon 10, prints "Restored fra in 1 of 1 regions." and exits 0,
  with no warning.

**2. A preview beside a drain can still answer only after the drain's last step.**
- Input: de is fra 60, ams 40, and the traffic server makes a new measurement once a minute. Start
  `drain fra` 3 s after a measurement, and `preview fra` 10.5 s after that, with default options.
- Right: "11 steps, 330 seconds.", within a minute. README.md says that a preview "answers as soon as
  that run's latest step has been measured", and this wait is the one that the trials ticket asked
  to have removed.
- Seen: it said "there's no measurement since the weights last changed", waited 711 s through eleven
  usable measurements, and then answered "0 steps, 0 seconds." It depends on when it starts: one at
  11.5 s took 526 s, and those at 12.5, 13.5 and 14.5 s took 45 s.

**3. A region that's fully restored is reported as changed, with the wrong old weights.**
- Input: add nl, at fra 0, ams 80, lon 20. Run `drain fra`, `restore fra --percent 25`, `drain ams`,
  `drain fra` and `restore fra`. Then, as that says to, run `restore ams` and `restore fra`. No
  engineer touches anything.
- Right: the last command lists nothing and exits 0, since both regions are back at exactly the
  weights that they had before the first command.
- Seen: it exits 3 with the lines below. The weights that it gives for nl are those that the drain
  of ams left, so an engineer who put them "back" would take all of nl off ams.

      Region nl was left alone, as someone has changed it. Before the drain: fra=55 ams=0 lon=45
      Restored fra in 1 of 2 regions.

**4. Restoring says to restore another drain that's been restored already.**
- Input: `drain fra`, then `drain ams`. An engineer rolls back the last step, label and all, to
  fra 0, ams 5, lon 95. `restore ams` rightly leaves de alone, and sets its record aside. Then
  `restore fra`.
- Right: de is listed as changed by someone, and the record is set aside, as after any other edit.
- Seen: "another drain has changed it. Restore that one, then this again." But `restore ams` exits 1
  with "there's nothing to restore". `restore fra` then says the same again, and keeps its record.

### Gaps for the owner to decide
Each of these was seen too.
1. **Should a rollback of another site's drain be left alone?** After `drain fra` and `drain ams`, an
   engineer puts de back as fra's drain left it, label and all. `restore fra` takes that for a
   restoring of ams, goes to fra 60 and exits 0.
2. **Should a trial go by weights that another drain gave the site?** From fra 10, ams 80, lon 10,
   run `drain fra`, a 50% trial, `drain ams`, `drain fra` and another 50% trial. That ends at fra 25,
   two and a half times its usual weight, and only then lists the region and exits 3.
3. **Should a drain warn if the site's trial is in a record that it can't see?** A trial leaves the
   site open, so a drain with another records folder starts a new record. Its full restoring stopped
   at the trial's fra 15, with "Restored fra in 1 of 1 regions." and exit 0. The first record still
   restored the rest. The default folder depends on where the command is run.
4. **Should "empty" allow for viewers who are still on their way?** With viewers who follow the
   weights 1 s late, and `--step 20 --interval 200ms`, a drain straight after a 25% trial said "Site
   fra is empty." The trial's 150 Mbps arrived 0.6 s later.
5. **Should a region's other fields be kept?** One that's outside README.md's API, such as
   `"ttl": 30`, is accepted, dropped by the first step, and not brought back by restoring.

These limits are settled already, but can hurt:
- A trial's last step was made but answered with a 500, and an engineer rolled it back after the
  trial had exited 0. `restore fra` overwrote that.
- A drained ams was left out of the measurements while 300 Mbps lingered there. `drain fra` then
  routed all 1,000 Mbps to lon, whose capacity was 800, and exited 0.
- With a ramp of 15, fra is drained without a warning, and can't be restored at the default interval.

### Tried, with no bug found
- The trials ticket's cases 1 to 6, and `--percent` at and beyond its limits.
- 1,500 random series of drains, trials and restorings, on up to 7 sites and 5 regions, with two runs
  at once, kills, and failed or misreported writes. No site was overfilled, no trial that ran alone
  went too far or relieved neighbors unequally, and restoring everything brought back all weights.
- Odd names, a label that looks like a drain's, huge versions, and timestamps in several forms.
- A record that's cut short, replaced in use or reached by a link, a second run on the same site, a
  write that arrives after its time limit, and errors that echo a key in the query.
- 20,000 regions and 200 sites. With 6 sites in a region, a preview of 40 steps takes 1.5 s. With all
  200 in every region it takes 56 s, and a drain, trial or restoring of one step about 25 s and 2 GB.
