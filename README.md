# sitedrain
Sitedrain takes a video delivery site offline for maintenance without overloading its neighbors, and
later brings its viewers back.

Each region of viewers is shared among sites by *weights*, which are whole points that total 100.
Sitedrain edits those weights on a routing server, a few points at a time. Before each step, it asks
a traffic server whether the receiving sites have room, and how fast they can warm up. It keeps a
*record* of the old weights so that it can restore them, and leaves alone any region that an
engineer has changed in the meantime.

## Running a maintenance
This example takes the site fra out of a small demo network. Run it from the project's top folder.
It shortens the steps' interval and makes them larger, so that it takes seconds. The demo's servers
need Python 3, and stop by themselves after ten minutes.

    stet build
    python3 test/fake_servers.py 8471 &
    sleep 1
    export TRAFFIC_URL=http://127.0.0.1:8471 ROUTING_URL=http://127.0.0.1:8471 ROUTING_TOKEN=demo

`stet build` writes the program to tmp/main. For one to ship, `stet release` writes it to out/.

### 1. Preview the drain
A preview says what a drain would do if the traffic stayed the same, and changes nothing.

    $ tmp/main preview fra --step 20 --interval 2s
    Region de: ams=40 fra=0 lon=60
    Region nl: ams=60 fra=0 lon=40
    Site lon: 100 to 1000 of 1500 Mbps
    Draining fra would finish: 3 steps, 6 seconds.

It gives the final weights of each region that's routed to the site. For each receiving site, it
gives the projected load now and at the end, and the capacity. If the viewers wouldn't fit, it says
what's in the way. Here they don't fit if each site has to keep 40% of its capacity free:

    $ tmp/main preview fra --headroom 40
    Region de: ams=40 fra=10 lon=50
    Region nl: ams=60 fra=0 lon=40
    Site lon: 100 to 900 of 1500 Mbps
    Stuck: region de can't move, as lon would be over its limit.
    Draining fra would stall: 10 steps, 100 Mbps left.

### 2. Drain the site
A drain *closes* the site, so that no other drain sends it viewers. It then shifts the site's
regions away, and waits until their viewers have left. You can start work once it says that the site
is empty.

    $ tmp/main drain fra --step 20 --interval 2s
    Draining fra would finish: 3 steps, 6 seconds.
    Closed fra. Its record is drains/fra.json.
    Shifted 2 regions: the weights of fra went from 90 to 50 points in all.
    Shifted 2 regions: the weights of fra went from 50 to 20 points in all.
    Shifted 1 region: the weights of fra went from 20 to 0 points in all.
    Site fra is empty.

The first line comes from the drain's own preview, which is its *first look*. If that would stall,
the drain prints it all and stops, having changed no weights and written no record. It skips that
look with `--anyway`, or if it's carrying on a drain whose site is still closed.

### 3. Give it a trial, if you like
A trial reopens the site and sends it some of its viewers, so that you can watch it before it gets
the rest.

    $ tmp/main restore fra --percent 25 --step 20 --interval 2s
    Reopened fra.
    Shifted 2 regions: the weights of fra went from 0 to 22 points in all.
    Restored fra to 25% in 2 of 2 regions.

It stops in each region once the site has that percentage of its old weight, rounded down. It never
takes viewers away, even if the site has more already. The record stays, so another trial, a full
restoring or a new drain can follow.

### 4. Restore it
    $ tmp/main restore fra --step 20 --interval 2s
    Reopened fra.
    Waiting: the weights changed less than an interval ago.
    Shifted 2 regions: the weights of fra went from 22 to 62 points in all.
    Shifted 2 regions: the weights of fra went from 62 to 85 points in all.
    Shifted 1 region: the weights of fra went from 85 to 90 points in all.
    Restored fra in 2 of 2 regions.

You'll only see the "Waiting" line if you start straight after the trial. Once the weights are back,
the record is set aside as drains/fra.json.done. If someone else has changed a region, a restoring
or a trial lists it with its old weights, and doesn't count it as done.

You can interrupt any command and run it again, and you can restore a half-done drain. You can also
drain several sites that share regions. If you restore them out of order, restoring keeps its record
and tells you to restore the other drain first.

## Options
| Option | Default | Meaning |
|-|-|-|
| `--step N` | 5 | A step moves at most this many points in each region. |
| `--interval TIME` | 30s | Steps are at least this far apart. |
| `--max-age TIME` | 2m | A measurement that's older than this isn't used. |
| `--patience TIME` | 30m | A run gives up after this long without progress. It has to be longer than the interval. |
| `--records FOLDER` | drains | The record is kept in this folder, as SITE.json. |
| `--residual MBPS` | 0 | `drain` counts this much lingering traffic as empty. `preview` accepts it too. |
| `--headroom N` | 0 | `drain` and `preview` leave this percentage of each site's capacity free, from 0 to 99. It isn't remembered, so give it to each run. |
| `--anyway` | | `drain` starts without its first look. Each step is still checked. |
| `--percent N` | 100 | `restore` brings back this percentage of the site's old weight, from 1 to 100. Less than 100 is a trial. |

## Exit codes
| Code | Meaning |
|-|-|
| 0 | The command is done. |
| 1 | It stopped unfinished, and says why. |
| 2 | An option or a setting is wrong. |
| 3 | It restored all but the regions that it lists, which someone else had changed. |
| 4 | The drain would stall. |

## The servers
Set `TRAFFIC_URL`, `ROUTING_URL` and `ROUTING_TOKEN`. The token goes only to the routing server,
which has to be on https or on this machine.

### The traffic server
`GET /traffic` gives each site's capacity, its load by region and its *ramp*, which is how much new
traffic it can warm up to in a minute. All are whole Mbps, up to a billion.

    {"measured_at": "2027-01-07T09:00:00Z",
     "sites": {"fra": {"capacity": 2000, "ramp": 400, "load": {"de": 600}},
               "ams": {"capacity": 1500, "ramp": 400, "load": {"de": 400}}}}

The server has to send its zeros, since each region needs a figure at every site that it lists, even
with a weight of 0. But a site with no weight in any region may be left out altogether, as when it's
switched off. Such a site holds nothing up, is sent nothing and isn't called empty. A drain steps as
if it were closed, and does the same for a site whose capacity is 0.

A measurement is *usable* if it's recent, is later than the last change to the weights, and has all
those figures. Without one, no step is taken or previewed, and no site is called empty. The run says
what it lacks, and waits within its patience.

Two things decide how much a step may give a site:
- Its *projected load* has to stay within its *limit*, which is exactly its capacity less any
  headroom. Restoring keeps no headroom. From each region, the projection takes what's measured at
  the site or what the weights route there, whichever is more. So it counts viewers who linger and
  those who have yet to arrive.
- It gets at most its ramp divided by the most steps that can fall in a minute. That number is 60
  seconds over the interval, rounded up.

### The routing server
`GET /routing` gives the current *table*. `changed_at` is when any weights last changed. A region
can be sent to any open site that it lists, even with a weight of 0. Each step leaves a *label* on
the regions that it writes, by which restoring tells the drain's work from someone else's.

    {"version": 7, "changed_at": "2027-01-07T08:00:00Z",
     "closed": [{"site": "lon", "by": "a drain's id"}],
     "regions": {"de": {"weights": {"fra": 60, "ams": 40, "lon": 0}, "label": ""}}}

`PATCH /routing` has `If-Match: "7"`, and either `regions`, to replace the ones that it names, or
`closed`, to replace that list. The server answers 412 if the version isn't current. Otherwise it
applies the whole patch at once and raises the version, even if nothing differs. A step is
*confirmed* once the server answers that it was made. The server only has to store `closed` and the
labels, and to replace a region's label whenever anyone writes that region.

A table is *outdated*, as one from a replica may be, if its version is lower than one that the run
has read, or no higher than one that the run's own confirmed write replaced. The run says so, and
waits within its patience for a current one.

A record belongs to the `ROUTING_URL` that it was made under. With another host, path or query, all
commands exit with 1 and touch nothing. So that a key in the query can be replaced, another query is
accepted if the table shows that drain's closure or one of its labels when the run starts.

## Limits
### Previews and drains
- Demand may change, so a drain that was to finish can still stall, and a site can still fill up
  after a step. Use `--headroom` to leave a margin.
- One drain can take room that another needs. When room is short, run one at a time.
- A drain doesn't rearrange other regions, so it may stall where another arrangement would fit.
  Move those regions by hand, and run it again.
- A region can't move to a site if one of its points is more than a step's share of that site's
  ramp. A longer interval, up to a minute, makes that share larger.
- A large preview or first look can take minutes, and prints nothing meanwhile, when ramps set the
  pace. A longer interval helps here too, and `--anyway` skips the first look.
- A preview's time is its steps times the interval. It leaves out lingering viewers and late
  measurements.
- Steps follow the order in which the table lists regions and weights. If the routing server changes
  that order, a drain may differ from its preview.
- A preview beside another run answers once a step of that run has been measured. It can miss every
  measurement if the table changes twice between its readings, which are up to 5 s apart, or if a
  change raises the version by more than 1.
- A site may be called empty while viewers who were just sent there, as by a trial, have yet to show
  in the figures. Let them arrive before you drain it again.

### Trials and restoring
- **After a trial the site is open, so another drain may send it viewers,** beyond the percentage.
  If you then drain it again, the next trial goes by the weight that the other drain gave it, which
  may be far above its usual one.
- A restoring that can't read the traffic leaves the site open. Run it again once the traffic server
  is back, or close the site with `drain --anyway`.
- After overlapping drains, a restored region may be listed as changed, with another drain's weights
  as its old ones. Save a copy of the table before you begin, and check it before you put any listed
  weights back.
- Restoring may tell you to restore a drain whose record is gone. Set that region's weights by hand,
  clear its label, and restore again.

### Editing the table yourself
- **Clear the label when you roll a region back.** If you put its earlier label back too, the record
  can't always tell a rollback from a restoring. Restoring then goes on, and overwrites it, when:
  - The step that you undid was never confirmed and recorded.
  - You undid nothing but another site's drain, which counts as restoring that drain.
  - You undid another site's drain and this site's steps on top of it, and the record can't say that
    those steps still stood. Either an older release took them, or restoring has sent the step that
    undoes the last of them, and no answer or reading has shown that it wasn't made.
- Saving a region without its label is an edit, even if its weights are the same, and restoring
  stops at those weights. Keep the label when you mean to change nothing.
- Fields outside the API are dropped from the regions and closures that a run writes, and restoring
  doesn't bring them back. Keep such data somewhere else.

### Records
- A drain from another records folder doesn't know of a trial, so restoring it stops at the trial's
  weights. The first record still restores the rest. The default folder depends on where you run the
  command, so give every run the same full path.
- A copy of the table opens its record under another query, so restoring a staging copy can set
  production's record aside. Give each table its own records folder.
- Once a table has lost all sign of a drain, a replaced key doesn't open its record. If another
  drain is on top, restore that first. Otherwise there's nothing to restore, and you can move the
  file away.
- A record holds only a salted SHA-256 digest of the query, but a guess can be checked against that.
  So make any key in the query long and random.

### Servers and clocks
- One bad region or figure stops every command, and isn't named. Look in the servers' answers for
  weights that don't total 100, or a figure that isn't a whole number in range, and mend it there.
- A site that goes unreported while it has weight holds up every drain. Have the traffic server
  report it again, or move its weight to other sites by hand.
- Viewers who linger at a site that's left out go uncounted, so report a site until it's empty.
- A run can give up "without progress" just after a step that was made but not confirmed. Run it
  again, and it carries on from that step.
- A run's first reading can't be checked, so a preview's answer, a first look or a refusal to start
  may go by an old table.
- After anyone changes the weights, the next step waits for an interval and a new measurement. So a
  table that never stands still that long blocks a run.
- The three clocks have to agree to a few seconds, and a measurement that's more than 5 s ahead
  isn't used. A run's first step is timed from `changed_at`, and so is one after a step that was
  made late.
- A ramp counts traffic when it's routed, and not when it arrives. It doesn't hold across runs with
  different intervals.
- A server's answer may be up to 1 GiB, and has to arrive within 10 s.

## What's proved, and what's only tested
The proofs are about what one run reads, saves and sends. They take the servers' answers as true,
rely on the routing server to honor `If-Match`, and don't lift any of the limits above.

### Proved
- **Weights.** A region's weights are checked when they're read, and every change keeps them whole
  and their total 100.
- **Safe steps.** No weights are written without passing a check at run time. Passing means that the
  measurement was usable when it was read, and that each site that gains weight is open, is
  projected to stay within its limit, and gets no more than its share of its ramp.
- **Pace.** Once a step is confirmed or left in doubt, a run waits an interval or ends. Safe steps
  that far apart never add up to more than a steady ramp in a span shorter than a minute.
- **Small steps.** A step moves at most `--step` points in a region. A drain only takes weight off
  its own site. Restoring only moves weights toward the recorded ones, and never past them.
- **Trials.** No step of a trial raises the site above `--percent` of its recorded weight. A trial
  only finishes once the site has that much, rounded down, in every region that's still the drain's.
  It keeps the record, and what it writes is still the drain's.
- **Engineers' changes.** Restoring only changes regions that the record takes for the drain's. A
  region stops being one if its weights change under the same label, its label stops naming the
  drain, or the latest confirmed step is rolled back. So does one that's given another region's
  label, if that label names its region. Each step is sent with `If-Match` on the version that it
  was planned from.
- **The record.** A drain changes no region until a record that can undo the change, and that keeps
  its other entries, is synced to disk in a form that reads back. Restoring only sets it aside if
  the last table that it knows has no region that it takes for the drain's, or for another drain's
  work on top.
- **The right table.** Each reading's version is checked at run time, and none that the run can tell
  is outdated is used. Nothing is saved or written until any record on disk has been accepted. One
  with another query's digest is only accepted if the table is judged to show its drain.
- **Empty sites.** A drain only says that its site is empty, and only succeeds, if its last reading
  routes no region there, and has a usable measurement of no more than `--residual` there.
- **Previews.** A preview sends no PATCH, takes no lock and changes no file or folder. Its
  measurement is usable for the weights that it answers for, and its starting loads are the
  projected ones. It only finds nothing stuck if its final weights leave nothing at the site.
- **The first look.** A drain saves no record and sends no PATCH until its first look has found
  nothing stuck, unless it has `--anyway` or found the site closed.

### Only tested
- Steps make progress, and restoring gets all the way back, even after trials and overlapping
  drains. It ends at once after its last step.
- The planner's steps pass the safety check. One that didn't would end the run, unsent. The
  measurement's age is checked again after the record is saved.
- A trial keeps going until it's finished, relieves the neighbors alike, and counts the right
  regions as done.
- A rollback of several steps, or across another drain, is noticed. An engineer's change is told
  from another drain's. An old copy of the record can't restore a region that has newer recorded
  weights.
- Runs recover from a crash, wait out an outdated table, and give up when their patience runs out. A
  second run on the same record is refused, and so is someone else's closure.
- New records get digests that tell queries apart, the right tables count as showing a drain, and
  the query is never printed or saved.
- A drain takes the steps that its preview said, and ends at its weights and loads. A preview
  answers promptly beside a drain, and only goes by earlier weights when it may. A switched-off site
  is treated as closed.
- The options and the servers' answers are parsed rightly, and the messages and exit codes are
  right.

The tests in src/scenes run the whole program against a fake network with slow viewers and late
measurements, which checks each write, each site's real load and what it's sent in each minute. They
cover power cuts, lost replies, rollbacks and overlapping runs, and some generate networks of four
sites and up to four regions. The scripts in test/ run the built program on 20,000 regions and 200
sites with ample ramps. There a step takes a few seconds, and so does a preview of 40 steps.

To check it all, run `stet prove --thorough` and then `stet test --thorough --scripts`.
