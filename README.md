# sitedrain
Empties a video delivery site for maintenance, and later brings its viewers back. It reads traffic
from one HTTP server and edits routing weights on another, a few points at a time.

    sitedrain preview SITE   # says what a drain would do, and changes nothing
    sitedrain drain SITE     # closes the site, shifts its regions away, and waits until it's empty
    sitedrain restore SITE   # reopens it, and shifts them back

It needs `TRAFFIC_URL`, `ROUTING_URL` and `ROUTING_TOKEN`. The token goes only to the routing
server, which has to be on https or on this machine.

| Option | Default | |
|-|-|-|
| `--step N` | 5 | The most points of weight that a step moves in each region |
| `--interval TIME` | 30s | The least time between steps |
| `--max-age TIME` | 2m | How old a measurement may be |
| `--patience TIME` | 30m | Give up after this long without progress |
| `--records FOLDER` | drains | Where the record for restoring is kept, as SITE.json |
| `--residual MBPS` | 0 | For `drain`: how much lingering traffic still counts as empty. `preview` accepts it too |
| `--headroom N` | 0 | For `drain` and `preview`: the percentage of each site's capacity to leave free, from 0 to 99 |
| `--anyway` | | For `drain`: start without a preview. Each step is still checked |
| `--percent N` | 100 | For `restore`: how much of the site's old weight to bring back, from 1 to 100. Less than 100 is a trial |

It exits with 0 when it's done, 1 if it stopped unfinished, 2 for a bad option or setting, 3 if it
restored all but some regions that someone else had changed, which it lists, and 4 if a drain would
stall. Any command can be interrupted and run again, and a half-done drain can be restored.

A restoring or a trial ends as soon as its last step is confirmed, and reports on the table as that
step left it. The next run waits out the rest of the interval, by the table's `changed_at`.

A record belongs to the `ROUTING_URL` that it was made under. With another host, path or query, all
commands exit with 1 and touch nothing. Queries are compared as written, and having none counts as
one. So that a key can be replaced, another query is accepted if, when the run starts, the table
shows that drain's closure or one of its labels. A record from before queries were compared opens
under any. Of the query, a record holds only a salted SHA-256 digest. That can't be read back, but a
guess can be checked against it, so a key should be long and random.

## Previews
A preview waits for a recent, complete measurement of the weights. It then works out a drain's steps
as if every later measurement gave the same figures.

    $ sitedrain preview fra
    Region de: ams=70 fra=30
    Site ams: 400 to 700 of 700 Mbps
    Stuck: region de can't move, as ams would be over its capacity.
    Draining fra would stall: 6 steps, 300 Mbps left.

It gives the final weights of each region that's routed to the site, then each receiving site's
projected load, now and at the end, and its capacity, and then why any region is stuck. If none is,
the verdict is like "Draining fra would finish: 12 steps, 360 seconds."

`drain` makes the same preview first. If it would stall, it prints it all and exits with 4, having
sent nothing and written no record. Otherwise it prints the verdict and goes on. It skips this look
with `--anyway`, or if it's carrying on a drain whose closure is still in the table.

A preview has its limits:
- Demand may change, so a drain that was to finish can still stall. Headroom leaves a margin at the
  receiving sites. It isn't remembered, so give it to each run.
- The time is the steps times the interval. It leaves out lingering viewers and late measurements.
- Another arrangement may fit where a drain would stall.
- Steps follow the order in which the table lists regions and weights. If the routing server changes
  that order, a drain may differ from its preview.

A preview can run beside a drain or a restoring, and answers once a step of that run has been
measured. If the table has changed just once since the preview last read it, and only after a
recent, complete measurement of those earlier weights, it answers for those weights. Otherwise it
waits for the next measurement. So it can still miss them all if the table changes twice between its
readings, which are up to 5 s apart, or if a change raises the version by more than 1. A drain's
first look always waits until the current weights have been measured, and have stood for an
interval.

## Trials
A trial sends a site some of its viewers, so that you can watch it before it gets the rest.

    $ sitedrain restore fra --percent 25
    Reopened fra.
    Shifted 1 region: the weights of fra went from 0 to 5 points in all.
    Shifted 1 region: the weights of fra went from 5 to 10 points in all.
    Shifted 1 region: the weights of fra went from 10 to 15 points in all.
    Restored fra to 25% in 1 of 1 regions.

It stops in each region once the site has that percentage of its old weight, rounded down. The old
weights are those that a full restoring would go back to. Where the site has that much already, it
takes no step, so a smaller percentage doesn't take viewers away. Each site that's above its old
weight when the run starts gives back the same fraction of that excess, to within a point. Regions
that someone else has changed are listed, don't count as done, and make it exit with 3.

**After a trial the site is open, so another drain may send it viewers,** beyond the percentage.
The record stays, so another trial, a full restoring or a new drain can follow.

## Try it
`stet build` writes the program to tmp/main, and `stet release` writes one to ship to out/.

    python3 test/fake_servers.py 8471 &
    sleep 1
    export TRAFFIC_URL=http://127.0.0.1:8471 ROUTING_URL=http://127.0.0.1:8471 ROUTING_TOKEN=demo
    tmp/main preview fra --step 20 --interval 1s
    tmp/main drain fra --step 20 --interval 1s
    tmp/main restore fra --percent 25 --step 20 --interval 1s
    tmp/main restore fra --step 20 --interval 1s
    kill $!

## The servers
`GET /traffic` on the traffic server gives each site's capacity, its `ramp`, which is how much new
traffic it can warm up to in a minute, and its load by region. All are whole Mbps, up to a billion.

    {"measured_at": "2027-01-07T09:00:00Z",
     "sites": {"fra": {"capacity": 2000, "ramp": 400, "load": {"de": 600}},
               "ams": {"capacity": 1500, "ramp": 400, "load": {"de": 400}}}}

It has to send its zeros: each region needs a figure at every site that it lists, even with a weight
of 0. While one is missing, no step is taken or previewed, and no site is called empty. The run
waits within its patience, and names the site and the region. But a site with no weight in any
region may be left out altogether, as when it's switched off. It holds nothing up, is sent nothing,
and isn't called empty. Viewers who linger there go uncounted. A drain takes the same steps as if
such a site were closed, and the same goes for one that's reported with a capacity of 0.

`GET /routing` on the routing server gives the current table. `changed_at` is when any weights last
changed. A region can be sent to any site that it lists, even with a weight of 0, unless it's
closed.

    {"version": 7, "changed_at": "2027-01-07T08:00:00Z",
     "closed": [{"site": "lon", "by": "a drain's id"}],
     "regions": {"de": {"weights": {"fra": 60, "ams": 40, "lon": 0}, "label": ""}}}

`PATCH /routing` has `If-Match: "7"`, and either `regions`, to replace the ones that it names, or
`closed`, to replace that list. The server answers 412 if the version isn't current. Otherwise it
applies the whole patch at once and raises the version, even if nothing differs. It only has to
store `closed` and the labels, and to replace a region's label whenever anyone writes that region.

A table is **outdated**, as one from a replica may be, if its version is lower than one that the run
has read, or no higher than one that the run's own confirmed write replaced. No command concludes
anything from it. It says "the routing server gave an outdated table" and waits within its patience.
If it gives up, it exits with 1 and keeps the record. A run's first reading can't be checked, so a
preview's answer, a drain's first look or a refusal to start may still go by an old table.

A site's **projected load** takes, for each region, the larger of what's measured there and the
region's whole traffic times the site's weight. So it counts both the viewers who linger and those
who have yet to arrive. It supposes that each region's traffic stays as it was measured.

A site's **limit** is exactly 100 − N percent of its capacity, where N is the headroom. Restoring
keeps none.

A site's **ramp** is a limit on every minute. So a step gives a site at most its ramp divided by the
most steps that can fall in a minute, which is 60 seconds over the interval, rounded up. The limit
counts traffic when it's routed, not when it arrives, and doesn't hold across runs with different
intervals.

## What's proved, and what's tested
The proofs are about what one run reads, saves and sends. They take the servers' answers as true.

A drain leaves a label on each region that it writes, by which its record later *recognizes* the
region as the drain's own. A step is *confirmed* once the routing server answers that it was made.
A region's *recorded weights* are those that restoring goes back to. If an engineer or another drain
changes a region and it's then drained further, their weights become the recorded ones.

**Weights total 100.** A region is checked when it's read, and every change is proved to keep its
weights whole and their total 100.

**Limits and warm-up** are checked at run time, on every step. It's proved that no weights are
written without passing that check, and what passing means:
- Each site that gains weight is open, is projected to stay within its limit, and gains no more
  in that step than its share of its ramp. Such steps, an interval apart, never add up to more than
  the ramp in a span shorter than a minute, so long as the ramp stays the same.
- The measurement is *usable*: it was recent when it was read, is later than the last change, and
  has a figure for each region at every site that the region lists, unless that site is left out and
  has no weight.

The projection can't see demand that rises after the measurement, or viewers whose figure may be
left out and is. It's only tested that the measurement's age is checked again after the record is
saved, and that the planner's steps pass the check. One that didn't would end the run, unsent.

It's proved that once a step is confirmed or left in doubt, a run waits an interval or ends. The
next run's first step is timed from `changed_at`, and so is one after a step that the routing server
made late. So those gaps are only as exact as that server's clock.

**Steps are small.** It's proved that a step moves at most `--step` points in a region, that a drain
takes weight only off its own site, and that restoring only moves each weight toward the recorded
one, and never past it. It's only tested that steps make progress, and that restoring gets there.

**A trial stops at its percentage.** It's proved that:
- No step of a trial leaves the site above that percentage of its recorded weight, in any region
  that the step changes.
- A table only counts as a finished trial if the site has at least that much, rounded down, in
  every region that the record recognizes.
- A trial never sets the record aside, and the record recognizes whatever it writes.

The recorded weight may be one that another drain gave the site, and far above its usual one. It's
only tested that a trial keeps going until it's finished, that the neighbors are relieved alike,
which regions are counted as done, and that a full restoring gets back to the old weights after a
series of trials and drains.

**An engineer's change is left alone.** It's proved that:
- Restoring only changes regions that the record recognizes as the drain's own.
- A region stops being recognized if its weights are changed under the same label, if its label no
  longer names the drain, or if it's given another region's label. That last case doesn't cover
  regions that were drained by a release whose labels didn't name the region.
- When a step is confirmed, the record stops recognizing what that step replaced, even with its
  label.
- The record doesn't go back to a region's earlier recorded weights while it says that confirmed
  steps from later ones still stand.
- Each write sends exactly its step, with `If-Match` on the version that the step was planned from,
  which is the latest one read. No other call sends weights.

The routing server has to honor `If-Match`. It's only tested that a rollback of several steps is
noticed, that the record is right about which steps still stand after any series of runs, and that
an old copy of the record doesn't recognize a region that has newer recorded weights.

**Clear the label when you roll a region back.** If you put its earlier label back too, restoring
overwrites the rollback when:
- The step that you undid was never confirmed and recorded.
- You undid nothing but another site's drain, which counts as restoring that drain.
- You undid another site's drain and this site's steps on top of it, and the record can't say that
  those steps still stood. Either an older release took them, or restoring has sent the step that
  undoes the last of them, and no answer or reading has shown that it wasn't made.

**The record comes first.** It's proved that a drain changes no region until a record has been
synced to SITE.json, in a form that reads back, and that this record:
- Holds the region's weights as they were just read, or, if the drain wrote the region last, the
  ones that it held already. If another drain wrote it last, it holds both. If an engineer changed
  what the drain's confirmed steps had left, it holds only their weights to go back to.
- Will recognize the new weights as the drain's own.
- Keeps every other entry, from the file that was loaded and from each step that may have been made.
  A step that's answered with a conflict only counts as unmade if a later version shows none of it.

It's also proved that restoring only sets the record aside if it recognizes no region, and finds
none that another drain has changed since, in the table as it last read it or as its confirmed step
left that. Telling another drain's change from an engineer's, going back to the earlier recorded
weights once that drain is restored, ending at once after the last step, the lock against a second
run, and recovery after a crash are only tested.

**An outdated table is never used.** Each reading's version is checked at run time. It's proved that
the one call that reads the table gives none that's known to be outdated, and that each reading and
each confirmed write makes just the right versions outdated. It's only tested that the commands then
wait, and how they give up.

**A record stays with its table.** It's proved that a run saves, sets aside and writes nothing until
it has accepted the record on disk, if there is one, and that a record with another query's digest
is only accepted after a reading that's judged to show its drain. It's only tested that a new record
gets a digest, that digests tell queries apart, what counts as showing a drain, and that the query
is never printed or saved.

**Empty means empty.** It's proved that a drain only says that the site is empty, and only succeeds,
if its last reading shows no region routed to the site that the command line named, and no more than
`--residual` there, in a usable measurement. That doesn't count viewers who were sent there just
before, as by a trial, and have yet to show in the figures.

**A preview changes nothing.** It's proved that it sends no PATCH, takes no lock, and creates or
alters no file or folder. It's also proved that its measurement is usable for the weights that it
answers for. How soon it answers, and when it may go by earlier weights, are only tested.

**A drain looks first.** It's proved that:
- A drain saves no record and sends no PATCH until a preview of its site, with its options and a
  usable measurement, has found nothing stuck, unless it has `--anyway` or found the site closed.
- A preview only finds nothing stuck if its final weights leave nothing at the site.
- Each site's starting load in a preview is its projected load.

It's only tested that a drain takes the steps that its preview said and ends at its weights, though
both use one planner. The loads at the end, the printed lines, exit code 4, refusing someone else's
closure and treating a switched-off site as closed are only tested too.

**The tests** run the whole program against a fake network with slow viewers and late measurements,
which checks each write, each site's real load and what it's sent in each minute. They cover power
cuts, rollbacks and every answer that a step can get on one fixed network. They also use generated
networks of four sites and up to four regions of unequal size. There intervals vary, demand changes,
engineers edit weights and figures or sites go unreported, or runs overlap, are killed and lose
their replies, or trials and drains take turns, or the figures stand still and a drain is compared
with its preview. Other tests generate rollbacks into stacks of drains, outdated readings, and the
timing of a preview beside a drain. Parsing the options and the servers' answers, patience, the
messages' words and restoring's exit code are only tested. Scripts run the built program on 20,000
regions and 200 sites, with up to 16 in a region. There a step takes a few seconds, and so does a
preview of 40 steps.
