# sitedrain
Empties a video delivery site for maintenance, and later brings its viewers back. It reads traffic
from one HTTP server and edits routing weights on another, a few points at a time.

    sitedrain drain SITE     # closes the site, shifts its regions away, and waits until it's empty
    sitedrain restore SITE   # reopens it, and shifts them back

It needs `TRAFFIC_URL`, `ROUTING_URL` and `ROUTING_TOKEN`. The token goes only to the routing
server, which has to be on https or on this machine.

| Option | Default | |
|-|-|-|
| `--step N` | 5 | The most points of weight that a step moves in each region |
| `--interval TIME` | 30s | The least time between steps |
| `--max-age TIME` | 2m | How old a measurement may be |
| `--patience TIME` | 30m | Give up after this long without progress |
| `--records FOLDER` | drains | Where the record for restoring is kept, as SITE.json |
| `--residual MBPS` | 0 | For `drain`: how much lingering traffic still counts as empty |

It exits with 0 when it's done, 1 if it stopped unfinished, 2 for a bad option or setting, and 3 if
it restored all but some regions that someone else had changed, which it lists. Either command can
be interrupted and run again, and a half-done drain can be restored.

## Try it
`stet build` writes the program to tmp/main, and `stet release` writes one to ship to out/.

    python3 test/fake_servers.py 8471 &
    sleep 1
    export TRAFFIC_URL=http://127.0.0.1:8471 ROUTING_URL=http://127.0.0.1:8471 ROUTING_TOKEN=demo
    tmp/main drain fra --step 20 --interval 1s
    tmp/main restore fra --step 20 --interval 1s
    kill $!

## The servers
`GET /traffic` on the traffic server gives each site's capacity, its `ramp`, which is how much new
traffic it can warm up to in a minute, and its load by region. All are whole Mbps, up to a billion.
Every routed region has to be in some site's load, even as 0, or both commands wait until it is. It
counts as 0 at the sites that leave it out.

    {"measured_at": "2027-01-07T09:00:00Z",
     "sites": {"fra": {"capacity": 2000, "ramp": 400, "load": {"de": 600}},
               "ams": {"capacity": 1500, "ramp": 400, "load": {"de": 400}}}}

`GET /routing` on the routing server gives the current table. `changed_at` is when any weights last
changed. A region can be sent to any site that it lists, even with a weight of 0, unless it's closed.

    {"version": 7, "changed_at": "2027-01-07T08:00:00Z",
     "closed": [{"site": "lon", "by": "a drain's id"}],
     "regions": {"de": {"weights": {"fra": 60, "ams": 40, "lon": 0}, "label": ""}}}

`PATCH /routing` has `If-Match: "7"`, and either `regions`, to replace the ones that it names, or
`closed`, to replace that list. The server answers 412 if the version isn't current. Otherwise it
applies the whole patch at once and raises the version, even if nothing differs. It only has to
store `closed` and the labels, and to replace a region's label whenever anyone writes that region.

A site's **projected load** takes, for each region, the larger of what's measured there and the
region's whole traffic times the site's weight. So it counts both the viewers who linger and those
who have yet to arrive. It supposes that each region's traffic stays as it was measured.

## What's proved, and what's tested
Proved:
- Every region that's read or written has whole-number weights that total 100.
- No weights are written without passing the safety check, which runs on every step. If a step
  passes, each site that gains weight is open, is projected to stay within its capacity, and gains
  no more than its ramp allows. The measurement is recent, is later than the last change, and has
  every site that has weight and every routed region.
- A restoring step only changes regions whose label is the one that the record gives for their
  current weights. That an engineer's change breaks this match, and that the write is conditional
  on the version, are only tested.
- A drain changes no region until a record with an entry for that region has been saved.
- A drain only succeeds once it has seen that no region is routed to the site, and such a
  measurement shows no more than the residual there.

Only tested: that the planner's steps are small, make progress and pass the check (if one didn't,
the program would stop without sending it), that restoring reaches the old weights, the HTTP calls,
and the messages. Tests run the program against a fake network with slow viewers and late
measurements, through kills, power cuts, lost replies and two drains at once. A script runs the
built program on 20,000 regions and 200 sites, where a step takes a few seconds.
