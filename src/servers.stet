// The calls to the traffic server and the routing server. README.md describes both APIs.
import codec
import error
import json { Json }
import settings
import sha256
import web
import ./safety { Snapshot }
import ./traffic { Traffic }
import ./weights { Changes, Closure, Table }

// It can't be copied, so all of a run's calls go by one `least_version`.
pub unique type Servers {
  traffic: web.Client,
  routing: web.Client,
  pub readonly routing_address: Text,
  routing_query: Text? = none,  // It may hold a secret, so only its digest leaves this module.
  least_version: i128? = none,  // that the current table can have, by what's been read and written
}

// A drain's labels can double the table's size, and it still has to be readable to be restored.
const max_body = 1 << 30

pub fn Servers.from_env() -> Servers {
  traffic_url = settings.url("TRAFFIC_URL") else fail error.other("TRAFFIC_URL isn't set")
  routing_url = settings.url("ROUTING_URL") else fail error.other("ROUTING_URL isn't set")
  auth = web.bearer_from_env("ROUTING_TOKEN", routing_url)
  (address, query) = Str(routing_url).cut('?')
  Servers {
    traffic: web.Client { site: web.site(traffic_url) },
    routing: web.Client { site: web.site(routing_url), auth },
    routing_address: address.trim_suffix("/"),
    routing_query: query,
  }
}

// Tells one query from another, or from none, without showing it. It differs for each drain.
pub fn Servers.query_digest(self, drain_id: Str) -> Text {
  salted = if @routing_query is some(query) { "{drain_id}?{query}" } else { "{drain_id}" }
  codec.hex(sha256.sha256(salted))
}

pub fn Servers.has_read_table(self) -> Bool { @least_version is not none }

fn Servers.is_outdated(self, version: Int) -> Bool {
  @least_version is some(least) and version < least
}

// A call that went wrong in a way that may pass. If it was a write, it may have been carried out.
// After a conflict it can't be any more, so the routing table says whether it was.
pub data Setback { reason: LogLine, is_conflict: Bool = false }

// A call that will keep being refused.
pub data Refusal { reason: LogLine }

// Adds the latest measurement to a table that has just been read.
pub fn Servers.measure(self, take table: Table) -> Snapshot {
  claim before web.Client.request(_, _, call) { call.method == "GET" }
  claim never uses Http except [web.Client.request]

  traffic = @read_traffic()
  Snapshot { table, traffic, taken_at: Clock.now() }
}

fn Servers.read_traffic(self) -> Traffic {
  read<Traffic>(@traffic, "/traffic") catch e { fail_call("can't read the traffic", e) }
}

pub fn Servers.read_table(edit self) -> Table {
  // **No outdated table gets out,** and one that does makes every earlier version outdated.
  claim if succeeds {
    not (old self).is_outdated(result.version)
      and every version: Int { @is_outdated(version) == (version < result.version) }
  }

  claim if fails { @least_version == old @least_version }
  claim before web.Client.request(_, _, call) { call.method == "GET" }
  claim never uses Http except [web.Client.request]

  table = read<Table>(@routing, "/routing") catch e { fail_call("can't read the weights", e) }
  if @is_outdated(table.version) {
    fail Setback { reason: "the routing server gave an outdated table" }
  }

  @least_version = i128(table.version)
  table
}

fn read<T: Json + Owned>(api: web.Client, path: Url) -> T {
  // Only reads are retried here. A write that has to wait is planned again from new readings.
  retry = web.Retry { max_attempts: 3, time_limit: 30s }
  call = web.Request { headers: [("cache-control", "no-cache")], max_body, decompress: true }
  web.Client { ..api, retry }.request(path, call).parse_json<T>()
}

data Patch is Json { regions: Changes? = none, closed: List<Closure>? = none }

// Both writes take effect only if the routing table is still `table`.
pub fn Servers.write_weights(edit self, table: Table, changes: Changes) {
  // **No lost update.** What's sent is exactly `changes`, on condition of `table`'s version.
  claim before web.Client.request(_, _, call) {
    is_conditional_patch(call, table.version, Patch { regions: changes })
  }

  // It's sent once, and is only called a conflict if the server refused that version.
  claim web.Client.request.calls.size <= 1
  claim if succeeds { web.Client.request returned _ }
  claim if fails Setback(setback) and setback.is_conflict {
    any web.Client.request(_, _, _) failed e { e.code == "412" }
  }

  claim outdates(self, old self, table, succeeds)
  claim never uses Http except [web.Client.request]

  @write(table.version, Patch { regions: changes })
}

pub fn Servers.write_closures(edit self, table: Table, closed: [Closure]) {
  // Closing or reopening a site changes no region.
  claim before web.Client.request(_, _, call) {
    is_conditional_patch(call, table.version, Patch { closed: copy closed })
  }

  claim outdates(self, old self, table, succeeds)
  claim never uses Http except [web.Client.request]

  @write(table.version, Patch { closed: copy closed })
}

fn Servers.write(edit self, version: Int, patch: Patch) {
  (body, tag) = (json.encode(patch), "\"{version}\"")
  call = web.Request { method: "PATCH", headers: [("if-match", tag)], body: :json(body) }
  _ = @routing.request("/routing", call) catch e {
    if e.code == "412" {
      fail Setback { reason: "someone else has just changed the routing table", is_conflict: true }
    }

    fail_call("the routing server didn't confirm the change", e)
  }

  if not @is_outdated(version) { @least_version = i128(version) + 1 }
}

// A confirmed write makes the table that it replaced outdated, and every earlier one.
spec fn outdates(now: Servers, was: Servers, replaced: Table, is_confirmed: Bool) -> Bool {
  every version: Int {
    now.is_outdated(version)
      == (was.is_outdated(version) or (is_confirmed and version <= replaced.version))
  }
}

spec fn is_conditional_patch(call: web.Request, version: Int, patch: Patch) -> Bool {
  call.method == "PATCH"
    and call.headers is [(header, tag)]
    and header == "if-match"
    and tag == "\"{version}\""
    and call.body is :json(body)
    and json.spells(body, patch)
}

// Fails with a Refusal if trying again can't help, and otherwise with a Setback.
fn fail_call(what: LogLine, e: error.Error) -> never {
  if e.code.to_int() is some(300..=499) and e.code is not "408" | "409" | "429" {
    fail Refusal { reason: "{what}: {e}" }
  }

  fail Setback { reason: "{what}: {e}" }
}
