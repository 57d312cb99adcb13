import ./samples { region, table_of }

fn servers() -> Servers {
  Servers {
    traffic: web.Client { site: web.site("https://traffic.example") },
    routing: web.Client { site: web.site("https://routing.example") },
    routing_address: "https://routing.example",
  }
}

fn write_de() {
  changes: Changes = Map.of_pairs([("de", region(`{"ams": 100}`))])
  var both = servers()
  both.write_weights(table_of([("de", `{"fra": 100}`)]), changes)
}

test "a write names the version that it was planned from, and only what it changes" {
  var http = web.FakeHttp { replies: [web.reply(204)] }
  with Http = edit http { write_de() }
  expect http.sent[0].header("if-match") == `"1"`
  expect http.sent[0].body == `{"regions":{"de":{"weights":{"ams":100},"label":""}}}`.bytes
}

test "a write that may work later is a setback, and isn't sent again" {
  var http = web.FakeHttp { replies: [web.reply(each(408, 409, 412, 429, 500, 503))] }
  with Http = edit http { expect write_de() fails Setback { .. } }
  expect http.sent.size == 1
}

test "a write that won't ever work is a refusal" {
  with Http = web.FakeHttp { replies: [web.reply(each(301, 400, 401, 403, 404))] } {
    expect write_de() fails Refusal { .. }
  }
}

test "any version will do at first, and is outdated once a write on it has been confirmed" {
  version = each(Int.min_value(), -1, 0, Int.max_value())
  var both = servers()
  table = web.reply(200, json.encode(Table { ..table_of([]), version }))
  with Http = web.FakeHttp { replies: [table, web.reply(504), table, web.reply(204), table] } {
    expect both.write_closures(both.read_table(), []) fails Setback { .. }
    both.write_closures(both.read_table(), [])
    expect both.read_table() fails Setback { .. }
  }
}

test "a reading that makes no sense is never used" {
  body = each(
    "<html>",
    `{"measured_at": "2027-03-01T09:00:00Z", "sites": {"fra": {"capacity": 9, "ramp": 9}}}`,
    `{"measured_at":"2027-03-01T09:00:00Z","sites":{"a":{"capacity":9,"ramp":9,"load":{"b":-1}}}}`,
  )
  with Http = web.FakeHttp { replies: [web.reply(200, body)] } {
    expect servers().read_traffic() fails Setback { .. }
  }
}
