import ./samples { region, site, table_of, traffic_of }

// Projects ams, when de's 1,000 Mbps are measured as `at_ams` there and the rest at fra.
fn ams_outlook(at_ams: Mbps, weights_json: Str, changes: Changes = Map()) -> Outlook {
  ams = site(0, "\{\"de\": {at_ams}, \"unrouted\": 7\}")
  traffic = traffic_of([("fra", site(0, "\{\"de\": {1000 - at_ams}\}")), ("ams", ams)])
  table = table_of([("de", weights_json)])
  demands = traffic.demands(table)
  expect traffic.projections(demands, table)["ams"]
    == traffic.outlook("ams", demands, table, Map()).projected
  traffic.outlook("ams", demands, table, changes)
}

test "a site whose viewers have settled projects to what's measured" {
  expect ams_outlook(400, `{"fra": 60, "ams": 40}`) == Outlook { projected: 407_00, gain: 0 }
}

test "a shift that isn't measured yet is counted" {
  expect ams_outlook(400, `{"fra": 30, "ams": 70}`) == Outlook { projected: 707_00, gain: 0 }
}

test "viewers who linger are counted" {
  expect ams_outlook(400, `{"fra": 100, "ams": 0}`) == Outlook { projected: 407_00, gain: 0 }
}

test "a step comes on top of the shifts before it" {
  step: Changes = Map.of_pairs([("de", region(`{"fra": 25, "ams": 75}`))])
  expect ams_outlook(400, `{"fra": 30, "ams": 70}`, step)
    == Outlook { projected: 757_00, gain: 50_00 }
}
