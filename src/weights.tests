import ./samples { region, table_of }

test "weights that aren't whole shares of 100 are refused when they're read" {
  bad = each(
    `{}`,
    `{"fra": 60, "ams": 39}`,
    `{"fra": 60, "ams": 41}`,
    `{"fra": 110, "ams": -10}`,
    `{"fra": 59.5, "ams": 40.5}`,
    `{"fra": 50, "fra": 50}`,
  )
  expect region(bad) fails json.Error { .. }
}

test "a site that gives up its last point stays listed" {
  var de = region(`{"fra": 1, "ams": 99}`)
  de.move_point("fra", "ams")
  expect de == region(`{"fra": 0, "ams": 100}`)
}

expect region(`{"fra": 60, "ams": 40}`).weights_text() == `{"ams":40,"fra":60}`
expect table_of([("de", `{"fra": 0, "ams": 100}`)]).routes_to("ams")
expect not table_of([("de", `{"fra": 0, "ams": 100}`)]).routes_to("fra")
