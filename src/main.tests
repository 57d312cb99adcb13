// A scene runs the real main against the fake network, on a simulated disk and clock. The scenes
// are in src/scenes, by subject, along with that network and the helpers that they share.
import server/scenarios { Peers, peer_address, run_command }
import ./scenes/network { Network }

with scenarios
with Peers = Network.new()

pub fn with_network(story: fn()) {
  settings: [Str] = [
    "TRAFFIC_URL={peer_address("traffic")}",
    "ROUTING_URL={peer_address("routing")}",
    "ROUTING_TOKEN=placeholder-token",
  ]
  scenarios.run(main, autostart: false, settings: settings, story)
}

test "a bad option or setting exits with 2" {
  with_network(() => {
    command = each(
      "drain",
      "drain fra --step 0",
      "drain fra --interval 0s",
      "drain fra --interval 1h",
      "drain fra --headroom 100",
      "drain fra --headroom -1",
      "drain fra --headroom 2.5",
      "restore fra --headroom 20",
      "preview fra --headroom 100",
      "preview fra --anyway",
      "restore fra --percent 0",
      "restore fra --percent 101",
      "restore fra --percent 2.5",
      "drain fra --percent 50",
      "preview fra --percent 50",
      "ROUTING_URL=nonsense drain fra",
    )
    expect run_command(command).exit_code == 2
  })
}
