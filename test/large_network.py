#!/usr/bin/env python3
# Drains a site, gives it a trial and restores it over a real socket, in a network of 20,000 regions and 200 sites.
# The drain's labels take the routing table past 16 MB, which is where an HTTP client's usual limit would stop it from
# being read back.
import os
import subprocess
import sys

sys.dont_write_bytecode = True
from fake_servers import Network, serve

sites = [f"edge-{n:03}.delivery.example" for n in range(200)]
weights = {
    f"region-{n}": {sites[0]: 40, **{sites[1 + (n + k * 13) % 199]: 4 for k in range(15)}} for n in range(20_000)
}
network = Network(weights, capacity=8_000_000, ramp=1_000_000_000)
serve(network, int(os.environ["PORT"]))

url = os.environ["URL"]
settings = {**os.environ, "TRAFFIC_URL": url, "ROUTING_URL": url, "ROUTING_TOKEN": "placeholder-token"}


def run(command, *extra):
    options = ["--step", "20", "--interval", "500ms", "--patience", "60s", "--records", "records"]
    subprocess.run([os.environ["PROGRAM"], command, sites[0], *options, *extra], env=settings, check=True)


run("drain")
assert all(shares[sites[0]] == 0 for shares in network.weights().values())
drained = network.weights()
run("restore", "--percent", "50")
for name, shares in network.weights().items():
    assert all(abs(2 * share - weights[name][site] - drained[name][site]) <= 1 for site, share in shares.items())
run("restore")
assert network.weights() == weights and network.closed == []
assert len(network.history) == 5
assert all(sum(shares.values()) == 100 for _, table in network.history for shares in table.values())
