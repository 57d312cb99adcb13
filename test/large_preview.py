#!/usr/bin/env python3
# Previews a drain of 40 steps over a real socket, in a network of 20,000 regions and 200 sites.
import os
import subprocess
import sys

sys.dont_write_bytecode = True
from fake_servers import Network, serve

weights = {f"region-{n}": {"fra": 40, **{f"edge-{(n + k * 13) % 199}": 12 for k in range(5)}} for n in range(20_000)}
network = Network(weights, capacity=8_000_000, ramp=1_000_000_000, demand=100)
serve(network, int(os.environ["PORT"]))

url = os.environ["URL"]
settings = {**os.environ, "TRAFFIC_URL": url, "ROUTING_URL": url, "ROUTING_TOKEN": "placeholder-token"}
files = os.listdir()
command = [os.environ["PROGRAM"], "preview", "fra", "--step", "1"]
run = subprocess.run(command, env=settings, check=True, stdout=subprocess.PIPE, text=True, timeout=15)

lines = run.stdout.splitlines()
assert [line.split()[0] for line in lines[:-1]] == ["Region"] * 20_000 + ["Site"] * 199
assert lines[-1] == "Draining fra would finish: 40 steps, 1200 seconds."
assert network.version == 1 and os.listdir() == files
