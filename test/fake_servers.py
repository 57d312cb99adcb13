"""A small traffic server and routing server on one loopback port, for the scripts and for a demo.

Usage: python3 test/fake_servers.py PORT. It stops by itself after ten minutes.
"""
import datetime
import http.server
import json
import sys
import threading
import time


def timestamp(seconds):
    return datetime.datetime.fromtimestamp(seconds, datetime.timezone.utc).isoformat()


class Network:
    """Every region has `demand` Mbps of viewers, who follow the weights a second after a change."""

    def __init__(self, weights, capacity, ramp, demand=1000):
        self.regions = {name: {"weights": shares} for name, shares in weights.items()}
        self.capacity, self.ramp, self.demand = capacity, ramp, demand
        self.version, self.changed_at, self.closed = 1, 0, []
        self.history = [(0, weights)]
        self.lock = threading.Lock()

    def weights(self):
        return {name: region["weights"] for name, region in self.regions.items()}

    def traffic(self):
        now = time.time()
        followed = [weights for at, weights in self.history if at <= now - 1][-1]
        sites = {}
        for region, shares in followed.items():
            for name, share in shares.items():
                site = sites.setdefault(name, {"capacity": self.capacity, "ramp": self.ramp, "load": {}})
                site["load"][region] = share * self.demand // 100
        return {"measured_at": timestamp(now), "sites": sites}

    def routing(self):
        changed_at = timestamp(self.changed_at)
        return {"version": self.version, "changed_at": changed_at, "closed": self.closed, "regions": self.regions}

    def apply(self, patch):
        self.version += 1
        self.closed = patch.get("closed", self.closed)
        if patch.get("regions"):
            self.regions = {**self.regions, **patch["regions"]}
            self.changed_at = time.time()
            self.history.append((self.changed_at, self.weights()))


def serve(network, port):
    class Handler(http.server.BaseHTTPRequestHandler):
        def do_GET(self):
            with network.lock:
                body = {"/traffic": network.traffic, "/routing": network.routing}[self.path]()
            self.reply(200, body)

        def do_PATCH(self):
            patch = json.loads(self.rfile.read(int(self.headers["Content-Length"])))
            with network.lock:
                is_current = self.headers["If-Match"] == f'"{network.version}"'
                if is_current:
                    network.apply(patch)
            self.reply(200 if is_current else 412, {})

        def reply(self, status, value):
            body = json.dumps(value).encode()
            self.send_response(status)
            self.send_header("Content-Length", str(len(body)))
            self.end_headers()
            self.wfile.write(body)

        def log_message(self, *_):
            pass

    server = http.server.ThreadingHTTPServer(("127.0.0.1", port), Handler)
    threading.Thread(target=server.serve_forever, daemon=True).start()


if __name__ == "__main__":
    demo = {"de": {"fra": 60, "ams": 40, "lon": 0}, "nl": {"fra": 30, "ams": 60, "lon": 10}}
    serve(Network(demo, capacity=1500, ramp=30000), int(sys.argv[1]))
    time.sleep(600)
