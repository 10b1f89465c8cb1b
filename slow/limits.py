#!/usr/bin/env python3
"""Runs the largest inputs that the limits allow through the built server, and prints the times.

Usage: slow/limits.py PROGRAM PORT
"""
import json
import os
import re
import subprocess
import sys
import tempfile
import time
import urllib.error
import urllib.request
from concurrent.futures import ThreadPoolExecutor
from contextlib import contextmanager
from pathlib import Path

PROGRAM, PORT = sys.argv[1:]
LONGEST_CM = 200_000_000
HEADER = "from_m,to_m,roughness_iri,rutting_mm\n"
MARKED_HEADER = HEADER.replace("\n", ",reference_point\n")
NOTED_HEADER = HEADER.replace("\n", ",notes\n")


def must(reply, *statuses):
    assert reply[0] in statuses, (reply[0], reply[1][:300])
    return reply[1]


class Client:
    """Sends requests as one account, or with no token as a stranger."""

    def __init__(self, token=None):
        self.headers = {"authorization": f"Bearer {token}"} if token else {}

    def call(self, method, path, body=None, content_type="application/json"):
        data = json.dumps(body).encode() if isinstance(body, dict) else body
        headers = self.headers | {"content-type": content_type}
        request = urllib.request.Request(f"http://127.0.0.1:{PORT}{path}", data, headers, method=method)
        try:
            with urllib.request.urlopen(request, timeout=300) as reply:
                return reply.status, reply.read()
        except urllib.error.HTTPError as refusal:
            return refusal.code, refusal.read()

    def get(self, path):
        return must(self.call("GET", path), 200)

    def define(self, route, lanes, points):
        definition = {"start_cm": 0, "end_cm": LONGEST_CM, "lanes": lanes, "reference_points": points}
        must(self.call("PUT", f"/routes/{route}", definition), 204)

    def upload(self, name, route, lane, start, intervals, **more_fields):
        rows = "".join(f"{begin / 100:.2f},{end / 100:.2f},99.999,999.999\n" for begin, end in intervals)
        return self.upload_file(name, route, lane, start, HEADER + rows, **more_fields)

    def upload_file(self, name, route, lane, start, contents, **more_fields):
        fields = {"route": route, "lane": lane, "direction": "forward", "date": "2026-06-01", "start": start}
        parts = [f'name="{field}"\r\n\r\n{value}' for field, value in (fields | more_fields).items()]
        parts.append(f'name="file"; filename="run.csv"\r\n\r\n{contents}')
        body = "".join(f"--part\r\nContent-Disposition: form-data; {part}\r\n" for part in parts) + "--part--\r\n"
        return self.call("PUT", f"/runs/{name}", body.encode(), "multipart/form-data; boundary=part")

    def merged_lanes(self, route):
        for _ in range(3_000):
            lanes = json.loads(self.get(f"/routes/{route}/lanes"))["lanes"]
            if all(lane["status"] == "merged" for lane in lanes):
                return lanes
            time.sleep(0.1)
        raise AssertionError(f"never merged: {lanes}")


def log_in(name):
    reply = must(Client().call("POST", "/login", {"name": name, "password": "a long secret"}), 200)
    return Client(json.loads(reply)["token"])


def join(name, district):
    account = {"name": name, "password": "a long secret", "district": district}
    must(log_in("admin").call("POST", "/engineers", account), 201)
    return log_in(name)


def timed(label, work):
    began = time.monotonic()
    result = work()
    print(f"{label}: {time.monotonic() - began:.2f} s", flush=True)
    return result


def check(client, route, measured_cm, spans):
    assert all(lane["measured_cm"] == measured_cm for lane in client.merged_lanes(route))
    must(client.call("POST", f"/routes/{route}/merge", b""), 202)
    timed(f"{route}, merge", lambda: client.merged_lanes(route))
    timed(f"{route}, page", lambda: client.get(f"/routes/{route}/lanes/1?limit=10000"))
    sheet = timed(f"{route}, download", lambda: client.get(f"/routes/{route}/condition.csv"))
    assert sheet.count(b"\n") == spans + 1, sheet.count(b"\n")
    timed(f"{route}, gaps", lambda: client.get(f"/routes/{route}/condition.csv?status=gap"))


def most_lanes(ann):
    lanes = [str(number) for number in range(1, 33)]
    ann.define("wide", lanes, {"west": 0})
    for lane in lanes:
        intervals = ((at, at + 1_000) for at in range(0, LONGEST_CM, 1_000))
        must(ann.upload(f"wide-{lane}", "wide", lane, "west", intervals), 202)
    check(ann, "wide", LONGEST_CM, 32 * 200_000)


def most_spans(ann):
    """A lane with all the runs and readings that it may have, where each later reading splits a section."""
    ann.define("fragmented", ["1"], {str(run): run * 200_000 + 10 * (run > 0) for run in range(1_000)})
    must(ann.upload("base", "fragmented", "1", "0", ((at, at + 1_000) for at in range(0, LONGEST_CM, 1_000))), 202)
    intervals = [(at + 10, at + 60) for at in range(0, 180_100, 100)]
    for run in range(1, 1_000):
        must(ann.upload(f"part-{run}", "fragmented", "1", str(run), intervals), 202)
    must(ann.upload("one-too-many", "fragmented", "1", "0", intervals[:1]), 409)
    check(ann, "fragmented", LONGEST_CM, 200_000 + 2 * 999 * 1_801)

    # Once the short runs are preferred, a correction of the long one hides none of them.
    for run in range(1, 1_000):
        must(ann.upload(f"part-{run}", "fragmented", "1", str(run), intervals, preferred="true"), 202)
    must(ann.upload("base", "fragmented", "1", "0", ((at, at + 1_000) for at in range(0, LONGEST_CM, 1_000))), 202)
    check(ann, "fragmented", LONGEST_CM, 200_000 + 2 * 999 * 1_801)
    runs = json.loads(timed("fragmented, runs", lambda: ann.get("/routes/fragmented/runs")))["runs"]
    assert [run["name"] for run in runs if not run["preferred"]] == ["base"] and len(runs) == 1_000


def most_rows_in_a_file(ann):
    ann.define("dense", ["1"], {"west": 0})
    intervals = [(at, at + 1) for at in range(1_000_000)]
    for step in "upload", "correction":
        timed(f"dense, {step}", lambda: must(ann.upload("dense", "dense", "1", "west", intervals), 202))
    check(ann, "dense", 1_000_000, 1_000_001)
    timed("dense, withdrawal", lambda: must(ann.call("DELETE", "/runs/dense"), 204))


def latest_stop(ann):
    """The longest route's run goes on for 500 m, and empty rows fill the rest of the largest upload."""
    ann.define("late", ["1"], {"west": 0})
    rows = "".join(f"{at},{at + 10},1,1\n" for at in range(0, 2_000_500, 10))
    contents = HEADER + rows
    contents += ",,,\n" * (((32 << 20) - 1_024 - len(contents)) // 4)
    reply = timed("late, upload", lambda: must(ann.upload_file("late", "late", "1", "west", contents), 202))
    run = json.loads(reply)["run"]
    assert (run["readings"], run["beyond_cm"]) == (200_050, 50_000), run
    check(ann, "late", LONGEST_CM, 200_000)


def most_marks(client, route, names):
    """Each of 32 lanes has all the marks that it may, from runs that read 1 cm long at every point."""
    lanes = [str(number) for number in range(1, 33)]
    client.define(route, lanes, {name: at * 99 for at, name in enumerate(names)})
    contents = MARKED_HEADER + "".join(f"{at},{at + 1},1,1,{name}\n" for at, name in enumerate(names))
    for lane in lanes:
        for run in range(50_000 // len(names)):
            must(client.upload_file(f"{route}-{lane}-{run}", route, lane, names[0], contents), 200, 202)
    must(client.upload_file("one-too-many", route, "1", names[0], f"{MARKED_HEADER}0,1,1,1,{names[0]}"), 409)
    check(client, route, 99 * len(names) + 1, 32 * (len(names) + 1))

    moved = {"start_cm": 0, "end_cm": LONGEST_CM, "lanes": lanes}
    moved["reference_points"] = {name: at * 98 for at, name in enumerate(names)}
    timed(f"{route}, change", lambda: must(client.call("PUT", f"/routes/{route}", moved), 202))
    timed(f"{route}, runs", lambda: client.get(f"/routes/{route}/runs"))
    marks = json.loads(timed(f"{route}, marks", lambda: client.get(f"/runs/{route}-1-0/marks")))
    assert [mark["drift_cm"] for mark in marks["marks"]] == [0] + [2] * (len(names) - 1)
    assert all(lane["measured_cm"] == 98 * len(names) + 2 for lane in client.merged_lanes(route))


def most_marks_on_a_route():
    di = join("di", "west")
    most_marks(di, "many-points", [str(at) for at in range(12_500)])
    most_marks(di, "long-names", [str(at).zfill(64) for at in range(3_125)])

    contents = MARKED_HEADER + "".join(f"{at},{at + 1},1,1,0\n" for at in range(1_620_000))
    refusal = timed("a mark on every row", lambda: must(di.upload_file("all", "many-points", "1", "0", contents), 400))
    assert b"on line 3" in refusal, refusal


def upload_padded(client, name, size):
    """Uploads one reading, in a file that an ignored column pads to `size` bytes."""
    contents = f"{NOTED_HEADER}0,10,1,1,".ljust(size, "x")
    return client.upload_file(name, "padded", "1", "west", contents)


def most_file_bytes(ann):
    bo = join("bo", "south")
    bo.define("padded", ["1"], {"west": 0})
    must(upload_padded(bo, "too-large", 32 << 20), 413)
    sizes = [(32 << 20) - 1_024] * 32 + [32 * 1_024]
    for number, size in enumerate(sizes):
        must(upload_padded(bo, f"padded-{number}", size), 200)
    assert b"over_quota" in must(upload_padded(bo, "one-too-many", 100), 403)

    ann.define("padded", ["1"], {"west": 0})
    must(upload_padded(ann, "other-district", 100), 200)


def most_files(ann):
    """A district's 100,000 runs, which are spread so that no lane has many."""
    ed = join("ed", "middle")
    lanes = [str(number) for number in range(1, 33)]
    for route in range(100):
        ed.define(f"small-{route}", lanes, {"west": 0})

    def upload_small(client, number):
        route, lane = f"small-{number % 100}", lanes[number // 100 % 32]
        return client.upload(f"small-{number}", route, lane, "west", [(0, 1_000)])

    with ThreadPoolExecutor(16) as senders:
        timed("100,000 runs", lambda: list(senders.map(lambda at: must(upload_small(ed, at), 200), range(100_000))))
    refusal = json.loads(must(upload_small(ed, 100_000), 403))
    assert refusal["error"] == "over_quota" and "Withdraw" in refusal["message"], refusal
    must(upload_small(ed, 0), 200)

    ann.define("small-0", lanes, {"west": 0})
    must(upload_small(ann, 100_000), 200)

    must(ed.call("DELETE", "/runs/small-1"), 204)
    must(upload_small(ed, 100_000), 200)


def most_spans_on_a_route():
    """A district's whole quota on one route, so that a download of its gaps skips 54 million sections."""
    cy = join("cy", "east")
    lanes = [str(number) for number in range(1, 33)]
    cy.define("fullest", lanes, {"west": 0})
    contents = HEADER + "".join(f"{at},{at + 1},1,1\n" for at in range(1_700_000))
    for lane in lanes:
        must(cy.upload_file(f"fullest-{lane}", "fullest", lane, "west", contents), 202)
    cy.merged_lanes("fullest")
    gaps = timed("fullest, gaps", lambda: cy.get("/routes/fullest/condition.csv?status=gap"))
    assert gaps.decode().splitlines()[1:] == [f"fullest,{lane},170000000,{LONGEST_CM},gap,,,," for lane in lanes]


def start(data, log=None, **settings):
    settings |= {"PORT": PORT, "DATA": data, "ADMIN_NAME": "admin", "ADMIN_PASSWORD": "a long secret"}
    server = subprocess.Popen([PROGRAM], env=os.environ | settings, stdout=subprocess.PIPE, stderr=log)
    assert server.stdout.readline(), "the server didn't start"
    return server


def advised_mb(lane_km):
    """What README.md says to give the server for this much surveyed lane."""
    readme = (Path(__file__).parent.parent / "README.md").read_text()
    rule = re.search(r"`STET_MEMORY` to ([\d,]+) MB, plus (\d+) MB for each 1,000 km", readme)
    return int(rule[1].replace(",", "")) + int(rule[2]) * lane_km // 1_000


@contextmanager
def advised_memory(lane_km):
    """Yields an engineer on a new server with that memory, where no merge may fail, even if a retry would work."""
    with tempfile.TemporaryDirectory() as folder, tempfile.TemporaryFile() as log:
        server = start(folder, log, STET_MEMORY=f"{advised_mb(lane_km)}M")
        try:
            yield join("ann", "north")
        finally:
            server.kill()
            server.wait()
        log.seek(0)
        failures = [line for line in log if b"a merge failed" in line or b"task stopped" in line]
        assert not failures, failures


def ten_full_passes():
    with advised_memory(2_000) as ann:
        ann.define("A1", ["1"], {"west": 0})
        for number in range(10):
            intervals = ((at, at + 1_000) for at in range(0, LONGEST_CM, 1_000))
            must(ann.upload(f"pass-{number}", "A1", "1", "west", intervals), 202)
        check(ann, "A1", LONGEST_CM, 200_000)


def largest_merges(full_routes):
    """Both workers merge a lane with the most readings and spans, beside routes of 32 full lanes."""
    with advised_memory(2_000 * (2 + 32 * full_routes)) as ann:
        lanes = [str(number) for number in range(1, 33)]
        contents = HEADER + "".join(f"{at},{at + 10},1,1\n" for at in range(0, 2_000_000, 10))
        for route in (f"full-{number}" for number in range(full_routes)):
            ann.define(route, lanes, {"west": 0})
            for lane in lanes:
                must(ann.upload_file(f"{route}-{lane}", route, lane, "west", contents), 202)
            ann.merged_lanes(route)

        # Each reading has a gap on both sides. The older run's spans are just over a power of two,
        # where a list that grows wastes the most.
        ann.define("sparse", ["1", "2"], {"west": 1, "middle": 104_860_001})
        for point, readings in ("west", 1_048_600), ("middle", 951_400):
            contents = HEADER + "".join(f"{at},{at}.5,99.999,999.99\n" for at in range(readings))
            for lane in "1", "2":
                must(ann.upload_file(f"{point}-{lane}", "sparse", lane, point, contents), 202)
        for _ in range(3):
            assert [lane["measured_cm"] for lane in ann.merged_lanes("sparse")] == [LONGEST_CM // 2] * 2
            must(ann.call("POST", "/routes/sparse/merge", b""), 202)
        timed(f"largest merges, beside {full_routes} full routes", lambda: ann.merged_lanes("sparse"))
        ann.get("/routes/sparse/condition.csv?status=gap")


ten_full_passes()
largest_merges(0)
largest_merges(6)

with tempfile.TemporaryDirectory() as folder:
    server = start(folder)
    try:
        ann = join("ann", "north")
        most_file_bytes(ann)
        most_files(ann)
        most_rows_in_a_file(ann)
        latest_stop(ann)
        most_marks_on_a_route()
        most_lanes(ann)
        most_spans(ann)
        most_spans_on_a_route()

        server.kill()
        server.wait()
        server = timed("restart", lambda: start(folder))
        assert ann.merged_lanes("fragmented")[0]["measured_cm"] == LONGEST_CM
    finally:
        server.kill()
        server.wait()
