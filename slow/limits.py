#!/usr/bin/env python3
"""Runs the largest inputs that the limits allow through the built server, and prints the times.

Usage: slow/limits.py PROGRAM PORT
"""
import json
import os
import re
import subprocess
import sys
import tempfile
import time
import urllib.error
import urllib.request
from concurrent.futures import ThreadPoolExecutor
from contextlib import contextmanager
from pathlib import Path

PROGRAM, PORT = sys.argv[1:]
LONGEST_CM = 200_000_000
HEADER = "from_m,to_m,roughness_iri,rutting_mm\n"
token = ""


def call(method, path, body=None, content_type="application/json"):
    data = json.dumps(body).encode() if isinstance(body, dict) else body
    headers = {"content-type": content_type}
    if token:
        headers["authorization"] = f"Bearer {token}"
    request = urllib.request.Request(f"http://127.0.0.1:{PORT}{path}", data, headers, method=method)
    try:
        with urllib.request.urlopen(request, timeout=300) as reply:
            return reply.status, reply.read()
    except urllib.error.HTTPError as refusal:
        return refusal.code, refusal.read()


def must(reply, *statuses):
    assert reply[0] in statuses, (reply[0], reply[1][:300])
    return reply[1]


def log_in(name):
    global token
    token = ""
    token = json.loads(must(call("POST", "/login", {"name": name, "password": "a long secret"}), 200))["token"]


def define(route, lanes, points):
    definition = {"start_cm": 0, "end_cm": LONGEST_CM, "lanes": lanes, "reference_points": points}
    must(call("PUT", f"/routes/{route}", definition), 204)


def upload(name, route, lane, start, intervals, **more_fields):
    rows = "".join(f"{begin / 100:.2f},{end / 100:.2f},99.999,999.999\n" for begin, end in intervals)
    return upload_file(name, route, lane, start, f"from_m,to_m,roughness_iri,rutting_mm\n{rows}", **more_fields)


def upload_file(name, route, lane, start, contents, **more_fields):
    fields = {"route": route, "lane": lane, "direction": "forward", "date": "2026-06-01", "start": start}
    parts = [f'name="{field}"\r\n\r\n{value}' for field, value in (fields | more_fields).items()]
    parts.append(f'name="file"; filename="run.csv"\r\n\r\n{contents}')
    body = "".join(f"--part\r\nContent-Disposition: form-data; {part}\r\n" for part in parts) + "--part--\r\n"
    return call("PUT", f"/runs/{name}", body.encode(), "multipart/form-data; boundary=part")


def merged_lanes(route):
    for _ in range(3_000):
        lanes = json.loads(must(call("GET", f"/routes/{route}/lanes"), 200))["lanes"]
        if all(lane["status"] == "merged" for lane in lanes):
            return lanes
        time.sleep(0.1)
    raise AssertionError(f"never merged: {lanes}")


def timed(label, work):
    began = time.monotonic()
    result = work()
    print(f"{label}: {time.monotonic() - began:.2f} s", flush=True)
    return result


def check(route, measured_cm, spans):
    assert all(lane["measured_cm"] == measured_cm for lane in merged_lanes(route))
    must(call("POST", f"/routes/{route}/merge", b""), 202)
    timed(f"{route}, merge", lambda: merged_lanes(route))
    timed(f"{route}, page", lambda: must(call("GET", f"/routes/{route}/lanes/1?limit=10000"), 200))
    sheet = timed(f"{route}, download", lambda: must(call("GET", f"/routes/{route}/condition.csv"), 200))
    assert sheet.count(b"\n") == spans + 1, sheet.count(b"\n")
    timed(f"{route}, gaps", lambda: must(call("GET", f"/routes/{route}/condition.csv?status=gap"), 200))


def most_lanes():
    lanes = [str(number) for number in range(1, 33)]
    define("wide", lanes, {"west": 0})
    for lane in lanes:
        intervals = ((at, at + 1_000) for at in range(0, LONGEST_CM, 1_000))
        must(upload(f"wide-{lane}", "wide", lane, "west", intervals), 202)
    check("wide", LONGEST_CM, 32 * 200_000)


def most_spans():
    """A lane with all the runs and readings that it may have, where each later reading splits a section."""
    define("fragmented", ["1"], {str(run): run * 200_000 + 10 * (run > 0) for run in range(1_000)})
    must(upload("base", "fragmented", "1", "0", ((at, at + 1_000) for at in range(0, LONGEST_CM, 1_000))), 202)
    intervals = [(at + 10, at + 60) for at in range(0, 180_100, 100)]
    for run in range(1, 1_000):
        must(upload(f"part-{run}", "fragmented", "1", str(run), intervals), 202)
    must(upload("one-too-many", "fragmented", "1", "0", intervals[:1]), 409)
    check("fragmented", LONGEST_CM, 200_000 + 2 * 999 * 1_801)

    # Once the short runs are preferred, a correction of the long one hides none of them.
    for run in range(1, 1_000):
        must(upload(f"part-{run}", "fragmented", "1", str(run), intervals, preferred="true"), 202)
    must(upload("base", "fragmented", "1", "0", ((at, at + 1_000) for at in range(0, LONGEST_CM, 1_000))), 202)
    check("fragmented", LONGEST_CM, 200_000 + 2 * 999 * 1_801)
    runs = json.loads(timed("fragmented, runs", lambda: must(call("GET", "/routes/fragmented/runs"), 200)))["runs"]
    assert [run["name"] for run in runs if not run["preferred"]] == ["base"] and len(runs) == 1_000


def most_rows_in_a_file():
    define("dense", ["1"], {"west": 0})
    intervals = [(at, at + 1) for at in range(1_000_000)]
    for step in "upload", "correction":
        timed(f"dense, {step}", lambda: must(upload("dense", "dense", "1", "west", intervals), 202))
    check("dense", 1_000_000, 1_000_001)
    timed("dense, withdrawal", lambda: must(call("DELETE", "/runs/dense"), 204))


def latest_stop():
    """The longest route's run goes on for 500 m, and empty rows fill the rest of the largest upload."""
    define("late", ["1"], {"west": 0})
    rows = "".join(f"{at},{at + 10},1,1\n" for at in range(0, 2_000_500, 10))
    contents = f"from_m,to_m,roughness_iri,rutting_mm\n{rows}"
    contents += ",,,\n" * (((32 << 20) - 1_024 - len(contents)) // 4)
    reply = timed("late, upload", lambda: must(upload_file("late", "late", "1", "west", contents), 202))
    run = json.loads(reply)["run"]
    assert (run["readings"], run["beyond_cm"]) == (200_050, 50_000), run
    check("late", LONGEST_CM, 200_000)


MARKED_HEADER = "from_m,to_m,roughness_iri,rutting_mm,reference_point\n"


def most_marks(route, names):
    """Each of 32 lanes has all the marks that it may, from runs that read 1 cm long at every point."""
    lanes = [str(number) for number in range(1, 33)]
    define(route, lanes, {name: at * 99 for at, name in enumerate(names)})
    contents = MARKED_HEADER + "".join(f"{at},{at + 1},1,1,{name}\n" for at, name in enumerate(names))
    for lane in lanes:
        for run in range(50_000 // len(names)):
            must(upload_file(f"{route}-{lane}-{run}", route, lane, names[0], contents), 200, 202)
    must(upload_file("one-too-many", route, "1", names[0], f"{MARKED_HEADER}0,1,1,1,{names[0]}"), 409)
    check(route, 99 * len(names) + 1, 32 * (len(names) + 1))

    moved = {"start_cm": 0, "end_cm": LONGEST_CM, "lanes": lanes}
    moved["reference_points"] = {name: at * 98 for at, name in enumerate(names)}
    timed(f"{route}, change", lambda: must(call("PUT", f"/routes/{route}", moved), 202))
    timed(f"{route}, runs", lambda: must(call("GET", f"/routes/{route}/runs"), 200))
    marks = json.loads(timed(f"{route}, marks", lambda: must(call("GET", f"/runs/{route}-1-0/marks"), 200)))
    assert [mark["drift_cm"] for mark in marks["marks"]] == [0] + [2] * (len(names) - 1)
    assert all(lane["measured_cm"] == 98 * len(names) + 2 for lane in merged_lanes(route))


def most_marks_on_a_route():
    join("di", "west")
    most_marks("many-points", [str(at) for at in range(12_500)])
    most_marks("long-names", [str(at).zfill(64) for at in range(3_125)])

    contents = MARKED_HEADER + "".join(f"{at},{at + 1},1,1,0\n" for at in range(1_620_000))
    refusal = timed("a mark on every row", lambda: must(upload_file("all", "many-points", "1", "0", contents), 400))
    assert b"on line 3" in refusal, refusal
    log_in("ann")


def join(name, district):
    log_in("admin")
    must(call("POST", "/engineers", {"name": name, "password": "a long secret", "district": district}), 201)
    log_in(name)


def upload_padded(name, size):
    """Uploads one reading, in a file that an ignored column pads to `size` bytes."""
    contents = "from_m,to_m,roughness_iri,rutting_mm,notes\n0,10,1,1,".ljust(size, "x")
    return upload_file(name, "padded", "1", "west", contents)


def most_file_bytes():
    join("bo", "south")
    define("padded", ["1"], {"west": 0})
    must(upload_padded("too-large", 32 << 20), 413)
    sizes = [(32 << 20) - 1_024] * 32 + [32 * 1_024]
    for number, size in enumerate(sizes):
        must(upload_padded(f"padded-{number}", size), 200)
    assert b"over_quota" in must(upload_padded("one-too-many", 100), 403)

    log_in("ann")
    define("padded", ["1"], {"west": 0})
    must(upload_padded("other-district", 100), 200)


def most_files():
    """A district's 100,000 runs, which are spread so that no lane has many."""
    join("ed", "middle")
    lanes = [str(number) for number in range(1, 33)]
    for route in range(100):
        define(f"small-{route}", lanes, {"west": 0})

    def upload_small(number):
        return upload(f"small-{number}", f"small-{number % 100}", lanes[number // 100 % 32], "west", [(0, 1_000)])

    with ThreadPoolExecutor(16) as senders:
        timed("100,000 runs", lambda: [must(reply, 200) for reply in senders.map(upload_small, range(100_000))])
    refusal = json.loads(must(upload_small(100_000), 403))
    assert refusal["error"] == "over_quota" and "Withdraw" in refusal["message"], refusal
    must(upload_small(0), 200)

    log_in("ann")
    define("small-0", lanes, {"west": 0})
    must(upload_small(100_000), 200)

    log_in("ed")
    must(call("DELETE", "/runs/small-1"), 204)
    must(upload_small(100_000), 200)
    log_in("ann")


def most_spans_on_a_route():
    """A district's whole quota on one route, so that a download of its gaps skips 54 million sections."""
    join("cy", "east")
    lanes = [str(number) for number in range(1, 33)]
    define("fullest", lanes, {"west": 0})
    contents = "from_m,to_m,roughness_iri,rutting_mm\n" + "".join(f"{at},{at + 1},1,1\n" for at in range(1_700_000))
    for lane in lanes:
        must(upload_file(f"fullest-{lane}", "fullest", lane, "west", contents), 202)
    merged_lanes("fullest")
    gaps = timed("fullest, gaps", lambda: must(call("GET", "/routes/fullest/condition.csv?status=gap"), 200))
    assert gaps.decode().splitlines()[1:] == [f"fullest,{lane},170000000,{LONGEST_CM},gap,,,," for lane in lanes]
    log_in("ann")


def start(data, log=None, **settings):
    settings |= {"PORT": PORT, "DATA": data, "ADMIN_NAME": "admin", "ADMIN_PASSWORD": "a long secret"}
    server = subprocess.Popen([PROGRAM], env=os.environ | settings, stdout=subprocess.PIPE, stderr=log)
    assert server.stdout.readline(), "the server didn't start"
    return server


def advised_mb(lane_km):
    """What README.md says to give the server for this much surveyed lane."""
    readme = (Path(__file__).parent.parent / "README.md").read_text()
    rule = re.search(r"`STET_MEMORY` to ([\d,]+) MB, plus (\d+) MB for each 1,000 km", readme)
    return int(rule[1].replace(",", "")) + int(rule[2]) * lane_km // 1_000


@contextmanager
def advised_memory(lane_km):
    """Runs a new server with that memory. No merge may fail on it, even if a retry would then work."""
    with tempfile.TemporaryDirectory() as folder, tempfile.TemporaryFile() as log:
        server = start(folder, log, STET_MEMORY=f"{advised_mb(lane_km)}M")
        try:
            join("ann", "north")
            yield
        finally:
            server.kill()
            server.wait()
        log.seek(0)
        failures = [line for line in log if b"a merge failed" in line or b"task stopped" in line]
        assert not failures, failures


def ten_full_passes():
    with advised_memory(2_000):
        define("A1", ["1"], {"west": 0})
        for number in range(10):
            intervals = ((at, at + 1_000) for at in range(0, LONGEST_CM, 1_000))
            must(upload(f"pass-{number}", "A1", "1", "west", intervals), 202)
        check("A1", LONGEST_CM, 200_000)


def largest_merges(full_routes):
    """Both workers merge a lane with the most readings and spans, beside routes of 32 full lanes."""
    with advised_memory(2_000 * (2 + 32 * full_routes)):
        lanes = [str(number) for number in range(1, 33)]
        contents = HEADER + "".join(f"{at},{at + 10},1,1\n" for at in range(0, 2_000_000, 10))
        for route in (f"full-{number}" for number in range(full_routes)):
            define(route, lanes, {"west": 0})
            for lane in lanes:
                must(upload_file(f"{route}-{lane}", route, lane, "west", contents), 202)
            merged_lanes(route)

        # Each reading has a gap on both sides. The older run's spans are just over a power of two,
        # where a list that grows wastes the most.
        define("sparse", ["1", "2"], {"west": 1, "middle": 104_860_001})
        for point, readings in ("west", 1_048_600), ("middle", 951_400):
            contents = HEADER + "".join(f"{at},{at}.5,99.999,999.99\n" for at in range(readings))
            for lane in "1", "2":
                must(upload_file(f"{point}-{lane}", "sparse", lane, point, contents), 202)
        for _ in range(3):
            assert [lane["measured_cm"] for lane in merged_lanes("sparse")] == [LONGEST_CM // 2] * 2
            must(call("POST", "/routes/sparse/merge", b""), 202)
        timed(f"largest merges, beside {full_routes} full routes", lambda: merged_lanes("sparse"))
        must(call("GET", "/routes/sparse/condition.csv?status=gap"), 200)


ten_full_passes()
largest_merges(0)
largest_merges(6)

with tempfile.TemporaryDirectory() as folder:
    server = start(folder)
    try:
        join("ann", "north")
        for case in (
            most_file_bytes, most_files, most_rows_in_a_file, latest_stop, most_marks_on_a_route, most_lanes,
            most_spans, most_spans_on_a_route,
        ):
            case()

        server.kill()
        server.wait()
        server = timed("restart", lambda: start(folder))
        assert merged_lanes("fragmented")[0]["measured_cm"] == LONGEST_CM
    finally:
        server.kill()
        server.wait()
