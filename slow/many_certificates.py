#!/usr/bin/env python3
"""Checks that uploads and lookups stay quick in a lab that has hundreds of thousands of certificates.

Run it with the optimized program's path, as in `slow/many_certificates.py tmp/main`. It takes some
minutes, and a gigabyte each of disk and memory. A second argument sets another count.
"""
import concurrent.futures
import os
import statistics
import sys
import time

sys.path.insert(0, os.path.join(os.path.dirname(__file__), "..", "test"))
from client import get, running_until_killed, scratch_folder, sign_up, upload, void
from traces import co2_trace

COUNT = int(sys.argv[2]) if len(sys.argv) > 2 else 200_000


def certify(login, number, **fields):
    """Each number has a trace of its own."""
    trace = co2_trace([5] * 4, range(number, number + 240, 60))
    status, issued = upload(login, trace, **fields)
    assert status == 201, issued
    return issued


def median_ms(action):
    durations = []
    for attempt in range(51):
        began = time.perf_counter()
        action(attempt)
        durations.append(time.perf_counter() - began)
    return statistics.median(durations) * 1_000


def measure(login, serial):
    """The lookups are for the oldest certificates, which a scan would reach last."""
    chain = [certify(login, 0, cylinder=serial)]

    def refill(attempt):
        chain.append(certify(login, attempt + 1, cylinder=serial, replaces=chain[-1]["id"]))

    def void_one(attempt):
        assert void(login, chain[attempt], "refilled")[0] == 200

    times = {"refill": median_ms(refill), "void": median_ms(void_one)}
    for path in [
        "/cylinders/OLDEST",
        "/certificates?cylinder=OLDEST",
        "/certificates?cylinder=OLDEST&status=valid",
        "/certificates?status=superseded",
    ]:
        times[path] = median_ms(lambda _: get(login, path))
    return times


with scratch_folder(sys.argv[1]):
    with running_until_killed():
        login = sign_up()
        first = certify(login, 0, cylinder="OLDEST")
        oldest = certify(login, 1, cylinder="OLDEST", replaces=first["id"])
        when_small = measure(login, "SMALL")

        with concurrent.futures.ThreadPoolExecutor(4) as pool:
            for _ in pool.map(lambda n: certify(login, n, cylinder=f"C-{n}")["id"], range(COUNT)):
                pass

    with running_until_killed():
        assert get(login, "/cylinders/OLDEST") == oldest
        for name, ms in measure(login, "LARGE").items():
            print(f"{name}: {when_small[name]:.1f} ms at first, and {ms:.1f} ms now")
            assert ms < 3 * when_small[name] + 5, name
        print("ok")
