#!/usr/bin/env python3
"""Sends a trace that uses up the search's whole budget.

That takes five seconds in an optimized build, but over a minute in the one that test/ is given.
Run it with the optimized program's path, as in `slow/worst_case.py tmp/main`.
"""
import os
import sys

sys.path.insert(0, os.path.join(os.path.dirname(__file__), "..", "test"))
from client import running, scratch_folder, sign_up, upload
from traces import longest_trace

with scratch_folder(sys.argv[1]), running():
    # Each component holds in half of the runs, but the two never hold in the same one.
    seesaw = longest_trace(2, lambda second, column: 499_499_999 + (second + column) % 2 * 10**6)
    status, reply = upload(sign_up(), seesaw)
    assert (status, reply["error"]) == (422, "too_close_to_call"), reply
    print("ok")
