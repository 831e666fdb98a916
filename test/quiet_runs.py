#!/usr/bin/env python3
"""Sends the built server long runs that sit on one value, with flickers right at the 0.2% limit."""
import json
import random

from client import running, sign_up, upload
from traces import csv


def send(login, seconds, **columns):
    """Each column is its target, and a function from a second to the reading's text."""
    rows = ([second, *(level(second) for _, level in columns.values())] for second in range(seconds))
    file = csv(columns, rows).removesuffix(b"\n")  # The last line needs no ending.
    target = json.dumps({name: share for name, (share, _) in columns.items()})
    return upload(login, file, target=target)[1]


def lines_of(reply, field):
    assert field in reply, reply
    return reply[field]["first_line"], reply[field]["last_line"]


def expect_window(reply, lines, seconds, value):
    assert lines_of(reply, "window") == lines and reply["window"]["seconds"] == seconds, reply
    assert reply["window"]["components"][0]["value"] == value, reply


def three_flickers(login):
    def flickering(steady, low, high):
        return lambda second: {14_300: low, 14_400: high, 14_500: low}.get(second, steady)

    ten, one = flickering("10.00", "9.99", "10.01"), flickering("1.000", "0.999", "1.001")
    expect_window(send(login, 28_800, CO2=(10, ten)), (2, 14_501), 14_499, 10)
    expect_window(send(login, 28_800, CO2=(1, one)), (2, 14_501), 14_499, 1)

    reply = send(login, 28_800, CO2=(10, ten), O2=(21, lambda second: f"20.{second % 100:02}"))
    assert (reply["error"], reply.get("drifting_component")) == ("not_settled", "O2"), reply
    assert lines_of(reply, "longest_stretch") == (28_797, 28_801), reply


def a_day_of_flickers(login):
    flickers = {2 * n * n: "10.01" for n in range(300)} | {n * n: "9.99" for n in range(300)}
    reply = send(login, 86_400, CO2=(10, lambda second: flickers.get(second, "10.00")))
    expect_window(reply, (82_372, 85_850), 3_478, 10)


def the_largest(login):
    def in_turn(first, second):
        """One reading in 100 flickers, each way in turn."""
        return lambda at: {50: first, 150: second}.get(at % 200, "10.00")

    def with_dip(level):
        return lambda at: "9.99" if at == 50_003 else level(at)

    # A run across the dip is short in one component or in its mirror, though either alone may hold.
    dipped, mirror = with_dip(in_turn("9.99", "10.01")), in_turn("10.01", "9.99")
    expect_window(send(login, 100_000, A=(10, dipped), B=(10, mirror)), (2, 50_004), 50_002, 10)

    # A sits just above the limit, and its dips use that up. B mirrors it, a last place lower. So where
    # both have flickered both ways, each run is too short for one of them or too long for the other.
    def balanced(steady, dip, rise):
        return lambda at: rise if at % 2_200 == 1 else dip if at % 110 == 0 or at % 2_200 == 2 else steady

    a, b = balanced("5.00004591", "4.995", "5.005"), balanced("4.99995408", "5.005", "4.995")
    assert lines_of(send(login, 100_000, A=(5, a), B=(5, b)), "window") == (96_804, 99_002)

    # Each of 16 components flickers at its own times, and down more often than up. None does so
    # for the first 10,000 readings, and all are far out just after those.
    def at_random(at):
        if at <= 10_000:
            return "5.000" if at < 10_000 else "5.100"
        return "5.000" if rng.random() >= 0.01 else "4.995" if rng.random() < 0.6 else "5.005"

    rng = random.Random(1)
    columns = {f"gas{n}": (5, at_random) for n in range(16)}
    expect_window(send(login, 100_000, **columns), (2, 10_001), 9_999, 5)


if __name__ == "__main__":
    with running():
        login = sign_up()
        three_flickers(login)
        a_day_of_flickers(login)
        the_largest(login)
