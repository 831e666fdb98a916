#!/usr/bin/env python3
"""Sends the largest traces that the limits allow to the built server, over real sockets."""
import concurrent.futures
import decimal
import json
import random

from client import call, list_certificates, running, running_until_killed, sign_up, upload, void
from traces import MAX_READINGS, longest_trace

COMPONENTS, MAX_BYTES = 16, 32 << 20
SERIAL = "A" * 40


def expect_refusal(answer, status, code):
    """`answer` is an upload's status and reply. Returns the reply."""
    assert (answer[0], answer[1].get("error")) == (status, code), answer
    return answer[1]


def values_of(certificate):
    return {each["value"] for each in certificate["window"]["components"]}


def largest_file():
    """Every reading is part of the window, and blank lines bring the file up to the size limit."""
    steady = longest_trace(COMPONENTS, lambda second, column: 500_000_000 + second % 2 * 10**6)
    return steady.ljust(MAX_BYTES - 1_000, b"\n")


def certify_whole(login, file):
    status, issued = upload(login, file, cylinder=SERIAL)
    assert status == 201 and issued["window"]["readings"] == MAX_READINGS, issued
    assert values_of(issued) == {decimal.Decimal("5.005")}
    return issued


def refuse_impossible_mix(login):
    file = longest_trace(COMPONENTS, lambda *_: 650_000_000)
    target = json.dumps({f"gas{column}": 6 for column in range(COMPONENTS)})
    reply = expect_refusal(upload(login, file, target=target), 422, "impossible_mix")
    assert reply["total"] == 104, reply


def refuse_purge_then_noise(login):
    """A long purge, and then noise around the target, which needs every kind of search."""

    def level(second, column):
        return 0 if second < 1_000 else random.randrange(490_000_000, 510_000_000)

    reply = expect_refusal(upload(login, longest_trace(COMPONENTS, level)), 422, "off_target")
    assert reply["settled_stretch"]["readings"] == 1_000, reply


def refuse_dropouts(login):
    """The logger drops out each time that it's a second short of a window."""

    def time(second):
        return second + second // 180 * 60

    file = longest_trace(COMPONENTS, lambda *_: 500_000_000, time)
    reply = expect_refusal(upload(login, file), 422, "not_settled")
    assert reply["drifting_component"] is None, reply
    assert reply["longest_stretch"]["seconds"] == 179, reply


def refuse_six_at_once(login, noisy):
    """Noise is the slowest honest trace to refuse. Here there are more than may run at once."""
    with concurrent.futures.ThreadPoolExecutor(6) as pool:
        for answer in pool.map(lambda _: upload(login, noisy), range(6)):
            expect_refusal(answer, 422, "not_settled")


def refuse_repeated_last_line(login, file):
    answer = upload(login, file + file.splitlines(True)[-1])
    assert expect_refusal(answer, 422, "time_not_increasing")["line"] == MAX_READINGS + 2, answer


def refill_to_three_digits(login, file, issued):
    """It's refused until it names what it replaces."""
    expect_refusal(upload(login, file, cylinder=SERIAL, digits="3"), 409, "already_certified")
    status, refill = upload(login, file, cylinder=SERIAL, replaces=issued["id"], digits="3")
    assert status == 201 and values_of(refill) == {decimal.Decimal("5.01")}, refill
    return refill


def go_to_four_digits_and_back(login, file, issued):
    """Returns the three certificates as they should now be shown, newest first."""
    history = [issued]
    for digits in "43":
        replaced = history[0]
        status, newer = upload(login, file, cylinder=SERIAL, replaces=replaced["id"], digits=digits)
        assert status == 201, newer
        replaced.update(status="superseded", superseded_by=newer["id"])
        history.insert(0, newer)
    return history


def void_with_longest_reason(login, issued):
    status, voided = void(login, issued, "\U0001d11e" * 500)
    assert status == 200 and voided["window"] == issued["window"], voided
    return voided


def expect_kept(login, certificates, oldest_file):
    listed = list_certificates(login)
    assert listed == certificates, listed
    assert call(f"/certificates/{listed[-1]['id']}/trace", None, login) == (200, oldest_file)


def main():
    random.seed(1)
    steady = largest_file()
    with running_until_killed():
        login = sign_up()
        first = certify_whole(login, steady)

        refuse_impossible_mix(login)
        refuse_purge_then_noise(login)
        refuse_dropouts(login)
        noisy = longest_trace(COMPONENTS, lambda *_: random.randrange(600_000_000))
        refuse_six_at_once(login, noisy)
        refuse_repeated_last_line(login, noisy)

        refill_file = steady[:-1]
        refill = refill_to_three_digits(login, refill_file, first)
        history = go_to_four_digits_and_back(login, refill_file, refill)
        history.append(void_with_longest_reason(login, first))

    with running():
        expect_kept(login, history, steady)


if __name__ == "__main__":
    main()
