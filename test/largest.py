#!/usr/bin/env python3
"""Sends the largest traces that the limits allow to the built server, over real sockets."""
import concurrent.futures
import decimal
import json
import random

from client import call, list_certificates, sign_up, start, upload, void
from traces import MAX_READINGS, longest_trace

COMPONENTS, MAX_BYTES = 16, 32 << 20


def main():
    random.seed(1)
    server = start()
    try:
        login = sign_up()

        # Every reading is part of the window, and blank lines bring the file up to the size limit.
        steady = longest_trace(COMPONENTS, lambda second, column: 500_000_000 + second % 2 * 10**6)
        steady = steady.ljust(MAX_BYTES - 1_000, b"\n")
        status, issued = upload(login, steady, cylinder="A" * 40)
        assert status == 201 and issued["window"]["readings"] == MAX_READINGS, issued
        assert {each["value"] for each in issued["window"]["components"]} == {decimal.Decimal("5.005")}

        target = json.dumps({f"gas{column}": 6 for column in range(COMPONENTS)})
        status, reply = upload(login, longest_trace(COMPONENTS, lambda *_: 650_000_000), target=target)
        assert (status, reply["error"], reply["total"]) == (422, "impossible_mix", 104), reply

        # A long purge, and then noise around the target, which needs every kind of search.
        def purge_then_noise(second, column):
            return 0 if second < 1_000 else random.randrange(490_000_000, 510_000_000)

        purged = longest_trace(COMPONENTS, purge_then_noise)
        status, reply = upload(login, purged)
        assert (status, reply["error"]) == (422, "off_target"), reply
        assert reply["settled_stretch"]["readings"] == 1_000, reply

        # The logger drops out each time that it's a second short of a window.
        def with_dropouts(second):
            return second + second // 180 * 60

        gapped = longest_trace(COMPONENTS, lambda second, column: 500_000_000, with_dropouts)
        status, reply = upload(login, gapped)
        assert (status, reply["error"]) == (422, "not_settled"), reply
        assert reply["drifting_component"] is None, reply
        assert reply["longest_stretch"]["seconds"] == 179, reply

        # Noise is the slowest honest trace to refuse. Here there are more than may run at once.
        noisy = longest_trace(COMPONENTS, lambda second, column: random.randrange(600_000_000))
        with concurrent.futures.ThreadPoolExecutor(6) as pool:
            for status, reply in pool.map(lambda _: upload(login, noisy), range(6)):
                assert (status, reply["error"]) == (422, "not_settled"), reply

        status, reply = upload(login, noisy + noisy.splitlines(True)[-1])
        assert (status, reply["error"]) == (422, "time_not_increasing"), reply
        assert reply["line"] == MAX_READINGS + 2, reply

        # The same again as a refill to 3 digits, which is refused until it names what it replaces.
        refill = steady[:-1]
        status, reply = upload(login, refill, cylinder="A" * 40, digits="3")
        assert (status, reply["error"]) == (409, "already_certified"), reply
        status, newer = upload(login, refill, cylinder="A" * 40, replaces=issued["id"], digits="3")
        assert status == 201, newer
        assert {each["value"] for each in newer["window"]["components"]} == {decimal.Decimal("5.01")}

        # It goes to 4 digits, and back to 3.
        history = [newer]
        for digits in "43":
            replaced = history[0]
            status, newer = upload(login, refill, cylinder="A" * 40, replaces=replaced["id"], digits=digits)
            assert status == 201, newer
            replaced.update(status="superseded", superseded_by=newer["id"])
            history.insert(0, newer)

        status, voided = void(login, issued, "\U0001d11e" * 500)
        assert status == 200 and voided["window"] == issued["window"], voided

        server.kill()
        server.wait()
        server = start()
        listed = list_certificates(login)
        assert listed == [*history, voided], listed
        assert call(f"/certificates/{issued['id']}/trace", None, login) == (200, steady)

        server.terminate()
        assert server.wait(10) == 0, "the server didn't stop cleanly"
    finally:
        server.kill()


if __name__ == "__main__":
    main()
