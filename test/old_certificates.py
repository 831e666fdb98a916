#!/usr/bin/env python3
"""Sends uploads again that the first build certified, before purge gas and gaps were kept out,
and replaces and voids what it stored.

No later build can store those certificates, so this starts on a data folder that it wrote.
"""
import concurrent.futures
import decimal
import json
import pathlib
import shutil
import tarfile

from client import call, get, list_certificates, log_in, running, upload, void
from traces import co2_trace

ARCHIVE = pathlib.Path(__file__).parent / "first_build" / "data.tar.gz"

PURGED = co2_trace([0, 0, 0, 0, 0, 0, 5, 5, 5, 5])
GAPPED = co2_trace([5.1, 5.1, 5.1, 5.1, 5, 5], [0, 60, 120, 180, 240, 3_600])
ENDS_IN_GAP = co2_trace([5] * 5, [0, 60, 120, 180, 3_600])
BEGINS_WITH_GAP = co2_trace([5] * 5, [0, 3_600, 3_660, 3_720, 3_780])
STEADY = co2_trace([5] * 4)
ONLY_PURGE = co2_trace([0] * 4)

# In the order that the first build got them, with the window that it gave each.
STORED = {
    PURGED: (2, 7, "0"),
    GAPPED: (6, 7, "5"),
    ENDS_IN_GAP: (2, 6, "5"),
    BEGINS_WITH_GAP: (2, 6, "5"),
    STEADY: (2, 5, "5"),
    ONLY_PURGE: (2, 5, "0"),
}

# The windows that have changed.
EARNED = {
    PURGED: (8, 11, "5"),
    GAPPED: (2, 5, "5.1"),
    ENDS_IN_GAP: (2, 5, "5"),
    BEGINS_WITH_GAP: (3, 6, "5"),
}

# What replies have gained since the first build.
UNTOUCHED = {
    "status": "valid",
    "digits": None,
    **dict.fromkeys(["cylinder", "replaces", "superseded_by", "void_reason", "voided_at"]),
}


def window_of(certificate):
    window = certificate["window"]
    value = window["components"][0]["value"].normalize()
    return window["first_line"], window["last_line"], str(value)


def expect_kept(login, certificates):
    """`certificates` has each one with its trace, oldest first."""
    assert list_certificates(login)[::-1] == [issued for _, issued in certificates]
    for file, issued in certificates:
        assert call(f"/certificates/{issued['id']}/trace", None, login) == (200, file)


def unpack():
    """Makes the data folder anew, and returns each trace's certificate as it should now be shown."""
    shutil.rmtree("data", ignore_errors=True)
    with tarfile.open(ARCHIVE) as archive:
        archive.extractall()

    replies = pathlib.Path("replies.jsonl").read_text().splitlines()
    old = dict(zip(STORED, (json.loads(line, parse_float=decimal.Decimal) for line in replies)))
    assert {file: window_of(issued) for file, issued in old.items()} == STORED
    return {file: {**issued, **UNTOUCHED} for file, issued in old.items()}


def send_again():
    old, new = unpack(), {}
    with running():
        login = log_in()
        assert upload(login, STEADY) == (200, old[STEADY])
        status, reply = upload(login, ONLY_PURGE)
        assert (status, reply["error"]) == (422, "off_target"), reply
        expect_kept(login, old.items())

        for file, window in EARNED.items():
            # Of copies that are sent at once, one is certified, and the others are its repeats.
            with concurrent.futures.ThreadPoolExecutor(4) as pool:
                statuses, answers = zip(*pool.map(lambda _: upload(login, file), range(4)))
            new[file] = answers[0]
            assert sorted(statuses) == [200, 200, 200, 201], (statuses, window_of(new[file]))
            assert all(answer == new[file] for answer in answers), answers
            assert window_of(new[file]) == window and new[file]["window"]["seconds"] == 180
            assert new[file]["id"] != old[file]["id"]
            assert upload(login, file) == (200, new[file])

    with running():
        for file, issued in new.items():
            assert upload(login, file) == (200, issued)
        expect_kept(login, [*old.items(), *new.items()])


def replace_and_void():
    old = unpack()
    with running():
        login = log_in()
        assert get(login, "/certificates?status=valid")["certificates"][::-1] == list(old.values())

        status, new = upload(login, PURGED, cylinder="GH-2", replaces=old[PURGED]["id"])
        assert status == 201 and window_of(new) == EARNED[PURGED], new
        assert (new["cylinder"], new["replaces"]) == ("GH-2", old[PURGED]["id"]), new
        old[PURGED].update(status="superseded", superseded_by=new["id"])

        # This one is off target, so it couldn't be stored today.
        status, voided = void(login, old[ONLY_PURGE], "purge gas")
        assert status == 200 and voided["voided_at"], voided
        old[ONLY_PURGE].update(status="void", void_reason="purge gas", voided_at=voided["voided_at"])

        assert upload(login, STEADY) == (200, old[STEADY])

    with running():
        expect_kept(login, [*old.items(), (PURGED, new)])
        assert get(login, "/cylinders/GH-2") == new


if __name__ == "__main__":
    send_again()
    replace_and_void()
