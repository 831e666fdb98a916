#!/usr/bin/env python3
"""Tries what a scene can't: unsetting JOIN_CODE at a restart, and codes that aren't UTF-8."""
import os
import pathlib
import subprocess

from client import (
    JOIN_CODE, environment, list_certificates, log_in, running, send_account, sign_up, upload,
)
from traces import co2_trace


def expect_refused(code):
    status, reply = send_account("/join", "bo", {} if code is None else {"x-join-code": code})
    assert (status, reply["error"]) == (403, "bad_join_code"), reply


def files_here():
    return {path: path.is_file() and path.read_bytes() for path in pathlib.Path().rglob("*")}


def expect_no_start(code):
    before = files_here()
    env = environment(code)
    ended = subprocess.run([os.environ["PROGRAM"]], env=env, capture_output=True, timeout=60)
    assert ended.returncode == 2 and b"JOIN_CODE" in ended.stderr, ended
    assert b"letters" not in ended.stdout + ended.stderr, ended
    assert files_here() == before


expect_no_start("fifteen-letters")

with running():
    login = sign_up()
    status, issued = upload(login, co2_trace([5] * 4))
    assert status == 201, issued
    expect_refused(JOIN_CODE.encode() + b"\xff")

expect_no_start("fifteen-letters")
expect_no_start(b"sixteen-letters!\xff")

for closed in [None, ""]:
    with running(closed):
        for code in [None, "", JOIN_CODE]:
            expect_refused(code)
        assert list_certificates(login) == list_certificates(log_in()) == [issued]

assert not any(JOIN_CODE.encode() in contents for contents in files_here().values() if contents)
