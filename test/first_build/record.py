"""Writes data.tar.gz, which has the first build's data and its replies to old_certificates.STORED.

Build commit e9633a5, and run `python3 record.py PROGRAM` with its path.
"""
import os
import sys
import tarfile

sys.path.insert(0, os.path.join(os.path.dirname(__file__), ".."))
from client import call, running, scratch_folder, sign_up, upload
from old_certificates import ARCHIVE, STORED


def without_extras(entry):
    entry.uid, entry.gid, entry.uname, entry.gname = 0, 0, "", ""
    return None if entry.name == "data/state.room" else entry  # That only reserves disk space.


with scratch_folder(sys.argv[1]) as folder:
    with running(), open(f"{folder}/replies.jsonl", "wb") as replies:
        login = sign_up()
        for file in STORED:
            _, issued = upload(login, file)
            replies.write(call(f"/certificates/{issued['id']}", None, login)[1] + b"\n")

    with tarfile.open(ARCHIVE, "w:gz") as archive:
        for name in ["data", "replies.jsonl"]:
            archive.add(f"{folder}/{name}", name, filter=without_extras)
