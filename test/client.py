"""Starts the built server and calls it, for the scripts here and in slow/."""
import decimal
import json
import os
import subprocess
import urllib.error
import urllib.request

JOIN_CODE = "correct-horse-battery"


def start():
    env = {**os.environ, "JOIN_CODE": JOIN_CODE}
    server = subprocess.Popen([os.environ["PROGRAM"]], env=env, stdout=subprocess.PIPE)
    assert server.stdout.readline().startswith(b"ready"), "the server didn't start"
    return server


def call(path, body=None, headers={}):
    request = urllib.request.Request(os.environ["URL"] + path, body, headers)
    try:
        with urllib.request.urlopen(request, timeout=120) as reply:
            return reply.status, reply.read()
    except urllib.error.HTTPError as refusal:
        return refusal.code, refusal.read()


def sign_up():
    account = json.dumps({"name": "ann", "password": "a long password"}).encode()
    headers = {"content-type": "application/json", "x-join-code": JOIN_CODE}
    token = json.loads(call("/join", account, headers)[1])["token"]
    return {"authorization": f"Bearer {token}"}


def upload(login, trace):
    names = trace[: trace.index(b"\n")].decode().split(",")[1:]
    target = json.dumps(dict.fromkeys(names, 5))
    part = '\r\n--edge\r\ncontent-disposition: form-data; name="{}"{}\r\n\r\n'.format
    body = part("trace", '; filename="run.csv"').encode() + trace
    for name, value in [("pressure_bar", "200"), ("temperature_c", "25"), ("target", target)]:
        body += (part(name, "") + value).encode()
    headers = {**login, "content-type": "multipart/form-data; boundary=edge"}
    status, reply = call("/certificates", body + b"\r\n--edge--\r\n", headers)
    return status, json.loads(reply, parse_float=decimal.Decimal)
