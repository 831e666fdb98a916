"""Starts the built server and calls it, for the scripts here and in slow/."""
import contextlib
import decimal
import json
import os
import subprocess
import tempfile
import urllib.error
import urllib.request

JOIN_CODE = "correct-horse-battery"


def environment(join_code):
    """With None, JOIN_CODE is unset."""
    others = {name: value for name, value in os.environ.items() if name != "JOIN_CODE"}
    return others if join_code is None else {**others, "JOIN_CODE": join_code}


@contextlib.contextmanager
def scratch_folder(program):
    """Sets up what `stet test --scripts` would, for a script that's run by hand."""
    with tempfile.TemporaryDirectory() as folder:
        port = os.environ.setdefault("PORT", "8091")
        os.environ.update(PROGRAM=program, DATA=f"{folder}/data", URL=f"http://127.0.0.1:{port}")
        yield folder


@contextlib.contextmanager
def running_until_killed(join_code=JOIN_CODE):
    env = environment(join_code)
    server = subprocess.Popen([os.environ["PROGRAM"]], env=env, stdout=subprocess.PIPE)
    try:
        assert server.stdout.readline().startswith(b"ready"), "the server didn't start"
        yield server
    finally:
        server.kill()
        server.wait()


@contextlib.contextmanager
def running(join_code=JOIN_CODE):
    with running_until_killed(join_code) as server:
        yield
        server.terminate()
        assert server.wait(10) == 0, "the server didn't stop cleanly"


def call(path, body=None, headers={}):
    request = urllib.request.Request(os.environ["URL"] + path, body, headers)
    try:
        with urllib.request.urlopen(request, timeout=120) as reply:
            return reply.status, reply.read()
    except urllib.error.HTTPError as refusal:
        return refusal.code, refusal.read()


def send_account(path, name, headers={}):
    account = json.dumps({"name": name, "password": "a long password"}).encode()
    status, reply = call(path, account, {**headers, "content-type": "application/json"})
    return status, json.loads(reply)


def sign_up():
    _, member = send_account("/join", "acme", {"x-join-code": JOIN_CODE})
    return {"authorization": f"Bearer {member['token']}"}


def log_in():
    _, member = send_account("/login", "acme")
    return {"authorization": f"Bearer {member['token']}"}


def get(login, path):
    status, reply = call(path, None, login)
    assert status == 200, reply
    return json.loads(reply, parse_float=decimal.Decimal)


def list_certificates(login):
    return get(login, "/certificates")["certificates"]


def void(login, certificate, reason):
    body = json.dumps({"reason": reason}).encode()
    headers = {**login, "content-type": "application/json"}
    status, reply = call(f"/certificates/{certificate['id']}/void", body, headers)
    return status, json.loads(reply, parse_float=decimal.Decimal)


def upload(login, trace, **optional_fields):
    names = trace[: trace.index(b"\n")].decode().split(",")[1:]
    target = json.dumps(dict.fromkeys(names, 5))
    part = '\r\n--edge\r\ncontent-disposition: form-data; name="{}"{}\r\n\r\n'.format
    body = part("trace", '; filename="run.csv"').encode() + trace
    fields = {"pressure_bar": "200", "temperature_c": "25", "target": target, **optional_fields}
    for name, value in fields.items():
        body += (part(name, "") + value).encode()
    headers = {**login, "content-type": "multipart/form-data; boundary=edge"}
    status, reply = call("/certificates", body + b"\r\n--edge--\r\n", headers)
    return status, json.loads(reply, parse_float=decimal.Decimal)
