"""Starts the built server and calls it, for the scripts in this folder."""
import contextlib
import json
import os
import subprocess
import time
import urllib.error
import urllib.request

ADMIN = "an-admin-token-for-this-script"
OK = (200, 201, 204)


def call(token, method, path, body=None, status=OK, key=None):
    request = urllib.request.Request(
        os.environ["URL"] + path,
        method=method,
        data=None if body is None else json.dumps(body, ensure_ascii=False).encode(),
        headers={"authorization": f"Bearer {token}", "content-type": "application/json"},
    )
    if key:
        request.add_header("idempotency-key", key)
    try:
        reply = urllib.request.urlopen(request, timeout=60)
    except urllib.error.HTTPError as refusal:
        reply = refusal
    text = reply.read()
    assert reply.status in status, f"{method} {path}: {reply.status} {text[:300]}"
    return json.loads(text) if text else None


def timed(token, method, path, body=None, key=None):
    began = time.monotonic()
    reply = call(token, method, path, body, key=key)
    print(f"{time.monotonic() - began:5.2f} s  {method} {path}", flush=True)
    return reply


def wait_until_up():
    for _ in range(300):
        try:
            return urllib.request.urlopen(os.environ["URL"] + "/healthz").read()
        except OSError:
            time.sleep(0.1)
    raise SystemExit("the server didn't start")


@contextlib.contextmanager
def running():
    with open("server.log", "w") as log:
        server = subprocess.Popen([os.environ["PROGRAM"]], env={**os.environ, "ADMIN_TOKEN": ADMIN}, stderr=log)
    try:
        wait_until_up()
        yield
    finally:
        server.terminate()
        server.wait()
