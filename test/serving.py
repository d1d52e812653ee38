"""Starts the built server and calls it, for the scripts in this folder."""
import http.client
import json
import os
import subprocess
import tempfile
import time
from datetime import datetime, timedelta, timezone

ADMIN = "admin-token-for-this-script"
TITLE = "\N{SLEEPING FACE}" * 200


def call(token, method, path, body=None, expect=(200, 201, 204)):
    connection = http.client.HTTPConnection("127.0.0.1", int(os.environ["PORT"]), timeout=60)
    headers = {"authorization": f"Bearer {token}", "content-type": "application/json"}
    sent = None if body is None else json.dumps(body, ensure_ascii=False).encode()
    connection.request(method, path, sent, headers)
    response = connection.getresponse()
    text = response.read()
    connection.close()
    assert response.status in expect, (method, path, response.status, text[:200])
    return json.loads(text) if text else None


def join(role):
    member = call(ADMIN, "POST", "/members", {"name": TITLE, "role": role})["id"]
    return call(ADMIN, "POST", f"/members/{member}/token")["token"]


def in_days(days):
    return (datetime.now(timezone.utc) + timedelta(days=days)).isoformat()


def wait_until_up():
    for _ in range(600):
        try:
            return call(ADMIN, "GET", "/members")
        except ConnectionError:
            time.sleep(0.1)
    raise SystemExit("the server didn't start")


def with_server(run):
    log = tempfile.TemporaryFile("w+")
    environment = {**os.environ, "ADMIN_TOKEN": ADMIN}
    server = subprocess.Popen([os.environ["PROGRAM"]], env=environment, stderr=log)
    try:
        wait_until_up()
        run()
    finally:
        server.terminate()
        server.wait()
        log.seek(0)
        print("".join(line for line in log if " audit: " not in line))
