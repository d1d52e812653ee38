"""Starts the built server and calls it, for the scripts in this folder."""
import http.client
import json
import os
import subprocess
import tempfile
import time
from datetime import datetime, timedelta, timezone

TITLE = "\N{SLEEPING FACE}" * 200


class Client:
    def __init__(self, token):
        self.token = token

    def call(self, method, path, body=None, expect=(200, 201, 204)):
        connection = http.client.HTTPConnection("127.0.0.1", int(os.environ["PORT"]), timeout=60)
        headers = {"authorization": f"Bearer {self.token}", "content-type": "application/json"}
        sent = None if body is None else json.dumps(body, ensure_ascii=False).encode()
        connection.request(method, path, sent, headers)
        response = connection.getresponse()
        text = response.read()
        connection.close()
        assert response.status in expect, (method, path, response.status, text[:200])
        return json.loads(text) if text else None

    def get(self, path):
        return self.call("GET", path)

    def post(self, path, body=None):
        return self.call("POST", path, body)

    def timed(self, method, path, body=None, what=None, within=None):
        """Prints how long the request took, and fails unless that's under `within` seconds."""
        began = time.monotonic()
        reply = self.call(method, path, body)
        took = time.monotonic() - began
        print(f"{took:6.2f} s  {what or f'{method} {path}'}", flush=True)
        assert within is None or took < within
        return reply


ADMIN = Client("admin-token-for-this-script")


def join(role):
    member = ADMIN.post("/members", {"name": TITLE, "role": role})["id"]
    return Client(ADMIN.post(f"/members/{member}/token")["token"])


def in_days(days):
    return (datetime.now(timezone.utc) + timedelta(days=days)).isoformat()


def wait_until_up():
    for _ in range(600):
        try:
            return ADMIN.get("/members")
        except ConnectionError:
            time.sleep(0.1)
    raise SystemExit("the server didn't start")


def with_server(run):
    log = tempfile.TemporaryFile("w+")
    environment = {**os.environ, "ADMIN_TOKEN": ADMIN.token}
    server = subprocess.Popen([os.environ["PROGRAM"]], env=environment, stderr=log)
    try:
        wait_until_up()
        run()
    finally:
        server.terminate()
        server.wait()
        log.seek(0)
        print("".join(line for line in log if " audit: " not in line))
