#!/usr/bin/env python3
"""Fills every quota of the built server, and then sends the requests that have the most to do."""
import sys
import time
from concurrent.futures import ThreadPoolExecutor
from datetime import datetime, timezone

sys.dont_write_bytecode = True
from serving import TITLE, in_days, join, with_server


def run():
    secretary, chair = join("secretary"), join("chair")
    post, timed = secretary.post, secretary.timed

    def fill(count, path, body):
        added = [post(path, body(n)) for n in range(count)]
        assert secretary.call("POST", path, body(count), [409])["code"] == "over_quota"
        return added

    # The first meeting can take every item, and the others are too short for any.
    fill(100, "/meetings", lambda n: {"starts_at": in_days(2 + 2 * n), "minutes": 1 if n else 1440})
    fill(100, "/members/1/absences", lambda n: {"starts_at": in_days(900), "ends_at": in_days(901)})
    for _ in range(2):
        post("/topics", {"title": TITLE})

    def item(n, prerequisites=()):
        return {"topic_id": 1 + n % 2, "title": TITLE, "minutes": 2, "presenter_id": 1,
                "prerequisites": list(prerequisites)}

    # Many callers at once all get their turn, though each change reads the whole plan.
    with ThreadPoolExecutor(16) as pool:
        ids = list(pool.map(lambda n: post("/items", item(n))["id"], range(250)))
    while len(ids) < 500:
        ids.append(post("/items", item(len(ids), ids[-50:]))["id"])
    assert secretary.call("POST", "/items", item(0), [409])["code"] == "over_quota"

    paper = {"title": TITLE, "url": "https://" + "x" * 1992}
    fill(20, f"/items/{ids[0]}/papers", lambda _: paper)
    with ThreadPoolExecutor(4) as pool:
        list(pool.map(lambda id: [post(f"/items/{id}/papers", paper) for _ in range(20)], ids[1:]))
    fill(2000, f"/items/{ids[0]}/actions", lambda _: {"text": TITLE * 5, "owner_id": 1})

    # An action can change hands at the quota, but a request that reopens one is refused whole.
    timed("PATCH", "/actions/1", {"owner_id": 2, "due_on": "9999-12-31"})
    timed("PATCH", "/actions/1", {"owner_id": 1, "is_done": True})
    post(f"/items/{ids[0]}/actions", {"text": TITLE * 5, "owner_id": 1})
    reopening = {"owner_id": 2, "due_on": None, "is_done": False}
    assert secretary.call("PATCH", "/actions/1", reopening, [409])["code"] == "over_quota"
    [done] = secretary.get("/actions?is_done=true")["items"]
    assert (done["id"], done["owner_id"], done["due_on"]) == (1, 1, "9999-12-31")

    assert len(timed("GET", "/meetings/1")["agenda"]) == 500
    timed("PATCH", "/meetings/1", {"minutes": 1})
    assert len(timed("GET", "/unplaced")["items"]) == 500
    assert len(timed("PATCH", "/meetings/2", {"minutes": 1440})["moves"]) == 500
    timed("PATCH", "/meetings/99", {"minutes": 1440})
    assert len(timed("POST", "/meetings/2/cancel")["moves"]) == 500
    timed("PATCH", "/meetings/3", {"minutes": 1440})
    assert len(timed("POST", "/meetings/99/combine", {"into": 3})["moves"]) == 500
    timed("PATCH", "/meetings/100", {"minutes": 1440})
    last = post("/topics", {"title": TITLE})["id"]
    post(f"/items/{ids.pop()}/withdraw")
    ids.append(post("/items", {**item(0), "topic_id": last})["id"])
    timed("PATCH", "/meetings/4", {"minutes": 2})
    timed("POST", f"/items/{ids[-1]}/move", {"meeting_id": 4})
    timed("POST", "/topics/1/merge", {"into": 2})
    for meeting in range(5, 99):  # The merge tries each of these, and is a minute short.
        secretary.call("PATCH", f"/meetings/{meeting}", {"minutes": 999})
    assert len(timed("POST", "/topics/2/merge", {"into": last})["moves"]) == 500
    assert len(timed("GET", f"/topics/{last}/history")["items"]) == 100
    assert len(timed("GET", f"/topics/{last}/items")["items"]) == 100

    # Bring everything to a meeting that's about to begin, and write its minutes.
    begins = time.time() + 10
    starts_at = datetime.fromtimestamp(begins, timezone.utc).isoformat()
    soon = post("/meetings", {"starts_at": starts_at, "minutes": 1440})["id"]
    timed("POST", "/meetings/100/combine", {"into": soon})
    time.sleep(max(begins + 0.1 - time.time(), 0))
    for outcome in ["finished", "carried_over"]:
        entries = [{"item_id": id, "outcome": outcome, "note": "x" * 3900} for id in ids]
        timed("PUT", f"/meetings/{soon}/minutes", {"entries": entries})

    # Every open action is now one that was agreed there.
    for action in secretary.get(f"/items/{ids[0]}")["open_actions"]:
        secretary.call("DELETE", f"/actions/{action['id']}")
    agreed = fill(2000, f"/meetings/{soon}/minutes/items/{ids[0]}/actions",
                  lambda _: {"text": TITLE * 5, "owner_id": 1})[-1]
    timed("PATCH", f"/actions/{agreed['id']}", {"owner_id": 2})
    chair.timed("POST", f"/meetings/{soon}/minutes/approve", {"revision": agreed["revision"] + 1})
    timed("PATCH", f"/actions/{agreed['id']}", {"owner_id": 1})
    entries = timed("GET", f"/meetings/{soon}/minutes")["entries"]
    owners = [action["owner_id"] for entry in entries for action in entry["actions"]]
    assert len(entries) == 500 and owners == [1] * 1999 + [2]


with_server(run)
