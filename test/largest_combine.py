#!/usr/bin/env python3
"""Combines two meetings among 500 items and 100 meetings, where 240 items need a second try."""
import sys

sys.dont_write_bytecode = True
from serving import TITLE, in_days, join, with_server


def run():
    secretary = join("secretary")
    post, timed = secretary.post, secretary.timed

    def add_items(count, minutes, **more):
        item = {"topic_id": 1, "title": TITLE, "minutes": minutes, "presenter_id": 1, **more}
        return [post("/items", item)["id"] for _ in range(count)]

    def agenda(meeting):
        return [item["id"] for item in secretary.get(f"/meetings/{meeting}")["agenda"]]

    # Meeting n is on day 2n. Those after the second are too short for any item, until the last.
    for n in range(1, 101):
        minutes = {1: 1440, 2: 1439, 100: 410}.get(n, 1)
        post("/meetings", {"starts_at": in_days(2 * n), "minutes": minutes})
    for _ in range(100):
        post("/members/1/absences", {"starts_at": in_days(900), "ends_at": in_days(901)})
    post("/topics", {"title": TITLE})

    # The first three kinds fill meeting 1. The last meeting's own items wait for those that are due.
    due = add_items(50, 2, deadline=in_days(5))
    long = add_items(1, 860)
    short = add_items(240, 2)
    own = add_items(205, 2, prerequisites=due)
    for item in own:
        post(f"/items/{item}/move", {"meeting_id": 100})
    new = add_items(4, 1440)

    timed("POST", "/meetings/1/combine", {"into": 100, "minutes": 410 + 480})
    assert agenda(100) == own + short and agenda(2) == due + long
    assert [item["id"] for item in secretary.get("/unplaced")["items"]] == new


with_server(run)
