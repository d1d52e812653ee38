#!/usr/bin/env python3
"""Fills the quotas that making room depends on, and checks that it answers within five seconds."""
import sys

sys.dont_write_bytecode = True
from serving import ADMIN, TITLE, in_days, join, with_server


def run():
    secretary = join("secretary")
    post, timed = secretary.post, secretary.timed

    def go_away(member, start, end):
        post(f"/members/{member}/absences", {"starts_at": in_days(start), "ends_at": in_days(end)})

    def add_item(presenter, **more):
        item = {"topic_id": 1, "title": TITLE, "minutes": 2, "presenter_id": presenter}
        return post("/items", {**item, **more})["id"]

    def make_room(what, body):
        return timed("POST", "/unplaced/make-room", body, what, within=5)

    def preview_and_make(what, body):
        preview = make_room(f"{what} (preview)", {**body, "preview": True})
        assert make_room(what, {**body, "expect": preview["moves"]}) == preview
        return preview

    # Meeting n is on day 2n. Each guest can only come to one, and the first guest's is meeting 99.
    guests = []
    for meeting in range(99, 0, -1):
        guests.append(ADMIN.post("/members", {"name": TITLE, "role": "member"})["id"])
        go_away(guests[-1], 0, 2 * meeting - 1)
        go_away(guests[-1], 2 * meeting + 1.5, 900)
    for _ in range(100):
        go_away(1, 900, 901)

    # Only the last meeting is long enough for an item, and one that could wait fills it.
    for n in range(1, 101):
        post("/meetings", {"starts_at": in_days(2 * n), "minutes": 1440 if n == 100 else 1})
    post("/topics", {"title": TITLE})
    filler = add_item(1, minutes=1440)

    # The other 499 items are due. Each guest's waits for a chain of 400.
    deadline, chain = in_days(300), []
    for _ in range(400):
        chain.append(add_item(1, deadline=deadline, prerequisites=chain[-50:]))
    talks = [add_item(guest, deadline=deadline, prerequisites=chain[-50:]) for guest in guests]

    reply = make_room("every item tries every meeting", {"keep": [filler]})
    assert reply == {"moves": [], "still_unplaced": chain + talks}

    reply = preview_and_make("the chain takes the last meeting", {"items": chain + talks})
    assert len(reply["moves"]) == 401 and reply["still_unplaced"] == talks

    for meeting in range(1, 100):
        secretary.call("PATCH", f"/meetings/{meeting}", {"minutes": 1440})
    reply = preview_and_make("each guest takes the chain one meeting back", {})
    assert len(reply["moves"]) == 500 and reply["still_unplaced"] == []
    agenda = secretary.get("/meetings/1")["agenda"]
    assert [item["id"] for item in agenda] == chain + talks[-1:]


with_server(run)
