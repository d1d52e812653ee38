import keys
import server/scenarios { wait }
import ./scenes {
  Committee, after_a_meeting, first_draft, item_body, minutes_body, moves, refusal, skip,
  with_committee,
}

with scenarios
with Keys, keys.KeyChecks = scenes.fake_keys()

test "writing the minutes finishes some items and refiles the rest" {
  after_a_meeting(committee => {
    expect committee.unplaced() == [1, 2, 3]
    expect committee.nurse.get("/meetings/1/minutes").status() == 404
    expect committee.chair.put("/meetings/1/minutes", minutes_body(first_draft)).status() == 403

    written = committee.secretary.put("/meetings/1/minutes", minutes_body(first_draft.reversed()))
    expect moves(written) == ["2:1>2", "3:1>2"]
    expect committee.agenda(2) == [4, 2, 3] and committee.unplaced() == []
    expect committee.nurse.get("/items/1").text_at("status") == "finished"
    expect refusal(committee.chair.post("/meetings/1/cancel", "")) == "409 not_planned"

    shown = committee.nurse.get("/meetings/1/minutes")
    expect shown.text_at("entries.0.papers.0.title") == "Survey"
    expect shown.text_at("entries.0.topic_title") == "Doors"
    expect shown.text_at("entries.1.outcome") == "carried_over"
    expect shown.text_at("entries.2.note") == "Item 3 was not_reached."
  })
}

test "minutes cite the papers that an item has when their first draft is written" {
  after_a_meeting(committee => {
    (secretary, tabled) = (committee.secretary, `{"title":"Tabled","url":"https://example.org/t"}`)
    expect secretary.delete("/papers/1").status() == 204
    for _ in 0..2 {
      expect secretary.post("/items/1/papers", tabled).status() == 201
      _ = secretary.put("/meetings/1/minutes", minutes_body(first_draft))
      expect secretary.get("/meetings/1/minutes").json_at("entries.0.papers") == "[{tabled}]"
    }
  })
}

test "minutes cover the whole agenda of a meeting that has begun" {
  after_a_meeting(committee => {
    secretary = committee.secretary
    for ids in [[1, 2][..], [1, 2, 2][..], [1, 2, 4][..], [1, 2, 3, 4][..]] {
      body = minutes_body(ids.map(id => (id, "finished")))
      expect secretary.put("/meetings/1/minutes", body).status() == 400
    }

    expect committee.unplaced() == [1, 2, 3]
    early = secretary.put("/meetings/2/minutes", minutes_body([(4, "finished")]))
    expect refusal(early) == "409 not_begun"
    _ = secretary.post("/meetings/1/cancel", "")
    expect refusal(secretary.put("/meetings/1/minutes", minutes_body([]))) == "409 not_planned"
  })
}

test "a correction reopens or finishes an item" {
  after_a_meeting(committee => {
    secretary = committee.secretary
    _ = secretary.put("/meetings/1/minutes", minutes_body(first_draft))
    corrected = minutes_body([(1, "carried_over"), (2, "finished"), (3, "not_reached")])
    expect secretary.put("/meetings/1/minutes", corrected).int_at("revision") == 2
    expect committee.agenda(2) == [3, 1, 4] and committee.unplaced() == []
    expect secretary.get("/items/2").text_at("status") == "finished"
    expect secretary.get("/meetings/1/minutes").text_at("entries.1.note") == "Item 2 was finished."
  })
}

test "an item that a correction reopens remembers its position" {
  with_committee(committee => {
    (_, topic) = (committee.add_meeting(1), committee.add_topic("Doors"))
    for _ in 0..2 { _ = committee.add_item(item_body(topic, 30)) }
    wait(2h)
    for outcome in ["finished", "carried_over"] {
      draft = minutes_body([(1, "carried_over"), (2, outcome)])
      expect committee.secretary.put("/meetings/1/minutes", draft).status() == 200
    }

    expect committee.agenda(committee.add_meeting(9, 30)) == [1] and committee.unplaced() == [2]
  })
}

type OneOfThree = Int where 1 <= it <= 3
type Reordering = List<OneOfThree> where it.size <= 3
type Drafts = List<[Bool; 3]> where it.size <= 3  // Each says which items were finished.

test "whatever earlier drafts said, business that's carried over keeps its order" (
  put_last: Reordering,
  drafts: Drafts,
) {
  set_time_limit(5m)
  with_committee(committee => {
    (_, topic) = (committee.add_meeting(1), committee.add_topic("Doors"))
    for _ in 0..3 { _ = committee.add_item(item_body(topic, 20)) }
    for id in put_last {
      _ = committee.chair.post("/items/{id}/move", `{"meeting_id":1}`)
    }

    was = committee.agenda(1)
    wait(2h)
    for is_finished in drafts + [[false; 3]] {
      outcomes = was.map(id => (id, if is_finished[id - 1] { "finished" } else { "carried_over" }))
      expect committee.secretary.put("/meetings/1/minutes", minutes_body(outcomes)).status() == 200
    }

    expect committee.agenda(committee.add_meeting(9)) == was
  })
}

test "a reopened item waits on the unplaced list while it needs one that has been withdrawn" {
  after_a_meeting(committee => {
    secretary = committee.secretary
    _ = secretary.put("/meetings/1/minutes", minutes_body([
      (1, "not_reached"),
      (2, "finished"),
      (3, "finished"),
    ]))
    skip(8 * 24h)
    _ = secretary.put("/meetings/2/minutes", minutes_body([(1, "not_reached"), (4, "finished")]))
    expect secretary.post("/items/1/withdraw", "").status() == 200

    corrected = minutes_body([(1, "not_reached"), (4, "not_reached")])
    expect moves(secretary.put("/meetings/2/minutes", corrected)) == []
    expect committee.chair.get("/unplaced").json_at("items.0.obstacles")
      == `[{"reason":"prerequisite_not_earlier","meeting_ids":[3]}]`
    expect refusal(secretary.post("/items/4/move", `{"meeting_id":3}`))
      == "409 prerequisite_not_earlier"
    expect moves(secretary.patch("/items/4", `{"title":"Renamed"}`)) == []
    expect moves(secretary.patch("/items/4", `{"prerequisites":[]}`)) == ["4:->3"]
  })
}

test "a correction can't finish an item that has moved on" {
  after_a_meeting(committee => {
    secretary = committee.secretary
    _ = secretary.put("/meetings/1/minutes", minutes_body(first_draft))
    match each("withdrawn", "at a meeting", "minuted again") {
      "withdrawn" => _ = secretary.post("/items/2/withdraw", "")
      "at a meeting" => skip(8 * 24h)
      else => {
        skip(8 * 24h)
        again = minutes_body([(2, "carried_over"), (3, "finished"), (4, "finished")])
        expect secretary.put("/meetings/2/minutes", again).status() == 200
      }
    }

    corrected = minutes_body([(1, "finished"), (2, "finished"), (3, "not_reached")])
    expect refusal(secretary.put("/meetings/1/minutes", corrected)) == "409 item_moved_on"
    expect secretary.put("/meetings/1/minutes", minutes_body(first_draft)).int_at("revision") == 2
  })
}

test "the chair approves the revision that they read, and it never changes afterward" {
  after_a_meeting(committee => {
    (secretary, chair) = (committee.secretary, committee.chair)
    approve = "/meetings/1/minutes/approve"
    expect chair.post(approve, `{"revision":1}`).status() == 404
    for _ in 0..2 {
      _ = secretary.put("/meetings/1/minutes", minutes_body(first_draft))
    }

    expect refusal(chair.post(approve, `{"revision":1}`)) == "409 stale_revision"
    expect secretary.post(approve, `{"revision":2}`).status() == 403
    expect chair.post(approve, `{"revision":2}`).status() == 204

    approved = chair.get("/meetings/1/minutes")
    expect approved.int_at("approved_by") == 2
    expect refusal(chair.post(approve, `{"revision":2}`)) == "409 approved"
    expect refusal(secretary.put("/meetings/1/minutes", minutes_body(first_draft)))
      == "409 approved"
    expect secretary.patch("/items/2", `{"title":"Other","presenter_id":1}`).status() == 200
    expect secretary.patch("/topics/1", `{"title":"Other"}`).status() == 204
    expect secretary.delete("/papers/1").status() == 204
    expect secretary.post("/items/3/withdraw", "").status() == 200
    expect chair.get("/meetings/1/minutes").body == approved.body
  })
}
