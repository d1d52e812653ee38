import keys
import server/scenarios
import ./scenes { item_body, minutes_body, skip, with_committee }

with scenarios
with Keys, keys.KeyChecks = scenes.fake_keys()

test "a member reads a topic's history across meetings, and across a merge" {
  with_committee(committee => {
    for on in [2, 9] { _ = committee.add_meeting(on) }
    for title in ["Doors", "Noise", "Parking"] { _ = committee.add_topic(title) }
    (secretary, chair) = (committee.secretary, committee.chair)
    _ = committee.add_item(item_body(1, 20))
    _ = committee.add_item(item_body(3, 20))
    _ = chair.post("/meetings/1/cancel", "")
    skip(9 * 24h)
    _ = secretary.put("/meetings/2/minutes", minutes_body([(1, "carried_over"), (2, "finished")]))
    _ = chair.post("/meetings/2/minutes/approve", `{"revision":1}`)
    _ = committee.add_item(item_body(2, 20))
    _ = chair.post("/topics/1/merge", `{"into":2}`)
    _ = chair.post("/items/1/withdraw", "")

    read = committee.nurse.get("/topics/2/history")
    kinds = List.filled_by(read.int_at("items.size"), at => read.text_at("items.{at}.kind"))
    expect kinds.join(" ") == "added placed moved minuted unplaced added merged withdrawn"
    expect read.text_at("items.2.cause") == "meeting_canceled"
    expect read.int_at("items.2.from_meeting_id") == 1 and read.int_at("items.2.meeting_id") == 2
    expect read.text_at("items.3.note") == "Item 1 was carried_over."
    expect read.json_at("items.3.is_approved") == "true"
    expect read.text_at("items.3.topic_title") == "Doors"
    expect read.text_at("items.7.topic_title") == "Noise"
    expect committee.nurse.get("/topics/1/history").body == read.body
    expect committee.nurse.get("/topics/9/history").status() == 404

    next = committee.nurse.get("/topics/2/history?limit=3").text_at("next")
    expect committee.nurse.get("/topics/2/history?after={next}").text_at("items.0.kind")
      == "minuted"
  })
}

test "the history tells when a correction finishes an item that had been refiled" {
  with_committee(committee => {
    for on in [2, 9] { _ = committee.add_meeting(on) }
    _ = committee.add_item(item_body(committee.add_topic("Doors"), 20))
    skip(2 * 24h)
    for outcome in ["carried_over", "finished", "finished"] {
      _ = committee.secretary.put("/meetings/1/minutes", minutes_body([(1, outcome)]))
    }

    read = committee.nurse.get("/topics/1/history")
    kinds = List.filled_by(read.int_at("items.size"), at => read.text_at("items.{at}.kind"))
    expect kinds.join(" ") == "added placed minuted moved minuted"
    expect read.text_at("items.4.outcome") == "finished" and read.int_at("items.4.meeting_id") == 1
  })
}
