import keys
import server/scenarios { wait }
import ./scenes {
  Committee, away, item_body, march, minutes_body, moves, refusal, stored, with_business,
  with_committee,
}

with scenarios
with Keys, keys.KeyChecks = scenes.fake_keys()

test "officers plan meetings, which members see in order of time" {
  with_committee(committee => {
    (later, sooner) = (committee.add_meeting(9), committee.add_meeting(2))
    listed = committee.nurse.get("/meetings?state=planned")
    expect listed.int_at("items.0.id") == sooner and listed.int_at("items.1.id") == later
    expect committee.nurse.get("/meetings?state=held").int_at("items.size") == 0

    body = `{"starts_at":"2027-03-20T10:00:00Z","minutes":60}`
    expect committee.nurse.post("/meetings", body).status() == 403
    expect committee.chair.post("/meetings", body).status() == 201
  })
}

test "a new meeting is in the future, and overlaps no other" {
  with_committee(committee => {
    _ = committee.add_meeting(2)
    chair = committee.chair
    past = chair.post("/meetings", `{"starts_at":"2027-03-01T08:00:00Z","minutes":5}`)
    expect refusal(past) == "409 not_upcoming"
    during = chair.post("/meetings", `{"starts_at":"2027-03-02T11:59:00+01:00","minutes":5}`)
    expect refusal(during) == "409 overlap"
    expect chair.post("/meetings", `{"starts_at":"2027-03-02T11:00:00Z","minutes":5}`).status()
      == 201
    expect chair.post("/meetings", `{"starts_at":"2027-03-03T11:00:00Z","minutes":0}`).status()
      == 400
    expect chair.post("/meetings", `{"starts_at":"9999-12-31T23:59:00Z","minutes":90}`).status()
      == 201
    expect chair.get("/meetings").int_at("items.size") == 3
  })
}

test "canceling a meeting refiles its business, and what depends on it" {
  with_committee(committee => {
    for on in [2, 9, 16] { _ = committee.add_meeting(on) }
    topic = committee.add_topic("Doors")
    survey = committee.add_item(item_body(topic, 40))
    grant = committee.add_item(item_body(topic, 20).put("deadline", march(5)))
    decision = committee.add_item(item_body(topic, 30, after: [survey]))

    expect committee.nurse.post("/meetings/1/cancel", "").status() == 403
    expect moves(committee.chair.post("/meetings/1/cancel", "")) == ["1:1>2", "2:1>-", "3:2>3"]
    expect committee.agenda(1) == [] and committee.agenda(2) == [survey]
    expect committee.agenda(3) == [decision] and committee.unplaced() == [grant]
    expect committee.nurse.get("/meetings/1").text_at("state") == "canceled"
    expect refusal(committee.chair.post("/meetings/1/cancel", "")) == "409 not_planned"
    expect committee.chair.post("/meetings/9/cancel", "").status() == 404

    // Its time is free again, and a meeting that takes it is no earlier than the canceled one.
    expect committee.agenda(committee.add_meeting(2)) == [grant]
  })
}

test "canceling a prerequisite's meeting doesn't give away a place that still fits" {
  with_committee(committee => {
    for on in [2, 9, 16] {
      _ = committee.add_meeting(on, if on == 16 { 60 } else { 20 })
    }

    topic = committee.add_topic("Doors")
    survey = committee.add_item(item_body(topic, 20))
    decision = committee.add_item(item_body(topic, 60, after: [survey]))
    urgent = committee.add_item(item_body(topic, 60).put("deadline", march(20)))

    expect moves(committee.chair.post("/meetings/1/cancel", "")) == ["1:1>2"]
    expect committee.agenda(3) == [decision] and committee.unplaced() == [urgent]
  })
}

test "a canceled agenda keeps its order while it waits for another meeting" {
  with_committee(committee => {
    (_, topic) = (committee.add_meeting(2), committee.add_topic("Doors"))
    for _ in 0..3 { _ = committee.add_item(item_body(topic, 20)) }
    _ = committee.chair.post("/items/1/move", `{"meeting_id":1}`)
    _ = committee.chair.post("/meetings/1/cancel", "")

    expect committee.agenda(committee.add_meeting(9, 40)) == [2, 3] and committee.unplaced() == [1]
  })
}

test "a newcomer doesn't overtake an item that left the same agenda" {
  with_committee(committee => {
    (_, topic) = (committee.add_meeting(2), committee.add_topic("Doors"))
    for _ in 0..3 { _ = committee.add_item(item_body(topic, 20)) }
    expect moves(committee.chair.patch("/meetings/1", `{"minutes":30}`)) == ["2:1>-", "3:1>-"]
    newcomer = committee.add_item(item_body(topic, 10))
    expect committee.agenda(1) == [1, newcomer]
    _ = committee.chair.post("/meetings/1/cancel", "")

    expect committee.agenda(committee.add_meeting(9)) == [1, 2, 3]
    expect committee.unplaced() == [newcomer]
  })
}

test "a canceled agenda's prerequisites keep their order when an urgent item needs them" {
  with_committee(committee => {
    for on in [2, 9] { _ = committee.add_meeting(on) }
    topic = committee.add_topic("Doors")
    for _ in 0..2 { _ = committee.add_item(item_body(topic, 20)) }
    _ = committee.chair.post("/items/1/move", `{"meeting_id":1}`)
    _ = committee.add_item(item_body(topic, 20, after: [1, 2]).put("deadline", march(20)))
    _ = committee.chair.post("/meetings/1/cancel", "")

    expect committee.agenda(2) == [2, 1, 3]
  })
}

test "business isn't refiled to an earlier meeting, but the chair is told that it would fit" {
  with_committee(committee => {
    _ = committee.add_meeting(9)
    _ = committee.add_item(item_body(committee.add_topic("Doors"), 40))
    earlier = committee.add_meeting(2)
    expect moves(committee.chair.post("/meetings/1/cancel", "")) == ["1:1>-"]
    expect committee.chair.get("/unplaced").json_at("items.0.could_move_to") == "[{earlier}]"
  })
}

test "a meeting that never happened can be canceled afterward, but not lengthened" {
  with_committee(committee => {
    for on in [1, 9] { _ = committee.add_meeting(on) }
    _ = committee.add_item(item_body(committee.add_topic("Doors"), 40))
    wait(3h)
    expect refusal(committee.chair.patch("/meetings/1", `{"minutes":90}`)) == "409 not_upcoming"
    expect moves(committee.chair.post("/meetings/1/cancel", "")) == ["1:1>2"]
  })
}

test "a shorter meeting sheds items, and a longer one takes those that wait" {
  with_committee(committee => {
    (_, topic) = (committee.add_meeting(2), committee.add_topic("Doors"))
    for minutes in [30, 20, 10] { _ = committee.add_item(item_body(topic, minutes)) }
    expect moves(committee.chair.patch("/meetings/1", `{"minutes":40}`)) == ["2:1>-"]
    expect moves(committee.chair.patch("/meetings/1", `{"minutes":60}`)) == ["2:->1"]

    _ = committee.chair.post("/meetings", `{"starts_at":"2027-03-02T12:00:00Z","minutes":5}`)
    expect refusal(committee.chair.patch("/meetings/1", `{"minutes":121}`)) == "409 overlap"
    expect committee.chair.patch("/meetings/1", `{"minutes":120}`).status() == 200
  })
}

test "a combined meeting's items go to the joint one, and the rest wherever they fit" {
  with_committee(committee => {
    for on in [2, 9, 16] {
      _ = committee.add_meeting(on, if on == 2 { 90 } else { 60 })
    }

    topic = committee.add_topic("Doors")
    urgent = committee.add_item(item_body(topic, 10).put("deadline", march(10)))
    long = committee.add_item(item_body(topic, 50))
    extra = committee.add_item(item_body(topic, 30))

    expect committee.chair.post("/meetings/1/combine", `{"into":3}`).status() == 200
    expect committee.agenda(3) == [long] and committee.agenda(2) == [urgent, extra]
    shown = committee.nurse.get("/meetings/1")
    expect shown.text_at("state") == "combined" and shown.int_at("combined_into") == 3
  })
}

test "a meeting can be combined into an earlier one, which is made longer" {
  with_committee(committee => {
    for on in [2, 9] { _ = committee.add_meeting(on) }
    (topic, chair) = (committee.add_topic("Doors"), committee.chair)
    for minutes in [60, 30, 30] { _ = committee.add_item(item_body(topic, minutes)) }

    expect chair.post("/meetings/2/combine", `{"into":2}`).status() == 400
    expect chair.post("/meetings/2/combine", `{"into":9}`).status() == 404
    expect moves(chair.post("/meetings/2/combine", `{"into":1,"minutes":100}`))
      == ["2:2>1", "3:2>-"]
    expect refusal(chair.post("/meetings/1/combine", `{"into":2}`)) == "409 not_planned"
  })
}

test "a meeting that has begun can be combined into another, but can't be the joint one" {
  with_business(meetings: [(1, 60), (11, 60), (21, 60)], items: [40], committee => {
    secretary = committee.secretary
    wait(90m)
    expect refusal(secretary.post("/items/1/move", `{"meeting_id":3}`)) == "409 awaiting_minutes"
    expect refusal(secretary.post("/meetings/2/combine", `{"into":1}`)) == "409 not_upcoming"
    expect moves(secretary.post("/meetings/1/combine", `{"into":3}`)) == ["1:1>3"]
    expect refusal(secretary.put("/meetings/1/minutes", minutes_body([(1, "finished")])))
      == "409 not_planned"
  })
}

test "nothing is combined if the joint meeting's new length would overlap the next" {
  with_business(meetings: [(2, 60), (12, 60)], items: [60], committee => {
    secretary = committee.secretary
    next = `{"starts_at":"2027-03-12T11:30:00Z","minutes":30}`
    expect secretary.post("/meetings", next).status() == 201

    before = stored()
    expect refusal(secretary.post("/meetings/1/combine", `{"into":2,"minutes":91}`))
      == "409 overlap"
    expect stored() == before
    expect secretary.get("/meetings/1").text_at("state") == "planned" and committee.agenda(1) == [1]
    expect moves(secretary.post("/meetings/1/combine", `{"into":2,"minutes":90}`)) == ["1:1>2"]
  })
}

// Items 1 to 4 fill meeting 1, and the first is due before meeting 3. Item 5 needs it, and takes 40
// minutes of meeting 3.
fn with_joint_item_waiting(joint_minutes: Int, scene: fn(Committee)) {
  with_committee(committee => {
    for (on, minutes) in [(2, 110), (12, 90), (22, joint_minutes)] {
      _ = committee.add_meeting(on, minutes)
    }

    topic = committee.add_topic("Doors")
    first = committee.add_item(item_body(topic, 10).put("deadline", march(17)))
    for minutes in [50, 20, 30] { _ = committee.add_item(item_body(topic, minutes)) }
    _ = committee.add_item(item_body(topic, 40, after: [first]))
    expect committee.chair.post("/items/5/move", `{"meeting_id":3}`).status() == 200
    scene(committee)
  })
}

test "a combined item gets the time that the joint meeting's own items leave" {
  with_joint_item_waiting(60, committee => {
    expect committee.chair.post("/meetings/1/combine", `{"into":3}`).status() == 200
    expect committee.agenda(2) == [1, 2, 4] and committee.agenda(3) == [5, 3]
    expect committee.unplaced() == []
  })
}

test "new business doesn't get that time, if it was added for the combined items" {
  with_joint_item_waiting(40, committee => {
    _ = committee.chair.post("/members/2/absences", away(11, 13))
    new = committee.add_item(item_body(1, 20, presenter: 2))
    expect committee.chair.post("/meetings/1/combine", `{"into":3,"minutes":60}`).status() == 200
    expect committee.agenda(2) == [1, 2, 4] and committee.agenda(3) == [5, 3]
    expect committee.unplaced() == [new]
  })
}

// ## Displaced business and new business
// In each scene the first items fill the meetings, and the rest have never had one.

const combine_and_lengthen: Str = `{"into":2,"minutes":120}`

test "the time that's added to a joint meeting goes to the combined business" {
  with_business(meetings: [(2, 60), (9, 60)], items: [60, 60, 60], committee => {
    expect moves(committee.secretary.post("/meetings/1/combine", combine_and_lengthen)) == ["1:1>2"]
    expect committee.agenda(2) == [2, 1] and committee.unplaced() == [3]
  })
}

test "a meeting that's added after a cancellation goes to the canceled business" {
  with_business(meetings: [(2, 60), (9, 60)], items: [60, 60, 60], committee => {
    _ = committee.secretary.post("/meetings/1/cancel", "")
    expect committee.agenda(committee.add_meeting(16)) == [1] and committee.unplaced() == [3]
  })
}

test "new business that has a deadline goes before displaced business that has none" {
  with_business(meetings: [(2, 60), (9, 60)], items: [60, 60, 60], committee => {
    _ = committee.secretary.patch("/items/3", `{"deadline":"2027-03-20T00:00:00Z"}`)
    _ = committee.secretary.post("/meetings/1/combine", combine_and_lengthen)
    expect committee.agenda(2) == [2, 3] and committee.unplaced() == [1]
  })
}

test "new business that displaced business needs goes before other new business" {
  with_business(meetings: [(2, 60)], items: [30, 30, 30, 30], committee => {
    _ = committee.secretary.patch("/items/2", `{"prerequisites":[4]}`)
    expect committee.agenda(1) == [1, 4] and committee.unplaced() == [2, 3]
  })
}

// ## Changing a meeting's start
// Item 1 fills the only meeting, which starts at ten, and item 2 has never had a place.

test "a meeting keeps its business if it's combined into a new one of a minute, which is lengthened" {
  with_business(meetings: [(2, 60)], items: [60, 60], committee => {
    chair = committee.chair
    during = chair.post("/meetings", `{"starts_at":"2027-03-02T10:30:00Z","minutes":1}`)
    expect refusal(during) == "409 overlap"

    id = chair.post("/meetings", `{"starts_at":"2027-03-02T09:30:00Z","minutes":1}`).int_at("id")
    _ = chair.post("/meetings/1/combine", "\{\"into\":{id},\"minutes\":60}")
    expect committee.agenda(id) == [1] and committee.unplaced() == [2]
  })
}

test "new business gets a meeting that's earlier than the one that was canceled" {
  with_business(meetings: [(2, 60)], items: [60, 60], committee => {
    _ = committee.chair.post("/meetings/1/cancel", "")
    _ = committee.chair.post("/meetings", `{"starts_at":"2027-03-02T09:00:00Z","minutes":60}`)
    expect committee.agenda(2) == [2] and committee.unplaced() == [1]
  })
}
