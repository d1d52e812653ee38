import keys
import server/scenarios
import ./scenes { refusal, with_committee }

with scenarios
with Keys, keys.KeyChecks = scenes.fake_keys()

test "officers plan meetings, which members see in order of time" {
  with_committee(committee => {
    (later, sooner) = (committee.add_meeting(9), committee.add_meeting(2))
    listed = committee.nurse.get("/meetings?state=planned")
    expect listed.int_at("items.0.id") == sooner and listed.int_at("items.1.id") == later
    expect committee.nurse.get("/meetings?state=held").int_at("items.size") == 0

    body = `{"starts_at":"2027-03-20T10:00:00Z","minutes":60}`
    expect committee.nurse.post("/meetings", body).status() == 403
    expect committee.chair.post("/meetings", body).status() == 201
  })
}

test "a new meeting is in the future, and overlaps no other" {
  with_committee(committee => {
    _ = committee.add_meeting(2)
    chair = committee.chair
    past = chair.post("/meetings", `{"starts_at":"2027-03-01T08:00:00Z","minutes":5}`)
    expect refusal(past) == "409 not_upcoming"
    during = chair.post("/meetings", `{"starts_at":"2027-03-02T11:59:00+01:00","minutes":5}`)
    expect refusal(during) == "409 overlap"
    expect chair.post("/meetings", `{"starts_at":"2027-03-02T11:00:00Z","minutes":5}`).status()
      == 201
    expect chair.post("/meetings", `{"starts_at":"2027-03-03T11:00:00Z","minutes":0}`).status()
      == 400
    expect chair.post("/meetings", `{"starts_at":"9999-12-31T23:59:00Z","minutes":90}`).status()
      == 201
    expect chair.get("/meetings").int_at("items.size") == 3
  })
}
