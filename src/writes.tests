// No write is carried out for the wrong role, or with part of its query or body ignored.
import keys
import server/scenarios { TestClient }
import ./scenes {
  Committee, away, blamed, item_body, march, moves, skip, stored, with_business, with_committee,
}

with scenarios
with Keys, keys.KeyChecks = scenes.fake_keys()

test "a preview that's asked for in the query doesn't make room" {
  with_committee(committee => {
    (_, topic) = (committee.add_meeting(2), committee.add_topic("Doors"))
    _ = committee.add_item(item_body(topic, 60))
    _ = committee.add_item(item_body(topic, 60).put("deadline", march(5)))
    (chair, path) = (committee.chair, "/unplaced/make-room")
    before = stored()
    for body in ["", `{}`] {
      expect blamed(chair.post("{path}?preview=true", body)) == "400 preview"
    }

    expect moves(chair.post(path, `{"preview":true}`)) == ["1:1>-", "2:->1"]
    expect committee.agenda(1) == [1] and stored() == before
  })
}

test "a preview of a request that has none is refused, and changes nothing" {
  with_committee(committee => {
    for on in [2, 12] { _ = committee.add_meeting(on) }
    _ = committee.add_item(item_body(committee.add_topic("Doors"), 20))
    (chair, preview) = (committee.chair, `{"preview":true}`)
    _ = chair.post("/items/1/papers", `{"title":"Survey","url":"https://example.org/s"}`)
    before = stored()
    for (method, path, body, field) in [
      ("POST", "/meetings/1/cancel", preview, "preview"),
      ("POST", "/meetings/1/cancel?preview=true", "", "preview"),
      ("POST", "/items/1/withdraw", preview, "preview"),
      ("POST", "/items/1/withdraw?preview=true", "", "preview"),
      ("DELETE", "/papers/1", preview, "preview"),
      ("DELETE", "/papers/1?preview=true", "", "preview"),
      ("POST", "/meetings/1/combine?dry_run=1", `{"into":2}`, "dry_run"),
    ] {
      expect blamed(chair.call(method, path, body)) == "400 {field}"
      expect committee.nurse.call(method, path, body).status() == 403
    }

    expect stored() == before
    expect moves(chair.post("/meetings/1/cancel", `{}`)) == ["1:1>2"]
    expect chair.get("/meetings?preview=true").status() == 200
    expect chair.delete("/papers/1?").status() == 204  // That query has no parameter.
  })
}

test "a query is refused first, then a body, and then what's another member's or doesn't exist" {
  with_business(meetings: [], items: [20], committee => {
    (max, secretary) = (scenes.join("Max", "member"), committee.secretary)
    expect max.post("/members/4/absences", away(2, 9)).status() == 201
    expect secretary.post("/items/1/actions", `{"text":"Ask","owner_id":4}`).status() == 201

    for (method, path, body, with_extra) in [
      ("DELETE", "/members/4/absences/1", "", `{"y":1}`),
      ("PATCH", "/actions/1", `{"is_done":true}`, `{"is_done":true,"y":1}`),
    ] {
      for sent in [body, with_extra] {
        expect blamed(committee.nurse.call(method, "{path}?x=1", sent)) == "400 x"
      }

      expect blamed(committee.nurse.call(method, path, with_extra)) == "400 y"
      expect committee.nurse.call(method, path, body).status() == 403
    }

    expect blamed(secretary.post("/meetings/9/cancel?x=1", "")) == "400 x"
    expect secretary.post("/meetings/9/cancel", "").status() == 404
  })
}

// ## Every write

type Who = administrator | member | officer | secretary | chair

// A request that works, once those before it have. Each id in its path is 1, unless `id` is given.
data Write { route: Text, who: Who = :officer, body: Text = "", id: Int = 1 }

const before_meeting: List<Write> = [
  Write { route: "POST /members", who: :administrator, body: `{"name":"Max","role":"member"}` },
  Write { route: "PUT /members/:id/role", who: :administrator, id: 4, body: `{"role":"chair"}` },
  Write { route: "POST /members/:id/token", who: :administrator, id: 4 },
  Write { route: "DELETE /members/:id/token", who: :administrator, id: 4 },
  Write { route: "POST /members/:member_id/absences", who: :member, body: away(20, 21) },
  Write { route: "DELETE /members/:member_id/absences/:id", who: :member },
  Write { route: "POST /meetings", body: `{"starts_at":"2040-01-01T00:00:00Z","minutes":60}` },
  Write { route: "PATCH /meetings/:id", body: `{"minutes":90}` },
  Write { route: "POST /meetings/:id/cancel", id: 2 },
  Write { route: "POST /meetings/:id/combine", id: 3, body: `{"into":1}` },
  Write { route: "POST /topics", body: `{"title":"Noise"}` },
  Write { route: "PATCH /topics/:id", body: `{"title":"Quiet doors"}` },
  Write { route: "POST /topics/:id/merge", id: 2, body: `{"into":1}` },
  Write { route: "POST /items", body: `{"topic_id":1,"title":"B","minutes":5,"presenter_id":1}` },
  Write { route: "PATCH /items/:id", body: `{"minutes":5}` },
  Write { route: "POST /items/:id/move", body: `{"meeting_id":1}` },
  Write { route: "POST /items/:id/withdraw", id: 2 },
  Write { route: "POST /unplaced/make-room", body: `{"keep":[1]}` },
  Write { route: "POST /items/:item_id/papers", body: `{"title":"A","url":"https://example.org"}` },
  Write { route: "DELETE /papers/:id" },
  Write { route: "POST /items/:item_id/actions", body: `{"text":"Ask","owner_id":1}` },
  Write { route: "PATCH /actions/:id", who: :member, body: `{"owner_id":2}` },
  Write { route: "DELETE /actions/:id" },
]

const after_meeting: List<Write> = [
  Write {
    route: "PUT /meetings/:id/minutes",
    who: :secretary,
    body: `{"entries":[{"item_id":1,"outcome":"finished"}]}`,
  },
  Write {
    route: "POST /meetings/:id/minutes/items/:item_id/actions",
    who: :secretary,
    body: `{"text":"Ask","owner_id":1}`,
  },
  Write { route: "DELETE /meetings/:id/minutes/actions/:action_id", who: :secretary },
  Write { route: "POST /meetings/:id/minutes/approve", who: :chair, body: `{"revision":3}` },
]

fn Write.send(self, client: TestClient, query: Str, body: Str) -> scenarios.Reply {
  [method, pattern] = @route.words().list() else panic("a route is a method and a path")
  parts: List<Text> = pattern.split('/').map(part => match part {
    ":action_id" => "2"
    else => if part.starts_with(":") { "{@id}" } else { "{part}" }
  })

  client.call(method, parts.join("/") + query, body)
}

fn Write.sender(self, committee: Committee) -> TestClient {
  match @who {
    :administrator => scenes.admin()
    :member | :officer | :secretary => committee.secretary
    :chair => committee.chair
  }
}

// Everyone with a token whose role it isn't for.
fn Write.outsiders(self, committee: Committee) -> List<TestClient> {
  Committee { secretary, chair, nurse } = copy committee
  match @who {
    :administrator => [nurse, secretary, chair]
    :member => [scenes.admin()]
    :officer => [scenes.admin(), nurse]
    :secretary => [scenes.admin(), nurse, chair]
    :chair => [scenes.admin(), nurse, secretary]
  }
}

// `spoil` sends each write in ways that have to change nothing. It's then sent as it should be.
fn try_every_write(no_body: Str, spoil: fn(Committee, Write)) {
  with_committee(committee => {
    for on in [2, 9] { _ = committee.add_meeting(on) }
    _ = committee.add_item(item_body(committee.add_topic("Doors"), 20))
    served = scenarios.served_routes().filter(route => route.0 != "GET")
    expect (before_meeting + after_meeting).map(write => write.route).sorted()
      == served.map(((method, pattern)) => "{method} {pattern}").sorted()

    for at, write in before_meeting + after_meeting {
      if at == before_meeting.size { skip(2 * 24h) }
      before = stored()
      spoil(committee, write)
      expect stored() == before

      body = if write.body.is_empty() { no_body } else { write.body[..] }
      expect write.send(write.sender(committee), "", body).status() is 200..=204
    }
  })
}

test "every write refuses any query, and names its first parameter" {
  try_every_write("", (committee, write) => {
    for (query, field) in [
      ("?preview=true", "preview"),
      ("?limit=1&after=", "limit"),
      ("?dry_run", "dry_run"),
      ("?&z=&a=1&z=2", "z"),
      ("?dry+r%75n=%zz", "dry run"),
    ] {
      expect blamed(write.send(write.sender(committee), query, write.body)) == "400 {field}"
      expect blamed(write.send(write.sender(committee), query, `{"other":1}`)) == "400 {field}"
    }

    for query in ["?=1", "?%zz", "?%ff%00=1"] {
      expect write.send(write.sender(committee), query, write.body).status() == 400
    }
  })
}

test "every write refuses any body that it wouldn't read in full" {
  try_every_write(`{ }`, (committee, write) => {
    sender = write.sender(committee)
    rest = if write.body.is_empty() { "}" } else { ",{write.body[1..]}" }
    for value in ["true", "null", `{}`] {
      expect blamed(write.send(sender, "", `{"dry_run":` + value + rest)) == "400 dry_run"
    }

    for body in ["null", "[]", "true", `""`, " ", "preview=true", `{}{}`, write.body + "x"] {
      expect write.send(sender, "", body).status() == 400
    }
  })
}

test "every write refuses the roles that it isn't for, even if what it names doesn't exist" {
  with_committee(committee => {
    for write in before_meeting + after_meeting {
      expect write.send(scenarios.anonymous(), "", `{}`).status() == 401
      for outsider in write.outsiders(committee) {
        expect write.send(outsider, "", `{}`).status() == 403
      }
    }
  })
}

test "every write refuses a stranger, or the wrong role, before its query or its body" {
  try_every_write(`{}`, (committee, write) => {
    var outsiders = write.outsiders(committee)

    // Only an officer may send the owner that's in this one's body.
    if write.route == "PATCH /actions/:id" { outsiders.push(committee.nurse) }

    body = if write.body.is_empty() { `{"preview":true}` } else { write.body[..] }
    for query in ["", "?preview=true"] {
      expect write.send(scenarios.anonymous(), query, body).status() == 401
      for outsider in outsiders { expect write.send(outsider, query, body).status() == 403 }
    }
  })
}
