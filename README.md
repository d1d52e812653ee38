# When a Meeting Is Canceled

An HTTP service, on Postgres, that keeps a committee's agendas and refiles their business when
meetings are canceled or combined. Papers and open actions go along with their items, the chair sees
what no longer fits, and members read each topic's history. An officer can preview and then make
room for business that has a deadline, and can give an action another owner or date. One database
keeps one committee.

## Running it
It needs Postgres 14 or later, and makes its own tables. `HOST` and `PORT` say where it listens
(127.0.0.1:8080), and `HOSTS` lists the names that it answers to. Copies can share a database.

    stet build
    export ADMIN_TOKEN=$(openssl rand -hex 16) DATABASE_URL=postgres://localhost/committee
    tmp/main &

To upgrade from a build whose history didn't keep each corrected outcome, stop all of its copies
first. They can't read or add to the new history, so they won't start once the database is migrated.

The administrator adds a secretary, who plans two meetings and an item, and cancels the first:

    api() { curl -s -w '\n' -H "Authorization: Bearer $TOKEN" "127.0.0.1:8080$@"; }
    TOKEN=$ADMIN_TOKEN
    api /members --json '{"name": "Sam", "role": "secretary"}'
    TOKEN=$(api /members/1/token -X POST | cut -d '"' -f 4)
    api /meetings --json '{"starts_at": "2040-03-06T10:00:00Z", "minutes": 60}'
    api /meetings --json '{"starts_at": "2040-04-03T10:00:00Z", "minutes": 60}'
    api /topics --json '{"title": "Noise at night"}'
    api /items --json '{"topic_id": 1, "title": "Door closers", "minutes": 20, "presenter_id": 1}'
    api /meetings/1/cancel -X POST    # {"moves":[{"item_id":1,"from_meeting_id":1,"to_meeting_id":2}]}
    api /topics/1/history

To change a meeting's start, add another with a length of 1 minute, and combine the old one into it,
giving the real length as `minutes`. If it were added at full length, unplaced business would take
it first. The new meeting can't start during the old one.

    api /meetings --json '{"starts_at": "2040-04-03T09:30:00Z", "minutes": 1}'
    api /meetings/2/combine --json '{"into": 3, "minutes": 60}'

## Routes
Bodies are JSON, and `?` marks a field that may be left out. Times are RFC 3339, and have to be in
the years 0000 to 9999 in UTC. An *officer* is the chair or the secretary.
A write that has any query parameter, or an unknown field in its body, gets a 400 whose `field` names
the first. A write that takes no body accepts none, or `{}`, and refuses any other. A 401, or a 403
for the caller's role, comes before these. Only making room has a preview.
A change that refiles anything replies with its `moves`, where null is the unplaced list.
A write that's repeated with the same `idempotency-key` header gets its first reply,
except that a repeated request for a token makes another, and the first stops working.
Lists, apart from agendas and `/unplaced`, take `limit`, and `after` with the last page's `next`.
A 409 has a `code` that says why.

| Route | Who | Body, or what it shows |
|-|-|-|
| `POST /members` | administrator | `name`, `role` (`member`, `secretary` or `chair`) |
| `PUT /members/:id/role` | administrator | `role` |
| `POST`, `DELETE /members/:id/token` | administrator | Replaces or revokes the member's token |
| `GET /members`, `GET /me` | member | The administrator may read the list too |
| `POST /members/:id/absences` | that member, officer | `starts_at`, `ends_at` |
| `DELETE /members/:id/absences/:id` | that member, officer | |
| `GET /absences` | member | Those that aren't over |
| `POST /meetings` | officer | `starts_at`, `minutes` |
| `PATCH /meetings/:id` | officer | `minutes` |
| `POST /meetings/:id/cancel` | officer | |
| `POST /meetings/:id/combine` | officer | `into`, and `minutes?` for the joint meeting |
| `GET /meetings` | member | Filter by `state`: `planned`, `canceled`, `combined` or `held` |
| `GET /meetings/:id` | member | Its agenda, with papers, open actions and matters arising |
| `GET /unplaced` | member | Each item, with the `obstacles` that keep it from each future meeting, and any earlier ones that it `could_move_to` |
| `POST /unplaced/make-room` | officer | `items?` to make room for, and scheduled ones to `keep?` at their meetings (item ids). A `preview?` changes nothing, and `expect?` takes its `moves`, to refuse any others. The reply lists what's `still_unplaced` |
| `POST /topics`, `PATCH /topics/:id` | officer | `title` |
| `POST /topics/:id/merge` | officer | `into` |
| `GET /topics`, `/topics/:id/items`, `/topics/:id/history` | member | The history has each move and its cause, and what each meeting minuted, with each correction of an outcome |
| `POST /items` | officer | `topic_id`, `title`, `minutes`, `presenter_id`, `deadline?`, `prerequisites?` (item ids) |
| `PATCH /items/:id` | officer | Any of those but `topic_id` |
| `POST /items/:id/move` | officer | `meeting_id` |
| `POST /items/:id/withdraw` | officer | |
| `GET /items/:id` | member | Its `status` is `scheduled`, `unplaced`, `awaiting_minutes`, `finished` or `withdrawn` |
| `POST /items/:id/papers`, `DELETE /papers/:id` | officer | `title`, `url`. Some papers are tabled at the meeting, so an item's papers can change until the first draft of the minutes is written. Later changes don't reach those minutes |
| `POST /items/:id/actions`, `DELETE /actions/:id` | officer | `text`, `owner_id`, `due_on?` (a date) |
| `PATCH /actions/:id` | its owner, officer | `is_done?`, and from an officer only, `owner_id?` and `due_on?` (null removes it). A done action has to be reopened to take those |
| `GET /actions` | member | Filter by `item_id`, `owner_id` or `is_done` |
| `PUT /meetings/:id/minutes` | secretary | `notes?`, and `entries`: for each item its `item_id`, `note?` and `outcome` (`finished`, `carried_over` or `not_reached`) |
| `POST /meetings/:id/minutes/items/:id/actions` | secretary | An action that was agreed there, as above |
| `DELETE /meetings/:id/minutes/actions/:id` | secretary | |
| `POST /meetings/:id/minutes/approve` | chair | The `revision` that they read |
| `GET /meetings/:id/minutes` | member | A draft takes an action's owner or date when the secretary sends that field, and never from the chair. Approved minutes take neither |

## What's proved, and what isn't
The *plan* is the planned meetings, the absences, and the unfinished items with their places. An
item's *turn* is its position on an agenda. A request loads the plan, works out a new one, and saves
that. The proofs cover the working out, and two things around it are only tested:
- That the right rows are read and written, so that what's stored is what was worked out.
- That each request asks for the right change, with the values that it was sent. For example, that
  canceling a meeting only refiles, and that making room is given the request's `keep`.

**Proved of every new plan:**
- An unfinished item is listed once: on one future agenda, or else on the unplaced list. No item is
  added or dropped, and the agenda of a meeting that has begun is left alone.
- Every future agenda fits its meeting's length. Each item on it has its presenter free and is by
  its deadline. Each of its prerequisites is finished or placed earlier, which may be at a meeting
  that still awaits its minutes.
- No item is left without a meeting while one could take it that's no earlier than its last.
- Except in a preview, a reply's `moves` are just the changes of meeting from the old plan to the
  new. Each of them, and no other, is handed to the history.

**Proved of refiling:**
- It follows the last write of every route that writes a meeting, an item, a prerequisite or an
  absence. The compiler refuses those tables to any other route.
- An item keeps its meeting and its turn if they still suit it, and there's time for it beside the
  others that stayed. Its prerequisites count where they end up. If every agenda already fits, no
  placed item moves.
- Any other item goes forward, never to a meeting before its last, and passes by none that still has
  room for it and suits it. One that's left waiting remembers its last meeting and its turn there.
- The turn that's worked out for a newcomer to an agenda comes after every turn that an unfinished
  item has or remembers there.
- New business is ranked after each item that has been on an agenda, and after each that was added
  before it, unless it's due sooner or an unfinished item needs it. That a meeting's time is then
  handed out by that ranking is only tested.

**Proved of the moves that three requests make before they refile:**
- A move by hand touches only that item, and finds an obstacle only if the meeting can't take it.
- Combining keeps items' places and sends the rest forward as refiling does, except that the
  combined meeting's items may go to the joint one. If that keeps all of its own items, a combined
  item that neither has nor is a prerequisite goes there whenever it suits the item and has time
  left. Time given to new business counts as left, unless that's due sooner or is a prerequisite.
  Combining checks this on every call, and tries again until it holds. That the tries come to an
  end, and that the other combined items go to the joint meeting, is only tested.
- Merging topics moves no item to an earlier meeting. That it leaves no placed item unplaced is
  checked on every call, and nothing moves if it would. That it brings any items together, and at
  the first meeting that can take them, is only tested.

**Proved of making room,** which can take places from items that still fit, and bring others to
earlier meetings. An unfinished item is *firm* if it has a deadline, is in `keep`, or is a
prerequisite of a firm item. Starting from a plan as refiling leaves one:
- No firm item is unplaced or put at a later meeting, and one in `keep` stays exactly where it is.
- Nothing moves unless an item that was asked for gains a place.
- A preview writes nothing to the plan or the history.

That room is made at all, at which meeting, which items give way and where they go, is only tested.
So are `expect`, what's `still_unplaced`, and that a preview shows the moves that the request would
really make.

**Proved of changing an action:**
- Only an officer can change its owner or date.
- Only an officer or its owner can tick it off or reopen it.
- Nothing is added to the history.
- Only the secretary's request runs the step that updates a draft. That the chair's change doesn't
  alter a draft in some other way is only tested.

Reading the request, looking up the caller's role and the action's owner, the order of the refusals,
and what the action and its minutes then show are only tested.

**Checked by the database on every commit:**
- Approved minutes don't change, including the owners and dates that they give their actions.
- An action has one owner, and keeps its id, text and item.
- An event in the history is never altered, and each `minuted` one has an outcome of its own.
- No agenda is too long, and no item is placed after its deadline. On a future agenda, each item has
  its presenter free and comes after its unfinished prerequisites.
- A placed item records its meeting's start, and an unplaced one keeps that of its last meeting.
- No item stays at a meeting that's off or minuted, and no two that are planned or held overlap.

**Checked whenever the plan is loaded,** since the proofs rely on it: no two meetings start
together, and each placed item records its meeting's start and its position.

**Also only tested:** showing the plan; which of several items gets a meeting's time, and in what
order they're added to its agenda; that an item which only needs a later turn stays at its meeting;
which requests are refused, and the reasons given; that a reopened item remembers its turn; the
range of times, and how they're shown; papers, the rest of actions and roles, and writing and
reading the history; requests at the same time, crashes and retries.

Random sequences of requests go to the server and to a plain model (src/model.tests). After each
request the two have to agree on its answer and its `moves`, on every agenda, and on papers, open
actions and minutes. At the end they have to agree on every topic's history. The model follows the
same steps as the server, so src/plan.tests also draws plans, and checks the outcome of merging,
reordering and canceling, and what time new business gets, without those steps.
src/making_room.tests makes room on drawn plans, and compares that with the model. src/writes.tests
sends every write a query and a body that it has to refuse. test/largest.py fills every quota of the
built server. test/largest_room.py and test/largest_combine.py time making room and combining among
500 items and 100 meetings.
