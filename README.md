# When a Meeting Is Canceled

This is an HTTP service for a committee that keeps losing meetings. The secretary enters the
meetings and the agenda items, with each item's length, presenter, deadline and prerequisites, which
are the items that must be discussed first. When a meeting is canceled, the service *refiles* its
items, which means that it moves each to the first later meeting that can take it. When two meetings
are combined, the items try the joint one first. Papers and open actions go along with their item.
Whatever fits nowhere goes on the *unplaced list*, where the chair can see why.

The service also keeps the minutes, and each topic's history across all meetings. Its data is in
Postgres, and one database holds one committee.

## An example
You need Stet, Postgres 14 or later, curl and openssl. Run these commands in one shell, from the top
of the project. The first ones build the server, make a new, empty database, and start the server on
it, with its log in tmp/server.log.

    stet build
    export ADMIN_TOKEN=$(openssl rand -hex 16)
    DATA=$(mktemp -d) kit/bin/with-database tmp/main > tmp/server.log 2>&1 &
    curl -s -o /dev/null --retry 30 --retry-delay 1 --retry-connrefused 127.0.0.1:8080/healthz

The administrator adds Sam as the secretary, and gets a token for Sam to use from then on. Each
reply is shown as a comment below its request.

    api() { curl -s -w '\n' -H "Authorization: Bearer $TOKEN" "127.0.0.1:8080$@"; }
    TOKEN=$ADMIN_TOKEN
    api /members --json '{"name": "Sam", "role": "secretary"}'
    # {"id":1}
    TOKEN=$(api /members/1/token -X POST | cut -d '"' -f 4)

Sam plans a meeting of an hour and one of half an hour, and adds a topic with two items. Both items
go on the first meeting's agenda. The `moves` in a reply say where items went, and null stands for
the unplaced list.

    api /meetings --json '{"starts_at": "2040-03-06T10:00:00Z", "minutes": 60}'
    # {"id":1,"moves":[]}
    api /meetings --json '{"starts_at": "2040-04-03T10:00:00Z", "minutes": 30}'
    # {"id":2,"moves":[]}
    api /topics --json '{"title": "Noise at night"}'
    # {"id":1}
    api /items --json '{"topic_id": 1, "title": "Door closers", "minutes": 20, "presenter_id": 1}'
    # {"id":1,"moves":[{"item_id":1,"from_meeting_id":null,"to_meeting_id":1}]}
    api /items --json '{"topic_id": 1, "title": "Ward survey", "minutes": 40, "presenter_id": 1}'
    # {"id":2,"moves":[{"item_id":2,"from_meeting_id":null,"to_meeting_id":1}]}

Sam cancels the first meeting. The door closers are refiled to the second. The survey is too long
for it, so it goes on the unplaced list, which gives the reason. These two replies are wrapped here.

    api /meetings/1/cancel -X POST
    # {"moves":[{"item_id":1,"from_meeting_id":1,"to_meeting_id":2},
    #   {"item_id":2,"from_meeting_id":1,"to_meeting_id":null}]}
    api /unplaced
    # {"items":[{"id":2,"title":"Ward survey","topic_id":1,"topic_title":"Noise at night",
    #   "minutes":40,"presenter_id":1,"presenter_name":"Sam","deadline":null,"prerequisites":[],
    #   "meeting_id":null,"status":"unplaced","papers":[],"open_actions":[],"is_overdue":false,
    #   "obstacles":[{"reason":"no_time","meeting_ids":[2]}],"could_move_to":[]}],
    #   "matters_arising":[]}

When you've finished, stop the server, and its database stops too.

    kill $!

## Running it for a committee
Make a database on your own Postgres server, as with `createdb committee`, and run `tmp/main` with
these settings. It makes its own tables, and several copies can share one database.

| Setting | What it gives |
|-|-|
| `DATABASE_URL` | The database's address, such as `postgres://user:password@localhost/committee` |
| `ADMIN_TOKEN` | The administrator's token, of at least 16 bytes |
| `HOST`, `PORT` | Where it listens, which is 127.0.0.1:8080 by default |
| `HOSTS` | The names that it answers to |

To upgrade from a build whose history didn't keep each corrected outcome, stop all of its copies
first. They can't read or add to the new history, so they won't start once the database is migrated.
The events that they stored keep the outcome and the topic that they showed at the upgrade.

## Routes
Every caller sends a bearer token. The *administrator* hands out roles and tokens, and isn't on the
committee. A *member* is anyone who is, and an *officer* is the chair or the secretary. Bodies are
JSON, and `?` marks a field that may be left out.

| Route | Who may call it | Body, or what it shows |
|-|-|-|
| `POST /members` | administrator | `name`, `role` (`member`, `secretary` or `chair`) |
| `PUT /members/:id/role` | administrator | `role` |
| `POST`, `DELETE /members/:id/token` | administrator | Replaces or revokes the member's token |
| `GET /members` | member, administrator | The members and their roles |
| `GET /me` | member | The caller |
| `POST /members/:id/absences` | that member, officer | `starts_at`, `ends_at` |
| `DELETE /members/:id/absences/:id` | that member, officer | |
| `GET /absences` | member | Those that aren't over |
| `POST /meetings` | officer | `starts_at`, `minutes` |
| `PATCH /meetings/:id` | officer | `minutes` |
| `POST /meetings/:id/cancel` | officer | |
| `POST /meetings/:id/combine` | officer | `into`, and `minutes?` for the joint meeting |
| `GET /meetings` | member | Filter by `state`: `planned`, `canceled`, `combined` or `held` |
| `GET /meetings/:id` | member | Its agenda, with papers, open actions and matters arising |
| `GET /unplaced` | member | The unplaced list |
| `POST /unplaced/make-room` | officer | `items?`, `keep?`, `preview?`, `expect?` |
| `POST /topics`, `PATCH /topics/:id` | officer | `title` |
| `POST /topics/:id/merge` | officer | `into` |
| `GET /topics`, `/topics/:id/items` | member | The topics, or one topic's items |
| `GET /topics/:id/history` | member | The topic's history |
| `POST /items` | officer | `topic_id`, `title`, `minutes`, `presenter_id`, `deadline?`, `prerequisites?` (item ids) |
| `PATCH /items/:id` | officer | Any of those but `topic_id` |
| `POST /items/:id/move` | officer | `meeting_id` |
| `POST /items/:id/withdraw` | officer | |
| `GET /items/:id` | member | The item, with its `status` |
| `POST /items/:id/papers`, `DELETE /papers/:id` | officer | `title`, `url` |
| `POST /items/:id/actions`, `DELETE /actions/:id` | officer | `text`, `owner_id`, `due_on?` (a date) |
| `PATCH /actions/:id` | its owner, officer | `is_done?`, `owner_id?`, `due_on?` |
| `GET /actions` | member | Filter by `item_id`, `owner_id` or `is_done` |
| `PUT /meetings/:id/minutes` | secretary | `notes?`, and `entries`, each with `item_id`, `outcome` and `note?` |
| `POST /meetings/:id/minutes/items/:id/actions` | secretary | `text`, `owner_id`, `due_on?` |
| `DELETE /meetings/:id/minutes/actions/:id` | secretary | |
| `POST /meetings/:id/minutes/approve` | chair | `revision` |
| `GET /meetings/:id/minutes` | member | The draft, or the approved minutes |

### What all routes share
- Times are in RFC 3339, and have to be in the years 0000 to 9999 in UTC.
- Lists, apart from agendas and `/unplaced`, take `limit`, and `after` with the last page's `next`.
- A change that refiles anything replies with its `moves`. A 409 has a `code` that says why.
- A write that has any query parameter, or an unknown field in its body, gets a 400 whose `field`
  names the first. A write that takes no body accepts none, or `{}`, and refuses any other.
- A write that's repeated with the same `idempotency-key` header gets its first reply, and so does a
  preview. But a repeated request for a token makes another, and the first stops working.

### Items and the unplaced list
An item's `status` is `scheduled`, `unplaced`, `awaiting_minutes`, `finished` or `withdrawn`. The
unplaced list gives the `obstacles` that keep each item from each future meeting, and any earlier
meetings that it `could_move_to`.

An officer can *make room* for unplaced items that have a deadline, which takes places from items
that can wait. `items` has the ids of those to make room for, and `keep` has the ids of scheduled
items that must stay at their meetings. The reply lists what's `still_unplaced`. With
`"preview": true`, it shows the moves and changes nothing. Send those moves back as `expect` to
refuse any others. No other route has a preview.

### Changing a meeting's start
A meeting's start can't be edited. Add another meeting with a length of 1 minute, and combine the
old one into it, giving the real length as `minutes`. If it were added at full length, unplaced
business would take it first. The new meeting can't start during the old one. After the example's
cancellation, these would bring meeting 2 forward by half an hour:

    api /meetings --json '{"starts_at": "2040-04-03T09:30:00Z", "minutes": 1}'
    api /meetings/2/combine --json '{"into": 3, "minutes": 30}'

### Minutes, papers and actions
Once a meeting has begun, the secretary writes a draft of its minutes. That gives each item's
`outcome` as `finished`, `carried_over` or `not_reached`, and can record the actions that were
agreed. The chair approves it by sending the `revision` that they read. A topic's history has each
move and its cause, and what each meeting minuted, with each correction of an outcome.

A paper is a title and a link. Some papers are tabled at the meeting, so the minutes cite those that
an item has when their first draft is written. Later changes don't reach those minutes.

An action's owner can tick it off or reopen it. An officer can do that too, and can also give it
another `owner_id` or `due_on`, where a null `due_on` removes the date.

## What's proved, and what's only tested
A request loads the *plan*, which is the planned meetings, the absences and the unfinished items. It
works out a new plan, and saves that. **The working out is proved to lose no item and to break no
agenda. Loading and saving are only tested.** `stet prove` checks the proofs, and
`stet test --scripts` runs the tests.

### Proved
- **Nothing is lost.** Each unfinished item is listed once, on a future agenda or the unplaced list.
  No item is added or dropped, and the agenda of a meeting that has begun is left alone.
- **Every future agenda fits** its meeting's length. Each item has its presenter free and is by its
  deadline. Its prerequisites are finished or placed earlier, perhaps at a meeting that has begun.
- **No item is left without a meeting** while one could take it that's no earlier than its last.
- **A reply's `moves`** are just the changes of meeting, and just those are handed to the history.
  That leaves out a preview, which writes nothing to the plan or the history.
- **Refiling** follows every route's last write to a meeting, item, prerequisite or absence. An item
  keeps its place if that still suits it, with its prerequisites where they end up, and there's time
  for it beside the others that stayed. Any other goes to no meeting before its last, and passes by
  none that suits it and still has room.
- **New business** is ranked after items that have been on an agenda or were added before it, unless
  it's due sooner or an unfinished item needs it.
- **Before they refile,** a move by hand touches only its item, and finds an obstacle only if the
  meeting can't take it. Merging topics moves no item to an earlier meeting. Combining keeps places
  and sends items forward as refiling does, except that combined items may go to the joint meeting.
- **Making room,** in a plan as refiling leaves one, moves nothing unless an item that was asked for
  gains a place. An item in `keep` stays where it is. One that has a deadline is never unplaced or
  put at a later meeting, and nor is an unfinished item that either of those needs first.
- **Only an officer** changes an action's owner or date, and only an officer or its owner ticks it
  off or reopens it. That adds nothing to the history, and only the secretary's request runs the
  step that updates a draft.

### Checked as it runs
- **Combining** tries again until no combined item passes by a joint meeting that suits it and has
  time left. That covers items that neither have nor are a prerequisite, when the joint meeting
  keeps all of its own.
- **Merging** moves nothing if it would leave a placed item unplaced.
- **Loading a plan** checks what the proofs rely on: no two meetings start together, and each placed
  item records its meeting's start and its position.
- **The database** refuses to alter approved minutes, an event in the history, or an action's text
  or item. It refuses meetings that overlap, an agenda that's too long, and an item that's placed
  after its deadline or left at a meeting that's off. On a future agenda, it refuses an item whose
  presenter is away, or that comes before an unfinished prerequisite.

### Only tested
Everything else is only tested, including these:
- The right rows are read and written, and each request asks for the right change with the values
  that it was sent. For example, canceling only refiles, and making room is given its `keep`.
- A meeting's time is handed out by the ranking, and items join its agenda in the right order.
- Combining's tries come to an end, and the items that its check leaves out go to the joint meeting.
- Merging brings items together, at the first meeting that can take them.
- Room is made at all, the right items give way, and a preview shows the real moves.
- The caller's role and an action's owner are looked up correctly, and the chair's change to an
  action doesn't reach a draft in some other way.
- The right requests are refused, and replies show the right agendas, papers, minutes and history.
- Requests at the same time, crashes and retries leave the rules intact.

Random sequences of requests go both to the server and to a plain model (src/model.tests), and the
two have to agree. The model takes the same steps as the server, so other tests check the outcome on
random plans without those steps. The scripts in test/ fill every quota of the built server.
