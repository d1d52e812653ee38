# Reviews

## 2027-01-09, at 6ac8c77
**No bug found.** Five things are left for the owner to decide, below.

### What was tried
All of it was on the built server, with Postgres. Stored times were moved back to let meetings begin.
- About 13,000 random requests, with meetings beginning, drafts corrected and minutes approved along
  the way. None got a 5xx, lost or doubled an item or an open action, left an agenda that didn't
  fit, or changed approved minutes. No refusal or preview changed anything, and `moves` was right.
- Changing an action as each role and as a stranger, with nulls, escaped and repeated names, wrong
  types and odd dates. Odd text and times elsewhere, and paging each list one row at a time.
- 2,500 requests from 16 callers on two copies, with an approval among them. One `idempotency-key`
  sent to both at once. A `kill -9` amid 600 writes, whose retries then left each saved once.
- Upgrading from 458db5b with approved minutes and a draft. The approved ones read the same after
  their action changed hands, and the older build then refused to start.
- 500 items and 100 meetings, with up to 50 prerequisites each and 400 absences. Canceling,
  combining, merging and making room each took under half a second.

### For the owner to decide
1. **New business can take a replacement meeting that starts earlier, which rule 7 doesn't allow
   for.** A meeting at 10:00 on 2040-03-06 holds A, and W has never had a place. Each takes 60
   minutes, as does the meeting. Cancel it, and add one of 60 minutes at 09:00 on that day. W gets
   it, and A stays unplaced with `no_time`. That follows the brief's "later meetings", and NOTES.md's
   rule that refiling never goes earlier, but rule 7 excepts only deadlines and prerequisites.
   Adding the new meeting first and combining into it is the way that NOTES.md gives. Should A get
   the time, or should rule 7 name this exception?
2. **Minutes can be approved with an owner who no longer has the action** (NOTES.md's open
   question). A draft gives an action to Max, and the chair hands it to Nia. The draft still says
   Max, at the same revision. If the secretary then sends only `due_on`, the draft says Nia, though
   the secretary never chose her. And once the action is done, the secretary's request to bring the
   draft into line gets 409 `action_done`, so it has to be reopened first. Should a draft show who
   was given the action at the meeting, or who has it now? Today it can be either.
3. **A correction can put an item on the unplaced list without saying so.** A draft carries A over,
   so it moves to meeting 2. A correction finishes it, and B takes its time. Another carries it over
   again. That replies with no `moves`, and A is unplaced. Its history reads "minuted: carried over,
   moved to meeting 2, minuted: carried over", so a member would look for it at meeting 2. NOTES.md
   says that being finished isn't a move. Should a reopened item that finds no place get an event?
4. **An action can be handed to someone who has left.** Revoke Max's token, and send him as
   `owner_id`. That gets 204, though he can't read the action or tick it off, and `GET /members`
   shows him like anyone else. The owner accepted this for items. Does it go for actions too?
5. **`POST /unplaced/make-room?preview=true` really makes room.** With no body, it replied 200 and
   took an item off its agenda. README.md does put `preview` in the body, and a misspelled name
   there gets a 400, but one in the query is ignored. Should that be refused too?

### What README.md calls proved
These four slips were made together in a scratch copy, and `stet prove` still passed. The tests
weren't run on them. None is in the program, but README.md read as if the proofs ruled them out.
- Canceling a meeting also makes room, and so takes places from items that still fit.
- The route for making room drops a `keep` that has one item.
- Saving a plan skips each item that became unplaced, though its move is reported.
- The chair's change of an action's owner is written to the draft's copy too.

## 2027-01-09, at be31460
**One bug found,** in combining meetings. Three more things are left for the owner to decide.

### Bug: a combined item passes by a joint meeting that has room for it
Another item can then be left unplaced, and new business can get the time that was added for them.

**Input.** Meetings 1, 2 and 3 are in the future, in that order, and last 110, 90 and 60 minutes.
1. Add P (10 minutes, with a deadline between meetings 2 and 3), A (50), B (20) and C (30). They
   fill meeting 1.
2. Add K (40), with P as its prerequisite, and move it to meeting 3. That leaves 20 minutes there.
3. Send `POST /meetings/1/combine` with `{"into": 3}`.

**The right answer.** Meeting 3 has K and B, meeting 2 has P, A and C, and nothing is unplaced.
NOTES.md says that a combined meeting's items try the joint meeting first. K keeps its place, P is
due sooner, A is too long for the 20 minutes, and B fits them. NOTES.md's exception is for an item
whose prerequisite can't go to the joint meeting, and B has none. The program gives this answer if K
has no prerequisite, though K stays where it is either way.

**What it did.** It replied 200. Meeting 3 has only K, with 40 of its 60 minutes booked. Meeting 2
has P, A and B, and **C is unplaced** with `no_time`. Moving B to meeting 3 by hand is then accepted,
and C gets meeting 2.

**The same input can break rule 7.** Start meeting 3 at 40 minutes. After step 2, add W (20), whose
presenter is away for meeting 2, so that it has never had a place. Combine with
`{"into": 3, "minutes": 60}`. The added time should go to B, but meeting 3 gets K and **W**, and C is
unplaced. None of B, C and W has a deadline or a prerequisite.

It's rare: none of 1,016 random combinations showed it. By my reading, src/model.tests takes the
same steps, so agreeing with the model won't show that it's mended.

### What else was tried
All of it was on the built server, with Postgres, and meetings began by the real clock. None of it
showed a bug.
- 507 merges on random plans, with the meeting that the items should reach worked out separately.
- Combining 250 items into a meeting whose 249 items each wait for one of them, with 100 meetings
  and 100 absences. It took about a second at worst.
- About 7,000 requests from 16 callers while a meeting began and its minutes were written. None got
  a 5xx, and no item was lost or doubled.
- Cutting the database's connections ten times a second amid 360 writes. Retries with the same
  `idempotency-key` saved each once. One key on other routes, from other members and after a demotion.
- A body that stalls, which holds up nobody else. A token revoked during one: the request went
  through 2 seconds later, and was refused 20 seconds later.
- `pg_dump` and a restore, with approved minutes. A database set to London time and day-first dates,
  with meetings across both clock changes. Times finer than a millisecond, and bad page cursors.
- Reading after 12,000 items and 45,000 events had built up, and README.md's example as it's written.

### For the owner to decide
1. **NOTES.md's way to change a meeting's start can cost it its business.** The only meeting holds A,
   and W has never had a place. Each takes 60 minutes, as does the meeting. Add a meeting of 60
   minutes on the next day, and combine the first into it. W takes the new meeting as soon as it's
   added, so A ends up unplaced. The last review's first question offered this as the safe way, and
   it isn't. Nor can it put a meeting back by half an hour, since adding the new one gets 409
   `overlap`. Should there be one request that changes a start?
2. **Minutes can cite a paper that the meeting never had, and leave out the one that it did.** Once
   the meeting has begun, delete its item's paper, add another, and merge its topic away. Minutes
   that are first written after that cite only the new paper, and name the surviving topic. A
   correction can't change those. NOTES.md does say "as they were when first written", but the item
   itself can't be edited in that time. Should its papers be held too?
3. **A correction rewrites what the history said before it.** A draft carries A over, so it moves to
   meeting 2, and a correction then finishes it. The history reads "minuted: finished, moved to
   meeting 2, minuted: finished", so nothing explains the move. If A's topic was merged in between,
   the last event has the survivor's `topic_id` with the old topic's `topic_title`. Should an event
   keep the outcome that it was recorded with?
