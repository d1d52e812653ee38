# Reviews

## 2027-01-09, at 6ac8c77
**No bug found.** Five things are left for the owner to decide, below.

### What was tried
All of it was on the built server, with Postgres. Stored times were moved back to let meetings begin.
- About 13,000 random requests, with meetings beginning, drafts corrected and minutes approved along
  the way. None got a 5xx, lost or doubled an item or an open action, left an agenda that didn't
  fit, or changed approved minutes. No refusal or preview changed anything, and `moves` was right.
- Changing an action as each role and as a stranger, with nulls, escaped and repeated names, wrong
  types and odd dates. Odd text and times elsewhere, and paging each list one row at a time.
- 2,500 requests from 16 callers on two copies, with an approval among them. One `idempotency-key`
  sent to both at once. A `kill -9` amid 600 writes, whose retries then left each saved once.
- Upgrading from 458db5b with approved minutes and a draft. The approved ones read the same after
  their action changed hands, and the older build then refused to start.
- 500 items and 100 meetings, with up to 50 prerequisites each and 400 absences. Canceling,
  combining, merging and making room each took under half a second.

### For the owner to decide
1. **New business can take a replacement meeting that starts earlier, which rule 7 doesn't allow
   for.** A meeting at 10:00 on 2040-03-06 holds A, and W has never had a place. Each takes 60
   minutes, as does the meeting. Cancel it, and add one of 60 minutes at 09:00 on that day. W gets
   it, and A stays unplaced with `no_time`. That follows the brief's "later meetings", and NOTES.md's
   rule that refiling never goes earlier, but rule 7 excepts only deadlines and prerequisites.
   Adding the new meeting first and combining into it is the way that NOTES.md gives. Should A get
   the time, or should rule 7 name this exception?
2. **Minutes can be approved with an owner who no longer has the action** (NOTES.md's open
   question). A draft gives an action to Max, and the chair hands it to Nia. The draft still says
   Max, at the same revision. If the secretary then sends only `due_on`, the draft says Nia, though
   the secretary never chose her. And once the action is done, the secretary's request to bring the
   draft into line gets 409 `action_done`, so it has to be reopened first. Should a draft show who
   was given the action at the meeting, or who has it now? Today it can be either.
3. **A correction can put an item on the unplaced list without saying so.** A draft carries A over,
   so it moves to meeting 2. A correction finishes it, and B takes its time. Another carries it over
   again. That replies with no `moves`, and A is unplaced. Its history reads "minuted: carried over,
   moved to meeting 2, minuted: carried over", so a member would look for it at meeting 2. NOTES.md
   says that being finished isn't a move. Should a reopened item that finds no place get an event?
4. **An action can be handed to someone who has left.** Revoke Max's token, and send him as
   `owner_id`. That gets 204, though he can't read the action or tick it off, and `GET /members`
   shows him like anyone else. The owner accepted this for items. Does it go for actions too?
5. **`POST /unplaced/make-room?preview=true` really makes room.** With no body, it replied 200 and
   took an item off its agenda. README.md does put `preview` in the body, and a misspelled name
   there gets a 400, but one in the query is ignored. Should that be refused too?

### What README.md calls proved
These four slips were made together in a scratch copy, and `stet prove` still passed. The tests
weren't run on them. None is in the program, but README.md read as if the proofs ruled them out.
- Canceling a meeting also makes room, and so takes places from items that still fit.
- The route for making room drops a `keep` that has one item.
- Saving a plan skips each item that became unplaced, though its move is reported.
- The chair's change of an action's owner is written to the draft's copy too.
