# Notes

## Open questions
None.

## Rules that must always hold
1. No business is lost or listed twice: every unfinished item is on exactly one future agenda, or on
   the unplaced list. Its papers and open actions stay with it, wherever it goes.
2. An item is only put on a meeting, even by hand, that has time for it, that its presenter can
   attend in full, and that starts by its deadline. Each of its prerequisites has to be finished or
   placed earlier, which may be on the same agenda.
3. An item doesn't wait on the unplaced list while a later meeting could take it.
4. Refiling never takes an item to a meeting that's earlier than its last, even if new business then
   gets the time. Only a move by hand, making room, or combining into an earlier meeting may.
5. Unless rule 4, a deadline or a prerequisite says otherwise, refiling offers a meeting's time to
   business that has been on an agenda before business that never has.
6. If everything already on the joint agenda stays there, a combined item that neither has nor is a
   prerequisite never passes by a joint meeting that suits it and has time left for it. Time given
   to new business counts as left, unless a deadline or a prerequisite put it there.
7. Making room never unplaces a firm item, or puts it at a later meeting, even for a nearer
   deadline. An item is *firm* if it has a deadline, is in the request's `keep`, or is a
   prerequisite, directly or through others, of an unfinished item that's either.
8. Making room moves nothing unless an item that was asked for gains a place, and every agenda still
   fits afterward.
9. A preview changes nothing, and shows exactly the moves that the same request would make at that
   moment.
10. Only officers change meetings, topics and items. Only the secretary writes the minutes, and only
    the chair approves them.
11. Approved minutes never change, whatever is merged, edited or removed afterward.
12. An action has one owner at a time, and only that member or an officer can tick it off or reopen
    it. Only an officer changes its owner or date.
13. Minutes keep their own copy of an action's owner and date. A draft's copy takes only the fields
    that the secretary sends, so the chair's change reaches it only if the secretary sends that too.
14. No correction changes the outcome of an event that has been recorded.
15. A refused request changes nothing, not even whether an action is done.
16. A write is never carried out with part of its query or body ignored.
17. Every time that the service accepts is shown in RFC 3339.

## Other rules

### Refiling
- Refiling follows every change that could make an item fit or stop fitting. An item goes to the end
  of the first agenda that can take it. It's a first fit, and not a search for the best packing.
- The nearest deadline goes first. Where deadlines don't decide, items go in the order of their old
  agendas, and then those that have never been on one, in the order in which they were added. A
  prerequisite is as urgent as what waits for it, and an item's prerequisites keep this order among
  themselves. An overfull meeting's time is shared out in the same order.
- A chain of prerequisites stops at a finished item, both in that order and when room is made. So
  what lies behind that item isn't firm, and doesn't have to come along. A chain does go on through
  an item that awaits its minutes.
- An item that's off its agenda remembers its position on it, even if it's finished and then
  reopened. But that isn't held for it while a draft says that it's finished, so a newcomer can be
  given the position, and go ahead of it once it's reopened.
- Unless an officer asks to make room, an item that still fits keeps its place, even from a more
  urgent one. It still fits if its prerequisite is refiled to a meeting that's still earlier than
  its own. If it only stands ahead of a prerequisite on the same agenda, it goes to the end of that
  agenda, before any newcomer.
- An item competes for its meeting's time again when its prerequisite is refiled into that meeting,
  and can lose it to the canceled meeting's other items.
- Only a change of meeting is a move. A new position on the same agenda isn't, and nor is being
  finished or withdrawn.

### Items and meetings
- Moving an item by hand refiles what depends on it. Moving one to its own meeting puts it last,
  which is how to reorder an agenda. To have one discussed late, change its deadline.
- Prerequisites can't form a circle, and one can't be withdrawn while an unfinished item needs it.
  If a correction reopens an item that needs a withdrawn one, it stays on the unplaced list until
  that's taken out of its prerequisites.
- Revoking a member's token moves none of their items, and they can still be given items and
  actions. To move their items, change the presenter, or give the member a long absence.
- A meeting that has begun can still be canceled or combined, until its minutes are written.
  Meanwhile its items are on the unplaced list, as `awaiting_minutes`. They can't be moved, edited
  or withdrawn, and still count as placed earlier for the items that depend on them.

### Combining meetings and merging topics
- A combined meeting's items try the joint meeting first, and are otherwise refiled as usual.
- A joint meeting's time needn't go strictly by urgency. An item whose prerequisite can't go there
  may lose it to a less urgent one, if a meeting before the joint one can take the item and its
  prerequisite. It's then discussed sooner. Where other items wait for combined ones, any combined
  item that an earlier meeting can take may lose it too, as far as rule 6 allows.
- An item that rule 6 sends to the joint meeting takes its usual position there. If its leaving an
  earlier meeting would bring a more urgent item to take that time, it goes ahead of that item, and
  of every other newcomer to the agenda.
- When two topics are merged, their items stay separate items. Those on each topic's next agenda are
  brought together at the later of the two meetings, or the first one after it that can take them
  all, with any item that has to come between them. What depends on them is refiled. If no meeting
  can take them, or any item would be left unplaced, nothing moves.
- A merge can't be undone. The merged topic's id leads to the survivor's items and history.

### Making room
- Room is made for each item once, in refiling's order as it stood before the request. Any item that
  isn't firm may give way.
- An item starts from the latest of its own last meeting and those of its unfinished prerequisites,
  direct or not, as the items before it have left them. It tries the future meetings from that one
  on, soonest first, and then the earlier ones, latest first. If none of them has had a meeting, it
  tries all, soonest first.
- Its prerequisites, direct or not, come with it if they're unplaced or at a later meeting than the
  one it tries. If one of those is in `keep`, that meeting won't do. They go, in the same order, to
  the end of the first agenda that can take them all, counting only its firm items against its
  length. If there's none, they stay as they were.
- Refiling follows, in which an overfull meeting's time goes to its firm items first. Each of its
  other items, in refiling's order, keeps its position if it still fits. The rest, and what depends
  on them, go forward or become unplaced.
- Without `items`, or with no body at all, it asks for every unplaced item that has a deadline. An
  `items` or `expect` that's null counts as left out.
- An id in `items` that isn't an unplaced item with a deadline, or one in `keep` that isn't a
  scheduled item, gets a 400 that names the field. An item that awaits its minutes is neither. An id
  may be repeated, but a move that's repeated in `expect` makes it stale. A preview checks `expect`
  too.

### Minutes and the history
- Writing a draft finishes or refiles its items at once, without waiting for approval. It keeps the
  titles and names as they were when it was first written.
- Correcting a draft can reopen an item, or finish one that hasn't since been withdrawn or come up
  at another meeting.
- Each change to a draft raises its revision. Sending an action's owner or date counts only if that
  changes the draft's copy.
- A correction that changes an item's outcome adds a `minuted` event, before any move that follows.
  Only the item's latest one for that meeting can have `is_approved` true. Each names the topic as
  its minutes do, by id and by title, and shows the note that they have now.

### Actions
- An open action whose item is finished or withdrawn is a matter arising at the meeting that's under
  way or next. If there's none, it's on the unplaced list.
- Any open action can be given another owner or date, however it was added and whatever has become
  of its item, and the same request may tick it off. Everything but its minutes shows the change. A
  done one gets 409 `action_done`, unless the request reopens it. A 403 or a 400 comes before that.
- A new owner or date is checked as for a new action. A date may be in the past, but one in the year
  0000 gets a 400 that names `due_on`. A null `owner_id` or `is_done` gets a 400.

### Refusals and limits
- A write is refused first for its token (401), then for its caller's role (403), then for its
  query, and then for its body. After those come the 403 for another member's action or absence, and
  any 404 or 409 that depends on the data. A bare `?` is no query.
- A member who isn't an officer gets the 403 for their role if they send an action's `owner_id` or
  `due_on`, whatever its value, even an invalid one.
- A time that's out of range gets a 400 that names its field. One that's already stored is shown
  with a sign and six digits for its year, and stops no request. An edit that leaves such a deadline
  out keeps it, but one that gives it again is refused.
- At most 100 meetings are planned, 500 items unfinished and 2,000 actions open. An item has up to
  50 prerequisites and 20 papers, and a member up to 100 absences that aren't over.
- A meeting or an item lasts 1 to 1,440 minutes. A title has up to 200 characters, an action 1,000
  and a note 10,000, and a draft is up to 2 MB.
