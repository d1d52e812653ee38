# Notes

## Open questions
SPEC.md is a short brief. These are the readings that most need the owner's eye.

- **Where is an item once its meeting has begun?** That agenda is no longer a future one, and nobody
  has said yet whether the item was finished. So it's on the unplaced list, as `awaiting_minutes`,
  until the minutes are written or the meeting is canceled. Meanwhile it can't be moved, edited or
  withdrawn, and it still counts as placed earlier for the items that depend on it.
- **May an item be placed after its deadline?** The brief's conditions for a move leave deadlines
  out. Here it may not, even by hand, so that a missed deadline always reaches the chair. To have
  it discussed late, change its deadline.
- **What does merging two topics move?** Their items stay separate items. Those on each topic's
  next agenda are brought together at the later of the two meetings, or the first one after it that
  can take them all. If none can, or that would cost any item its place, nothing moves.
- **Is a paper a file or a link?** It's a title and a link. The documents are kept elsewhere.

## Rules that must always hold
1. No business is lost or listed twice: every unfinished item is on exactly one future agenda, or on
   the unplaced list.
2. An item is only put on a meeting that has time for it, that its presenter can attend, and that
   starts by its deadline, and only after its prerequisites.
3. An item doesn't wait on the unplaced list while a later meeting could take it.
4. Approved minutes never change, whatever is merged, edited or removed afterward.
5. Papers and open actions stay with their item, wherever it goes.
6. Only the chair and the secretary change the business. Only the secretary writes the minutes, and
   only the chair approves them.
