// The route that makes room for business that has a deadline. The new plan is worked out in
// making_room.stet.
import error
import json { Json }
import server/db { Tx }
import server/http
import server/verbs { Verbs }
import ./access { Officer }
import ./fields { ItemId }
import ./plan { Plan }
import ./plan_store { Move }

pub fn add_routes(edit router: http.Router<Text>) {
  router.change("POST /unplaced/make-room", make_room)
}

data Wanted {
  items: List<ItemId>? = none,
  keep: List<ItemId> = [],
  preview: Bool = false,
  expected: List<Move>? = none,
}

Wanted is Json { expected as "expect" }

data RoomMade is Json { moves: List<Move>, still_unplaced: List<ItemId> }

fn make_room(_: Officer, edit tx: Tx, body: http.Body, sent: http.Later<Wanted>) -> RoomMade {
  carry_out(edit tx, if body.bytes.is_empty() { Wanted {} } else { sent.read() })
}

fn carry_out(edit tx: Tx, wanted: Wanted) -> RoomMade {
  claim if wanted.preview { db.Db.write never called }
  claim before plan_store.save_refiled(_, cause, was, _) {
    cause is :room_made and (last plan_store.load returned loaded and identical(was, loaded))
  }

  claim if succeeds and not wanted.preview {
    plan_store.save_refiled.calls.size == 1
      and (last plan_store.save_refiled returned saved
        and every move: Move { result.moves.has(move) == saved.has(move) })
  }

  before = plan_store.load(edit tx)
  asked = items_asked_for(before, wanted)
  keep = items_to_keep(before, wanted)
  var after = copy before
  after.make_room(asked, keep)

  moves = plan_store.moves_between(before, after)
  if wanted.expected is some(expected) and by_item(expected) != by_item(moves) {
    fail error.conflict("the moves aren't those that were expected", code: "stale_preview")
  }

  if not wanted.preview {
    _ = plan_store.save_refiled(edit tx, :room_made, before, after)
  }

  RoomMade {
    moves,
    still_unplaced: asked.keys()
      .filter(id => after.items[id].slot is none)
      .sorted_by(id => Int(id)),
  }
}

fn by_item(moves: [Move]) -> List<Move> { moves.sorted_by(move => Int(move.item_id)) }

fn items_asked_for(plan: Plan, wanted: Wanted) -> Set<ItemId> {
  due = Set.of(plan.items.keys().filter(id => {
    plan.items[id].slot is none and plan.items[id].needs.deadline is not none
  }))

  ids = wanted.items else return due
  if not ids.all(id => due.has(id)) {
    fail error.with_field(
      error.bad_request("each has to be an unplaced item with a deadline"),
      "items",
    )
  }

  Set.of(ids)
}

fn items_to_keep(plan: Plan, wanted: Wanted) -> Set<ItemId> {
  for id in wanted.keep {
    if not (plan.items.get(id)?.slot is some(slot) and plan.is_upcoming(slot.meeting_id)) {
      fail error.with_field(error.bad_request("each has to be a scheduled item"), "keep")
    }
  }

  Set.of(wanted.keep)
}
