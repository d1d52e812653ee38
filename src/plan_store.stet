// Loads the Plan from the tables, and saves what refiling did to it.
//
// A route that could make an item fit or stop fitting writes its own rows first. In the same
// transaction it then calls `refile`, or `move_and_refile` if it has moves of its own to make. Only
// a route that has to see the new plan before it's saved calls `load` and `save_refiled` itself.
import json { Json }
import sql { Row }
import server/db { Tx }
import server/row
import ./access
import ./fields { ItemId, MeetingId, MemberId }
import ./history { Cause }
import ./plan { Absence, Item, Meeting, Needs, Plan, Slot }
import ./rules

// An item has changed meetings. None stands for the unplaced list.
pub data Move { item_id: ItemId, from_meeting_id: MeetingId?, to_meeting_id: MeetingId? }
pub Move is Json { writes_null = true }

pub data Refiled is Json { moves: List<Move> }

// The database's time stands still during a transaction, so a meeting can't begin halfway through
// one, and it's the same for every copy of the server.
pub fn now(edit tx: Tx) -> Moment { row.required(tx.one<Moment>("select now()")) }

data MeetingRow is Row { id: MeetingId, meeting: Meeting }
data AbsenceRow is Row { member_id: MemberId, absence: Absence }

data ItemRow is Row {
  id: ItemId,
  needs: Needs,
  meeting_id: MeetingId?,
  position: Int?,
  not_before: Moment?,
}

// The columns `not_before` and `position` are the item's `last_start` and `last_position`.
fn ItemRow.item(self) -> Item {
  slot = @meeting_id.map(meeting_id => {
    Slot { meeting_id, position: @position else panic("the table gives a placed item a position") }
  })

  Item { needs: @needs, slot, last_start: @not_before, last_position: @position }
}

pub fn load(edit tx: Tx) -> Plan {
  meetings =
    tx.all<MeetingRow>("select * from {access.meetings()} where state = 'planned' order by id")
  items = tx.all<ItemRow>("""
    select item.*, array(
      select first_id from {access.prerequisites()} where item_id = item.id order by first_id
    ) as prerequisites
    from {access.items()} where state = 'open' order by id
    """)

  finished = tx.all<ItemId>("""
    select id from {access.items()} where state = 'finished' and id in (
      select first_id from {access.prerequisites()} join {access.items()} on item.id = item_id
      where item.state = 'open')
    """)

  var absences = Map<MemberId, List<Absence>>()
  for each in tx.all<AbsenceRow>("select * from {access.absences()} where ends_at > now()") {
    absences.get_or_insert(each.member_id, []).push(each.absence)
  }

  Plan.new(
    now(edit tx),
    Map.of(meetings, each => (each.id, each.meeting)),
    absences,
    Map.of(items, each => (each.id, each.item())),
    Set.of(finished),
  )
}

// What a handler that writes to the plan's tables claims of itself: it has refiled once, has sent
// no statement since, and replies with those moves.
pub spec fn ends_by_refiling(moves: [Move]) -> Bool {
  move_and_refile.calls.size == 1
    and (last move_and_refile returned saved and saved == moves)
    and after move_and_refile returned _ { not db.Db.write called }
}

pub fn refile(edit tx: Tx, cause: Cause) -> List<Move> {
  claim before update_places(_, was, now) {
    rules.keeps_what_fits(was, now) and every id: ItemId { rules.went_to_first_fit(was, now, id) }
  }

  move_and_refile(edit tx, cause, _ => {})
}

// Like `refile`, but first lets `step` make moves of its own. Nothing is saved if that fails.
pub fn move_and_refile<E>(
  edit tx: Tx,
  cause: Cause,
  step: pure fn(edit Plan) fails E,
) -> List<Move> {
  claim before update_places(_, was, _) { last load returned loaded and identical(was, loaded) }
  claim if succeeds { last update_places returned saved and result == saved }
  claim if succeeds {
    every move in result { history.record_move(_, move, cause) returned _ }
  }

  claim before history.record_move(_, move, _) {
    last update_places returned saved and saved.has(move)
  }

  before = load(edit tx)
  var after = copy before
  step(edit after)
  after.refile()
  save_refiled(edit tx, cause, before, after)
}

// Saves a plan that has already been refiled, and records each move in the history. `before` is the
// plan as it was loaded.
pub fn save_refiled(edit tx: Tx, cause: Cause, before: Plan, after: Plan) -> List<Move> {
  proved require rules.is_sound(after), rules.only_moves_items(before, after)
  proved require rules.nothing_waits_needlessly(after)
  claim if succeeds {
    every move: Move { result.has(move) == rules.is_move(before, after, move) }
  }

  claim if succeeds {
    every move in result { history.record_move(_, move, cause) returned _ }
  }

  claim before history.record_move(_, move, _) {
    last update_places returned saved and saved.has(move)
  }

  moves = update_places(edit tx, before, after)
  for move in moves { history.record_move(edit tx, move, cause) }

  moves
}

fn update_places(edit tx: Tx, before: Plan, after: Plan) -> List<Move> {
  proved require rules.is_sound(after), rules.only_moves_items(before, after)
  proved require rules.nothing_waits_needlessly(after)
  claim if succeeds {
    every move: Move { result.has(move) == rules.is_move(before, after, move) }
  }

  for item_id, item in after.items {
    if item == before.items[item_id] { continue }

    tx.must_change("""
      update {access.items_to_refile()}
      set meeting_id = {item.slot?.meeting_id}, position = {item.last_position},
        not_before = {item.last_start}
      where id = {item_id}
      """)
  }

  moves_between(before, after)
}

pub fn moves_between(before: Plan, after: Plan) -> List<Move> {
  proved require rules.only_moves_items(before, after)
  claim every move: Move { result.has(move) == rules.is_move(before, after, move) }

  var moves = List<Move>()
  for item_id, item in after.items {
    invariant every move: Move {
      moves.has(move) == (rules.is_move(before, after, move) and not _rest.has(move.item_id))
    }

    (from_meeting_id, to_meeting_id) =
      (before.items[item_id].slot?.meeting_id, item.slot?.meeting_id)
    if from_meeting_id != to_meeting_id {
      moves.push(Move { item_id, from_meeting_id, to_meeting_id })
    }
  }

  moves
}
