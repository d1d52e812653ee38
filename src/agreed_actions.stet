// The actions that minutes record as agreed. An action can change hands later, so minutes keep
// their own copy of its Assignment, in the action's `minuted_` columns. Only this file reads or
// writes those.
part of minutes

// An action as its minutes show it. Whether it's done is left out, since that goes on changing.
data AgreedAction is Json, Row {
  id: Int,
  item_id: ItemId,
  text: Text,
  assignment: Flat<Assignment>,
}

fn agreed_at(id: MeetingId) -> sql.Rows<AgreedAction> {
  """
    select id, item_id, text, minuted_owner_id as owner_id, minuted_due_on as due_on
    from {access.actions()} where meeting_id = {id}
    """
}

data ActionAdded is Json { id: Int, revision: Int }

// The copy starts out the same as the action's own.
fn add_agreed_action(
  secretary: Secretary,
  edit tx: Tx,
  id: MeetingId,
  item_id: ItemId,
  new: NewAction,
) -> Created<ActionAdded> {
  revision = revise(secretary, edit tx, error.found(find_heading(edit tx, id)))
  _ = error.found(
    tx.one<ItemId>(
      "select item_id from {access.entries()} where meeting_id = {id} and item_id = {item_id}"
    )
  )
  Assignment { owner_id, due_on } = new.checked_assignment(edit tx)
  action_id = row.required(tx.execute_one<Int>("""
    insert into {secretary.officer.actions()}
      (item_id, meeting_id, text, owner_id, due_on, minuted_owner_id, minuted_due_on)
    values ({item_id}, {id}, {new.text}, {owner_id}, {due_on}, {owner_id}, {due_on})
    returning id
    """))
  actions.check_quota(edit tx)
  Created(ActionAdded { id: action_id, revision })
}

// Gives a draft the owner or the date that the secretary has sent for one of its actions. The
// action itself may have the chair's. Approved minutes keep their own.
pub fn amend_agreed_action(
  secretary: Secretary,
  edit tx: Tx,
  id: MeetingId,
  action_id: Int,
  sent: actions.Changes,
) {
  heading = find_heading(edit tx, id) else panic("an action's minutes are never deleted")
  if heading.approved_at is not none { return }

  agreed =
    tx.find<AgreedAction>(agreed_at(id), action_id) else panic("the action is in these minutes")
  new = sent.applied_to(agreed.assignment.value)
  if new == agreed.assignment.value { return }

  tx.must_change("""
    update {secretary.officer.actions()}
    set minuted_owner_id = {new.owner_id}, minuted_due_on = {new.due_on} where id = {action_id}
    """)
  _ = revise(secretary, edit tx, heading)
}

data Revised is Json { revision: Int }

fn remove_agreed_action(
  secretary: Secretary,
  edit tx: Tx,
  id: MeetingId,
  action_id: Int,
  _: NoBody,
) -> Revised {
  revision = revise(secretary, edit tx, error.found(find_heading(edit tx, id)))
  tx.must_change(
    "delete from {secretary.officer.actions()} where id = {action_id} and meeting_id = {id}"
  )
  Revised { revision }
}
