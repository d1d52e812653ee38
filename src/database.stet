// The tables, and the rules that the database keeps for every writer.
import server/db
import server/db_rules
import server/idempotency_sql

pub type Migrations {}

// At startup the server runs any of these that it hasn't run before. To change a table, add a step
// at the end, and never edit one that has run.
pub Migrations is db.Schema {
  steps = [
    db.app_id("2fc399b887ed117a"),
    idempotency_sql.create_table,
    db.step(
      "create_member",
      """
        create table member (
          id bigserial primary key,
          name text not null,
          role text not null check (role in ('member', 'secretary', 'chair')),
          token_hash bytea unique)
        """,
    ),
    db.step(
      "create_meeting",
      """
        create table meeting (
          id bigserial primary key,
          starts_at timestamptz not null,
          minutes integer not null check (minutes between 1 and 1440),
          state text not null default 'planned'
            check (state in ('planned', 'canceled', 'combined', 'held')),
          constraint one_meeting_at_a_time exclude using gist (tsrange(
            starts_at at time zone 'UTC',
            starts_at at time zone 'UTC' + minutes * interval '1 minute') with &&)
            where (state in ('planned', 'held')));
        create index meeting_by_start on meeting (starts_at, id);
        create index planned_meeting on meeting (id) where state = 'planned'
        """,
    ),
    db.step("create_topic", "create table topic (id bigserial primary key, title text not null)"),
    db.step(
      "create_item",
      """
        create table item (
          id bigserial primary key,
          topic_id bigint not null references topic,
          title text not null,
          minutes integer not null check (minutes between 1 and 1440),
          presenter_id bigint not null references member,
          deadline timestamptz,
          state text not null default 'open' check (state in ('open', 'finished', 'withdrawn')),
          meeting_id bigint references meeting,
          position bigint,
          not_before timestamptz,
          check ((meeting_id is null) = (position is null)),
          check (state = 'open' or meeting_id is null),
          unique (meeting_id, position) deferrable initially deferred);
        create index item_by_topic on item (topic_id, id);
        create index open_item on item (id) where state = 'open';
        create table prerequisite (
          item_id bigint not null references item,
          first_id bigint not null references item,
          primary key (item_id, first_id));
        create index prerequisite_by_first on prerequisite (first_id)
        """,
    ),
    db_rules.always(
      "agenda_has_time",
      "meeting",
      "minutes >= (select coalesce(sum(item.minutes), 0) from item where meeting_id = meeting.id)",
    ),
    db_rules.always(
      "only_planned_meetings_have_items",
      "meeting",
      "state = 'planned' or not exists (select 1 from item where meeting_id = meeting.id)",
    ),
    db.step(
      "create_absence",
      """
        create table absence (
          id bigserial primary key,
          member_id bigint not null references member,
          starts_at timestamptz not null,
          ends_at timestamptz not null,
          check (starts_at < ends_at));
        create index absence_by_end on absence (ends_at)
        """,
    ),
    db.step(
      "add_combined_into",
      """
        alter table meeting add column combined_into bigint references meeting;
        alter table meeting add check ((state = 'combined') = (combined_into is not null))
        """,
    ),
    db.step(
      "create_paper",
      """
        create table paper (
          id bigserial primary key,
          item_id bigint not null references item,
          title text not null,
          url text not null);
        create index paper_by_item on paper (item_id, id)
        """,
    ),
    db.step(
      "create_action",
      """
        create table action (
          id bigserial primary key,
          item_id bigint not null references item,
          text text not null,
          owner_id bigint not null references member,
          due_on date,
          is_done boolean not null default false);
        create index action_by_item on action (item_id, id);
        create index open_action on action (id) where not is_done
        """,
    ),
    db.step(
      "create_minutes",
      """
        create table minutes (
          meeting_id bigint primary key references meeting,
          starts_at timestamptz not null,
          revision bigint not null default 1,
          notes text not null);
        create table entry (
          meeting_id bigint not null references minutes,
          item_id bigint not null references item,
          position bigint not null,
          title text not null,
          topic_id bigint not null references topic,
          topic_title text not null,
          presenter_id bigint not null references member,
          presenter_name text not null,
          papers jsonb not null,
          outcome text not null check (outcome in ('finished', 'carried_over', 'not_reached')),
          note text not null,
          primary key (meeting_id, item_id));
        create index entry_by_item on entry (item_id)
        """,
    ),
    db.step(
      "add_approval",
      """
        alter table minutes add column approved_by bigint references member;
        alter table minutes add column approved_at timestamptz;
        alter table minutes add check ((approved_by is null) = (approved_at is null))
        """,
    ),
    // Approved minutes never change, whatever sends the statement.
    db_rules.on_update("approved_minutes_are_final", "minutes", "old.approved_at is null"),
    db_rules.on_delete("minutes_are_kept", "minutes", "false"),
    db_rules.on_insert(
      "entry_joins_a_draft",
      "entry",
      "(select approved_at is null from minutes where meeting_id = new.meeting_id)",
    ),
    db_rules.on_update(
      "approved_entry_is_final",
      "entry",
      """
        new.meeting_id = old.meeting_id
          and (select approved_at is null from minutes where meeting_id = old.meeting_id)
        """,
    ),
    db_rules.on_delete("entries_are_kept", "entry", "false"),
    db.step(
      "add_action_meeting",
      """
        alter table action add column meeting_id bigint;
        alter table action add foreign key (meeting_id, item_id) references entry;
        create index action_by_meeting on action (meeting_id)
        """,
    ),
    // An action that was agreed at a meeting is part of its minutes, apart from whether it's done.
    db_rules.on_insert(
      "action_joins_a_draft",
      "action",
      "not exists (select 1 from minutes where meeting_id = new.meeting_id and approved_at is not null)",
    ),
    db_rules.on_update(
      "action_is_only_ticked_off",
      "action",
      """
        (new.id, new.item_id, new.meeting_id, new.text, new.owner_id, new.due_on)
          is not distinct from (old.id, old.item_id, old.meeting_id, old.text, old.owner_id, old.due_on)
        """,
    ),
    db_rules.on_delete(
      "approved_action_is_kept",
      "action",
      "not exists (select 1 from minutes where meeting_id = old.meeting_id and approved_at is not null)",
    ),
    db.step(
      "add_merged_into",
      """
        alter table topic add column merged_into bigint references topic check (merged_into <> id);
        create index topic_by_survivor on topic (merged_into)
        """,
    ),
    db.step(
      "create_event",
      """
        create table event (
          id bigserial primary key,
          at timestamptz not null default now(),
          kind text not null,
          topic_id bigint not null references topic,
          merged_into bigint references topic,
          item_id bigint references item,
          from_meeting_id bigint references meeting,
          meeting_id bigint references meeting,
          cause text);
        create index event_by_topic on event (topic_id, id)
        """,
    ),
    db_rules.always(
      "item_is_by_its_deadline",
      "item",
      "not exists (select 1 from meeting where id = item.meeting_id and starts_at > item.deadline)",
    ),
    // `not_before` is the start of the last meeting that the item was on.
    db_rules.always(
      "placed_item_records_its_start",
      "item",
      "meeting_id is null or not_before = (select starts_at from meeting where id = item.meeting_id)",
    ),
    db_rules.on_update(
      "unplaced_item_keeps_its_start",
      "item",
      "new.meeting_id is not null or new.not_before is not distinct from old.not_before",
    ),
    db_rules.on_insert(
      "new_item_has_had_no_meeting",
      "item",
      "new.meeting_id is null and new.not_before is null",
    ),
    // The rest hold of future agendas only, since a meeting that has begun keeps its items even if
    // a presenter is called away or a prerequisite is reopened. An `always` rule can't read the
    // clock, so each write that could break one has a rule of its own.
    db.step(
      "index_absence_by_member",
      "create index absence_by_member on absence (member_id, ends_at)",
    ),
    db_rules.on_update(
      "item_has_its_presenter",
      "item",
      """
        not exists (
          select 1 from item
          join meeting on meeting.id = item.meeting_id
          join absence on absence.member_id = item.presenter_id
          where item.id = new.id and meeting.starts_at > now() and meeting.starts_at < absence.ends_at
            and absence.starts_at < meeting.starts_at + meeting.minutes * interval '1 minute')
        """,
    ),
    db_rules.on_update(
      "meeting_has_its_presenters",
      "meeting",
      """
        not exists (
          select 1 from meeting
          join item on item.meeting_id = meeting.id
          join absence on absence.member_id = item.presenter_id
          where meeting.id = new.id and meeting.starts_at > now() and meeting.starts_at < absence.ends_at
            and absence.starts_at < meeting.starts_at + meeting.minutes * interval '1 minute')
        """,
    ),
    db_rules.on_insert(
      "absent_member_presents_nothing",
      "absence",
      """
        not exists (
          select 1 from absence
          join item on item.presenter_id = absence.member_id
          join meeting on meeting.id = item.meeting_id
          where absence.id = new.id and meeting.starts_at > now() and meeting.starts_at < absence.ends_at
            and absence.starts_at < meeting.starts_at + meeting.minutes * interval '1 minute')
        """,
    ),
    db_rules.on_update("absence_is_not_edited", "absence", "false"),
    // A placed item's `not_before` is its meeting's start, so with its position it gives the order.
    // With a join in place of the inner select, Postgres may read every open item for each row.
    db_rules.on_update(
      "item_keeps_prerequisites_in_order",
      "item",
      """
        not exists (
          select 1 from prerequisite where (item_id = new.id or first_id = new.id) and (
            select item.meeting_id is not null and item.not_before > now() and needed.state = 'open'
              and (needed.meeting_id is null
                or (needed.not_before, needed.position) >= (item.not_before, item.position))
            from item, item as needed
            where item.id = prerequisite.item_id and needed.id = prerequisite.first_id))
        """,
    ),
    db_rules.on_insert(
      "new_prerequisite_is_in_order",
      "prerequisite",
      """
        not exists (
          select 1 from item, item as needed
          where item.id = new.item_id and item.meeting_id is not null and item.not_before > now()
            and needed.id = new.first_id and needed.state = 'open'
            and (needed.meeting_id is null
              or (needed.not_before, needed.position) >= (item.not_before, item.position)))
        """,
    ),
    db_rules.on_update("prerequisite_is_not_edited", "prerequisite", "false"),
    // An item keeps its last position when it leaves an agenda.
    db.step(
      "keep_last_position",
      """
        alter table item drop constraint item_check;
        alter table item add constraint placed_item_has_a_position
          check (meeting_id is null or position is not null)
        """,
    ).ignorable(),
    // Minutes keep their own copy of an action's owner and date. An older build would show the
    // action's instead, and so would alter approved minutes.
    db.step(
      "add_minuted_owner_and_date",
      """
        alter table action add column minuted_owner_id bigint references member;
        alter table action add column minuted_due_on date;
        alter table action add constraint minuted_action_has_an_owner
          check ((meeting_id is null) = (minuted_owner_id is null)) not valid;
        update action set minuted_owner_id = owner_id, minuted_due_on = due_on
        where meeting_id is not null
        """,
    ).block_rollback(),
    db.step(
      "validate_minuted_owner",
      "alter table action validate constraint minuted_action_has_an_owner",
    ),
    db_rules.on_update(
      "approved_action_is_final",
      "action",
      """
        (new.minuted_owner_id, new.minuted_due_on)
            is not distinct from (old.minuted_owner_id, old.minuted_due_on)
          or not exists (
            select 1 from minutes where meeting_id = old.meeting_id and approved_at is not null)
        """,
    ),
    // The action's own owner and date may now change, and nothing else that the old rule kept.
    db_rules.on_update(
      "action_keeps_its_text_and_item",
      "action",
      """
        (new.id, new.item_id, new.meeting_id, new.text)
          is not distinct from (old.id, old.item_id, old.meeting_id, old.text)
        """,
    ),
    db_rules.drop("action_is_only_ticked_off"),
    // An event keeps its own outcome. Those already stored keep the one that they've been showing.
    // An older build would record none.
    db.step(
      "add_event_outcome",
      """
        alter table event add column outcome text;
        alter table event add constraint minuted_event_has_an_outcome
          check ((kind = 'minuted') = (outcome is not null)) not valid;
        update event set outcome = entry.outcome from entry
        where event.kind = 'minuted'
          and entry.meeting_id = event.meeting_id and entry.item_id = event.item_id
        """,
    ).block_rollback(),
    db.step(
      "validate_event_outcome",
      "alter table event validate constraint minuted_event_has_an_outcome",
    ),
    db.step(
      "index_minuted_events",
      """
        create index concurrently if not exists minuted_event on event (meeting_id, item_id, id)
        where kind = 'minuted'
        """,
    ),
    db_rules.on_update("event_is_final", "event", "false"),
  ]
}
