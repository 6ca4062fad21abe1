// The tables. The tests check every statement in the program against them.
import server/db
import server/db_rules
import server/idempotency_sql

pub type Migrations {}

// At startup the server runs any of these that it hasn't run before. To change a table, add a step
// at the end, and never edit one that has run. For a rule that spans rows, such as a total, add a
// step from server/db_rules.
pub Migrations is db.Schema {
  steps = [
    // Another app has another id, so neither starts on the other's database. Only change it if you
    // copy this project to begin a new app.
    db.app_id("535a9d496ca56bd0"),
    idempotency_sql.create_table,
    db.step(
      "create_account",
      """
        create table account (
          id bigserial primary key,
          name text not null,
          role text not null,
          token_hash bytea unique);
        insert into account (name, role) values ('admin', 'manager')
        """,
    ),
    db.step("create_port", "create table port (code text primary key, name text not null)"),
    db.step(
      "create_depot",
      """
        create table depot (
          code text primary key,
          port text not null references port,
          name text not null);
        create index depot_by_port on depot (port);
        alter table account
          add depot text references depot,
          add constraint only_clerks_have_a_depot check ((role = 'clerk') = (depot is not null))
        """,
    ),
    db.step(
      "create_lease",
      """
        create table lessor (code text primary key, name text not null);
        create table lease (
          code text primary key,
          lessor text not null references lessor,
          box_type text not null,
          daily_rent numeric(6, 2) not null check (daily_rent between 0 and 1000),
          minimum_days integer not null check (minimum_days between 0 and 36500))
        """,
    ),

    // A row is one hire of a box. A box that's returned and hired again has a row for each time.
    db.step(
      "create_container",
      """
        create table container (
          id bigserial primary key,
          number text not null,
          lease text not null references lease,
          hired_on date not null,
          returned_on date check (returned_on >= hired_on));
        create unique index container_on_hire_once on container (number) where returned_on is null;
        create index container_by_number on container (number, id)
        """,
    ),
    db_rules.always(
      "hires_never_overlap",
      "container",
      """
        not exists (
          select 1 from container earlier
          where earlier.number = container.number and earlier.id < container.id
            and (earlier.returned_on is null or earlier.returned_on > container.hired_on))
        """,
      message: "that container was still on an earlier hire then",
    ),
    db.step(
      "create_movement",
      """
        alter table container
          add depot text references depot,
          add is_laden boolean,
          add repair_cost numeric(9, 2) check (repair_cost between 0 and 1000000),
          add constraint in_one_place check (depot is null or returned_on is null),
          add constraint load_is_known_in_a_depot check ((depot is null) = (is_laden is null)),
          add place text not null generated always as (
            case when depot is not null then 'depot'
              when returned_on is not null then 'returned' else 'away' end) stored;
        create index container_by_depot on container (depot);
        create table movement (
          id bigserial primary key,
          container_id bigint not null references container,
          depot text not null references depot,
          event text not null,
          is_laden boolean,
          repair_cost numeric(9, 2),
          recorded_by bigint not null references account,
          recorded_at timestamptz not null default now());
        create index movement_by_container on movement (container_id, id)
        """,
    ),
    db.step(
      "create_booking",
      """
        create table booking (
          code text primary key,
          depot text not null references depot,
          box_type text not null,
          boxes integer not null check (boxes between 1 and 1000000),
          collected integer not null default 0 check (collected between 0 and boxes),
          due_on date not null,
          status text not null);
        create index booking_by_depot on booking (depot, code);
        create index booking_to_fill on booking (depot) where status = 'confirmed' and collected < boxes;
        alter table movement add booking text references booking
        """,
    ),
    db.step(
      "create_quota",
      """
        create table quota (
          id bigserial primary key,
          month text not null,
          port text not null references port,
          lessor text not null references lessor,
          boxes integer not null check (boxes between 0 and 1000000),
          return_fee numeric(9, 2) not null check (return_fee between 0 and 1000000),
          unique (month, port, lessor))
        """,
    ),
    db.step(
      "create_hand_back",
      """
        create table hand_back (
          id bigserial primary key,
          container_id bigint not null references container,
          depot text not null references depot,
          quota_id bigint not null references quota,
          ordered_on date not null,
          status text not null check (status in ('ordered', 'accepted', 'canceled')));
        create unique index handed_back_once on hand_back (container_id) where status <> 'canceled';
        create index hand_back_by_container on hand_back (container_id);
        create index hand_back_by_quota on hand_back (quota_id, status);
        create index hand_back_open on hand_back (quota_id) where status = 'ordered'
        """,
    ),
    db_rules.always(
      "returns_fit_quota",
      "quota",
      "boxes >= (select count(*) from hand_back where quota_id = quota.id and status <> 'canceled')",
      message: "that would leave more returns than the quota allows",
    ),
    db_rules.always(
      "return_follows_minimum",
      "hand_back",
      """
        status = 'canceled' or exists (
          select 1 from container join lease on lease.code = container.lease
          where container.id = hand_back.container_id
            and hand_back.ordered_on - container.hired_on >= lease.minimum_days)
        """,
    ),
    db_rules.always(
      "ordered_box_waits_empty",
      "hand_back",
      """
        status <> 'ordered' or exists (
          select 1 from container
          where container.id = hand_back.container_id
            and container.depot = hand_back.depot and not container.is_laden)
        """,
    ),
    db_rules.always(
      "acceptance_stops_rent",
      "container",
      """
        (returned_on is not null) = exists (
          select 1 from hand_back where container_id = container.id and status = 'accepted')
        """,
    ),
    db_rules.on_update("returned_hire_is_final", "container", "old.returned_on is null"),

    // An older build's routes keep the rules below too, so it can still run on this database.
    db.step(
      "index_hand_back_by_depot",
      "create index concurrently if not exists hand_back_by_depot on hand_back (depot)",
    ),

    // returns_fit_quota counts the returns that point at a quota, and this says which those are. A
    // return is under the month of its order until it's accepted, and then under the month of that.
    db_rules.always(
      "return_is_under_its_quota",
      "hand_back",
      """
        status = 'canceled' or exists (
          select 1 from container
            join lease on lease.code = container.lease
            join depot on depot.code = hand_back.depot
            join quota on quota.id = hand_back.quota_id
          where container.id = hand_back.container_id
            and quota.lessor = lease.lessor and quota.port = depot.port
            and quota.month = to_char(coalesce(container.returned_on, hand_back.ordered_on), 'YYYY-MM'))
        """,
    ).ignorable(),

    // With return_follows_minimum, this means that no box is accepted within its minimum.
    db_rules.always(
      "acceptance_follows_order",
      "hand_back",
      """
        status <> 'accepted' or exists (
          select 1 from container
          where container.id = hand_back.container_id
            and container.returned_on >= hand_back.ordered_on)
        """,
    ).ignorable(),
    db_rules.on_update("closed_return_is_final", "hand_back", "old.status = 'ordered'").ignorable(),

    // A returned box's rent is worked out from its lease, so it would change along with that.
    db_rules.on_update("lease_is_final", "lease", "false").ignorable(),

    // Postgres takes an index of just the open orders to be empty whenever it expects none, and
    // then reads all of it in place of a lookup. So this one has the closed returns too.
    db.step(
      "index_hand_back_by_depot_and_status",
      "create index concurrently if not exists hand_back_by_depot_and_status on hand_back (depot, status)",
    ),
    db.step("drop_hand_back_open", "drop index concurrently if exists hand_back_open").ignorable(),
    db.step("drop_hand_back_by_depot", "drop index concurrently if exists hand_back_by_depot")
      .ignorable(),

    // The rules above look for a new lease's boxes.
    db.step(
      "index_container_by_lease",
      "create index concurrently if not exists container_by_lease on container (lease)",
    ),

    // The first account's token is a setting, and a stored one would outlast a change of that.
    db.step(
      "admin_has_no_stored_token",
      """
        update account set token_hash = null where id = 1;
        alter table account
          add constraint admin_has_no_stored_token check (id <> 1 or token_hash is null)
        """,
    ).ignorable(),

    // A box has room for one depot that expects it, and is never an empty as well, so it can't
    // count twice. An older build would break that rule by emptying one, so this isn't ignorable.
    db.step(
      "add_container_expectation",
      """
        alter table container
          add expected_at text references depot,
          add ready_on date,
          add constraint expected_box_has_a_day check ((expected_at is null) = (ready_on is null)),
          add constraint expected_box_is_coming check (
            expected_at is null
              or returned_on is null and (depot is null or depot = expected_at and is_laden))
        """,
    ),
    db.step(
      "index_container_by_expected_at",
      "create index concurrently if not exists container_by_expected_at on container (expected_at)",
    ),

    // An empty can be expected while it's damaged, and so is never sound as well. An older build
    // would break that rule by repairing one, so this isn't ignorable.
    db.step(
      "expect_damaged_empties",
      """
        alter table container
          drop constraint expected_box_is_coming,
          add constraint expected_box_is_coming check (
            expected_at is null
              or returned_on is null
                and (depot is null or depot = expected_at and (is_laden or repair_cost is not null)))
        """,
    ),

    // A box's latest order can be accepted after it's canceled. Nothing else about a closed return
    // changes. An older build never accepts one, and reads it as it does any other.
    db_rules.on_update(
      "closed_return_is_only_accepted",
      "hand_back",
      """
        old.status = 'ordered'
          or old.status = 'canceled' and new.status = 'accepted'
            and new.id = old.id and new.container_id = old.container_id
            and new.depot = old.depot and new.ordered_on = old.ordered_on
            and not exists (
              select 1 from hand_back later
              where later.container_id = old.container_id and later.id > old.id)
        """,
    ).ignorable(),
    db_rules.drop("closed_return_is_final").ignorable(),
  ]
}
