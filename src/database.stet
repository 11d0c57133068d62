// The tables, and how accounts work.
import server/db
import server/db_rules
import server/idempotency_sql
import server/members_sql
import server/session_sql

pub const accounts: members_sql.Accounts = members_sql.Accounts {}

pub type Migrations {}

// At startup the server runs any of these that it hasn't run before. To change a table, add a step
// at the end, and never edit one that has run.
pub Migrations is db.Schema {
  steps = [
    db.app_id("c2fdbcdd0f9d810c"),
    members_sql.create_table,
    session_sql.create_table,
    idempotency_sql.create_table,
    db.step(
      "create_post",
      """
        create table post (
          title text primary key,
          member_id text not null unique references st_member on delete cascade)
        """,
    ),
    db.step(
      "create_shoot_day",
      """
        create table shoot_day (
          date date primary key,
          general_call text not null check (general_call ~ '^[0-9][0-9]:[0-5][0-9]$'),
          wrap text not null check (wrap ~ '^[0-9][0-9]:[0-5][0-9]$'),
          utc_offset_minutes integer not null)
        """,
    ),
    db.step(
      "create_department",
      """
        create table department (id bigserial primary key, name text not null unique);
        create table head (
          member_id text primary key references st_member on delete cascade,
          department_id bigint not null references department,
          name text not null unique);
        create index head_by_department on head (department_id)
        """,
    ),
    // A call keeps only its offset, so it follows the general call. Its id is random, since gaps in
    // a sequence would count other departments' calls.
    db.step(
      "create_crew_call",
      """
        create table crew_call (
          id uuid primary key default gen_random_uuid(),
          department_id bigint not null references department,
          date date not null references shoot_day on delete cascade,
          name text not null,
          role text not null,
          location text not null,
          offset_minutes integer not null);
        create index crew_call_by_time on crew_call (date, department_id, offset_minutes, name, id)
        """,
    ),
    // This rule is no longer in force. A later step replaces it with crew_call_time_fits.
    db_rules.always(
      "crew_call_can_be_written",
      "crew_call",
      """
        offset_minutes + (
          select left(general_call, 2)::int * 60 + right(general_call, 2)::int
          from shoot_day where shoot_day.date = crew_call.date) between 0 and 5999
        """,
      message: "That would put a crew call before 00:00 or after 99:59.",
    ),
    // Minors have tables of their own, so nothing that a head or the office reads can count them.
    db.step(
      "create_minor",
      """
        create table minor (
          id uuid primary key default gen_random_uuid(),
          name text not null,
          rest_minutes integer not null check (rest_minutes > 0))
        """,
    ),
    // The teacher's offset is the planned one. rest.stet may hold the call until later.
    db.step(
      "create_minor_call",
      """
        create table minor_call (
          date date not null references shoot_day on delete cascade,
          minor_id uuid not null references minor on delete cascade,
          role text not null,
          location text not null,
          planned_offset_minutes integer not null,
          primary key (date, minor_id));
        create index minor_call_by_minor on minor_call (minor_id)
        """,
    ),
    db.step(
      "create_crew_member",
      """
        create table crew_member (
          id uuid primary key default gen_random_uuid(),
          department_id bigint not null references department,
          name text not null,
          role text not null,
          turnaround_minutes integer not null check (turnaround_minutes between 1 and 10080),
          unique (department_id, name, id))
        """,
    ),
    // A member's call has a copy of their name, which the key keeps current. So a day's list
    // searches and sorts it like any other call's.
    db.step(
      "add_crew_call_member",
      """
        alter table crew_call add column crew_id uuid,
          add constraint crew_call_member foreign key (department_id, name, crew_id)
            references crew_member (department_id, name, id) on update cascade not valid
        """,
    ),
    db.step("check_crew_call_member", "alter table crew_call validate constraint crew_call_member"),
    db.step(
      "index_crew_call_by_member",
      """
        create unique index concurrently if not exists crew_call_by_member
          on crew_call (department_id, crew_id, date) where crew_id is not null
        """,
    ),
    // The keys take a day's calls along when its date changes. So the office can move a day without
    // reaching any crew's calls or a minor's.
    db.step(
      "crew_call_follows_day",
      """
        alter table crew_call drop constraint crew_call_date_fkey,
          add constraint crew_call_date_fkey foreign key (date)
            references shoot_day on update cascade on delete cascade not valid
        """,
    ),
    db.step("check_crew_call_day", "alter table crew_call validate constraint crew_call_date_fkey"),
    db.step(
      "minor_call_follows_day",
      """
        alter table minor_call drop constraint minor_call_date_fkey,
          add constraint minor_call_date_fkey foreign key (date)
            references shoot_day on update cascade on delete cascade not valid
        """,
    ),
    db.step(
      "check_minor_call_day",
      "alter table minor_call validate constraint minor_call_date_fkey",
    ),
    // This replaces crew_call_can_be_written, which also refused a call that has no day. That's
    // left to the call's key, since a move or a removal of the day can still see a call that a head
    // has just removed, which then has none.
    db_rules.always(
      "crew_call_time_fits",
      "crew_call",
      """
        coalesce(offset_minutes + (
          select left(general_call, 2)::int * 60 + right(general_call, 2)::int
          from shoot_day where shoot_day.date = crew_call.date) between 0 and 5999, true)
        """,
      message: "That would put a crew call before 00:00 or after 99:59.",
    ),
    db_rules.drop("crew_call_can_be_written"),
    // Earlier builds had the library's add_admin_from_env appoint each post, and keep these names.
    db.step(
      "create_used_post_name",
      """
        create table used_post_name (name_hash text primary key);
        insert into used_post_name select name_hash from st_added_admin
        """,
    ),
  ]
}
