// The tables, and how accounts work.
import server/db
import server/idempotency_sql
import server/members_sql
import server/session_sql

pub const accounts: members_sql.Accounts = members_sql.Accounts {}

pub type Migrations {}

// At startup the server runs any of these that it hasn't run before. To change a table, add a step
// at the end, and never edit one that has run.
pub Migrations is db.Schema {
  steps = [
    db.app_id("c2fdbcdd0f9d810c"),
    members_sql.create_table,
    session_sql.create_table,
    idempotency_sql.create_table,
    db.step(
      "create_post",
      """
        create table post (
          title text primary key,
          member_id text not null unique references st_member on delete cascade)
        """,
    ),
    db.step(
      "create_shoot_day",
      """
        create table shoot_day (
          date date primary key,
          general_call text not null check (general_call ~ '^[0-9][0-9]:[0-5][0-9]$'),
          wrap text not null check (wrap ~ '^[0-9][0-9]:[0-5][0-9]$'),
          utc_offset_minutes integer not null)
        """,
    ),
    db.step(
      "create_department",
      """
        create table department (id bigserial primary key, name text not null unique);
        create table head (
          member_id text primary key references st_member on delete cascade,
          department_id bigint not null references department,
          name text not null unique);
        create index head_by_department on head (department_id)
        """,
    ),
  ]
}
