// Who is calling, and which rows they may reach. A statement takes each table from one of these
// functions, so a handler can't forget a rule.

import codec
import error
import sha256
import sql { Row }
import uuid { Uuid }
import server/auth
import server/db { Tx }
import server/http { SignedIn, Staff }
import server/members { PasswordHash }
import server/members_sql
import server/owned
import server/row_ids
import server/tables
import server/verbs
import ./database { accounts }
import ./day { Day }

// ## Posts
// One account holds each post, and only the server's settings can appoint it (posts.stet).

pub type Post = office | teacher
pub Post is Row

// The library's role for whoever holds a post. Staff can only edit accounts of a lower role, so
// with the same one, the office can never take over the teacher's.
pub const post_role: Int = 1

type Posts {}
Posts is tables.Shared { name = "post" }

fn posts() -> sql.Writable<Posts, sql.Everyone> {
  // The office's requests reach this too, so it brings in no minors, as it might for a subquery.
  claim tables.Shared.rows<Minors> never called and tables.Shared.rows<MinorCalls> never called

  Posts.rows()
}

// A hash of each name that has held a post.
type UsedNames {}
UsedNames is tables.Shared { name = "used_post_name" }

fn used_names() -> sql.Writable<UsedNames, sql.Everyone> {
  claim tables.Shared.rows<Minors> never called and tables.Shared.rows<MinorCalls> never called

  UsedNames.rows()
}

// Adds an account that holds the post, and whoever held it before loses theirs. Fails with 400 if
// the name isn't valid, and 409 if it's in use or has held a post.
pub fn appoint(edit tx: Tx, post: Post, name: Str, password: PasswordHash) {
  // Whichever post it is, the new account gets the role.
  claim if succeeds {
    any members.add_account<members_sql.Accounts> returned added {
      any members.set_role<members_sql.Accounts>(_, id, _, _, _) returned _ { id == added.id }
    }
  }

  // Only the hashes are stored, and the oldest were copied from the library, which made them this
  // way. With any other hash or folding of case, a name that has held a post would count as new.
  hash = codec.hex(sha256.sha256(name.lower_ascii()))
  recorded = tx.execute_one<Text>("""
    insert into {used_names()} (name_hash) values ({hash}) on conflict do nothing returning name_hash
    """)
  if recorded is none { fail error.conflict("that name has held a post") }

  permission = members.allowed_by_app()
  member = members.add_account(edit tx, name, password, accounts)
  members.set_role(edit tx, member.id, post_role, permission, accounts)
  members.confirm_address(edit tx, member.id, name, permission, accounts)  // So by_name finds it.
  if holder(edit tx, post) is some(id) { members.remove_account(edit tx, id, permission, accounts) }

  tx.execute("insert into {posts()} (title, member_id) values ({post}, {member.id})")
}

pub fn holder(edit tx: Tx, post: Post) -> Text? {
  tx.one<Text>("select member_id from {posts()} where title = {post}")
}

spec fn is_found_to_hold(member_id: Str, post: Post) -> Bool {
  any holder(_, asked) returned some(found) { asked == post and found == member_id }
}

// The production office, which keeps the days and the departments.
pub check Office { staff: Staff<Text> }

pub Office is verbs.Caller<Text> {
  checks = ["office"]

  fn admit(take by: Staff<Text>, _given: (), edit tx: Tx) -> Office {
    claim succeeds == is_found_to_hold(by.id, :office)

    if holder(edit tx, :office) != some(copy by.id) { fail error.forbidden() }
    Office { staff: by }
  }
}

// ## Days

pub type Days {}

Days is tables.Unowned {
  name = "shoot_day"
  Public = Day
}

pub fn days() -> sql.Rows<Day> { Days.readable() }

pub fn editable_days(office: Office) -> sql.Writable<Days, sql.Everyone> {
  Days.whole().for_staff(office.staff)
}

// ## Departments
// Each is a tenant, so the library adds its condition to every statement on its rows.

pub type Crew {}
pub Crew is auth.TenantKind { name = "department" }

pub type Departments {}

Departments is tables.OfTenant {
  Tenant = Crew
  name = "department"
  tenant_column = "id"
}

pub Departments is row_ids.Table {
  Key = Int
  fn column() -> row_ids.Column { Departments.whole().ids_in("id") }
}

pub type Heads {}

Heads is tables.OfTenant {
  Tenant = Crew
  name = "head"
  tenant_column = "department_id"
  may_cross = ["member_id"]
}

Heads is tables.Admits { member_column = "member_id" }

pub Heads is row_ids.Table {
  fn column() -> row_ids.Column { Heads.whole().ids_in("member_id") }
}

pub fn departments(office: Office) -> sql.Writable<Departments, sql.Everyone> {
  Departments.whole().for_staff(office.staff)
}

pub fn heads(office: Office) -> sql.Writable<Heads, sql.Everyone> {
  tables.any_owner_references<Heads>()  // The office may make any account a department's head.
  Heads.whole().for_staff(office.staff)
}

// It covers heads' accounts, and not the teacher's.
pub fn Office.permission(self) -> members.Permission { members.as_staff(@staff) }

// ## Crew lists and crew calls

// A department head. Their department comes from their account, and never from the request.
pub check Head { crew: owned.TenantOf<Crew> }

pub Head is verbs.Caller<Text> {
  checks = ["head"]

  fn admit(take by: SignedIn<Text>, _given: (), edit tx: Tx) -> Head {
    // The library checks that it's the caller who is a head of that department.
    claim if succeeds { tables.Admits.admit_in<Heads> returned _ }
    claim before tables.Admits.admit_in<Heads>(_, member, _, _) { member.id == by.owner().id }

    department_id = tx.one<Int>("select department_id from {Heads.rows_naming(by.owner())}")
      else fail error.forbidden()
    (crew, _) = Heads.admit_in(edit tx, by.owner(), "{department_id}")
    Head { crew }
  }
}

pub type CrewMembers {}

CrewMembers is tables.OfTenant {
  Tenant = Crew
  name = "crew_member"
  tenant_column = "department_id"
}

pub CrewMembers is row_ids.Table {
  Key = Uuid
  fn column() -> row_ids.Column { CrewMembers.whole().ids_in("id") }
}

pub fn crew_members(head: Head) -> sql.Writable<CrewMembers> {
  // These are the rows whose department_id is the head's. For an empty id, the library gives none.
  claim result.untyped.is_table("crew_member".bytes, "department_id".bytes)
  claim head.crew.id.is_empty() or result.untyped.filters_by([sql.tagged_text(head.crew.id.bytes)])

  CrewMembers.writable(head.crew)
}

pub type CrewCalls {}

CrewCalls is tables.OfTenant {
  Tenant = Crew
  name = "crew_call"
  tenant_column = "department_id"
}

pub CrewCalls is row_ids.Table {
  Key = Uuid
  fn column() -> row_ids.Column { CrewCalls.whole().ids_in("id") }
}

pub fn crew_calls(head: Head) -> sql.Writable<CrewCalls> {
  // These are the rows whose department_id is the head's. For an empty id, the library gives none.
  claim result.untyped.is_table("crew_call".bytes, "department_id".bytes)
  claim head.crew.id.is_empty() or result.untyped.filters_by([sql.tagged_text(head.crew.id.bytes)])

  CrewCalls.writable(head.crew)
}

// ## Minors
// Only a Teacher reaches these tables.

pub check Teacher {}

pub Teacher is verbs.Caller<Text> {
  checks = ["teacher"]

  fn admit(take by: Staff<Text>, _given: (), edit tx: Tx) -> Teacher {
    claim succeeds == is_found_to_hold(by.id, :teacher)

    if holder(edit tx, :teacher) != some(copy by.id) { fail error.forbidden() }
    Teacher {}
  }
}

pub type Minors {}
Minors is tables.Shared { name = "minor" }

pub Minors is row_ids.Table {
  Key = Uuid
  fn column() -> row_ids.Column { Minors.whole().ids_in("id") }
}

pub fn minors(_: Teacher) -> sql.Writable<Minors, sql.Everyone> { Minors.rows() }

pub type MinorCalls {}
MinorCalls is tables.Shared { name = "minor_call" }

pub fn minor_calls(_: Teacher) -> sql.Writable<MinorCalls, sql.Everyone> { MinorCalls.rows() }
