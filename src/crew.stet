// A department's crew list, which its heads keep.
import error
import json { Json }
import sql { Row }
import server/db { Page, Tx }
import server/http { Created }
import server/row
import server/row_ids { Id }
import server/verbs { Verbs }
import ./access { CrewMembers, Head }
import ./label { Label }
import ./paging { Paging }

// For one department.
const max_members = 2_000

pub fn add_routes(edit router: http.Router<Text>) {
  router.query("GET /crew", list_members)
  router.change("POST /crew", add_member)
  router.change("PATCH /crew/:id", change_member)
  router.change("DELETE /crew/:id", remove_member)
}

pub type TurnaroundMinutes = Int where 1 <= it <= 10_080

pub data Member is Json, Row {
  id: Id<CrewMembers>,
  name: Label,
  role: Label,
  turnaround_minutes: TurnaroundMinutes,
}

// What a head may set.
data Details is Json { name: Label, role: Label, turnaround_minutes: TurnaroundMinutes }

// Fails with 404 if there's no such member in the head's department.
pub fn find(edit tx: Tx, head: Head, id: Id<CrewMembers>) -> Member {
  error.found(tx.find<Member>(access.crew_members(head), id))
}

data Turnaround is Row { id: Id<CrewMembers>, turnaround_minutes: TurnaroundMinutes }

pub fn turnarounds(
  edit tx: Tx,
  head: Head,
  ids: [Id<CrewMembers>],
) -> Map<Id<CrewMembers>, TurnaroundMinutes> {
  found = tx.all<Turnaround>(
    "select id, turnaround_minutes from {access.crew_members(head)} where id = any({ids})"
  )

  Map.of(found, member => (member.id, member.turnaround_minutes))
}

fn list_members(head: Head, edit tx: Tx, paging: Paging) -> Page<Member> {
  tx.page<Member>(access.crew_members(head), "name, id", paging.page())
}

fn add_member(head: Head, edit tx: Tx, new: Details) -> Created<Member> {
  members = access.crew_members(head)
  if row.required(tx.one<Int>("select count(*) from {members}")) >= max_members {
    fail error.conflict("a department may have {max_members} members", code: "full")
  }

  Created(row.required(tx.execute_one<Member>("""
    insert into {members} (name, role, turnaround_minutes)
    values ({new.name}, {new.role}, {new.turnaround_minutes}) returning *
    """)))
}

// The database gives a new name to their calls too.
fn change_member(
  head: Head,
  edit tx: Tx,
  id: Id<CrewMembers>,
  patch: http.Patch<Details>,
) -> Member {
  before = find(edit tx, head, id)
  Details { name, role, turnaround_minutes } = patch.applied_to(Details {
    name: before.name,
    role: before.role,
    turnaround_minutes: before.turnaround_minutes,
  })

  after = Member { id, name, role, turnaround_minutes }
  tx.save(access.crew_members(head), before, after)
  after
}

// Their calls stay, as calls by name.
fn remove_member(head: Head, edit tx: Tx, id: Id<CrewMembers>) {
  tx.execute("update {access.crew_calls(head)} set crew_id = null where crew_id = {id}")
  tx.must_change("delete from {access.crew_members(head)} where id = {id}")
}
