// The office adds departments, and the accounts of their heads.
import error
import json { Json }
import sql { Row }
import server/db { Page, Tx }
import server/http { Created }
import server/members { PasswordHash }
import server/row
import server/row_ids { Id }
import server/verbs { Verbs }
import ./access { Departments, Heads, Office }
import ./database { accounts }
import ./label { Label }
import ./paging { Paging }

pub fn add_routes(edit router: http.Router<Text>) {
  router.query("GET /departments", list_departments)
  router.change("POST /departments", add_department)
  router.query("GET /heads", list_heads)
  router.change("DELETE /heads/:id", remove_head)

  // A repeat gets 409, since the name is taken, so nothing about the password has to be kept.
  router.with(members.slow, group => {
    group.change_after("POST /heads", hash_password, add_head, key: :ignored)
  })
}

data Department is Json, Row { id: Id<Departments>, name: Text }
data NewDepartment is Json { name: Label }

fn list_departments(office: Office, edit tx: Tx, paging: Paging) -> Page<Department> {
  tx.page<Department>(access.departments(office), "id", paging.page())
}

fn add_department(office: Office, edit tx: Tx, new: NewDepartment) -> Created<Department> {
  added = tx.execute_one<Department>("""
    insert into {access.departments(office)} (name) values ({new.name})
    on conflict (name) do nothing returning *
    """)
  Created(added else fail error.conflict("a department has that name", code: "taken"))
}

data HeadAccount is Json { id: Id<Heads>, name: Text, department_id: Int }
HeadAccount is Row { id as "member_id" }

fn list_heads(office: Office, edit tx: Tx, paging: Paging) -> Page<HeadAccount> {
  tx.page<HeadAccount>(access.heads(office), "name", paging.page())
}

data NewHead is Json { name: Text, password: Text, department_id: Int }
data HashedHead { name: Text, password: PasswordHash, department_id: Int }

// This is slow, so it comes before the transaction.
fn hash_password(_: Office, take _key: http.CallKey, new: NewHead) -> HashedHead {
  password = members.hash_password(new.password, accounts)
  HashedHead { name: new.name, password, department_id: new.department_id }
}

fn add_head(office: Office, edit tx: Tx, new: HashedHead) -> Created<HeadAccount> {
  department = error.found(tx.find<Department>(access.departments(office), new.department_id))
  member = members.add_account(edit tx, new.name, new.password, accounts)
  Created(row.required(tx.execute_one<HeadAccount>("""
    insert into {access.heads(office)} (member_id, department_id, name)
    values ({member.id}, {department.id}, {member.name}) returning *
    """)))
}

// They're signed out, and the department's calls stay for the next head.
fn remove_head(office: Office, edit tx: Tx, id: Str) {
  tx.must_change("delete from {access.heads(office)} where member_id = {id}")
  members.remove_account(edit tx, id, office.permission(), accounts)
}
