// The set teacher's roll of performers who are minors.
import error
import json { Json }
import sql { Row }
import server/db { Tx }
import server/http { Created }
import server/row
import server/row_ids { Id }
import server/verbs { Verbs }
import ./access { Minors, Teacher }
import ./label { Label }
import ./rest { RestMinutes }

// The roll comes in one reply, and so do a day's minors, so this limits their sizes too.
const max_minors = 2_000

pub fn add_routes(edit router: http.Router<Text>) {
  router.query("GET /minors", list_minors)
  router.change("POST /minors", add_minor)
  router.change("PATCH /minors/:id", change_minor)
  router.change("DELETE /minors/:id", remove_minor)
}

pub data Minor is Json, Row { id: Id<Minors>, name: Label, rest_minutes: RestMinutes }

// What the teacher may set. The rest has no default, since a wrong guess would harm the minor.
data Details is Json { name: Label, rest_minutes: RestMinutes }

// Fails with 404 if there's no such minor.
pub fn find(edit tx: Tx, teacher: Teacher, id: Id<Minors>) -> Minor {
  error.found(tx.find<Minor>(access.minors(teacher), id))
}

data Roll is Json { items: List<Minor> }

// It has no pages, since a cursor would put a minor's name in a URL, which a proxy may log.
fn list_minors(teacher: Teacher, edit tx: Tx) -> Roll {
  Roll { items: tx.all<Minor>("select * from {access.minors(teacher)} order by name, id") }
}

fn add_minor(teacher: Teacher, edit tx: Tx, new: Details) -> Created<Minor> {
  minors = access.minors(teacher)
  if row.required(tx.one<Int>("select count(*) from {minors}")) >= max_minors {
    fail error.conflict("a shoot may have {max_minors} minors", code: "full")
  }

  Created(row.required(tx.execute_one<Minor>("""
    insert into {minors} (name, rest_minutes) values ({new.name}, {new.rest_minutes}) returning *
    """)))
}

fn change_minor(
  teacher: Teacher,
  edit tx: Tx,
  id: Id<Minors>,
  patch: http.Patch<Details>,
) -> Minor {
  before = find(edit tx, teacher, id)
  details = patch.applied_to(Details { name: before.name, rest_minutes: before.rest_minutes })
  after = Minor { id, name: details.name, rest_minutes: details.rest_minutes }
  tx.save(access.minors(teacher), before, after)
  after
}

// Their calls go with them.
fn remove_minor(teacher: Teacher, edit tx: Tx, id: Id<Minors>) {
  tx.must_change("delete from {access.minors(teacher)} where id = {id}")
}
