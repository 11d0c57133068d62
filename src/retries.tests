// Sends writes of every kind, each under a key of its own, and then sends them all again. Whatever
// has happened since, a repeat has to leave every stored row as it is.
import json
import server/scenarios { Reply, TestClient, served_routes }
import server/test_db
import ./copies { copy_day }
import ./crew { post_member }
import ./crew_calls { call_member, post_call }
import ./days { post_move, put_day }
import ./departments { post_department, post_head, second_head }
import ./main { statuses, with_server }
import ./minor_calls { put_minor_call }
import ./minors { post_minor }
import ./shoot { Shoot, first, new_shoot, second }

with scenarios

table Route      | text: Str {
  set_day        | "PUT /days/:date"
  add_department | "POST /departments"
  add_member     | "POST /crew"
  change_member  | "PATCH /crew/:id"
  add_call       | "POST /days/:date/calls"
  change_call    | "PATCH /calls/:id"
  copy_calls     | "POST /days/:date/calls/copy"
  add_minor      | "POST /minors"
  change_minor   | "PATCH /minors/:id"
  call_minor     | "PUT /days/:date/minors/:id"
  cancel_minor   | "DELETE /days/:date/minors/:id"
  remove_call    | "DELETE /calls/:id"
  remove_member  | "DELETE /crew/:id"
  remove_minor   | "DELETE /minors/:id"
  move_day       | "POST /days/:date/move"
  remove_day     | "DELETE /days/:date"
}

// These change accounts, and no day or call.
const account_routes: [Str] = [
  "POST /login",
  "POST /logout",
  "POST /password",
  "POST /heads",
  "DELETE /heads/:id",
]

// Two writes by one route go to the same row, and `n` makes their values differ.
type Variation = Int where 0 <= it <= 2
data Write { route: Route, n: Variation }
type Writes = List<Write> where it.size <= 10

// `call` is the id of a call by name.
fn Shoot.send(self, call: Str, write: Write, key: Str) -> Reply {
  office = @office.with_header("idempotency-key", key)
  teacher = @teacher.with_header("idempotency-key", key)
  gus = @gus.with_header("idempotency-key", key)
  n = write.n
  renamed = json.object().put("name", "Name {n}").finish()
  match write.route {
    :set_day => put_day(office, second, wrap: "2{n}:00")
    :add_department => post_department(office, "Unit {n}")
    :add_member => post_member(gus, "Cy")
    :change_member => gus.patch("/crew/{@ada}", renamed)
    :add_call => post_call(gus, "Dee", second, n)
    :change_call => gus.patch("/calls/{call}", renamed)
    :copy_calls => copy_day(gus, first, second)
    :add_minor => post_minor(teacher, "Kit")
    :change_minor => teacher.patch("/minors/{@zoe}", renamed)
    :call_minor => put_minor_call(teacher, @zoe, second, n)
    :cancel_minor => teacher.delete("/days/{second}/minors/{@zoe}")
    :remove_call => gus.delete("/calls/{call}")
    :remove_member => gus.delete("/crew/{@ada}")
    :remove_minor => teacher.delete("/minors/{@zoe}")
    :move_day => post_move(office, second, "2027-03-1{n}")
    :remove_day => office.delete("/days/{second}")
  }
}

fn stored_rows() -> List<List<Text?>> {
  test_db.rows("""
    select shoot_day::text from shoot_day union all select department::text from department
    union all select crew_member::text from crew_member
    union all select crew_call::text from crew_call
    union all select minor::text from minor union all select minor_call::text from minor_call
    order by 1
    """)
}

// Returns how many of the writes were accepted. One that's refused doesn't use up its key.
fn expect_repeats_save_nothing(writes: [Write]) -> Int {
  shoot = new_shoot(now: "2027-01-07T12:00:00Z")
  _ = call_member(shoot.gus, shoot.ada, first)
  _ = put_minor_call(shoot.teacher, shoot.zoe, second, 0)
  call = post_call(shoot.gus, "Bo", second, 0).text_at("id")

  var accepted = List<Int>()
  for at, write in writes {
    if shoot.send(call, write, "{at}").status() < 300 { accepted.push(at) }
  }

  rows = stored_rows()
  for at in accepted {
    repeated = shoot.send(call, writes[at], "{at}")
    expect repeated.status() < 300 or repeated.text_at("code") == "already_done"
    expect stored_rows() == rows
  }

  accepted.size
}

test "no repeat saves anything, whichever writes came after it" (writes: Writes) {
  set_time_limit(5m)
  with_server(() => { _ = expect_repeats_save_nothing(writes) })
}

test "every route that writes is tried, and then has its day and its minor's call set again" {
  set_time_limit(5m)
  with_server(() => {
    for (method, pattern) in served_routes() {
      text = "{method} {pattern}"
      expect method == "GET" or account_routes.has(text) or Route.all.any(it => it.text == text)
    }

    route = each(Route.all)
    writes = [
      Write { route, n: 0 },
      Write { route, n: 1 },
      Write { route: :set_day, n: 2 },
      Write { route: :call_minor, n: 2 },
    ]
    expect expect_repeats_save_nothing(writes) >= 2
  })
}

// ## What a repeat gets

test "a repeat gets already_done once its call, member or minor is removed, and brings none back" {
  with_server(() => {
    Shoot { teacher, gus, .. } = new_shoot()
    retrying = gus.with_header("idempotency-key", "call")
    call = post_call(retrying, "Cy", second, 0).text_at("id")
    expect gus.delete("/calls/{call}").status() == 204
    expect is_already_done(post_call(retrying, "Cy", second, 0))
    expect gus.get("/days/{second}/calls").int_at("total") == 0

    hiring = gus.with_header("idempotency-key", "member")
    expect gus.delete("/crew/{post_member(hiring, "Dee").text_at("id")}").status() == 204
    expect is_already_done(post_member(hiring, "Dee"))
    expect not gus.get("/crew").contains("Dee")

    enrolling = teacher.with_header("idempotency-key", "minor")
    expect teacher.delete("/minors/{post_minor(enrolling, "Kit").text_at("id")}").status() == 204
    expect is_already_done(post_minor(enrolling, "Kit"))
    expect not teacher.get("/minors").contains("Kit")
  })
}

fn is_already_done(reply: Reply) -> Bool {
  reply.status() == 409 and reply.text_at("code") == "already_done"
}

test "two heads who use the same key each make their own call, and get that one again" {
  with_server(() => {
    Shoot { office, gus, .. } = new_shoot()
    heads = [copy gus, second_head(office)].map(head => head.with_header("idempotency-key", "k"))
    added = heads.map(head => post_call(head, "Cy", second, 0))
    expect statuses(added) == [201, 201] and added[0].text_at("id") != added[1].text_at("id")
    for at, head in heads {
      expect post_call(head, "Cy", second, 0).body == added[at].body
    }

    expect gus.get("/days/{second}/calls").int_at("total") == 2
  })
}

test "a repeat of a minor's call shows whichever call they now have on that date" {
  with_server(() => {
    Shoot { office, teacher, zoe, .. } = new_shoot(now: "2027-01-07T12:00:00Z")
    retrying = teacher.with_header("idempotency-key", "k")
    expect put_minor_call(retrying, zoe, second, 60).status() == 200

    expect post_move(office, second, "2027-03-08").status() == 200
    expect is_already_done(put_minor_call(retrying, zoe, second, 60))
    expect post_move(office, "2027-03-08", second).status() == 200
    expect put_minor_call(retrying, zoe, second, 60).text_at("call_time") == "08:00"

    _ = put_day(office, second, wrap: "07:30")
    held = put_minor_call(retrying, zoe, second, 60)
    expect held.status() == 200 and held.json_at("is_held") == "true"
    expect held.json_at("call_time") == "null"

    _ = put_day(office, second)
    path = "/days/{second}/minors/{zoe}"
    expect teacher.delete(path).status() == 204
    _ = teacher.put(path, `{"role":"Double","location":"Quarry","offset_minutes":180}`)
    replaced = put_minor_call(retrying, zoe, second, 60)
    expect replaced.status() == 200 and replaced.text_at("role") == "Double"
    expect replaced.text_at("call_time") == "10:00"
  })
}

test "a new head's key is ignored, so a repeat adds them again once they're removed" {
  with_server(() => {
    office = new_shoot().office
    retrying = office.with_header("idempotency-key", "k")
    department = office.get("/departments").int_at("items.0.id")
    added = post_head(retrying, "hal", department)
    taken = post_head(retrying, "hal", department)
    expect added.status() == 201 and taken.status() == 409 and taken.text_at("code") == "taken"

    expect office.delete("/heads/{added.text_at("id")}").status() == 204
    again = post_head(retrying, "hal", department)
    expect again.status() == 201 and again.text_at("id") != added.text_at("id")
  })
}
