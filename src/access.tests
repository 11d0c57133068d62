// These look for the leaks that the claims in main.stet can't see. The searches and comparisons
// find each route by themselves, including any that's added later.
import json
import sql { Sql }
import server/access_test { Customer }
import server/request_search
import server/scenarios { anonymous, checkpoint, fill_in_path, served_routes, set_peer }
import server/test_db
import server/two_worlds
import ./copies { copy_day }
import ./crew { post_member }
import ./crew_calls { call_member, post_call }
import ./days { post_move, put_day, set_clock }
import ./departments { new_head, post_department }
import ./main { with_server }
import ./minor_calls { put_minor_call }
import ./minors { post_minor }
import ./sign_in { signed_in }

with scenarios

fn set_up_department(name: Str) -> Customer {
  (office, teacher) = (signed_in("office"), signed_in("teacher"))

  // The day hasn't begun, so the searches can remove it too.
  _ = put_day(office, "2027-03-01", "12:00")
  _ = put_day(office, "2027-03-02")
  _ = put_minor_call(teacher, post_minor(teacher, "{name}'s minor").text_at("id"), "2027-03-01", 0)

  head = new_head(office, name)
  for offset in [-30, 0] { _ = post_call(head, "{name}'s grip", "2027-03-01", offset) }
  _ = post_member(head, "{name}'s driver")
  _ = call_member(head, post_member(head, "{name}'s rigger").text_at("id"), "2027-03-01")
  _ = copy_day(head, "2027-03-01", "2027-03-02")
  for path in ["/days/2027-03-01/calls", "/crew"] {
    _ = head.get("{path}?after={head.get("{path}?limit=1").text_at("next")}")
  }

  Customer {
    people: [head],
    staff: [office, teacher],
    staff_only: [
      "/departments",
      "/heads/*",
      "PUT DELETE /days/:date",
      "POST /days/:date/move",
      "/minors/*",
      "/days/:date/minors/*",
    ],
  }
}

test "each route keeps departments apart" {
  set_time_limit(5m)
  access_test.run(with_server, set_up_department, [:shared("GET /days")])
}

test "no run of requests gets a 500" (seed: request_search.Seed) {
  set_time_limit(5m)
  request_search.run(with_server, seed, set_up_department)
}

test "nobody but the teacher can tell that a minor is called" {
  set_time_limit(5m)
  two_worlds.run(with_server, worlds => {
    (office, teacher) = (signed_in("office"), signed_in("teacher"))
    for date in ["2027-03-01", "2027-03-02"] { _ = put_day(office, date) }
    gus = new_head(office, "gus")
    _ = worlds.secretly(owner: teacher, outsiders: [gus, office, anonymous()], () => {
      put_minor_call(teacher, post_minor(teacher, "Zoe").text_at("id"), "2027-03-02", 0)
    })

    // The minor's role and location are no different, and the office's changes hold her call.
    _ = post_call(gus, "Ada", "2027-03-02", 0, "Young lead")
    _ = put_day(office, "2027-03-01", wrap: "26:00")
    _ = put_day(office, "2027-03-02", "05:00")
    worlds.also_get(["/days/2027-03-02/calls?search=zoe", "/days/2027-03-02/calls?limit=1"])
  })
}

test "nobody meets a minor by a name, an idempotency key or a change to the general call" {
  set_time_limit(5m)
  two_worlds.run(with_server, worlds => {
    (office, teacher) = (signed_in("office"), signed_in("teacher"))
    _ = put_day(office, "2027-03-01")
    _ = put_day(office, "2027-03-02", wrap: "99:59")
    gus = new_head(office, "gus")
    _ = worlds.secretly(owner: teacher, outsiders: [gus, office], () => {
      zoe = post_minor(teacher.with_header("idempotency-key", "k"), "Zoe")
      expect put_minor_call(teacher, zoe.text_at("id"), "2027-03-01", -420).status() == 200
      expect put_minor_call(teacher, zoe.text_at("id"), "2027-03-02", 5579).status() == 200
      zoe
    })

    _ = post_call(gus.with_header("idempotency-key", "k"), "Zoe", "2027-03-01", 0, "Young lead")
    _ = post_department(office.with_header("idempotency-key", "k"), "Zoe")
    for other in [copy gus, copy office] {
      _ = post_minor(other.with_header("idempotency-key", "k"), "Zoe")
    }

    // If hers were crew calls, both of these would be refused.
    _ = put_day(office, "2027-03-01", "06:59")
    _ = put_day(office, "2027-03-02", "07:01", "99:59")

    // This leaves her call after the wrap.
    _ = put_day(office, "2027-03-02")

    // Her call goes along, and no reply says so.
    expect post_move(office, "2027-03-02", "2027-03-01").status() == 409
    expect post_move(office, "2027-03-02", "2027-03-03").status() == 200

    // The day has begun. It's kept for a week after its wrap, though her rest is 12 hours.
    for (moment, status) in [("2027-03-08T18:59:00Z", 409), ("2027-03-08T19:00:00Z", 204)] {
      set_clock(moment)
      expect office.delete("/days/2027-03-01").status() == status
    }
  })
}

// A proof only sees statements. A key, a rule or a view could still refuse or change someone else's
// request because of a minor.
test "in the database, only two cascades tie the minors' tables to anything" {
  with_server(() => {
    expect first_column("""
      select conrelid::regclass || ' ' || pg_get_constraintdef(oid) from pg_constraint
      where contype = 'f' and (conrelid::regclass || ' ' || confrelid::regclass) like '%minor%'
      order by 1
      """)
      == [
        "minor_call FOREIGN KEY (date) REFERENCES shoot_day(date) ON UPDATE CASCADE ON DELETE CASCADE",
        "minor_call FOREIGN KEY (minor_id) REFERENCES minor(id) ON DELETE CASCADE",
      ]

    expect not code_naming("crew_call").is_empty()
    expect code_naming("minor").is_empty()
  })
}

// Returns the database's own functions, triggers and views that mention a table.
fn code_naming(table: Str) -> List<Text> {
  code = first_column("""
    select prosrc from pg_proc where pronamespace = 'public'::regnamespace
    union all select pg_get_triggerdef(oid) from pg_trigger where not tgisinternal
    union all select definition from pg_views where schemaname = 'public'
    """)
  code.filter(text => text.contains(table))
}

fn first_column(query: Sql) -> List<Text> {
  test_db.rows(query).map(row => row[0] else panic("it's null"))
}

test "a minor's details go only to the database, even when a request fails" {
  with_server(() => {
    (office, teacher) = (signed_in("office"), signed_in("teacher"))
    for date in ["2027-03-01", "2027-03-02"] { _ = put_day(office, date) }
    since = checkpoint()
    zoe = post_minor(teacher, "Zoe Quill").text_at("id")
    expect put_minor_call(teacher, zoe, "2027-03-02", 0).status() == 200
    expect teacher.get("/days/2027-03-02/minors").contains("Zoe Quill")
    expect put_minor_call(teacher, zoe, "2027-03-02", -1).status() == 409
    expect post_minor(teacher, "Zoe Quill", 0).status() == 400
    expect post_minor(office, "Zoe Quill").status() == 403

    set_peer("sql", :down)
    expect post_minor(teacher, "Zoe Quill").status() == 503
    expect put_minor_call(teacher, zoe, "2027-03-02", 0).status() == 503
    since.check_places_reached([("a name", "Zoe Quill"), ("a role", "Young lead")], """
      a name: peer sql
      a role: peer sql
      """)
  })
}

// A page's cursor has its last row's sort keys, and comes back in a URL, which a proxy may log.
test "a route that shows minors shows them all at once, with no cursor" {
  with_server(() => {
    (office, teacher) = (signed_in("office"), signed_in("teacher"))
    _ = put_day(office, "2027-03-02")
    for name in ["Zoe Quill", "Kit Quill"] {
      _ = put_minor_call(teacher, post_minor(teacher, name).text_at("id"), "2027-03-02", 0)
    }

    reads = served_routes().filter(((method, _)) => method == "GET")
    paths = reads.flat_map(((_, pattern)) => fill_in_path(pattern, ["2027-03-02"]))
    lists = paths.map(path => teacher.get("{path}?limit=1")).filter(list => list.contains("Quill"))
    expect lists.size >= 2
    for list in lists {
      expect json.parse(list.body).at("next").opt_text() is none
      expect list.contains("Zoe Quill") and list.contains("Kit Quill")
    }
  })
}

test "a head can't tell that another department has a call" {
  set_time_limit(5m)
  two_worlds.run(with_server, worlds => {
    office = signed_in("office")
    _ = put_day(office, "2027-03-01")
    (gus, cam) = (new_head(office, "gus"), new_head(office, "cam"))
    _ = post_call(gus, "Ada", "2027-03-01", -30)
    _ = worlds.secretly(
      owner: cam,
      outsiders: [gus, anonymous()],
      () => post_call(cam, "Bo", "2027-03-01", 0),
    )
    _ = post_call(gus, "Cy", "2027-03-01", 30)
    worlds.also_get(["/days/2027-03-01/calls?search=bo", "/days/2027-03-01/calls?limit=1"])
  })
}

test "a head can't tell that another department has a member, or has called them" {
  set_time_limit(5m)
  two_worlds.run(with_server, worlds => {
    office = signed_in("office")
    for date in ["2027-03-01", "2027-03-02"] { _ = put_day(office, date) }
    (gus, cam) = (new_head(office, "gus"), new_head(office, "cam"))
    _ = worlds.secretly(owner: cam, outsiders: [gus], () => {
      added = post_member(cam.with_header("idempotency-key", "k"), "Bo")
      expect call_member(cam, added.text_at("id"), "2027-03-01").status() == 201
      added
    })

    bo = post_member(gus.with_header("idempotency-key", "k"), "Bo").text_at("id")
    _ = call_member(gus, bo, "2027-03-02", -420)
    _ = copy_day(gus, "2027-03-01", "2027-03-02")
    worlds.also_get(["/crew?limit=1", "/days/2027-03-02/calls?short=true"])
  })
}
