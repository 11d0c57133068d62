// These find each route by themselves, including any that's added later.
import server/access_test { Customer }
import server/request_search
import server/scenarios { anonymous }
import server/two_worlds
import ./crew_calls { post_call }
import ./days { put_day }
import ./departments { new_head }
import ./main { with_server }
import ./minor_calls { put_minor_call }
import ./minors { post_minor }
import ./sign_in { signed_in }

with scenarios

fn set_up_department(name: Str) -> Customer {
  (office, teacher) = (signed_in("office"), signed_in("teacher"))
  _ = put_day(office, "2027-03-01")
  _ = put_minor_call(teacher, post_minor(teacher, "{name}'s minor").text_at("id"), 0, "2027-03-01")

  head = new_head(office, name)
  for offset in [-30, 0] { _ = post_call(head, "{name}'s grip", offset) }
  path = "/days/2027-03-01/calls"
  _ = head.get("{path}?after={head.get("{path}?limit=1").text_at("next")}")
  Customer {
    people: [head],
    staff: [office, teacher],
    staff_only: [
      "/departments",
      "/heads/*",
      "PUT DELETE /days/:date",
      "/minors/*",
      "/days/:date/minors/*",
    ],
  }
}

test "each route keeps departments apart" {
  set_time_limit(5m)
  access_test.run(with_server, set_up_department, [:shared("GET /days")])
}

test "no run of requests gets a 500" (seed: request_search.Seed) {
  set_time_limit(5m)
  request_search.run(with_server, seed, set_up_department)
}

test "nobody but the teacher can tell that a minor is called" {
  set_time_limit(5m)
  two_worlds.run(with_server, worlds => {
    (office, teacher) = (signed_in("office"), signed_in("teacher"))
    for date in ["2027-03-01", "2027-03-02"] { _ = put_day(office, date) }
    gus = new_head(office, "gus")
    _ = worlds.secretly(owner: teacher, outsiders: [gus, office, anonymous()], () => {
      put_minor_call(teacher, post_minor(teacher, "Zoe").text_at("id"), 0)
    })

    // The minor's role and location are no different, and the office's changes hold her call.
    _ = post_call(gus, "Ada", 0, "Young lead", date: "2027-03-02")
    _ = put_day(office, "2027-03-01", wrap: "26:00")
    _ = put_day(office, "2027-03-02", "05:00")
    worlds.also_get(["/days/2027-03-02/calls?search=zoe", "/days/2027-03-02/calls?limit=1"])
  })
}

test "a head can't tell that another department has a call" {
  set_time_limit(5m)
  two_worlds.run(with_server, worlds => {
    office = signed_in("office")
    _ = put_day(office, "2027-03-01")
    (gus, cam) = (new_head(office, "gus"), new_head(office, "cam"))
    _ = post_call(gus, "Ada", -30)
    _ = worlds.secretly(owner: cam, outsiders: [gus, anonymous()], () => post_call(cam, "Bo", 0))
    _ = post_call(gus, "Cy", 30)
    worlds.also_get(["/days/2027-03-01/calls?search=bo", "/days/2027-03-01/calls?limit=1"])
  })
}
