import server/scenarios { TestClient }
import ./crew { post_member }
import ./crew_calls { call_member, post_call }
import ./days { put_day }
import ./main { with_server }
import ./shoot { Shoot, first, new_shoot, second, third }

with scenarios

// Follows the pages of a list, two calls at a time, and checks each page's total.
pub fn listed(head: TestClient, date: Str, query: Str = "") -> List<Text> {
  path = "/days/{date}/calls?limit=2&{query}"
  var page = head.get(path), lines = List<Text>()
  total = page.int_at("total")
  loop {
    expect page.int_at("total") == total
    for i in 0..page.int_at("items.size") {
      lines.push("{page.text_at("items.{i}.call_time")} {page.text_at("items.{i}.name")}")
    }

    if page.json_at("next") == "null" { break }
    page = head.get("{path}&after={page.text_at("next")}")
  }

  expect lines.size == total
  lines
}

test "a head filters, searches, sorts and pages their own crew's calls on one day" {
  with_server(() => {
    Shoot { office, gus, cam, .. } = new_shoot()
    _ = post_call(gus, "Dee", first, 1110, "Rigger", "Quarry")
    _ = post_call(gus, "Cy", first, 0, "Grip", "Quarry")
    _ = post_call(gus, "Ada", first, 0, "Key Grip")
    _ = post_call(gus, "Bo", first, -90)
    _ = post_call(gus, "Tomorrow", second, 0)
    _ = post_call(cam, "Adam", first, -30, "Grip", "Quarry")

    expect listed(gus, first) == ["05:30 Bo", "07:00 Ada", "07:00 Cy", "25:30 Dee"]
    expect listed(gus, first, "sort=-call_time")
      == ["25:30 Dee", "07:00 Ada", "07:00 Cy", "05:30 Bo"]
    expect listed(gus, first, "role=Grip") == ["05:30 Bo", "07:00 Cy"]
    for query in ["role=grip", "location=quarry", "location=Stage", "search=_"] {
      expect listed(gus, first, query).is_empty()
    }

    expect listed(gus, first, "search=rigg") == ["25:30 Dee"]
    expect listed(gus, first, "location=Quarry") == ["07:00 Cy", "25:30 Dee"]
    expect listed(gus, first, "role=Grip&location=Quarry") == ["07:00 Cy"]
    expect listed(gus, first, "search=ADA") == ["07:00 Ada"]
    expect listed(gus, first, "search=grip&location=Stage+1") == ["05:30 Bo", "07:00 Ada"]
    expect listed(gus, first, "search=quar") == ["07:00 Cy", "25:30 Dee"]
    expect listed(gus, first, "search=%25").is_empty()
    expect listed(gus, first, "role=&location=&search=&sort=&department_id=2") == listed(gus, first)
    expect listed(cam, first) == ["06:30 Adam"]

    // Another head's place in their list is no way into it.
    next = gus.get("/days/{first}/calls?limit=1").text_at("next")
    expect cam.get("/days/{first}/calls?after={next}").int_at("items.size") == 1

    expect gus.get("/days/{first}/calls?sort=department_id").text_at("field") == "sort"
    expect gus.get("/days/2027-03-09/calls").status() == 404
    expect office.get("/days/{first}/calls").status() == 403
  })
}

test "calls with the same time and name are each listed once" {
  with_server(() => {
    gus = new_shoot([first]).gus
    for _ in 0..5 { _ = post_call(gus, "Ada", first, 0) }
    expect listed(gus, first).size == 5
  })
}

test "`short` works with the other filters, the order and pages, in the head's department alone" {
  with_server(() => {
    Shoot { office, gus, cam, ada, bo, .. } = new_shoot([first, second, third])
    _ = put_day(office, first, wrap: "25:30")
    for (head, id, offset, location) in [
      (copy gus, ada, 30, "Quarry"),
      (copy gus, bo, 0, "Beach"),
      (copy gus, post_member(gus, "Cy").text_at("id"), 60, "Quarry"),
      (copy gus, post_member(gus, "Dee", turnaround: 1).text_at("id"), 15, "Quarry"),
      (copy cam, post_member(cam, "Adam").text_at("id"), 0, "Quarry"),
    ] {
      for date in [first, second] { _ = call_member(head, id, date, offset, location) }
    }

    for name in ["Eve", "Fay"] { _ = post_call(gus, name, second, 0) }

    expect listed(gus, second, "short=true") == ["07:00 Bo", "07:30 Ada", "08:00 Cy"]
    expect listed(gus, second, "short=true&sort=-call_time")
      == ["08:00 Cy", "07:30 Ada", "07:00 Bo"]
    expect listed(gus, second, "short=false") == ["07:00 Eve", "07:00 Fay", "07:15 Dee"]
    expect listed(gus, second, "short=true&location=Quarry") == ["07:30 Ada", "08:00 Cy"]
    expect listed(gus, second, "short=false&role=Rigger") == ["07:15 Dee"]
    expect listed(gus, second, "short=").size == 6
    expect listed(gus, first, "short=false").size == 4
    expect listed(cam, second, "short=true") == ["07:00 Adam"]
    expect listed(cam, second, "short=false").is_empty()
  })
}

// Follows the pages of a list of two calls, one at a time, and says how short each is.
fn two_pages(head: TestClient, query: Str) -> List<Text> {
  path = "/days/{second}/calls?limit=1&{query}"
  page = head.get(path)
  last = head.get("{path}&after={page.text_at("next")}")
  expect page.int_at("total") == 2 and last.int_at("total") == 2 and last.json_at("next") == "null"
  [page, last].map(it => {
    "{it.text_at("items.0.call_time")} {it.text_at("items.0.name")} {it.json_at("items.0.short_by_minutes")}"
  })
}

test "a search, `short`, a role, a location, the order and pages all work together" {
  with_server(() => {
    Shoot { office, gus, .. } = new_shoot()
    _ = put_day(office, first, wrap: "25:30")
    for (name, offset, location) in [
      ("Émile", 0, "Quarry"),
      ("Emile", 0, "Quarry"),
      ("Émilie", 30, "Quarry"),
      ("Émil", 300, "Quarry"),
      ("Émilien", 0, "Beach"),
    ] {
      id = post_member(gus, name).text_at("id")
      for date in [first, second] { _ = call_member(gus, id, date, offset, location) }
    }

    _ = post_call(gus, "Émile", second, 15, "Rigger", "Quarry")
    query = "search={"émil".percent_encode()}&role=Rigger&location=Quarry&sort=-call_time"
    expect two_pages(gus, "{query}&short=true") == ["07:30 Émilie 240", "07:00 Émile 270"]
    expect two_pages(gus, "{query}&short=false") == ["12:00 Émil 0", "07:15 Émile null"]
  })
}

test "a list's bad filter or limit is refused before a missing day, and its bad order or page after" {
  with_server(() => {
    gus = new_shoot().gus
    too_long = "search={"a".repeat(201)}"
    for query in ["search=%20", too_long[..], "short=maybe", "limit=0", "limit=201"] {
      expect gus.get("/days/{second}/calls?{query}").status() == 400
      expect gus.get("/days/2027-03-08/calls?{query}").status() == 400
    }

    for query in ["sort=name", "after=x"] {
      expect gus.get("/days/{second}/calls?{query}").status() == 400
      expect gus.get("/days/2027-03-08/calls?{query}").status() == 404
    }
  })
}
