import server/scenarios { Reply, TestClient, anonymous }
import ./departments { new_head, second_head }
import ./main { with_server }
import ./sign_in { signed_in }

with scenarios

pub const no_such_id = "00000000-0000-4000-8000-000000000000"

pub fn post_member(
  head: TestClient,
  name: Str,
  role: Str = "Rigger",
  turnaround: Int = 600,
) -> Reply {
  details = json.object().put("name", name).put("role", role)
  head.post("/crew", details.put("turnaround_minutes", turnaround).finish())
}

// Follows the pages of a crew list, two members at a time.
fn listed(head: TestClient) -> List<Member> {
  var page = head.get("/crew?limit=2"), members = List<Member>()
  loop {
    members.append(json.decode<List<Member>>(page.json_at("items")))
    next = json.parse(page.body).at("next").opt_text() else return members
    page = head.get("/crew?limit=2&after={next}")
  }
}

test "a head adds, changes and removes a member" {
  with_server(() => {
    gus = new_head(signed_in("office"), "gus")
    added = post_member(gus, "Ada")
    id = added.text_at("id")
    expect added.status() == 201
    expect added.body == `{"id":"` + id + `","name":"Ada","role":"Rigger","turnaround_minutes":600}`

    renamed = gus.patch("/crew/{id}", `{"name":"Zed"}`)
    expect renamed.body == added.body.replace("Ada", "Zed")
    changed = gus.patch("/crew/{id}", `{"role":"Key Grip","turnaround_minutes":661}`)
    expect changed.body
      == `{"id":"` + id + `","name":"Zed","role":"Key Grip","turnaround_minutes":661}`
    expect gus.get("/crew").json_at("items") == "[{changed.body}]"

    expect gus.delete("/crew/{id}").status() == 204
    expect gus.delete("/crew/{id}").status() == 404
    expect listed(gus).is_empty()
  })
}

test "the crew list comes in pages, by name, and names may repeat" {
  with_server(() => {
    gus = new_head(signed_in("office"), "gus")
    for name in ["Cy", "Bo", "Ada", "Bo", "Bo"] { expect post_member(gus, name).status() == 201 }
    members = listed(gus)
    expect members.map(member => copy member.name) == ["Ada", "Bo", "Bo", "Bo", "Cy"]
    expect Set.of(members.map(member => "{member.id}")).size == 5
    expect gus.get("/crew?limit=2").int_at("items.size") == 2
  })
}

test "a member needs a name, a role and a turnaround from 1 to 10,080 minutes" {
  with_server(() => {
    gus = new_head(signed_in("office"), "gus")
    path = "/crew/{post_member(gus, "Ada").text_at("id")}"
    for (minutes, is_allowed) in [(0, false), (1, true), (10_080, true), (10_081, false)] {
      expect post_member(gus, "Bo", turnaround: minutes).status()
        == if is_allowed { 201 } else { 400 }
      body = json.object().put("turnaround_minutes", minutes).finish()
      expect gus.patch(path, body).status() == if is_allowed { 200 } else { 400 }
    }

    expect gus.post("/crew", `{"name":"Bo","role":"Grip"}`).text_at("field") == "turnaround_minutes"
    expect gus.patch(path, `{"turnaround_minutes":null}`).status() == 400
    expect post_member(gus, " ").text_at("field") == "name"
    expect post_member(gus, "Bo", "é".repeat(201)).text_at("field") == "role"
  })
}

test "a crew list is for its own department's heads, and nobody else" {
  with_server(() => {
    office = signed_in("office")
    gus = new_head(office, "gus")
    gil = second_head(office)
    added = post_member(gus, "Ada")
    (path, unknown) = ("/crew/{added.text_at("id")}", "/crew/{no_such_id}")

    cam = new_head(office, "cam")
    expect listed(cam).is_empty()
    for (theirs, missing) in [
      (cam.patch(path, `{"name":"Zed"}`), cam.patch(unknown, `{"name":"Zed"}`)),
      (cam.delete(path), cam.delete(unknown)),
    ] {
      expect theirs.status() == 404 and theirs.body == missing.body
    }

    for (other, status) in [(office, 403), (signed_in("teacher"), 403), (anonymous(), 401)] {
      expect other.get("/crew").status() == status
      expect post_member(other, "Bo").status() == status
      expect other.patch(path, `{"name":"Zed"}`).status() == status
      expect other.delete(path).status() == status
    }

    expect gus.patch(path, `{"department_id":2}`).status() == 400
    expect gil.get("/crew").json_at("items") == "[{added.body}]"
  })
}

test "a retry doesn't add a member twice, even if a reply is lost" {
  with_server(() => {
    gus = new_head(signed_in("office"), "gus").with_header("idempotency-key", "k")
    _ = simulate(only: [:lost_reply], () => post_member(gus, "Ada"))
    expect post_member(gus, "Ada").status() == 201
    expect listed(gus).size == 1
  })
}
