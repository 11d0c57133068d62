import json
import server/scenarios
import ./crew { post_member }
import ./crew_calls { post_call }
import ./main { with_server }
import ./minors { post_minor }
import ./shoot { Shoot, new_shoot, second }

with scenarios

test "a name with a NUL is never saved, though a missing day is refused first" {
  with_server(() => {
    Shoot { teacher, gus, .. } = new_shoot()
    (crew, roll) = (gus.get("/crew"), teacher.get("/minors"))
    expect post_call(gus, "a\0", second, 0).status() == 400
    expect post_member(gus, "a\0").status() == 400
    expect post_minor(teacher, "a\0").status() == 400
    expect gus.get("/days/{second}/calls").int_at("total") == 0
    expect gus.get("/crew").body == crew.body and teacher.get("/minors").body == roll.body

    expect post_call(gus, "a\0", "2027-03-08", 0).status() == 404
    expect gus.get("/days/2027-03-08/calls?search=a%00").status() == 404
  })
}

test "a minor's call is refused for its time before it is for a NUL" {
  with_server(() => {
    Shoot { teacher, zoe, .. } = new_shoot()
    for (offset, status, code) in [
      (0, 400, ""),
      (-1, 409, "still_resting"),
      (721, 409, "after_wrap"),
    ] {
      call =
        json.object().put("role", "a\0").put("location", "Quarry").put("offset_minutes", offset)
      refused = teacher.put("/days/{second}/minors/{zoe}", call.finish())
      expect refused.status() == status and (status == 400 or refused.text_at("code") == code)
    }

    expect teacher.get("/days/{second}/minors").int_at("items.size") == 0
  })
}
