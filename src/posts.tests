import shlex
import sql { Sql }
import server/scenarios {
  TestClient, checkpoint, kill, program_is_running, run_command, start, start_command, wait,
}
import server/test_db
import ./crew_calls { post_call }
import ./days { put_day }
import ./departments { new_head, post_department }
import ./main { run_sql, settings_for, with_server, with_upgraded_server }
import ./minors { post_minor }
import ./sign_in { signed_in, try_password }

with scenarios

// ## Replacing the office or the teacher

test "a new name in the settings takes the post, and the last holder's account ends" {
  with_server(() => {
    before = signed_in("office")
    kill()
    start(["OFFICE_NAME=relief", "OFFICE_PASSWORD=relief's password"])
    expect before.get("/days").status() == 401
    expect try_password("office", "office's password").status() == 401
    expect put_day(signed_in("relief"), "2027-03-01").status() == 200
  })
}

test "a start that's refused leaves both accounts, and its names can be used once it's mended" {
  with_server(() => {
    start(settings_for("office", "tutor"))
    (office, teacher) = (signed_in("office"), signed_in("tutor"))
    _ = new_head(office, "gus")

    since = checkpoint()
    start(
      settings_for("relief", "coach") + [
        each(
          "TEACHER_PASSWORD=x",
          "TEACHER_NAME=gus",
          "TEACHER_NAME=teacher",
          "TEACHER_NAME=relief",
          "OFFICE_PASSWORD=x",
          "HOST=0.0.0.0",  // That needs HOSTS too.
        ),
      ]
    )
    expect not program_is_running() and since.exit_codes().last() == some(2)

    start(settings_for("office", "tutor") + ["HOST=127.0.0.1"])
    expect program_is_running()
    expect office.get("/heads").status() == 200 and teacher.get("/minors").status() == 200
    for name in ["relief", "coach"] {
      expect try_password(name, "{name}'s password").status() == 401
    }

    start(settings_for("relief", "coach"))
    expect office.get("/days").status() == 401 and teacher.get("/days").status() == 401
    expect signed_in("relief").get("/heads").status() == 200
    expect signed_in("coach").get("/minors").status() == 200
  })
}

test "a start on a port that's in use leaves both accounts" {
  with_server(() => {
    (office, teacher) = (signed_in("office"), signed_in("teacher"))
    expect run_command(shlex.join(settings_for("relief", "coach"))).exit_code == 1
    expect office.get("/heads").status() == 200 and teacher.get("/minors").status() == 200
  })
}

test "when copies start at once, those that agree all run, and one that's refused replaces nobody" {
  with_server(() => {
    teacher = each("coach", "gus")
    _ = new_head(signed_in("office"), "gus")
    wanted = [settings_for("relief", "coach"), settings_for("relief", teacher)]
    copies = simulate(only: [], () => {
      started = List.filled_by(2, i => start_command(shlex.join(wanted[i] + ["PORT={9001 + i}"])))
      wait(10s)
      started
    })

    expect copies[0].exit_code() is none
    expect copies[1].exit_code() == if teacher == "gus" { some(2) } else { none }
    expect signed_in("relief").get("/heads").status() == 200
    expect signed_in("coach").get("/minors").status() == 200
  })
}

test "a name that held a post under an earlier build can't hold one again" {
  // That build's hash of "Émile", and of "ÉMILE".
  rows: [Sql] = [
    "insert into st_added_admin values ('afb4b674db82eb614f344e86306dbb80fb08d5fa1df423da1bac63ed42200bb6')",
  ]
  with_upgraded_server(:before_used_names, rows, () => {
    since = checkpoint()
    start(settings_for("office", each("Émile", "ÉMILE")))
    expect not program_is_running() and since.exit_codes().last() == some(2)
    start(settings_for("office", "Emile"))
    expect signed_in("Emile").get("/minors").status() == 200
  })
}

test "a former holder's name counts as new if a letter outside ASCII is in another case" {
  with_server(() => {
    for name in ["ÉMILE", "tutor"] {
      start(settings_for("office", name))
      expect program_is_running()
    }

    since = checkpoint()
    start(settings_for("office", "Émile"))
    expect not program_is_running() and since.exit_codes().last() == some(2)
    start(settings_for("office", "émile"))
    expect signed_in("émile").get("/minors").status() == 200
  })
}

test "a new teacher gets the roll, and the last one loses it" {
  with_server(() => {
    before = signed_in("teacher")
    _ = post_minor(before, "Zoe")
    kill()
    start(["TEACHER_NAME=tutor", "TEACHER_PASSWORD=tutor's password"])
    expect before.get("/minors").status() == 401
    expect signed_in("tutor").get("/minors").text_at("items.0.name") == "Zoe"
  })
}

test "an account that the office made can't become the teacher's by having the name" {
  with_server(() => {
    tutor = new_head(signed_in("office"), "tutor")
    kill()
    since = checkpoint()
    start(["TEACHER_NAME=tutor", "TEACHER_PASSWORD=tutor's password"])
    expect since.exit_codes() == [2]

    start(["TEACHER_NAME=teacher"])
    expect tutor.get("/minors").status() == 403
  })
}

test "a substitute doesn't keep the roll when the settings name the first teacher again" {
  with_server(() => {
    _ = post_minor(signed_in("teacher"), "Zoe")
    start(["TEACHER_NAME=tutor", "TEACHER_PASSWORD=tutor's password"])
    tutor = signed_in("tutor")
    kill()
    since = checkpoint()
    start(["TEACHER_NAME=teacher", "TEACHER_PASSWORD=teacher's password"])
    expect since.exit_codes() == [2]

    start(["TEACHER_NAME=returned", "TEACHER_PASSWORD=returned's password"])
    expect tutor.get("/minors").status() == 401
    expect signed_in("returned").get("/minors").contains("Zoe")
  })
}

// ## Neither outranks the other

test "the office can't remove the teacher, and the teacher is neither the office nor a head" {
  with_server(() => {
    (office, teacher) = (signed_in("office"), signed_in("teacher"))
    id = test_db.rows("select member_id from post where title = 'teacher'")[0][0]
      else panic("no id")
    expect office.delete("/heads/{id}").status() == 404
    expect put_day(teacher, "2027-03-01").status() == 403
    expect post_call(teacher, "Ada", "2027-03-01", 0).status() == 403
    expect teacher.get("/minors").status() == 200
  })
}

// Listing the teacher as a head takes the request past the route's own check, so that only the
// office's permission stands in its way, as it would for a route that resets a password.
test "the office's permission doesn't cover the teacher's account, whoever holds either post" {
  with_server(() => {
    (office_name, teacher_name) = (each("office", "relief"), each("teacher", "tutor"))
    start(settings_for(office_name, teacher_name))
    (office, teacher) = (signed_in(office_name), signed_in(teacher_name))
    _ = post_department(office, "Grip")
    run_sql("""
      insert into head (member_id, department_id, name)
      select member_id, department.id, title from post, department where title = 'teacher'
      """)

    refused = office.delete("/heads/{office.get("/heads").text_at("items.0.id")}")
    expect refused.status() == 403 and refused.text_at("code") == "outranked"
    expect teacher.get("/minors").status() == 200
  })
}

// ## Generated restarts
// These restart the server with generated settings for the office and the teacher. Whenever it
// serves, each post has to belong to whoever its setting names, and to nobody else. A start that's
// refused has to replace neither.

table ModelPost | variable: Str | path: Str {
  office        | "OFFICE"      | "/heads"
  teacher       | "TEACHER"     | "/minors"
}

// `account` is the same for two spellings of one name.
table Name | text: Str         | account: Str {
  office   | "office"          | "office"
  teacher  | "teacher"         | "teacher"
  capital  | "Teacher"         | "teacher"
  head     | "gus"             | "gus"
  tutor    | "tutor"           | "tutor"
  words    | "José Ruiz"       | "José Ruiz"
  address  | "kim@example.com" | "kim@example.com"
  unset    | ""                | ""
}

type Password = good | short | unset

// The server refuses to listen to other machines unless HOSTS is set.
table Host | text: Str {
  local    | "127.0.0.1"
  open     | "0.0.0.0"
}

data Setting { name: Name, password: Password }

// With none, a post's settings name whoever holds it.
data Restart { office: Setting?, teacher: Setting?, host: Host = :local }
type Restarts = List<Restart> where it.size <= 5

fn Restart.setting(self, post: ModelPost) -> Setting? {
  if post == :office { @office } else { @teacher }
}

fn Restart.settings(self, holders: Map<ModelPost, Text>) -> List<Text> {
  var all: List<Text> = ["HOST={@host.text}"]
  for post in ModelPost.all {
    setting = @setting(post) else {
      all.push("{post.variable}_NAME={holders[post]}")
      continue
    }

    password: Text = match setting.password {
      :good => "{setting.name.text}'s password"
      :short => "short"
      :unset => ""
    }

    all.push("{post.variable}_NAME={setting.name.text}")
    all.push("{post.variable}_PASSWORD={password}")
  }

  all
}

fn check_each(restarts: [Restart]) {
  with_server(() => {
    // Everyone who has ever had an account stays signed in, if they can.
    var sessions = Map<Text, TestClient>(), holders = Map<ModelPost, Text>()
    for post in ModelPost.all {
      sessions[post.name] = signed_in(post.name)
      holders[post] = post.name
    }

    sessions["gus"] = new_head(sessions["office"], "gus")
    for restart in restarts {
      var new = Map<ModelPost, Name>(), faults = List<Text>()
      for post in ModelPost.all {
        Setting { name, password } = restart.setting(post) else continue
        if name == :unset or name.account == holders[post] { continue }
        is_used = sessions.has(name.account) or new.any((_, other) => other.account == name.account)
        if is_used or password != :good { faults.push("{post.variable}_NAME") }
        new[post] = name
      }

      if restart.host == :open { faults.push("HOSTS") }

      since = checkpoint()
      start(restart.settings(holders))
      expect program_is_running() == faults.is_empty()
      if faults.is_empty() {
        for post, name in new {
          sessions[name.account] = signed_in(name.text)
          holders[post] = name.account
        }
      } else {
        expect faults.any(fault => since.was_logged(fault)) and since.exit_codes().last() == some(2)
        start(Restart { office: none, teacher: none }.settings(holders))
        expect program_is_running()
      }

      for asked in ModelPost.all {
        for account, session in sessions {
          expect (session.get(asked.path).status() == 200) == (account == holders[asked])
        }
      }
    }
  })
}

test "a server only runs with the office and the teacher that its settings name" (
  restarts: Restarts,
) {
  set_time_limit(5m)
  check_each(restarts)
}

// Generated settings are seldom good for one post while they're bad for the other.
test "a good new name for one post goes by the other's settings, and is still free after a refusal" {
  set_time_limit(5m)
  (good, spare) =
    (Setting { name: :tutor, password: :good }, Setting { name: :address, password: :good })
  other = Setting { name: each(Name.all), password: each(Password.good, :short) }
  first = each(Restart { office: good, teacher: other }, Restart { office: other, teacher: good })
  check_each([first, Restart { office: good, teacher: spare }, first])
}
