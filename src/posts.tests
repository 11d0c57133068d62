// Restarts the server with generated settings for the office and the teacher. Whenever it serves,
// each post has to belong to whoever its setting names, and to nobody else.
import server/scenarios { TestClient, checkpoint, program_is_running, start }
import ./departments { new_head }
import ./main { with_server }
import ./sign_in { signed_in }

with scenarios

table Post | variable: Str | path: Str {
  office   | "OFFICE"      | "/heads"
  teacher  | "TEACHER"     | "/minors"
}

// `account` is the same for two spellings of one name.
table Name | text: Str         | account: Str {
  office   | "office"          | "office"
  teacher  | "teacher"         | "teacher"
  capital  | "Teacher"         | "teacher"
  head     | "gus"             | "gus"
  tutor    | "tutor"           | "tutor"
  words    | "José Ruiz"       | "José Ruiz"
  address  | "kim@example.com" | "kim@example.com"
  unset    | ""                | ""
}

type Password = good | short | unset

data Restart { post: Post, name: Name, password: Password }
type Restarts = List<Restart> where it.size <= 5

fn Restart.settings(self) -> List<Text> {
  password: Text = match @password {
    :good => "{@name.text}'s password"
    :short => "short"
    :unset => ""
  }

  ["{@post.variable}_NAME={@name.text}", "{@post.variable}_PASSWORD={password}"]
}

test "a server only runs with the office and the teacher that its settings name" (
  restarts: Restarts,
) {
  set_time_limit(5m)
  with_server(() => {
    // Everyone who has ever had an account stays signed in, if they can.
    var sessions = Map<Text, TestClient>(), holders = Map<Post, Text>()
    for post in Post.all {
      sessions[post.name] = signed_in(post.name)
      holders[post] = post.name
    }

    sessions["gus"] = new_head(sessions["office"], "gus")
    for restart in restarts {
      (post, name) = (restart.post, restart.name)
      is_kept = name == :unset or name.account == holders[post]
      is_replaced = not is_kept and not sessions.has(name.account) and restart.password == :good

      since = checkpoint()
      start(restart.settings())
      expect program_is_running() == (is_kept or is_replaced)
      if is_replaced {
        sessions[name.account] = signed_in(name.text)
        holders[post] = name.account
      } else if not is_kept {
        expect since.was_logged("{post.variable}_NAME") and since.exit_codes().last() == some(2)
        start(["{post.variable}_NAME={holders[post]}"])
      }

      for asked in Post.all {
        for account, session in sessions {
          expect (session.get(asked.path).status() == 200) == (account == holders[asked])
        }
      }
    }
  })
}
