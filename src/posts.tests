// Restarts the server with generated settings for the office and the teacher. Whenever it serves,
// each post has to belong to whoever its setting names, and to nobody else. A start that's refused
// has to replace neither.
import server/scenarios { TestClient, checkpoint, program_is_running, start }
import ./departments { new_head }
import ./main { with_server }
import ./sign_in { signed_in }

with scenarios

table Post | variable: Str | path: Str {
  office   | "OFFICE"      | "/heads"
  teacher  | "TEACHER"     | "/minors"
}

// `account` is the same for two spellings of one name.
table Name | text: Str         | account: Str {
  office   | "office"          | "office"
  teacher  | "teacher"         | "teacher"
  capital  | "Teacher"         | "teacher"
  head     | "gus"             | "gus"
  tutor    | "tutor"           | "tutor"
  words    | "José Ruiz"       | "José Ruiz"
  address  | "kim@example.com" | "kim@example.com"
  unset    | ""                | ""
}

type Password = good | short | unset

// The server refuses to listen to other machines unless HOSTS is set.
table Host | text: Str {
  local    | "127.0.0.1"
  open     | "0.0.0.0"
}

data Setting { name: Name, password: Password }

// With none, a post's settings name whoever holds it.
data Restart { office: Setting?, teacher: Setting?, host: Host = :local }
type Restarts = List<Restart> where it.size <= 5

fn Restart.setting(self, post: Post) -> Setting? {
  if post == :office { @office } else { @teacher }
}

fn Restart.settings(self, holders: Map<Post, Text>) -> List<Text> {
  var all: List<Text> = ["HOST={@host.text}"]
  for post in Post.all {
    setting = @setting(post) else {
      all.push("{post.variable}_NAME={holders[post]}")
      continue
    }

    password: Text = match setting.password {
      :good => "{setting.name.text}'s password"
      :short => "short"
      :unset => ""
    }

    all.push("{post.variable}_NAME={setting.name.text}")
    all.push("{post.variable}_PASSWORD={password}")
  }

  all
}

fn check_each(restarts: [Restart]) {
  with_server(() => {
    // Everyone who has ever had an account stays signed in, if they can.
    var sessions = Map<Text, TestClient>(), holders = Map<Post, Text>()
    for post in Post.all {
      sessions[post.name] = signed_in(post.name)
      holders[post] = post.name
    }

    sessions["gus"] = new_head(sessions["office"], "gus")
    for restart in restarts {
      var new = Map<Post, Name>(), faults = List<Text>()
      for post in Post.all {
        Setting { name, password } = restart.setting(post) else continue
        if name == :unset or name.account == holders[post] { continue }
        is_used = sessions.has(name.account) or new.any((_, other) => other.account == name.account)
        if is_used or password != :good { faults.push("{post.variable}_NAME") }
        new[post] = name
      }

      if restart.host == :open { faults.push("HOSTS") }

      since = checkpoint()
      start(restart.settings(holders))
      expect program_is_running() == faults.is_empty()
      if faults.is_empty() {
        for post, name in new {
          sessions[name.account] = signed_in(name.text)
          holders[post] = name.account
        }
      } else {
        expect faults.any(fault => since.was_logged(fault)) and since.exit_codes().last() == some(2)
        start(Restart { office: none, teacher: none }.settings(holders))
        expect program_is_running()
      }

      for asked in Post.all {
        for account, session in sessions {
          expect (session.get(asked.path).status() == 200) == (account == holders[asked])
        }
      }
    }
  })
}

test "a server only runs with the office and the teacher that its settings name" (
  restarts: Restarts,
) {
  set_time_limit(5m)
  check_each(restarts)
}

// Generated settings are seldom good for one post while they're bad for the other.
test "a good new name for one post goes by the other's settings, and is still free after a refusal" {
  set_time_limit(5m)
  (good, spare) =
    (Setting { name: :tutor, password: :good }, Setting { name: :address, password: :good })
  other = Setting { name: each(Name.all), password: each(Password.good, :short) }
  first = each(Restart { office: good, teacher: other }, Restart { office: other, teacher: good })
  check_each([first, Restart { office: good, teacher: spare }, first])
}
