// Signing in, and the accounts that the server's settings create.
import json { Json }
import settings
import server/account { Password }
import server/db
import server/http { Anyone, NoLimit, Request, Response, SignedIn }
import server/members
import server/members_sql
import server/verbs { Verbs }
import ./access { Post }
import ./database { accounts }

pub fn add_routes(edit router: http.Router<Text>) {
  router.write("POST /logout", log_out)

  // These hash a password, so they get a longer time limit.
  router.with(members.slow, group => {
    group.write("POST /login", log_in)
    group.write("POST /password", change_password)
  })
}

// If a route could make a teacher, the office could make itself one and see the minors.
pub fn appoint_from_settings() {
  appoint_named(:office, "OFFICE_NAME", "OFFICE_PASSWORD")
  appoint_named(:teacher, "TEACHER_NAME", "TEACHER_PASSWORD")
}

// Each name is used once, so a restart changes nothing, and a new name takes the post over. Fails
// if the name is set and someone else still holds the post, or nobody does.
fn appoint_named(post: Post, name_variable: Literal, password_variable: Literal) {
  members.add_admin_from_env_with(
    name_variable,
    password_variable,
    accounts,
    access.post_role,
    (tx, member) => access.appoint(edit tx, member, post),
  )

  // The library carries on if it can't add them.
  name = settings.text(name_variable) else return
  holder = db.snapshot(tx => access.holder(edit tx, post))
  if members_sql.by_name(name) is some(named) and holder == some(copy named.id) { return }
  fail settings.invalid(
    name_variable,
    "nobody was appointed. Give the holder's name, or an unused one with a valid password",
  )
}

// server/members slows down guessers itself.
fn log_in(_: Anyone<NoLimit>, request: Request) -> Response {
  members.log_in_by_name(request, accounts)
}

fn log_out(caller: SignedIn<Text>, request: Request) -> Response {
  members.log_out(request, caller, accounts)
}

data PasswordChange is Json { password: Password, new_password: Password }

// All of the caller's sessions end, and the reply has the token of a new one.
fn change_password(caller: SignedIn<Text>, request: Request, change: PasswordChange) -> Response {
  members.new_password(
    request,
    caller,
    change.password,
    change.new_password,
    accounts,
    (_, member) => { member.to_response() },
  )
}
