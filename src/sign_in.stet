// Signing in, and the accounts that the server's settings create.
import error
import json { Json }
import settings
import server/account { Password }
import server/db
import server/http { Anyone, NoLimit, Request, Response, SignedIn }
import server/members { PasswordHash }
import server/members_sql
import server/verbs { Verbs }
import ./access { Post }
import ./database { accounts }

pub fn add_routes(edit router: http.Router<Text>) {
  router.write("POST /logout", log_out)

  // These hash a password, so they get a longer time limit.
  router.with(members.slow, group => {
    group.write("POST /login", log_in)
    group.write("POST /password", change_password)
  })
}

table name_variable(post: Post) -> Literal {
  :office  => "OFFICE_NAME"
  :teacher => "TEACHER_NAME"
}

table password_variable(post: Post) -> Literal {
  :office  => "OFFICE_PASSWORD"
  :teacher => "TEACHER_PASSWORD"
}

// Someone whom the settings name for a post that they don't hold.
data Successor { post: Post, name: Text, password: PasswordHash }

// Each name is used once, so a restart changes nothing, and a new name takes the post over. Fails
// if either post's name can't have it, and then neither post changes.
//
// If a route could make a teacher, the office could make itself one and see the minors.
pub fn appoint_from_settings() {
  // The harm: a start is refused once it has replaced someone.
  claim if appoint_together returned _ { succeeds }

  var successors = Post.all.filter_map(post => successor(post))
  while not successors.is_empty() {
    appoint_together(successors) catch settings.Invalid(refusal) {
      // Another copy of the server may have just appointed one of them.
      others = successors.filter(new => not holds(new.name, new.post))
      if others.size == successors.size { fail refusal }
      successors = others
      continue
    }

    return
  }
}

// The library's add_admin_from_env would commit each one by itself.
fn appoint_together(successors: [Successor]) {
  claim db.transaction.calls.size <= 1

  db.transaction(tx => {
    for new in successors {
      access.appoint(edit tx, new.post, new.name, new.password) catch e {
        if e is error.Error { status: 400 | 409, .. } { fail nobody_appointed(new.post, e) }
        fail e
      }
    }
  })
}

fn successor(post: Post) -> Successor? {
  name = try settings.text(name_variable(post))
  if holds(name, post) { return none }
  password = hash_password(post) catch e { fail nobody_appointed(post, e) }
  Successor { post, name: copy Str(name), password }
}

fn holds(name: Str, post: Post) -> Bool {
  named = members_sql.by_name(name) else return false
  db.snapshot(tx => access.holder(edit tx, post)) == some(named.id)
}

fn hash_password(post: Post) -> PasswordHash {
  // Only this knows the rules for a setting, such as that it has no line break, and only the other
  // gives a hash that an account can take.
  _ = account.hash_env_password(password_variable(post), account.PasswordRules {})
  secret = settings.secret(password_variable(post)) else panic("it has just been hashed")
  members.hash_password(secret.expose(), accounts)
}

fn nobody_appointed(post: Post, why: error.Error) -> settings.Invalid {
  settings.invalid(
    name_variable(post),
    "nobody was appointed ({why}). Give the holder's name, or an unused one with a valid password",
  )
}

// server/members slows down guessers itself.
fn log_in(_: Anyone<NoLimit>, request: Request) -> Response {
  members.log_in_by_name(request, accounts)
}

fn log_out(caller: SignedIn<Text>, request: Request) -> Response {
  members.log_out(request, caller, accounts)
}

data PasswordChange is Json { password: Password, new_password: Password }

// All of the caller's sessions end, and the reply has the token of a new one.
fn change_password(caller: SignedIn<Text>, request: Request, change: PasswordChange) -> Response {
  members.new_password(
    request,
    caller,
    change.password,
    change.new_password,
    accounts,
    (_, member) => { member.to_response() },
  )
}
