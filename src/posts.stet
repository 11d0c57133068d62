// Appoints the office and the teacher from the server's settings, as it starts. No route does that,
// since the office could then make itself the teacher and see the minors. `access.appoint` writes
// the rows, because only that file may reach the tables.
import error
import settings
import server/account
import server/db
import server/members { PasswordHash }
import server/members_sql
import ./access { Post }
import ./database { accounts }

table name_variable(post: Post) -> Literal {
  :office  => "OFFICE_NAME"
  :teacher => "TEACHER_NAME"
}

table password_variable(post: Post) -> Literal {
  :office  => "OFFICE_PASSWORD"
  :teacher => "TEACHER_PASSWORD"
}

// Someone whom the settings name for a post that they don't hold.
data Successor { post: Post, name: Text, password: PasswordHash }

// Each name is used once, so a restart changes nothing, and a new name takes the post over. Fails
// if either post's name can't have it, and then neither post changes.
pub fn appoint_from_settings() {
  // The harm: a start is refused once it has replaced someone.
  claim if appoint_together returned _ { succeeds }

  var waiting = Post.all.filter_map(post => successor(post))
  while not waiting.is_empty() { waiting = try_to_appoint(waiting) }
}

// Returns those who need another try, which is nobody if this one succeeds.
//
// A name is also refused if another copy of the server, with the same settings, has just appointed
// it. So a refusal is only final if none of the successors has got their post in the meantime.
fn try_to_appoint(successors: [Successor]) -> List<Successor> {
  appoint_together(successors) catch settings.Invalid(refusal) {
    waiting = successors.filter(new => not holds(new.name, new.post))
    if waiting.size == successors.size { fail refusal }
    return waiting
  }

  []
}

// Appoints all of them or none. The library's add_admin_from_env would commit each one by itself.
fn appoint_together(successors: [Successor]) {
  claim db.transaction.calls.size <= 1

  db.transaction(tx => {
    for new in successors {
      access.appoint(edit tx, new.post, new.name, new.password) catch e {
        if e is error.Error { status: 400 | 409, .. } { fail nobody_appointed(new.post, e) }
        fail e
      }
    }
  })
}

// Returns none if the post's name isn't set, or is its holder's.
fn successor(post: Post) -> Successor? {
  name = try settings.text(name_variable(post))
  if holds(name, post) { return none }
  password = hash_password(post) catch e { fail nobody_appointed(post, e) }
  Successor { post, name: copy Str(name), password }
}

fn holds(name: Str, post: Post) -> Bool {
  named = members_sql.by_name(name) else return false
  db.snapshot(tx => access.holder(edit tx, post)) == some(named.id)
}

// Fails if the post's password isn't set, or isn't good enough.
fn hash_password(post: Post) -> PasswordHash {
  variable = password_variable(post)

  // This call is only a check. It refuses what a setting can get wrong, such as a line break or a
  // hash in place of the password, and the library has no way to ask that without hashing. Its
  // hash is a plain Text, which an account can't take, so the password is hashed again below.
  _ = account.hash_env_password(variable, account.PasswordRules {})

  secret = settings.secret(variable) else panic("the check has just read it")
  members.hash_password(secret.expose(), accounts)
}

fn nobody_appointed(post: Post, why: error.Error) -> settings.Invalid {
  settings.invalid(
    name_variable(post),
    "nobody was appointed ({why}). Give the holder's name, or an unused one with a valid password",
  )
}
