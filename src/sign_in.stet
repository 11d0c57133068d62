// Signing in, and the accounts that the server's settings create.
import server/http { Anyone, NoLimit, Request, Response }
import server/members
import server/verbs { Verbs }
import ./access
import ./database { accounts }

pub fn add_routes(edit router: http.Router<Text>) {
  router.with(members.slow, group => group.write("POST /login", log_in))
}

// Each name is used once, so a restart changes nothing, and a new name takes the post over.
pub fn appoint_from_settings() {
  members.add_admin_from_env_with(
    "OFFICE_NAME",
    "OFFICE_PASSWORD",
    accounts,
    access.post_role,
    (tx, member) => access.appoint(edit tx, member, :office),
  )
}

// server/members slows down guessers itself.
fn log_in(_: Anyone<NoLimit>, request: Request) -> Response {
  members.log_in_by_name(request, accounts)
}
