// Who is calling, and which rows they may reach. A statement takes each table from one of these
// functions, so a handler can't forget a rule.

import sql { Row }
import server/db { Tx }
import server/members { NewMember }
import server/tables

// ## Posts
// One account holds each post, and only the server's settings can appoint it.

pub type Post = office | teacher
pub Post is Row

// The library's role for whoever holds a post. Staff can only edit accounts of a lower role, so
// with the same one, the office can never take over the teacher's.
pub const post_role: Int = 1

type Posts {}
Posts is tables.Shared { name = "post" }

// Whoever held the post before loses it.
pub fn appoint(edit tx: Tx, member: NewMember, post: Post) {
  tx.execute("delete from {Posts.rows()} where title = {post}")
  tx.execute("insert into {Posts.rows()} (title, member_id) values ({post}, {member.id})")
}
