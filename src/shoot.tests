// The shoot that most scenes start from. A test that needs something to be missing, such as any
// minor at all, sends its own requests instead.
import server/scenarios { TestClient }
import ./crew { post_member }
import ./days { put_day, set_clock }
import ./departments { new_head }
import ./minors { post_minor }
import ./sign_in { signed_in }

pub const first = "2027-03-01"
pub const second = "2027-03-02"
pub const third = "2027-03-03"

// Gus and Cam are the heads of two departments. `ada` and `bo` are the ids of Gus's members, a
// Rigger whose turnaround is 600 and a Dolly Grip whose turnaround is 720. `zoe` is the id of a
// minor, whose rest is 720.
pub data Shoot {
  office: TestClient,
  teacher: TestClient,
  gus: TestClient,
  cam: TestClient,
  ada: Text,
  bo: Text,
  zoe: Text,
}

// Each day runs from 07:00 to 19:00 in UTC, and nobody is called yet. Unless `now` is given, it's
// just after 09:00 on `first`, so that day has begun.
pub fn new_shoot(dates: [Str] = [first, second], now: Str? = none) -> Shoot {
  if now is some(moment) { set_clock(moment) }
  (office, teacher) = (signed_in("office"), signed_in("teacher"))
  for date in dates { expect put_day(office, date).status() == 200 }

  (gus, cam) = (new_head(office, "gus"), new_head(office, "cam"))
  ada = post_member(gus, "Ada", "Rigger", 600).text_at("id")
  bo = post_member(gus, "Bo", "Dolly Grip", 720).text_at("id")
  zoe = post_minor(teacher, "Zoe", 720).text_at("id")
  Shoot { office, teacher, gus, cam, ada, bo, zoe }
}
