// Races each of the office's changes to a day with each change to that day's calls. Either order
// allows the office's, so nothing may refuse it.
import server/scenarios
import ./crew { post_member }
import ./crew_calls { call_member, copy_day, post_call }
import ./days { post_move, put_day }
import ./departments { new_head }
import ./main { at_once, with_server }
import ./minor_calls { put_minor_call }
import ./minors { post_minor }
import ./sign_in { signed_in }

with scenarios

table DayChange | status: Int {
  move          | 200
  remove        | 204
  set_times     | 200
}

// `needs` is what has to be there still, or else the reply is 404.
type Need = nothing | day | date

table CallChange | status: Int | needs: Need {
  add_call       | 201         | :date
  copy_calls     | 200         | :date
  change_call    | 200         | :day
  remove_call    | 204         | :day
  rename_member  | 200         | :nothing
  remove_member  | 204         | :nothing
  call_minor     | 200         | :date
  cancel_minor   | 204         | :date
  remove_minor   | 204         | :nothing
}

table takes_away(change: DayChange, need: Need) -> Bool {
  :remove | :day or :date => true
  :move   | :date         => true
  _       | _             => false
}

const date = "2027-03-02"

test "no change to a call makes the office's change to its day fail, or fails itself" {
  set_time_limit(5m)
  with_server(() => {
    (office, teacher) = (signed_in("office"), signed_in("teacher"))
    for day in ["2027-03-01", date] { _ = put_day(office, day) }
    gus = new_head(office, "gus")
    (ada, zoe) = (post_member(gus, "Ada").text_at("id"), post_minor(teacher, "Zoe").text_at("id"))
    call = call_member(gus, ada, date).text_at("id")
    _ = post_call(gus, "Bo", date, 0)
    _ = call_member(gus, post_member(gus, "Cy").text_at("id"), "2027-03-01")
    _ = put_minor_call(teacher, zoe, date, 60)

    // A key makes the office's transaction longer, which gives the other more chances to cut in.
    keyed = office.with_header("idempotency-key", "k")
    (day_change, call_change) = (each(DayChange.all), each(CallChange.all))
    replies = at_once(
      () => {
        match day_change {
          :move => post_move(keyed, date, "2027-03-08")
          :remove => keyed.delete("/days/{date}")
          :set_times => put_day(keyed, date, "07:30")
        }
      },
      () => {
        match call_change {
          :add_call => post_call(gus, "Dee", date, 0)
          :copy_calls => copy_day(gus, "2027-03-01", date)
          :change_call => gus.patch("/calls/{call}", `{"offset_minutes":30}`)
          :remove_call => gus.delete("/calls/{call}")
          :rename_member => gus.patch("/crew/{ada}", `{"name":"Ava"}`)
          :remove_member => gus.delete("/crew/{ada}")
          :call_minor => put_minor_call(teacher, zoe, date, 90)
          :cancel_minor => teacher.delete("/days/{date}/minors/{zoe}")
          :remove_minor => teacher.delete("/minors/{zoe}")
        }
      },
    )

    expect replies[0].status() == day_change.status
    expect replies[1].status() == call_change.status
      or (replies[1].status() == 404 and takes_away(day_change, call_change.needs))
  })
}
