// Races each of the office's changes to a day with each change to that day's calls. Either order
// allows the office's, so nothing may refuse it.
import server/scenarios
import ./copies { copy_day }
import ./crew_calls { call_member, post_call }
import ./days { post_move, put_day }
import ./main { at_once, with_server }
import ./minor_calls { put_minor_call }
import ./shoot { Shoot, first, new_shoot, second }

with scenarios

table DayChange | status: Int {
  move          | 200
  remove        | 204
  set_times     | 200
}

// `needs` is what has to be there still, or else the reply is 404.
type Need = nothing | day | date

table CallChange | status: Int | needs: Need {
  add_call       | 201         | :date
  copy_calls     | 200         | :date
  change_call    | 200         | :day
  remove_call    | 204         | :day
  rename_member  | 200         | :nothing
  remove_member  | 204         | :nothing
  call_minor     | 200         | :date
  cancel_minor   | 204         | :date
  remove_minor   | 204         | :nothing
}

table takes_away(change: DayChange, need: Need) -> Bool {
  :remove | :day or :date => true
  :move   | :date         => true
  _       | _             => false
}

test "no change to a call makes the office's change to its day fail, or fails itself" {
  set_time_limit(5m)
  with_server(() => {
    Shoot { office, teacher, gus, ada, bo, zoe, .. } = new_shoot()
    call = call_member(gus, ada, second).text_at("id")
    _ = post_call(gus, "Cy", second, 0)
    _ = call_member(gus, bo, first)
    _ = put_minor_call(teacher, zoe, second, 60)

    // A key makes the office's transaction longer, which gives the other more chances to cut in.
    keyed = office.with_header("idempotency-key", "k")
    (day_change, call_change) = (each(DayChange.all), each(CallChange.all))
    replies = at_once(
      () => {
        match day_change {
          :move => post_move(keyed, second, "2027-03-08")
          :remove => keyed.delete("/days/{second}")
          :set_times => put_day(keyed, second, "07:30")
        }
      },
      () => {
        match call_change {
          :add_call => post_call(gus, "Dee", second, 0)
          :copy_calls => copy_day(gus, first, second)
          :change_call => gus.patch("/calls/{call}", `{"offset_minutes":30}`)
          :remove_call => gus.delete("/calls/{call}")
          :rename_member => gus.patch("/crew/{ada}", `{"name":"Ava"}`)
          :remove_member => gus.delete("/crew/{ada}")
          :call_minor => put_minor_call(teacher, zoe, second, 90)
          :cancel_minor => teacher.delete("/days/{second}/minors/{zoe}")
          :remove_minor => teacher.delete("/minors/{zoe}")
        }
      },
    )

    expect replies[0].status() == day_change.status
    expect replies[1].status() == call_change.status
      or (replies[1].status() == 404 and takes_away(day_change, call_change.needs))
  })
}
