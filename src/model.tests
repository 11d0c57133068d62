// Takes generated steps on the server and on a plain model of a shoot, and compares every list
// after each. This checks the SQL, which the proofs can't see. The model is written from SPEC.md,
// README.md and NOTES.md, and mustn't call the server's code.
import json
import server/scenarios { TestClient, move_clock }
import ./copies { copy_day }
import ./crew { post_member }
import ./crew_calls { call_member, post_call }
import ./days { post_move, put_day, set_clock }
import ./departments { new_head, second_head }
import ./main { with_server }
import ./minor_calls { put_minor_call }
import ./minors { post_minor }
import ./sign_in { signed_in }

with scenarios

// There are few of each thing, so that steps often meet.
table Date | text: Str    | midnight: Int {
  friday   | "2027-02-26" | 0
  sunday   | "2027-02-28" | 2 * 1440
  monday   | "2027-03-01" | 3 * 1440
  tuesday  | "2027-03-02" | 4 * 1440
}

table Hours | general_call: Int | wrap: Int {
  usual     | 7 * 60            | 19 * 60
  early     | 6 * 60 + 59       | 19 * 60 + 1
  late      | 7 * 60 + 1        | 25 * 60 + 30
  night     | 22 * 60           | 33 * 60
  endless   | 0                 | 99 * 60 + 59
}

table Zone | ahead: Int {
  utc      | 0
  summer   | 60
  west     | -480
}

table Offset | minutes: Int {
  on_time    | 0
  later      | 390
  at_wrap    | 720
  past_wrap  | 721
  evening    | 900
  first      | -420
  last       | 5579
}

table Rest | minutes: Int {
  night    | 12 * 60
  minute   | 1
  weekend  | 48 * 60
  week     | 7 * 1440
}

table Head | department: Str {
  gus      | "Grip"
  gil      | "Grip"
  cam      | "Camera"
}

// A moment, counted from a day's general call or from its wrap.
table When    | is_from_wrap: Bool | minutes: Int {
  before_call | false              | -1
  at_call     | false              | 0
  at_wrap     | true               | 0
  overnight   | true               | 12 * 60 - 1
  within_week | true               | 7 * 1440 - 1
  after_week  | true               | 7 * 1440
}

// `head` is the one who adds them.
table Member | head: Head {
  rigger     | :gus
  driver     | :gil
  loader     | :cam
}

type Crew = ada | bo
type Minor = kit | zoe

// Picks one of all departments' calls.
type Pick = Int where 0 <= it < 24

type Step =
  | set_day(Date, Hours, Zone)
  | remove_day(Date, When)
  | move_day(Date, Date, When)
  | swap_days(Date, Date)
  | add_call(Head, Date, Crew, Offset)
  | move_call(Head, Pick, Offset)
  | remove_call(Head, Pick)
  | call_member(Head, Date, Member, Offset)
  | copy_day(Head, Date, Date)
  | change_member(Head, Member, Crew, Rest)
  | replace_member(Member)
  | call_minor(Minor, Date, Offset)
  | cancel_minor(Minor, Date)
  | set_rest(Minor, Rest)
  | replace_minor(Minor)

type Steps = List<Step> where it.size <= 12

data Day { hours: Hours, zone: Zone }
type Called = by_name(Crew) | member(Member)
data CrewCall { id: Text, department: Text, date: Date, who: Called, offset: Int }
data OnCrew { id: Text, name: Crew, turnaround: Int }
data OnRoll { id: Text, rest: Int }

type Shoot {
  office: TestClient,
  teacher: TestClient,
  heads: List<TestClient>,
  days: Map<Date, Day> = Map(),
  crew_calls: List<CrewCall> = [],
  members: Map<Member, OnCrew> = Map(),
  roll: Map<Minor, OnRoll> = Map(),
  minor_offsets: Map<(Date, Minor), Int> = Map(),
}

fn fits(minutes: Int) -> Bool { 0 <= minutes <= 99 * 60 + 59 }
fn hh_mm(minutes: Int) -> Text { "{(minutes / 60).zero_pad(2)}:{(minutes % 60).zero_pad(2)}" }

fn minutes_in(time: Str) -> Int {
  (time[..2].to_int() else panic("no hours")) * 60 + (time[3..].to_int() else panic("no minutes"))
}

// Sets the clock. Returns the day's general call, the new moment and the day's wrap, in minutes
// from Friday's midnight in UTC.
fn go_to(when: When, date: Date, day: Day) -> (Int, Int, Int) {
  midnight = date.midnight - day.zone.ahead
  (start, wrap) = (midnight + day.hours.general_call, midnight + day.hours.wrap)
  now = when.minutes + if when.is_from_wrap { wrap } else { start }
  set_clock("{Date.friday.text}T00:00:00Z")
  move_clock(1m * now)
  (start, now, wrap)
}

// Tries each minute in turn, starting at `planned`, until the minor has rested.
fn Shoot.first_rested(self, minor: Minor, date: Date, planned: Int) -> Int? {
  for minutes in max(planned, 0)..100 * 60 {
    now = date.midnight + minutes - @days[date].zone.ahead
    is_rested = @days.all((other, day) => {
      other.midnight >= date.midnight
        or now - (other.midnight + day.hours.wrap - day.zone.ahead) >= @roll[minor].rest
    })

    if is_rested { return minutes }
  }

  none
}

// Sends the step, checks its status, and makes the same change to the model.
fn Shoot.take_step(edit self, step: Step) {
  match step {
    :set_day(date, hours, zone) => {
      reply = put_day(@office, date.text, hh_mm(hours.general_call), hh_mm(hours.wrap), zone.ahead)
      all_fit = @crew_calls.all(call => call.date != date or fits(hours.general_call + call.offset))
      expect reply.status() == if all_fit { 200 } else { 409 }
      if all_fit { @days[date] = Day { hours, zone } }
    }
    :remove_day(date, when) => {
      path = "/days/{date.text}"
      day = @days.get(date) else {
        expect @office.delete(path).status() == 404
        return
      }

      (start, now, wrap) = go_to(when, date, day)
      reply = @office.delete(path)
      if start <= now < wrap + 7 * 1440 {
        expect reply.status() == 409 and reply.text_at("code") == "day_begun"
        return
      }

      expect reply.status() == 204

      // Whatever the rule for removing a day is, nobody may still be resting after it.
      expect now < start or @roll.all((_, minor) => wrap + minor.rest <= now)
      _ = @days.swap_remove(date)
      @crew_calls.retain(call => call.date != date)
      @minor_offsets.retain((key, _) => key.0 != date)
    }
    :move_day(from, to, when) => @move_day(from, to, when)
    :swap_days(one, other) => if one != other and @days.has(one) and @days.has(other) {
      // No day has begun, and the model has no day on the spare date.
      set_clock("2027-02-25T00:00:00Z")
      spare = "2027-03-20"
      for (from, to) in [(one.text, spare), (other.text, one.text), (spare, other.text)] {
        expect post_move(@office, from, to).status() == 200
      }

      @exchange(one, other)
    }
    :add_call(head, date, who, offset) => {
      reply = post_call(@heads[Int(head)], who.name, date.text, offset.minutes)
      expect reply.status() == (@refusal(date, offset) else 201)
      if reply.status() != 201 { return }
      id = reply.text_at("id")
      @crew_calls.push(CrewCall {
        id,
        department: head.department,
        date,
        who: :by_name(who),
        offset: offset.minutes,
      })
    }
    :move_call(head, pick, offset) => if not @crew_calls.is_empty() {
      at = pick % @crew_calls.size
      call = @crew_calls[at]
      body = json.object().put("offset_minutes", offset.minutes).finish()
      status = if call.department == head.department {
        @refusal(call.date, offset) else 200
      } else {
        404
      }

      expect @heads[Int(head)].patch("/calls/{call.id}", body).status() == status
      if status == 200 { @crew_calls[at].offset = offset.minutes }
    }
    :remove_call(head, pick) => if not @crew_calls.is_empty() {
      at = pick % @crew_calls.size
      status = if @crew_calls[at].department == head.department { 204 } else { 404 }
      expect @heads[Int(head)].delete("/calls/{@crew_calls[at].id}").status() == status
      if status == 204 { _ = @crew_calls.remove(at) }
    }
    :call_member(head, date, member, offset) => {
      reply = call_member(@heads[Int(head)], @members[member].id, date.text, offset.minutes)
      status = if member.head.department != head.department {
        404
      } else {
        @refusal(date, offset) else if @is_called(member, date) { 409 } else { 201 }
      }

      expect reply.status() == status
      if status != 201 { return }
      (id, department) = (reply.text_at("id"), head.department)
      call = CrewCall { id, department, date, who: :member(member), offset: offset.minutes }
      expect json.decode<Listed>(reply.body).short_by_minutes == @short_by(call)
      @crew_calls.push(call)
    }
    :copy_day(head, from, to) => @copy_day(head, from, to)
    :change_member(head, member, name, rest) => {
      body = json.object().put("name", name.name).put("turnaround_minutes", rest.minutes).finish()
      status = if member.head.department == head.department { 200 } else { 404 }
      id = @members[member].id
      expect @heads[Int(head)].patch("/crew/{id}", body).status() == status
      if status == 200 {
        @members[member] = OnCrew { id, name, turnaround: rest.minutes }
      }
    }
    :replace_member(member) => {
      head = @heads[Int(member.head)]
      if @members.get(member) is some(known) {
        expect head.delete("/crew/{known.id}").status() == 204
        for edit call in @crew_calls {
          if call.who == :member(member) { call.who = :by_name(known.name) }
        }
      }

      id = post_member(head, "ada", turnaround: 720).text_at("id")
      @members[member] = OnCrew { id, name: :ada, turnaround: 720 }
    }
    :call_minor(minor, date, offset) => {
      reply = put_minor_call(@teacher, @roll[minor].id, date.text, offset.minutes)
      if @refusal(date, offset) is some(status) {
        expect reply.status() == status
      } else if @conflict(minor, date, offset) is some(code) {
        expect reply.status() == 409 and reply.text_at("code") == code
      } else {
        expect reply.status() == 200
        @minor_offsets[(date, minor)] = offset.minutes
      }
    }
    :cancel_minor(minor, date) => {
      status = if @minor_offsets.swap_remove((date, minor)) is none { 404 } else { 204 }
      expect @teacher.delete("/days/{date.text}/minors/{@roll[minor].id}").status() == status
    }
    :set_rest(minor, rest) => {
      body = json.object().put("rest_minutes", rest.minutes).finish()
      expect @teacher.patch("/minors/{@roll[minor].id}", body).status() == 200
      @roll[minor].rest = rest.minutes
    }
    :replace_minor(minor) => {
      if @roll.get(minor) is some(known) {
        expect @teacher.delete("/minors/{known.id}").status() == 204
      }

      @minor_offsets.retain((key, _) => key.1 != minor)
      @roll[minor] = OnRoll { id: post_minor(@teacher, minor.name, 600).text_at("id"), rest: 600 }
    }
  }
}

fn Shoot.move_day(edit self, from: Date, to: Date, when: When) {
  if from == to or not @days.has(from) {
    expect post_move(@office, from.text, to.text).status() == if from == to { 400 } else { 404 }
    return
  }

  (start, now, wrap) = go_to(when, from, @days[from])
  reply = post_move(@office, from.text, to.text)
  if @days.has(to) or start <= now < wrap + 7 * 1440 {
    expect reply.status() == 409
    expect reply.text_at("code") == if @days.has(to) { "date_taken" } else { "day_begun" }
    return
  }

  later = to.midnight - from.midnight
  if start + later <= now < wrap + later + 7 * 1440 {
    expect reply.status() == 409 and reply.text_at("code") == "date_passed"
    return
  }

  expect reply.status() == 200

  // Whatever the rule for moving a day is, nobody may still be resting after it.
  expect now < start or @roll.all((_, minor) => wrap + minor.rest <= now)

  // Nor may the day be stuck on its new date.
  expect post_move(@office, to.text, from.text).status() == 200
  expect post_move(@office, from.text, to.text).status() == 200
  @exchange(from, to)
}

// Each of two dates gets the other's day and calls, if it has any.
fn Shoot.exchange(edit self, one: Date, other: Date) {
  @days = Map.of_pairs(@days.map((date, day) => (date.exchanged(one, other), day)))
  for edit call in @crew_calls { call.date = call.date.exchanged(one, other) }
  @minor_offsets = Map.of_pairs(@minor_offsets.map((key, offset) => {
    ((key.0.exchanged(one, other), key.1), offset)
  }))
}

fn Date.exchanged(self, one: Date, other: Date) -> Date {
  if self == one { other } else if self == other { one } else { self }
}

fn Shoot.copy_day(edit self, head: Head, from: Date, to: Date) {
  reply = copy_day(@heads[Int(head)], from.text, to.text)
  if from == to or not @days.has(from) or not @days.has(to) {
    expect reply.status() == if from == to { 400 } else { 404 }
    return
  }

  calls = @crew_calls.filter(call => call.department == head.department and call.date == from)
  copies = calls.filter(call => call.who is :member(member) and not @is_called(member, to))
  if copies.any(call => not fits(@days[to].hours.general_call + call.offset)) {
    expect reply.status() == 400
    return
  }

  expect reply.int_at("copied") == copies.size
  expect reply.int_at("skipped") == calls.size - copies.size

  // Only the list has the new calls' ids.
  listed = json.decode<Listing>(@heads[Int(head)].get("/days/{to.text}/calls").body).items
  for call in copies {
    made = listed.first_where(item => item.crew_id == @crew_id(call)) else panic("it isn't copied")
    @crew_calls.push(CrewCall { ..call, id: made.id, date: to })
  }
}

fn Shoot.is_called(self, member: Member, date: Date) -> Bool {
  @crew_calls.any(call => call.who == :member(member) and call.date == date)
}

fn Shoot.crew_id(self, call: CrewCall) -> Text? {
  if call.who is :member(member) { @members[member].id } else { none }
}

fn Shoot.short_by(self, call: CrewCall) -> Int? {
  :member(member) = call.who else return none
  earlier = @crew_calls.filter(other => {
    other.who == call.who and other.date.midnight < call.date.midnight
  })

  finishes = earlier.map(other => {
    day = @days[other.date]
    other.date.midnight
      + max(day.hours.wrap, day.hours.general_call + other.offset)
      - day.zone.ahead
  })

  start = finishes.max() else return 0
  day = @days[call.date]
  now = call.date.midnight + day.hours.general_call + call.offset - day.zone.ahead
  max(start + @members[member].turnaround - now, 0)
}

// Returns the status that refuses anyone's call at this offset, if there is one.
fn Shoot.refusal(self, date: Date, offset: Offset) -> Int? {
  day = @days.get(date) else return 404
  if fits(day.hours.general_call + offset.minutes) { none } else { 400 }
}

// Returns the code that refuses this minor's call at this offset, if there is one.
fn Shoot.conflict(self, minor: Minor, date: Date, offset: Offset) -> Text? {
  planned = @days[date].hours.general_call + offset.minutes
  if @first_rested(minor, date, planned) != some(planned) { return "still_resting" }
  if planned > @days[date].hours.wrap { "after_wrap" } else { none }
}

fn Shoot.crew_list(self, head: Head, date: Date) -> List<Listed> {
  calls = @crew_calls.filter(call => call.department == head.department and call.date == date)
  items = calls.map(call => Listed {
    id: call.id,
    name: match call.who {
      :by_name(who) => who.name
      :member(member) => @members[member].name.name
    },
    call_time: hh_mm(@days[date].hours.general_call + call.offset),
    is_held: none,
    crew_id: @crew_id(call),
    short_by_minutes: @short_by(call),
  })

  // The spec's order is by time and then by name, and the server settles a tie by the id.
  items.sorted_by(item => "{item.call_time else "--:--"} {item.name} {item.id}")
}

// "--:--" stands for no time, and sorts first.
fn Shoot.minor_lines(self, date: Date) -> List<Text> {
  lines = Minor.all.filter_map(minor => {
    planned = @days[date].hours.general_call + try @minor_offsets.get((date, minor))
    rested = @first_rested(minor, date, planned)
    minutes = if rested is some(at) and at <= @days[date].hours.wrap { rested } else { none }
    "{minutes.map(at => hh_mm(at)) else "--:--"} {minor.name} {minutes != some(planned)}"
  })

  lines.sorted()
}

data Listed is json.Json {
  id: Text,
  name: Text,
  call_time: Text?,
  is_held: Bool?,
  crew_id: Text?,
  short_by_minutes: Int?,
}

data Listing is json.Json { items: List<Listed>, total: Int? }

fn Shoot.expect_same_lists(self, date: Date) {
  for head in [Head.gil, :cam] {
    reply = @heads[Int(head)].get("/days/{date.text}/calls")
    if not @days.has(date) {
      expect reply.status() == 404
      continue
    }

    list = json.decode<Listing>(reply.body)
    expect list.items == @crew_list(head, date)
    expect list.total == some(list.items.size)

    // Grip's head asks for the short calls, and Camera's for the others.
    wanted = head == :gil
    filtered = @heads[Int(head)].get("/days/{date.text}/calls?short={wanted}")
    kept = list.items.filter(item => (item.short_by_minutes is some(short) and short > 0) == wanted)
    expect json.decode<Listing>(filtered.body) == Listing { items: copy kept, total: kept.size }
  }

  reply = @teacher.get("/days/{date.text}/minors")
  if not @days.has(date) {
    expect reply.status() == 404
    return
  }

  lines = json.decode<Listing>(reply.body).items.map(item => {
    "{item.call_time else "--:--"} {item.name} {item.is_held else panic("no is_held")}"
  })

  expect lines == @minor_lines(date)
}

// This goes by the times that the server shows, and not by the model's rule for them.
fn Shoot.expect_calls_a_rest_apart(self) {
  var starts = Map<Text, List<Int>>()
  for date, day in @days {
    for item in json.decode<Listing>(@teacher.get("/days/{date.text}/minors").body).items {
      time = item.call_time else continue
      starts.get_or_insert(item.name, []).push(date.midnight + minutes_in(time) - day.zone.ahead)
    }
  }

  for minor, known in @roll {
    times = (starts.get(minor.name) else continue).sorted()
    for at in 1..times.size { expect times[at] - times[at - 1] >= known.rest }
  }
}

// Nearly everyone is called on every day, so that even one step has something to break. The driver
// is only called on Sunday, which leaves something to copy.
fn busy_shoot() -> Shoot {
  office = signed_in("office")
  gus = new_head(office, "gus")
  heads: List<TestClient> = [gus, second_head(office), new_head(office, "cam")]
  var shoot = Shoot { office, teacher: signed_in("teacher"), heads }
  for minor in Minor.all { shoot.take_step(:replace_minor(minor)) }
  for member in Member.all { shoot.take_step(:replace_member(member)) }
  for date in Date.all {
    shoot.take_step(:set_day(date, :usual, :utc))
    shoot.take_step(:add_call(:gus, date, :bo, :on_time))
    shoot.take_step(:add_call(:cam, date, :ada, :later))
    shoot.take_step(:call_member(:gus, date, :rigger, :on_time))
    shoot.take_step(:call_member(:cam, date, :loader, :on_time))
    shoot.take_step(:call_minor(:zoe, date, :on_time))
    shoot.take_step(:call_minor(:kit, date, :later))
  }

  shoot.take_step(:call_member(:gus, :sunday, :driver, :first))
  shoot
}

fn compare_after_each(steps: [Step]) {
  with_server(() => {
    var shoot = busy_shoot()
    for step in steps {
      shoot.take_step(step)
      for date in Date.all { shoot.expect_same_lists(date) }
      shoot.expect_calls_a_rest_apart()
    }
  })
}

test "the server agrees with a plain model of a shoot" (steps: Steps) {
  set_time_limit(5m)
  compare_after_each(steps)
}

// Generated steps seldom free a date and then move a day to it.
test "it agrees when a late day is moved from each date to each other" {
  set_time_limit(5m)
  (from, to) = (each(Date.all), each(Date.all))
  compare_after_each([
    :set_day(from, :late, :west),
    :remove_day(to, :before_call),
    :move_day(from, to, :overnight),
    :move_day(from, to, :before_call),
    :move_day(to, from, :after_week),
    :move_day(from, to, :after_week),  // An earlier date was refused above, as it had passed.
  ])
}
