// Times on a call sheet. Each counts from the midnight that begins its shooting day, so half past
// one on the next morning is 25:30.

// 99:59, which is the most that HH:MM can say.
const last_minute = 99 * 60 + 59

pub type Minutes = Int where 0 <= it <= last_minute

// Minutes from the general call, which are negative for a call before it. This range takes any
// time to any other.
pub type Offset = Int where -last_minute <= it <= last_minute

pub data CallTime { minutes: Minutes }

// Returns none if that would be before 00:00 or after 99:59.
pub fn CallTime.plus(self, offset: Int) -> CallTime? {
  claim (result is not none) == (0 <= @minutes + offset < 100 * 60)
  claim if result is some(time) { time.minutes == @minutes + offset }

  CallTime { minutes: try Minutes.of(try @minutes.checked_add(offset)) }
}

// Says that `text` is HH:MM, and stands for this many minutes.
pub spec fn spells(text: [u8], minutes: Int) -> Bool {
  text.size == 5
    and text[2] == ':'
    and '0' <= text[0] <= '9'
    and '0' <= text[1] <= '9'
    and '0' <= text[3] <= '5'
    and '0' <= text[4] <= '9'
    and minutes
      == (Int(text[0]) - '0') * 600
        + (Int(text[1]) - '0') * 60
        + (Int(text[3]) - '0') * 10
        + (Int(text[4]) - '0')
}

pub CallTime is Shown {
  fn text(self) -> Text {
    claim spells(result.bytes, @minutes)

    "{(@minutes / 60).zero_pad(2)}:{(@minutes % 60).zero_pad(2)}"
  }
}

pub CallTime is FromText {
  misfit = "must be HH:MM, such as 07:30, or 25:30 after midnight"

  fn read(text: Str) -> CallTime? {
    claim if result is some(time) { spells(text.bytes, time.minutes) }
    claim every minutes: Int {
      if spells(text.bytes, minutes) { result is not none }
    }

    if text.size != 5 or text[2] != ':' { return none }
    hours = try two_digits(text[0], text[1])
    minutes = try two_digits(text[3], text[4])
    if minutes >= 60 { return none }
    CallTime { minutes: hours * 60 + minutes }
  }
}

fn two_digits(tens: u8, ones: u8) -> Int? {
  if not tens.is_digit() or not ones.is_digit() { return none }
  Int(tens - '0') * 10 + Int(ones - '0')
}

pub proof fn reads_back(time: CallTime) { claim CallTime.read(time.text()) == some(time) }
