import json { Json }
import sql { Sql }
import server/scenarios { TestClient }
import ./call_list { listed }
import ./crew_calls { post_call }
import ./departments { post_head }
import ./main { with_server, with_upgraded_server }
import ./shoot { Shoot, first, new_shoot }
import ./sign_in { signed_in }

with scenarios

// Returns the names of the calls that a search finds.
fn found(head: TestClient, part: Str) -> List<Text> {
  listed(head, first, "search={part.percent_encode()}").map(line => line.trim_prefix("07:00 "))
}

test "a search ignores case in every alphabet, and how an accent was typed, but not the accent" {
  with_server(() => {
    Shoot { gus, cam, .. } = new_shoot([first])
    (whole, marked) = ("Jos\u{e9}", "Jose\u{301}")
    for name in ["Émile", "Emile", "Ольга", "Łukasz", whole, marked] {
      _ = post_call(gus, name, first, 0, "Rigger", "Quarry")
    }

    _ = post_call(cam, "Émile", first, 0, "Rigger", "Quarry")
    expect found(gus, "émile") == ["Émile"] and found(gus, "emile") == ["Emile"]
    expect found(gus, "ОЛЬГА") == ["Ольга"] and found(gus, "łukasz") == ["Łukasz"]
    for part in ["JOS\u{c9}", "JOSE\u{301}"] { expect found(gus, part) == [marked, whole] }
    expect found(gus, "jose").is_empty()
    expect gus.get("/days/{first}/calls?search=a%00").status() == 400
  })
}

test "a search finds a call that an earlier build saved, and follows its member's name" {
  rows: [Sql] = [
    "insert into shoot_day values ('2027-03-01', '07:00', '19:00', 0)",
    "insert into department (id, name) values (7, 'Grip')",
    """
      insert into crew_member (department_id, name, role, turnaround_minutes)
      values (7, 'Zoë', 'Électricien', 600)
      """,
    """
      insert into crew_call (department_id, date, crew_id, name, role, location, offset_minutes)
      select 7, '2027-03-01', id, name, role, 'Château', 0 from crew_member
      """,
  ]
  with_upgraded_server(:before_used_names, rows, () => {
    _ = post_head(signed_in("office"), "gus", 7)
    gus = signed_in("gus")
    for part in ["ZOË", "électricien", "CHÂT"] { expect found(gus, part) == ["Zoë"] }
    expect listed(gus, first, "role={"électricien".percent_encode()}").is_empty()

    _ = gus.patch("/crew/{gus.get("/crew").text_at("items.0.id")}", `{"name":"Åsa"}`)
    expect found(gus, "åsa") == ["Åsa"] and found(gus, "ZOË").is_empty()
  })
}

// ## Generated searches
// These build calls and searches from letters, each typed in any of its ways. A search has to find
// just the calls that have its letters in a row, so the expected answer needs no Unicode tables.

// A letter's spellings have commas between them. No two rows are the same letter.
table Letter | spellings: Str {
  e          | "e,E"
  e_acute    | "\u{e9},\u{c9},e\u{301},E\u{301}"
  e_dot      | "\u{1eb9},\u{1eb8},e\u{323}"
  // No one character has both of these accents.
  e_both     | "\u{1eb9}\u{301},\u{c9}\u{323},e\u{301}\u{323},E\u{323}\u{301}"
  i          | "i,I"
  dotted_i   | "\u{130},I\u{307},i\u{307}"
  dotless_i  | "\u{131}"
  j_caron    | "\u{1f0},J\u{30c}"
  a_ring     | "\u{e5},\u{212b},A\u{30a}"
  s          | "s,S,\u{17f}"
  sharp_s    | "\u{df},\u{1e9e}"
  sigma      | "σ,ς,Σ"
  short_i    | "\u{439},\u{419},\u{418}\u{306}"
  long_i     | "\u{438},\u{418}"
  adlam      | "\u{1e922},\u{1e900}"
  hangul     | "\u{d55c},\u{1112}\u{1161}\u{11ab}"
  percent    | "%"
  underscore | "_"
}

type Way = Int where 0 <= it < 12
data Typed { letter: Letter, way: Way }
type Word = List<Typed> where 1 <= it.size <= 3
data Call { name: Word, role: Word, location: Word }
type Calls = List<Call> where it.size <= 6

fn spelled(word: [Typed]) -> Text {
  word
    .map(typed => {
      spellings = typed.letter.spellings.split(',').list()
      copy spellings[typed.way % spellings.size]
    })
    .join("")
}

fn has_in_a_row(word: [Typed], part: [Typed]) -> Bool {
  for at in 0..=word.size - part.size {
    if word[at..at + part.size].map(it => it.letter) == part.map(it => it.letter) { return true }
  }

  false
}

data Shown is Json { name: Text, role: Text, location: Text }

fn expect_found(head: TestClient, calls: [Call], part: [Typed]) {
  matches = calls.filter(call => {
    has_in_a_row(call.name, part)
      or has_in_a_row(call.role, part)
      or has_in_a_row(call.location, part)
  })

  reply = head.get("/days/{first}/calls?limit=200&search={spelled(part).percent_encode()}")
  expect reply.int_at("total") == matches.size
  expect json.decode<List<Shown>>(reply.json_at("items")) == matches.map(call => Shown {
    name: spelled(call.name),
    role: spelled(call.role),
    location: spelled(call.location),
  })
}

// Returns a head who has made these calls, a minute apart.
fn head_with(calls: [Call]) -> TestClient {
  gus = new_shoot().gus
  for at, call in calls {
    _ = post_call(gus, spelled(call.name), first, at, spelled(call.role), spelled(call.location))
  }

  gus
}

test "a search finds the calls that have its letters in one text" (
  calls: Calls,
  part: Word,
  way: Way,
) {
  set_time_limit(5m)
  with_server(() => {
    gus = head_with(calls)
    expect_found(gus, calls, part)

    // A drawn search seldom has a match, so each text is typed again too.
    for word in calls.flat_map(call => [copy call.name, copy call.role, copy call.location]) {
      expect_found(gus, calls, word.map(typed => Typed { letter: typed.letter, way }))
    }
  })
}

test "each spelling of a letter finds all the others, and no other letter" {
  set_time_limit(5m)
  with_server(() => {
    letters = Letter.all.flat_map(letter => {
      List.filled_by(letter.spellings.count(",") + 1, way => Typed { letter, way })
    })

    filler: Word = [Typed { letter: :underscore, way: 0 }]
    calls = letters.map(typed => Call { name: [typed], role: copy filler, location: copy filler })
    gus = head_with(calls)
    for typed in letters { expect_found(gus, calls, [typed]) }
  })
}
