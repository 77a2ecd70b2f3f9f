import time
import ./samples { ann, bob, cy, hour, north, sample_show, sample_work, south }
import ./space { Canvas }
import ./work { Work }

// Ann fills the south wall in her first turn.
fn draft_with_works() -> Draft {
  var draft = Draft.new(sample_show())
  wide = Canvas { width: 300, height: 80 }
  for (painter, work) in [
    (bob, sample_work("Harbour", [south(0, 300), north(300, 400)], or_nearest: true)),
    (bob, sample_work("Study: Blue", [south(0, 300)])),
    (cy, sample_work("Dunes", [south(0, 300), north(300, 400)], or_nearest: true)),
    (
      cy,
      Work { ..sample_work("Sky", [south(0, 300), north(0, 9)], or_nearest: true), canvas: wide },
    ),
    (ann, Work { ..sample_work("Sea", [north(0, 9), south(0, 300)]), canvas: wide }),
  ] {
    draft.change_list(painter, :put(work), hour(0))
  }

  draft
}

test "a turn that uses the list says what it hung, or what it waits for" {
  var draft = draft_with_works()
  expect List.filled_by(6, turn => turn_state(draft, turn)) == [
    "hangs at south:0-300 (wish 2): Sea",
    "hangs at north:300-400 (wish 2): Harbour",
    "hangs at north:190-290 (near wish 2): Dunes",
    "waiting for a work that has room",
    "waiting for a work that has room",
    "waiting for another work or a pass; all listed works hang",
  ]

  draft.change_list(ann, :put(sample_work("Field", [north(0, 400)])), hour(0))
  expect turn_state(draft, 5) == "waiting for an earlier turn"

  draft.catch_up(hour(6))
  expect turn_state(draft, 3) == "no work to hang by the deadline"
  expect turn_state(draft, 4) == "hangs at north:0-100 (first free space): Study: Blue"
}

test "a list has each work's place, or its wishes" {
  draft = draft_with_works()
  expect works(draft, bob) == """
    Harbour, 100x80: hangs at north:300-400 in round 1
    Study: Blue, 100x80: not hung; wishes south:0-300

    """
  expect works(draft, cy) == """
    Dunes, 100x80: hangs at north:190-290 in round 1
    Sky, 300x80: not hung; wishes south:0-300 north:0-9; or nearest

    """
  expect works(Draft.new(sample_show()), ann) == ""
}

test "the plan names each work" {
  var draft = draft_with_works()
  draft.catch_up(hour(6))
  expect plan(draft) == """
    Final hanging plan, in centimetres from each wall's left end.

    north, 400x250
        0-100  100x80  Bob, round 2: Study: Blue
      110-180  free
      190-290  100x80  Cy, round 1: Dunes
      300-400  100x80  Bob, round 1: Harbour

    south, 300x200
      0-300  300x80  Ann, round 1: Sea

    Not hung
      Cy, round 2: no work to hang by the deadline
      Ann, round 2: no work to hang by the deadline

    """
}

type Second = Int where -100_000 <= it <= time.max_millis / 1000
type Digit = Int where 0 <= it <= 9
type Places = Int where 0 <= it <= 6

// The printed time, typed back in, is the deadline itself.
fn expect_shown(line: Str, deadline: Moment, offset: Str) {
  words = line.words().list()
  at = words.find_where(word => word.has(':') and not word.ends_with(":"))
    else panic("it has a time")
  expect time.parse("{words[at - 1]}T{words[at]}{offset}") == deadline
  expect not (words[at].has('.') and words[at].ends_with("0"))
}

test "each printed deadline is exact, and has no trailing zeros" (
  second: Second,
  digits: [Digit; 6],
  places: Places,
) {
  var micros = 0
  for place, digit in digits {
    micros = micros * 10 + if place < places { digit } else { 0 }
  }

  deadline = Moment.from_seconds(second) + 1us * micros
  draft = Draft.new(Show { ..sample_show(), first_deadline: deadline, turn_time: 0s })
  (rule, offset) = each(("UTC0", "Z"), ("NST3:30", "-03:30"))
  local = zone.parse_posix(rule) else panic("it's a valid zone")
  expect_shown(deadline_line(draft, 0, local), deadline, offset)
  for row in status(draft, local).lines().last_items(6) { expect_shown(row, deadline, offset) }
}
