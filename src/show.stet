// What the organizer fixes at the start: the walls, the order of the turns, and their deadlines.
import time
import unicode
import ./space { Canvas, Cm, Stretch }

// A name has to be typed as an argument, and a colon ends a wall's name in a wish.
pub type Name = Text
  where is_name(it),
    "has to be a name with no colon or control character, no dash first and no space at either end"

fn is_name(text: Str) -> Bool {
  not text.is_empty()
    and text == unicode.trim(text)
    and not text.starts_with("-")
    and not text.chars.any(c => c == ':' or c.is_unsafe_to_print())
}

// `is_name` looks at characters, but a wall's text is cut at a byte.
proof fn name_has_no_colon(name: Name) {
  claim not name.has(':')

  if name.bytes.find(':') is some(at) {
    utf8_chars_cut(name, at)
    spec position = utf8_chars(name.bytes[..at]).size
    prove name.char_list().map(c => Int(u32(c)))[position] == ':'
  }
}

pub data Wall { name: Name, length: Cm, height: Cm } where length > 0 and height > 0

pub Wall is Shown {
  fn text(self) -> Text { "{@name}:{@length}x{@height}" }
}

pub Wall is FromText {
  misfit = "has to be NAME:LENGTHxHEIGHT in whole centimetres, such as north:600x300"

  // A wall is saved as its text, and the proof that the file reads back needs that spelled out.
  spec fn printed(self) -> List<u8> {
    claim is_utf8(result)

    @name.bytes + ":" + decimal(@length) + "x" + decimal(@height)
  }

  fn read(text: Str) -> Wall? {
    claim every wall: Wall {
      if text == "{wall.name}:{wall.length}x{wall.height}" { result == wall }
    }

    prove every wall: Wall {
      if text == "{wall.name}:{wall.length}x{wall.height}" {
        text.cut(':') is (name, some(rest))
          and name == wall.name
          and rest.bytes == decimal(wall.length) + ['x'] + decimal(wall.height)
      }
    } by {
      name_has_no_colon(wall.name)
    }

    (name, size) = text.cut(':')
    (length, height) = try space.parse_pair(try size, 'x')
    if length > 0 and height > 0 { Wall { name: try Name.of(name), length, height } } else { none }
  }
}

// Every turn is kept in the folder from the start, so a slip of the finger mustn't make billions.
pub type Rounds = Int where 1 <= it <= 1000

pub data Show {
  walls: List<Wall>,     // in the order that the fallback tries them
  painters: List<Name>,  // in the order of the first round
  rounds: Rounds,
  gap: Cm,
  standard_canvas: Canvas,  // what the fallback hangs for a painter who gave no size
  first_deadline: Moment,
  turn_time: time.Seconds,  // from one turn's deadline to the next
} where painters.size > 0 and turn_time >= 0s

pub fn Show.turn_count(self) -> Size { @painters.size * @rounds }

// Turns and painters are counted from 0, and rounds from 1.
pub fn Show.round_of(self, turn: Size) -> Int { turn / @painters.size + 1 }

pub fn Show.painter_of(self, turn: Size) -> Size {
  claim result < @painters.size

  step = turn % @painters.size
  if @round_of(turn) % 2 == 1 { step } else { @painters.size - 1 - step }
}

pub fn Show.turn_of(self, painter: Size, round: Int) -> Size {
  require painter < @painters.size and 1 <= round <= @rounds
  claim result < @turn_count()
  claim @painter_of(result) == painter and @round_of(result) == round

  step = if round % 2 == 1 { painter } else { @painters.size - 1 - painter }
  (round - 1) * @painters.size + step
}

// The first round goes in the order that the painters were listed.
pub proof fn first_round_is_as_listed(show: Show, turn: Size) {
  require turn < show.painters.size
  claim show.round_of(turn) == 1 and show.painter_of(turn) == turn
}

// Each round is the one before it, backwards: the turns that are equally far before and after the
// end of a round belong to the same painter.
pub proof fn order_reverses(show: Show, round: Rounds, earlier: Size, later: Size) {
  spec end = round * show.painters.size

  require end - show.painters.size <= earlier < end and later - end == end - 1 - earlier

  claim show.round_of(earlier) == round and show.round_of(later) == round + 1
  claim show.painter_of(earlier) == show.painter_of(later)
}

// Every turn is the one that its painter and round name, so nobody has two turns in a round.
pub proof fn nobody_goes_twice(show: Show, turn: Size) {
  require turn < show.turn_count()
  claim 1 <= show.round_of(turn) <= show.rounds
  claim show.turn_of(show.painter_of(turn), show.round_of(turn)) == turn
}

// The deadline that the turn starts with, before any extension. Draft.deadline is the one in force.
pub fn Show.original_deadline(self, turn: Size) -> Moment { @first_deadline + @turn_time * turn }

pub fn Show.whole_wall(self, wall: Size) -> Stretch {
  require wall < @walls.size

  Stretch { wall, left: 0, right: @walls[wall].length, height: @walls[wall].height }
}

pub fn Show.whole_walls(self) -> List<Stretch> {
  claim result.size == @walls.size
  claim every at, wall in @walls {
    result[at] == Stretch { wall: at, left: 0, right: wall.length, height: wall.height }
  }

  List.filled_by(@walls.size, wall => @whole_wall(wall))
}

pub fn Show.has_stretch(self, stretch: Stretch) -> Bool {
  @walls.get(stretch.wall) is some(wall)
    and stretch.left < stretch.right <= wall.length
    and stretch.height == wall.height
}

pub fn Show.can_hold(self, canvas: Canvas) -> Bool {
  @walls.any(wall => canvas.width <= wall.length and canvas.height <= wall.height)
}

pub fn Show.find_painter(self, name: Str) -> Size? {
  key = unicode.name_key(name)
  @painters.find_where(painter => unicode.name_key(painter) == key)
}

pub fn Show.find_wall(self, name: Str) -> Size? {
  key = unicode.name_key(name)
  @walls.find_where(wall => unicode.name_key(wall.name) == key)
}

pub spec fn is_same_name(a: Str, b: Str) -> Bool { unicode.name_key(a) == unicode.name_key(b) }

spec fn are_distinct(names: [Name]) -> Bool {
  every second, name in names {
    every first in 0..second { not is_same_name(names[first], name) }
  }
}

// No name could mean two painters, or two walls.
pub spec fn Show.has_distinct_names(self) -> Bool {
  are_distinct(@painters) and are_distinct(@walls.map(wall => wall.name))
}

// This could be false, since a time that's too far off is clamped to the end of its range.
pub spec fn Show.has_even_deadlines(self) -> Bool {
  @original_deadline(0) == @first_deadline and every turn: Size {
    if 0 < turn < @painters.size * @rounds {
      @original_deadline(turn) - @original_deadline(turn - 1) == @turn_time
    }
  }
}

// What has to be true of a show for as long as it lasts.
pub spec fn Show.is_sound(self) -> Bool {
  @has_distinct_names()
    and @can_hold(@standard_canvas)
    and every turn in 0..@turn_count() { @original_deadline(turn).ms() <= time.max_millis }
}

// Returns the reason, if the show is unsound or it's too late to start it. Only `init` asks this.
pub fn Show.why_cannot_start(self, now: Moment) -> Text? {
  claim if result is none { @has_distinct_names() and @has_even_deadlines() }
  claim (result is none)
    == (@has_distinct_names() and @can_hold(@standard_canvas) and every turn in 0..@turn_count() {
      now < @original_deadline(turn) and @original_deadline(turn).ms() <= time.max_millis
    })

  if @why_unsound() is some(reason) { return reason }
  if @first_deadline <= now { return "the first deadline has already passed" }
  none
}

// Returns the reason, if the show could never be run. This is also asked of each saved show.
pub fn Show.why_unsound(self) -> Text? {
  claim (result is none) == @is_sound()

  if repeated(@painters) is some(name) { return "the painter {name} is listed twice" }
  if repeated(@walls.map(wall => wall.name)) is some(name) {
    return "the wall {name} is listed twice"
  }

  if not @can_hold(@standard_canvas) { return "the standard canvas doesn't fit on any wall" }
  if @original_deadline(@turn_count() - 1).ms() > time.max_millis {
    return "the last deadline is after the year 9999"
  }

  none
}

fn repeated(names: [Name]) -> Name? {
  claim (result is none) == are_distinct(names)

  var seen = Set<Text>()
  for name in names {
    if not seen.add(unicode.name_key(name)) { return name }
  }

  none
}
