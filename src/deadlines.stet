// Each turn's deadline, and which of those have come. Once a turn is extended, they needn't come in
// turn order.
import time
import ./show { Show }

pub type Deadline = Moment where it.ms() <= time.max_millis, "can't be after the year 9999"

// The new deadline of each turn that has been given more time.
pub type Extensions = Map<Size, Deadline>

pub fn deadline(show: Show, extensions: Extensions, turn: Size) -> Moment {
  extensions.get(turn) else show.original_deadline(turn)
}

// The turns that have been seen to reach their deadline: the first `count`, and any `others` whose
// deadline came before an extended turn's.
pub data Overdue { count: Size = 0, others: Set<Size> = Set() }

pub fn Overdue.has(self, turn: Size) -> Bool { turn < @count or @others.has(turn) }

// Returns these turns, and those whose deadline has come.
pub fn Overdue.at(self, now: Moment, show: Show, extensions: Extensions) -> Overdue {
  claim result.count <= show.turn_count()
  claim every turn in 0..show.turn_count() {
    result.has(turn) == (@has(turn) or deadline(show, extensions, turn) <= now)
  }

  var next = Overdue {}
  for turn in 0..show.turn_count() {
    if @has(turn) or deadline(show, extensions, turn) <= now {
      if turn == next.count { next.count += 1 } else { _ = next.others.add(turn) }
    }
  }

  next
}
