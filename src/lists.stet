// The painters' lists of works. They share one list of entries, in the order that those were added.
// An entry is never moved or removed, and keeps all its revisions. So a turn that's used can always
// be worked out again, from the list as it stood at the time.
import unicode
import ./show { Show, is_same_name }
import ./space { Spot, Stretch }
import ./work { Work }

// What an entry holds for the turns from `from_turn` on. It's none once the work is withdrawn.
pub data Revision { from_turn: Size, work: Work? }

// One position in a painter's list. Its revisions are oldest first.
pub data Entry { painter: Size, revisions: List<Revision> }

// The work as it now stands.
pub fn Entry.work(self) -> read Work? { (try @revisions.last()).work }

// The work as the turn sees it.
pub fn Entry.work_in(self, turn: Size) -> read Work? {
  claim if @is_current_in(turn) { result == @work() }

  (try @revisions.last_where(revision => revision.from_turn <= turn)).work
}

// The turn sees the entry's latest revision.
pub fn Entry.is_current_in(self, turn: Size) -> Bool {
  not (@revisions.last() is some(latest) and latest.from_turn > turn)
}

pub spec fn Entry.is_called(self, painter: Size, title: Str) -> Bool {
  @painter == painter and @work() is some(work) and is_same_name(work.title, title)
}

// Each wish is part of a wall, and no title could mean two of a painter's works.
pub spec fn are_sound(show: Show, entries: [Entry]) -> Bool {
  every second, entry in entries {
    entry.painter < show.painters.size
      and (every revision in entry.revisions {
        if revision.work is some(work) {
          every wish in work.wishes { show.has_stretch(wish) }
        }
      })
      and every first in 0..second {
        if entry.work() is some(work) { not entries[first].is_called(entry.painter, work.title) }
      }
  }
}

pub fn check_are_sound(show: Show, entries: [Entry]) -> Bool {
  claim result == are_sound(show, entries)

  var seen = Set<(Size, Text)>()
  for entry in entries {
    if entry.painter >= show.painters.size { return false }
    if entry.revisions.any(revision => {
      revision.work is some(work) and not work.wishes.all(wish => show.has_stretch(wish))
    }) {
      return false
    }

    work = entry.work() else continue
    if not seen.add((entry.painter, unicode.name_key(work.title))) { return false }
  }

  true
}

pub fn find(entries: [Entry], painter: Size, title: Str) -> Size? {
  claim match result {
    some(at) => at < entries.size and entries[at].is_called(painter, title)
    none => every entry in entries { not entry.is_called(painter, title) }
  }

  key = unicode.name_key(title)
  entries.find_where(entry => {
    entry.painter == painter and entry.work() is some(work) and unicode.name_key(work.title) == key
  })
}

pub type Edit = put(Work) | withdraw(title: Text)

pub fn Edit.title(self) -> Str {
  match self {
    :put(work) => work.title
    :withdraw(title) => title
  }
}

pub fn Edit.work(self) -> read Work? {
  if self is :put(work) { work } else { none }
}

// The entry with that title now holds `work`. If there was none, it's new and comes last. Every
// other entry holds what it did.
pub spec fn is_revised(was: [Entry], now: [Entry], painter: Size, title: Str, work: Work?) -> Bool {
  (if any entry in was { entry.is_called(painter, title) } {
    now.size == was.size
  } else {
    now.size == was.size + 1 and now[was.size].painter == painter and now[was.size].work() == work
  })
    and every at, entry in was {
      now[at].painter == entry.painter
        and now[at].work() == if entry.is_called(painter, title) { work } else { entry.work() }
    }
}

// The turn finds the same works in both, in the same positions.
pub spec fn look_the_same(was: [Entry], now: [Entry], turn: Size) -> Bool {
  was.size <= now.size and every at, entry in now {
    if at < was.size {
      entry.painter == was[at].painter and entry.work_in(turn) == was[at].work_in(turn)
    } else {
      entry.work_in(turn) is none
    }
  }
}

// The turns before `from_turn` go on seeing the list as it was.
pub fn revise(edit entries: List<Entry>, painter: Size, change: Edit, from_turn: Size) {
  claim every turn in 0..from_turn { look_the_same(old entries, entries, turn) }

  revision = Revision { from_turn, work: change.work() }
  match find(entries, painter, change.title()) {
    some(at) => if entries[at].work() != change.work() { entries[at].revisions.push(revision) }
    none => entries.push(Entry { painter, revisions: [revision] })
  }
}

// Whether the turn's painter has anything on their list, hung or not.
pub fn has_works(show: Show, entries: [Entry], turn: Size) -> Bool {
  painter = show.painter_of(turn)
  entries.any(entry => entry.painter == painter and entry.work_in(turn) is not none)
}

// The entry's work, if it's on the turn's list and no earlier turn has hung it.
spec fn unhung(show: Show, entries: [Entry], at: Int, turn: Size, hung: [Size]) -> Work? {
  entry = entries.get(at) else return none
  if entry.painter == show.painter_of(turn) and not hung.has(at) {
    entry.work_in(turn)
  } else {
    none
  }
}

// Whether the turn's list has a work that no earlier turn has hung.
pub fn has_unhung(show: Show, entries: [Entry], turn: Size, hung: [Size]) -> Bool {
  claim result == any at in 0..entries.size { unhung(show, entries, at, turn, hung) is not none }

  is_hung = hung_marks(entries, hung)
  painter = show.painter_of(turn)
  any at, entry in entries {
    entry.painter == painter and not is_hung[at] and entry.work_in(turn) is not none
  }
}

fn hung_marks(entries: [Entry], hung: [Size]) -> List<Bool> {
  claim result.size == entries.size
  claim every at in 0..entries.size { result[at] == hung.has(at) }

  var is_hung = List.filled(entries.size, false)
  for at in hung { is_hung[at] = true }
  is_hung
}

// `found` is the first unhung work that has room, at its best spot. It's none only if none has.
// In the fallback, any work may go to its nearest place.
spec fn is_first_with_room(
  found: Spot?,
  is_fallback: Bool,
  show: Show,
  entries: [Entry],
  turn: Size,
  hung: [Size],
  taken: [Stretch],
) -> Bool {
  (if found is some(spot) {
    spot.entry is some(at)
      and unhung(show, entries, at, turn, hung) is some(work)
      and work.is_best(spot, show, taken)
      and (is_fallback or work.or_nearest or spot.rank < work.wishes.size)
  })
    and every at in 0..entries.size {
      if unhung(show, entries, at, turn, hung) is some(work)
          and work.has_room(is_fallback or work.or_nearest, show, taken) {
        found is some(spot) and spot.entry is some(first) and first <= at
      }
    }
}

pub spec fn some_work_can_hang(
  show: Show,
  entries: [Entry],
  turn: Size,
  hung: [Size],
  taken: [Stretch],
) -> Bool {
  any at in 0..entries.size {
    unhung(show, entries, at, turn, hung) is some(work)
      and work.has_room(work.or_nearest, show, taken)
  }
}

// The fallback only applies if no work can hang without it.
pub spec fn is_strict_result(
  found: Spot?,
  show: Show,
  entries: [Entry],
  turn: Size,
  hung: [Size],
  taken: [Stretch],
) -> Bool {
  is_fallback = not some_work_can_hang(show, entries, turn, hung, taken)
  is_first_with_room(found, is_fallback, show, entries, turn, hung, taken)
}

// Returns the work and the place that the turn gets from its painter's list. As with any other
// turn, that doesn't depend on the time, and may be a fallback that has to wait for the deadline.
// `taken` is what the turns before it have hung, and `hung` is the entries among those.
pub fn choose(show: Show, entries: [Entry], turn: Size, hung: [Size], taken: [Stretch]) -> Spot? {
  proved require are_sound(show, entries)
  claim is_strict_result(result, show, entries, turn, hung, taken)

  first_with_room(false, show, entries, turn, hung, taken)
    else first_with_room(true, show, entries, turn, hung, taken)
}

fn first_with_room(
  is_fallback: Bool,
  show: Show,
  entries: [Entry],
  turn: Size,
  hung: [Size],
  taken: [Stretch],
) -> Spot? {
  proved require are_sound(show, entries)
  claim is_first_with_room(result, is_fallback, show, entries, turn, hung, taken)

  is_hung = hung_marks(entries, hung)
  painter = show.painter_of(turn)
  for at, entry in entries {
    // A work is only skipped if it has no room.
    invariant every skipped in 0..at {
      if unhung(show, entries, skipped, turn, hung) is some(work) {
        not work.has_room(is_fallback or work.or_nearest, show, taken)
      }
    }

    if entry.painter != painter or is_hung[at] { continue }
    work = entry.work_in(turn) else continue
    spot = work.best_spot(is_fallback or work.or_nearest, show, taken) else continue
    return Spot { ..spot, entry: at }
  }

  none
}

// Other turns can only take works and space away. So a result stands unless they take its own.
pub proof fn result_stands(
  found: Spot?,
  show: Show,
  entries: [Entry],
  turn: Size,
  hung: [Size],
  taken: [Stretch],
  more_hung: [Size],
  more_taken: [Stretch],
) {
  require is_strict_result(found, show, entries, turn, hung, taken)
  require every at in hung { more_hung.has(at) }
  require every place in taken { more_taken.has(place) }
  require if found is some(spot) {
    (every at in more_hung { hung.has(at) }) and every place in more_taken {
      taken.has(place) or space.are_apart(place, spot.place, show.gap)
    }
  }

  claim is_strict_result(found, show, entries, turn, more_hung, more_taken)
}

// A turn's result depends only on the list that it sees.
pub proof fn same_list_same_result(
  found: Spot?,
  show: Show,
  was: [Entry],
  now: [Entry],
  turn: Size,
  hung: [Size],
  taken: [Stretch],
) {
  require look_the_same(was, now, turn) and is_strict_result(found, show, was, turn, hung, taken)
  claim is_strict_result(found, show, now, turn, hung, taken)
}
