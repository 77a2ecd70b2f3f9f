import ./samples { ann, bob, north, sample_show, sample_work, south }
import ./work { Title }

fn put(take title: Title) -> Edit { :put(sample_work(title, [north(0, 400)])) }

fn titles(entries: [Entry], painter: Size, turn: Size) -> List<Text> {
  entries.filter(entry => entry.painter == painter).filter_map(entry => entry.work_in(turn)?.title)
}

test "a repeated title keeps its position, unless it was withdrawn" {
  var entries = List<Entry>()
  for change in [put("a"), put("b"), put("c"), put("B"), :withdraw("A"), put("a")] {
    revise(edit entries, ann, change, 0)
  }

  expect titles(entries, ann, 0) == ["B", "c", "a"]
}

test "painters may share a title" {
  var entries = List<Entry>()
  for painter in [ann, bob] { revise(edit entries, painter, put("a"), 0) }
  revise(edit entries, bob, :withdraw("a"), 0)
  expect titles(entries, ann, 0) == ["a"] and titles(entries, bob, 0) == []
}

test "an earlier turn sees the list as it was" {
  var entries = List<Entry>()
  revise(edit entries, ann, put("a"), 1)
  revise(edit entries, ann, put("A"), 2)
  revise(edit entries, ann, :withdraw("a"), 3)
  expect List.filled_by(4, turn => titles(entries, ann, turn)) == [[], ["a"], ["A"], []]
}

test "sending a work again adds nothing" {
  var entries = List<Entry>()
  for turn in 0..3 { revise(edit entries, ann, put("a"), turn) }
  expect entries.size == 1 and entries[0].revisions.size == 1
}

test "a turn takes the first unhung work that can hang, or else the first with a nearest place" {
  var entries = List<Entry>()
  revise(edit entries, bob, put("not Ann's"), 0)
  for work in [
    sample_work("too wide", [south(0, 99)]),
    sample_work("near", [south(0, 99)], or_nearest: true),
    sample_work("fits", [south(0, 100)]),
  ] {
    revise(edit entries, ann, :put(work), 0)
  }

  show = sample_show()
  expect choose(show, entries, 0, [], [])?.entry == 2
  expect choose(show, entries, 0, [2], [])?.entry == 3
  expect choose(show, entries, 0, [2, 3], [])?.entry == 1
  expect choose(show, entries, 0, [1, 2, 3], []) is none
  expect choose(show, entries, 0, [], [north(0, 400), south(0, 300)]) is none
}
