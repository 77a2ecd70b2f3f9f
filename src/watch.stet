// Follows a show to its end. It sleeps until the folder changes or the next deadline comes.
import clock
import file_watch
import io
import tasks
import ./folder
import ./report

// Prints each turn once it's used, starting with those that already are.
pub fn follow(path: Path) {
  // The watch starts before the first visit, so no change can fall between the two.
  var changes = file_watch.watch_tree(path, [])
  var announced = Set<Size>()
  while not tasks.is_canceled() {
    draft = folder.visit(path)
    for turn, outcome in draft.outcomes {
      if outcome is :used(_) and announced.add(turn) {
        io.write_stdout(report.turn_line(draft, turn))
      }
    }

    next_deadline = draft.next_deadline() else return
    _ = tasks.cancel_when(() => changes.next(), () => { _ = clock.sleep_until(next_deadline) })
  }
}
