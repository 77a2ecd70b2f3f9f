// Follows a show to its end. It sleeps until the folder changes or the next deadline comes.
import clock
import file_watch
import io
import tasks
import ./folder
import ./report

// Linux doesn't say when a link or a folder on the way to the show changes, so the path is looked
// up again this often. That takes no lock.
const check_interval = 1s

// Why the path can't be followed any further.
pub table Lost | words: Str {
  folder       | "no longer leads to the same folder"
  show         | "has no show now"
}

// Prints each turn once it's used, starting with those that already are.
pub fn follow(path: Path) {
  // While the folder is open, no new one can be given its inode and pass for it.
  watched = io.Folder.open_to_read(path)

  // Printing can be stuck waiting for the lock or for a reader, so the path is checked by a second
  // task, which cancels those waits when it ends.
  tasks.cancel_when(() => print_until_lost(path, watched), () => wait_until_lost(path, watched))
}

// Losing the folder causes other failures, such as a canceled wait, and is reported in their place.
fn print_until_lost(path: Path, watched: io.Folder) {
  print_turns(path, watched) catch trouble {
    if tasks.is_canceled() or not leads_to(path, watched) { fail Lost.folder }
    fail trouble
  }
}

fn wait_until_lost(path: Path, watched: io.Folder) {
  while leads_to(path, watched) and tasks.sleep(check_interval) is :woke {}
}

// A path that can't be looked up, such as a link to itself, leads nowhere.
fn leads_to(path: Path, watched: io.Folder) -> Bool {
  (found, kept) = (io.stat(path), watched.stat()) catch _ { return false }
  found is some(a) and kept is some(b) and a.is_same_file(b)
}

fn print_turns(path: Path, watched: io.Folder) {
  // The watch starts before the first visit, so no change can fall between the two.
  var changes = file_watch.watch_tree(path, [])
  var announced = Set<Size>()
  var draft = folder.visit(path)

  // A visit goes by the path, so it may have read another folder's show.
  while leads_to(path, watched) {
    for turn, outcome in draft.outcomes {
      if outcome is :used(_) and announced.add(turn) {
        io.write_stdout(report.turn_line(draft, turn))
      }
    }

    next_deadline = draft.next_deadline() else return
    seen = tasks.cancel_when(() => changes.next(), () => { _ = clock.sleep_until(next_deadline) })
    has_ended = seen is some(list) and list.any(change => change.kind is :watch_ended)
    if has_ended or tasks.is_canceled() { break }
    draft = folder.visit(path) catch folder.Problem(:no_show) { fail Lost.show }
  }

  fail Lost.folder
}
