// The folder that the painters share. It holds one file, which is replaced whole, and only while
// the folder is locked. The kernel drops the lock however a process ends, so it's never left stale.
import io
import json
import ./draft { Draft, Saved }
import ./show { Show }

const file_name = "turns.json"

pub type Problem = no_show | show_exists | damaged(Text)

pub fn create(path: Path, take show: Show) -> Draft {
  folder = io.Folder.open_or_create(path)
  _lock = folder.lock()
  fresh = Draft.new(show)
  folder.save_new(file_name, encode(fresh)) catch io.Error { reason: :exists, .. } {
    fail Problem.show_exists
  }

  fresh
}

// Advances the turns as far as they can go. What it returns is already safe on the disk.
pub fn visit(path: Path) -> Draft {
  folder = io.Folder.open_to_edit(path)
  _lock = folder.lock()
  was = load(folder)
  var current = copy was
  current.catch_up(Clock.now())
  save(folder, was, current)
  current
}

fn load(folder: io.Folder) -> Draft {
  bytes = folder.read(file_name) catch io.Error { reason: :missing, .. } { fail Problem.no_show }
  saved = json.decode_saved<Saved>(bytes) catch e { fail Problem.damaged("{e}") }
  Draft.restore(saved) else fail Problem.damaged("its turns don't follow from its answers")
}

fn save(folder: io.Folder, was: Draft, current: Draft) {
  if current.saved() == was.saved() {
    // The last writer may have been killed between its rename and its sync.
    folder.sync()
  } else {
    folder.save(file_name, encode(current))
  }
}

fn encode(current: Draft) -> Text { json.encode(current.saved()) + "\n" }
