// The folder that the painters share. It holds one file, which is replaced whole, and only while
// the folder is locked. The kernel drops the lock however a process ends, so it's never left stale.
import io
import json
import ./draft { Draft, Saved }
import ./request { Request }
import ./show { Show }

const file_name = "turns.json"

pub type Problem = no_show | show_exists | damaged(Text)

pub fn create(path: Path, take show: Show) -> Draft {
  proved require show.has_distinct_names() and show.has_even_deadlines()

  folder = io.Folder.open_or_create(path)
  _lock = folder.lock()
  fresh = Draft.new(show)
  folder.save_new(file_name, encode(fresh)) catch io.Error { reason: :exists, .. } {
    fail Problem.show_exists
  }

  fresh
}

// Advances the turns as far as they can go, and submits the request if there is one. What it
// returns is already safe on the disk, and so is any fallback that a refusal speaks of.
pub fn visit(path: Path, request: Request? = none) -> Draft {
  // A time from before the wait for the lock could be from before a deadline that has since passed.
  claim before Clock.now() { io.Folder.lock returned _ }
  claim before load(_) { io.Folder.lock returned _ }
  claim before save(_, _, next) {
    last load returned loaded and draft.keeps_used_turns(loaded, next)
  }

  claim before save(_, _, next) {
    last load returned loaded and draft.keeps_final_wishes(loaded, next)
  }

  claim if succeeds { save(current: result) returned _ }

  folder = io.Folder.open_to_edit(path)
  _lock = folder.lock()
  was = load(folder)
  var current = copy was
  now = Clock.now()
  current.catch_up(now)
  if request is some(asked) {
    asked.submit(edit current, now) catch refused {
      save(folder, was, current)
      fail refused
    }
  }

  save(folder, was, current)
  current
}

fn load(folder: io.Folder) -> Draft {
  bytes = folder.read(file_name) catch io.Error { reason: :missing, .. } { fail Problem.no_show }
  decode(bytes)
}

// Whatever was saved is read back as it was, and is never refused as damaged.
fn decode(bytes: [u8]) -> Draft {
  claim every current: Draft {
    if is_file_of(bytes, current) { succeeds and result == current }
  }

  saved = json.decode_saved<Saved>(bytes) catch e { fail Problem.damaged("{e}") }
  Draft.restore(saved) else fail Problem.damaged("its turns don't follow from its answers")
}

fn save(folder: io.Folder, was: Draft, current: Draft) {
  if current.saved() == was.saved() {
    // The last writer may have been killed between its rename and its sync.
    folder.sync()
  } else {
    folder.save(file_name, encode(current))
  }
}

// The bytes are the draft in JSON.
spec fn is_file_of(bytes: [u8], current: Draft) -> Bool {
  is_utf8(json.unmarked(bytes)) and json.means_as_saved(json.unmarked(bytes), current.saved())
}

fn encode(current: Draft) -> Text {
  claim is_file_of(result, current)

  json.encode(current.saved()) + "\n"
}
