// The folder that the painters share. It holds one file, which is replaced whole, and only while
// the folder is locked.
import io
import json
import ./draft { Draft, Saved }
import ./locked { LockedFile }
import ./request { Refusal, Request, recorded_across_deadlines, records_nothing }
import ./show { Show }

pub type Problem = no_show | show_exists | damaged(Text)

pub fn create(path: Path, take show: Show) -> Draft {
  proved require show.is_sound() and show.has_even_deadlines()
  claim never uses files except [io.Folder.open_or_create, LockedFile.of, LockedFile.save_new]
  claim if succeeds {
    result.show == old show
      and any LockedFile.save_new(_, bytes) returned _ { is_file_of(bytes, result) }
  }

  // Nobody starts with an answer, a work or an extension that they didn't give, or with a turn
  // that's closed.
  claim if succeeds {
    result.overdue.count == 0
      and result.overdue.others.size == 0
      and result.entries.size == 0
      and result.extensions.size == 0
      and every answer in result.answers {
        answer.wishes.size == 0 and not answer.is_final and answer.canvas is none
      }
  }

  claim if succeeds {
    every turn in 0..result.answers.size {
      result.deadline(turn) == result.show.original_deadline(turn)
    }
  }

  file = LockedFile.of(io.Folder.open_or_create(path))
  fresh = Draft.new(show)
  file.save_new(encode(fresh)) catch io.Error { reason: :exists, .. } { fail Problem.show_exists }

  fresh
}

// Advances the turns as far as they can go, and submits the request if there is one. What it
// returns is already safe on the disk, and so is any fallback that a refusal speaks of.
pub fn visit(path: Path, request: Request? = none) -> Draft {
  // A time from before the wait for the lock could be from before a deadline that has since passed.
  claim before Clock.now() { io.Folder.lock returned _ }
  claim before load(_) { io.Folder.lock returned _ }

  // Loading a large show takes seconds, which mustn't make an answer late.
  claim before Clock.now() { load never called }

  // The lock is taken only once, so nobody else can come between the load and the save.
  claim io.Folder.lock.calls.size <= 1
  claim never uses files except [io.Folder.open_to_edit, LockedFile.of, load, save]
  claim before save(_, was, _) { last load returned loaded and was == loaded }
  claim before save(_, _, next) {
    last load returned loaded and draft.keeps_used_turns(loaded, next)
  }

  claim before save(_, _, next) {
    last load returned loaded and draft.keeps_final_wishes(loaded, next)
  }

  claim before save(_, was, next) { draft.new_final_wishes_have_room(was, next) }
  claim before save(_, was, next) { draft.sizes_strand_no_work(was, next) }
  claim before save(_, was, next) { draft.keeps_used_lists(was, next) }
  claim before save(_, was, next) { draft.shortens_no_deadline(was, next) }

  // Only the clock closes turns, and only the request changes an answer, a list or a deadline.
  claim before save(_, was, next) {
    last Clock.now returned now
      and draft.counts_overdue_turns(was, next, now)
      and (records_nothing(was, next)
        or (request is some(asked) and asked.is_recorded(was, next, now)))
  }

  claim if succeeds { save(current: result) returned _ }
  claim if succeeds and request is some(asked) and asked.action is not :list(_) {
    any turn: Size { asked.names_turn(result.show, turn) }
  }

  claim if succeeds and request is some(asked) {
    last load returned was and last Clock.now returned now and asked.is_recorded(was, result, now)
  }

  // With only one save, a refused request can't have been saved by another.
  claim save.calls.size <= 1

  // A refusal is true of the saved turns, and a valid answer is never refused.
  claim if fails Refusal(_) {
    request is not none and any save(_, was, next) returned _ { records_nothing(was, next) }
  }

  claim if fails Refusal(refusal) and request is some(asked) {
    any save(_, _, next) returned _ { refusal.is_true(asked, next) }
  }

  claim if fails Refusal(_) and request is some(asked) {
    last load returned was and last Clock.now returned now and not asked.is_valid_answer(was, now)
  }

  // The visit finds no fault with the show, other than what loading it found.
  claim if fails Problem(problem) { load failed Problem(problem) }

  file = LockedFile.of(io.Folder.open_to_edit(path))
  now = Clock.now()
  was = load(file)
  var current = copy was
  current.catch_up(now)
  spec caught_up = current
  if request is some(asked) {
    asked.submit(edit current, now) catch refusal {
      save(file, was, current)
      fail refusal
    }

    // The request met the turns after they'd caught up, but the claims are about the loaded ones.
    proof recorded_across_deadlines(asked, was, caught_up, current, now)
  }

  save(file, was, current)
  current
}

fn load(file: LockedFile) -> Draft {
  claim never uses files except [LockedFile.read]
  claim if succeeds {
    any LockedFile.read returned bytes { decode(bytes) returned result }
  }

  // A show is only called missing if there's no file, and damaged if the file's own bytes are.
  claim if fails Problem(problem) {
    if problem is :no_show {
      any LockedFile.read failed trouble { trouble.reason is :missing }
    } else {
      any LockedFile.read returned bytes { decode(bytes) failed _ }
    }
  }

  bytes = file.read() catch io.Error { reason: :missing, .. } { fail Problem.no_show }
  decode(bytes)
}

// Whatever was saved is read back as it was, and is never refused as damaged.
fn decode(bytes: [u8]) -> Draft {
  claim every current: Draft {
    if is_file_of(bytes, current) { succeeds and result == current }
  }

  saved = json.decode_saved<Saved>(bytes) catch e { fail Problem.damaged("{e}") }
  if saved.show.why_unsound() is some(reason) { fail Problem.damaged(reason) }
  Draft.restore(saved) else fail Problem.damaged("its turns don't follow from its answers")
}

fn save(file: LockedFile, was: Draft, current: Draft) {
  claim never uses files except [LockedFile.save, LockedFile.sync]
  claim before LockedFile.save(_, bytes) { is_file_of(bytes, current) }
  claim if succeeds {
    LockedFile.save returned _ or (has_no_news(was, current) and LockedFile.sync returned _)
  }

  // Looking at a show needs no room on the disk and no right to write, unless a turn moves on.
  claim if has_no_news(was, current) { LockedFile.save never called }

  if current.show == was.show
      and current.answers == was.answers
      and current.entries == was.entries
      and current.extensions == was.extensions
      and current.outcomes == was.outcomes {
    // The last writer may have been killed between its rename and its sync.
    file.sync()
  } else {
    file.save(encode(current))
  }
}

// The two differ at most in how many deadlines they've seen pass.
spec fn has_no_news(was: Draft, current: Draft) -> Bool {
  Saved { ..current.saved(), overdue_count: was.overdue.count, other_overdue: was.overdue.others }
    == was.saved()
}

// The bytes are the draft in JSON.
spec fn is_file_of(bytes: [u8], current: Draft) -> Bool {
  is_utf8(json.unmarked(bytes)) and json.means_as_saved(json.unmarked(bytes), current.saved())
}

fn encode(current: Draft) -> Text {
  claim is_file_of(result, current)

  json.encode(current.saved()) + "\n"
}
