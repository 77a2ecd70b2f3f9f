// walls FOLDER COMMAND
//
// Runs the painters' turn-by-turn choice of wall space, through a folder that they share.
import cli
import io
import system
import zone
import ./deadlines { Deadline }
import ./draft
import ./folder
import ./report
import ./request { Refusal, Request, Wish, find_painter, find_turn, is_painter }
import ./show { Name, Rounds, Show, Wall }
import ./space { Canvas, Cm }
import ./watch
import ./work { Title }

claim never uses files except [files.read, folder.create, folder.visit]

// The folder is only ever given what the command line says.
claim before folder.visit(_, request) {
  any cli.read<Options>(_, _, _, _, _) returned options { options.command.asks_for(request) }
}

claim before folder.create(_, show) {
  any cli.read<Options>(_, _, _, _, _) returned options {
    options.command is :init(setup) and setup.describes(show)
  }
}

// Lets painters choose wall space in turn. Lengths are in whole centimetres.
data Options { folder: cli.File, command: Command }

type Command =
  | init(Setup)  // start a show in the folder
  // rank stretches, best first, each WALL or WALL:LEFT-RIGHT
  | wish(painter: Text, round: Int, stretches: Wishes, WishOptions)
  | canvas(painter: Text, round: Int, size: Canvas)  // give the canvas's size, as WIDTHxHEIGHT
  | pass(painter: Text, round: Int)                  // give up a turn
  // give a turn a later deadline, such as 2027-06-05T09:00:00+02:00
  | extend(painter: Text, round: Int, deadline: Deadline)
  // add a work to a painter's list, or replace it, with stretches as for wish
  | work(painter: Text, title: Title, size: Canvas, stretches: Wishes, WorkOptions)
  | withdraw(painter: Text, title: Text)  // take a work off a painter's list
  | works(painter: Text)                  // print a painter's list
  | status                                // list the turns, and what each got or is waiting for
  | plan                                  // print the hanging plan
  | watch                                 // print each turn as it's used, until the plan is final

data Setup {
  walls: Walls,             // a wall, in the order that the fallback should try them
  painters: Painters,       // a painter, in the order of the first round
  rounds: Rounds = 1,       // how many turns each painter has
  gap: Cm,                  // the least space between two canvases
  standard_canvas: Canvas,  // what the fallback hangs for a painter who gave no size
  first_deadline: Moment,   // the first turn's deadline, such as 2027-06-04T18:00:00+02:00
  turn_time: TurnTime,      // the time from each deadline to the next, such as 24h
}

data WishOptions {
  is_final: Bool,   // promise to hang here or nowhere, so that later turns needn't wait
  canvas: Canvas?,  // the canvas's size
}

data WorkOptions {
  or_nearest: Bool,  // if no wish has room, hang as near as possible, without waiting
}

type Wishes = List<Wish> where it.size > 0
type TurnTime = Duration where it >= 0s, "can't be negative"
type Walls = List<Wall> where it.size > 0, "is needed"
type Painters = List<Name> where it.size > 0, "is needed"

Options is cli.Cli { folder as "FOLDER", command as "COMMAND" }

Setup is cli.Cli {
  walls as "--wall NAME:LENGTHxHEIGHT"
  painters as "--painter NAME"
  gap as "--gap CM"
  standard_canvas as "--standard-canvas WIDTHxHEIGHT"
}

WishOptions is cli.Cli { is_final as "--final", canvas as "--canvas WIDTHxHEIGHT" }

WorkOptions is cli.Cli { or_nearest as "--or-nearest" }

spec fn Command.asks_for(self, request: Request?) -> Bool {
  match self {
    :wish(painter, round, wishes, options) => request == Request {
      painter,
      action: :answer(round, :wishes(wishes, options.is_final, options.canvas)),
    }
    :canvas(painter, round, size) => request
      == Request { painter, action: :answer(round, :canvas(size)) }
    :pass(painter, round) => request == Request { painter, action: :answer(round, :pass) }
    :extend(painter, round, deadline) => request
      == Request { painter, action: :extend(round, deadline) }
    :work(painter, title, size, wishes, options) => request
      == Request { painter, action: :list(:put(title, size, wishes, options.or_nearest)) }
    :withdraw(painter, title) => request == Request { painter, action: :list(:withdraw(title)) }
    :works(painter) => request == Request { painter, action: :list(none) }
    :init(_) | :status | :plan | :watch => request is none
  }
}

spec fn Setup.describes(self, show: Show) -> Bool {
  show.walls == @walls
    and show.painters == @painters
    and show.rounds == @rounds
    and show.gap == @gap
    and show.standard_canvas == @standard_canvas
    and show.first_deadline == @first_deadline
    and show.turn_time == @turn_time
}

const exit_refused: u8 = 1
const exit_usage: u8 = 2
const exit_trouble: u8 = 3

type BadSetup { reason: Text }

fn start_show(path: Path, take setup: Setup) -> draft.Draft {
  Setup { walls, painters, rounds, gap, standard_canvas, first_deadline, turn_time } = take setup
  show = Show { walls, painters, rounds, gap, standard_canvas, first_deadline, turn_time }
  if show.why_cannot_start(Clock.now()) is some(reason) { fail BadSetup { reason } }
  folder.create(path, show)
}

// Submits a painter's request, and prints the turn or the list that it named.
fn submit(path: Path, request: Request) {
  claim if succeeds { folder.visit returned _ }
  claim (fails Refusal(_)) == (folder.visit failed Refusal(_))
  claim never fails folder.Problem(:show_exists)
  claim before report.turn_line(shown, turn) {
    folder.visit returned shown and request.names_turn(shown.show, turn)
  }

  claim before report.deadline_line(shown, turn, _) {
    folder.visit returned shown and request.names_turn(shown.show, turn)
  }

  claim before report.works(shown, painter) {
    folder.visit returned shown and is_painter(shown.show, painter, request.painter)
  }

  // Only an extension prints a time. An unknown time zone is a bad command line, so it has to be
  // found before anything is saved.
  local = if request.action is :extend(_, _) {
    zone.local(system.time_zone())
  } else {
    zone.Zone.new_utc()
  }

  current = folder.visit(path, request)
  show = current.show
  io.write_stdout(match request.action {
    :answer(round, _) => report.turn_line(current, find_turn(show, request.painter, round))
    :list(_) => report.works(current, find_painter(show, request.painter))
    :extend(round, _) =>
      report.deadline_line(current, find_turn(show, request.painter, round), local)
  })
}

// Nothing is printed while the folder is locked, so a slow reader can't hold up other painters.
fn run(path: Path, take command: Command) {
  match take command {
    :init(setup) => {
      local = zone.local(system.time_zone())
      io.write_stdout(report.status(start_show(path, setup), local))
    }
    :wish(painter, round, wishes, options) => submit(path, Request {
      painter,
      action: :answer(round, :wishes(wishes, options.is_final, options.canvas)),
    })
    :canvas(painter, round, size) =>
      submit(path, Request { painter, action: :answer(round, :canvas(size)) })
    :pass(painter, round) => submit(path, Request { painter, action: :answer(round, :pass) })
    :extend(painter, round, deadline) =>
      submit(path, Request { painter, action: :extend(round, deadline) })
    :work(painter, title, size, wishes, options) => submit(path, Request {
      painter,
      action: :list(:put(title, size, wishes, options.or_nearest)),
    })
    :withdraw(painter, title) => submit(path, Request { painter, action: :list(:withdraw(title)) })
    :works(painter) => submit(path, Request { painter, action: :list(none) })
    :plan => io.write_stdout(report.plan(folder.visit(path)))
    :watch => watch.follow(path)
    :status => io.write_stdout(report.status(folder.visit(path), zone.local(system.time_zone())))
  }
}

fn complain(exit_code: u8, message: Str) -> u8 {
  io.report(exit_code, "walls: {system.unquoted_line(message)}")
}

fn main() -> u8 {
  // A painter's command only ends with 0 if it was saved, and with 1 if it was refused.
  claim after cli.read<Options>(_, _, _, _, _) returned options {
    if options.command is :wish(_, _, _, _) | :canvas(_, _, _) | :pass(_, _) | :extend(_, _, _)
        or options.command is :work(_, _, _, _, _) | :withdraw(_, _) | :works(_) {
      (result != 0 or folder.visit returned _)
        and (result == exit_refused) == (folder.visit failed Refusal(_))
    }
  }

  options = cli.read<Options>("walls") catch e { return cli.report(e) }
  name = options.folder.text()
  run(options.folder.path(), options.command) catch e {
    return match e {
      Refusal(refusal) => complain(exit_refused, "refused: {report.refusal_text(refusal)}")
      BadSetup(setup) => complain(exit_usage, setup.reason)
      zone.UnknownZone(unknown) => complain(exit_usage, "{unknown}")
      folder.Problem(:show_exists) => complain(exit_refused, "{name} already has a show")
      folder.Problem(:no_show) => complain(exit_trouble, "{name} has no show; start one with init")
      folder.Problem(:damaged(why)) =>
        complain(exit_trouble, "the show in {name} is damaged: {why}")
      watch.Lost(lost) =>
        complain(exit_trouble, "{name} {lost.words}, so watch has ended; start it again")
      io.Error(trouble) => complain(exit_trouble, "{trouble}")
    }
  }

  0
}
