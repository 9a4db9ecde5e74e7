// The command line. Only this module reads files or the clock.
import cli
import io
import system
import time { Date }
import ./dates
import ./grid { Scene }
import ./notice { Notice }
import ./order { Order }
import ./parse
import ./percent { Percent }
import ./refusal { Reason, Refused }
import ./report
import ./saved
import ./strips { Height, Width }

// Collects the cloud-free parts of satellite passes until a mapping order is covered.
type Command =
  | new(order: cli.File, region: cli.FileOrDash, New)  // start an order for a region
  | add(order: cli.File, scenes: SceneFiles)  // feed in scenes and their cloud masks
  | advance(order: cli.File, date: Date)  // move on to a day that had no pass
  | rewind(order: cli.File, date: Date)  // go back to an earlier day, after a wrong date
  | withdraw(order: cli.File, scene: Text)  // take back a scene that was wrong
  | close(order: cli.File, Close)  // settle for the day when the most cells were covered
  | resume(order: cli.File)  // open a closed order again
  | status(order: cli.File)  // count the covered and outstanding cells
  | best(order: cli.File)  // count them on the day when the most were covered
  | map(order: cli.File)  // draw the covered (o) and outstanding (#) cells
  | strips(order: cli.File, Strips)  // list the strips to request next as CSV
  | deliver(order: cli.File)  // list a completed or closed order's scenes as CSV

type SceneFiles = List<cli.FileOrDash> where it.size > 0

data New {
  days: u32 = 30,  // the most days between any two pictures
}

data Close {
  at_least: Percent?,  // refuse if less than this share of the cells is covered
}

data Strips {
  width: Width = 10,       // the most columns in a strip
  bridge: u32 = 0,         // run a strip on through up to N rows that have no gap
  min_height: Height = 1,  // lengthen strips to N rows, joining any that would share a gap
  on: Date?,               // include the cells that will have reopened by this day
}

Command is cli.Cli
New is cli.Cli
Close is cli.Cli { at_least as "--at-least PERCENT" }
Strips is cli.Cli { on as "--on DATE" }

// An order's file is only ever written by these two.
claim never uses files except [files.read, create, change_with_notices]

fn create(file: cli.File, created: Order) {
  claim never uses files except [io.save_new]  // It can't replace an order that's there.

  io.save_new(file.path(), saved.encode(created))
}

// Applies `step` while other runs wait, saves the result, and describes it. If the order
// refuses, the message says that it can't do what `attempt` names.
fn change_with_notices(
  file: cli.File,
  attempt: Str,
  step: pure fn(edit Order) -> List<Notice> fails Reason,
) -> Text {
  // Whatever the step is, what's saved is the order that was read, or one that it may become.
  claim before saved.encode(now) { last decode returned was and may_become(was, now) }

  var description = ""
  io.update(file.path(), contents => {
    var current = decode(file, contents else fail io.error(file.path(), :missing))
    before = current.shown().states()
    notices = step(edit current) catch reason { fail reason.refusing(attempt) }
    description = report.change(before, current, notices)
    saved.encode(current).into_bytes()
  })

  description
}

// The same, for every step but a feed, which alone has notices about scenes.
fn change(file: cli.File, attempt: Str, step: pure fn(edit Order) fails Reason) -> Text {
  change_with_notices(file, attempt, (edit current) => {
    step(edit current)
    []
  })
}

spec fn may_become(was: Order, now: Order) -> Bool {
  now.span == was.span
    and now.coverage.region == was.coverage.region
    and if was.is_complete() { identical(now, was) }
}

spec fn is_no_earlier(was: Order, now: Order) -> Bool {
  if was.today is some(day) { dates.is_on_or_after(now.today, day) }
}

fn load(file: cli.File) -> Order { decode(file, io.read(file.path())) }

fn decode(file: cli.File, contents: [u8]) -> Order {
  saved.decode(contents) catch e {
    fail Refused { message: "{file.text()} isn't a readable order: {e.reason}" }
  }
}

fn read_input<T: Owned>(file: cli.FileOrDash, reader: fn(Str) -> T fails parse.Mistake) -> T {
  contents = io.reader_or_stdin(file.path()).read_all()

  // A byte that isn't UTF-8 can only pass in a comment.
  reader(contents.utf8_lossy()) catch e {
    fail Refused { message: "{file.text()}:{e.line_number}: {e.problem.message}" }
  }
}

// A mistyped year would age every scene. The one day's grace is for time zones.
fn is_in_future(day: Date) -> Bool { time.days_between(time.date(Clock.now()), day) > 1 }

// For input that's refused before the order is read. Correcting it won't help if that's closed.
fn also_if_closed(file: cli.File, message: Str) -> Refused {
  current = load(file) catch _ { return Refused { message } }
  if not current.is_closed() { return Refused { message } }
  Refused { message: "{message}, and {Reason.closed.words()}" }
}

fn read_feed(scene_files: [cli.FileOrDash]) -> List<Scene> {
  var scenes = List<Scene>()
  for scene_file in scene_files { scenes.append(read_input(scene_file, parse.scenes)) }
  if scenes.max_by(scene => scene.taken) is some(newest) and is_in_future(newest.taken) {
    fail Refused { message: "scene {newest.name} is dated {newest.taken}, which is in the future" }
  }

  scenes
}

fn add(file: cli.File, scene_files: [cli.FileOrDash]) -> Text {
  scenes = read_feed(scene_files) catch Refused(refused) {
    fail also_if_closed(file, refused.message)
  }

  // The parser proves that its masks are well drawn, but that isn't known inside the closure.
  // allow(slow-guard): it runs once, and takes one pass over masks that have just been parsed.
  change_with_notices(file, "add", (edit current) => current.feed(scenes))
}

fn advance(file: cli.File, day: Date) -> Text {
  if is_in_future(day) { fail also_if_closed(file, "{day} is in the future") }
  change(file, "advance to {day}", (edit current) => current.advance(day))
}

fn list_strips(file: cli.File, options: Strips) -> Text {
  var ahead = load(file)
  attempt = if options.on is some(day) { "list strips on {day}" } else { "list strips" }
  ahead.look_ahead(options.on) catch reason { fail reason.refusing(attempt) }
  report.requests(ahead, options.width, options.bridge, options.min_height)
}

// Returns what to print.
fn run(command: Command) -> Text {
  claim if command is :status(_) | :best(_) | :map(_) | :strips(_, _) | :deliver(_) {
    create never called and change_with_notices never called
  }

  // A saved order's day only goes back if it completes or is rewound.
  claim before saved.encode(now) {
    command is :new(_, _, _) | :rewind(_, _)
      or (last decode returned was and (now.is_complete() or is_no_earlier(was, now)))
  }

  // Only `resume` saves an order that was closed, and only `close` saves one that is.
  claim before saved.encode(now) {
    (command is :close(_, _)) == now.is_closed()
      and (command is :new(_, _, _)
        or (last decode returned was
          and (command is :resume(_)) == was.is_closed()
          and if command is :close(_, _) | :resume(_) { order.differ_only_in_offer(was, now) }))
  }

  // An open order's strips are those of the very day that was asked for.
  claim before report.requests(listed, _, _, _) {
    if command is :strips(_, asked) and asked.on is some(day) {
      listed.is_complete() or listed.today == day
    }
  }

  match command {
    :new(file, region_file, options) => {
      created = Order.new(read_input(region_file, parse.region), options.days)
      create(file, created)
      report.summary(created)
    }
    :add(file, scene_files) => add(file, scene_files)
    :advance(file, day) => advance(file, day)
    :rewind(file, day) => change(file, "rewind to {day}", (edit current) => current.rewind(day))
    :withdraw(file, name) =>
      change(file, "withdraw {name}", (edit current) => current.withdraw(name))
    :close(file, options) => {
      at_least = options.at_least else Percent { hundredths: 0 }
      change(file, "close", (edit current) => current.close(at_least))
    }
    :resume(file) => change(file, "resume", (edit current) => current.resume())
    :status(file) => report.summary(load(file))
    :best(file) => report.best(load(file))
      else fail Refused { message: "no day has a covered cell" }
    :map(file) => report.map(load(file))
    :strips(file, options) => list_strips(file, options)
    :deliver(file) => report.delivery(load(file))
      else fail Refused { message: "{file.text()} isn't complete yet" }
  }
}

pub fn main() -> u8 {
  command = cli.read<Command>("clearsky") catch e { return cli.report(e) }
  output = run(command) catch e {
    return match e {
      Refused(refused) => io.report(1, "clearsky: {system.unquoted_line(refused.message)}")
      io.Error(failure) => io.report(2, "clearsky: {failure}")
    }
  }

  io.with_stdout(print => print(output)) catch e {
    return io.report(3, "clearsky: the command was done, but its output was lost: {e}")
  }

  0
}
