// between-shows WEEK [OUT] [--rest HOURS] [--keep FILE]
//
// Plans the links for the week in one folder, and writes the scripts and playout list to another.
import cli
import file_trees
import io
import system
import ./document { Document }
import ./input
import ./paperwork
import ./planner
import ./sheets { Sheet }
import ./summary
import ./warnings

// Only `save` changes anything on disk, and it never asks to replace a folder that has files in it.
claim never uses files except [
  files.read,
  file_trees.save_tree_with,
  file_trees.TreeWriter.add_file,
]

claim never uses file_trees.save_tree_with except [save]
claim before file_trees.save_tree_with(_, options, _) { not options.replace_target }

// What's saved is the paperwork for the whole plan of the week that was read.
claim before save(_, documents) {
  last input.parse returned given
    and last planner.plan(planned, _) returned links
    and last paperwork.documents(listed, written_for) returned written
    and planned == given.week
    and listed == links
    and identical(written_for, given.week)
    and documents == written
}

// Writes the announcements between a week of children's programmes.
//
// Exits with 0 if every gap is filled, 1 if some aren't, 2 for a mistake in the input, and 3 if
// OUT can't be written.
data Options {
  // a folder with schedule.csv, gaps.csv, voices.csv, phrases.csv and any recorded.csv
  week: cli.File,
  out: cli.File?,   // a new folder for the scripts and playout list; leave it out to try a week
  rest: Hours = 3,  // hours that a feed goes before it plays a recording again
  keep: cli.File?,  // an earlier playout list, whose recordings stay wherever they still suit
}

type Hours = Int where 0 <= it <= 7 * 24  // At the most, nothing is repeated all week.

Options is cli.Cli {
  week as "WEEK", out as "OUT", rest as "--rest HOURS", keep as "--keep FILE"
}

fn read_files(folder: Path, keep: Path?) -> input.Files {
  input.Files {
    schedule: read_sheet(folder, "schedule.csv"),
    gaps: read_sheet(folder, "gaps.csv"),
    voices: read_sheet(folder, "voices.csv"),
    phrases: read_sheet(folder, "phrases.csv"),
    recorded: read_optional_sheet(folder, "recorded.csv"),
    earlier: keep.map(path => Sheet { name: "{path}", text: io.read_text(path) }),
  }
}

fn read_sheet(folder: Path, name: Str) -> Sheet {
  Sheet { name, text: io.read_text("{folder}/{name}") }
}

fn read_optional_sheet(folder: Path, name: Str) -> Sheet? {
  read_sheet(folder, name) catch io.Error { reason: :missing, .. } { return none }
}

// The folder appears whole or not at all, so a playout list is never beside another run's scripts.
// It has to be new or empty, since announcers may have recorded from what's in it.
fn save(folder: Path, documents: [Document]) {
  options = system.TreeOptions {
    max_total_bytes: Size.largest(),
    mode: 0o666,
    allow_empty_target: true,
  }

  file_trees.save_tree_with(folder, options, tree => {
    for document in documents {
      tree.add_file(document.name, fill: add => add(document.text))
    }
  })
}

fn report(exit_code: u8, message: Str) -> u8 {
  io.report(exit_code, "between-shows: {system.unquoted_line(message)}")
}

fn main() -> u8 {
  options = cli.read<Options>("between-shows") catch e { return cli.report(e) }
  files = read_files(options.week.path(), options.keep?.path()) catch e {
    return report(2, e.unquoted())
  }

  given = input.parse(files) catch mistake { return report(2, "{mistake}") }
  week = given.week
  for warning in warnings.find(week, given.stray_pins) {
    io.print_error("between-shows: warning: {warning}")
  }

  links = planner.plan(week, 1h * options.rest)
  if options.out is some(out) {
    save(out.path(), paperwork.documents(links, week)) catch e {
      return report(3, "can't create the folder {out.path()}: {e}")
    }
  }

  for line in summary.lines(links, week) { Console.print(line) }
  if links.all(link => link.outcome is :filled(_)) { 0 } else { 1 }
}
