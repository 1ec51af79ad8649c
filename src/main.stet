// The `tags` command, which keeps a book in a JSON file and drives the library with it.
import cli
import io
import json { Json }
import system
import ./allocation { Report, Season }
import ./book { Book, flaw_in_json }
import ./land { Name }
import ./ledger { Award }
import ./summary { summarize }

// Shares an association's deer tags among its woodland owners.
type Command =
  | start(book: cli.File, awards: cli.File?)  // make a new book, with any earlier awards
  // form a season's groups and give out its tags
  | allocate(book: cli.File, season: cli.File, Saving)
  // pass on the tags that are unused at midseason
  | reassign(book: cli.File, report: cli.File, Saving)
  // change an owner's name throughout the book
  | rename(book: cli.File, old: NameArgument, new: NameArgument, Saving)
  | show(book: cli.File)  // print the groups, the tags and the credit

// An argument keeps bytes that aren't UTF-8 as escapes, which mustn't end up in the book.
type NameArgument = Name where as_typed(it) is not none, "isn't UTF-8"

fn as_typed(argument: Str) -> Text? { system.raw_name_bytes(argument).into_text() }

data Saving {
  dry_run: Bool,  // print the result without changing the book
}

Command is cli.Cli
Saving is cli.Cli { dry_run as "-n --dry-run" }

data BadFile { message: Text }

// A misspelled field is refused, since skipping one could drop a partnership or some damage.
fn read_input<T: Json + Owned>(file: cli.File) -> T {
  contents = io.read(file.path())
  json.decode_strict<T>(contents) catch e { fail BadFile { message: "{file.path()}: {e}" } }
}

fn decode_book(path: Path, contents: [u8]) -> Book {
  json.decode_saved<Book>(contents) catch e {
    reason = if flaw_in_json(contents) is some(flaw) { "{flaw}" } else { "{e}" }
    fail BadFile { message: "{path} isn't a valid book: {reason}" }
  }
}

fn encode_book(book: Book) -> List<u8> { "{json.pretty(json.encode(book))}\n".into_bytes() }

// Applies a change to the saved book, and returns its summary. Runs that overlap take turns.
fn change_book<E>(path: Path, saving: Saving, change: pure fn(edit Book) fails E) -> Text {
  claim if saving.dry_run { io.update never called }

  if saving.dry_run {
    var book = decode_book(path, io.read(path))
    change(edit book)
    return summarize(book)
  }

  var output = ""
  io.update(path, contents => {
    var book = decode_book(path, contents else fail io.error(path, :missing))
    change(edit book)
    output = summarize(book)
    encode_book(book)
  })

  output
}

// Returns what to print.
fn run(command: Command) -> Text {
  match command {
    :start(path, awards) => {
      book = Book(if awards is some(file) { read_input<List<Award>>(file) } else { [] })
      io.save_new(path.path(), encode_book(book))
      summarize(book)
    }
    :allocate(path, file, saving) => {
      season = read_input<Season>(file)
      change_book(path.path(), saving, (edit book) => book.open_season(season))
    }
    :reassign(path, file, saving) => {
      report = read_input<Report>(file)
      change_book(path.path(), saving, (edit book) => book.reassign(report))
    }
    :rename(path, old_name, new_name, saving) => {
      from = as_typed(old_name) else panic("its type checks that")
      to = as_typed(new_name) else panic("its type checks that")
      change_book(path.path(), saving, (edit book) => book.rename(from, to))
    }
    :show(path) => summarize(decode_book(path.path(), io.read(path.path())))
  }
}

fn report_error(exit_code: u8, message: Str) -> u8 {
  io.report(exit_code, "tags: {system.unquoted_line(message)}")
}

fn main() -> u8 {
  command = cli.read<Command>("tags") catch e { return cli.report(e) }
  output = run(command) catch e {
    return match e {
      io.Error(failure) => report_error(2, failure.unquoted())
      BadFile(bad) => report_error(2, bad.message)
      else => report_error(1, "{e}")
    }
  }

  io.with_stdout(add => add(output)) catch e {
    return report_error(3, "the command worked, but its output was lost: {e}")
  }

  0
}
