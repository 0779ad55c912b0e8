// localstories ARTICLE FIGURES: the command line, the files and the exit codes.
import cli
import io
import system
import ./article
import ./figures { Year }
import ./mistake { Mistake }
import ./names
import ./phrases { Edition }
import ./reports
import ./story

// Fills an article with each town's figures, and writes a checking sheet for every story.
data Options {
  article: cli.File,
  figures: cli.File,
  town: Text,   // print this town's story and sheet
  year: Year?,  // the year to write about, if not the table's latest
}

Options is cli.Cli {
  article as "ARTICLE", figures as "FIGURES", town as "--town NAME", year as "--year YEAR"
}

// Why a run stopped, with its exit code and the message for the user.
type Stop { code: u8, message: Text }

const mistake_in_input: u8 = 1
const cannot_start: u8 = 2
const cannot_write: u8 = 3

fn read_input<T: Owned>(file: cli.File, parse: fn(Str) -> T fails Mistake) -> T {
  text = io.read_text(file.path()) catch e { fail Stop { code: cannot_start, message: "{e}" } }
  parse(text.trim_prefix("\u{feff}")) catch e {
    fail Stop { code: mistake_in_input, message: "{file.text()}:{e.line}: {e.message}" }
  }
}

fn story_year(wanted: Year?, years: Set<Year>) -> Year {
  year = wanted else return years.keys().max() else panic("a table has at least one row")
  if not years.has(year) {
    fail Stop { code: cannot_start, message: "the table has no rows for {year}" }
  }

  year
}

fn print(text: Str) {
  io.with_stdout(add => add(text)) catch e {
    fail Stop { code: cannot_write, message: "the output is incomplete: {e.text()}" }
  }
}

fn preview(name: Str, source: article.Article, edition: Edition) {
  key = names.town_key(name)
  town = edition.table.towns.first_where(other => other.key == key)
    else fail Stop { code: cannot_start, message: "the table has no town named {name}" }
  local = story.write(source, town, edition)
  print("{local.text()}\n----\n{reports.checking_sheet(local, edition.year)}")
}

fn run(options: Options) {
  source = read_input(options.article, text => article.read(text))
  table = read_input(options.figures, text => figures.read(text, source.measures()))
  edition = Edition { year: story_year(options.year, table.years), table }
  preview(options.town, source, edition)
}

fn main() -> u8 {
  options = cli.read<Options>("localstories") catch e { return cli.report(e) }
  run(options) catch stop {
    return io.report(stop.code, "localstories: {system.unquoted_line(stop.message)}")
  }

  0
}
