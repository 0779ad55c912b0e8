// localstories ARTICLE FIGURES: the command line, the files and the exit codes.
import cli
import error
import io
import system
import ./article
import ./editions { Edition }
import ./figures { Year }
import ./folder
import ./mistake { Mistake }
import ./names
import ./reports
import ./story
import ./style

// The output folder is all that's ever written, and only once it's been found to hold no stranger.
claim before folder.save(out, _, _, _) { last folder.refuse_strangers(out) returned _ }
claim never uses files except [files.read, folder.save]

// Fills an article with each town's figures, and writes a checking sheet for every story.
data Options {
  article: cli.File,
  figures: cli.File,
  out: cli.File?,    // write every town's story and sheet in this folder
  replace: Bool,     // let --out replace an earlier run's folder
  town: Text?,       // print just this town's story and sheet
  style: cli.File?,  // the desk's own thresholds and words
  year: Year?,       // the year to write about, if not the table's latest
} where (out is none) != (town is none), "give either --out or --town"

Options is cli.Cli {
  article as "ARTICLE",
  figures as "FIGURES",
  out as "--out FOLDER",
  town as "--town NAME",
  style as "--style FILE",
  year as "--year YEAR"
}

// Why a run stopped, with its exit code and the message for the user.
type Stop { code: u8, message: Text }

const mistake_in_input: u8 = 1
const cannot_start: u8 = 2
const cannot_write: u8 = 3

fn mistake_in(file: cli.File, mistake: Mistake) -> Stop {
  Stop { code: mistake_in_input, message: "{file.text()}:{mistake.line}: {mistake.message}" }
}

fn read_input<T: Owned>(file: cli.File, parse: fn(Str) -> T fails Mistake) -> T {
  text = io.read_text(file.path()) catch e { fail Stop { code: cannot_start, message: "{e}" } }
  parse(text.trim_prefix("\u{feff}")) catch e { fail mistake_in(file, e) }
}

// A mark couldn't tell a rate from a column of the same name. Either file may be the one to mend.
fn refuse_shared_names(options: Options, desk: style.Style, header: figures.Header) {
  style_file = options.style else return
  for name, rate in desk.rates {
    if not header.columns.has(name) { continue }
    column = "{options.figures.text()}:{header.line}"
    fail mistake_in(style_file, Mistake {
      line: rate.line,
      message: "{name} is a rate here, and a column at {column}: rename one of them",
    })
  }
}

fn story_year(wanted: Year?, years: Set<Year>) -> Year {
  year = wanted else return years.keys().max() else panic("a table has at least one row")
  if not years.has(year) {
    fail Stop { code: cannot_start, message: "the table has no rows for {year}" }
  }

  year
}

fn print(text: Str) {
  io.with_stdout(add => add(text)) catch e {
    fail Stop { code: cannot_write, message: "the output is incomplete: {e.text()}" }
  }
}

fn preview(name: Str, source: article.Article, edition: Edition) {
  key = names.town_key(name)
  town = edition.table.towns.first_where(other => other.key == key)
    else fail Stop { code: cannot_start, message: "the table has no town named {name}" }
  local = story.write(source, town, edition)
  print("{local.text()}\n----\n{reports.checking_sheet(local, edition.year)}")
}

fn refusal(out: cli.File, stranger: folder.Stranger) -> Stop {
  Stop { code: cannot_start, message: "{out.text()} holds {stranger.name}, which no run wrote" }
}

fn publish(out: cli.File, replace: Bool, source: article.Article, edition: Edition) {
  folder.refuse_strangers(out.path()) catch e {
    fail match e {
      folder.Stranger(stranger) => refusal(out, stranger)
      io.Error(reason) => Stop { code: cannot_start, message: "{reason}" }
    }
  }

  stories = edition.table.towns.map(town => story.write(source, town, edition))
  files = stories.map(local => folder.TownFiles {
    key: local.key,
    story: local.text(),
    sheet: reports.checking_sheet(local, edition.year),
  })

  folder.save(out.path(), files, reports.dropped_sentences(stories), replace) catch e {
    fail match e {
      folder.Stranger(stranger) => refusal(out, stranger)
      error.Error(reason) if reason.code == "exists" and not replace => Stop {
        code: cannot_start,
        message: "{out.text()} holds an earlier run: add --replace",
      }
      error.Error(reason) => Stop {
        code: cannot_write,
        message: "can't write {out.text()}: {reason.detail()}",
      }
      io.Error(reason) => Stop { code: cannot_write, message: "can't write {out.text()}: {reason}" }
    }
  }

  dropped = stories.sum(local => local.drop_count())
  print("Wrote {stories.size.with_noun("story", "stories")} for {edition.year} in {out.text()}.\n")
  if dropped > 0 {
    print("Dropped {dropped.with_noun("sentence", "sentences")}: see {folder.report_name} there.\n")
  }
}

fn run(options: Options) {
  source = read_input(options.article, text => article.read(text))
  desk = if options.style is some(file) {
    read_input(file, text => style.read(text, source.measures()))
  } else {
    style.house()
  }

  source.check_measures(desk) catch e { fail mistake_in(options.article, e) }
  columns = desk.columns_for(source.measures())
  table = read_input(options.figures, text => figures.read(text, columns, source.needs_regions()))
  refuse_shared_names(options, desk, table.header)
  edition = Edition(table, desk, story_year(options.year, table.years), source.marks())
  if options.town is some(name) { preview(name, source, edition) }
  if options.out is some(out) { publish(out, options.replace, source, edition) }
}

fn main() -> u8 {
  options = cli.read<Options>("localstories") catch e { return cli.report(e) }
  run(options) catch stop {
    return io.report(stop.code, "localstories: {system.unquoted_line(stop.message)}")
  }

  0
}
