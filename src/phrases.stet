// Puts each mark into words for one town, and writes down the arithmetic behind them.
part phrases/coverage, phrases/notes, phrases/proportions, phrases/standings

import ./changes
import ./comparisons
import ./decimals { places_for, places_out_of }
import ./editions { Edition }
import ./exact { Exact }
import ./figures { Figure, Table, Town, Year }
import ./groups { Group, Scope }
import ./marks { Mark, Noun }
import ./meaning
import ./ranks { End }
import ./rates { Rate }
import ./records
import ./shares
import ./style { Style }
import ./support { figure_of }
import ./wording

pub type Verdict = words(Text) | unsupported(reason: Text)

// A verdict on one mark, with the steps that led to it.
pub data Finding { verdict: Verdict, working: List<Text> }

type Unsupported { reason: Text }

// Works on one mark. Each method adds its steps to `working`, and fails with Unsupported. A
// `subject` is the story's town, or a group's total.
type Checker { edition: read Edition, town: read Town, sentence: [Mark], working: List<Text> = [] }

fn refuse_unless_before(since: Int, year: Int) {
  if since >= year { fail Unsupported { reason: "{since} isn't before {year}" } }
}

fn Checker.figure(edit self, subject: Town, measure: Str, year: Int, noun: Noun?) -> Text {
  claim succeeds == (figure_of(subject, measure, year) is not none)
  claim if succeeds {
    meaning.says_figure(result, measure, year, noun, subject, @edition)
  }

  figure = @look_up(subject, measure, year)
  number = @number(figure, places_for(figure, [figure], measure, @edition.style))
  forms = noun else return number
  "{number} {if number == "1" { forms.one } else { forms.many }}"
}

fn Checker.scope_of(self, mark: Mark) -> Scope {
  proved require mark.across() is not none

  mark.scope(@town, @edition.year) else panic("a mark that speaks of a group has a scope")
}

fn Checker.words_for(edit self, mark: Mark) -> Text {
  claim succeeds == support.is_supported(mark, @sentence, @town, @edition)
  claim if succeeds { meaning.says(result, mark, @town, @edition) }
  claim if succeeds and mark is not :town | :region | :year(_) { @working.size > 0 }

  year = @edition.year
  match mark {
    :town => @town.name
    :region => @town.region_name()
    :year(when) => "{when.in_story_of(year)}"
    :figure(measure, when, noun, none) => @figure(@town, measure, when.in_story_of(year), noun)
    :figure(_, when, noun, some(_)) => @group_figure(@scope_of(mark), when.in_story_of(year), noun)
    :change(measure, since, none) => @change(@town, measure, since.in_story_of(year))
    :change(_, since, some(_)) => @group_change(@scope_of(mark), since.in_story_of(year))
    :rank(_, end, _) => @rank(@scope_of(mark), end)
    :ranked(_, _, _) => wording.cardinal(@count_covered(@scope_of(mark)))
    :record(measure, end, none) => @record(@town, measure, end)
    :record(_, end, some(_)) => @group_record(@scope_of(mark), end)
    :share(part, whole) => @share(part, whole)
    :compare(_, _) => @compare(@scope_of(mark))
  }
}

// `sentence` has all the marks in this one's sentence.
pub fn check(mark: Mark, sentence: [Mark], town: Town, edition: Edition) -> Finding {
  claim (result.verdict is :words(_)) == support.is_supported(mark, sentence, town, edition)
  claim if result.verdict is :words(text) { meaning.says(text, mark, town, edition) }

  // Words that come from the figures are never without their working.
  claim if result.verdict is :words(_) and mark is not :town | :region | :year(_) {
    result.working.size > 0
  }

  var checker = Checker { edition, town, sentence }
  verdict = Verdict.words(checker.words_for(mark)) catch e { Verdict.unsupported(e.reason) }
  Finding { verdict, working: checker.working }
}
