// The output folder. It's built aside and swapped in whole, so a story is never beside a sheet from
// another run, and a town that has left the table leaves no story behind.
import file_trees
import io
import system
import ./names
import ./reports

const stories = "stories"
const checks = "checks"
pub const report_name = "dropped.csv"

pub data TownFiles { key: Text, story: Text, sheet: Text }

fn story_name(key: Str) -> Text { "{stories}/{key}.txt" }
fn sheet_name(key: Str) -> Text { "{checks}/{key}.txt" }

// The files that an earlier run left. A name alone proves nothing, since anybody may have a
// dropped.csv, and neither does a heading, which a copy has too. So a sheet is known by a heading
// for the town that it's named after, a story by its sheet, and the report by there being a story.
fn earlier_files(entries: [io.WalkEntry]) -> Set<Text> {
  files = Set.of(entries.filter(entry => entry.stat.kind is :file).map(entry => entry.name))
  var earlier = Set<Text>()
  for entry in entries {
    key = entry.name.trim_prefix("{checks}/").trim_suffix(".txt")
    is_paired =
      entry.name == sheet_name(key) and files.has(entry.name) and files.has(story_name(key))
    if not is_paired { continue }
    sheet = io.read(entry.path).utf8_lossy()
    if reports.town_of(sheet) is some(town) and names.town_key(town) == key {
      earlier.extend([story_name(key), sheet_name(key), report_name])
    }
  }

  earlier
}

// Returns the name of something in the folder that no run wrote, if there is one.
fn find_stranger(folder: Path) -> Text? {
  if not io.exists(folder) { return none }
  entries = io.walk(folder, below => below == stories or below == checks)
  earlier = earlier_files(entries)
  stranger = try entries.first_where(entry => match entry.stat.kind {
    :folder => entry.name != stories and entry.name != checks
    :file => not earlier.has(entry.name)
    else => true
  })

  stranger.name
}

// Something in the folder that no run wrote.
pub data Stranger { name: Text }

pub fn refuse_strangers(folder: Path) {
  claim if succeeds { last find_stranger(folder) returned none }

  if find_stranger(folder) is some(name) { fail Stranger { name } }
}

pub fn save(folder: Path, towns: [TownFiles], report: Str, replace: Bool) {
  options = system.TreeOptions {
    max_total_bytes: Size.largest(),
    max_entries: Size.largest(),
    mode: 0o666,
    allow_empty_target: true,
    replace_target: replace,
  }

  file_trees.save_tree_with(folder, options, (edit tree) => {
    for town in towns {
      tree.add_file(story_name(town.key), add => add(town.story))
      tree.add_file(sheet_name(town.key), add => add(town.sheet))
    }

    tree.add_file(report_name, add => add(report))

    // Writing many towns takes a while, so look again as late as possible.
    refuse_strangers(folder)
  })
}
