// The output folder. It's built aside and swapped in whole, so a story is never beside a sheet from
// another run, and a town that has left the table leaves no story behind.
import file_trees
import io
import system

const stories = "stories"
const checks = "checks"
pub const report_name = "dropped.csv"

pub data TownFiles { key: Text, story: Text, sheet: Text }

// A run writes stories and sheets in pairs, so one without its partner is somebody else's file.
fn is_ours(name: Str, files: Set<Text>) -> Bool {
  (top, some(file)) = name.cut('/') else return name == report_name
  (top == stories or top == checks)
    and files.has("{stories}/{file}")
    and files.has("{checks}/{file}")
}

// Returns the name of something in the folder that no run would have written, if there is one.
pub fn find_stranger(folder: Path) -> Text? {
  if not io.exists(folder) { return none }
  entries = io.walk(folder, below => below == stories or below == checks)
  files = Set.of(entries.filter(entry => entry.stat.kind is :file).map(entry => entry.name))
  stranger = try entries.first_where(entry => match entry.stat.kind {
    :folder => entry.name != stories and entry.name != checks
    :file => not is_ours(entry.name, files)
    else => true
  })

  stranger.name
}

pub fn save(folder: Path, towns: [TownFiles], report: Str, replace: Bool) {
  options = system.TreeOptions {
    max_total_bytes: Size.largest(),
    max_entries: Size.largest(),
    mode: 0o666,
    allow_empty_target: true,
    replace_target: replace,
  }

  file_trees.save_tree_with(folder, options, (edit tree) => {
    for town in towns {
      tree.add_file("{stories}/{town.key}.txt", add => add(town.story))
      tree.add_file("{checks}/{town.key}.txt", add => add(town.sheet))
    }

    tree.add_file(report_name, add => add(report))
  })
}
