// The output folder. It's replaced whole, so that a sheet from an earlier run can never go on
// offering a call that has since been skipped.
import error
import file_trees
import io
import system

// Lists the sheets that a run wrote, which are all that the next run may remove.
const manifest_name = ".sailings"

// The folder holds something that this program didn't write.
pub data NotOurs { name: Text }

// `fill` is given a function that adds a sheet, by its name and its contents.
pub fn replace(folder: Path, fill: fn(fn(Str, Str) fails error.Error) fails error.Error) {
  options = system.TreeOptions {
    max_total_bytes: Size.largest(),
    mode: 0o666,
    allow_empty_target: true,
    replace_target: true,
  }

  file_trees.save_tree_with(folder, options, (edit tree) => {
    var manifest = ""
    fill((name, contents) => {
      tree.add_file(name, add => add(contents))
      manifest.add("{name}\n")
    })

    tree.add_file(manifest_name, add => add(manifest))

    // This comes last, to catch a file that was put there while the sheets were being made.
    if first_stranger(folder) is some(name) { fail NotOurs { name } }
  })
}

fn first_stranger(folder: Path) -> Text? {
  if not io.exists(folder) { return none }
  manifest = io.read_text("{folder}/{manifest_name}") catch io.Error { reason: :missing, .. } { "" }

  // A name alone isn't enough, since someone may have put their own file where our folder was.
  var ours = Map<Text, system.FileKind>()
  ours[manifest_name] = :file
  for name in manifest.lines() {
    ours[name] = :file
    if name.cut('/') is (parent, some(_)) { ours[parent] = :folder }
  }

  entries = io.walk(folder, below => ours.get(below) == :folder)
  (try entries.first_where(entry => ours.get(entry.name) != entry.stat.kind)).name
}
