// Replaces a site's folder in one step, so that its pages always come from one history.
import file_trees
import io
import system
import ./history { History }
import ./site

// Lists the files that a build wrote, which are the only ones that the next build may delete.
const manifest = ".parish-pages"

// The folder holds something that no build wrote.
pub data ForeignFile { name: Text }

fn check_is_ours(folder: Path) {
  if not io.exists(folder) { return }

  listed = io.read_text("{folder}/{manifest}") catch io.Error { reason: :missing, .. } { "" }
  written = Set.of(listed.lines())
  for entry in io.walk(folder, is_page_folder) {
    is_ours = if entry.stat.kind is :folder {
      is_page_folder(entry.name)
    } else {
      entry.stat.kind is :file and written.has(entry.name)
    }

    if not is_ours { fail ForeignFile { name: entry.name } }
  }
}

fn is_page_folder(name: Str) -> Bool { name is "villages" | "parishes" }

pub fn publish(folder: Path, history: History) {
  proved require history.has_stays_within_lives()

  // No folder is deleted whole, since a file of the editor's may have arrived after any look at it.
  claim before file_trees.save_tree_with(_, given, _) { not given.replace_target }
  claim io.remove_tree never called and io.Folder.remove_tree never called

  options = system.TreeOptions {
    max_total_bytes: system.no_limit,
    max_entries: system.no_limit,
    mode: 0o666,
    replace_target: true,
  }

  file_trees.save_tree_with(folder, options, tree => {
    var listed = "{manifest}\n"
    site.each_file(history, file => {
      tree.add_file(file.path, add => add(file.contents))
      listed.add("{file.path}\n")
    })

    tree.add_file(manifest, add => add(listed))

    // The check comes as late as it can, while other builds are locked out, so that it sees a file
    // that someone added as the pages were written. The library then syncs the new folder before
    // the swap, and a file that's added during that wait is lost (see NOTES.md).
    check_is_ours(folder)
  })
}
