// Each site lists the files that its build wrote, which are the only ones that a build may delete.
import io

pub const file_name = ".parish-pages"

const page_folders: List<Text> = ["villages", "parishes"]

fn listed_in(tree: io.Folder) -> Set<Text> {
  listed = tree.read_text(file_name) catch io.Error { reason: :missing, .. } { "" }
  Set.of(listed.lines().map(line => "{line}"))
}

fn entries(tree: io.Folder) -> List<io.Entry> { tree.walk("", name => page_folders.has(name)) }

pub fn is_ours(listed: Set<Text>, name: Str, stat: io.Stat) -> Bool {
  claim if result and stat.kind is not :folder { listed.has(name) }

  if stat.kind is :folder {
    page_folders.has(name)
  } else {
    stat.kind is :file and listed.has(name)
  }
}

// What a site's folder holds that no build wrote.
pub fn foreign_names(tree: io.Folder) -> List<Text> {
  listed = listed_in(tree)
  entries(tree)
    .filter(entry => not is_ours(listed, entry.name, entry.stat))
    .map(entry => entry.name)
}

// Removes what a build wrote, one name at a time, so that a file that arrives even now is left.
pub fn remove_ours(tree: io.Folder) {
  listed = listed_in(tree)

  // The list goes last, so that the next build can finish the job after a crash.
  for entry in entries(tree).sorted_by(entry => entry.name == file_name) {
    if entry.stat.kind is :folder or not is_ours(listed, entry.name, entry.stat) { continue }
    if entry.name == file_name { tree.sync_tree() }
    tree.remove(entry.name, durable: false)
  }

  for folder in page_folders { _ = tree.remove_folder_if_empty(folder, durable: false) }
}
