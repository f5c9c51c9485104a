// Replaces a site's folder in one step, so that its pages always come from one history.
import error
import file_trees
import io
import system { Setting, TreeOptions }
import ./history { History }
import ./manifest
import ./permissions
import ./site
import ./workspace { Place }

// The folder holds something that no build wrote.
pub data ForeignFile { name: Text }

fn tree_options(allow_empty_target: Bool) -> TreeOptions {
  TreeOptions {
    max_total_bytes: system.no_limit,
    max_entries: system.no_limit,
    mode: 0o666,
    allow_empty_target,
  }
}

fn write_pages(edit tree: file_trees.TreeWriter, history: History) {
  proved require history.has_stays_within_lives()

  var listed = "{manifest.file_name}\n"
  site.each_file(history, file => {
    tree.add_file(file.path, add => add(file.contents))
    listed.add("{file.path}\n")
  })

  tree.add_file(manifest.file_name, add => add(listed))
}

// Returns false, and saves nothing, if the folder's name is taken.
fn create(folder: Path, history: History) -> Bool {
  proved require history.has_stays_within_lives()

  options = tree_options(allow_empty_target: false)
  file_trees.save_tree_with(
    folder,
    options,
    tree => write_pages(edit tree, history),
  ) catch error.Error { code: "exists", .. } {
    return false
  }

  true
}

fn replace_site(place: Place, work: io.Folder, history: History) {
  proved require history.has_stays_within_lives()

  place.check_owner(work)
  permissions.make_folder_like(place.site(), work, workspace.spare)
  options = tree_options(allow_empty_target: true)
  file_trees.save_tree_in_with(
    work,
    workspace.spare,
    options,
    tree => write_pages(edit tree, history),
  )

  permissions.pass_on(place.site(), work.subfolder(workspace.spare))

  // A file that arrives after this check leaves with the old site, and is kept beside the new one.
  if manifest.foreign_names(place.site()).first() is some(name) { fail ForeignFile { name } }
  place.swap_in_spare(work)
}

// `warn` gets the path of each file of the editor's that's kept beside the site.
pub fn publish(folder: Setting, history: History, warn: fn(Str)) {
  proved require history.has_stays_within_lives()

  // No folder is deleted whole, since a file of the editor's may have arrived after any look at it.
  claim before file_trees.save_tree_with(_, given, _) { not given.replace_target }
  claim before file_trees.save_tree_in_with(_, _, given, _) { not given.replace_target }
  claim io.remove_tree never called and io.Folder.remove_tree never called
  claim io.remove never called
  claim before io.Folder.remove(_, removed, _) { manifest.is_ours(name: removed) returned true }

  // The limits only cover the folder above once the site's exists, so this has to come first.
  is_new = create("{folder}", history)
  place = Place(folder)
  if not is_new {
    return place.with_work_folder(warn, work => replace_site(place, work, history))
  }

  // If a path led through a link, the limits were fixed before the site existed, and leave out the
  // folder above. The site is in place, so the next build can see to whatever is beside it.
  has_work_folder = place.has_work_folder() catch io.Error { reason: :denied, .. } { return }
  if has_work_folder {
    // A killed build may have left an old site to clear. A build that's running will see to that.
    place.with_work_folder(warn, _ => {}) catch io.Error { reason: :busy, .. } {}
  } else {
    place.warn_of_kept_files(warn)
  }
}
