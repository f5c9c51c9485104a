// A build's working folder, beside the site's. The new site is written there, and changes places
// with the old one, which is then taken apart there.
import error
import file_details
import file_trees
import io
import system { Setting }
import ./manifest
import ./permissions

// In the working folder, this is the new site before the swap and the old one after it. Either has
// its own manifest, so the build after a crash needn't know which it is.
pub const spare = "spare"

// The old site goes here if the disk can't swap two folders.
const set_aside = "set-aside"

// This leaves room for a prefix or a suffix in a file's name.
const max_stem_bytes = 200

// Where a site is: the folder above it, and its name there.
pub type Place { above: io.Folder, name: Text }

pub fn Place.new(site: Setting) -> Place {
  path = site.path_text().trim_end_chars("/")
  name = path.cut_last('/').1 else path
  above = io.Folder.open_to_edit("{site.parent_folder()}")
  stat = above.stat(name) else fail above.error(name, :busy)
  if stat.kind is not :folder {
    fail error.other(
      "{system.unquoted_line(name)}: it's a {stat.kind}, and only a folder can be replaced"
    )
  }

  Place { above, name }
}

fn Place.work_name(self) -> Text { ".parish-pages-of-{@name.first_bytes(max_stem_bytes)}" }

fn Place.kept_prefix(self) -> Text { "{@name.first_bytes(max_stem_bytes)}.kept-" }

pub fn Place.site(self) -> io.Folder { @above.subfolder(@name) }

pub fn Place.has_work_folder(self) -> Bool { @above.exists(@work_name()) }

// Fails with :busy if another build has the working folder, or removes it before it's locked.
fn Place.lock_work_folder(self) -> (io.Folder, io.Lock) {
  name = @work_name()
  {
    @above.make_folders(name, mode: 0o700)
    work = @above.subfolder(name)
    lock = work.lock(0s)
    if work.stat() is some(locked)
        and @above.stat(name) is some(named)
        and locked.is_same_file(named) {
      return (work, lock)
    }
  } catch io.Error { reason: :missing, .. } {}

  fail @above.error(name, :busy)
}

// Gives `use` the working folder, with other builds locked out. It's cleared before and after, and
// then `warn` gets the path of each file that this build or an earlier one has had to keep.
pub fn Place.with_work_folder<E>(self, warn: fn(Str), use: fn(io.Folder) fails E) {
  (work, _lock) = @lock_work_folder()
  @clear(work)
  use(work) catch failure {
    @finish(work, warn)
    fail failure
  }

  @finish(work, warn)
}

fn Place.finish(self, work: io.Folder, warn: fn(Str)) {
  @clear(work)
  @warn_of_kept_files(warn)
  _ = @above.remove_folder_if_empty(@work_name())
}

fn Place.clear(self, work: io.Folder) {
  _ = file_trees.remove_stale_trees_in(work)  // A site that was never finished was never in place.
  for tree in [spare, set_aside] {
    if not work.exists(tree) { continue }

    // If a killed build made the swap, a power cut could still bring the old site back.
    @above.sync()
    work.sync()

    folder = work.subfolder(tree)
    permissions.let_owner_write(folder)
    manifest.remove_ours(folder)
    if not work.remove_folder_if_empty(tree) { @keep(work, tree) }
  }
}

// Moves what's left of an old site to a new folder beside the site, which no build changes again.
fn Place.keep(self, work: io.Folder, tree: Str) {
  var number = 1
  while @above.exists("{@kept_prefix()}{number}") { number += 1 }
  work.rename_new(tree, "{@kept_prefix()}{number}", into: @above)
}

pub fn Place.warn_of_kept_files(self, warn: fn(Str)) {
  for name in @above.list_names() {
    number = name.strip_prefix(@kept_prefix()) else continue
    if number.parse_digits(10) is none or @above.stat(name)?.kind != :folder { continue }

    kept = @above.subfolder(name)
    for file in manifest.foreign_names(kept) { warn(kept.name_of(file)) }
  }
}

// Refuses another user's site. The working folder belongs to whoever is building.
pub fn Place.check_owner(self, work: io.Folder) {
  owner = file_details.metadata_of(@site()).user
  if owner != file_details.metadata_of(work).user { fail @above.error(@name, :denied) }
}

// Puts the spare folder in the site's place, and the old site in the working folder.
pub fn Place.swap_in_spare(self, work: io.Folder) {
  if @above.swap("{@work_name()}/{spare}", @name) { return }

  // On a disk such as NFS, the site has to be missing for a moment.
  @above.rename_new(@name, set_aside, into: work)
  work.rename_new(spare, @name, into: @above) catch failure {
    work.rename_new(set_aside, @name, into: @above)
    fail failure
  }
}
