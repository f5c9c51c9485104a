// Gives a new site the old one's mode and group, so that a web server can go on reading it.
import file_details
import io

// This user can't give files the site's group, and losing that would change someone's rights.
pub data UnkeptGroup { group: Int }

type Mode = Int where 0 <= it <= 0o7777

// Each class of user has its bits at this position in a mode.
const owner_shift = 6
const group_shift = 3
const others_shift = 0

spec fn may_read(mode: Mode, shift: Int) -> Bool { (mode >> shift) & 4 != 0 }

spec fn may_write(mode: Mode, shift: Int) -> Bool { (mode >> shift) & 2 != 0 }

spec fn may_enter(mode: Mode, shift: Int) -> Bool { (mode >> shift) & 1 != 0 }

// The mode for something inside the site's folder, given the one that the umask left it.
fn inner_mode(site: Mode, made: Mode, is_folder: Bool) -> Mode {
  // Pages are read by name, so it's enough to be able to enter the site's folder.
  claim every shift in [owner_shift, group_shift, others_shift] {
    if may_read(site, shift) or may_enter(site, shift) {
      may_read(result, shift) and (may_enter(result, shift) or not is_folder)
    }
  }

  // The site's group may be a web server's, which the umask never meant to let write.
  claim every shift in [group_shift, others_shift] {
    may_write(site, shift) or not may_write(result, shift)
  }

  readers = (site | (site << 2)) & 0o444
  needed = if is_folder { readers | (readers >> 2) } else { readers }
  (made & (site | 0o7755)) | needed
}

// What's already right is left alone. Some disks refuse any change, and a change of mode drops an
// inherited set-group-ID bit unless this user is in that group.
pub fn pass_on(old_site: io.Folder, new_site: io.Folder) {
  wanted = file_details.metadata_of(old_site)
  top = file_details.metadata_of(new_site)
  var has_changed = top.mode != wanted.mode or top.group != wanted.group
  if has_changed {
    if not file_details.copy_permissions(old_site, new_site) {
      fail UnkeptGroup { group: wanted.group }
    }

    // That left out bits such as set-group-ID.
    file_details.set_metadata(new_site, mode: wanted.mode)
  }

  group = file_details.metadata_of(new_site).group
  for entry in new_site.walk("", _ => true) {
    made =
      file_details.metadata_in(new_site, entry.name) else fail new_site.error(entry.name, :missing)
    mode = inner_mode(wanted.mode, made.mode, made.kind is :folder)
    if made.mode != mode or made.group != group {
      file_details.set_metadata(new_site, entry.name, mode: mode, group: group)
      has_changed = true
    }
  }

  if has_changed { new_site.sync_tree() }
}

// A site that's read-only, or a new one that has been given its mode, can then be taken apart.
pub fn let_owner_write(site: io.Folder) {
  mode = file_details.metadata_of(site).mode
  if mode & 0o200 == 0 { file_details.set_metadata(site, mode: mode | 0o200) }
}
