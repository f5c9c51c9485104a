// Decides the modes and groups of a rebuilt site. It gets the old one's, so that a web server can
// go on reading it.
import file_details
import io
import unix

// This user can't give files the site's group, and losing that would change someone's rights.
pub data UnkeptGroup { group: Int }

type Mode = Int where 0 <= it <= 0o7777

// These have one right for the owner, the group and everyone else.
const read_bits = 0o444
const write_bits = 0o222
const enter_bits = 0o111

const owner_bits = 0o700

// Each class of user has its bit for reading this far above its bit for entering.
const enter_to_read = 2

// Each class has its bits at this position in a mode. Only the claims use these, so that they check
// the masks above.
const owner_shift = 6
const group_shift = 3
const others_shift = 0

spec fn may_read(mode: Mode, shift: Int) -> Bool { (mode >> shift) & 4 != 0 }

spec fn may_write(mode: Mode, shift: Int) -> Bool { (mode >> shift) & 2 != 0 }

spec fn may_enter(mode: Mode, shift: Int) -> Bool { (mode >> shift) & 1 != 0 }

// The mode for something inside the site's folder, given the one that the umask left it.
fn inner_mode(site: Mode, made: Mode, is_folder: Bool) -> Mode {
  // Pages are read by name, so it's enough to be able to enter the site's folder.
  claim every shift in [owner_shift, group_shift, others_shift] {
    if may_read(site, shift) or may_enter(site, shift) {
      may_read(result, shift) and (may_enter(result, shift) or not is_folder)
    }
  }

  // The site's group may be a web server's, which the umask never meant to let write.
  claim every shift in [group_shift, others_shift] {
    may_write(site, shift) or not may_write(result, shift)
  }

  may_not_write = write_bits & ~site & ~owner_bits
  readers = (site & read_bits) | ((site & enter_bits) << enter_to_read)
  needed = if is_folder { readers | (readers >> enter_to_read) } else { readers }
  (made & ~may_not_write) | needed
}

// Makes the empty folder that the new site is written to, with the old one's mode less the umask.
// That's often right already, and `pass_on` then needn't change it.
pub fn make_folder_like(old_site: io.Folder, work: io.Folder, name: Str) {
  mode = file_details.metadata_of(old_site).mode
  work.make_folders(name, mode: mode & (read_bits | write_bits | enter_bits))
}

// Gives the finished site the old one's mode and group, and opens all that's inside to its readers.
//
// What's already right is left alone. Some disks refuse any change, and a change of mode drops an
// inherited set-group-ID bit unless this user is in that group.
pub fn pass_on(old_site: io.Folder, new_site: io.Folder) {
  wanted = file_details.metadata_of(old_site)
  made = file_details.metadata_of(new_site)
  is_folder_right = made.mode == wanted.mode and made.group == wanted.group
  if not is_folder_right { copy_mode_and_group(old_site, new_site, wanted) }

  // This is the builder's own group if the old one couldn't be kept, and didn't matter.
  group = file_details.metadata_of(new_site).group
  corrections = corrections_inside(new_site, wanted.mode, group)
  for (name, mode) in corrections {
    file_details.set_metadata(new_site, name, mode: mode, group: group)
  }

  if not is_folder_right or not corrections.is_empty() { new_site.sync_tree() }
}

fn copy_mode_and_group(old_site: io.Folder, new_site: io.Folder, wanted: unix.Metadata) {
  if not file_details.copy_permissions(old_site, new_site) {
    fail UnkeptGroup { group: wanted.group }
  }

  // `copy_permissions` doesn't copy the set-user-ID, set-group-ID or sticky bit.
  file_details.set_metadata(new_site, mode: wanted.mode)
}

// Each file or folder in the site whose mode or group is wrong, with the mode that it should have.
fn corrections_inside(site: io.Folder, site_mode: Mode, group: Int) -> List<(Text, Mode)> {
  var found = List<(Text, Mode)>()
  for entry in site.walk("", _ => true) {
    made = file_details.metadata_in(site, entry.name) else fail site.error(entry.name, :missing)
    mode = inner_mode(site_mode, made.mode, made.kind is :folder)
    if made.mode != mode or made.group != group { found.push((entry.name, mode)) }
  }

  found
}

// A site that's read-only, or a new one that has been given its mode, can then be taken apart.
pub fn let_owner_write(site: io.Folder) {
  mode = file_details.metadata_of(site).mode
  needed = write_bits & owner_bits
  if mode & needed == 0 { file_details.set_metadata(site, mode: mode | needed) }
}
