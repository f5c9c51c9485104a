// Who may read and write a site after a build.
import sim
import server/scenarios { CommandResult, read_file, run_command }
import ./editions { Fate, most_operations, with_site }

const web_group = 33

fn set_umask(umask: Int) {
  scenarios.main_host().edit_disk(disk => { disk.default_umask = umask })
}

fn mode_and_group(path: Str) -> (Int, Int) {
  found = file_details.metadata_in(io.Folder.open_to_read("."), path) else panic("it's there")
  (found.mode, found.group)
}

test "a rebuild keeps the folder's mode and group" with scenarios {
  with_site(() => {
    file_details.chown("site", none, web_group)
    file_details.chmod("site", 0o2750)
    expect run_command("second site").exit_code == 0
    expect mode_and_group("site") == (0o2750, web_group)
    expect mode_and_group("site/villages/newton.html") == (0o644, web_group)
  })
}

test "the umask decides who may read a first build, but not a rebuild" with scenarios {
  with_site(() => {
    set_umask(0o077)
    for (site, folder, page) in [("site", 0o755, 0o644), ("new", 0o700, 0o600)] {
      expect run_command("second {site}").exit_code == 0
      expect mode_and_group(site).0 == folder and mode_and_group("{site}/villages").0 == folder
      expect mode_and_group("{site}/villages/newton.html").0 == page
    }
  })
}

test "a build into an empty folder is a rebuild, and keeps its mode and group" with scenarios {
  with_site(() => {
    io.make_folders("empty")
    file_details.set_metadata(io.Folder.open_to_edit("empty"), mode: 0o2750, group: web_group)
    set_umask(0o077)
    expect run_command("second empty").exit_code == 0
    expect mode_and_group("empty") == (0o2750, web_group)
    expect mode_and_group("empty/villages/newton.html") == (0o640, web_group)
  })
}

// An editor who isn't root, and isn't in the web server's group.
const editor = 1000
const editors_group = 100

fn paths_in_site() -> List<Text> {
  io.Folder.open_to_read("site").walk("", _ => true).map(entry => "site/{entry.name}")
}

// Gives the site to the editor, who runs the later builds.
fn hand_over_site(mode: Int, group: Int) {
  here = io.Folder.open_to_edit(".")
  for path in paths_in_site() {
    file_details.set_metadata(here, path, user: editor, group: group)
  }

  file_details.set_metadata(here, "site", mode: mode, user: editor, group: group)
  scenarios.main_host().edit_disk(disk => {
    disk.user = editor
    disk.group = editors_group
  })
}

// What a mode lets someone do who isn't the owner, and is in just this group.
fn rights(path: Str, group: Int) -> Int {
  (mode, own) = mode_and_group(path)
  if own == group { mode / 8 % 8 } else { mode % 8 }
}

// Whoever may list the site's folder or enter it may read all that's inside. Nobody may write there
// who can't write in the folder.
fn check_is_open_to(group: Int, folder_rights: Int) {
  (read, write, enter) = (4, 2, 1)
  expect rights("site", group) == folder_rights
  for path in paths_in_site() {
    needed = if path is "site/villages" | "site/parishes" { read | enter } else { read }
    expect folder_rights & (read | enter) == 0 or rights(path, group) & needed == needed
    expect rights(path, group) & write <= folder_rights & write
  }
}

test "a rebuild shuts nobody out, whatever the folder's mode and group and the umask"
    with scenarios {
  (for_group, for_others, special) = (each(0..8), each(0..8), each(0, 0o1000, 0o2000))
  (group, umask) = (each(editors_group, web_group), each(0, 0o022, 0o077))
  mode = special + 0o700 + for_group * 8 + for_others
  with_site(() => {
    hand_over_site(mode, group)
    set_umask(umask)
    result = run_command("second site")
    if group == web_group and for_group != for_others {
      expect result == CommandResult {
        exit_code: 2,
        stderr: "parish-pages: won't replace site, since its group (33) can't be kept, and has other rights than everyone else\n",
      }

      expect mode_and_group("site") == (mode, group)
        and read_file("site/villages/upton.html") is not none
    } else {
      expect result.exit_code == 0 and mode_and_group("site") == (mode, editors_group)
      check_is_open_to(group, for_group)
      check_is_open_to(12345, for_others)
    }

    expect not io.exists(".parish-pages-of-site")
  })
}

test "nobody is shut out at any moment of a rebuild, however it ends" with scenarios {
  (operation, fate) = (each(1..=most_operations), each(Fate.all))
  with_site(() => {
    file_details.set_metadata(io.Folder.open_to_edit("site"), mode: 0o2750, group: web_group)
    io.sync("site")
    set_umask(0o077)
    _ = sim.pause_at_file_operation(
      operation,
      1m,
      () => run_command("second site"),
      caller => {
        check_is_open_to(web_group, 5)
        fate.befall(caller)
      },
    )

    check_is_open_to(web_group, 5)
    expect mode_and_group("site") == (0o2750, web_group)
    if read_file("site/villages/newton.html") is not none {
      expect paths_in_site().all(path => mode_and_group(path).1 == web_group)
    }
  })
}

test "a site that its owner may not write to is left as it was" with scenarios {
  with_site(() => {
    hand_over_site(0o555, editors_group)
    expect run_command("second site").exit_code == 2
    expect read_file("site/villages/upton.html") is not none

    file_details.chmod("site", 0o755)
    expect run_command("second site").exit_code == 0
  })
}

test "another user's site is refused, even if anyone may write to it" with scenarios {
  with_site(() => {
    file_details.set_metadata(io.Folder.open_to_edit("site"), mode: 0o777, user: editor)
    expect run_command("second site")
      == CommandResult { exit_code: 2, stderr: "parish-pages: site: access is denied\n" }
    expect read_file("site/villages/upton.html") is not none
  })
}

test "a site is rebuilt on a disk that has one mode for everything" with scenarios {
  with_site(() => {
    mode = each(0o777, 0o755, 0o700)
    scenarios.main_host().edit_disk(disk => { disk.fixed_mode = mode })
    for _ in 0..2 { expect run_command("second new").exit_code == 0 }
  })
}
