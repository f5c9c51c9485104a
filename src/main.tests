// These tests run the real main on a simulated machine.
import file_details
import io
import server/scenarios {
  CommandResult, check_all_or_nothing, check_concurrent, read_file, run_command, write_file,
}
import sim
import ./samples
import ./scraping { parish_page, section, village_page }
import ./site { File }

const first_edition = "site | Dale | 1600-1700\nparish | Ash | Upton\n"
const second_edition = "site | Dale | 1600-1700\nparish | Ash | Newton\n"

// Runs a test's commands on a machine where the first edition has been built.
fn with_site(scene: fn()) {
  files: [(Str, [u8])] = [("first", first_edition), ("second", second_edition)]
  scenarios.run(main, autostart: false, files: files, () => {
    expect run_command("first site") == CommandResult {
      stdout: "Wrote pages for 1 village and 1 parish to site\n",
      stderr: "first: warning: no volume is listed for Ash\n",
    }

    scene()
  })
}

test "a new build drops the page of a village that's no longer listed" with scenarios {
  with_site(() => {
    expect read_file("site/villages/upton.html") is not none
    expect run_command("second site").exit_code == 0
    expect read_file("site/villages/upton.html") is none
    expect read_file("site/villages/newton.html") is not none
  })
}

test "a history that's refused changes no page" with scenarios {
  with_site(() => {
    before = read_file("site/parishes/ash.html")
    write_file("second", "{second_edition}transfer | 1650 | Ash -> Elm | Newton")
    expect run_command("second site") == CommandResult {
      exit_code: 1,
      stderr: "second:3: no parish called Elm has been founded by then\n",
    }

    expect read_file("site/parishes/ash.html") == before
  })
}

test "a name that's too long for a file is a mistake in the history" with scenarios {
  long = "ж".repeat(126)
  with_site(() => {
    write_file("second", "{second_edition}village | {long}")
    expect run_command("second site") == CommandResult {
      exit_code: 1,
      stderr: "second:3: expected a shorter name, but found \"{long}\"\n",
    }
  })
}

test "any new place gets its page, or is refused by its line if no file fits" with scenarios {
  line = each(
    "village | NAME",
    "parish | NAME",
    "parish | Elm | NAME",
    "found | 1650 | NAME",
    "split | 1650 | Ash -> NAME | Newton",
    "merge | 1650 | Ash -> NAME",
  )
  (letter, most) = each(("x", 250), ("村", 83), ("İ", 83))  // İ is longer in lower case.
  with_site(() => {
    write_file("second", second_edition + line.replace("NAME", letter.repeat(most)))
    expect run_command("second site").exit_code == 0

    write_file("second", second_edition + line.replace("NAME", letter.repeat(most + 1)))
    refused = run_command("second site")
    expect refused.exit_code == 1 and refused.stderr.starts_with("second:3: ")
  })
}

test "a file that no build wrote is never deleted" with scenarios {
  name = each("history.txt", ".htaccess", "villages/essay.html", "parishes/essay.html")
  with_site(() => {
    write_file("site/{name}", "mine")
    expect run_command("second site") == CommandResult {
      exit_code: 2,
      stderr: "parish-pages: won't replace site, since it holds {name}, which no build wrote\n",
    }

    expect read_file("site/{name}") == "mine"
  })
}

test "a file that's added while the pages are being written is spared" with scenarios {
  // Each page takes at least one file operation, so the build is paused before its last page.
  pages = 30
  operation = each(1..=pages)
  with_site(() => {
    write_file("second", second_edition + List.filled_by(pages, at => "village | V{at}").join("\n"))
    (result, _) = sim.pause_at_file_operation(
      operation,
      1m,
      () => run_command("second site"),
      _ => write_file("site/essay.html", "mine"),
    )
    expect result.exit_code == 2 and read_file("site/essay.html") == "mine"
  })
}

// The paths of all the machine's files that have this text.
fn files_holding(text: Str) -> List<Text> {
  scenarios.main_host().edit_disk(disk => {
    disk.files.keys().filter(path => disk.files[path] == text.bytes)
  })
}

test "a file that's saved just before the new pages appear survives" with scenarios {
  with_site(() => {
    var operation = 0
    loop {
      operation += 1
      (_, was_in_time) = sim.pause_at_file_operation(
        operation,
        1m,
        () => run_command("second site"),
        _ => {
          write_file("site/notes.txt", "note {operation}")
          read_file("site/villages/newton.html") is none
        },
      )
      expect files_holding("note {operation}").size == 1
      if was_in_time != true { break }

      scenarios.remove_file("site/notes.txt")
      expect run_command("first site").exit_code == 0
    }
  })
}

type Fate = goes_on | killed | loses_power

fn Fate.befall(self, caller: Int) {
  match self {
    :goes_on => {}
    :killed => sim.kill(caller)
    :loses_power => scenarios.power_loss()
  }
}

const most_operations = 300

// Saves a file in the site's folder before this one of a build's file operations. The file has to
// outlast that build and the next two, and be where it was put or where a warning says.
fn check_survives(name: Str, operation: Int, fate: Fate) {
  (result, paused) = sim.pause_at_file_operation(
    operation,
    1m,
    () => run_command("second site"),
    caller => {
      write_file("site/{name}", "mine")
      fate.befall(caller)
    },
  )
  if paused is none { return }
  expect operation < most_operations

  if fate is :goes_on { check_is_findable(name, result) }
  for _ in 0..2 { check_is_findable(name, run_command("first site")) }
}

fn check_is_findable(name: Str, result: CommandResult) {
  found = files_holding("mine")
  expect found.size == 1
  named = found[0].replace("photos/font.jpg", "photos")  // A whole folder gets one warning.
  expect found[0] == "site/{name}" or result.stderr.contains("is kept as {named}\n")
}

test "a file survives whenever it arrives, and however that build ends" with scenarios {
  set_time_limit(120s)
  name = each("notes.txt", "villages/essay.html", "photos/font.jpg")
  with_site(() => check_survives(name, each(1..=most_operations), each(Fate.all)))
}

test "it also survives on a disk that can't swap two folders" with scenarios {
  with_site(() => {
    scenarios.main_host().edit_disk(disk => { disk.supports_swaps = false })
    check_survives("notes.txt", each(1..=most_operations), each(Fate.all))
  })
}

test "the history isn't overwritten if it's named as the site" with scenarios {
  with_site(() => {
    expect run_command("first first").exit_code == 2
    expect read_file("first") == first_edition
  })
}

test "a missing file or operand is reported" with scenarios {
  with_site(() => {
    expect run_command("third site")
      == CommandResult { exit_code: 2, stderr: "parish-pages: third: no such file or folder\n" }
    expect run_command("first").exit_code == 2
  })
}

test "whatever fails, the site is the old one or the new one" with scenarios {
  with_site(() => check_all_or_nothing("second site"))
}

test "two builds at once act as if one ran after the other" with scenarios {
  with_site(() => check_concurrent("second site", "first site", busy: ["busy"]))
}

test "the same holds of a site's first build" with scenarios {
  with_site(() => {
    if each(true, false) {
      check_all_or_nothing("second new")
    } else {
      check_concurrent("second new", "first new", busy: ["busy"])
    }
  })
}

const web_group = 33

fn set_umask(umask: Int) {
  scenarios.main_host().edit_disk(disk => { disk.default_umask = umask })
}

fn mode_and_group(path: Str) -> (Int, Int) {
  found = file_details.metadata_in(io.Folder.open_to_read("."), path) else panic("it's there")
  (found.mode, found.group)
}

test "a rebuild keeps the folder's mode and group" with scenarios {
  with_site(() => {
    file_details.chown("site", none, web_group)
    file_details.chmod("site", 0o2750)
    expect run_command("second site").exit_code == 0
    expect mode_and_group("site") == (0o2750, web_group)
    expect mode_and_group("site/villages/newton.html") == (0o644, web_group)
  })
}

test "the umask decides who may read a first build, but not a rebuild" with scenarios {
  with_site(() => {
    set_umask(0o077)
    for (site, folder, page) in [("site", 0o755, 0o644), ("new", 0o700, 0o600)] {
      expect run_command("second {site}").exit_code == 0
      expect mode_and_group(site).0 == folder and mode_and_group("{site}/villages").0 == folder
      expect mode_and_group("{site}/villages/newton.html").0 == page
    }
  })
}

// An editor who isn't root, and isn't in the web server's group.
const editor = 1000
const editors_group = 100

fn paths_in_site() -> List<Text> {
  io.Folder.open_to_read("site").walk("", _ => true).map(entry => "site/{entry.name}")
}

// Gives the site to the editor, who runs the later builds.
fn hand_over_site(mode: Int, group: Int) {
  here = io.Folder.open_to_edit(".")
  for path in paths_in_site() {
    file_details.set_metadata(here, path, user: editor, group: group)
  }

  file_details.set_metadata(here, "site", mode: mode, user: editor, group: group)
  scenarios.main_host().edit_disk(disk => {
    disk.user = editor
    disk.group = editors_group
  })
}

// What a mode lets someone do who isn't the owner, and is in just this group.
fn rights(path: Str, group: Int) -> Int {
  (mode, own) = mode_and_group(path)
  if own == group { mode / 8 % 8 } else { mode % 8 }
}

// Whoever may list the site's folder or enter it may read all that's inside. Nobody may write there
// who can't write in the folder.
fn check_is_open_to(group: Int, folder_rights: Int) {
  (read, write, enter) = (4, 2, 1)
  expect rights("site", group) == folder_rights
  for path in paths_in_site() {
    needed = if path is "site/villages" | "site/parishes" { read | enter } else { read }
    expect folder_rights & (read | enter) == 0 or rights(path, group) & needed == needed
    expect rights(path, group) & write <= folder_rights & write
  }
}

test "a rebuild shuts nobody out, whatever the folder's mode and group and the umask"
    with scenarios {
  (for_group, for_others, special) = (each(0..8), each(0..8), each(0, 0o1000, 0o2000))
  (group, umask) = (each(editors_group, web_group), each(0, 0o022, 0o077))
  mode = special + 0o700 + for_group * 8 + for_others
  with_site(() => {
    hand_over_site(mode, group)
    set_umask(umask)
    result = run_command("second site")
    if group == web_group and for_group != for_others {
      expect result == CommandResult {
        exit_code: 2,
        stderr: "parish-pages: won't replace site, since its group (33) can't be kept, and has other rights than everyone else\n",
      }

      expect mode_and_group("site") == (mode, group)
        and read_file("site/villages/upton.html") is not none
    } else {
      expect result.exit_code == 0 and mode_and_group("site") == (mode, editors_group)
      check_is_open_to(group, for_group)
      check_is_open_to(12345, for_others)
    }

    expect not io.exists(".parish-pages-of-site")
  })
}

test "nobody is shut out at any moment of a rebuild, however it ends" with scenarios {
  (operation, fate) = (each(1..=most_operations), each(Fate.all))
  with_site(() => {
    file_details.set_metadata(io.Folder.open_to_edit("site"), mode: 0o2750, group: web_group)
    io.sync("site")
    set_umask(0o077)
    _ = sim.pause_at_file_operation(
      operation,
      1m,
      () => run_command("second site"),
      caller => {
        check_is_open_to(web_group, 5)
        fate.befall(caller)
      },
    )

    check_is_open_to(web_group, 5)
    expect mode_and_group("site") == (0o2750, web_group)
    if read_file("site/villages/newton.html") is not none {
      expect paths_in_site().all(path => mode_and_group(path).1 == web_group)
    }
  })
}

test "a site that its owner may not write to is left as it was" with scenarios {
  with_site(() => {
    hand_over_site(0o555, editors_group)
    expect run_command("second site").exit_code == 2
    expect read_file("site/villages/upton.html") is not none

    file_details.chmod("site", 0o755)
    expect run_command("second site").exit_code == 0
  })
}

test "a site is rebuilt on a disk that has one mode for everything" with scenarios {
  with_site(() => {
    mode = each(0o777, 0o755, 0o700)
    scenarios.main_host().edit_disk(disk => { disk.fixed_mode = mode })
    for _ in 0..2 { expect run_command("second new").exit_code == 0 }
  })
}

// Every file that isn't in the site's folder.
fn files_outside() -> Map<Text, List<u8>> {
  var files = scenarios.main_host().edit_disk(disk => copy disk.files)
  files.retain((path, _) => not path.starts_with("site/"))
  files
}

test "the build after a crash clears up, and changes nothing else beside the site" with scenarios {
  (operation, can_swap) = (each(1..=most_operations), each(true, false))
  fate = each(Fate.killed, :loses_power)
  with_site(() => {
    scenarios.main_host().edit_disk(disk => { disk.supports_swaps = can_swap })
    for name in ["site.old/index.html", "site.kept-1", "spare"] { write_file(name, "mine") }
    before = files_outside()
    _ = sim.pause_at_file_operation(
      operation,
      1m,
      () => run_command("second site"),
      caller => fate.befall(caller),
    )

    expect run_command("second site").exit_code == 0
    expect read_file("site/villages/newton.html") is not none and files_outside() == before
  })
}

// A shell or an editor that has the old folder open goes on saving files there after the swap.
test "a file that's saved in the old folder as it's taken apart survives" with scenarios {
  old_site = ".parish-pages-of-site/spare"
  with_site(() => {
    write_file("site.kept-1/notes.txt", "earlier")
    (result, was_saved) = sim.pause_at_file_operation(
      each(1..=most_operations),
      1m,
      () => run_command("second site"),
      _ => {
        is_there = read_file("site/villages/newton.html") is not none
          and scenarios.main_host().edit_disk(disk => disk.is_folder(old_site))
        if is_there { write_file("{old_site}/notes.txt", "mine") }
        is_there
      },
    )
    if was_saved != true { return }

    expect result.exit_code == 0 and result.stderr.contains("is kept as site.kept-2/notes.txt\n")
    expect read_file("site.kept-2/notes.txt") == "mine"
    expect read_file("site.kept-1/notes.txt") == "earlier"
  })
}

// The files that are in the site's folder now.
fn built_site() -> List<File> {
  io
    .walk("site", _ => true)
    .filter_map(entry => File { path: entry.name, contents: try read_file("site/{entry.name}") })
}

fn build_from(text: Str) -> CommandResult {
  write_file("history.txt", text)
  run_command("history.txt site")
}

test "just the chapels that are never parishes are counted as chapels" with scenarios {
  (text, counted) = each(
    (samples.chapel_then_parish, "4 villages and 3 parishes"),
    (samples.chapel_of_ease, "2 villages, 2 parishes and 1 chapel"),
    (samples.three_chapels, "4 villages, 2 parishes and 2 chapels"),
  )
  with_site(() => {
    expect build_from(text)
      == CommandResult { stdout: "Wrote pages for {counted} to site\n", stderr: "" }
  })
}

test "a mistake about a chapel is refused by its line" with scenarios {
  (lines, message) = each(
    (
      "Brook\nsplit | 1850 | Ash -> St Anne | Brook\nchapel | St Anne | Brook | baptisms 1720-1851",
      "5: St Anne is a parish in 1851, so it can't be a chapel then",
    ),
    (
      "Brook\nchapel | St Anne | Brook; Mill | baptisms 1720-1850",
      "4: no parish or village line lists a village called Mill",
    ),
    (
      "Brook; Mill\nchapel | St Anne | Brook | baptisms 1720-1799\nchapel | St Anne | Mill; Brook | baptisms 1800-1850",
      "5: St Anne stands in Brook, as its first line says, so Brook has to come first here too",
    ),
    (
      "Brook; Mill\nchapel | St Anne | Brook | baptisms 1720-1850\ntransfer | 1800 | Ash -> St Anne | Mill",
      "5: no parish called St Anne has been founded by then",
    ),
  )
  with_site(() => {
    expect build_from("""
      site | Dale | 1700-1900
      archive | RO | Record Office
      parish | Ash | Ash; {lines}
      register | Ash | baptisms, marriages, burials 1700-1900 | RO | Ash/1
      register | St Anne | baptisms 1720-1850 | RO | Anne/1
      """)
      == CommandResult { exit_code: 1, stderr: "history.txt:{message}\n" }
  })
}

test "a volume may run on from a chapel's years into its parish's" with scenarios {
  with_site(() => {
    result = build_from("""
      site | Dale | 1700-1900
      archive | RO | Record Office
      parish | Ash | Ash; Brook
      chapel | St Anne | Brook | baptisms 1720-1849
      merge | start of 1850 | Ash -> St Anne
      register | Ash | baptisms, marriages, burials 1700-1849 | RO | Ash/1
      register | St Anne | baptisms 1720-1900 | RO | Anne/1
      register | St Anne | burials 1840-1900 | RO | Anne/2
      """)
    expect result == CommandResult {
      stdout: "Wrote pages for 2 villages and 2 parishes to site\n",
      stderr: "history.txt: warning: Anne/2 has years, such as 1840, when St Anne neither recorded burials as a chapel nor was a parish, so no village is sent to it for those\n",
    }
  })
}

const dale = """
  site | Dale | 1600-1900
  archive | RO | County Record Office
  parish | Ash | Ash; Brook End; Mill
  parish | Elm | Elm
  register | Ash | baptisms, marriages, burials 1600-1900 | RO | P1/1
  register | Elm | baptisms, marriages, burials 1600-1900 | RO | P2/1
  """

test "lines may use other names, which aren't counted and get no page" with scenarios {
  (lines, counted) = each(
    (
      """
        alias | Brook End | Bruckend; Broke Ende
        alias | Brook End | BRUCKEND; Brook-End; Brockende
        transfer | 1740-1745 | Ash -> Elm | bruckend; Mill
        """,
      "4 villages and 2 parishes",
    ),
    (
      """
        split | 1720 | Ash -> Oak | Broke Ende
        found | 1842 | Forest Church | La Forest
        village | Forest
        register | Oak | baptisms 1720-1900 | RO | P3/1
        register | Forest Church | baptisms 1842-1900 | RO | P4/1
        alias | Forest | La Forest
        alias | Brook End | Broke Ende
        """,
      "5 villages and 4 parishes",
    ),
    (
      """
        alias | Brook End | Bruckend
        alias | Mill | Mylne
        chapel | St Anne | Brook End; Mylne | baptisms 1720-1850
        chapel | St Anne | Bruckend | marriages 1720-1753
        register | St Anne | baptisms 1720-1850 | RO | C1/1
        """,
      "4 villages, 2 parishes and 1 chapel",
    ),
  )
  with_site(() => {
    expect build_from("{dale}\n{lines}\n")
      == CommandResult { stdout: "Wrote pages for {counted} to site\n", stderr: "" }
    for key in ["bruckend", "broke-ende"] { expect read_file("site/villages/{key}.html") is none }
  })
}

test "a mistake about another name is refused by its line" with scenarios {
  not_own = "an alias line begins with a village's own name, but no parish or village line lists a village called"
  (lines, message) = each(
    (
      "alias | Brook End | Bruckend\ntransfer | 1740 | Elm -> Ash | Bruckend",
      "8: Bruckend is in Ash by then, not in Elm",
    ),
    ("alias | Brook End | Bruckend\nalias | Bruckend | Broke Ende", "8: {not_own} Bruckend"),
    ("alias | Brook End |", "7: expected alias | VILLAGE | OTHER NAMES"),
    ("alias | Mill | Mylne\nmerge | 1880 | Ash; Elm -> Oak\nalias | Oak | Oke", "9: {not_own} Oak"),
  )
  with_site(() => {
    expect build_from("{dale}\n{lines}\n")
      == CommandResult { exit_code: 1, stderr: "history.txt:{message}\n" }
  })
}

const three_parishes = """
  site | Dale | 1600-1900
  archive | RO | County Record Office
  parish | Ash | Ash; Upton
  parish | Elm | Elm
  parish | Oak | Oak
  register | Ash | baptisms 1600-1700 | RO | P1/1
  register | Elm | baptisms 1600-1900 | RO | P2/1
  register | Oak | baptisms 1600-1900 | RO | P3/1
  """

const upton_moves = "{three_parishes}\ntransfer | 1700-1760 | Ash -> Elm | Upton"

test "a village is sent to the parish that its old one may have joined first" with scenarios {
  lines = each(
    "merge | 1710-1760 | Ash -> Oak",
    "merge | 1710-1780 | Ash -> Oak\ntransfer | 1770 | Elm -> Oak | Upton",
  )
  with_site(() => {
    expect build_from("{upton_moves}\n{lines}\n")
      == CommandResult { stdout: "Wrote pages for 4 villages and 3 parishes to site\n", stderr: "" }
    expect section(village_page(built_site(), "Upton"), "baptisms")
      .has("Oak | Original County Record Office, P3/1")
    expect section(parish_page(built_site(), "Oak"), "villages")
      .has("Upton | between 1710 and 1760 | between 1710 and 1760")
  })
}

test "a later change doesn't find the village in that parish" with scenarios {
  with_site(() => {
    expect build_from("""
      {upton_moves}
      merge | 1710-1780 | Ash -> Oak
      transfer | 1800 | Oak -> Elm | Upton
      """)
      == CommandResult {
        exit_code: 1,
        stderr: "history.txt:11: Upton is in Elm by then, not in Oak\n",
      }
  })
}

test "a chapel in that parish serves the village while it may be there" with scenarios {
  with_site(() => {
    result = build_from("""
      {upton_moves}
      merge | 1710-1780 | Ash -> Oak
      chapel | St Anne | Oak; Upton | baptisms 1720-1850
      register | St Anne | baptisms 1720-1850 | RO | C1
      """)
    expect result == CommandResult {
      stdout: "Wrote pages for 4 villages, 3 parishes and 1 chapel to site\n",
      stderr: "",
    }

    expect section(parish_page(built_site(), "St Anne"), "served")
      == ["Oak | Baptisms 1720–1850", "Upton | Baptisms 1720–1760"]
  })
}

test "a village that its chapel never serves is warned of by its own name" with scenarios {
  lines = each(
    "chapel | St Anne | Elm; Upton | baptisms 1720-1850",
    """
      alias | Upton | Optun
      transfer | 1851 | Ash -> Elm | Upton
      chapel | St Anne | Elm; Optun | baptisms 1720-1850
      """,
  )
  with_site(() => {
    expect build_from(
      "{three_parishes}\n{lines}\nregister | St Anne | baptisms 1720-1850 | RO | C1\n"
    )
      == CommandResult {
        stdout: "Wrote pages for 4 villages, 3 parishes and 1 chapel to site\n",
        stderr: "history.txt: warning: St Anne never serves Upton\n",
      }
  })
}

test "a village that's listed under two names is refused with both" with scenarios {
  (line, message) = each(
    (
      "transfer | 1700 | Ash -> Elm | Uptone; Upton",
      "Upton is listed twice, as Uptone and as Upton",
    ),
    (
      "chapel | St Anne | Ash; Optun; Uptone | baptisms 1720-1850",
      "Upton is listed twice, as Optun and as Uptone",
    ),
    ("transfer | 1700 | Ash -> Elm | Uptone; Uptone", "Uptone is listed twice"),
  )
  with_site(() => {
    expect build_from("{three_parishes}\nalias | Upton | Uptone; Optun\n{line}\n")
      == CommandResult { exit_code: 1, stderr: "history.txt:10: {message}\n" }
  })
}
