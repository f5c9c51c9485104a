// What a build does to the site's folder and to the editor's files, whenever it fails or is
// stopped.
import server/scenarios {
  CommandResult, check_all_or_nothing, check_concurrent, read_file, run_command, write_file,
}
import sim
import ./editions { Fate, first_edition, most_operations, second_edition, with_site }

test "a new build drops the page of a village that's no longer listed" with scenarios {
  with_site(() => {
    expect read_file("site/villages/upton.html") is not none
    expect run_command("second site").exit_code == 0
    expect read_file("site/villages/upton.html") is none
    expect read_file("site/villages/newton.html") is not none
  })
}

test "a history that's refused changes no page" with scenarios {
  with_site(() => {
    before = read_file("site/parishes/ash.html")
    write_file("second", "{second_edition}transfer | 1650 | Ash -> Elm | Newton")
    expect run_command("second site") == CommandResult {
      exit_code: 1,
      stderr: "second:3: no parish called Elm has been founded by then\n",
    }

    expect read_file("site/parishes/ash.html") == before
  })
}

test "a file that no build wrote is never deleted" with scenarios {
  name = each("history.txt", ".htaccess", "villages/essay.html", "parishes/essay.html")
  with_site(() => {
    write_file("site/{name}", "mine")
    expect run_command("second site") == CommandResult {
      exit_code: 2,
      stderr: "parish-pages: won't replace site, since it holds {name}, which no build wrote\n",
    }

    expect read_file("site/{name}") == "mine"
  })
}

test "a file that's added while the pages are being written is spared" with scenarios {
  // Each page takes at least one file operation, so the build is paused before its last page.
  pages = 30
  operation = each(1..=pages)
  with_site(() => {
    write_file("second", second_edition + List.filled_by(pages, at => "village | V{at}").join("\n"))
    (result, _) = sim.pause_at_file_operation(
      operation,
      1m,
      () => run_command("second site"),
      _ => write_file("site/essay.html", "mine"),
    )
    expect result.exit_code == 2 and read_file("site/essay.html") == "mine"
  })
}

// The paths of all the machine's files that have this text.
fn files_holding(text: Str) -> List<Text> {
  scenarios.main_host().edit_disk(disk => {
    disk.files.keys().filter(path => disk.files[path] == text.bytes)
  })
}

test "a file that's saved just before the new pages appear survives" with scenarios {
  with_site(() => {
    var operation = 0
    loop {
      operation += 1
      (_, was_in_time) = sim.pause_at_file_operation(
        operation,
        1m,
        () => run_command("second site"),
        _ => {
          write_file("site/notes.txt", "note {operation}")
          read_file("site/villages/newton.html") is none
        },
      )
      expect files_holding("note {operation}").size == 1
      if was_in_time != true { break }

      scenarios.remove_file("site/notes.txt")
      expect run_command("first site").exit_code == 0
    }
  })
}

// Saves a file in the site's folder before this one of a build's file operations. The file has to
// outlast that build and the next two, and be where it was put or where a warning says.
fn check_survives(name: Str, operation: Int, fate: Fate) {
  (result, paused) = sim.pause_at_file_operation(
    operation,
    1m,
    () => run_command("second site"),
    caller => {
      write_file("site/{name}", "mine")
      fate.befall(caller)
    },
  )
  if paused is none { return }
  expect operation < most_operations

  if fate is :goes_on { check_is_findable(name, result) }
  for _ in 0..2 { check_is_findable(name, run_command("first site")) }
}

fn check_is_findable(name: Str, result: CommandResult) {
  found = files_holding("mine")
  expect found.size == 1
  named = found[0].replace("photos/font.jpg", "photos")  // A whole folder gets one warning.
  expect found[0] == "site/{name}" or result.stderr.contains("is kept as {named}\n")
}

test "a file survives whenever it arrives, and however that build ends" with scenarios {
  set_time_limit(120s)
  name = each("notes.txt", "villages/essay.html", "photos/font.jpg")
  with_site(() => check_survives(name, each(1..=most_operations), each(Fate.all)))
}

test "it also survives on a disk that can't swap two folders" with scenarios {
  with_site(() => {
    scenarios.main_host().edit_disk(disk => { disk.supports_swaps = false })
    check_survives("notes.txt", each(1..=most_operations), each(Fate.all))
  })
}

test "the history isn't overwritten if it's named as the site" with scenarios {
  with_site(() => {
    expect run_command("first first").exit_code == 2
    expect read_file("first") == first_edition
  })
}

test "whatever fails, the site is the old one or the new one" with scenarios {
  with_site(() => check_all_or_nothing("second site"))
}

test "two builds at once act as if one ran after the other" with scenarios {
  with_site(() => check_concurrent("second site", "first site", busy: ["busy"]))
}

test "the same holds of a site's first build" with scenarios {
  with_site(() => {
    if each(true, false) {
      check_all_or_nothing("second new")
    } else {
      check_concurrent("second new", "first new", busy: ["busy"])
    }
  })
}

// Every file that isn't in the site's folder.
fn files_outside() -> Map<Text, List<u8>> {
  var files = scenarios.main_host().edit_disk(disk => copy disk.files)
  files.retain((path, _) => not path.starts_with("site/"))
  files
}

test "the build after a crash clears up, and changes nothing else beside the site" with scenarios {
  (operation, can_swap) = (each(1..=most_operations), each(true, false))
  fate = each(Fate.killed, :loses_power)
  with_site(() => {
    scenarios.main_host().edit_disk(disk => { disk.supports_swaps = can_swap })
    for name in ["site.old/index.html", "site.kept-1", "spare"] { write_file(name, "mine") }
    before = files_outside()
    _ = sim.pause_at_file_operation(
      operation,
      1m,
      () => run_command("second site"),
      caller => fate.befall(caller),
    )

    expect run_command("second site").exit_code == 0
    expect read_file("site/villages/newton.html") is not none and files_outside() == before
  })
}

// A shell or an editor that has the old folder open goes on saving files there after the swap.
test "a file that's saved in the old folder as it's taken apart survives" with scenarios {
  old_site = ".parish-pages-of-site/spare"
  with_site(() => {
    write_file("site.kept-1/notes.txt", "earlier")
    (result, was_saved) = sim.pause_at_file_operation(
      each(1..=most_operations),
      1m,
      () => run_command("second site"),
      _ => {
        is_there = read_file("site/villages/newton.html") is not none
          and scenarios.main_host().edit_disk(disk => disk.is_folder(old_site))
        if is_there { write_file("{old_site}/notes.txt", "mine") }
        is_there
      },
    )
    if was_saved != true { return }

    expect result.exit_code == 0 and result.stderr.contains("is kept as site.kept-2/notes.txt\n")
    expect read_file("site.kept-2/notes.txt") == "mine"
    expect read_file("site.kept-1/notes.txt") == "earlier"
  })
}
