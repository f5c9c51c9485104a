// What the command prints and writes for a history.
import server/scenarios { CommandResult, read_file, run_command, write_file }
import ./editions { second_edition, with_site }
import ./samples
import ./scraping { parish_page, section, village_page }
import ./site { File }

// Runs a test's commands on a simulated machine that has these files.
pub fn with_machine(files: [(Str, [u8])], scene: fn()) {
  scenarios.run(main, autostart: false, files: files, scene)
}

test "a name that's too long for a file is a mistake in the history" with scenarios {
  long = "ж".repeat(126)
  with_site(() => {
    write_file("second", "{second_edition}village | {long}")
    expect run_command("second site") == CommandResult {
      exit_code: 1,
      stderr: "second:3: expected a shorter name, but found \"{long}\"\n",
    }
  })
}

test "any new place gets its page, or is refused by its line if no file fits" with scenarios {
  line = each(
    "village | NAME",
    "parish | NAME",
    "parish | Elm | NAME",
    "found | 1650 | NAME",
    "split | 1650 | Ash -> NAME | Newton",
    "merge | 1650 | Ash -> NAME",
  )
  (letter, most) = each(("x", 250), ("村", 83), ("İ", 83))  // İ is longer in lower case.
  with_site(() => {
    write_file("second", second_edition + line.replace("NAME", letter.repeat(most)))
    expect run_command("second site").exit_code == 0

    write_file("second", second_edition + line.replace("NAME", letter.repeat(most + 1)))
    refused = run_command("second site")
    expect refused.exit_code == 1 and refused.stderr.starts_with("second:3: ")
  })
}

test "a missing file or operand is reported" with scenarios {
  with_site(() => {
    expect run_command("third site")
      == CommandResult { exit_code: 2, stderr: "parish-pages: third: no such file or folder\n" }
    expect run_command("first").exit_code == 2
  })
}

// The files that are in the site's folder now.
fn built_site() -> List<File> {
  io
    .walk("site", _ => true)
    .filter_map(entry => File { path: entry.name, contents: try read_file("site/{entry.name}") })
}

fn build_from(text: Str) -> CommandResult {
  write_file("history.txt", text)
  run_command("history.txt site")
}

test "just the chapels that are never parishes are counted as chapels" with scenarios {
  (text, counted) = each(
    (samples.chapel_then_parish, "4 villages and 3 parishes"),
    (samples.chapel_of_ease, "2 villages, 2 parishes and 1 chapel"),
    (samples.three_chapels, "4 villages, 2 parishes and 2 chapels"),
  )
  with_site(() => {
    expect build_from(text)
      == CommandResult { stdout: "Wrote pages for {counted} to site\n", stderr: "" }
  })
}

test "a mistake about a chapel is refused by its line" with scenarios {
  (lines, message) = each(
    (
      "Brook\nsplit | 1850 | Ash -> St Anne | Brook\nchapel | St Anne | Brook | baptisms 1720-1851",
      "5: St Anne is a parish in 1851, so it can't be a chapel then",
    ),
    (
      "Brook\nchapel | St Anne | Brook; Mill | baptisms 1720-1850",
      "4: no parish or village line lists a village called Mill",
    ),
    (
      "Brook; Mill\nchapel | St Anne | Brook | baptisms 1720-1799\nchapel | St Anne | Mill; Brook | baptisms 1800-1850",
      "5: St Anne stands in Brook, as its first line says, so Brook has to come first here too",
    ),
    (
      "Brook; Mill\nchapel | St Anne | Brook | baptisms 1720-1850\ntransfer | 1800 | Ash -> St Anne | Mill",
      "5: no parish called St Anne has been founded by then",
    ),
  )
  with_site(() => {
    expect build_from("""
      site | Dale | 1700-1900
      archive | RO | Record Office
      parish | Ash | Ash; {lines}
      register | Ash | baptisms, marriages, burials 1700-1900 | RO | Ash/1
      register | St Anne | baptisms 1720-1850 | RO | Anne/1
      """)
      == CommandResult { exit_code: 1, stderr: "history.txt:{message}\n" }
  })
}

test "a volume may run on from a chapel's years into its parish's" with scenarios {
  with_site(() => {
    result = build_from("""
      site | Dale | 1700-1900
      archive | RO | Record Office
      parish | Ash | Ash; Brook
      chapel | St Anne | Brook | baptisms 1720-1849
      merge | start of 1850 | Ash -> St Anne
      register | Ash | baptisms, marriages, burials 1700-1849 | RO | Ash/1
      register | St Anne | baptisms 1720-1900 | RO | Anne/1
      register | St Anne | burials 1840-1900 | RO | Anne/2
      """)
    expect result == CommandResult {
      stdout: "Wrote pages for 2 villages and 2 parishes to site\n",
      stderr: "history.txt: warning: Anne/2 has years, such as 1840, when St Anne neither recorded burials as a chapel nor was a parish, so no village is sent to it for those\n",
    }
  })
}

const dale = """
  site | Dale | 1600-1900
  archive | RO | County Record Office
  parish | Ash | Ash; Brook End; Mill
  parish | Elm | Elm
  register | Ash | baptisms, marriages, burials 1600-1900 | RO | P1/1
  register | Elm | baptisms, marriages, burials 1600-1900 | RO | P2/1
  """

test "lines may use other names, which aren't counted and get no page" with scenarios {
  (lines, counted) = each(
    (
      """
        alias | Brook End | Bruckend; Broke Ende
        alias | Brook End | BRUCKEND; Brook-End; Brockende
        transfer | 1740-1745 | Ash -> Elm | bruckend; Mill
        """,
      "4 villages and 2 parishes",
    ),
    (
      """
        split | 1720 | Ash -> Oak | Broke Ende
        found | 1842 | Forest Church | La Forest
        village | Forest
        register | Oak | baptisms 1720-1900 | RO | P3/1
        register | Forest Church | baptisms 1842-1900 | RO | P4/1
        alias | Forest | La Forest
        alias | Brook End | Broke Ende
        """,
      "5 villages and 4 parishes",
    ),
    (
      """
        alias | Brook End | Bruckend
        alias | Mill | Mylne
        chapel | St Anne | Brook End; Mylne | baptisms 1720-1850
        chapel | St Anne | Bruckend | marriages 1720-1753
        register | St Anne | baptisms 1720-1850 | RO | C1/1
        """,
      "4 villages, 2 parishes and 1 chapel",
    ),
  )
  with_site(() => {
    expect build_from("{dale}\n{lines}\n")
      == CommandResult { stdout: "Wrote pages for {counted} to site\n", stderr: "" }
    for key in ["bruckend", "broke-ende"] { expect read_file("site/villages/{key}.html") is none }
  })
}

test "a mistake about another name is refused by its line" with scenarios {
  not_own = "an alias line begins with a village's own name, but no parish or village line lists a village called"
  (lines, message) = each(
    (
      "alias | Brook End | Bruckend\ntransfer | 1740 | Elm -> Ash | Bruckend",
      "8: Bruckend is in Ash by then, not in Elm",
    ),
    ("alias | Brook End | Bruckend\nalias | Bruckend | Broke Ende", "8: {not_own} Bruckend"),
    ("alias | Brook End |", "7: expected alias | VILLAGE | OTHER NAMES"),
    ("alias | Mill | Mylne\nmerge | 1880 | Ash; Elm -> Oak\nalias | Oak | Oke", "9: {not_own} Oak"),
  )
  with_site(() => {
    expect build_from("{dale}\n{lines}\n")
      == CommandResult { exit_code: 1, stderr: "history.txt:{message}\n" }
  })
}

const three_parishes = """
  site | Dale | 1600-1900
  archive | RO | County Record Office
  parish | Ash | Ash; Upton
  parish | Elm | Elm
  parish | Oak | Oak
  register | Ash | baptisms 1600-1700 | RO | P1/1
  register | Elm | baptisms 1600-1900 | RO | P2/1
  register | Oak | baptisms 1600-1900 | RO | P3/1
  """

const upton_moves = "{three_parishes}\ntransfer | 1700-1760 | Ash -> Elm | Upton"

test "a village is sent to the parish that its old one may have joined first" with scenarios {
  lines = each(
    "merge | 1710-1760 | Ash -> Oak",
    "merge | 1710-1780 | Ash -> Oak\ntransfer | 1770 | Elm -> Oak | Upton",
  )
  with_site(() => {
    expect build_from("{upton_moves}\n{lines}\n")
      == CommandResult { stdout: "Wrote pages for 4 villages and 3 parishes to site\n", stderr: "" }
    expect section(village_page(built_site(), "Upton"), "baptisms")
      .has("Oak | Original County Record Office, P3/1")
    expect section(parish_page(built_site(), "Oak"), "villages")
      .has("Upton | between 1710 and 1760 | between 1710 and 1760")
  })
}

test "a later change doesn't find the village in that parish" with scenarios {
  with_site(() => {
    expect build_from("""
      {upton_moves}
      merge | 1710-1780 | Ash -> Oak
      transfer | 1800 | Oak -> Elm | Upton
      """)
      == CommandResult {
        exit_code: 1,
        stderr: "history.txt:11: Upton is in Elm by then, not in Oak\n",
      }
  })
}

test "a chapel in that parish serves the village while it may be there" with scenarios {
  with_site(() => {
    result = build_from("""
      {upton_moves}
      merge | 1710-1780 | Ash -> Oak
      chapel | St Anne | Oak; Upton | baptisms 1720-1850
      register | St Anne | baptisms 1720-1850 | RO | C1
      """)
    expect result == CommandResult {
      stdout: "Wrote pages for 4 villages, 3 parishes and 1 chapel to site\n",
      stderr: "",
    }

    expect section(parish_page(built_site(), "St Anne"), "served")
      == ["Oak | Baptisms 1720–1850", "Upton | Baptisms 1720–1760"]
  })
}

test "a village that its chapel never serves is warned of by its own name" with scenarios {
  lines = each(
    "chapel | St Anne | Elm; Upton | baptisms 1720-1850",
    """
      alias | Upton | Optun
      transfer | 1851 | Ash -> Elm | Upton
      chapel | St Anne | Elm; Optun | baptisms 1720-1850
      """,
  )
  with_site(() => {
    expect build_from(
      "{three_parishes}\n{lines}\nregister | St Anne | baptisms 1720-1850 | RO | C1\n"
    )
      == CommandResult {
        stdout: "Wrote pages for 4 villages, 3 parishes and 1 chapel to site\n",
        stderr: "history.txt: warning: St Anne never serves Upton\n",
      }
  })
}

test "a village that's listed under two names is refused with both" with scenarios {
  (line, message) = each(
    (
      "transfer | 1700 | Ash -> Elm | Uptone; Upton",
      "Upton is listed twice, as Uptone and as Upton",
    ),
    (
      "chapel | St Anne | Ash; Optun; Uptone | baptisms 1720-1850",
      "Upton is listed twice, as Optun and as Uptone",
    ),
    ("transfer | 1700 | Ash -> Elm | Uptone; Uptone", "Uptone is listed twice"),
  )
  with_site(() => {
    expect build_from("{three_parishes}\nalias | Upton | Uptone; Optun\n{line}\n")
      == CommandResult { exit_code: 1, stderr: "history.txt:10: {message}\n" }
  })
}
