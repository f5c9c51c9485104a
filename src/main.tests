// What the command prints and writes for a history. publishing.tests has what it does to a site
// that's already there, and permissions.tests has who may read the result.
import server/scenarios { CommandResult, read_file, run_command, write_file }
import ./samples
import ./scraping { find_page, parish_page, section, village_page }
import ./site { File }

// Runs a test's commands on a simulated machine that has these files.
pub fn with_machine(files: [(Str, [u8])], scene: fn()) {
  scenarios.run(main, autostart: false, files: files, scene)
}

// The files that are in the site's folder now.
fn built_site() -> List<File> {
  if not io.exists("site") { return [] }
  io
    .walk("site", _ => true)
    .filter_map(entry => File { path: entry.name, contents: try read_file("site/{entry.name}") })
}

data Build { result: CommandResult, files: List<File> }

// Builds the history on a machine that has nothing else.
fn build_from(history: Str) -> Build {
  var made: Build? = none
  with_machine([("history.txt", history)], () => {
    made = Build { result: run_command("history.txt site"), files: built_site() }
  })

  made else panic("the command was run")
}

fn wrote(counted: Str, warnings: [Str] = []) -> CommandResult {
  CommandResult {
    stdout: "Wrote pages for {counted} to site\n",
    stderr: warnings.map(warning => "history.txt: warning: {warning}\n").join(""),
  }
}

// Each problem begins with its line's number.
fn refused(problems: [Str]) -> CommandResult {
  CommandResult {
    exit_code: 1,
    stderr: problems.map(problem => "history.txt:{problem}\n").join(""),
  }
}

// A district with these lines added, the first of which is line 9.
fn dale(lines: Str) -> Text {
  """
    site | Dale | 1600-1900
    archive | RO | County Record Office
    parish | Ash | Ash; Brook End; Upton
    parish | Elm | Elm
    parish | Oak | Oak
    register | Ash | baptisms 1600-1700 | RO | P1/1
    register | Elm | baptisms 1600-1900 | RO | P2/1
    register | Oak | baptisms 1600-1900 | RO | P3/1
    {lines}

    """
}

const upton_moves = "transfer | 1700-1760 | Ash -> Elm | Upton"
const st_anne_register = "register | St Anne | baptisms 1720-1850 | RO | C1"

test "a missing file or operand is reported" with scenarios {
  with_machine([("history.txt", dale(""))], () => {
    expect run_command("missing.txt site") == CommandResult {
      exit_code: 2,
      stderr: "parish-pages: missing.txt: no such file or folder\n",
    }

    expect run_command("history.txt").exit_code == 2
  })
}

test "a site goes through two editions, until a file of the editor's is put in it" with scenarios {
  first = dale("transfer | 1842 | Ash -> St John | Upton\nfound | 1842 | St John")
  from_windows = "\u{feff}# Saved on Windows\n{first}".replace("\n", "\r\n")
  second = dale("merge | 1655 | Elm -> Ash\nsplit | 1661 | Ash -> Elm | Elm").replace("; Upton", "")
  with_machine([("history.txt", from_windows)], () => {
    expect run_command("history.txt site")
      == wrote("5 villages and 4 parishes", ["no volume is listed for St John"])

    write_file("history.txt", second)
    warning = "P2/1 has years, such as 1656, when Elm wasn't a parish, so no village is sent to it for those"
    expect run_command("history.txt site") == wrote("4 villages and 3 parishes", [warning])
    expect find_page(built_site(), "villages", "Upton") is none
    expect find_page(built_site(), "parishes", "St John") is none

    write_file("history.txt", from_windows)
    write_file("site/notes.txt", "mine\n")
    before = built_site()
    expect run_command("history.txt site") == CommandResult {
      exit_code: 2,
      stderr: "parish-pages: won't replace site, since it holds notes.txt, which no build wrote\n",
    }

    expect built_site() == before and read_file("site/notes.txt") == "mine\n"
  })
}

test "every malformed line is reported, and nothing is written" with scenarios {
  history = dale("""
    transfer | 1745-1740 | Ash -> Elm | Upton
    register | Ash | funerals 1600-1700 | RO | P1/2
    """)
  Build { result, files } = build_from(history)
  expect files.is_empty()
  expect result == refused([
    `9: expected a date such as 1740, 1740-1745 or start of 1740, but found "1745-1740"`,
    `10: expected baptisms, marriages, burials or years such as 1558-1642, but found "funerals"`,
  ])
}

test "a name that's too long for a file is a mistake in the history" with scenarios {
  long = "ж".repeat(126)
  expect build_from(dale("village | {long}")).result
    == refused(["9: expected a shorter name, but found \"{long}\""])
}

test "any new place gets its page, or is refused by its line if no file fits" with scenarios {
  line = each(
    "village | NAME",
    "parish | NAME",
    "parish | Yew | NAME",
    "found | 1650 | NAME",
    "split | 1650 | Ash -> NAME | Upton",
    "merge | 1650 | Ash -> NAME",
  )
  (letter, most) = each(("x", 250), ("村", 83), ("İ", 83))  // İ is longer in lower case.
  with_machine([("history.txt", dale(line.replace("NAME", letter.repeat(most))))], () => {
    // The second build has to take the first one's pages apart.
    for _ in 0..2 { expect run_command("history.txt site").exit_code == 0 }

    write_file("history.txt", dale(line.replace("NAME", letter.repeat(most + 1))))
    result = run_command("history.txt site")
    expect result.exit_code == 1 and result.stderr.starts_with("history.txt:9: ")
  })
}

test "a merger can't lead to a parish that has been merged away" with scenarios {
  expect build_from(dale("merge | 1700 | Elm -> Yew\nmerge | 1800 | Ash -> Elm")).result
    == refused(["10: Elm has been merged away by then, on line 9"])
}

test "a village is sent to the parish that its old one may have joined first" with scenarios {
  lines = each(
    "merge | 1710-1760 | Ash -> Oak",
    "merge | 1710-1780 | Ash -> Oak\ntransfer | 1770 | Elm -> Oak | Upton",
  )
  Build { result, files } = build_from(dale("{upton_moves}\n{lines}"))
  expect result == wrote("5 villages and 3 parishes")
  expect section(village_page(files, "Upton"), "baptisms")
    .has("Oak | Original County Record Office, P3/1")
  expect section(parish_page(files, "Oak"), "villages")
    .has("Upton | between 1710 and 1760 | between 1710 and 1760")
}

test "a later change doesn't find the village in that parish" with scenarios {
  history = dale("""
    {upton_moves}
    merge | 1710-1780 | Ash -> Oak
    transfer | 1800 | Oak -> Elm | Upton
    """)
  expect build_from(history).result == refused(["11: Upton is in Elm by then, not in Oak"])
}

test "a chapel in that parish serves the village while it may be there" with scenarios {
  history = dale("""
    {upton_moves}
    merge | 1710-1780 | Ash -> Oak
    chapel | St Anne | Oak; Upton | baptisms 1720-1850
    {st_anne_register}
    """)
  Build { result, files } = build_from(history)
  expect result == wrote("5 villages, 3 parishes and 1 chapel")
  expect section(parish_page(files, "St Anne"), "served")
    == ["Oak | Baptisms 1720–1850", "Upton | Baptisms 1720–1760"]
}

test "after a merger of just the transfer's date, the village is never there" with scenarios {
  history = dale("""
    {upton_moves}
    merge | 1700-1760 | Ash -> Oak
    chapel | St Anne | Oak; Upton | baptisms 1720-1850
    {st_anne_register}
    """)
  Build { result, files } = build_from(history)
  expect result == wrote("5 villages, 3 parishes and 1 chapel", ["St Anne never serves Upton"])
  expect not village_page(files, "Upton").contains("Oak")
}

test "just the chapels that are never parishes are counted as chapels" with scenarios {
  (history, counted) = each(
    (samples.chapel_then_parish, "4 villages and 3 parishes"),
    (samples.chapel_of_ease, "2 villages, 2 parishes and 1 chapel"),
    (samples.three_chapels, "4 villages, 2 parishes and 2 chapels"),
  )
  expect build_from(history).result == wrote(counted)
}

test "a mistake about a chapel is refused by its line" with scenarios {
  (lines, problem) = each(
    (
      """
        split | 1850 | Ash -> St Anne | Upton
        chapel | St Anne | Upton | baptisms 1720-1851
        """,
      "10: St Anne is a parish in 1851, so it can't be a chapel then",
    ),
    (
      "chapel | St Anne | Upton; Mill | baptisms 1720-1850",
      "9: no parish or village line lists a village called Mill",
    ),
    (
      """
        chapel | St Anne | Upton | baptisms 1720-1799
        chapel | St Anne | Brook End; Upton | baptisms 1800-1850
        """,
      "10: St Anne stands in Upton, as its first line says, so Upton has to come first here too",
    ),
    (
      """
        chapel | St Anne | Upton | baptisms 1720-1850
        transfer | 1800 | Ash -> St Anne | Brook End
        """,
      "10: no parish called St Anne has been founded by then",
    ),
  )
  expect build_from(dale("{lines}\n{st_anne_register}")).result == refused([problem])
}

test "a volume may run on from a chapel's years into its parish's" with scenarios {
  history = dale("""
    chapel | St Anne | Upton | baptisms 1720-1849
    merge | start of 1850 | Ash -> St Anne
    register | St Anne | baptisms 1720-1900 | RO | C1
    register | St Anne | burials 1840-1900 | RO | C2
    """)
  warning = "C2 has years, such as 1840, when St Anne neither recorded burials as a chapel nor was a parish, so no village is sent to it for those"
  expect build_from(history).result == wrote("5 villages and 4 parishes", [warning])
}

test "a village that its chapel never serves is warned of by its own name" with scenarios {
  lines = each(
    "chapel | St Anne | Elm; Upton | baptisms 1720-1850",
    """
      alias | Upton | Optun
      transfer | 1851 | Ash -> Elm | Upton
      chapel | St Anne | Elm; Optun | baptisms 1720-1850
      """,
  )
  expect build_from(dale("{lines}\n{st_anne_register}")).result
    == wrote("5 villages, 3 parishes and 1 chapel", ["St Anne never serves Upton"])
}

test "lines may use other names, which aren't counted and get no page" with scenarios {
  (lines, counted) = each(
    (
      """
        alias | Brook End | Bruckend; Broke Ende
        alias | Brook End | BRUCKEND; Brook-End; Brockende
        transfer | 1740-1745 | Ash -> Elm | bruckend; Upton
        """,
      "5 villages and 3 parishes",
    ),
    (
      """
        split | 1720 | Ash -> Yew | Broke Ende
        found | 1842 | Forest Church | La Forest
        village | Forest
        register | Yew | baptisms 1720-1900 | RO | P4/1
        register | Forest Church | baptisms 1842-1900 | RO | P5/1
        alias | Forest | La Forest
        alias | Brook End | Broke Ende
        """,
      "6 villages and 5 parishes",
    ),
    (
      """
        alias | Brook End | Bruckend
        alias | Upton | Optun
        chapel | St Anne | Brook End; Optun | baptisms 1720-1850
        chapel | St Anne | Bruckend | marriages 1720-1753
        {st_anne_register}
        """,
      "5 villages, 3 parishes and 1 chapel",
    ),
  )
  Build { result, files } = build_from(dale(lines))
  expect result == wrote(counted)
  for name in ["Bruckend", "Broke Ende"] { expect find_page(files, "villages", name) is none }
}

test "a mistake about another name is refused by its line" with scenarios {
  not_own = "an alias line begins with a village's own name, but no parish or village line lists a village called"
  (lines, problem) = each(
    (
      "alias | Brook End | Bruckend\ntransfer | 1740 | Elm -> Ash | Bruckend",
      "10: Bruckend is in Ash by then, not in Elm",
    ),
    ("alias | Brook End | Bruckend\nalias | Bruckend | Broke Ende", "10: {not_own} Bruckend"),
    (
      "alias | Upton | Neutone\nalias | Elm | NEUTONE",
      "10: NEUTONE is already a name of the village Upton",
    ),
    ("alias | Brook End |", "9: expected alias | VILLAGE | OTHER NAMES"),
    (
      "alias | Upton | Optun\nmerge | 1880 | Ash; Elm -> Yew\nalias | Yew | Ewe",
      "11: {not_own} Yew",
    ),
  )
  expect build_from(dale(lines)).result == refused([problem])
}

test "a village that's listed under two names is refused with both" with scenarios {
  (line, message) = each(
    (
      "transfer | 1700 | Ash -> Elm | Uptone; Upton",
      "Upton is listed twice, as Uptone and as Upton",
    ),
    (
      "chapel | St Anne | Ash; Optun; Uptone | baptisms 1720-1850",
      "Upton is listed twice, as Optun and as Uptone",
    ),
    ("transfer | 1700 | Ash -> Elm | Uptone; Uptone", "Uptone is listed twice"),
  )
  expect build_from(dale("alias | Upton | Uptone; Optun\n{line}")).result
    == refused(["10: {message}"])
}
