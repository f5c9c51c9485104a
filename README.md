# Which Parish Register Pages

Family historians often search the wrong books because a village changed parishes. This command reads
a district's history of parishes and its surviving registers, and writes a static site. Each village,
parish and chapel gets a page with a timeline, and with the volumes and archive references to search for
each year's baptisms, marriages and burials.

## Building a site
Build the program, and then give it a history file and a folder for the site:

    stet build
    tmp/main example/wendale.txt tmp/site

The second command prints this, and you can then open tmp/site/index.html:

    Wrote pages for 9 villages, 6 parishes and 1 chapel to tmp/site

In that history, Coldharbour moved from Aldbury to Denton at some time between 1740 and 1745. Its page has
these rows, among others, for baptisms:

| Years | Parish | Where to look |
|-|-|-|
| 1646–1659 | Aldbury, St Peter | **Gap** No register or copy is known |
| 1660–1699 | Aldbury, St Peter | **Original** Wendale Record Office, P1/1 |
| 1700–1739 | Aldbury, St Peter | **Original** Wendale Record Office, P1/2 |
| 1740–1741 *Could be in either* | Aldbury, St Peter | **Original** Wendale Record Office, P1/2 |
| | Denton | **Copy** Diocesan Registry, BT/DEN *Bishop's transcripts* |

The exit code is 0 if the site was written, even with warnings. It's 1 if the history has mistakes, which
are listed by line, and 2 for a wrong command line or a file that can't be read or saved.

`stet build` prints a note about "a path that check can't trace", and you needn't do anything about it.
That path is the folder above the site's. The program is allowed to use it, but the compiler can't tell
that in advance, so it's checked when the program runs.

## The history file
A history is UTF-8 text with one fact on each line, and `|` between the fields. A line that begins with `#`
is a comment. Here is a small one, and [example/wendale.txt](example/wendale.txt) has every kind of line.

    site      | Parishes of Ashdale | 1600-1900
    archive   | RO | County Record Office
    parish    | Ash | Ash; Upton
    parish    | Elm | Elm
    transfer  | 1740-1745 | Ash -> Elm | Upton
    register  | Ash | baptisms, burials 1600-1642, 1660-1900; marriages 1600-1900 | RO | P1/1
    duplicate | Ash | baptisms, burials 1630-1650 | RO | BT/1 | Bishop's transcripts
    register  | Elm | baptisms, marriages, burials 1700-1900 | RO | P2/1

| Keyword | Fields ([optional]) | Meaning |
|-|-|-|
| `site` | title, years | Every page accounts for these years. There's one such line. |
| `archive` | code, name, [website] | This place holds volumes. |
| `parish` | name, [villages] | The parish had these villages before any change. |
| `village` | name | The village was in no known parish before any change. |
| `alias` | village, other names | The village's name is also written in these ways. |
| `found` | date, name, [villages], [note] | A new parish takes villages that had none. Others join it by transfer. |
| `split` | date, `Old -> New`, villages, [note] | A new parish takes these villages, and the old one goes on. |
| `merge` | date, `A; B -> C`, [note] | A and B end, and their villages join C, which may be new. `A -> C` also serves for a new name. |
| `transfer` | date, `From -> To`, villages, [note] | Villages change parish. Write `-> To` if they had none. |
| `chapel` | name, villages, contents, [note] | A chapel recorded these kinds and years for these villages, whether or not its books survive. |
| `register` | parish or chapel, contents, archive's code, reference, [note] | An original survives. Leave lost years out of its contents. |
| `duplicate` | the same | A copy survives, and is cited for the years that no original covers. |

Years are written in full, from 1000 to 9999. For a change dated `1740-1745`, both parishes are listed in
all of those years. For `1740` both are listed in that year, and for `start of 1740` no year has both.

Lines may be in any order, with one exception. If changes of one date take a village out of a parish and
back again, or end a parish that one of them founds or splits off, list that date's changes in the order
that they happened. A wrong order may leave a village in another parish, with no warning.

### Names
Semicolons separate the names in a list. Case, apostrophes and invisible characters don't tell names
apart, and other punctuation counts as a space. No two villages can share a name, even an other name, so
write `Newton (Ash)` and `Newton (Elm)`.

    alias | Brook End | Bruckend; Broke Ende

An alias line begins with the village's own name. Changes and chapel lines may then use any of its names.
Its page says "Also written Broke Ende; Bruckend", and the index has "Bruckend, see Brook End".

### A merger during a transfer
A merger may end either parish of a transfer, if it begins after the transfer's first year and ends before
its last. The transfer names its parishes as they were at its beginning.

    transfer | 1700-1760 | Ash -> Elm | Upton
    merge    | 1750 | Elm -> Oak

Each doubtful year lists where the village would be if it hadn't yet moved, and where it would be if it
had. So Upton's tables have Ash to 1760, Elm for 1700-1750 and Oak from 1750, and later changes find it
in Oak.

The old parish is also followed through a merger that may end later, but only up to the transfer's last
year. With `merge | 1710-1780 | Ash -> Oak` instead, Upton is listed in Oak for 1710-1760. A merger with
exactly the transfer's date is taken to come after it, so with `1700-1760` Upton is never in Oak.

### Chapels

    chapel | St Anne | Brook; Mill | baptisms 1720-1850; marriages 1720-1753, 1837-1850

A chapel stands in its first village, and follows that village through every change. Several lines for one
chapel add up, and each has to begin with that village. The chapel serves a line's other villages in the
years when they have a parish listed in common with the first, and you're warned of one that it never
serves. A village's tables list its chapels before its parishes, each with its own volumes or its own gap.

A chapel may be a parish earlier or later, with one page and one set of volumes. Its chapel lines can't
have a year in which it's certainly a parish.

[NOTES.md](NOTES.md) has the finer rules.

## Rebuilding
Run the same command again to replace the whole site. A build refuses a folder that holds any file that no
build wrote, so keep the history and your own files elsewhere. A file that arrives too late for that check
is kept beside the site, in a folder such as site.kept-1, and each build warns of it until you move it.

A first build, which makes the folder, follows the umask. A rebuild keeps the folder's mode and group, gives
that group to everything inside, and lets whoever may read or enter the folder read all of the site. A build
into an empty folder that you made counts as a rebuild. If you can't give files that group, and its rights
differ from everyone else's, the build exits 2 and leaves the old site.

The program may read only the history, the site and the folder above the site's, where it does its work. So
a rebuild exits 2 if the site's path goes through a symbolic link inside that folder, or if the history is
reached by a link that leads out of it. Give the real path instead. A site's folder also can't be a mount
point, or be rebuilt from inside.

A history of 11,000 parishes, each with four villages, a chapel and 18 volumes, takes about 180 MB of memory,
and 8 to 30 seconds, depending on the disk.

## What's proved and what's tested
The proofs begin with the file's lines once they've been read, and end with the tables before they become
HTML. For any history that's accepted, they show the following.

- **Changes.** Each change is made exactly once. It moves, founds and ends just what its line says, on its
  date, except that a merger of a transfer's old parish counts only up to the transfer's last year. A merger
  leaves no village behind, and its parish gains just the years from the merger's first until the village
  counts as gone. No village is in a parish before its foundation or after its end.
- **Tables.** For each village and kind of record, every year is in exactly one row. A doubtful year lists
  both sides of the move, and any other lists just the village's one parish. For each place in it, a row
  cites just the originals that have those years, or else the copies, and shows a gap only if there's neither.
- **Agreement.** Wherever a village's table names a parish or a chapel, that place's table has the same
  volumes or the same gap. A parish lists just the villages that list it, with the same dates.
- **Chapels.** A village and a chapel list each other for just the kinds and years served, except where the
  village's row has the chapel as a parish. A parish lists other chapels for just the years that they may
  have stood there while recording. A chapel line moves no village, and changes no row's parishes.
- **Names.** No name belongs to two villages, a line acts on the right village whichever name it uses, and
  the index's list pairs each name with its village.

It's also proved that a refused history writes nothing, and that an old site's files are removed one at a
time, each after a check against its list of pages. The mode that a rebuild chooses for a page or an inner
folder lets the group and others read it if they may read or enter the site's folder, and write only if they
may write there.

The rest is only tested:

- Tests cover reading the lines, telling names apart, and giving each village its first parish and each
  volume its place. They check that changes are made in order of date, that every alias and chapel line is
  used, and that a history is refused just if it breaks a rule. The rules refuse some histories that could
  have happened, where one date lies inside another.
- The finished pages and the warnings of generated histories are compared with a plain model, year by year,
  and every link is followed. A transfer with two mergers is compared with every real order of events. Other
  tests cover escaping and damaged files, but none draws a page in a browser.
- On a simulated disk, a crash, a power cut or a second build leaves the old site or the new one, and a file
  of yours survives whenever it arrives. Writing and reading the list of pages, setting the modes and keeping
  the group are tested there too.
