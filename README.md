# Which Parish Register Pages

Family historians often search the wrong books because a village changed parishes. This command reads
a district's history of parishes and its surviving registers, and writes a static site. Each village,
parish and chapel gets a page with a timeline, and with the volumes and archive references to search for
each year's baptisms, marriages and burials.

    stet build
    tmp/main example/wendale.txt tmp/site

Then open tmp/site/index.html.

Each build replaces the site's folder as a whole. It refuses a folder that holds any file that no
build wrote, so keep the history and your own files elsewhere. A file that arrives too late for that
check is kept beside the site, in a new folder such as site.kept-1. Each build then warns of it, by its
path, until you move it away. A build works in the folder above the site's, and changes nothing else
there.

Whatever the umask, a rebuild keeps the folder's mode and group, gives that group to everything inside,
and lets whoever may read or enter the folder read all of the site. If you can't give files that group,
and its rights differ from everyone else's, the build says so, exits 2 and leaves the old site. A first
build, which makes the folder, follows the umask.

The program may read only the history, the site and the folder above the site's. So once the site
exists, a history is refused (exit 2) if it's reached by a symbolic link that's inside that folder and
leads out of it. So is a site whose own path goes through any link inside that folder, as
`current/../site` does after `ln -s data current`, though its first build works. The message tells you to
give the real path instead.

A site's folder can't be a mount point, or be rebuilt from inside.

The exit code is 0 if the site was written, 1 if the history has mistakes, which are listed by line,
and 2 for a wrong command line or a file that can't be read or saved. If the site was written but the
messages after it can't be printed, it may be 101, or 141 for a closed pipe.

## The history file
It's UTF-8 text with one fact on each line, and `|` between the fields. A line that begins with `#`
is a comment. [example/wendale.txt](example/wendale.txt) has more than this:

    site      | Parishes of Ashdale | 1600-1900
    archive   | RO | County Record Office
    parish    | Ash | Ash; Upton
    parish    | Elm | Elm
    transfer  | 1740-1745 | Ash -> Elm | Upton
    register  | Ash | baptisms, burials 1600-1642, 1660-1900; marriages 1600-1900 | RO | P1/1
    duplicate | Ash | baptisms, burials 1630-1650 | RO | BT/1 | Bishop's transcripts
    register  | Elm | baptisms, marriages, burials 1700-1900 | RO | P2/1

| Keyword | Fields ([optional]) | Meaning |
|-|-|-|
| `site` | title, years | The years that every page accounts for. There's one such line. |
| `archive` | code, name, [website] | A place that holds volumes. |
| `parish` | name, [villages] | A parish as it was before any change. |
| `village` | name | A village that was in no known parish before any change. |
| `alias` | village, other names | Other ways in which a village's name is written. |
| `found` | date, name, [villages], [note] | A new parish, for villages that had none. Others join it by transfer. |
| `split` | date, `Old -> New`, villages, [note] | A new parish takes these villages, and the old one goes on. |
| `merge` | date, `A; B -> C`, [note] | A and B end, and their villages join C, which may be new. `A -> C` also serves for a new name. |
| `transfer` | date, `From -> To`, villages, [note] | Villages change parish. Write `-> To` if they had none. |
| `chapel` | name, villages, contents, [note] | A chapel recorded these kinds and years for these villages, whether or not its books survive. |
| `register` | parish or chapel, contents, archive's code, reference, [note] | A surviving original. Leave lost years out of its contents. |
| `duplicate` | the same | A copy, which is cited for the years that no original covers. |

Lines may be in any order, with one exception. If changes of the same date take a village out of a
parish and back again, or end a parish that one of them founds or splits off, list that date's changes
in the order that they happened. A wrong order that works gets no warning, and can leave a village in
another parish.

A merger needs a `found` line for its parish if that had been merged away before, or if it's new and
another merger into it lies within the first one's doubtful years.

Semicolons separate the names in a list. Case, apostrophes and invisible characters don't tell names
apart, and other punctuation counts as a space. So `Cold-Harbour` is `Cold Harbour`, but isn't
`Coldharbour`. Two villages called Newton need names such as `Newton (Ash)` and `Newton (Elm)`.

Years are written in full, from 1000 to 9999, so a line with `174` or `1700-1742, 60-99` is malformed.
Names, references and notes may hold any number.

| Date | Both parishes are listed for |
|-|-|
| `1740-1745` | 1740 to 1745, since the change may have come in any of those years |
| `1740` | 1740, since the change came partway through it |
| `start of 1740` | no year |

### Other names

    alias | Brook End | Bruckend; Broke Ende

The line begins with a village's own name, as its `parish` or `village` line gives it. Several lines for
one village add up. A name that's repeated, or is just the village's own, is dropped. A name that another
village has, as its own or otherwise, is refused. So two villages can't share an other name: write
`Neutone (Ash)` and `Neutone (Elm)`. Parishes and chapels have no other names.

A `found`, `split`, `transfer` or `chapel` line may give a village by any one of its names, and the pages
still call it by its own. Its page says "Also written Broke Ende; Bruckend", and the index has "Bruckend,
see Brook End" among the villages. Other names get no page, and aren't counted. Names that begin with
Þ, Ȝ or Ƿ are indexed after Z.

### A merger during a transfer
A merger may end either parish of a transfer, if it begins after the transfer's first year and ends
before its last. The transfer names its parishes as they were at its beginning.

    transfer | 1700-1760 | Ash -> Elm | Upton
    merge    | 1750 | Elm -> Oak

Each doubtful year lists where the village would be if it hadn't yet moved, and where it would be if it
had, following each side through every such merger. So Upton's tables have Ash to 1760, Elm for
1700-1750 and Oak from 1750. Afterwards only the new side goes on, and later changes find Upton in Oak.

The old side also follows any other merger that may have come in the transfer's doubtful years, however
late it may end, but is never listed after the transfer's last year. With `merge | 1710-1780 | Ash -> Oak`
instead, Upton's tables have Ash to 1760, Elm from 1700 and Oak for 1710-1760.

The limit is a merger with exactly the transfer's date, which is taken to follow the transfer. With
`merge | 1700-1760 | Ash -> Oak`, Upton has already left Ash, and is never listed in Oak.

### Chapels

    chapel | St Anne | Brook; Mill | baptisms 1720-1850; marriages 1720-1753, 1837-1850

A chapel stands in its first village, and follows that village through every change. Several lines for
one chapel add up, and each has to begin with the same village. For a line's kinds and years, the chapel
serves each of that line's villages that has a parish listed in common with the first that year. "No
known parish" counts as one for this. A listed village that it serves in no year, even outside the
site's, gets one warning, such as "St Anne never serves Upton". The site is still written.

A served village's tables list its chapels by name, and then its parishes. Each has its own volumes or
its own gap, and a chapel doesn't make a year doubtful. A chapel's page lists the villages that it
served, and says "Not kept here" for what it didn't record. A parish's page lists the chapels that may
have stood in it while they recorded.

A chapel may be a parish earlier or later, under the same name, with one page and one set of volumes. A
foundation, split or merger makes it one as usual, and only then can a village be transferred to it. A
chapel line may have the doubtful years of that parish's foundation or end, but no year in which it's
certainly a parish. A row that would list it both ways lists it once, as a parish. Only chapels that are
never parishes are headed, indexed and counted as chapels.

## What's proved and what's tested
The proofs begin with the file's lines once they've been read, and end with the tables before they
become HTML. They say what an accepted history gives. That a good history is accepted is only tested.

Proved of the changes:
- Each change that was read is made exactly once, and no other is.
- A foundation, split or transfer moves just the villages that it lists, and each was where the line
  says.
- A merger moves just the villages that may still be in a parish that it ends, on either side of a
  transfer, and leaves none behind. A village counts as already gone if its transfer out is over before
  the merger's first year, or has exactly the date of this merger or of an earlier one that ended the
  parish. So does one that left in another way, on a date that ends no later than the merger.
- For a village that it moves, the merger's parish gains just the years from the merger's first until the
  village had surely left. Until the merger is past, no other parish gains or loses a year.
- Every move has its change's date, parish and note, except that a merger on the old side of a transfer
  ends no later than the transfer.
- A change ends just the parishes that it merges away. It founds just the parish that it leads to, and
  only if that doesn't exist then. Both happen on its own date.
- No village is in a parish before that parish's foundation or after its end.

Proved of the tables:
- For each village and kind of record, every year of the site is in exactly one row, which has volumes
  or a gap.
- Throughout a move's doubtful years, the parish that the village left and the one that it joined are both
  listed. If a merger during a transfer ends either, that side is followed through the merger. In other
  years just the village's one parish is listed.
- No row lists a parish or a chapel twice.
- For each of its parishes and chapels, a row cites every original of that place that has that kind of
  record for its years. If there's none it cites every such copy, and it shows a gap only if there's
  neither. It cites nothing else.
- Wherever a village's table names a parish or a chapel for a year, that place's table has the same
  volumes or the same gap, and never says "Not a parish in these years" or "Not kept here".
- A parish lists just the villages that list it, with the same dates. Those lists put a village in
  just the parishes and years that its tables do.

Proved of chapels:
- A chapel line that's accepted gives its villages, kinds and years to its own chapel and to no other. It
  moves no village, and founds or ends no parish.
- A village's table lists a chapel for just the kinds and years that it served there, unless that row
  lists it as a parish. All that's said above of a row's parishes holds whatever chapels it has.
- A chapel lists each village for just the kinds and years that it served it. A parish lists each chapel,
  other than itself, for just the years that it may have stood there while recording.
- The villages that are found for the warning "never serves" are just those that the chapel's lines list,
  and that it serves in no year. Printing each once is only tested.

Proved of other names:
- In a history that's accepted, no name belongs to two villages.
- A well-formed alias line passes its check just if it begins with a village's own name, and no other
  village has any of its names yet. It then gives those names to that village, and changes no other
  village and no parish.
- A change or a chapel line that's accepted acts on the right villages, whichever of their names it uses.
  It alters no village's names.
- The index's list of villages pairs each name of each village with that village, and has no other pair.
  Sorting that list and making its links is only tested.

It's also proved that nothing is written unless the history was accepted, and that an old site is
never deleted whole: each file is removed by a name that was first checked against a list of pages.
Writing and reading that list is only tested.

The mode that a rebuild chooses for each page and inner folder is proved to let the group and others read
it if they may read or enter the site's folder, and never to let them write unless they may write there.
Setting those modes, and keeping the folder's own mode and its group, is only tested.

The rest is only tested:
- Reading the lines and telling names apart, and giving each village its first parish and each volume
  its parish or chapel and its archive.
- That the changes are made in order of date, and that a place's table says "Not a parish in these
  years" or "Not kept here" throughout the years that it didn't keep.
- That every chapel line is used, that just the mistaken ones are refused, that none affects how a change
  is made, and that chapels are in order of name.
- That every alias line is used, that repeated names are dropped, that no line lists a village under two
  names, and that other names are shown in order and as they were spelled.
- That a history is accepted whichever of a village's names its lines use, and gives the same pages, byte
  for byte.
- That a history that keeps the rules in NOTES.md is accepted, with its lines in any order, and that
  the other contradictions are refused, such as a transfer to a parish that doesn't exist. Those rules
  refuse some histories that could have happened, where one date lies inside another. Any three simple
  changes of one date in a small district are tried in every order, except where "The history file" says
  that the order matters.
- That a transfer and any two simple mergers, in a few years, list just the parishes that some real order
  of events gives, and that an old side isn't followed into a later life of its parish.
- For a village with a merger during a transfer, that the lists and timelines have no parish twice in a
  year, and which of their years are shown as doubtful.
- Putting each table and list on the right page, as HTML. The finished pages of generated histories are
  compared with a plain model: their tables and timelines year by year, their lists and the index. Every
  link between pages has to lead to the place or the volume that it names. No test draws a page in a
  browser.
- The escaping of the editor's text, the warnings, and that a damaged file doesn't crash the program.
- That a crash, a power cut or a second build leaves the old site or the new one and never a mixture,
  and that a file of yours survives, whichever step of a build it arrives at and however that build ends.

A history of 11,000 parishes, 44,000 villages and 187,000 volumes takes about 150 MB of memory, and 8 to
30 seconds, depending on the disk. With a chapel in each parish it takes about 170 MB, and with
22,000 other names as well, 180 MB.
