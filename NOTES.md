# Notes

## Rules that must always hold
1. For each village and kind of record, every year is either matched to a volume or shown as a gap.
2. When a date is uncertain, both sides are listed throughout the doubtful years. If a merger of another
   date may have come before a village's transfer, its parish is listed too, for just the years that the
   village may have spent there.
3. I'm never sent to a book of the wrong parish, chapel, kind or year, or to a copy where that place's
   original survives. I'm never told of a gap where one of its books survives.
4. Village, chapel and parish pages always agree, even after a build that failed halfway.
5. A history that contradicts itself is refused, and changes no page.
6. A change moves just its own villages, on its date and to its parish. A village is never in a parish
   before that parish's foundation or after its end, so a merger leaves none behind.
7. A village is sent to a chapel for just the kinds and years that it served there, and a chapel never
   removes or changes what's listed for a parish.
8. Each of a village's names means that village. It leads from the index to the village's page, and an
   accepted history gives the same pages whichever name a line uses.
9. A build never deletes or alters a file that no build wrote, whenever that file arrives, and even if
   a build is killed. Above the site's folder it changes only the site and its own working folders.
10. A rebuild never shuts out anyone who could read the site through its folder's mode and group.

## Other rules

### Reading the history
- Years are taken as written. Nothing is converted from Old Style dates. Names, references and notes may
  hold any number.
- Lines end in LF or CR LF. A line or a comment with any other line break inside it, or any control
  character but a tab, is malformed.
- All malformed lines are reported together, and the message for an unknown keyword offers every keyword.
  The other checks come in stages, and stop after one that finds a mistake: the parish, village and archive
  lines, the alias lines, the changes, the chapels, and the volumes.
- Of the mistakes among the changes, only those of the earliest date are reported, along with any change
  of that date that fails because of them. A merger that's waiting for one of them isn't checked yet.
- A parish or a chapel with no volumes gets a warning. So does a volume with a kind and year that its place
  neither was a parish for nor recorded as a chapel. No village is sent to it for those, even where the
  mother parish has a gap.
- A book that served two parishes is listed once under each.

### Names
- A village that lies in two parishes at once needs a name for each part, such as "Newton (north)".
- A line that lists one village twice is refused. If it uses two names, the message gives both spellings,
  in the line's order.
- A village's alias lines add up. A name that's repeated keeps its first spelling in the file, and one
  that's just the village's own is dropped, even if that leaves the line with none. If two villages' lines
  clash, the later is refused.
- Only villages have other names. One may be the name of a parish or a chapel, and means the village only
  in a list of villages. It gets no page and isn't counted, and the pages call a village by its own name.
- Names that begin with Þ, Ȝ or Ƿ are indexed after Z.
- A page's file is named after its place, so its address lasts as long as the name does. A name,
  an other name or an archive's code is refused if it takes over 250 bytes in that form.

### Changes
- Changes happen in order of their first years, and then of their last. Those of one date happen in
  the order of their lines, but one that can't happen yet waits for the rest. A merger also waits for
  those that name a parish that it ends, or that found the one that it leads to.
- Uncertain dates may overlap, so a year can list three parishes or more. But a change can't end before
  one that it has to follow: the village's previous move, the parish's foundation or, for the end or the
  restoration of a parish, any earlier change to it. One date never narrows another: the history is
  refused, and both lines are named. The one exception is a merger inside a transfer. So a merger inside
  a split or another merger is refused, and so is restoring a transfer's parish inside its years.
- Only a transfer's old side is followed through a merger, and not a split's. Once a merger with exactly
  the transfer's date has ended the old parish, that side follows no later merger, whether of the parish
  that this one leads to or of the old parish restored. A village that left a parish in another way counts
  as gone before any merger that ends no sooner than that move.
- A `found` or a `split` can restore a parish that was merged away, and it keeps its page and volumes.
  A merger or a transfer into such a parish is refused until then. A merger's new parish also needs a
  `found` line if another merger into it lies within the first one's doubtful years.

### Chapels
- "No known parish" counts as a parish that a village can have in common with a chapel's first village.
- A village that a chapel never serves gets one warning, and none if it's served outside the site's years.
- A village's row has its chapels in order of name, and they don't make its years doubtful. A place that it
  would list both as a chapel and as a parish is listed once, as a parish.
- A chapel's page lists a village just if it served it in some year, even in such a row. It says "Not kept
  here" for what it didn't record, and shows a note that's on several of its lines once.
- A foundation, split or merger makes a chapel a parish, and only then can a village be transferred to it.
  It's then spelled as the parish is. Only chapels that are never parishes are headed, indexed and counted
  as chapels.

### Pages
- Changes, volumes and a chapel's years outside the site's years are checked and listed like any others,
  but get no rows.
- A village's years in no parish are a gap. A parish's years before its foundation or after its end
  aren't a gap. They say "Not a parish in these years", unless it has a chapel line.
- A parish's History lists just the changes that name it.
- For a village with a merger during one of its transfers, the lists and timelines show stays that overlap
  in one parish as one, with the reason for the first, in order of their first years. "Joined" and "Left"
  give the years in which it may have come and gone, if it was ever there. A year is drawn as certain if
  it has no other parish.
- A village's timeline draws its chapels' volumes and gaps as thin bars above its parishes'. A chapel's
  timeline has no villages that it served, and a parish's has no chapels.

### The site's folder
- An edit by hand to a file that a build wrote, such as style.css, is lost at the next build. Saving
  a file of your own over one of those counts as such an edit.
- A site's first build can't look in the folder above if either path has a symbolic link or an inner
  `..`. It prints a line that begins "Limits: denied", writes the site and exits 0. Clearing up after a
  killed build, and warning of kept files, wait for the next build.
- The folder above the site's has to exist, and the site's own can't be a symbolic link or `.`.
- After a rebuild, the group or others may write inside the site only if the umask and the folder both let
  them. A group that can't be kept, and has just everyone else's rights, gives way to the builder's.
- An access control list on the site's folder may be lost in a rebuild. So may its set-group-ID bit, if
  the builder isn't in its group and the umask would narrow its mode.
- A second build of a site that's being built stops as busy (exit 2). Another user's site is refused.
- A build that's killed may leave a folder .parish-pages-of-SITE or .partial-tree-of-SITE beside the
  site, until the next build. They're no place for files of your own, since an unfinished site in a
  .partial-tree folder is deleted whole.
- If the old site can't be cleared away, the build exits 2, though the new one is in place.
- On a disk that can't swap two folders, such as NFS, the site is missing for a moment. After a crash in
  that moment it's missing until the next build.
- If the site was written but the messages after it can't be printed, the exit code may be 101, or 141 for
  a closed pipe.
