# Notes

## Open questions for the owner
- **Is a build into an empty folder that you made a first build?** It's treated as a rebuild, so it keeps
  that folder's mode and group, which were presumably set for the web server. As a first build, it would
  follow the umask.

## Rules that must always hold
1. For each village and kind of record, every year is either matched to a volume or shown as a gap.
2. When a date is uncertain, both sides are listed throughout the doubtful years.
3. I'm never sent to a book of the wrong parish, chapel, kind or year, and never told of a gap in a
   parish or a chapel whose book for that year survives.
4. I'm sent to a duplicate copy only for the years whose original, of that parish or chapel, is lost.
5. Village, chapel and parish pages always agree, even after a build that failed halfway.
6. A history that contradicts itself is refused, and changes no page.
7. A build never deletes or alters a file that no build wrote, whenever that file arrives, and even if
   a build is killed. Above the site's folder it changes only the site and its own working folders.
8. A change moves just its own villages, on its date and to its parish. A merger leaves none behind.
9. A village is never in a parish before that parish's foundation or after its end.
10. A village is sent to a chapel for just the kinds and years that it served there, and a chapel never
    removes or changes what's listed for a parish.
11. Every other name in the index leads to its village's page.
12. A history that's accepted gives the same pages whether a line uses a village's own name or another
    of its names.
13. Where a merger of another date may have come before a village's transfer, the parish that it leads to
    is listed for just the years that the village may have spent there.
14. A rebuild never shuts out anyone who could read the site through its folder's mode and group.

## Other rules
- Years are taken as written. Nothing is converted from Old Style dates.
- The year of a change lists both parishes, unless the editor writes `start of` that year.
- Changes happen in order of their first years, and then of their last. Those of one date happen in
  the order of their lines, but one that can't happen yet waits for the rest. A merger also waits for
  those that name a parish that it ends, or that found the one that it leads to.
- Uncertain dates may overlap, so a year can list three parishes or more. But a change can't end before
  one that it has to follow: the village's previous move, the parish's foundation or, for the end or the
  restoration of a parish, any earlier change to it. One date never narrows another: the history is
  refused, and both lines are named. The one exception is a merger inside a transfer. So a merger inside
  a split or another merger is refused, and so is restoring a transfer's parish inside its years.
- For a village with a merger inside one of its transfers, or one that its old side follows, the lists and
  timelines show stays that overlap in one parish as one, with the reason for the first, in order of their
  first years. "Joined" and "Left" give the years in which it may have come and gone, if it was ever there.
  A year is drawn as certain if it has no other parish.
- Only a transfer's old side is followed. A split comes before any merger that ends its old parish.
- Once a merger with exactly a transfer's date has ended the old parish, the old side follows no later
  merger, whether of the parish that this one leads to or of the old parish restored.
- A parish's History lists just the changes that name it, so a transfer isn't repeated under the parish
  that one of its sides merged into.
- A `found` or a `split` can restore a parish that was merged away, and it keeps its page and volumes.
  A merger or a transfer into such a parish is refused, so an old name that comes back needs a `found`
  line.
- A village that lies in two parishes at once needs a name for each part, such as "Newton (north)".
- Changes and volumes outside the site's years are accepted and listed, but get no rows.
- A village's years in no parish are a gap. A parish's years before its foundation or after its end
  aren't a gap. They say "Not a parish in these years", unless it has a chapel line.
- A parish or a chapel with no volumes gets a warning, and the site is still written. So does a volume
  with a kind and year that its place neither was a parish for nor recorded as a chapel. No village is
  sent to it for those, even where the mother parish has a gap.
- A book that served two parishes is listed once under each.
- A chapel's years outside the site's count like any others. They're refused if it's certainly a parish
  then, and they're in a chapel's list of villages and a parish's list of chapels, but get no rows.
- A chapel's page lists a village just if it served it in some year. That includes a year for which the
  village's table lists it as a parish instead.
- A parish that's also a chapel isn't in its own list of chapels, and is spelled as the parish is.
- A note that's on several of a chapel's lines is shown once.
- A village's timeline draws its chapels' volumes and gaps as thin bars above its parishes'. A chapel's
  timeline draws its volumes and gaps but not the villages that it served, and a parish's has no chapels.
- An other name can't be any name of another village. If two alias lines clash, the later is refused. It
  may be the name of a parish or a chapel, and then still means the village only in a list of villages.
- A line that lists one village under two of its names is refused, as it is if it repeats a name. The
  message gives both spellings, in the line's order.
- An other name that's repeated keeps its first spelling in the file. An alias line is accepted even if
  all of its other names are dropped.
- The message for an unknown keyword offers every keyword.
- Lines end in LF or CR LF. A line or a comment with any other line break inside it, or any control
  character but a tab, is malformed.
- All malformed lines are reported together. Of the contradictions among the changes, only those of
  the earliest date are, along with any change of that date that fails because of them. A merger that's
  still waiting for one of them isn't checked until that is mended. Alias lines are checked before the
  changes, once the parish, village and archive lines are right. Chapel lines are checked once the changes
  are right, and volumes after that.
- A page's file is named after its place, so its address lasts as long as the name does. A name,
  an other name or an archive's code is refused if it takes over 250 bytes in that form.
- An edit by hand to a file that a build wrote, such as style.css, is lost at the next build. Saving
  a file of your own over one of those counts as such an edit.
- The program may read only the history and what it may edit, which is the site and the folder above.
- A site's first build can't look in the folder above if either path has a symbolic link or an inner
  `..`. It prints a line that begins "Limits: denied", writes the site and exits 0. Clearing up after a
  killed build, and warning of kept files, wait for the next build.
- The folder above the site's has to exist, and the site's own can't be a symbolic link or `.`.
- After a rebuild, the group or others may write inside the site only if the umask and the folder both let
  them. A group that can't be kept, and has just everyone else's rights, gives way to the builder's.
- An access control list on the site's folder may be lost in a rebuild. So may its set-group-ID bit, if
  the builder isn't in its group and the umask would narrow its mode.
- A second build of a site that's being built stops as busy (exit 2). Another user's site is refused.
- A build that's killed may leave a folder .parish-pages-of-SITE or .partial-tree-of-SITE beside the
  site, until the next build. They're no place for files of your own, since an unfinished site in a
  .partial-tree folder is deleted whole.
- If the old site can't be cleared away, the build exits 2, though the new one is in place.
- On a disk that can't swap two folders, such as NFS, the site is missing for a moment. After a crash in
  that moment it's missing until the next build.
