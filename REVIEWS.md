# Reviews

## 2027-01-08, at 6f8c3ee: no bug found

### What I tried
- 68,000 generated histories. Each began as a true sequence of changes, whose dates were then blurred,
  and had other names, volumes and often a chapel. Some had `start of` dates, the years 1000 and 9999, or
  up to eight changes of one date. None crashed the program. For those that were accepted I checked, year
  by year, the true parish, the volumes, the chapels, and that village and parish pages agree. I also
  respelled and shuffled the lines. The only correct histories whose pages left out a true parish were
  those of question 1.
- Odd names (Æ, Þ, Ł, `Con`, `index`), HTML in the text, malformed years and lists, and an empty history.
- A history from a pipe, odd paths, names that aren't UTF-8, a site inside a site, a site's own page as
  the history, a missing or shortened list of pages, a failed write, 40 kills at random moments, and four
  builds at once. No file of mine was lost, and no site was a mixture.
- 11,000 mergers and 11,000 transfers of one date, a chain of 5,000 mergers in reverse order, and a parish
  of 300 villages and 2,500 volumes. None took over 7 seconds.

I didn't see the pages in a browser.

### For the owner to decide
I saw each of these, and each could hurt a user. README.md or NOTES.md allows the first four. The examples
have the parishes Ash, Elm and Oak. Each has a village of its own name, and Ash has Upton too.

1. **A merger that may be as late as a transfer's last year hides a parish, with no warning.**

       transfer | 1700-1760 | Ash -> Elm | Upton
       merge    | 1710-1760 | Ash -> Oak

   If the merger came in 1710 and the transfer in 1760, Upton was in Oak for fifty years. Its page never
   names Oak, and says "Could be in either" of Ash and Elm. With `1710-1759` it lists Oak for 1710-1760,
   so the less certain date gives the shorter list. Should Oak be listed, or the editor warned?

2. **A chapel line can list a village that it never serves, with no warning.**

       chapel   | St Anne | Elm; Upton | baptisms 1720-1850
       register | St Anne | baptisms 1720-1850 | RO | C1

   Upton never shares a parish with Elm, so its page doesn't mention St Anne, and shows just a gap where
   Ash's books are lost. The editor may have forgotten a transfer, or mean a chapel that served across a
   boundary. Should there be a warning?

3. **The order of one date's lines can leave a village in another parish, with no warning.**

       merge    | 1740 | Ash -> Elm
       split    | 1740 | Elm -> Ash | Ash
       transfer | 1740 | Oak -> Ash | Oak

   The village of Oak is in Ash from 1741. With the transfer's line first it's in Elm, as it could be after
   an editor sorts the file. Should a date whose order matters get a warning?

4. **Two villages can't share an other name.** After `alias | Upton | Newton`, the line
   `alias | Elm | Newton` is refused, so the index can send a reader with "Newton" to only one of them.
   This is the open question in NOTES.md.

5. **A rebuild drops the group that was given to the site's folder.** After `chgrp -R www-data site` and
   `chmod 2750 site`, the next build exits 0 and leaves the folder with mode 750 and the builder's own
   group. That would lock out a web server that read it by its group. A group that's inherited from the
   folder above does last. Should the site's be kept, or README.md say that it isn't?

6. **Names that begin with Þ, Ȝ or Ƿ are indexed after Z,** though Æ and Ð are filed under A and D. These
   letters turn up in old spellings, and a reader may look for "Þorp" beside "Thorpe". Where should they go?

## 2027-01-08, at f0f9802: one minor bug

### What I tried
I looked where the review above didn't, and found no wrong page, lost file or crash.

- 240,000 arbitrary histories, most of them contradictory, made by adding one random change or chapel line
  at a time. For the 1,600 that I built, the lists and timelines agreed with the tables.
- For those 1,600, 88,000 ways in which their changes could really have fallen, leaving out restored
  parishes and question 1's case. The true parish was listed in all but three histories. In each of the
  three, the order of the lines or dates made a `found` line restore a parish, as NOTES.md allows.
- The program as it was before other names, at 669b3bc. It gave the same pages for those 1,600, and the
  same messages for 21,000 refused histories.
- Rebuilding with about 60 forms of path, other umasks, closed or full outputs, few file descriptors, and
  after SIGINT, SIGTERM and SIGHUP. Also archives' addresses, more odd names and years, and UTF-16.
- 150,000 villages with 300,000 other names took 12 seconds, and 92 to rebuild, mostly waiting for the disk.
  A parish with 100 chapels and a volume for each year took 4. One whose 400 villages each had ten chapels,
  of 30 lines each, took 76, but I doubt that any is like that.

I couldn't see the pages either, since there was no browser.

### The bug
**A site can be built once and never rebuilt, if its path goes through a symbolic link that's inside the
folder above the site's.**

    mkdir data
    cp example/wendale.txt data/history.txt
    ln -s data current
    tmp/main data/history.txt current/../site
    echo 'village | Newby' >> data/history.txt
    tmp/main data/history.txt current/../site

A script makes such a path if it's run in `current` and names `"$PWD/../site"`.

- **The right answer:** the second build exits 0, and Newby has a page. README.md says that each build
  replaces the site, and that the program may read the folder above it. The only link that it refuses is one
  that leads a history out of that folder, and this link stays inside. NOTES.md says that a link or an
  inner `..` affects the first build, and leaves the clearing up to the next.
- **What it did:** the first build exited 0. The second, and every later one, printed "Limits: denied a
  read" and "can't save the site: current/../site: access is denied", and exited 2. With
  `current/history.txt` as the history, it was the history that was denied.

The old site is left whole, and the same folder is rebuilt if it's named as `site`.

### For the owner to decide
The six questions above are still open. Neither README.md nor NOTES.md mentions these:

7. **A site can't be rebuilt from inside its own folder.** After `cd site`, a build to `../site` exits 2
   with "access is denied". NOTES.md rules out only the name `.`. Should it say this too?

8. **A site's folder can't be a mount point,** as a container's volume would be. The build exits 2 with
   "it's busy", which NOTES.md gives as the sign of a second build, so an editor may wait and try again.
   Should the message say why?

9. **A rebuild applies the umask to the mode of the site's folder.** With umask 022, a folder of mode 775
   becomes 755. With umask 077, one of 755 becomes 700, and a web server is locked out. As in question 5,
   the build exits 0 with no warning. Should the folder keep its mode?
