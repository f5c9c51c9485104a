# Reviews

## 2027-01-08, at 6f8c3ee: no bug found

### What I tried
- 68,000 generated histories. Each began as a true sequence of changes, whose dates were then blurred,
  and had other names, volumes and often a chapel. Some had `start of` dates, the years 1000 and 9999, or
  up to eight changes of one date. None crashed the program. For those that were accepted I checked, year
  by year, the true parish, the volumes, the chapels, and that village and parish pages agree. I also
  respelled and shuffled the lines. The only correct histories whose pages left out a true parish were
  those of question 1.
- Odd names (Æ, Þ, Ł, `Con`, `index`), HTML in the text, malformed years and lists, and an empty history.
- A history from a pipe, odd paths, names that aren't UTF-8, a site inside a site, a site's own page as
  the history, a missing or shortened list of pages, a failed write, 40 kills at random moments, and four
  builds at once. No file of mine was lost, and no site was a mixture.
- 11,000 mergers and 11,000 transfers of one date, a chain of 5,000 mergers in reverse order, and a parish
  of 300 villages and 2,500 volumes. None took over 7 seconds.

I didn't see the pages in a browser.

### For the owner to decide
I saw each of these, and each could hurt a user. README.md or NOTES.md allows the first four. The examples
have the parishes Ash, Elm and Oak. Each has a village of its own name, and Ash has Upton too.

1. **A merger that may be as late as a transfer's last year hides a parish, with no warning.**

       transfer | 1700-1760 | Ash -> Elm | Upton
       merge    | 1710-1760 | Ash -> Oak

   If the merger came in 1710 and the transfer in 1760, Upton was in Oak for fifty years. Its page never
   names Oak, and says "Could be in either" of Ash and Elm. With `1710-1759` it lists Oak for 1710-1760,
   so the less certain date gives the shorter list. Should Oak be listed, or the editor warned?

2. **A chapel line can list a village that it never serves, with no warning.**

       chapel   | St Anne | Elm; Upton | baptisms 1720-1850
       register | St Anne | baptisms 1720-1850 | RO | C1

   Upton never shares a parish with Elm, so its page doesn't mention St Anne, and shows just a gap where
   Ash's books are lost. The editor may have forgotten a transfer, or mean a chapel that served across a
   boundary. Should there be a warning?

3. **The order of one date's lines can leave a village in another parish, with no warning.**

       merge    | 1740 | Ash -> Elm
       split    | 1740 | Elm -> Ash | Ash
       transfer | 1740 | Oak -> Ash | Oak

   The village of Oak is in Ash from 1741. With the transfer's line first it's in Elm, as it could be after
   an editor sorts the file. Should a date whose order matters get a warning?

4. **Two villages can't share an other name.** After `alias | Upton | Newton`, the line
   `alias | Elm | Newton` is refused, so the index can send a reader with "Newton" to only one of them.
   This is the open question in NOTES.md.

5. **A rebuild drops the group that was given to the site's folder.** After `chgrp -R www-data site` and
   `chmod 2750 site`, the next build exits 0 and leaves the folder with mode 750 and the builder's own
   group. That would lock out a web server that read it by its group. A group that's inherited from the
   folder above does last. Should the site's be kept, or README.md say that it isn't?

6. **Names that begin with Þ, Ȝ or Ƿ are indexed after Z,** though Æ and Ð are filed under A and D. These
   letters turn up in old spellings, and a reader may look for "Þorp" beside "Thorpe". Where should they go?
