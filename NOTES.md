# Notes

## Open questions for the owner
- **Which parish has the year of a change?** A village that moved in 1720 may be in either parish's
  books for 1720, so both are listed. The editor writes `start of 1720` for a clean break.
- **May one date narrow another?** If a village moved in 1740-1760 and moved again in 1750, the first
  date can't be as wide as it says. The program refuses the history and names both lines. It doesn't
  guess which of them is wrong.
- **Can a village lie in two parishes at once?** Not here. The editor lists each part under a name of
  its own, such as "Newton (north)".

## Rules that must always hold
1. For each village and kind of record, every year is either matched to a volume or shown as a gap.
2. When a date is uncertain, both parishes are listed throughout the doubtful years.
3. I'm never sent to a book of the wrong parish, kind or year, and never told of a gap where a book
   survives.
4. I'm sent to a duplicate copy only for the years whose original is lost.
5. Village pages and parish pages always agree, even after a build that failed halfway.
6. A history that contradicts itself is refused, and changes no page.
7. A build never deletes a file that it didn't write.
