# Notes

## Open questions
- **What does a combined region expire with?** If January was fetched on Monday and February on
  Friday, one date for both would either fetch February too soon or trust January too long. So
  neighbors are combined in plans, in the queue and in the status, but each download keeps its own
  date.
- **Should a region be queued again when it expires?** It isn't, until a query asks for it. The
  queue has only what was missing when someone asked.
- **Can the mechanic change rows?** The spec only speaks of downloads, so a replica is read-only,
  and changes are made in the master.

## Rules that must always hold
1. Every row that I ask for is in exactly one piece, local or remaining, and no piece has a row that
   I didn't ask for.
2. What I already hold isn't fetched again until it expires, even if it turned out to be empty.
3. A region counts as held only once all its rows are safely stored, whenever the power or the
   connection fails.
4. I'm never answered from a region that has expired.
5. A local piece gives me the rows that the master had there when it was fetched, and no row twice.
6. What I've queued stays queued until it's held, or I cancel it.
