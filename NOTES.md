# Notes

## Open questions
None.

## Rules that must always hold
1. Every row that I ask for is in exactly one piece, local or remaining, and no piece has a row that
   I didn't ask for.
2. What I already hold isn't fetched again until it expires, even if it turned out to be empty. Only
   a sync makes a region expire early, and only one that I follow, within its conditions.
3. A region counts as held only once all its rows are safely stored, whenever the power or the
   connection fails.
4. I'm never answered from a region that has expired.
5. A local piece gives me the rows that the master had there when it was fetched, apart from any
   that a later fetch or sync found had moved. I never get a row twice.
6. What I've queued stays queued until it's held, or I cancel it.
7. A fetch or a sync never replaces or removes a held row on the word of an older copy of the
   master.
8. A refused fetch, sync or expire changes nothing in the replica.
9. Canceling never costs me a download whose files are sound.
10. After a sync succeeds, all that I follow within its conditions is held, and gives exactly the
    rows that the master had there.
11. However a sync fails or is cut off, I hold either all that I held before or all of its result. I
    never get a gap, a mix, or a row twice.
12. What I follow is always either held or listed as to fetch, until I unfollow it.
13. A fetch never downloads more rows than its `--max-rows`.
14. While the master is unchanged and nothing expires, repeating such a fetch until there's nothing
    to fetch leaves me with the same rows as one plain fetch, and downloads no row twice.
15. A fetch under a clock that's far behind the replica changes nothing, unless I say to trust it.
16. While a download has a sound file, a bad one never costs me a row outside its own bounds, and no
    answer that lacks its rows is called complete.

## Other rules
- What these rules say of a fetch goes for a sync too, apart from `--max-rows`.
- A download expires exactly `--keep` after its fetch began. The master's changes in a held region
  aren't seen until it expires or is renewed, so a row that moves into it is missing from it. If
  that row left a renewed region, the sync counts it as gone.
- Each download keeps its own expiry, though neighbors are combined in plans, in the queue and in
  the status.
- An expired region is queued only when it's asked for. One that's followed is to fetch without
  being queued, so `unfollow` takes it off that list. But a query queues its remainder, and a lost
  part is queued, even where they're followed. Those stay after an `unfollow`, until a `cancel`.
- `follow` and `unfollow` check neither the clock nor the files of rows. It's no mistake to follow a
  region twice, or to unfollow one that isn't followed. Conditions that no row could meet change
  nothing.
- A sync renews a region even if the master hasn't changed. It needs room for the new rows beside
  the old ones, and never gives up held rows to make that room.
- A sync's three counts have no commas within them, as in `1200 new, 0 changed, 0 gone`.
- A replica is read-only. Rows are changed in the master.
- If the clock is a whole `--keep` or more behind a download's date, that download isn't held until
  the clock is put right. With `--trust-clock` it counts as expired, so it's deleted, isn't queued,
  and refuses no copy of the master.
- The replica's latest download is the one with the latest date, which needn't be the last one made.
  Trusting a clock that's far behind is like cloning at that time, with the downloads that are still
  held. Under any other clock, `--trust-clock` does nothing.
- Expiry goes by the clock alone, so setting it back revives a download that hasn't been deleted.
  What's asked for while a download is wrongly taken as expired stays queued, unlisted while it's
  held, and is fetched once it really expires.
- A fetch is all or nothing. On a poor connection, give it conditions or `--max-rows`, and fetch a
  part at a time.
- A fetch that `--max-rows` cuts short holds its pieces up to the last key that it took, as in
  `id=..5`. The rest stays queued or followed, as it was.
- The rows left are only those within the fetch's conditions. A fetch that starts again on a full
  disk has its whole `--max-rows` again, since it kept none of the rows.
- Like any number here, `--max-rows` has to be less than 2^63.
- A command that runs out of room gives back the space that it took. A fetch then does what `expire`
  does, and starts again if a download had expired. `expire` works even on a full disk, if it can
  free enough room for the catalog. So such a fetch may trust the clock for good, and still fail.
- A replica only fetches from the master that it was cloned from, or a copy of it, at any path.
- A `put` or a `delete` that succeeds makes its copy newer even if it changes no row. An older copy
  is refused before any file is checked, so a download with a bad file refuses it until it's given
  up.
- Each bad file gets a warning. It says "part of its download", unless none of that stays held. If
  all of a download's files are bad, it goes whole. `plan` and `query` only check the files that
  they'd read.
- A sound file's rows within a lost file's bounds aren't held, so they aren't shown or counted. They
  keep their space until they've been fetched again, or their download expires.
- A file that gives an I/O error three times in a row is unreadable. While that lasts, its part is
  listed as to fetch, even by a `cancel` of it, and afterwards it's held again. What it shares with
  a missing or damaged file's part counts as damaged.
- Only a fetch that downloads some region gives up an unreadable part. It queues it, and warns that
  it's "no longer held". That comes just before the commit, so if the commit fails, the part may be
  kept after all.
- If a file is forbidden or busy, or goes bad after a command has checked it, that command fails.
- `plan`, `status`, `downloads` and a complete query save nothing. So if only they have seen that a
  part is lost, it leaves the queue when it expires, and waits until it's asked for again, unless
  it's followed.
- A damaged catalog or master is an error, and is left as it is.
- If a query can't save its queue, it still prints its rows, and exits with 1. It calls its
  remainder "not queued", though what was queued before stays so.
- Texts match byte for byte, so `dolo` isn't `Dolo`. `village=` matches a blank text. A number or a
  date can't be blank.
- A column's name can't start with `-`, or have `=`, `!`, a control character or a direction mark.
- `put` refuses the whole file if any row is bad, or two rows have the same key. Its header names
  all the columns, in any order.
- Cells are printed unaltered, so a spreadsheet may run one that starts with `=`.
- Conditions that no row could meet, such as `id=1 id=2`, have a complete, empty answer. A range
  that ends before it starts is a mistake.
- Regions aren't always combined into the fewest possible. From about a thousand pieces, only those
  that line up exactly may be joined, even if together they make the whole table. So it is with
  fewer pieces, if hundreds of different lists cross in one column.
- A list of more than 128 numbers, dates or ranges is printed with `!=` if that's shorter. A range
  of texts that leaves out an end is printed with it, and then excludes it: `code=A\\..B code!=A`.
- A range of texts with nothing on one side of `\..` is open there. Only texts take that mark.
- `create` and `clone` need a directory that's new or empty. Any file there named `rows-` and
  digits is the store's, and is removed if it isn't in use.
