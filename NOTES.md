# Notes
What's said here of a fetch goes for a sync too, apart from `--max-rows`.

## Rules that must always hold
1. Every row that I ask for is in exactly one piece, local or remaining, and no piece has a row that
   I didn't ask for.
2. What I hold isn't fetched again until it expires, even if it turned out to be empty, and I'm
   never answered from a region that has expired. Only a sync makes a region expire early, and only
   one that I follow, within its conditions.
3. A region counts as held only once all its rows are safely stored. However a fetch fails or is cut
   off, I hold either all that I held before or all of its result, and never a gap or a mix.
4. A local piece gives me the rows that the master had there when it was fetched, apart from any
   that a later fetch found had moved. I never get a row twice.
5. What I've queued stays queued until it's held, or I cancel it. What I follow is always either
   held or listed as to fetch, until I unfollow it.
6. After a sync succeeds, all that I follow within its conditions is held, and gives exactly the
   rows that the master had there.
7. A fetch never replaces or removes a held row on the word of an older copy of the master. It's
   refused under a clock that's far behind the replica, unless I say to trust that. A refused fetch
   or `expire` changes nothing in the replica.
8. A fetch never downloads more rows than its `--max-rows`. While the master is unchanged and
   nothing expires, repeating it until there's nothing to fetch leaves me with the same rows as one
   plain fetch, and downloads no row twice.
9. Canceling never costs me a download whose files are sound. While a download has a sound file, a
   bad one never costs me a row outside its own span, and no answer that lacks its rows is called
   complete.

## Other rules

### Stores and rows
- `create` and `clone` need a directory that's new or empty. Any file there named `rows-` and digits
  is the store's, and is removed if it isn't in use.
- A column's name can't start with `-`, or have `=`, `!`, a control character or a direction mark.
- `put` refuses the whole file if any row is bad, or two rows have the same key. Its header names
  all the columns, in any order. A number or a date can't be blank.
- Cells are printed unaltered, so a spreadsheet may run one that starts with `=`.

### Conditions and pieces
- Texts are matched and ordered by their bytes, so `dolo` isn't `Dolo`, and `A10` is between `A1`
  and `A9`. `village=` matches a blank text, and two dots are just part of a text. A character that
  can't be shown is written by its code in hex, as `\u{d}` for a carriage return.
- Only texts take the mark `\..`, and a range with nothing on one side of it is open there.
- Conditions that no row could meet, such as `id=1 id=2`, have a complete, empty answer, and change
  nothing. A range that ends before it starts is a mistake, and so is a number from 2^63 up, even
  for `--max-rows`.
- Pieces are printed as conditions. A list of more than 128 numbers, dates or ranges is printed with
  `!=` if that's shorter. A range of texts that leaves out an end is printed with it, and then
  excludes it: `code=A\\..B code!=A`.
- Regions aren't always combined into the fewest possible. From about a thousand pieces, only those
  that line up exactly may be joined, even if together they make the whole table. So it is with
  fewer pieces, if hundreds of different lists cross in one column.
- An incomplete query lists its remaining pieces on standard error, even if its reader stops early,
  as `head` does. The exit code is then 141.

### The queue, and what's followed
- A download expires exactly `--keep` after its fetch began, even if it's shown combined with its
  neighbors or a sync has renewed part of it. An expired region is queued only when it's asked for.
- What's followed is to fetch without being queued, so `unfollow` takes it off that list. But a
  query's remainder and a lost part are queued even where they're followed, and stay so until
  they're fetched or canceled.
- `follow` and `unfollow` print all that's then followed. They check neither the clock nor the files
  of rows, and change nothing that's held or queued. It's no mistake to follow a region twice, or to
  unfollow one that isn't followed.

### Fetching and syncing
- A fetch checks for another master first, then the clock, then an older copy, even if nothing is
  queued. A copy of the master may be at any path. Only a `put` or a `delete` that succeeds counts.
- A fetch that `--max-rows` cuts short is one download, which holds its pieces up to the last key
  that it took, as in `id=..5` or `code=\\..A2`. The rows left are those within its conditions.
- A sync renews a region even if the master hasn't changed. It needs room for the new rows beside
  the old ones, and never gives up held rows to make that room.
- A sync's counts compare all the rows held just before with those held just after, by key. They
  have no commas within them, as in `1200 new, 0 changed, 0 gone`.

### The clock
- The clock is compared with the latest date of any download, even one that has been removed or
  wasn't the last one made. Before the first download, the time of cloning counts.
- A download that's dated a whole `--keep` or more ahead of the clock isn't held until the clock is
  put right. With `--trust-clock` it counts as expired, so it isn't queued, and refuses no copy of
  the master. The replica is then as if it were cloned at that time, with the downloads that are
  still held. Under a clock that isn't far behind, the option does nothing.
- Expiry goes by the clock alone, so setting it back revives a download that hasn't been deleted.
  What's asked for while a download is wrongly taken as expired stays queued, unlisted while it's
  held, and is fetched once it really expires.

### Bad files
- Each bad file gets a warning. It says "part of its download", unless none of that stays held.
  `plan` and `query` only check the files that they'd read. An older copy of the master is refused
  before any file is checked, so a download with a bad file refuses it until it's given up.
- A file spans just the texts that it has, in a column where it has 64 or fewer. A sound file's rows
  in a lost part aren't held, so they aren't shown or counted. They keep their space until they've
  been fetched again, or their download expires.
- A file that gives an I/O error three times in a row is unreadable. While that lasts, its part is
  listed as to fetch, even by a `cancel` of it, and afterwards it's held again. What it shares with
  a missing or damaged file's part counts as damaged.
- Only a fetch that downloads some region gives up an unreadable part. It queues it, and warns that
  it's "no longer held". If its commit then fails, the part may be kept after all.
- A command fails if a file is forbidden or busy, or goes bad after it has been checked. A damaged
  catalog or master is an error too, and is left as it is.

### A full disk
- If a query can't save its queue, it still prints its rows, and exits with 1. It calls its
  remainder "not queued", though what was queued before stays so.
- `expire` works on a full disk, if it can free enough room for the catalog. A fetch that runs out
  of room does the same, and if a download had expired, starts again with its whole `--max-rows`. So
  it may trust the clock for good, and still fail.
