# remainder

`remainder` lets you carry part of a table and query it offline, as a pump mechanic might carry a
few villages from the district's repair database. The whole table is in a *master*, and the part
that you carry is in a *replica*. Each is a directory, and rows are only changed in the master.

The replica remembers which regions of the table it has downloaded. It splits each request into
local pieces, which it answers at once, and remaining pieces, which it queues until the master is in
reach. Only those are fetched. Read [Limits](#limits) before you rely on it.

## An example
Build the program with `stet build -o out/remainder`, put it on your PATH, and go to an empty
directory. First make a master, whose first column is its key, and a replica.

    $ remainder create office id:number village:text pump:text date:date
    $ remainder put office - <<END
    id,village,pump,date
    1,Dolo,Afridev,2026-01-05
    2,Dolo,Malda,2026-02-10
    3,Bangula,Afridev,2026-01-20
    END
    added 3 rows, replaced 0
    $ remainder clone office phone

A new replica holds nothing, so it queues your first request. A fetch then downloads it.

    $ remainder query phone village=Dolo date=..2026-01-31
    id,village,pump,date
    incomplete, and queued:
      village=Dolo date=..2026-01-31
    $ remainder fetch phone office
    fetched 1 row:
      village=Dolo date=..2026-01-31

A wider request now gets the local row, and only the remainder is fetched.

    $ remainder query phone village=Dolo
    id,village,pump,date
    1,Dolo,Afridev,2026-01-05
    incomplete, and queued:
      village=Dolo date=2026-02-01..
    $ remainder fetch phone office
    fetched 1 row:
      village=Dolo date=2026-02-01..
    $ remainder status phone
    held:
      village=Dolo
    to fetch: nothing

A download expires after 14 days, unless you clone with another `--keep`. To keep your own area
current, follow it once, and then sync at each connection. A sync is a fetch that also *renews* what
you follow, by downloading it again.

    $ remainder follow phone village=Dolo,Bangula
    followed:
      village=Bangula,Dolo
    $ remainder sync phone office
    fetched 3 rows:
      village=Bangula,Dolo
    1 new, 0 changed, 0 gone

## Commands
| Command | What it does |
|-|-|
| `create MASTER NAME:KIND...` | Makes a master. A kind is `text`, `number` (whole) or `date`. |
| `put MASTER CSV` | Adds rows, or replaces those with the same keys. `-` is standard input. |
| `delete MASTER CONDITION...` | Deletes rows. |
| `select MASTER [CONDITION...]` | Prints rows straight from the master. |
| `clone MASTER REPLICA [--keep 14d]` | Makes an empty replica, whose downloads last that long. |
| `plan REPLICA [CONDITION...]` | Shows the local and remaining pieces, and changes nothing. |
| `query REPLICA [CONDITION...]` | Prints the local rows as CSV, by key, and queues the remainder. |
| `fetch REPLICA MASTER [CONDITION...] [--max-rows N] [--trust-clock]` | Downloads what's queued or followed, and isn't held. With `--max-rows`, it takes the first N rows by key, and says how many are left. |
| `sync REPLICA MASTER [CONDITION...] [--trust-clock]` | Fetches, renews what's followed, and says what changed. |
| `follow REPLICA [CONDITION...]` | Adds a region to what's followed. |
| `unfollow REPLICA [CONDITION...]` | Takes a region out of what's followed. |
| `cancel REPLICA [CONDITION...]` | Takes a region off the queue. |
| `status REPLICA` | Shows what's held, what's to fetch and what's followed. |
| `downloads REPLICA` | Lists each download, with its regions and when it expires. |
| `expire REPLICA [--trust-clock]` | Frees the space of expired downloads, as a fetch also does. |

A command applies to the rows that meet all its conditions, so giving none means the whole table. A
comma means "or", as in `village=Dolo,Bangula`, and `pump!=Malda` excludes. A range includes both
its ends and may leave one open, as in `id=1..9,40` or `date=2026-01-01..`. A range of texts is
written `'code=A1\..A9'`. In a text, write `\,` for a comma and `\\` for a backslash.

The exit code is 0 for success, 1 for a failure or a refusal, 2 for a mistake in the command, and 3
for a query whose answer is incomplete.

## When something goes wrong
A change is committed by replacing one file, the store's *catalog*, so a crash leaves the old state
or the new. A fetch is all or nothing too, so on a poor connection give it conditions or
`--max-rows`, and fetch a part at a time.

A file of rows is *bad* if it's missing, damaged or unreadable. In a replica, the part of a download
that a bad file spans is *lost*. You get a warning, and that part is to be fetched again.

A fetch or a sync refuses another master, or a copy of the master that's older than it was for any
unexpired download. They and `expire` also refuse while the clock is a whole `--keep` or more behind
the replica's latest download. Set the clock, and nothing is lost. If it's the replica's date that's
wrong, add `--trust-clock`, which deletes any download that's dated that far ahead.

## Limits
**Answers**
- Each piece is as the master had it when it was fetched, less any rows that a later fetch found
  elsewhere. So even a complete answer lacks a row that has since moved into a held region.
- A row that moves from a renewed region into another held one is missing until that one is renewed
  or fetched again.
- Commands on one store take turns, so a query waits while a fetch on that replica is stalled.
- `--max-rows` limits the rows that are taken, but reads as much of the master as a plain fetch. To
  read less, give conditions. `sync` doesn't have the option.
- Followed rows that expire come first again. So fetches with `--max-rows` never finish, unless
  those within one `--keep` cover all that's followed.

**The clock, and copies of the master**
- A fast clock isn't noticed. Under one that's a whole `--keep` fast, a fetch or a sync deletes
  every download, with no warning.
- Cloning under a reset clock isn't noticed, and nor is a clock that's less than `--keep` behind.
- Copies of the master are compared only by how many puts and deletes they've had. Any `put` or
  `delete` on a stale copy counts toward its being accepted, even if it changes no row.
- A restored backup is refused until the newer downloads have expired, except by a new replica.

**Files**
- One damaged file of rows in the master stops every `put` and `delete`, so keep a backup.
- Keep the master on a disk with a journal, and change it from one machine. On FAT or exFAT, as on
  many memory cards, a power cut during a commit can lose a store's catalog. On NFS or SMB, commands
  on different machines may not take turns.
- One bad file can cost most of a download. A file spans from its least number or date to its
  greatest, and all texts in a column where it has more than 64. If all of a download's files are
  bad, it's lost whole.
- A lost part that only `status` has seen leaves the list to fetch when it expires, unless it's
  followed. So it is with `plan`, `downloads` and a complete query, which also save nothing.
- A store's path can't end in `/.`.

**Earlier versions**
- Their stores open, but an earlier version can't read a replica once this one has saved it.
- They kept no count of changes, so their changes aren't counted, and their downloads refuse no copy
  of the master. A replica of theirs that has no downloads notices no reset clock.
- A catalog that they bloated with long lists is slow to load, until a command saves it.

**Time and memory**

An answer is held in memory, and so are the rows that `--max-rows` takes and the files that a sync
replaces. Pieces are printed in full, and a list of more than about 128 KB is too long for the
system to pass back as one argument.

| The case | What it takes |
|-|-|
| Putting a million rows (50 MB of CSV), and fetching them | 2 s, and 0.5 s |
| Querying them all | 1 s and 300 MB, or a few milliseconds for one village |
| Syncing them all | 1.5 s and 200 MB, or 0.2 s for one village |
| Fetching them all with `--max-rows` | 0.7 s and 175 MB, or 0.1 s for the first thousand |
| Planning after hundreds of requests on three columns | Under 1 s |
| A query after 150 wide requests that cross in five columns, which can make 70,000 pieces | Up to 8 s |
| Any command on 100,000 rows, after 200 requests and two fetches of 10,000 listed keys | About 1 s and under 50 MB, but `status` prints 140 MB |
| The same if half those requests have their own ranges of keys, which makes 9,000 pieces | Up to 8 s and 600 MB |

## What's proved
`stet prove --thorough` proves these for every row that the table could have. What's said of a fetch
goes for a sync too, apart from the regions that it renews.

- A plan's local and remaining pieces never overlap, and together equal the request. Combining
  regions never adds, drops or repeats anything.
- A piece is local exactly where an unexpired download covers it, even one with no rows, unless that
  part is lost. A query gives exactly the rows that those downloads hold there.
- While a download has a sound file, a bad one costs nothing outside its span. A `cancel` changes a
  download only if one of its files is missing or damaged.
- What's to fetch is exactly what's queued or followed and not held. A region leaves the queue only
  when it's downloaded or canceled, and only `follow` and `unfollow` change what's followed.
- A fetch downloads all that's to fetch within its conditions, and nothing else. With `--max-rows`,
  it never takes more, and what it leaves stays queued or followed.
- A new download has exactly the master's rows in its regions, and is recorded only once they're all
  durably saved. Older downloads lose just the rows whose keys it has.
- After a sync, all that's followed within its conditions is held, with exactly the master's rows.
  The old rows are given up in the same commit that records the new ones.
- A fetch refuses another master or an older copy. Without `--trust-clock`, it and `expire` refuse a
  clock that's far behind a download or the replica's recorded date. A refused command saves no file
  and removes none.
- Only a fetch and `expire` delete a download for its date. Without `--trust-clock`, that's never
  before the clock reaches its expiry.
- A commit removes no file that the catalog names, and a fetch never writes over one. On a full
  disk, `expire` removes files before its commit, but none that an unexpired download has.
- `select`, `put` and `delete` find or change exactly the rows that they should, and a change is
  saved before it succeeds.

The proofs assume that a file gives back what was saved in it, and checksums test that on every
read. They begin after the conditions are read, and end before the answer is printed. They don't
rule out a panic, or limit time or memory. They cover one attempt at a fetch: on a full disk it also
runs `expire` and may try again, so it may have removed expired downloads even if it then fails or
is refused.

## What's only tested
`stet test --thorough --scripts` compares random runs of commands with a row-by-row model, while it
moves the clock and harms files. Its scripts try 500,000 rows and long lists. These are only tested:

- A kill, a power cut or a failing disk leaves the old state or the new, and two commands at once
  act as if one ran after the other. The disk's faults come from a fake, and not from a real card.
- Every bad file is found and warned of, and commands use just what passes that check. An unreadable
  file's part is kept even if another file of its download is damaged.
- No answer has a key twice, and each is in the order of the keys.
- Neighboring regions do get combined, and no piece is empty.
- A fetch with `--max-rows` takes a full share of the first rows, and reports the rest correctly.
  Repeating it ends with the rows of one plain fetch, and downloads none twice.
- A sync's counts are right, and so is what `downloads` lists.
- A sync frees the rows that it replaced, and a command that fills the disk gives the space back.
  That removes no file that's in use, and the master never writes over one.
- A replica records its master, its `--keep` and the date of its latest download, and needs
  `--trust-clock` only once.
- Conditions, CSV, catalogs and files' names are read back as they were written, and stores from
  earlier versions open. The command line passes the right values to the proved parts.

Memory was only measured by hand.

## Finding your way in the code
Start at src/main.stet, which is the command line. src/replica/ has a file for each of a replica's
jobs, src/coverage.stet keeps track of what's held and wanted, and src/planner.stet splits requests.
The tests of whole commands are in src/end_to_end/, by topic, and the scripts are in test/.
[NOTES.md](NOTES.md) has the rules that must always hold, and the finer ones.
