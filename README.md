# remainder

An offline query store. A *replica* remembers which regions of a *master's* table it holds. It
splits each request into local pieces, which it answers, and remaining pieces, which it queues for
the next time that the master is in reach. Each store is a directory.

Build it with `stet build -o out/remainder`, and put that on your PATH.

## Example
Make a master. The first column is the key.

    remainder create office id:number village:text pump:text date:date
    remainder put office - <<END
    id,village,pump,date
    1,Dolo,Afridev,2026-01-05
    2,Dolo,Malda,2026-02-10
    3,Bangula,Afridev,2026-01-20
    END

Make a replica, ask it for Dolo in January, and fetch that.

    remainder clone office phone --keep 14d
    remainder query phone village=Dolo date=2026-01-01..2026-01-31
    remainder fetch phone office

A wider request now gets the local rows, and only the rest is queued.

    $ remainder query phone village=Dolo,Bangula date=2026-01-01..2026-02-28
    id,village,pump,date
    1,Dolo,Afridev,2026-01-05
    incomplete, and queued:
      village=Bangula date=2026-01-01..2026-02-28
      village=Dolo date=2026-02-01..2026-02-28
    $ remainder fetch phone office
    fetched 2 rows:
      village=Bangula date=2026-01-01..2026-02-28
      village=Dolo date=2026-02-01..2026-02-28
    $ remainder status phone
    held:
      village=Bangula,Dolo date=2026-01-01..2026-02-28
    to fetch: nothing

## The routine
Follow your area once. That needs no connection.

    $ remainder follow phone village=Dolo,Tengani
    followed:
      village=Dolo,Tengani

Then sync at each connection. You leave with that area current, and held for a whole `--keep`.

    $ remainder sync phone office
    fetched 2 rows:
      village=Dolo,Tengani
    0 new, 0 changed, 0 gone

The last line compares all the rows held just before with those held just after, by key.

Whatever is followed and not held is always to fetch, with no query needed, and `cancel` doesn't
change that. A `fetch` never downloads what's held. A `sync` does all that a fetch does, and in the
same download renews whatever is followed, held and within its conditions. The old rows there give
way at the moment when the new ones are safely stored, and their space is freed. The rest of an
older download keeps its own expiry.

## A few rows at a time
With `--max-rows N`, a fetch takes at most N rows: those that come first by key. If there were more,
its last line says how many, and a later fetch carries on with them.

    $ remainder clone office tablet
    $ remainder follow tablet village=Dolo,Bangula
    followed:
      village=Bangula,Dolo
    $ remainder fetch tablet office --max-rows 2
    fetched 2 rows:
      id=..2 village=Bangula,Dolo
    1 row left
    $ remainder fetch tablet office --max-rows 2
    fetched 1 row:
      id=3.. village=Bangula,Dolo

Each is one download, which queries show at once, and which lasts a whole `--keep`. If the key is a
text, `'code=\..A2'` is held, and `'code!=\..A2'` remains. `sync` doesn't take the option.

Followed rows that expire come first again. So partial fetches never finish, unless those within one
`--keep` cover all that's followed.

The option limits the rows that the replica takes, and not what's read in the master's directory. To
find the first rows and count the rest, it reads the same files there as a plain fetch. To read
fewer, give it conditions.

## Commands
| Command | What it does |
|-|-|
| `create MASTER NAME:KIND...` | Makes a master. A kind is `text`, `number` (whole) or `date`. |
| `put MASTER CSV` | Adds rows, or replaces those with the same keys. `-` is standard input. |
| `delete MASTER CONDITION...` | Deletes rows. |
| `select MASTER [CONDITION...]` | Prints rows straight from the master. |
| `clone MASTER REPLICA [--keep 14d]` | Makes an empty replica, whose downloads last that long. |
| `plan REPLICA [CONDITION...]` | Shows the local and remaining pieces, and changes nothing. |
| `query REPLICA [CONDITION...]` | Prints the local rows as CSV, by key, and queues the remainder. |
| `fetch REPLICA MASTER [CONDITION...] [--max-rows N] [--trust-clock]` | Downloads what's queued or followed and not held, or the part that meets the conditions, up to N rows. |
| `follow REPLICA [CONDITION...]` | Adds a region to what's followed, and prints all of that. |
| `unfollow REPLICA [CONDITION...]` | Takes a region out of it. What's held or queued stays so. |
| `sync REPLICA MASTER [CONDITION...] [--trust-clock]` | Fetches, renews what's followed and held, and says what changed. |
| `status REPLICA` | Shows what's held, exactly what remains to be fetched, and anything that's followed. |
| `downloads REPLICA` | Lists each download, with its regions and when it expires. |
| `cancel REPLICA [CONDITION...]` | Takes a region off the queue, or with no conditions, all of it. |
| `expire REPLICA [--trust-clock]` | Frees the space of expired downloads, as a fetch also does. |

The exit code is 0 for success, 1 for a failure, 2 for a mistake in the command, and 3 for a query
whose answer is incomplete. Such a query lists its remaining pieces on standard error, even if its
reader stops early, as `head` does. The exit code is then 141.

An answer is *complete* when no piece remains. Each piece is as the master had it when that piece
was fetched, less any rows that a later fetch found elsewhere. So a row that has since moved into a
held region is missing from it, until that region is synced, or expires and is fetched again.

A row has to meet all the conditions, so giving none means the whole table. A comma means "or":
`village=Dolo,Bangula`. `!=` excludes: `pump!=Malda`. Numbers and dates have ranges, which include
both ends and may leave one open: `id=1..9,40`, `date=2026-01-01..`. In a text, write `\,` for a
comma and `\\` for a backslash, inside shell quotes. A character that can't be shown is written by
its code in hex, as `\u{d}` for a carriage return. Two dots are just part of a text, so a range of
texts is written with `\..`, as in `'code=A1\..A9'`. Texts are ordered by their bytes, so `A10` is
in that range. Pieces are printed in this same form.

## Refusals
A command that's refused exits with 1, and changes nothing in the replica. A sync is refused just as
a fetch is.

**An old copy of the master.** A copy is older if it has had fewer successful puts and deletes. A
fetch refuses one that's older than the master was for any unexpired download, even if nothing is
queued. A restored backup is accepted once those downloads have expired, or by a new replica. Copies
that were changed separately are compared only by that count. Earlier versions kept no count, so
their changes aren't in it, and their downloads refuse no copy.

**A reset clock.** `fetch` and `expire` refuse while the clock is a whole `--keep` or more behind
the replica's latest download, even one that has since been removed. Before its first download, the
time of cloning counts. Set the clock, and nothing is lost. If it's the replica's date that's wrong,
as after a fetch under a fast clock, add `--trust-clock`: either command then believes the clock,
and deletes any download that's dated that far ahead. Once it succeeds, that clock doesn't need the
option again.

Cloning under a reset clock isn't noticed. Nor is a fast clock, or one that's set back by less. A
replica from an earlier version goes by the downloads that it has, so with none it notices nothing.

A fetch checks for another master first, then the clock, then an older copy.

## Storage
Rows are kept in checksummed files (`rows-N`) that never change. One catalog (`master` or `replica`)
names the files that count, with the bounds of each one's rows, so that a query or a fetch reads
only those that could matter. A command syncs its rows first, and then commits by replacing the
catalog. Commands on one store take turns.

That depends on the file system. On FAT or exFAT, as on many memory cards, a power cut during a
commit can lose the catalog. On NFS or SMB, commands on different machines may not take turns. So
keep the master on a disk with a journal, and change it from one machine.

A missing or damaged file costs the part of its download that's within the file's bounds. That part
is queued again, with a warning, and the rest stays held with its own dates. A download with no
other file goes whole. Bounds run from a file's least number or date to its greatest, and list its
texts, or allow any if a column has more than 64. So wide bounds can still cost most of a download.

If a file gives read errors, its part is listed as to fetch while they last, and is held again once
the card recovers. A `cancel` never gives it up. A fetch or a sync that downloads some region does:
it queues that part, and warns that it's "no longer held".

Stores from earlier versions open, and their replicas follow nothing. But an earlier version can't
read a replica once this one has saved it.

With a million rows (50 MB of CSV), `put` takes about 2 s and fetching them all 0.5 s. An answer is
held in memory: all million rows take 1 s and 300 MB, and one village's a few milliseconds. With
hundreds of requests on three columns, planning takes under a second. Wide requests that cross each
other in five columns make far more pieces: 150 can make 70,000, and then a query takes up to 8 s.
A sync holds the files that it replaces in memory, to count its changes: renewing all million rows
takes 1.5 s and 200 MB, and one village's 0.2 s. A fetch with `--max-rows` holds the rows that it
takes in memory: the first thousand of a million take 0.1 s, and all of them 0.7 s and 175 MB.

A long list is stored once, however many pieces have it. On 100,000 rows, after 200 requests and two
fetches of 10,000 listed keys, each command takes about a second or less, and under 50 MB. But each
piece is printed in full, so `status` then prints 140 MB, and a list of more than about 128 KB is
too long for the system to pass back as one argument. Ranges in the same column cut a list into
different ones: if half those requests have their own, there are 9,000 pieces, and a command takes
up to 8 s and 600 MB. A catalog that an earlier version bloated is slow to load, until a command
saves it.

## What's proved
These hold for every row that the table could have, and not just those that it has. What's said of a
fetch goes for a sync too, apart from `--max-rows` and the regions that a sync renews. When a file
is found to be missing, damaged or unreadable, the part of its download within its bounds is *set
aside*. If all of a download's files are, so is all of it.

**Plans and queries**
- A plan's local and remaining pieces never overlap, and together equal the request, however long
  the lists in them are.
- A piece is local exactly where an unexpired download covers it, even one with no rows, unless that
  part is set aside. So while a download has a sound file, a bad one costs nothing outside its
  bounds.
- A query gives exactly the rows in the request that those downloads hold. No row is from an expired
  region or a remaining piece.
- Whichever files are bad, a local piece has every row that a download of it had there.
- Combining regions never adds, drops or repeats anything.

**The queue, and what's followed**
- What's to fetch is exactly what's queued or followed and not held, with nothing in it twice.
- A query queues its remainder, and takes nothing off the queue. A fetch takes off only what it
  downloaded, and a cancel only what it names. Each has saved that before it reports success.
- `follow` and `unfollow` change what's followed by just their own region, and save that. They leave
  the downloads and the queue as they are. No other command changes what's followed.

**Fetching**
- A fetch downloads all that's to fetch within its conditions, unless it has `--max-rows` and says
  that it left rows. It downloads nothing else, apart from what's set aside.
- A new download has exactly the master's rows in its regions, however many files they take. Older
  downloads lose just the rows whose keys it has.
- Only a fetch records a download, and only once all its rows have been read and durably saved.
- A download never has more rows than its fetch's `--max-rows`. What's left stays queued or
  followed.
- The step that chooses rows for `--max-rows` takes the first ones by key, counts the rest exactly,
  and leaves none if they all fit. That a fetch reports this same choice and count is only tested.

**Syncing**
- After a sync succeeds, all that's followed within its conditions is held, with exactly the
  master's rows there, and no older download covers any of it. The rest of each unexpired download
  stays held with its own dates, apart from what's set aside.
- A sync gives up the old rows only in the same commit that records the new ones.

**Refusals**
- A fetch only succeeds with the master that the replica was cloned from, or a copy of it.
- Each put or delete that succeeds adds one to its master's count of changes, and a download records
  that count. A fetch always refuses a copy whose count is below an unexpired download's, and calls
  no other copy older.
- Without `--trust-clock`, `fetch` and `expire` refuse while the clock is a whole `--keep` or more
  behind a download, or the date that the replica has recorded. With it, such a download counts as
  expired, and that date becomes the latest held download's, or else the clock's. Otherwise, neither
  command sets the date back.
- A refused `fetch` or `expire` saves no file and removes none.

**Keeping downloads**
- Only `fetch` and `expire` delete a download for its date. Without `--trust-clock`, that's never
  before the clock reaches its expiry.
- Unless it's refused, `expire` removes exactly the expired downloads. It leaves the queue as it is.
- A query, a cancel or a fetch keeps each unexpired download, with its own dates, apart from what's
  set aside.
- A query, a cancel or a fetch with nothing to fetch changes a download only if one of its files is
  missing or fails its checksum. That it then keeps another file's unreadable part is only tested.
- `plan`, `status` and `downloads` commit nothing.

**Files and the master**
- A commit removes no file of rows until its catalog is saved, and none that the catalog names. If
  the disk has no room for the catalog, `expire` removes files first, but none that an unexpired
  download has. A fetch never writes over a file that's in use.
- A file's recorded bounds include all its rows, and a download's rows are inside its regions, or
  the bounds of a file that it has lost.
- `select` finds, and `delete` removes, exactly the rows that meet the conditions. A `put` adds its
  rows, and removes just the old ones that have their keys. Both changes are saved before they
  succeed.

**Where the proofs stop**
- They take it that a file gives back the rows that were saved in it, and that a catalog is loaded
  as it was last committed.
- They begin after the conditions are read, and end before the answer is printed.
- They cover one attempt at a fetch. On a full disk, a fetch or a sync also runs `expire`, and may
  try again. So it may have removed expired downloads even if it then fails or is refused.
- The check of the files sets nothing aside but for a bad file. That it finds every bad file, and
  that plans and queries use just what passes it, is only tested.
- A proof says what a command does if it finishes. It doesn't rule out a panic, or limit the time or
  the memory that it takes.

## What's only tested
Random runs of commands are compared with a row-by-row model. They split downloads into several
files, move the clock both ways, fetch and sync from a second copy of the master, and flip, cut
short, remove or make unreadable the replica's files. Scripts check 500,000 rows, and the time and
the catalog's size with long lists. Memory was measured by hand.
- That a fetch which leaves rows takes a full `--max-rows`, and that repeating it ends with the rows
  of one plain fetch, with none downloaded twice.
- That no answer has a key twice, and that it's in the order of the keys.
- That a missing, damaged or unreadable file is found, that its part is then set aside, and that
  `plan`, `status` and `cancel` show it as to fetch. That a fetch then downloads it again. The
  I/O errors come from a fake, and not from a real card.
- A sync's counts of new, changed and gone rows, that it frees the space of the rows that it
  replaced, and that a download with no region left is no longer listed.
- That each warning says whether a part or the whole is "no longer held", or only "isn't held for
  now". That `downloads` counts just the rows that are held.
- That `clone` records its master, its `--keep` and its time. That the replica's recorded date is
  its latest download's, even after that's removed, and that `--trust-clock` is only needed once.
- That stores from earlier versions still open, and that a catalog's lists read back as they were.
- That the command line passes the right regions, times and options to the proved parts, and that a
  file's name is read back as its number.
- That a kill, a power cut or a failing disk, at any file operation, leaves the old state or the
  new, and that two commands at once act as if one ran after the other.
- That a command which fills the disk gives the space back, that this removes no file in use, and
  that the master never writes over one.
- That neighbors do get combined, and that no piece is empty.
- Reading and printing conditions and CSV.

Checksums are checked at run time, on every read.
