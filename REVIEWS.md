# Reviews

## 2027-01-08, at 3e7fbbb
Two bugs, both of time and memory after `--max-rows` on a table with a text key. No wrong answer,
lost data or panic was found, apart from the documented gaps below.

### Bug 1: after one partial fetch, ordinary queries make the replica huge and slow

    remainder create office id:text village:text pump:text date:date cost:number
    awk 'BEGIN { print "id,village,pump,date,cost"; for (i = 1; i <= 100000; i++)
      printf "%d,V%d,P%d,%d-%02d-15,%d\n", i, i%101, i%8, 2017+i%9, 1+i%11, i%997 }' |
      remainder put office -

    # Makes twice $1 requests, none of which names the key.
    ask() {
      for n in $(seq $1); do
        y=$((2017 + n % 8)) c=$((n * $2))
        remainder query phone village=V$n date=$y-0$((1 + n % 9))-01..$((y + 1))-12-31
        remainder query phone pump=P$((n % 7)) cost=$c..$((c + 200)) date=$y-01-01..
      done > /dev/null 2>&1
    }

    remainder clone office phone
    remainder query phone
    remainder fetch phone office --max-rows 20000
    remainder cancel phone
    ask 50 17
    remainder status phone
    remainder fetch phone office --max-rows 20000
    remainder query phone

**Right answer:** each command takes seconds at most, in memory that a phone has. The ticket says
that the option works on any table, and this whole master is 3.4 MB. README.md says that a query
takes 0.4 s with 200,000 listed keys, and up to 8 s with 70,000 pieces. This has 40,000 keys at
most, and its requests make about 420 pieces.

**What it did,** beside the same commands with `id:number`:

| | `id:text` | `id:number` |
|-|-|-|
| The setup, to the end of `ask` | 201 s | 1.6 s |
| The size of `phone/replica` then | 140 MB | 29 KB |
| `status` | 9 s and 7.4 GB, and prints 140 MB | 0.02 s |
| The second `fetch` | 17 s and 7.4 GB | 0.25 s |
| The last `query` | stopped after 280 s and 5.3 GB, with no row printed | 0.12 s |

### Bug 2: after a partial fetch of many requests, a wide query takes minutes
This uses the same master and `ask`. Here the requests come before the fetch.

    rm -r phone
    remainder clone office phone
    ask 100 8
    remainder fetch phone office --max-rows 40000
    remainder query phone

**Right answer:** the 40,000 rows, in about a second. The ticket says that "my queries show them at
once". `plan phone` takes 0.9 s here. The query takes 0.3 s after a plain fetch, or with
`id:number`.

**What it did:** the query took 119 s and 3.6 GB. In its place, `query phone date=2020-01-01..` took
42 s and 1.8 GB.

### For the owner to decide
Each of these follows from README.md or NOTES.md, and could hurt a user. All but the first were
reproduced.
1. **`--max-rows` may save no data.** By its code, it reads the same files of the master as a plain
   fetch, so ten partial fetches can read them ten times. This is the open question in NOTES.md.
2. **Small bundles may never reach the later rows.** Followed rows that expire come first again.
   With five followed rows, `--keep 1s` and `--max-rows 2` every 1.1 s, each fetch took `id=..2` and
   said `3 rows left`. So it goes whenever the bundles within one `--keep` don't cover the area. If
   ids rise with time, it's the newest repairs that never arrive.
3. **A complete answer can lack a row that never left the request.** Hold Dolo and B, and follow
   only Dolo. Move row 1 from Dolo to B in the master, and sync. It says `1 gone`, and
   `query village=Dolo,B` then exits with 0, without row 1 and with no warning.
4. **A stale copy of the master can remove held rows.** Copy the master, put row 9 in the real one,
   and sync. On the copy, run a `delete` that matches nothing. A sync from that copy is now
   accepted, and row 9 is gone.
5. **A lost download can drop off the list to fetch.** Remove the file of a download that isn't
   followed. `status` lists it as to fetch, but says `to fetch: nothing` once it has expired.
6. **A piece that lists text keys can be too long to use.** `--max-rows 20000` printed one line of
   138 KB. Giving it to `plan` failed with the system's "Argument list too long".

### What was tried
- 2,722 random runs of 40 commands through the built program, beside a separate row-by-row model,
  with number, date and text keys. They compared rows, pieces, the rows left and a sync's counts,
  while rows moved and were deleted in the master. All agreed. They didn't move the clock.
- Good and bad values of `--max-rows` and `--keep`. The least and greatest numbers and dates as
  keys. Text keys that are blank, or have commas, quotes, backslashes or line breaks.
- CSV with a byte-order mark, CRLF, blank lines, a repeated key or column, or a row cut short.
- Files of rows that were cut short, removed or replaced. Stores reached through links, a replica
  inside its master, and `select` and `query` piped into `put`.
- Eight partial fetches at once, and sixty under a timer that killed some. The rows ended the same
  as the master's.
- Up to 500 partial fetches in a row, and tables of up to 500,000 rows. With a text key, the number
  of fetches matters too: after 204 of 1,000 rows, planning one village took 1.9 s.

Not tried: a full disk, a power cut, read errors and a reset clock.

## 2027-01-08, second review, at 003d58e
The code is the same as above, and this looked where that review didn't. It found one more bug of
time and memory, and a small one with paths. No wrong answer, lost data or panic was found, apart
from the documented gaps below.

### Bug 3: after fetching long lists of numbers, commands take a minute and gigabytes
This needs neither a text key nor `--max-rows`. It uses bug 1's rows and `ask`, but the master is
made with `id:number`.

    remainder clone office phone
    ask 100 8
    remainder fetch phone office id=$(seq -s, 1 10 100000)
    remainder fetch phone office id=$(seq -s, 4 10 100000)
    remainder query phone village=V1
    remainder status phone
    remainder query phone

**Right answer:** each command takes seconds at most, in memory that a phone has. README.md allows
lists of numbers, and only warns that listed text keys are slow. The master is 3.2 MB, `select`
answers the first list in 0.02 s, and `status` lists only about 1,200 pieces.

**What it did,** beside the same commands with the ranges `id=1..10000` and `id=30001..40000`:

| | Lists | Ranges |
|-|-|-|
| The two fetches | 25 s and 46 s | 0.2 s each |
| The size of `phone/replica` then | 189 MB | 136 KB |
| `query phone village=V1`, for about 150 rows | 46 s and 2.1 GB | 0.06 s |
| `status` | 67 s and 2.6 GB, and prints 226 MB | 0.1 s |
| `query phone` | 97 s and 3.9 GB | 0.2 s |

After just the first list, the village's query took 22 s, and after a list of 2,000 ids, 4 s. A text
column that isn't the key shows it too: after a fetch of 2,000 listed serial numbers, that query
took 4 s and 940 MB.

### Bug 4 (minor): a store's path can't end in `/.`

    remainder status phone/.
    remainder fetch phone office/.

**Right answer:** the same as for `phone` and `office`, which are the same directories. NOTES.md
says that the master can be "at any path", and `.`, `phone/` and `phone/./` all work.

**What it did:** each failed with `(an invalid path, such as one with a name that's empty, . or ..,
or contains a slash): the path or the operation is invalid`, which doesn't say which path.

### More for the owner to decide
Each of these follows from README.md or NOTES.md, could hurt a user, and was reproduced.

7. **One bad file costs a whole download, with its sound files.** With 99,009 rows held in 25 files,
   one file gave three read errors during `fetch village=V1 --max-rows 10`, for another region. That
   fetch warned, deleted all 25, and left 10 rows held. An offline `query` likewise deleted the
   other 24 while one file was missing, so putting it back didn't help.
8. **A fetch under a reset clock can lose the queue.** On a replica with no downloads, queue a
   village and fetch it with the clock at 1970. It succeeds. Once the clock is set, `status` says
   `held: nothing` and `to fetch: nothing`.
9. **A fetch under a fast clock deletes everything, with no warning.** With the clock a year ahead,
   it printed only `nothing to fetch`. With the clock put right, nothing was held or queued.
10. **A stalled connection blocks offline answers.** While a fetch waited 12 s for one read of the
    master, a query of a held village waited too. After 10 s it said to end the other run.
11. **No command mends a master with one damaged file of rows.** A `put` of the whole original CSV
    fails, and so does a `delete`, even of everything or of a village in other files. That leaves a
    backup, or a new master, which the replicas refuse.
12. **A queue that small bundles never empty keeps growing.** With four queries a day, and
    `--max-rows 500` every third day, on a number key, the catalog was 1.3 MB after four months and
    8.3 MB after seven. The slowest command then took 10 s. With `sync` it stayed near 0.3 MB.

### What was tried
- 3,397 random runs of 50 steps through the built program, beside a separate row-by-row model, with
  a made-up clock that moved both ways, a second copy of the master, `--trust-clock` and
  `--max-rows`. They compared rows, pieces, refusals, counts and the number of files. All agreed.
- Clocks before 1970 and after 2038, each edge of `--keep`, and one that ends after the year 9999.
- 3,124 runs of 13 command lines, in which `strace` gave a file operation an I/O error, a full or
  read-only disk, or a kill. Each left the old state or the new, or warned of an unreadable download
  and fetched it again. Also a full disk while a download had expired.
- 400 days of queries, puts and syncs. After each sync, the followed rows matched the master's.
- The stores from an earlier version, and paths with spaces, line breaks or bytes that aren't UTF-8.
- Many pieces over many rows. Fetching 55,000 pieces of a table of 200,000 rows took 12 s. Syncing
  1,000 followed regions of a million rows took 7 to 23 s.
- Wide tables. After a fetch with conditions on 60 columns, a whole-table query took 0.1 s. With 300
  it was stopped after a minute, which isn't counted, since nobody would ask that.

Not tried: a real power cut, a disk that's really full, and FAT, NFS or SMB.
