# Reviews

## 2027-01-08, at 3e7fbbb
Two bugs, both of time and memory after `--max-rows` on a table with a text key. No wrong answer,
lost data or panic was found, apart from the documented gaps below.

### Bug 1: after one partial fetch, ordinary queries make the replica huge and slow

    remainder create office id:text village:text pump:text date:date cost:number
    awk 'BEGIN { print "id,village,pump,date,cost"; for (i = 1; i <= 100000; i++)
      printf "%d,V%d,P%d,%d-%02d-15,%d\n", i, i%101, i%8, 2017+i%9, 1+i%11, i%997 }' |
      remainder put office -

    # Makes twice $1 requests, none of which names the key.
    ask() {
      for n in $(seq $1); do
        y=$((2017 + n % 8)) c=$((n * $2))
        remainder query phone village=V$n date=$y-0$((1 + n % 9))-01..$((y + 1))-12-31
        remainder query phone pump=P$((n % 7)) cost=$c..$((c + 200)) date=$y-01-01..
      done > /dev/null 2>&1
    }

    remainder clone office phone
    remainder query phone
    remainder fetch phone office --max-rows 20000
    remainder cancel phone
    ask 50 17
    remainder status phone
    remainder fetch phone office --max-rows 20000
    remainder query phone

**Right answer:** each command takes seconds at most, in memory that a phone has. The ticket says
that the option works on any table, and this whole master is 3.4 MB. README.md says that a query
takes 0.4 s with 200,000 listed keys, and up to 8 s with 70,000 pieces. This has 40,000 keys at
most, and its requests make about 420 pieces.

**What it did,** beside the same commands with `id:number`:

| | `id:text` | `id:number` |
|-|-|-|
| The setup, to the end of `ask` | 201 s | 1.6 s |
| The size of `phone/replica` then | 140 MB | 29 KB |
| `status` | 9 s and 7.4 GB, and prints 140 MB | 0.02 s |
| The second `fetch` | 17 s and 7.4 GB | 0.25 s |
| The last `query` | stopped after 280 s and 5.3 GB, with no row printed | 0.12 s |

### Bug 2: after a partial fetch of many requests, a wide query takes minutes
This uses the same master and `ask`. Here the requests come before the fetch.

    rm -r phone
    remainder clone office phone
    ask 100 8
    remainder fetch phone office --max-rows 40000
    remainder query phone

**Right answer:** the 40,000 rows, in about a second. The ticket says that "my queries show them at
once". `plan phone` takes 0.9 s here. The query takes 0.3 s after a plain fetch, or with
`id:number`.

**What it did:** the query took 119 s and 3.6 GB. In its place, `query phone date=2020-01-01..` took
42 s and 1.8 GB.

### For the owner to decide
Each of these follows from README.md or NOTES.md, and could hurt a user. All but the first were
reproduced.
1. **`--max-rows` may save no data.** By its code, it reads the same files of the master as a plain
   fetch, so ten partial fetches can read them ten times. This is the open question in NOTES.md.
2. **Small bundles may never reach the later rows.** Followed rows that expire come first again.
   With five followed rows, `--keep 1s` and `--max-rows 2` every 1.1 s, each fetch took `id=..2` and
   said `3 rows left`. So it goes whenever the bundles within one `--keep` don't cover the area. If
   ids rise with time, it's the newest repairs that never arrive.
3. **A complete answer can lack a row that never left the request.** Hold Dolo and B, and follow
   only Dolo. Move row 1 from Dolo to B in the master, and sync. It says `1 gone`, and
   `query village=Dolo,B` then exits with 0, without row 1 and with no warning.
4. **A stale copy of the master can remove held rows.** Copy the master, put row 9 in the real one,
   and sync. On the copy, run a `delete` that matches nothing. A sync from that copy is now
   accepted, and row 9 is gone.
5. **A lost download can drop off the list to fetch.** Remove the file of a download that isn't
   followed. `status` lists it as to fetch, but says `to fetch: nothing` once it has expired.
6. **A piece that lists text keys can be too long to use.** `--max-rows 20000` printed one line of
   138 KB. Giving it to `plan` failed with the system's "Argument list too long".

### What was tried
- 2,722 random runs of 40 commands through the built program, beside a separate row-by-row model,
  with number, date and text keys. They compared rows, pieces, the rows left and a sync's counts,
  while rows moved and were deleted in the master. All agreed. They didn't move the clock.
- Good and bad values of `--max-rows` and `--keep`. The least and greatest numbers and dates as
  keys. Text keys that are blank, or have commas, quotes, backslashes or line breaks.
- CSV with a byte-order mark, CRLF, blank lines, a repeated key or column, or a row cut short.
- Files of rows that were cut short, removed or replaced. Stores reached through links, a replica
  inside its master, and `select` and `query` piped into `put`.
- Eight partial fetches at once, and sixty under a timer that killed some. The rows ended the same
  as the master's.
- Up to 500 partial fetches in a row, and tables of up to 500,000 rows. With a text key, the number
  of fetches matters too: after 204 of 1,000 rows, planning one village took 1.9 s.

Not tried: a full disk, a power cut, read errors and a reset clock.
