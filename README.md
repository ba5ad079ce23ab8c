# remainder

An offline query store. A *replica* remembers which regions of a *master's* table it holds. It
splits each request into local pieces, which it answers, and remaining pieces, which it queues for
the next time that the master is in reach. Each store is a directory.

Build it with `stet build -o out/remainder`, and put that on your PATH.

## Example
Make a master. The first column is the key.

    remainder create office id:number village:text pump:text date:date
    remainder put office - <<END
    id,village,pump,date
    1,Dolo,Afridev,2026-01-05
    2,Dolo,Malda,2026-02-10
    3,Bangula,Afridev,2026-01-20
    END

Make a replica, ask it for Dolo in January, and fetch that.

    remainder clone office phone --keep 14d
    remainder query phone village=Dolo date=2026-01-01..2026-01-31
    remainder fetch phone office

A wider request now gets the local rows, and only the rest is queued.

    $ remainder query phone village=Dolo,Bangula date=2026-01-01..2026-02-28
    id,village,pump,date
    1,Dolo,Afridev,2026-01-05
    incomplete, and queued:
      village=Bangula date=2026-01-01..2026-02-28
      village=Dolo date=2026-02-01..2026-02-28
    $ remainder fetch phone office
    fetched 2 rows:
      village=Bangula date=2026-01-01..2026-02-28
      village=Dolo date=2026-02-01..2026-02-28
    $ remainder status phone
    held:
      village=Bangula,Dolo date=2026-01-01..2026-02-28
    to fetch: nothing

## Commands
| Command | What it does |
|-|-|
| `create MASTER NAME:KIND...` | Makes a master. A kind is `text`, `number` (whole) or `date`. |
| `put MASTER CSV` | Adds rows, or replaces those with the same keys. `-` is standard input. |
| `delete MASTER CONDITION...` | Deletes rows. |
| `select MASTER [CONDITION...]` | Prints rows straight from the master. |
| `clone MASTER REPLICA [--keep 14d]` | Makes an empty replica, whose downloads last that long. |
| `plan REPLICA [CONDITION...]` | Shows the local and remaining pieces, and changes nothing. |
| `query REPLICA [CONDITION...]` | Prints the local rows as CSV, by key, and queues the remainder. |
| `fetch REPLICA MASTER [CONDITION...]` | Downloads the queue, or the part that meets the conditions. |
| `status REPLICA` | Shows what's held, and exactly what remains to be fetched. |
| `downloads REPLICA` | Lists each download, with its regions and when it expires. |
| `cancel REPLICA [CONDITION...]` | Takes a region off the queue, or with no conditions, all of it. |
| `expire REPLICA` | Frees the space of expired downloads, as a fetch also does. |

The exit code is 0 for success, 1 for a failure, 2 for a mistake in the command, and 3 for a query
whose answer is incomplete. Such a query lists its remaining pieces on standard error.

A row has to meet all the conditions, so giving none means the whole table. A comma means "or":
`village=Dolo,Bangula`. `!=` excludes: `pump!=Malda`. Numbers and dates have ranges, which include
both ends and may leave one open: `id=1..9,40`, `date=2026-01-01..`. In a text, write `\,` for a
comma and `\\` for a backslash, inside shell quotes. Pieces are printed in this same form.

## Storage
Rows are kept in checksummed files (`rows-N`) that never change. One catalog (`master` or `replica`)
names the files that count, with the bounds of each one's rows, so that a query or a fetch reads
only those that could matter. A command syncs its rows first, and then commits by replacing the
catalog. Commands on one store take turns.

With a million rows (50 MB of CSV), `put` takes about 2 s and fetching them all 0.5 s. An answer is
held in memory: all million rows take 1 s and 300 MB, and one village's a few milliseconds. With
hundreds of requests on three columns, planning takes milliseconds. Wide requests that cross each
other in five columns can make 20,000 pieces, and then a command can take up to 15 s.

## What's proved
These hold for every row that the table could have, and not just those that it has.
- A plan's local and remaining pieces never overlap, and together equal the request.
- A piece is local exactly where an unexpired download covers it, with or without rows. What the
  planner lists for a fetch is exactly what's queued and not covered, with nothing in it twice.
- Combining regions never adds, drops or repeats anything.
- Queueing, canceling and recording a download each change the queue by just their own regions, and
  removing expired downloads doesn't change it.
- Only a fetch records a download, and only if none of its reads or durable saves of rows failed.
  A commit removes no file of rows until its catalog is saved.
- A file's recorded bounds include all its rows.

## What's only tested
- That a download has all the master's rows in its regions, and that a query prints the right rows,
  each once. Random runs of commands are compared with a row-by-row model, and a script checks
  500,000 rows.
- That the commands pass the right regions and times to the proved parts, and save the results.
- That a kill, a power cut or a failing disk, at any file operation, leaves the old state or the
  new, and that two commands at once act as if one ran after the other.
- That neighbors do get combined, and that no piece is empty.
- Reading and printing conditions and CSV.

Checksums are checked at run time, on every read.
