#!/bin/sh
# Runs the built program, $PROGRAM, on real files. It starts in an empty folder.
set -eu

"$PROGRAM" create office id:number village:text date:date
cat > repairs.csv <<END
id,village,date
1,Dolo,2026-01-05
2,Bangula,2026-02-10
END
"$PROGRAM" put office repairs.csv

# A command can be piped into another that changes the same store.
"$PROGRAM" select office | "$PROGRAM" put office -
"$PROGRAM" select office | diff repairs.csv -
