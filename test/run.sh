#!/bin/sh
# Runs the built program, $PROGRAM, on real files. It starts in an empty folder.
set -eu
. "$(dirname "$0")/helpers/expect_exit.sh"

"$PROGRAM" create office id:number village:text date:date
cat > repairs.csv <<END
id,village,date
1,Dolo,2026-01-05
2,"Nchalo, T/A Ng'abu",2026-02-10
END
"$PROGRAM" put office repairs.csv

# A command can be piped into another that changes the same store.
"$PROGRAM" select office | "$PROGRAM" put office -
"$PROGRAM" select office | diff repairs.csv -

# A piece that's printed can be pasted into a shell.
"$PROGRAM" clone office phone
expect_exit 3 query phone "village=Nchalo\\, T/A Ng'abu"
"$PROGRAM" fetch phone office
eval "expect_exit 0 query phone $(tail -n 1 err)"
sed 2d repairs.csv | diff - out

# What's held is answered with no master in reach.
expect_exit 3 query phone
"$PROGRAM" fetch phone office
mv office away
expect_exit 0 query phone
diff repairs.csv out

# Downloads expire by the real clock.
"$PROGRAM" clone away brief --keep 1s
expect_exit 3 query brief
"$PROGRAM" fetch brief away
sleep 1.1
expect_exit 3 query brief
head -n 1 repairs.csv | diff - out
