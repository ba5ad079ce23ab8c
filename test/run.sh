#!/bin/sh
# Runs the built program, $PROGRAM, on real files. It starts in an empty folder.
set -eu

# Runs a query, saves what it prints in the files out and err, and checks its exit code.
query() {
  expected_code=$1
  shift
  code=0
  "$PROGRAM" query "$@" > out 2> err || code=$?
  [ "$code" = "$expected_code" ] || { echo "query $*: exit code $code: $(cat err)"; exit 1; }
}

"$PROGRAM" create office id:number village:text date:date
cat > repairs.csv <<END
id,village,date
1,Dolo,2026-01-05
2,"Nchalo, T/A Ng'abu",2026-02-10
END
"$PROGRAM" put office repairs.csv

# A command can be piped into another that changes the same store.
"$PROGRAM" select office | "$PROGRAM" put office -
"$PROGRAM" select office | diff repairs.csv -

# A piece that's printed can be pasted into a shell.
"$PROGRAM" clone office phone
query 3 phone "village=Nchalo\\, T/A Ng'abu"
"$PROGRAM" fetch phone office
eval "query 0 phone $(tail -n 1 err)"
sed 2d repairs.csv | diff - out

# What's held is answered with no master in reach.
query 3 phone
"$PROGRAM" fetch phone office
mv office away
query 0 phone
diff repairs.csv out

# Downloads expire by the real clock.
"$PROGRAM" clone away brief --keep 1s
query 3 brief
"$PROGRAM" fetch brief away
sleep 1.1
query 3 brief
head -n 1 repairs.csv | diff - out
