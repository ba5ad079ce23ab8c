# For the scripts that mix hundreds of ordinary requests with fetches that pick out tens of
# thousands of a table's 100,000 rows.
. "$(dirname "$0")/helpers/expect_exit.sh"

cpu_seconds=10

# Runs a command on the replica, whose answer may be incomplete, and checks that it's quick and that
# the catalog stays small.
quickly() {
  expect_exit 0,3 "$@"
  size=$(wc -c < phone/replica)
  [ "$size" -lt 5000000 ] || { echo "$1: the catalog has $size bytes"; exit 1; }
}

new_master() {
  rm -rf office
  "$PROGRAM" create office "id:$1" village:text pump:text date:date cost:number
  awk 'BEGIN { print "id,village,pump,date,cost"; for (i = 1; i <= 100000; i++)
    printf "%d,V%d,P%d,%d-%02d-15,%d\n", i, i%101, i%8, 2017+i%9, 1+i%11, i%997 }' |
    "$PROGRAM" put office -
}

new_replica() {
  rm -rf phone
  "$PROGRAM" clone office phone
}

# Makes twice $1 requests, none of which names the key.
ask_without_key() {
  for n in $(seq "$1"); do
    y=$((2017 + n % 8)) c=$((n * $2))
    quickly query phone "village=V$n" "date=$y-0$((1 + n % 9))-01..$((y + 1))-12-31"
    quickly query phone "pump=P$((n % 7))" "cost=$c..$((c + 200))" "date=$y-01-01.."
  done
}

# Fetches the rest of the table, which has to leave just the master's rows.
finish() {
  quickly status phone
  quickly fetch phone office
  quickly query phone
  "$PROGRAM" select office | cmp - out
}

# Gives long lists of keys, whose kind is $1, to each kind of command.
try_long_lists() {
  new_master "$1"
  new_replica
  ask_without_key 100 8
  quickly fetch phone office "id=$(seq -s, 1 10 100000)"
  quickly fetch phone office "id=$(seq -s, 4 10 100000)"
  quickly query phone village=V1

  # A piece that leaves out both lists can be given back.
  quickly status phone
  piece=$(grep -m 1 'id!=' out)
  eval "quickly plan phone $piece"
  printf 'local: nothing\nremaining:\n%s\n' "$piece" | cmp - out

  ask_without_key 3 17
  quickly fetch phone office --max-rows 5000
  quickly cancel phone "id=$(seq -s, 7 10 100000)"
  quickly follow phone "id=$(seq -s, 1 15 100000)" pump=P1
  quickly sync phone office "cost=$(seq -s, 1 2 999)"
  quickly downloads phone
  quickly query phone
  finish
}
