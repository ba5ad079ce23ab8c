# A table of random repairs, and requests to make of it.
. "$(dirname "$0")/helpers/expect_exit.sh"

# Writes $1 rows to repairs.csv.
write_repairs() {
  awk -v count="$1" 'BEGIN {
    srand(1)
    print "id,village,pump,date"
    for (id = 1; id <= count; id++)
      printf "%d,V%d,P%d,%d-%02d-%02d\n", id, rand() * 100, rand() * 8,
        2017 + rand() * 9, 1 + rand() * 11, 1 + rand() * 27
  }' > repairs.csv
}

# Makes request number $1 of a series that overlap. The first 200 make over a hundred pieces.
ask_overlapping() {
  expect_exit 0,3 query phone "village=V$(($1 % 97)),V$(($1 % 13))" "pump!=P$(($1 % 7))" \
    "date=$((2017 + $1 % 5))-01-01..$((2022 + $1 % 3))-06-30"
}
