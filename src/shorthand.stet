// Planning cuts and joins sets many thousands of times, which is too slow for long lists. So in a
// column that has one, each set is swapped for a short code, and swapped back afterwards. A code is
// the numbers of the set's classes, so codes overlap, cut and join just as their sets would.
import ./classes { Classes }
import ./ranges { Ranges }
import ./region { Region, Row, times_in }
import ./values { Distinct, Value, Values }

// Some regions, and any others that they're to be compared with, in the same shorthand.
pub data Shortened { regions: List<Region>, others: List<Region>, shorthand: Shorthand }

pub type Shorthand { books: List<Codebook> }

// The row as a region in this shorthand sees it.
pub spec fn Shorthand.coded(self, row: Row) -> Row {
  claim result.size == row.size

  coded_by(@books, row)
}

spec fn coded_by(books: [Codebook], row: Row) -> Row {
  claim result.size == row.size

  last = books.last() else return row
  coded_in(last.classes, last.column, coded_by(books[..books.size - 1], row))
}

spec fn coded_in(sorted: ColumnClasses, column: Int, row: Row) -> Row {
  claim result.size == row.size

  value = row.get(column) else return row
  row.with_item_at(column, sorted.class_of(value))
}

pub fn shorten(regions: [Region], others: [Region] = []) -> Shortened {
  claim every row: Row {
    times_in(result.regions, result.shorthand.coded(row)) == times_in(regions, row)
      and times_in(result.others, result.shorthand.coded(row)) == times_in(others, row)
  }

  var short = Shortened { regions, others, shorthand: Shorthand { books: [] } }
  all = regions + others
  for column in 0..(all.first()?.columns.size else 0) {
    invariant every row: Row {
      times_in(short.regions, short.shorthand.coded(row)) == times_in(regions, row)
        and times_in(short.others, short.shorthand.coded(row)) == times_in(others, row)
    }

    if not all.any(piece => piece.columns[column].is_long()) { continue }
    var book = Codebook(all, column)
    coded_regions = book.encode_column(short.regions) else continue
    coded_others = book.encode_column(short.others) else continue
    short.regions = coded_regions
    short.others = coded_others
    short.shorthand.books.push(book)
  }

  short
}

pub fn Shorthand.expand(self, take regions: List<Region>) -> List<Region> {
  claim every row: Row { times_in(result, row) == times_in(old regions, @coded(row)) }

  var expanded = regions
  for at in reverse 0..@books.size {
    invariant every row: Row {
      times_in(expanded, coded_by(@books[..at], row)) == times_in(old regions, @coded(row))
    }

    var book = copy @books[at]
    expanded = book.decode_column(expanded)
  }

  expanded
}

type ColumnClasses = texts(Classes<Text>) | numbers(Classes<Int>)

// A value of the wrong kind is in no set, and a text is in no code.
spec fn ColumnClasses.class_of(self, value: Value) -> Value {
  match (self, value) {
    (:texts(sorted), :text(text)) => :number(sorted.class_of(text))
    (:numbers(sorted), :number(n)) => :number(sorted.class_of(n))
    else => :text("")
  }
}

spec fn ColumnClasses.is_code_for(self, code: Values, set: Values) -> Bool {
  every value: Value { set.has(value) == code.has(@class_of(value)) }
}

fn ColumnClasses.work_out_code(self, set: Values) -> Values {
  match (self, set) {
    (:texts(sorted), :texts(texts)) => :numbers(sorted.classes_in(texts))
    (:numbers(sorted), :numbers(numbers)) => :numbers(sorted.classes_in(numbers))
    else => panic("a column has texts or numbers, never both")
  }
}

fn ColumnClasses.work_out_set(self, code: Values) -> Values {
  claim @is_code_for(code, result)

  match (self, code) {
    (:texts(sorted), :numbers(wanted)) => :texts(sorted.members(wanted))
    (:numbers(sorted), :numbers(wanted)) => :numbers(sorted.members(wanted))
    else => panic("a code has numbers")
  }
}

data Entry { set: Values, code: Values }

// The codes of one column. It remembers each that it has worked out, under the hashes of both the
// set and the code.
type Codebook { column: Size, classes: ColumnClasses, entries: Map<u64, Entry> = Map() }
  claim every _, entry in @entries { @classes.is_code_for(entry.code, entry.set) }
  claim every method { @column == old @column and identical(@classes, old @classes) }

fn Codebook.new(regions: [Region], column: Size) -> Codebook {
  var distinct = Distinct()
  for piece in regions { _ = distinct.add(piece.columns[column]) }

  var texts = List<Ranges<Text>>(), numbers = List<Ranges<Int>>()
  for set in distinct.sets {
    match set {
      :texts(each) => texts.push(each)
      :numbers(each) => numbers.push(each)
    }
  }

  if texts.is_empty() {
    return Codebook { column, classes: :numbers(classes.of(numbers)) }
  }

  Codebook { column, classes: :texts(classes.of(texts)) }
}

fn Codebook.remember(edit self, entry: Entry) {
  proved require @classes.is_code_for(entry.code, entry.set)

  @entries[entry.set.hash()] = entry
  @entries[entry.code.hash()] = entry
}

// Returns none if a code doesn't give its set back, which takes two classes with the same tags.
fn Codebook.encode_column(edit self, regions: [Region]) -> List<Region>? {
  claim if result is some(short) {
    every row: Row {
      times_in(short, coded_in(@classes, @column, row)) == times_in(regions, row)
    }
  }

  var short = List<Region>()
  for piece in regions {
    short.push(piece.with_column(@column, try @code_for(piece.columns[@column])))
  }

  short
}

fn Codebook.code_for(edit self, set: Values) -> Values? {
  claim if result is some(code) { @classes.is_code_for(code, set) }

  if @entries.get(set.hash()) is some(entry) and entry.set == set { return entry.code }
  code = @classes.work_out_code(set)
  if @classes.work_out_set(code) != set { return none }
  @remember(Entry { set, code })
  code
}

fn Codebook.decode_column(edit self, regions: [Region]) -> List<Region> {
  claim every row: Row {
    times_in(result, row) == times_in(regions, coded_in(@classes, @column, row))
  }

  var long = List<Region>()
  for piece in regions {
    long.push(piece.with_column(@column, @set_for(piece.columns[@column])))
  }

  long
}

// Pieces with the same code share one set.
fn Codebook.set_for(edit self, code: Values) -> Values {
  claim @classes.is_code_for(code, result)

  if @entries.get(code.hash()) is some(entry) and entry.code == code { return entry.set }
  set = @classes.work_out_set(code)
  @remember(Entry { set, code })
  set
}
