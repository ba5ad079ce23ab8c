// Reads and writes regions as conditions, such as `village=Dolo,Bangula date=2026-01-01..`.
import shlex
import ./printout { Printout }
import ./ranges { Ranges, Span }
import ./region { Region }
import ./schema { Column, Kind, Mistake, Schema }
import ./values { Distinct, Values }

const comma_or_backslash = ascii_set(`,\`)

// Two dots alone are just part of a text.
const text_range_mark = `\..`

// Returns the region that meets all the conditions. With none, that's the whole table.
pub fn parse(layout: Schema, words: [Text]) -> Region {
  var request = layout.whole_table()
  for word in words {
    (left, some(list)) = word.cut('=')
      else fail Mistake { message: "{word}: expected COLUMN=VALUES or COLUMN!=VALUES" }
    name = left.trim_suffix("!")
    at = layout.columns.find_where(column => column.name == name) else {
      known = layout.names().join(", ")
      fail Mistake { message: "there's no column named {name}: the table has {known}" }
    }

    listed = parse_list(layout.columns[at], list)
    request.columns[at] = if left.ends_with("!") {
      request.columns[at].minus(listed)
    } else {
      request.columns[at].intersection(listed)
    }
  }

  request
}

fn parse_list(column: Column, list: Str) -> Values {
  items = split_items(list) else fail Mistake {
    message: "{column.name}: a backslash needs a comma, a backslash, two dots or u\{HEX} after it",
  }

  parse_items(column, items)
}

// Works by halves, so that a long list isn't copied once for each of its items.
fn parse_items(column: Column, items: [Item]) -> Values {
  if items.size > 1 {
    half = items.size / 2
    return parse_items(column, items[..half]).union(parse_items(column, items[half..]))
  }

  match (column.kind, items[0]) {
    (:text, [text]) => :texts(ranges.texts_between(text, text))
    (:text, [low, ""]) => :texts(ranges.texts_between(low, none))
    (:text, [low, high]) if low <= high => :texts(ranges.texts_between(low, high))
    (:text, [low, high]) => fail Mistake {
      message: "{column.name}: {low}\\..{high} ends before it starts",
    }
    (_, [item]) => {
      span = parse_span(column, item)
      :numbers(ranges.numbers_between(span.low, span.high))
    }
    else => fail Mistake { message: "{column.name}: \\.. only goes between two texts" }
  }
}

fn parse_span(column: Column, item: Str) -> Span {
  (first, some(last)) = item.cut_text("..") else {
    n = parse_number(column, item)
    return Span { low: n, high: n }
  }

  low = if first.is_empty() { column.kind.limits().low } else { parse_number(column, first) }
  high = if last.is_empty() { column.kind.limits().high } else { parse_number(column, last) }
  if low > high {
    fail Mistake { message: "{column.name}: {item} ends before it starts" }
  }

  Span { low, high }
}

fn parse_number(column: Column, written: Str) -> Int {
  some(:number(n)) = column.kind.read(written)
    else fail Mistake { message: "{column.name}: \"{written}\" isn't {column.kind.expected}" }
  n
}

// One item of a list, split at each `\..`.
type Item = List<Text>

// Splits at each comma that has no backslash before it.
fn split_items(list: Str) -> List<Item>? {
  var items = List<Item>(), item = List<Text>(), text = "", rest = list
  while rest.find_in(comma_or_backslash) is some(at) {
    text.add(rest[..at])
    if rest[at] == ',' {
      item.push(replace(edit text, ""))
      items.push(replace(edit item, []))
      rest = rest[at + 1..]
    } else if rest[at..].strip_prefix(text_range_mark) is some(after) {
      item.push(replace(edit text, ""))
      rest = after
    } else {
      (c, after) = try read_escape(rest[at + 1..])
      text.push_char(c)
      rest = after
    }
  }

  item.push(text + rest)
  items.push(item)
  items
}

// Reads what follows a backslash. Returns the character that it stands for, and the rest.
fn read_escape(text: Str) -> (Char, Str)? {
  if text.get(0) is some(',' | '\\') { return (Char(text[0]), text[1..]) }
  (digits, some(rest)) = (try text.strip_prefix(`u{`)).cut('}') else return none
  code = try u32.of(try digits.parse_digits(16))
  (try Char.of(code), rest)
}

// Returns a line for each piece, which can be pasted into a shell as another command's conditions.
pub fn write(layout: Schema, pieces: [Region]) -> List<Printout> {
  require every piece in pieces { not piece.is_empty() }

  var lines = List.filled(pieces.size, Printout())
  space = Frozen.of<Text>(" ")
  for at, column in layout.columns {
    everything = column.kind.all_values()
    var distinct = Distinct(), written = Printout()
    for number, edit line in lines {
      allowed = pieces[number].columns[at]
      if allowed == everything { continue }
      place = distinct.add(allowed)
      if place == written.size { written.push(Frozen.of(write_column(column, allowed))) }
      if not line.is_empty() { line.push(space) }
      line.push(written[place])
    }
  }

  for edit line in lines {
    if line.is_empty() { line = printout.of("(the whole table)") }
  }

  lines
}

fn write_column(column: Column, allowed: Values) -> Text {
  lists = match allowed {
    :texts(texts) => text_lists(texts)
    :numbers(numbers) => number_lists(column.kind, numbers)
  }

  var words = List<Text>()
  for (sign, items) in [("=", lists.included), ("!=", lists.excluded)] {
    if items.is_empty() { continue }
    words.push("{shlex.quote(column.name)}{sign}{quote(items.join(","))}")
  }

  words.join(" ")
}

// Alone, `shlex.quote` would write `\..A2` as `''\\'..A2'`.
fn quote(list: Str) -> Text {
  if not list.contains(text_range_mark) { return shlex.quote(list) }
  parts = list.split_text(text_range_mark)
    .map(part => if part.is_empty() { "" } else { shlex.quote(part) })
  parts.join("\\{text_range_mark}")
}

// The items that follow a column's `=`, and its `!=`. One with no items isn't written.
data Lists { included: List<Text> = [], excluded: List<Text> = [] }

// A range includes both its ends. So one that stops just short of a text is written up to that
// text, which is then excluded.
fn text_lists(texts: Ranges<Text>) -> Lists {
  others = texts.complement()
  if ranges.text_spans(others).all(span => span.last() is not none)
      and open_ends(others).is_empty() {
    return Lists { excluded: write_text_spans(others) }
  }

  ends = ranges.only(open_ends(texts))
  with_ends = others.intersection(ends.complement()).complement()
  Lists { included: write_text_spans(with_ends), excluded: write_text_spans(ends) }
}

// The texts that the set's ranges start just after, or stop just short of.
fn open_ends(texts: Ranges<Text>) -> Set<Text> {
  var ends = Set<Text>()
  for span in ranges.text_spans(texts) {
    if span.last() == span.start { continue }
    if ranges.previous_text(span.start) is some(before) { ends.add(before) }
    if span.last() is none and span.end is some(end) { ends.add(end) }
  }

  ends
}

// Each range has to have a last text, or no end.
fn write_text_spans(texts: Ranges<Text>) -> List<Text> {
  ranges.text_spans(texts).map(span => if span.last() == span.start {
    escape(span.start)
  } else {
    "{escape(span.start)}{text_range_mark}{escape(span.last() else "")}"
  })
}

fn escape(text: Str) -> Text {
  var escaped = ""
  for c in text.chars {
    if c.is_unsafe_to_print() {
      escaped.add("\\u\{{Int(c).hex(1)}}")
    } else {
      if c is ',' | '\\' { escaped.push('\\') }
      escaped.push_char(c)
    }
  }

  escaped
}

// The ranges between a long list's items take twice its room, which may not fit in an argument.
fn number_lists(kind: Kind, numbers: Ranges<Int>) -> Lists {
  included = write_spans(kind, numbers)
  if not Values.numbers(numbers).is_long() { return Lists { included } }
  everything = ranges.numbers_between(kind.limits().low, kind.limits().high)
  excluded = write_spans(kind, everything.intersection(numbers.complement()))
  if excluded.sum(item => item.size) < included.sum(item => item.size) {
    Lists { excluded }
  } else {
    Lists { included }
  }
}

fn write_spans(kind: Kind, numbers: Ranges<Int>) -> List<Text> {
  ranges.number_spans(numbers).map(span => write_span(kind, span))
}

fn write_span(kind: Kind, span: Span) -> Text {
  if span.low == span.high { return kind.write(:number(span.low)) }
  first = if span.low == kind.limits().low { "" } else { kind.write(:number(span.low)) }
  last = if span.high == kind.limits().high { "" } else { kind.write(:number(span.high)) }
  "{first}..{last}"
}
