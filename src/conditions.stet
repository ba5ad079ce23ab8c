// Reads and writes regions as conditions, such as `village=Dolo,Bangula date=2026-01-01..`.
import shlex
import ./ranges { Ranges, Span }
import ./region { Region }
import ./schema { Column, Kind, Mistake, Schema }
import ./values { Values }

const comma_or_backslash = ascii_set(`,\`)

// Returns the region that meets all the conditions. With none, that's the whole table.
pub fn parse(layout: Schema, words: [Text]) -> Region {
  var request = layout.whole_table()
  for word in words {
    (left, some(list)) = word.cut('=')
      else fail Mistake { message: "{word}: expected COLUMN=VALUES or COLUMN!=VALUES" }
    name = left.trim_suffix("!")
    at = layout.columns.find_where(column => column.name == name) else {
      known = layout.names().join(", ")
      fail Mistake { message: "there's no column named {name}: the table has {known}" }
    }

    listed = parse_list(layout.columns[at], list)
    request.columns[at] = if left.ends_with("!") {
      request.columns[at].minus(listed)
    } else {
      request.columns[at].intersection(listed)
    }
  }

  request
}

fn parse_list(column: Column, list: Str) -> Values {
  items = split_items(list) else fail Mistake {
    message: "{column.name}: a backslash needs a comma, a backslash or u\{HEX} after it",
  }

  if column.kind is :text { return :only(Set.of(items)) }
  parse_spans(column, items)
}

// Works by halves, so that a long list isn't copied once for each of its items.
fn parse_spans(column: Column, items: [Text]) -> Values {
  if items.size > 1 {
    half = items.size / 2
    return parse_spans(column, items[..half]).union(parse_spans(column, items[half..]))
  }

  span = parse_span(column, items[0])
  :numbers(ranges.between(span.low, span.high))
}

fn parse_span(column: Column, item: Str) -> Span {
  (first, some(last)) = item.cut_text("..") else {
    n = parse_number(column, item)
    return Span { low: n, high: n }
  }

  low = if first.is_empty() { column.kind.limits().low } else { parse_number(column, first) }
  high = if last.is_empty() { column.kind.limits().high } else { parse_number(column, last) }
  if low > high {
    fail Mistake { message: "{column.name}: {item} ends before it starts" }
  }

  Span { low, high }
}

fn parse_number(column: Column, written: Str) -> Int {
  some(:number(n)) = column.kind.read(written)
    else fail Mistake { message: "{column.name}: \"{written}\" isn't {column.kind.expected}" }
  n
}

// Splits at each comma that has no backslash before it.
fn split_items(list: Str) -> List<Text>? {
  var items = List<Text>(), item = "", rest = list
  while rest.find_in(comma_or_backslash) is some(at) {
    item.add(rest[..at])
    if rest[at] == ',' {
      items.push(replace(edit item, ""))
      rest = rest[at + 1..]
    } else {
      (c, after) = try read_escape(rest[at + 1..])
      item.push_char(c)
      rest = after
    }
  }

  items.push(item + rest)
  items
}

// Reads what follows a backslash. Returns the character that it stands for, and the rest.
fn read_escape(text: Str) -> (Char, Str)? {
  if text.get(0) is some(',' | '\\') { return (Char(text[0]), text[1..]) }
  (digits, some(rest)) = (try text.strip_prefix(`u{`)).cut('}') else return none
  code = try u32.of(try digits.parse_digits(16))
  (try Char.of(code), rest)
}

// Returns a line that can be pasted into a shell as the conditions of another command.
pub fn write(layout: Schema, piece: Region) -> Text {
  require not piece.is_empty()

  var words = List<Text>()
  for at, column in layout.columns {
    if piece.columns[at] == column.kind.all_values() { continue }
    (sign, list) = match piece.columns[at] {
      :only(texts) => ("=", write_texts(texts))
      :all_but(texts) => ("!=", write_texts(texts))
      :numbers(numbers) => ("=", write_spans(column.kind, numbers))
    }

    words.push("{shlex.quote(column.name)}{sign}{shlex.quote(list)}")
  }

  if words.is_empty() { "(the whole table)" } else { words.join(" ") }
}

fn write_texts(texts: Set<Text>) -> Text {
  texts.keys().sorted().map(text => escape(text)).join(",")
}

fn escape(text: Str) -> Text {
  var escaped = ""
  for c in text.chars {
    if c.is_unsafe_to_print() {
      escaped.add("\\u\{{Int(c).hex(1)}}")
    } else {
      if c is ',' | '\\' { escaped.push('\\') }
      escaped.push_char(c)
    }
  }

  escaped
}

fn write_spans(kind: Kind, numbers: Ranges) -> Text {
  numbers.spans().map(span => write_span(kind, span)).join(",")
}

fn write_span(kind: Kind, span: Span) -> Text {
  if span.low == span.high { return kind.write(:number(span.low)) }
  first = if span.low == kind.limits().low { "" } else { kind.write(:number(span.low)) }
  last = if span.high == kind.limits().high { "" } else { kind.write(:number(span.high)) }
  "{first}..{last}"
}
