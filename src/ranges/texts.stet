// Sets of texts.
part of ranges

// The texts from `start` on, up to but not including any `end`.
pub data TextSpan { start: Text, end: Text? }

// Returns none if it has no end, or if no text comes just before that.
pub fn TextSpan.last(self) -> Str? { previous_text(try @end) }

// With no `high`, it has every text from `low` on.
pub fn texts_between(low: Text, high: Text?) -> Ranges<Text> {
  require high is not some(last) or low <= last

  claim every text: Text {
    result.has(text) == (low <= text and (high is not some(last) or text <= last))
  }

  var edges = List<Text>()
  if not low.is_empty() { edges.push(low) }
  if high is some(last) { edges.push(next_text(last)) }
  new(low.is_empty(), edges)
}

pub fn only(texts: Set<Text>) -> Ranges<Text> {
  claim every text: Text { result.has(text) == texts.has(text) }

  var edges = List<Text>()
  sorted = texts.keys().sorted()
  prove every i in 1..sorted.size { sorted[i - 1] < sorted[i] }
  prove every text: Text { sorted.has(text) == texts.has(text) }
  prove texts.has("") == (sorted.size > 0 and sorted[0] == "")
  for at, text in sorted {
    invariant every i in 1..edges.size { edges[i - 1] < edges[i] }
    invariant at == sorted.size or every kept in edges { kept <= sorted[at] }
    invariant if at == 0 { edges.is_empty() } else { texts.has("") == (edges.size % 2 == 1) }
    invariant at == 0 or every other: Text {
      sorted[..at].has(other) == (texts.has("") == (edges_up_to(edges, other) % 2 == 0))
    }

    prove every other: Text { other < text or edges_up_to(edges, other) == edges.size }
    spec before = edges
    if edges.last() == text { _ = edges.pop() } else if not text.is_empty() { edges.push(text) }

    prove every kept in edges { kept <= text }
    prove texts.has("") == (edges.size % 2 == 0)

    prove every earlier in sorted[..at] { earlier < text }
    edges.push(next_text(text))
    prove every other: Text {
      edges_up_to(edges, other)
        == if other < text {
          edges_up_to(before, other)
        } else if other == text {
          edges.size - 1
        } else {
          edges.size
        }
    }

    prove every other: Text {
      sorted[..at + 1].has(other) == (sorted[..at].has(other) or other == text)
    }
  }

  new(texts.has(""), edges)
}

pub fn text_spans(texts: Ranges<Text>) -> List<TextSpan> {
  var found = List<TextSpan>(), start = ""
  for passed, edge in texts.edges.value {
    if texts.is_inside_after(passed) { found.push(TextSpan { start, end: edge }) }
    start = edge
  }

  if texts.is_inside_after(texts.edges.size) { found.push(TextSpan { start, end: none }) }
  found
}

// The set's texts, in order, unless it has a range of them.
pub fn listed_texts(texts: Ranges<Text>) -> List<Text>? {
  var listed = List<Text>()
  for span in take text_spans(texts) {
    if span.last() != span.start { return none }
    listed.push(span.start)
  }

  listed
}

// Texts are ordered by their bytes, so there's none between a text and this one.
fn next_text(text: Str) -> Text {
  claim every other: Text { (other < result) == (other <= text) } by {
    nothing_between(text, other)
  }

  text + "\0"
}

// Most texts have none that comes just before them.
pub fn previous_text(text: Str) -> Str? { text.strip_suffix("\0") }
