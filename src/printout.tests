test "the batches are whole lines, and together are the text" (lines: [(u8, u8); 6]) {
  parts =
    lines.flat_map(((a, b)) => of("a".repeat(Int(a) * 300)) + of("b".repeat(Int(b) * 300) + "\n"))
  var printed = ""
  in_batches(parts, batch => {
    expect batch.ends_with("\n")
    printed.add(batch)
  })

  expect printed == parts.map(part => copy part.value).join("")
}
