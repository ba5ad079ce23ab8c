// Text to print, in parts that can be shared. Hundreds of its lines may have the same long list.
pub type Printout = List<Frozen<Text>>

const batch_bytes = 65_536

pub fn of(take text: Text) -> Printout { [Frozen.of(text)] }

// Passes the text on, a few whole lines at a time.
pub fn in_batches<E>(parts: Printout, print: fn(Str) fails E) {
  var batch = ""
  for part in parts {
    if batch.size + part.size < batch_bytes or not part.value.ends_with("\n") {
      batch.add(part.value)
    } else if batch.is_empty() {
      print(part.value)
    } else {
      print(replace(edit batch, "") + part.value)
    }
  }

  if not batch.is_empty() { print(batch) }
}
