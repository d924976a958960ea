// Facts for proving that a piece of the report reaches its reader.

pub proof fn contains_carries_on(before: [u8], text: [u8], after: [u8], piece: [u8]) {
  require text.contains(piece)
  claim (before + text + after).contains(piece)

  prove every at in 0..text.size + 1 {
    if appears_at(text, piece, at) { appears_at(before + text + after, piece, before.size + at) }
  }
}

pub proof fn join_contains_each(parts: [[u8]], separator: [u8]) {
  claim every part in parts { parts.join(separator).contains(part) }

  last = parts.last() else return
  others = parts[..parts.size - 1]
  join_contains_each(others, separator)
  prove appears_at(parts.join(separator), last, parts.join(separator).size - last.size)
  prove every part in others { parts.join(separator).contains(part) } by {
    contains_carries_on([], others.join(separator), separator + last, part)
  }
}
