// A fact for proving that a piece of the report reaches its reader.

pub proof fn join_contains_each(parts: [[u8]], separator: [u8]) {
  claim every part in parts { parts.join(separator).contains(part) }

  last = parts.last() else return
  others = parts[..parts.size - 1]
  join_contains_each(others, separator)
  prove appears_at(parts.join(separator), last, parts.join(separator).size - last.size)
}
