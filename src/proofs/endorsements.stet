// The lemmas behind the claims in endorsements.stet.
part of endorsements

// The index and the table have the same rows for a suggestion, and neither has one twice.
proof fn index_counts_pairs(all: Endorsements, id: Text) {
  spec indexed = all.rows.rows_with(it => it.suggestion, id)

  require every pair: (Text, Text) {
    indexed.has(pair) == (pair.1 == id and all.has(pair.0, pair.1))
  }

  claim indexed.size() == all.pairs().count(pair => pair.1 == id)

  saved = all.pairs().filter(pair => pair.1 == id)
  filter_is_distinct(all.pairs(), pair => pair.1 == id)
  prove every pair in saved { indexed.has(pair) }
  pigeonhole(saved, pair => pair, indexed.keys())
  prove every pair in indexed.keys() { all.pairs().has(pair) and pair.1 == id }
  pigeonhole(indexed.keys(), pair => pair, saved)
}

proof fn filter_is_distinct(pairs: [(Text, Text)], keep: fn((Text, Text)) -> Bool) {
  require pairs.all_distinct(pair => pair)
  claim pairs.filter(keep).all_distinct(pair => pair)

  if pairs.size > 0 { filter_is_distinct(pairs[..pairs.size - 1], keep) }
}
