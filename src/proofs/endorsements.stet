// The lemmas behind the claims in endorsements.stet.
part of endorsements

// The index and the table have the same rows for a suggestion, and neither has one twice.
proof fn index_counts_pairs(all: Endorsements, id: Text) {
  spec indexed = all.rows.rows_with(it => it.suggestion, id)

  require every pair: (Text, Text) {
    indexed.has(pair) == (pair.1 == id and all.has(pair.0, pair.1))
  }

  claim indexed.size() == all.pairs().count(pair => pair.1 == id)

  saved = all.pairs().filter(pair => pair.1 == id)
  pigeonhole(saved, pair => pair, indexed.keys())
  pigeonhole(indexed.keys(), pair => pair, saved)
}
