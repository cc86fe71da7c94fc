// These let other tests change anyone's endorsements, as no mutation can.

pub fn forge(edit all: Endorsements, resident_id: Str, suggestion_id: Str) {
  all.rows.put((resident_id, suggestion_id), Endorsement {})
}

pub fn erase(edit all: Endorsements, resident_id: Str, suggestion_id: Str) {
  all.rows.remove((resident_id, suggestion_id))
}
