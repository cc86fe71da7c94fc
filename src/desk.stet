// The planners' overview of what's open.
import fields
import server/backend { Staff }
import ../share/city { district_name }
import ./account
import ./ranking
import ./state { State }

pub data DeskRow {
  id: Text,
  place: Int?,
  title: Text,
  district: Text,
  author: Text,
  supporters: Int,
  replies: Int,
  posted_at: Moment,
}

pub DeskRow is fields.Fields

export query open_suggestions(_: Staff, db: State) -> List<DeskRow> {
  placed = ranking.placed_ids(db)
  db.suggestions.all_with_key(it => it.is_open, true).to_list().map(((id, saved)) => DeskRow {
    id,
    place: placed.find(id).map(position => Int(position + 1)),
    title: saved.wording.title,
    district: district_name(saved.wording.district),
    author: account.name_of(db, saved.author_id),
    supporters: db.endorsements.total(id),
    replies: db.replies.count_under(id),
    posted_at: saved.posted_at,
  })
}
