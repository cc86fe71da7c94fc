// The planners' overview of what's open.
import fields
import server/backend { Staff }
import ../share/city { citywide, district_name }
import ../share/visible { without_invisibles }
import ./account
import ./districts
import ./ranking
import ./state { State }

pub data DeskRow {
  id: Text,
  place: Int?,
  title: Text,
  district: Text,
  listed_under: Text,  // The one name that the filter has for every spelling of the district.
  author: Text,
  supporters: Int,
  replies: Int,
  posted_at: Moment,

  // The title, district and author with no invisible characters, for the table's search. That
  // ignores capitals and accents by itself.
  searchable: Text,
}

pub DeskRow is fields.Fields

export query open_suggestions(_: Staff, db: State) -> List<DeskRow> {
  placed = ranking.placed_ids(db)
  names = filter_names(db)
  db.suggestions.all_with_key(it => it.is_open, true).to_list().map(((id, saved)) => {
    (title, district) = (saved.wording.title, district_name(saved.wording.district))
    author = account.name_of(db, saved.author_id)
    DeskRow {
      id,
      place: placed.find(id).map(position => Int(position + 1)),
      title,
      district,
      listed_under: names.get(saved.wording.district) else citywide,
      author,
      supporters: db.endorsements.total(id),
      replies: db.replies.count_under(id),
      posted_at: saved.posted_at,
      searchable: without_invisibles("{title} {district} {author}"),
    }
  })
}

// Maps each saved spelling of a district to the name that the filter has for it.
fn filter_names(db: State) -> Map<Text, Text> {
  var names = Map<Text, Text>()
  for _, district in districts.on_board(db) {
    name = district.name()
    for saved in district.spellings { names[saved] = name }
  }

  names
}
