// Finding suggestions, whether or not they have a place.
import unicode
import server/backend { User }
import ../share/city { district_name }
import ../share/clean
import ./access
import ./already_suggested
import ./cards { Card }
import ./spelling
import ./state { State, Suggestion }
import ./wording { Wording }

// `endorsed` and `posted` are the user's own.
pub type Shelf = open | retired | endorsed | posted
pub type Order = newest | most_supporters | fewest_supporters

// An empty `district` matches them all.
pub data Filter {
  shelf: Shelf = :open,
  search: Text = "",
  district: Text = "",
  order: Order = :newest,
  page: Int = 1,
}

pub data Listing { cards: List<Card>, total: Size, page: Size, page_count: Size }

const page_size = 20

// Only the start of a search is used, so that a long one can't keep the server busy.
const max_search_bytes = 200

export query list(user: User?, db: State, filter: Filter) -> Listing by anyone {
  words = search_words(filter.search)
  district = spelling.for_comparing(filter.district)
  var found = List<Card>()
  for (id, saved) in shelved(db, user, filter.shelf).reversed() {
    if filter.district != "" and district != spelling.for_comparing(saved.wording.district) {
      continue
    }

    if access.may_read(user, saved) and mentions_all(saved.wording, words) {
      found.push(Card(db, id, saved))
    }
  }

  match filter.order {
    :newest => {}
    :most_supporters => found.sort_by(card => -card.supporters)
    :fewest_supporters => found.sort_by(card => card.supporters)
  }

  page_of(found, filter.page)
}

// What “Already suggested?” shows for a title that's being typed.
export query similar(db: State, title: Text) -> List<Card> by anyone {
  already_suggested.closest(db, title)
}

// Oldest first.
fn shelved(db: State, user: User?, shelf: Shelf) -> List<(Text, Suggestion)> {
  match shelf {
    :open => db.suggestions.all_with_key(it => it.is_open, true).to_list()
    :retired => db.suggestions.all().to_list().filter(((_, saved)) => saved.status is not :open)
    :endorsed => db.suggestions.get_all(db.endorsements.choices_of(user else return []))
    :posted => db.suggestions.all_by(it => it.author).under(user?.id else return []).to_list()
  }
}

fn search_words(search: Str) -> List<Text> {
  cleaned = clean.for_searching(search.first_bytes(max_search_bytes))
  parts = unicode.split_where(cleaned, char => char.is_space())
  parts.filter(word => not word.is_empty()).map(word => Text(word))
}

fn mentions_all(wording: Wording, words: [Text]) -> Bool {
  if words.is_empty() { return true }
  text = clean.for_searching("{wording.title} {wording.details} {district_name(wording.district)}")
  words.all(word => text.contains(word))
}

// A page that doesn't exist gives the nearest one that does.
fn page_of(found: [Card], wanted: Int) -> Listing {
  page_count = max(1, found.size.ceil_div(page_size))
  page = wanted.clamp(1, page_count)
  start = (page - 1) * page_size
  Listing {
    cards: found[start..min(start + page_size, found.size)],
    total: found.size,
    page,
    page_count,
  }
}
