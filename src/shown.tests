// Reads back what the board shows, for a scene to compare with what it expects.
import test_tabs { BrowserTab, css }
import server/scenarios { anonymous }
import ./ranking { FrontPage }

// ## What a visitor is sent

pub fn front() -> FrontPage { anonymous().send(Server.ranking.front_page()) }

// The places' titles, as in "Park Shelter* Bus". One that beats a bigger suggestion has a star.
pub fn order() -> Text {
  front().places
    .map(it => "{it.card.wording.title}{if it.beats_a_bigger_one { "*" } else { "" }}")
    .join(" ")
}

// The places' totals, in the same order.
pub fn totals() -> List<Int> { front().places.map(it => it.card.supporters) }

pub fn listed_wins() -> Text { front().recent_wins.map(it => it.wording.title).join(" ") }

// ## What's on a screen

// The titles on the front page, or in a list of suggestions.
pub fn titles(tab: BrowserTab) -> List<Text> { tab.texts(css(".sheet h2")) }

// Each line of the private note is a place, its title, and what the reader counted for.
pub fn note_lines(tab: BrowserTab) -> List<Text> {
  [places, names, shares] = ["b", "ol a", "small"].map(tag => tab.texts(css(".private-note {tag}")))
    else panic("there are three")
  List.filled_by(places.size, i => "{places[i]}. {names[i]}: {shares[i]}")
}
