// Every suggestion, to search and sort. The choices are kept in the address.
import extra/data_table/pagination { Pagination }
import widgets/relative_time { RelativeTime }
import widgets/tabs
import ../../src/account
import ../../src/browsing { Filter, Listing, Order, Shelf }
import ../../src/districts
import ../../src/ranking
import ./card_parts { EndorseButton, Summary }
import ./layout { Shell }
import ./post_screen { PostLink }

view BrowseScreen(
  edit shelf: Shelf = :open,
  edit search: Text = "",
  edit district: Text = "",
  edit order: Order = :newest,
  edit page: Int = 1,
) at "/suggestions" in Shell {
  live me = await Server.account.me()
  live known_districts = await Server.districts.all()
  live listing = await Server.browsing.list(Filter {
    shelf: @shelf,
    search: @search,
    district: @district,
    order: @order,
    page: @page,
  })

  live shelves = Shelf.all.filter(it => @me.standing is :resident or it is :open | :retired)

  <title>"All suggestions"</title>
  <main class="flow">
    <header><h1>"All suggestions"</h1><PostLink/></header>
    <tabs.Tabs
      id="shelves"
      aria-label="Show"
      items={@shelves}
      selected={@shelf}
      on.select={(@shelf, @page) = (value, 1)}
    >
      view label(item) { {shelf_label(item)} }
    </tabs.Tabs>
    <tabs.Panel id="shelves" class="stack">
      <div class="filters" on.input={@page = 1}>
        <input
          type="search"
          aria-label="Search"
          placeholder="Search suggestions"
          value={edit @search}
        />
        <select aria-label="District" value={edit @district}>
          <option value="">"All districts"</option>
          // A link may have another spelling, or a district that has since gone.
          if @district != "" and not @known_districts.has(@district) {
            <option value={@district}>{@district}</option>
          }
          for name in @known_districts.sorted() { <option value={name}>{name}</option> }
        </select>
        <select aria-label="Order" value={edit @order}>
          <option value="newest">"Newest first"</option>
          <option value="most_supporters">"Most supporters"</option>
          <option value="fewest_supporters">"Fewest supporters"</option>
        </select>
      </div>
      if @listing.total > 0 {
        <Results listing={@listing} on.turn={@page = value}/>
      } else if @search.is_blank() and @district.is_empty() {
        <p class="empty">{empty_shelf(@shelf)}</p>
      } else {
        <p class="empty">"Nothing here matches. Try fewer words, or another district."</p>
      }
    </tabs.Panel>
  </main>
}

view Results(listing: Listing, on.turn: Int) {
  live front = Server.ranking.front_page()

  <p id="result-count" class="muted" role="status" tabindex="-1">
    {listing.total.with_noun("suggestion", "suggestions")}
  </p>
  <ul class="sheet">
    for card in listing.cards {
      <li>
        <Summary card={card}>
          <RelativeTime at={card.posted_at} is_past={true}/>
          if @front?.places.find_where(place => place.card.id == card.id) is some(position) {
            <span class="badge warning placed">"Place {position + 1}"</span>
          }
        </Summary>
        <EndorseButton card={card}/>
      </li>
    }
  </ul>
  if listing.page_count > 1 {
    <Pagination
      page={listing.page}
      page_count={listing.page_count}
      on.change={
        on.turn(value)
        Window.focus("result-count")
      }
    />
  }
}

table shelf_label(shelf: Shelf) -> Str {
  :open     => "Open"
  :retired  => "Retired"
  :endorsed => "You endorsed"
  :posted   => "You posted"
}

table empty_shelf(shelf: Shelf) -> Str {
  :open     => "There are no open suggestions."
  :retired  => "No suggestion has been retired."
  :endorsed => "What you endorse will be listed here, for your eyes only."
  :posted   => "You haven't posted a suggestion."
}
