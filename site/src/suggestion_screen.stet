// One suggestion in full.
import ../../src/suggestions
import ./layout { Layout }

view SuggestionScreen(id: Text) at "/suggestions/{id}" in Layout {
  live detail = await Server.suggestions.detail(id)

  <title>{@detail.card.wording.title}</title>
  <h1>{@detail.card.wording.title}</h1>
  <p>{@detail.card.wording.details}</p>
}
