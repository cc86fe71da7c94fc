// One suggestion in full.
import ../../src/suggestions
import ./layout { Layout }

view SuggestionScreen(id: Text) at "/suggestions/{id}" in Layout {
  live detail = await Server.suggestions.detail(id)

  <title>{@detail.wording.title}</title>
  <h1>{@detail.wording.title}</h1>
  <p>{@detail.wording.details}</p>
}
