// One suggestion in full.
import ../../src/suggestions
import ./layout { Shell }

view SuggestionScreen(id: Text) at "/suggestions/{id}" in Shell {
  live detail = await Server.suggestions.detail(id)

  <title>{@detail.card.wording.title}</title>
  <main class="flow narrow">
    <h1>{@detail.card.wording.title}</h1>
    <p>{@detail.card.wording.details}</p>
  </main>
}
