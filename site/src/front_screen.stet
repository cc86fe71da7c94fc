// The first screen.
import ./layout { Shell }

view FrontScreen() at "/" in Shell {
  <main class="flow">
    <header>
      <h1>"What the whole city is asking for"</h1>
      <a href="/new" class="button primary">"Make a suggestion"</a>
    </header>
  </main>
}
