// A register that joins a home's listings into selling efforts. Each import below is a screen.
import calls { CallError }
import ./views/agents
import ./views/home_screen
import ./views/homes
import ./views/layout { Layout }
import ./views/market
import ./views/neighborhoods

view NotFound(error: CallError) at else in Layout {
  <title>"Not found · Listing Register"</title>
  <div class="empty">
    <h1>{error.message}</h1>
    <a href="/">"See what's for sale"</a>
  </div>
}
