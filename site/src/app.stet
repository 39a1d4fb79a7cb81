// A register that joins a home's listings into selling efforts. Each screen is imported here.
import calls { CallError }
import widgets/dialog
import ./state/unreadable
import ./views/agents
import ./views/home_screen
import ./views/homes
import ./views/layout { Layout }
import ./views/market
import ./views/neighborhoods

// A saved register that can't be read is discarded only once the editor has confirmed it.
claim before unreadable.discard(_) { dialog.confirm returned true }

view NotFound(error: CallError) at else in Layout {
  <title>"Not found · Listing Register"</title>
  <div class="empty">
    <h1>{error.message}</h1>
    <a href="/">"See what's for sale"</a>
  </div>
}
