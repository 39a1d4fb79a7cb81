// The frame around every screen.
import icons { Icon }
import router
import widgets/tooltips
import ./rule_bar { RuleBar }

pub view Layout(children: view()) {
  live section = router.segments().first() else ""

  fn current(name: Str) -> Literal? {
    if @section == name { "page" } else { none }
  }

  <div class="shell">
    <header>
      <a class="brand" href="/"><Icon name={icons.house}/>"Listing Register"</a>
      <nav>
        <a href="/" aria-current={current("")}><Icon name={icons.signpost}/>"For sale"</a>
        <a href="/homes" aria-current={current("homes")}><Icon name={icons.house}/>"Homes"</a>
      </nav>
    </header>
    <main class="flow">
      <RuleBar/>
      children()
    </main>
    <tooltips.Tooltips/>
  </div>
}
