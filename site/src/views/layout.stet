// The frame around every screen.
import icons { Icon }
import router
import widgets/dialog
import widgets/shortcuts { Command }
import widgets/toasts
import widgets/tooltips
import ./conflict_notice { ConflictNotice }
import ./register_menu { RegisterMenu }
import ./rule_bar { RuleBar }
import ./sample_notice { SampleNotice }
import ./undo_buttons { UndoButtons, redo, undo }
import ./unreadable_notice { UnreadableNotice }
import ./unsaved_notice { UnsavedNotice }

type Shortcut = undo | redo

pub view Layout(children: view()) {
  var listener = shortcuts.Listener()

  live commands = [
    Command { id: Shortcut.undo, label: "Undo", keys: "mod+z" },
    Command { id: Shortcut.redo, label: "Redo", keys: "mod+shift+z" },
  ]
  live section = router.segments().first() else ""

  fn current(name: Str) -> Literal? {
    if @section == name { "page" } else { none }
  }

  fn press(key: KeyEvent) {
    shortcut = @listener.press(key, @commands) else return
    match shortcut {
      :undo => undo()
      :redo => redo()
    }
  }

  <div class="shell" on.keydown={press(event)}>
    <header>
      <a class="brand" href="/"><Icon name={icons.house}/>"Listing Register"</a>
      <nav>
        <a href="/" aria-current={current("")}><Icon name={icons.signpost}/>"For sale"</a>
        <a href="/homes" aria-current={current("homes")}><Icon name={icons.house}/>"Homes"</a>
        <a href="/neighborhoods" aria-current={current("neighborhoods")}>
          <Icon name={icons.map}/>"Neighborhoods"
        </a>
        <a href="/agents" aria-current={current("agents")}><Icon name={icons.users}/>"Agents"</a>
      </nav>
      <div class="row tools"><UndoButtons/><RegisterMenu/></div>
    </header>
    <main class="flow">
      <UnreadableNotice/>
      <UnsavedNotice/>
      <SampleNotice/>
      <ConflictNotice/>
      <RuleBar/>
      children()
    </main>
    <tooltips.Tooltips/>
    <toasts.ToastList/>
    <dialog.ConfirmDialog/>
  </div>
}
