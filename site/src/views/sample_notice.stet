// Says so, on every screen, while the register on show is the made-up town and not the editor's.
import ../rules/register { Register }
import ../state/desk
import ./register_actions

// If the town only stands in for a register that can't be read, UnreadableNotice is saying so.
pub view SampleNotice() {
  if desk.is_sample and not desk.is_unreadable {
    <p class="sample-notice">
      "This is a made-up town. Change anything in it, or "
      <button class="link" on.click={register_actions.start_over(Register(), "an empty register")}>
        "start your own register"
      </button>
      "."
    </p>
  }
}
