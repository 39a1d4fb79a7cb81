// The dialog that every form is in.
import widgets/dialog

// A stray click outside it doesn't close it, since that would lose what has been typed.
pub view FormDialog(
  title: Str,
  accept: Str,
  problem: Text?,
  children: view(),
  on.submit,
  on.close,
) {
  <dialog.AlertDialog role="dialog" aria-label={title} on.close={on.close()}>
    <form on.submit={on.submit()}>
      <h2>{title}</h2>
      children()
      if problem is some(message) { <p class="alert danger" role="alert">{message}</p> }
      <footer>
        <button type="button" on.click={on.close()}>"Cancel"</button>
        <button class="primary">{accept}</button>
      </footer>
    </form>
  </dialog.AlertDialog>
}

pub view PriceField(label: Str, edit typed: Text) {
  <label>
    {label} <input
      inputmode="numeric"
      autocomplete="off"
      placeholder="450,000"
      value={edit @typed}
    />
  </label>
}

// What the rules will make of the entry so far.
pub view Forecast(sentences: List<Text?>) {
  <p class="forecast" role="status">{sentences.filter_map(it => it).join(" ")}</p>
}
