// What the forms for a dish, an away time and the kitchen share. They differ in two ways:
//
// - Cancel asks first for a dish or an away time, but closes the kitchen's form at once.
// - A dish's form asks about another tab before it looks for mistakes, and an away time's asks only
//   if it has found none. The kitchen's fields check themselves, before the form is saved at all.
import widgets/dialog
import ./questions

// While it `has_changes`, it asks before Escape or a reload loses them. It has a button for
// `on.remove` only if there's a `remove_label`.
pub view FormDialog(
  title: Str,
  has_changes: Bool,
  cancel_asks_first: Bool,
  save_label: Str,
  remove_label: Str? = none,
  children: view(),
  on.edit,
  on.save,
  on.remove,
  on.close,
  ...dialog.AlertDialog,
) {
  action leave() {
    skip if running

    if not has_changes or await questions.may_throw_away() { await on.close() }
  }

  if has_changes { <questions.AskBeforeLeaving/> }
  <dialog.AlertDialog aria-labelledby="form-title" on.close={leave()} ...>
    <form on.submit={on.save()} on.input={on.edit()}>
      <h2 id="form-title">{title}</h2>
      children()
      <footer>
        if remove_label is some(label) {
          <button type="button" class="ghost danger remove-button" on.click={on.remove()}>
            {label}
          </button>
        }
        <button type="button" on.click={if cancel_asks_first { leave() } else { on.close() }}>
          "Cancel"
        </button>
        <button class="primary">{save_label}</button>
      </footer>
    </form>
  </dialog.AlertDialog>
}
