// What a form asks before it loses any of the cook's work.
import widgets/dialog

pub fn may_save_over(what: Str) -> Bool {
  await dialog.confirm(
    "Save yours anyway?",
    detail: "Another tab has changed {what} since you opened this form.",
    accept: "Save mine",
    decline: "Keep editing",
    is_destructive: true,
  )
}
