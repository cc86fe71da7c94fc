import form_state
import widgets/dialog

// A dialog around the form that has this id. Escape or a click outside may be a slip, so it asks
// before it lets one throw away what's been typed.
pub view FormDialog(label: Str, form_id: Str, on.close, children: view()) {
  action dismiss() {
    skip if running

    if form_state.is_dirty(form_id) {
      is_sure = await dialog.confirm(
        "Discard what you've written?",
        accept: "Discard it",
        decline: "Keep writing",
        is_destructive: true,
      )

      if not is_sure { return }
    }

    await on.close()
  }

  <dialog.Dialog aria-label={label} on.close={dismiss()}>children()</dialog.Dialog>
}
