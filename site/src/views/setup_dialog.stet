// The frame that the dialogs share.
import icons { Icon }
import widgets/dialog

// A click outside an AlertDialog doesn't close it, which would lose what she's typing. It isn't an
// alert, so it keeps a plain dialog's role.
pub view SetupDialog(title: Str, on.close, children: view(), is_wide: Bool = false) {
  <dialog.AlertDialog
    role="dialog"
    aria-label={title}
    class={if is_wide { "wide-dialog" } else { "narrow-dialog" }}
    on.close={on.close()}
  >
    <div class="body">
      <header>
        <h2>{title}</h2>
        <button type="button" class="ghost icon" aria-label="Close" on.click={on.close()}>
          <Icon name={icons.x}/>
        </button>
      </header>
      children()
    </div>
  </dialog.AlertDialog>
}

// The end of a form whose changes count only once they're saved.
pub view SaveOrCancel(on.cancel) {
  <footer>
    <button type="button" on.click={on.cancel()}>"Cancel"</button>
    <button class="primary">"Save"</button>
  </footer>
}
