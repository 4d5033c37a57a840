// The pieces that forms are made of.
import widgets/dialog

// An input and its label. If what's typed is refused, Stet puts the reason after the label, inside
// the div.
pub view Field(label: Str, hint: Str = "", ...input) {
  <div>
    <label>{label} <input .../></label>
    if not hint.is_empty() { <small class="muted">{hint}</small> }
  </div>
}

pub view FormDialog(title: Str, on.close, children: view()) {
  <dialog.Dialog class="form-dialog" aria-label={title} on.close={on.close()}>
    <h2>{title}</h2>
    children()
  </dialog.Dialog>
}

// `children` are any other buttons, which are kept apart from these.
pub view FormButtons(accept: Str, is_ready: Bool = true, on.close, children: view()) {
  <footer>
    <span class="apart">children()</span>
    <button type="button" on.click={on.close()}>"Close"</button>
    <button class="primary" disabled={not is_ready}>{accept}</button>
  </footer>
}
