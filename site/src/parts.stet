// Small views that several screens share.
import icons { Icon }
import widgets/dialog
import widgets/menus

// A form that edits a draft has to say by its `key` which record it's for, and starts afresh when
// that changes. This is for one that never moves on to another record, so any constant would do.
pub const fixed_key = 1

// An input and its label. If what's typed is refused, Stet puts the reason after the label, inside
// the div.
pub view Field(label: Str, ...input) {<div><label>{label} <input .../></label></div>}

// A screen's title, a sentence on what it's for, and its buttons.
pub view Heading(title: Str, about: Str, children: view()) {
  <title>{title}</title>
  <header>
    <hgroup><h1>{title}</h1><p>{about}</p></hgroup>
    children()
  </header>
}

pub view FormDialog(title: Str, on.close, children: view()) {
  <dialog.AlertDialog aria-label={title} on.close={on.close()}>
    <h2>{title}</h2>
    children()
  </dialog.AlertDialog>
}

pub view FormButtons(submit: Str, on.cancel, children: view()) {
  <footer>
    children()
    <button type="button" on.click={on.cancel()}>"Cancel"</button>
    <button class="primary">{submit}</button>
  </footer>
}

// The menu at the end of a table's row.
pub view RowMenu(subject: Str, children: view()) {
  <menus.Menu class="ghost icon" aria-label="Actions for {subject}">
    view label() { <Icon name={icons.ellipsis}/> }
    children()
  </menus.Menu>
}

pub view BackLink(children: view(), ...a) {
  <a class="back" ...><Icon name={icons.arrow_left}/>children()</a>
}
