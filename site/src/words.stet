// What the page writes in a table's cell. A table can only search its rows' fields, so a row has a
// Words for each cell that says more than the value that it's sorted and filtered by. The cell is
// drawn from that field, and its column names the field in `also_shows`.
pub data Words { label: Text, notes: List<Text> = [] }

// A colored label, with its notes under it.
pub view StatusLabel(words: Words, tone: Literal, is_warning: Bool = false) {
  <span class="two-lines">
    <span class="status {tone}">{words.label}</span>
    for i, note in words.notes key i {
      if is_warning { <span class="warning">{note}</span> } else { <small>{note}</small> }
    }
  </span>
}
