// Lays out sections of text for a terminal. Names come from the disk, so all text is made safe.
import printf
import unicode { Align }

pub type Row = List<Text>

const rows_shown = 10

pub type Page { pub readonly shows_all: Bool, pub readonly text: Text = "" }

pub fn Page.new(shows_all: Bool) -> Page { Page { shows_all } }

pub fn Page.heading(edit self, title: Str) {
  if not @text.is_empty() { @text.add("\n") }
  @text.add("{printf.replace_control_chars(title)}\n")
}

pub fn Page.line(edit self, line: Str) { @text.add("  {printf.replace_control_chars(line)}\n") }

pub fn Page.table(edit self, rows: [Row], alignments: [Align]) {
  for line in unicode.format_table(rows, alignments).lines() { @line(line) }
}

// Returns the items that the page has room for. Call `note_omitted` after showing them.
pub fn Page.shown<T>(self, items: [T]) -> [T] {
  from items

  if @shows_all { items } else { items.first_items(rows_shown) }
}

pub fn Page.note_omitted<T>(edit self, items: [T]) {
  omitted = items.size - @shown(items).size
  if omitted > 0 {
    @line("... and {omitted.with_commas()} more, which --all lists")
  }
}

// Adds a section with a row for each item, or nothing if there are no items.
pub fn Page.list<T>(edit self, title: Str, items: [T], alignments: [Align], row: fn(T) -> Row) {
  if items.is_empty() { return }

  @heading("{title} ({items.size.with_commas()})")
  @table(@shown(items).map(row), alignments)
  @note_omitted(items)
}
