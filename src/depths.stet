// How deep each piece of an article's text stands. A lead-in opens a section at the depth of its
// own text, and covers what's deeper. The numbers only mean something in comparison with each
// other.
import ./markdown { Block }

// The depth of what text at this depth governs: a list that it introduces, a table that it
// introduces, or one of its sentences that has a condition such as "on your TV".
pub fn inside(depth: Int) -> Int { depth + 1 }

// Each indent has a depth for its paragraphs, and one inside that for its lists.
const depths_per_indent = 2

pub fn of_paragraph(indent: Int) -> Int { depths_per_indent * indent }

pub fn of_block(block: Block) -> Int {
  paragraph = of_paragraph(block.indent)
  if block.kind is :item(_) { inside(paragraph) } else { paragraph }
}

// A row may name its readers in its first cell, and in a column called "Device".
const most_row_scopes = 2

// A cell's text is indented by this much more than its table. That leaves room between them for the
// lead-in that introduces the table, the readers of the row and those of the column.
pub const cell_indent = 2

// `around` is the depth of the paragraphs beside a table. `rows` is the same, or is inside it if a
// lead-in there covers the table.
pub data TableDepths { around: Int, rows: Int }

pub fn TableDepths.is_in_list(self) -> Bool { @around > 0 }

// Each of a row's scopes narrows the one before it, and a column narrows them all.
pub fn TableDepths.of_row_scope(self, position: Size) -> Int { @rows + position }
pub fn TableDepths.of_column(self) -> Int { @rows + most_row_scopes }

test "a cell's text is deeper than its column, even in a table that a lead-in covers" (indent: u8) {
  around = of_paragraph(indent)
  covered = TableDepths { around, rows: inside(around) }
  expect covered.of_column() < of_paragraph(Int(indent) + cell_indent)
}
