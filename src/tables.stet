// Reads a table, keeping the steps in each cell for the readers of its row and its column.
part of article

data Row {
  line: Int,
  number: Int?,         // of the step that it is
  scopes: List<Scope>,  // whom it's for
  is_caption: Bool,     // It only names readers, for the rows below it.
  cells: List<Cell>,
}

// If a row has no list in it and no column names readers, it has just one of these, and reads like
// a sentence.
data Cell { passages: List<Passage>, column: ColumnHeading? = none, may_start_over: Bool = false }

data ColumnHeading { line: Int, readers: Scope }

// Returns one passage for the whole table, or none if it's only some rows with no steps.
fn Extractor.table_passage(self, addresses: Addresses, blocks: [Block]) -> Passage? {
  is_ruled = blocks.get(1) is some(second) and markdown.is_table_rule(second.cells.join("|"))
  has_steps = blocks.any(block => @has_step(links.tokenize(@vocabulary, addresses, block)))
  if not is_ruled and not has_steps { return none }
  header = @header(blocks[0].line, @cell_tokens(addresses, blocks[0]), is_ruled) else Header {}
  rows = blocks.map(block => @row(addresses, block, header))

  // To the text before it, a table of numbered steps is a list and nothing else.
  kind: markdown.Kind = if rows.any(row => row.number is not none) {
    :item(none)
  } else {
    :paragraph
  }

  block = Block { ..blocks[0], kind, is_in_list: blocks[0].is_in_list or has_steps }
  Passage { block, tokens: [], rows }
}

fn Extractor.cell_tokens(self, addresses: Addresses, row: Block) -> List<List<Token>> {
  // A token has the offset that it has in the row's own text, where a sign parts the cells.
  var offset = 0
  row.cells.map(text => {
    cell = Block { line: row.line, offset, kind: :paragraph, text }
    tokens = links.tokenize(@vocabulary, addresses, cell)
    offset = (tokens.last()?.end() else offset) + 1
    tokens
  })
}

fn Extractor.readings(self, tokens: [Token]) -> List<Reading> {
  numbering.split(tokens)
    .flat_map(piece => sentences.split(piece.tokens))
    .map(sentence => phrases.read(@vocabulary, links.without_asides(sentence)))
}

fn Extractor.has_step(self, tokens: [Token]) -> Bool {
  @readings(tokens).any(reading => reading.is_step())
}

fn Extractor.has_instructions(self, tokens: [Token]) -> Bool {
  @readings(tokens).any(reading => not reading.instructions.is_empty())
}

// Whom a cell such as "TV" says that its row is for.
fn Extractor.cell_scope(self, cell: [Token], line: Int) -> Scope? {
  scope = try @directory.lead_in(links.without_asides(cell) + sentences.tokenize(":", line))
  if @has_instructions(cell) { none } else { scope }
}

// `first` is the position of the row's first cell, after any number.
fn Extractor.row_scopes(
  self,
  cells: [List<Token>],
  first: Size,
  line: Int,
  header: Header,
) -> List<Scope> {
  var found = List<Scope>()
  if header.device_column is some(at) and at > first and cells.get(at) is some(cell) {
    if @cell_scope(cell, line) is some(scope) { found.push(scope) }
  }

  // Beside columns for readers, the first cell may be one of theirs, a task such as "Watch TV", or
  // a remark.
  cell = cells[first]
  is_for_one_column =
    header.readers_at(first) is not none and header.readers.count(scope => scope is not none) > 1
  name = links.heading_words(cell[..cell.find_where(token => token.text == "(") else cell.size])
  may_name_readers = not header.names_readers() or (not is_for_one_column and @is_for_readers(name))
  if may_name_readers and @cell_scope(cell, line) is some(scope) { found.push(scope) }

  found
}

fn Extractor.is_caption(self, cells: [List<Token>]) -> Bool {
  cells.size > 1
    and cells[1..].all(cell => cell.is_empty())
    and @directory.only_names_readers(cells[0])
}

// A bare number may be a count or a price, unless its column is called "Step".
fn row_number(cells: [List<Token>], header: Header) -> Int? {
  if cells.size < 2 { return none }
  match cells[0].filter(token => token.kind is not :punctuation).map(token => copy token.lower) {
    ["step", number] => number.to_int()
    [number] if header.numbers_steps => number.to_int()
    else => none
  }
}

fn Extractor.row(self, addresses: Addresses, block: Block, header: Header) -> Row {
  written = @cell_tokens(addresses, block)
  whole = links.tokenize(@vocabulary, addresses, block)
  number = row_number(written, header)
  first = if number is none { 0 } else { 1 }
  has_list = written.any(cell => numbering.split(cell).any(piece => piece.number is not none))
  var cells = List<Cell>()
  if header.names_readers() or has_list {
    for at in first..written.size { cells.push(@cell(block, number, header, at, written[at])) }
  } else {
    cells.push(one_sentence(block, whole, number))
  }

  is_caption = @is_caption(written)
    or (not header.names_readers() and ends_with_colon(whole))
    or (written.size == 1 and @directory.only_names_readers(whole))
  Row {
    line: block.line,
    number,
    scopes: @row_scopes(written, first, block.line, header),
    is_caption,
    cells,
  }
}

fn Extractor.cell(
  self,
  row: Block,
  number: Int?,
  header: Header,
  at: Size,
  tokens: [Token],
) -> Cell {
  var cell = Cell { passages: cell_passages(row, numbering.split(tokens), number) }
  if header.names_readers() and @has_step(tokens) {
    cell.column = header.readers_at(at).map(readers => ColumnHeading { line: header.line, readers })
    cell.may_start_over = number is none
  }

  // A task such as "Turn off trailers" may sum up the cells beside it.
  if at == 0 and cell.column is none and edit cell.passages.first() is some(task) {
    task.block.is_in_list = row.is_in_list or task.block.kind is :item(_)
  }

  cell
}

// A row's number is quoted, but what follows it is read as an item's text is.
fn one_sentence(row: Block, tokens: [Token], number: Int?) -> Cell {
  var start: Size = 0
  if number is not none {
    start = (tokens.find_where(token => token.text.to_int() is not none) else -1) + 1
    while tokens.get(start)?.kind == :punctuation { start += 1 }
  }

  (before, after) = (tokens[..start], tokens[start..])
  var passages = cell_passages(row, [Piece { number: none, tokens: after }], number)
  passages[0].prefix = quote(before)
  if start > 0 and after.first()?.follows_space == true { passages[0].prefix.push(' ') }
  Cell { passages }
}

// Only what introduces a cell's own list is outside the table's, and so may be a summary.
fn cell_passages(row: Block, pieces: [Piece], row_number: Int?) -> List<Passage> {
  pieces.map(piece => {
    introduces_list = piece.number is none and pieces.size > 1 and row_number is none
    block = Block {
      line: row.line,
      indent: row.indent + depths.cell_indent,
      kind: if piece.number is none { :paragraph } else { :item(piece.number) },
      text: "",
      is_in_list: row.is_in_list or not introduces_list,
    }

    Passage { block, tokens: piece.tokens, row_number }
  })
}

fn Builder.add_table(edit self, passage: Passage, edit context: Context) {
  claim @keeps_to_headings(old self)

  row_scopes = passage.rows.flat_map(row => copy row.scopes)
  column_scopes = passage.rows.flat_map(row => row.cells.filter_map(cell => cell.column?.readers))
  layers = @begin_table(passage.block, row_scopes + column_scopes, context)
  context.last = @add_rows(passage.rows, layers, context)

  // Like the next lead-in, a row that names readers ends the one before the table.
  @lead_ins.close(if row_scopes.is_empty() { layers.rows } else { layers.around })
  for scope in column_scopes { @lead_ins.serve(layers.around, passage.block.line, scope) }
  if not layers.is_in_list() { @list = :outside }
}

// Ends the lead-ins that don't cover this table, whose rows and columns name these readers.
fn Builder.begin_table(edit self, block: Block, named: [Scope], context: Context) -> TableDepths {
  claim @keeps_to_headings(old self)

  around = depths.of_paragraph(block.indent)
  is_introduced = block.kind is :item(_) or context.last.leads_on or context.lasting_depth == around
  @lead_ins.close(if is_introduced { depths.inside(around) } else { around })
  if @turns_to_other_devices(named) { @lead_ins.close(around) }
  is_covered = @lead_ins.sections.last()?.depth == around
  TableDepths { around, rows: if is_covered { depths.inside(around) } else { around } }
}

// Only the last sentence is handed on, since no lead-in in a cell outlasts its table.
fn Builder.add_rows(edit self, rows: [Row], layers: TableDepths, before: Context) -> LastSentence {
  claim @keeps_to_headings(old self)

  var context = before
  first_step = rows.find_where(row => row.number is not none)
  for at, row in rows {
    // The header doesn't part "Open Settings, then:" from step 1.
    if first_step == at { context.last.leads_on = before.last.leads_on }
    @add_row(row, layers, edit context)
  }

  context.last
}

// Whether a table is for devices that the lead-in before it leaves out, and so isn't part of that.
fn Builder.turns_to_other_devices(self, named: [Scope]) -> Bool {
  devices = named.flat_map(scope => scope.device_names())
  if devices.is_empty() { return named.any(scope => scope.is_rest) }
  audience = @lead_ins.audience()
  devices.any(device => not audience.devices.has(device))
}

fn Builder.add_row(edit self, row: Row, layers: TableDepths, edit context: Context) {
  claim @keeps_to_headings(old self)

  if row.number == 1 {
    @count(row.line, row.number, ends_list: not layers.is_in_list(), last: context.last)
  }

  for at, scope in row.scopes {
    @lead_ins.open(Section { depth: layers.of_row_scope(at), line: row.line, scope })
  }

  for at, cell in row.cells {
    first = cell.passages.first() else continue
    carries_on = row.number is not none or (first.block.kind is :item(some(number)) and number > 1)
    if not layers.is_in_list() and not carries_on { @list = :outside }
    next = row.cells[at + 1..].first_where(each => not each.passages.is_empty())
    @add_cell(cell, layers.of_column(), next?.passages else [], edit context)
  }

  if not row.scopes.is_empty() and not row.is_caption { @lead_ins.close(layers.rows) }
}

fn Builder.add_cell(
  edit self,
  cell: Cell,
  column_depth: Int,
  following: [Passage],
  edit context: Context,
) {
  claim @keeps_to_headings(old self)

  first = cell.passages[0].block
  if cell.column is some(column) {
    @lead_ins.open(Section { depth: column_depth, line: column.line, scope: column.readers })
  }

  if cell.may_start_over { @add_break(first.line, starts_over: false) }
  for at, passage in cell.passages {
    @add_text(
      passage,
      if at + 1 < cell.passages.size { cell.passages[at + 1..] } else { following },
      edit context,
    )
  }

  @lead_ins.close(
    if cell.column is none { depths.of_paragraph(first.indent) } else { column_depth }
  )
}
