// Reads a table that has steps, keeping those in each row for that row's readers.
part of article

data Row {
  line: Int,
  labels: List<Scope>,  // whom it's for
  is_caption: Bool,     // It only names readers, for the rows below it.
  cells: List<Cell>,
}

// A row with no list in it has just one of these, and reads like a sentence.
data Cell { passages: List<Passage> }

// Returns one passage for the whole table, or none if it has no steps.
fn Extractor.table_passage(self, addresses: Addresses, blocks: [Block]) -> Passage? {
  if not blocks.any(block => @has_step(links.tokenize(@vocabulary, addresses, block))) {
    return none
  }

  has_header = blocks.get(1) is some(second) and markdown.is_table_rule(second.cells.join("|"))
  header: List<List<Token>> = if has_header { @cell_tokens(addresses, blocks[0]) } else { [] }
  device_column = header.find_where(
    heading => heading is [only] and only.lower.trim_suffix("s") is "device" | "platform"
  )
  rows = blocks.map(block => @row(addresses, block, device_column))
  Passage { block: blocks[0], tokens: [], rows }
}

fn Extractor.cell_tokens(self, addresses: Addresses, row: Block) -> List<List<Token>> {
  row.cells.map(text => links.tokenize(@vocabulary, addresses, Block {
    line: row.line,
    kind: :paragraph,
    text,
  }))
}

fn Extractor.readings(self, tokens: [Token]) -> List<Reading> {
  sentences.split(tokens).map(each => phrases.read(@vocabulary, links.without_asides(each)))
}

fn Extractor.has_step(self, tokens: [Token]) -> Bool {
  @readings(tokens).any(reading => reading.is_step())
}

fn Extractor.has_instructions(self, tokens: [Token]) -> Bool {
  @readings(tokens).any(reading => not reading.instructions.is_empty())
}

// Whom a cell such as "TV" says that its row is for.
fn Extractor.label(self, cell: [Token], line: Int) -> Scope? {
  scope = try @directory.lead_in(links.without_asides(cell) + sentences.tokenize(":", line))
  if @has_instructions(cell) { none } else { scope }
}

fn Extractor.row(self, addresses: Addresses, block: Block, device_column: Size?) -> Row {
  written = @cell_tokens(addresses, block)
  var labels = List<Scope>()
  if device_column is some(at) and at > 0 and written.get(at) is some(cell) {
    if @label(cell, block.line) is some(scope) { labels.push(scope) }
  }

  if @label(written[0], block.line) is some(scope) { labels.push(scope) }
  whole = links.tokenize(@vocabulary, addresses, block)
  is_caption = ends_with_colon(whole)
    or (written[1..].all(cell => cell.is_empty()) and @directory.only_names_readers(written[0]))
  lists = written.map(cell => numbering.split(cell))
  cells: List<Cell> = if lists.any(pieces => pieces.any(piece => piece.number is not none)) {
    lists.map(pieces => Cell { passages: pieces.map(piece => piece_passage(block, piece)) })
  } else {
    [Cell { passages: [piece_passage(block, Piece { number: none, tokens: whole })] }]
  }

  Row { line: block.line, labels, is_caption, cells }
}

// A cell's text is this much deeper than its table, which leaves room for the sections between
// them.
const cell_indent = 2

fn piece_passage(row: Block, piece: Piece) -> Passage {
  block = Block {
    line: row.line,
    indent: row.indent + cell_indent,
    kind: if piece.number is none { :paragraph } else { :item(piece.number) },
    text: "",
    is_in_list: row.is_in_list or piece.number is not none,
  }

  Passage { block, tokens: piece.tokens }
}

fn Builder.add_table(edit self, passage: Passage) {
  claim @keeps_to_headings(old self)

  outer = 2 * passage.block.indent
  scopes_named = passage.rows.flat_map(row => copy row.labels)
  is_introduced = @leads_on or @lasting_depth == outer
  @lead_ins.close(if is_introduced { outer + 1 } else { outer })
  if @turns_to_other_devices(scopes_named) { @lead_ins.close(outer) }
  depth = if @lead_ins.sections.last()?.depth == outer { outer + 1 } else { outer }
  lasting_depth = @lasting_depth
  for row in passage.rows { @add_row(row, depth, is_in_list: outer > 0) }

  // Like the next lead-in, a table that names readers ends the one before it.
  @lead_ins.close(if scopes_named.is_empty() { depth } else { outer })
  @lasting_depth = if lasting_depth == outer and not scopes_named.is_empty() {
    none
  } else {
    lasting_depth
  }

  if outer == 0 { @list = :outside }
}

// Whether a table is for devices that the lead-in before it leaves out, and so isn't part of that.
fn Builder.turns_to_other_devices(self, named: [Scope]) -> Bool {
  devices = named.flat_map(scope => scope.device_names())
  if devices.is_empty() { return named.any(scope => scope.is_rest) }
  audience = @lead_ins.audience()
  devices.any(device => not audience.devices.has(device))
}

fn Builder.add_row(edit self, row: Row, depth: Int, is_in_list: Bool) {
  claim @keeps_to_headings(old self)

  for at, scope in row.labels {
    @lead_ins.open(Section { depth: depth + at, line: row.line, scope })
  }

  for cell in row.cells { @add_cell(cell, is_in_list) }
  if not row.labels.is_empty() and not row.is_caption { @lead_ins.close(depth) }
}

fn Builder.add_cell(edit self, cell: Cell, is_in_list: Bool) {
  claim @keeps_to_headings(old self)

  first = cell.passages.first() else return
  carries_on = first.block.kind is :item(some(number)) and number > 1
  if not is_in_list and not carries_on { @list = :outside }
  for at, passage in cell.passages { @add_text(passage, cell.passages[at + 1..]) }
  @lead_ins.close(2 * first.block.indent)
}
