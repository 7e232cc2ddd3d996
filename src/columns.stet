// Reads what a table's header says about the cells below it.
part of article

data Header {
  line: Int = 0,
  readers: List<Scope?> = [],   // for each column, if its heading just names some
  device_column: Size? = none,  // the one that says which device each row is for
  numbers_steps: Bool = false,  // Its first column is called "Step".
}

fn Header.names_readers(self) -> Bool { @readers.any(scope => scope is not none) }

fn Header.readers_at(self, column: Size) -> Scope? { try @readers.get(column) }

// Returns none if the first row is like any other, as "| TV | Open Settings |" is.
fn Extractor.header(self, line: Int, cells: [List<Token>], is_ruled: Bool) -> Header? {
  if cells[1..].any(cell => @has_instructions(cell)) or @is_caption(cells) { return none }
  readers = cells.map(cell => @column_readers(cell))
  for_devices = readers.filter_map(scope => if scope?.devices is none { none } else { copy scope })
  if not is_ruled and for_devices.size < 2 { return none }
  named = for_devices.flat_map(scope => scope.device_names())
  Header {
    line,
    readers: readers.map(scope => @beside_columns(try scope, named)),
    device_column: cells.find_where(
      cell => cell is [only] and only.lower.trim_suffix("s") is "device" | "platform"
    ),
    numbers_steps: cells[0].any(token => token.lower is "step" | "steps"),
  }
}

// "TV (Premium only)" just names readers, as "TV" does.
fn Extractor.column_readers(self, cell: [Token]) -> Scope? {
  words = links.heading_words(cell)
  if not @is_for_readers(words.filter(token => token.text is not "(" | ")")) { return none }
  @directory.heading_scope(words)
}

// A column for "other devices" is for those that no column names, on either side of it.
fn Extractor.beside_columns(self, scope: Scope, named: [Text]) -> Scope {
  if not scope.is_rest or named.is_empty() { return scope }
  devices = Audience.everyone(@menus).devices
    .filter(device => scope.beside_rest.has(device) or not named.has(device))
  Scope { devices, plans: scope.plans }
}
