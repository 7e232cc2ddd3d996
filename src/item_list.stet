// The list at the end of a release's report, which says which articles each item breaks.
part of report

data EntryId { device: Size, key: Text, advice: Text }

// `label` is the name as the first break has it.
data Entry { label: Text, files: Set<Text> = Set() }

// The entries are in the order in which the report first shows them.
pub type ItemList { entries: Map<EntryId, Entry> = Map() }

pub fn ItemList.new() -> ItemList { ItemList {} }

pub fn ItemList.add(edit self, menus: Menus, file: Str, route: Route) {
  for at_step in by_step(route.findings) {
    target = target_of(route.steps[at_step[0].step])
    for (_, advice), group in paragraphs(menus, at_step) {
      for finding in group {
        id = EntryId { device: finding.device, key: target.key, advice }
        @entries.get_or_insert(id, Entry { label: target.label }).files.add(file)
      }
    }
  }
}

pub fn ItemList.lines(self, menus: Menus) -> List<Text> {
  if @entries.is_empty() { return [] }
  var lines: List<Text> = ["By item:"]
  for each in @entries.entry_list().sorted_by(each => (-each.value.files.size, each.key.device)) {
    (id, entry) = (each.key, each.value)
    lines.push("  {menus.devices[id.device].name.text}, \"{entry.label}\": {id.advice}")
    noun = if entry.files.size == 1 { "article" } else { "articles" }
    lines.push("    {entry.files.size} {noun}: {entry.files.keys().join(", ")}")
  }

  lines
}
