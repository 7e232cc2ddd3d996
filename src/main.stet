// nowhere [--since OLD | --device NAME] MENUS ARTICLE...
import cli
import io
import printf
import system
import ./article { Extractor }
import ./breaks { Effect, Release }
import ./menu_file
import ./menus { Menus }
import ./renames
import ./report { ItemList }
import ./verdicts { Outcome }

// Follows the directions in help articles through each device's menus, and reports the steps where
// a reader would get stuck.
data Options {
  menus: cli.File,     // the outline of each device's menus
  articles: Articles,  // a Markdown or text file, or a folder of them
  steps: Bool,         // also list the steps that were read, and who they're for
  since: cli.File?,    // only report what has broken or been mended since these earlier menus
  device: Text?,       // only report on the readers of this one device
} where device is none or since is none, "--device can't be given with --since"

type Articles = List<cli.File> where it.size > 0

Options is cli.Cli {
  menus as "MENUS", articles as "ARTICLE", since as "--since OLD", device as "--device NAME"
}

data Source { name: Text, path: Path }
data Tally { outcomes: List<Outcome>, left_out: Int, unreadable: Int }

fn Tally.exit_code(self) -> u8 {
  claim (result == 0) == (@unreadable == 0 and not @outcomes.has(:fails_somewhere))
  claim (result == 2) == (@unreadable != 0) and result <= 2

  if @unreadable != 0 { 2 } else if @outcomes.has(:fails_somewhere) { 1 } else { 0 }
}

fn Tally.count(self, outcome: Outcome) -> Int { @outcomes.count(each => each == outcome) }

fn Tally.summary(self) -> Text {
  var text = "{@count(:passes)} passed, {@count(:fails_somewhere)} failed"
  if @outcomes.has(:fails_elsewhere) { text += ", {@count(:fails_elsewhere)} failed elsewhere" }
  if @outcomes.has(:has_no_directions) {
    text += ", {@count(:has_no_directions)} had no directions"
  }

  if @left_out > 0 { text += ", {@left_out} for other devices" }
  text + unreadable_clause(@unreadable)
}

data ReleaseTally { effects: List<Effect>, unreadable: Int }

fn ReleaseTally.exit_code(self) -> u8 {
  claim (result == 0) == (@unreadable == 0 and not @effects.has(:broken))
  claim (result == 2) == (@unreadable != 0) and result <= 2

  if @unreadable != 0 { 2 } else if @effects.has(:broken) { 1 } else { 0 }
}

fn ReleaseTally.summary(self) -> Text {
  counts = Effect.all.map(effect => "{@effects.count(each => each == effect)} {effect.words}")
  counts.join(", ") + unreadable_clause(@unreadable)
}

fn unreadable_clause(count: Int) -> Text {
  if count > 0 { ", {count} couldn't be read" } else { "" }
}

fn note_unreadable(edit count: Int, message: Str) {
  count += 1
  complain(message)
}

fn complain(message: Str) { _ = io.report(2, "nowhere: {system.unquoted_line(message)}") }

fn is_hidden(name: Str) -> Bool { name.split('/').any(part => part.starts_with(".")) }

fn extension(name: Str) -> Text { name.lower_ascii().cut_last('.').1 else "" }
fn is_article(name: Str) -> Bool { extension(name) is "md" | "markdown" | "txt" }

fn is_picture(name: Str) -> Bool {
  extension(name) is "png" | "jpg" | "jpeg" | "gif" | "svg" | "webp"
}

// What a link leads to can't be seen if it's missing or outside the folder, so then this goes by
// its name.
fn may_hide_articles(link: Path, name: Str) -> Bool {
  seen = io.stat(link) catch _ { none }
  if seen is some(stat) { stat.kind is :folder } else { not is_picture(name) }
}

fn Options.names_as_menus(self, path: Path) -> Bool {
  io.is_same_file(path, @menus.path())
    or (@since is some(file) and io.is_same_file(path, file.path()))
}

// Lists the articles that one argument stands for.
fn find_sources(argument: cli.File, options: Options) -> List<Source> {
  root = argument.path()
  if io.stat(root)?.kind != :folder { return [Source { name: argument.text(), path: root }] }
  var sources = List<Source>()
  for entry in io.walk(root, below => not is_hidden(below)) {
    if entry.stat.kind is :folder or is_hidden(entry.name) { continue }
    path = root.inside(entry.name) else panic("a listed name is inside its folder")

    // Such a link isn't followed. It's listed, so that it's reported as unreadable.
    is_listed =
      is_article(entry.name) or (entry.stat.kind is :link and may_hide_articles(path, entry.name))
    if not is_listed { continue }
    if entry.stat.kind is :file and options.names_as_menus(path) { continue }
    sources.push(Source { name: "{argument.text().trim_suffix("/")}/{entry.name}", path })
  }

  sources
}

// Passes on each article's name and text. It reports those that can't be read, and counts them.
fn for_each_article(options: Options, handle: fn(Str, Str)) -> Int {
  var unreadable = 0
  for argument in options.articles {
    sources = find_sources(argument, options) catch e {
      note_unreadable(edit unreadable, e.unquoted())
      continue
    }

    if sources.is_empty() {
      note_unreadable(edit unreadable, "{argument.text()}: no articles in this folder")
    }

    for source in sources {
      text = io.read_text(source.path) catch e {
        note_unreadable(edit unreadable, e.unquoted())
        continue
      }

      handle(source.name, text)
    }
  }

  unreadable
}

// `device` is the position of the only one to report on, if any.
fn check_articles(options: Options, menus: Menus, device: Size? = none) -> u8 {
  extractor = Extractor(menus)
  var outcomes = List<Outcome>(), left_out = 0
  unreadable = for_each_article(options, (name, text) => {
    article = extractor.extract(text)
    verdict = if device is some(at) {
      verdicts.judge_for_device(menus, article, at) else {
        left_out += 1
        return
      }
    } else {
      verdicts.judge(menus, article)
    }

    print_lines(report.verdict_lines(menus, name, article, verdict))
    if options.steps { print_lines(report.step_lines(menus, article.steps)) }
    outcomes.push(verdict.outcome)
  })

  tally = Tally { outcomes, left_out, unreadable }
  Console.print(tally.summary())
  tally.exit_code()
}

fn check_device(options: Options, menus: Menus, name: Str) -> u8 {
  device = menus.find_device(name) else {
    complain("the menus have no device called \"{name}\"")
    return 2
  }

  check_articles(options, menus, device)
}

fn check_release(options: Options, earlier: Menus, later: Menus) -> u8 {
  menus = renames.guess(earlier, later)
  release = Release(earlier, later, guessed: menus)
  var effects = List<Effect>(), items = ItemList()
  unreadable = for_each_article(options, (name, text) => {
    assessment = release.assess(text)
    effects.push(assessment.effect)
    if assessment.effect is not :broken | :mended { return }
    print_lines(report.assessment_lines(menus, name, assessment))
    if options.steps {
      print_lines(report.step_lines(menus, assessment.routes[0].steps))
    }

    for route in assessment.routes { items.add(menus, name, route) }
  })

  print_lines(items.lines(menus))
  tally = ReleaseTally { effects, unreadable }
  Console.print(tally.summary())
  tally.exit_code()
}

fn print_lines(lines: [Text]) {
  for line in lines { Console.print(printf.replace_control_chars(line)) }
}

// Returns none, once it has said why, if the file can't be read or has a mistake.
fn read_menus(file: cli.File) -> Menus? {
  outline = io.read_text(file.path()) catch e {
    complain(e.unquoted())
    return none
  }

  menu_file.parse(outline) catch mistake {
    line: Text = if mistake.line is some(number) { ":{number}" } else { "" }
    complain("{file.text()}{line}: {mistake.message}")
    return none
  }
}

// A second --device is refused, but a second --since takes the place of the first.
fn read_options() -> Options {
  options = cli.read<Options>("nowhere")
  if options.device is none { options } else { cli.read<Options>("nowhere", reject_repeats: true) }
}

fn main() -> u8 {
  options = read_options() catch e { return cli.report(e) }
  if options.since is some(file) {
    earlier = read_menus(file) else return 2
    check_release(options, earlier, read_menus(options.menus) else return 2)
  } else if options.device is some(name) {
    check_device(options, read_menus(options.menus) else return 2, name)
  } else {
    check_articles(options, read_menus(options.menus) else return 2)
  }
}
