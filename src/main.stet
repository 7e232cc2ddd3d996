// nowhere MENUS ARTICLE...
import cli
import io
import printf
import system
import ./article { Extractor }
import ./menu_file
import ./menus { Menus }
import ./report
import ./verdicts { Outcome }

// Follows the directions in help articles through each device's menus, and reports the steps where
// a reader would get stuck.
data Options {
  menus: cli.File,     // the outline of each device's menus
  articles: Articles,  // a Markdown or text file, or a folder of them
  steps: Bool,         // also list the steps that were read, and who they're for
}

type Articles = List<cli.File> where it.size > 0

Options is cli.Cli { menus as "MENUS", articles as "ARTICLE" }

data Source { name: Text, path: Path }
data Tally { outcomes: List<Outcome> = [], unreadable: Int = 0 }

fn Tally.exit_code(self) -> u8 {
  claim (result == 0) == (@unreadable == 0 and not @outcomes.has(:fails_somewhere))
  claim (result == 2) == (@unreadable != 0) and result <= 2

  if @unreadable != 0 { 2 } else if @outcomes.has(:fails_somewhere) { 1 } else { 0 }
}

fn Tally.count(self, outcome: Outcome) -> Int { @outcomes.count(each => each == outcome) }

fn Tally.summary(self) -> Text {
  var text = "{@count(:passes)} passed, {@count(:fails_somewhere)} failed"
  if @outcomes.has(:has_no_directions) {
    text += ", {@count(:has_no_directions)} had no directions"
  }

  if @unreadable > 0 { text += ", {@unreadable} couldn't be read" }
  text
}

fn Tally.add_unreadable(edit self, message: Str) {
  @unreadable += 1
  _ = complain(message)
}

fn complain(message: Str) -> u8 { io.report(2, "nowhere: {system.unquoted_line(message)}") }

fn is_hidden(name: Str) -> Bool { name.split('/').any(part => part.starts_with(".")) }

fn extension(name: Str) -> Text { name.lower_ascii().cut_last('.').1 else "" }
fn is_article(name: Str) -> Bool { extension(name) is "md" | "markdown" | "txt" }

fn is_picture(name: Str) -> Bool {
  extension(name) is "png" | "jpg" | "jpeg" | "gif" | "svg" | "webp"
}

// What a link leads to can't be seen if it's missing or outside the folder, so then this goes by
// its name.
fn may_hide_articles(link: Path, name: Str) -> Bool {
  seen = io.stat(link) catch _ { none }
  if seen is some(stat) { stat.kind is :folder } else { not is_picture(name) }
}

// Lists the articles that one argument stands for.
fn find_sources(argument: cli.File, menus_path: Path) -> List<Source> {
  root = argument.path()
  if io.stat(root)?.kind != :folder { return [Source { name: argument.text(), path: root }] }
  var sources = List<Source>()
  for entry in io.walk(root, below => not is_hidden(below)) {
    if entry.stat.kind is :folder or is_hidden(entry.name) { continue }
    path = root.inside(entry.name) else panic("a listed name is inside its folder")

    // Such a link isn't followed. It's listed, so that it's reported as unreadable.
    is_listed =
      is_article(entry.name) or (entry.stat.kind is :link and may_hide_articles(path, entry.name))
    if not is_listed { continue }
    if entry.stat.kind is :file and io.is_same_file(path, menus_path) { continue }
    sources.push(Source { name: "{argument.text().trim_suffix("/")}/{entry.name}", path })
  }

  sources
}

fn check_articles(options: Options, menus: Menus) -> Tally {
  extractor = Extractor(menus)
  var tally = Tally {}
  for argument in options.articles {
    sources = find_sources(argument, options.menus.path()) catch e {
      tally.add_unreadable(e.unquoted())
      continue
    }

    if sources.is_empty() {
      tally.add_unreadable("{argument.text()}: no articles in this folder")
    }

    for source in sources {
      text = io.read_text(source.path) catch e {
        tally.add_unreadable(e.unquoted())
        continue
      }

      article = extractor.extract(text)
      verdict = verdicts.judge(menus, article)
      print_lines(report.verdict_lines(menus, source.name, article, verdict))
      if options.steps { print_lines(report.step_lines(menus, article)) }
      tally.outcomes.push(verdict.outcome)
    }
  }

  tally
}

fn print_lines(lines: [Text]) {
  for line in lines { Console.print(printf.replace_control_chars(line)) }
}

fn main() -> u8 {
  options = cli.read<Options>("nowhere") catch e { return cli.report(e) }
  outline = io.read_text(options.menus.path()) catch e { return complain(e.unquoted()) }
  menus = menu_file.parse(outline) catch mistake {
    line: Text = if mistake.line is some(number) { ":{number}" } else { "" }
    return complain("{options.menus.text()}{line}: {mistake.message}")
  }

  tally = check_articles(options, menus)
  Console.print(tally.summary())
  tally.exit_code()
}
