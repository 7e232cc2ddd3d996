// Articles that are put together at random, out of the scraps that the rules look for.
import ./breaks { Release }
import ./fixtures
import ./readings { verdict }
import ./renames

pub const scraps =
  "\n~\n\n~\n# ~\n## ~\n1. ~\n2. ~\n  - ~\n---\n~devices:~|~**~\"~(~)~é~<!-- for: ~-->~"
    + "On ~your ~TV ~phone ~Premium ~other devices ~Step 1 ~Open ~set ~to ~in ~Settings ~> ~, ~. ~or "
    + "~[~](a)~[A](a)~see ~by ~opening ~is ~make sure ~Highlight ~press ~OK ~;"
    + "~unless ~not ~+ ~TV's ~all devices ~higher ~Otherwise ~if ~back ~twice ~<br>~![~]~<h2>~</h2>~```"
    + "~\n| ~ | ~\n|-|-|\n~\\|~1. ~2) ~3 ~Step ~Device ~:~Watch ~live ~\nPick ~\nThen "
    + "~To do it ~supported ~player ~at the top ~under ~then ~- ~home screen ~\{#a}"

const cell_scraps =
  "|~|~|~\n|~\n|~TV~Web~Other devices~Premium~Xbox~Device~Step~1~1. ~2. ~1.~2.~<br>~:~.~ ~"
    + "Open Settings ~Choose A or B ~Turn off **Picture** ~Press OK ~On TV, ~[A](a)~**"

test "any jumble of article parts gets a verdict" (picks: List<u8>) {
  parts = scraps.split('~').list()
  _ = verdict(picks.map(pick => parts[Int(pick) % parts.size]).join(""))
}

test "any jumble of cells gets a verdict" (header: List<u8>, rows: List<u8>) {
  parts = cell_scraps.split('~').list()
  texts = [header, rows].map(picks => picks.map(pick => parts[Int(pick) % parts.size]).join(""))
  for rule in ["", "\n|-|-|"] { _ = verdict("|{texts[0]}{rule}\n|{texts[1]}") }
}

test "the same menus twice break and mend nothing in any jumble" (picks: List<u8>) {
  parts = "{scraps}~{cell_scraps}".split('~').map(part => copy part)
  menus = fixtures.streamly()
  guessed = renames.guess(menus, menus)
  release = Release(menus, menus, guessed)
  text = picks.map(pick => parts[Int(pick) % parts.size][..]).join("")
  (before, after) = release.read(text)
  expect release.assess(text).effect is :already_failing | :unaffected
  expect before.article == after.article

  // No two steps could be taken for each other.
  places = after.article.steps.filter_map(step => (step.line, try step.offset))
  expect Set.of(places).size == places.size
}
