// What the tests of several modules share.
import ./menu_file
import ./menus { Menus }
import ./steps { Action, Audience, Step, Target }

pub const example_menus: [u8] = embed "../example/menus.txt"

pub fn streamly() -> Menus { menu_file.parse(example_menus.utf8_lossy()) }

pub fn choose(label: Str) -> Action { :seek(Target(label)) }

// Makes a step of each action, for every reader.
pub fn for_everyone(menus: Menus, actions: [Action]) -> List<Step> {
  actions.map(action => Step { line: 1, sentence: "", audience: Audience.everyone(menus), action })
}
