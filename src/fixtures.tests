// What the tests of several modules share.
import ./menu_file
import ./menus { Menus }

pub const example_menus: [u8] = embed "../example/menus.txt"

pub fn streamly() -> Menus { menu_file.parse(example_menus.utf8_lossy()) }
