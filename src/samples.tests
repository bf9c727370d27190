// The sample menu in menu.json, for the tests of other modules.
import json
import ./menu { Menu }
import ./menu_file { MenuFile }

pub const menu_json: [u8] = embed "../menu.json"

pub fn sample_menu() -> Menu { json.decode_strict<MenuFile>(menu_json).to_menu() }
