// Mistakes in the menu, and changes to it while something is out or counted.
import json
import server/scenarios { wait }
import ../main
import ../menu_file { MenuFile }
import ../samples { menu_json }
import ./helpers {
  ann_token, counts, fresh_display, publish, refused_restart, refused_start, restart_with_menu,
  send, shortages, with_server,
}

with scenarios

// ## The menu

test "a request with a name that isn't on the menu changes nothing" {
  with_server(() => {
    expect send("ann", "OUT pesto") == ["OK"]
    expect send("ann", "OUT rocket bazil") == ["ERR missing bazil"]
    expect send("ann", "BACK pesto bazil") == ["ERR missing bazil"]
    expect shortages() == ["pesto"]
  })
}

test "the broker doesn't start with a mistake in its menu" {
  scenarios.run(main.main, autostart: false, () => {
    scenarios.write_file("menu.json", menu_json.replace(`["lemon"]`, `["lime"]`))
    result = scenarios.run_command("--listen 127.0.0.1:8090 --menu menu.json")
    expect result.exit_code == 2
    expect result.stderr.contains("which isn't an ingredient or an earlier sauce")
  })
}

// If it did, the garnish would be left out of the recipe, along with the labels that it breaks.
test "the broker doesn't start with a misspelled field in its menu" {
  scenarios.run(main.main, autostart: false, () => {
    scenarios.write_file("menu.json", menu_json.replace("garnishes", "garnish"))
    result = scenarios.run_command("COOKS=ann:{ann_token} --listen 127.0.0.1:8090 --menu menu.json")
    expect result.exit_code == 2
    expect result.stderr.contains("garnish")
  })
}

test "the broker doesn't start if an ingredient is listed twice" {
  scenarios.run(main.main, autostart: false, () => {
    scenarios.write_file("menu.json", menu_json.replace(`"cream":`, `"cream": [], "cream":`))
    result = scenarios.run_command("COOKS=ann:{ann_token} --listen 127.0.0.1:8090 --menu menu.json")
    expect result.exit_code == 2
    expect result.stderr.contains(":15: a value appears twice")
  })
}

// ## Changing the menu while something is out

test "the broker doesn't start if an ingredient that's out was renamed, and keeps the shortage" {
  with_server(() => {
    publish("OUT oat-cream")
    report = send("ann", "SHORTAGES")
    wait(5s)
    scenarios.write_file("menu.json", menu_json.replace("oat-cream", "oat-milk"))
    message = refused_restart()
    expect message.contains("oat-cream")
    expect message.contains("each in the file until a cook has sent BACK for it")

    restart_with_menu(menu_json)
    expect send("ann", "SHORTAGES") == report
    expect send("screen", "SUB label:vegan").has("OFF label:vegan green-pasta")
  })
}

test "the broker doesn't start if an ingredient that's counted was renamed, and keeps the count" {
  with_server(() => {
    publish("COUNT oat-cream 2")
    scenarios.write_file("menu.json", menu_json.replace("oat-cream", "oat-milk"))
    expect refused_restart().contains("oat-cream")

    restart_with_menu(menu_json)
    expect counts() == ["LEFT oat-cream 2"]
  })
}

test "one error names both the lost shortages and the lost counts" {
  with_server(() => {
    for request in ["OUT lemon", "COUNT pesto 2", "COUNT basil 2"] { publish(request) }
    scenarios.write_file("menu.json", menu_json.replace("lemon", "lime").replace("pesto", "pistou"))
    message = refused_restart()
    expect message.contains("lemon") and message.contains("pesto") and not message.contains("basil")
  })
}

test "the error names just the lost shortages, even one whose name is now a dish's" {
  with_server(() => {
    publish("OUT basil lemon pesto")
    renamed = menu_json.replace("lemon", "lime").replace("pesto", "pistou")
    scenarios.write_file("menu.json", renamed.replace("sorbet", "lemon"))
    message = refused_restart()
    expect message.contains("lemon") and message.contains("pesto") and not message.contains("basil")
  })
}

test "a start reports one kind of fault at a time: the menu, COOKS, TILLS, and then a lost name" {
  faults: List<Text> = ["lime", "COOKS", "TILLS", "lemon"]
  with_server(() => {
    publish("OUT lemon")
    scenarios.send_sigterm()
    scenarios.write_file("menu.json", menu_json.replace(`["lemon"]`, `["lime"]`))
    var messages: List<Text> = [refused_start("ann:1234", "web:1234")]
    scenarios.write_file("menu.json", menu_json.replace("lemon", "lime"))
    messages.push(refused_start("ann:1234", "web:1234"))
    messages.push(refused_start(tills: "web:1234"))
    messages.push(refused_start())
    for at, message in messages {
      expect faults.filter(fault => message.contains(fault)) == [faults[at]]
    }

    restart_with_menu(menu_json)
    expect shortages() == ["lemon"]
  })
}

test "the error names every lost shortage, however many there are" {
  names = List.filled_by(2_000, at => "{at}-".pad_end(40, 'x'))
  added = names.map(name => "\"{name}\": [], ").join("")
  with_server(() => {
    restart_with_menu(menu_json.replace(`"basil": `, added + `"basil": `))
    for batch in names.chunks(99) { publish("OUT {batch.join(" ")}") }
    scenarios.write_file("menu.json", menu_json)
    words = Set.of(refused_restart().words().map(word => "{word}"))
    expect names.filter(name => not words.has(name)) == []
  })
}

test "an ingredient that no recipe uses is still in the file, and can be dropped once it's back" {
  with_server(() => {
    publish("OUT lemon")
    var file = json.decode<MenuFile>(menu_json)
    file.dishes.retain(dish => dish.name != "sorbet")
    restart_with_menu(json.encode(file))
    publish("BACK lemon")

    file.ingredients.swap_remove("lemon")
    restart_with_menu(json.encode(file))
    expect send("ann", "SHORTAGES\nBACK lemon") == ["OK", "ERR missing lemon"]
  })
}

test "a sauce that no recipe uses is still in the file" {
  with_server(() => {
    publish("OUT green-cream")
    restart_with_menu(menu_json.replace(`["green-cream"]`, `["pesto"]`))
    expect shortages() == ["green-cream"]
  })
}

test "a sauce that's out can become an ingredient, and is still out" {
  with_server(() => {
    publish("OUT pesto")
    var file = json.decode<MenuFile>(menu_json)
    file.sauces.retain(sauce => sauce.name != "pesto")
    file.ingredients["pesto"] = ["vegan", "vegetarian", "gluten-free"]
    restart_with_menu(json.encode(file))
    expect send("screen", "SUB section:mains") == [
      "OFF section:mains green-pasta",
      "ALTERED section:mains risotto labels=vegan,vegetarian,gluten-free swapped= without=pesto",
      "OK",
    ]
  })
}

fn whole_menu() -> Map<Text, Text> {
  fresh_display("SUB section:starters\nSUB section:mains\nSUB label:vegan\nSUB label:vegetarian")
}

test "README.md's steps to drop an ingredient never put its substitute on the vegan screen" {
  with_server(() => {
    publish("OUT oat-cream")
    unused = menu_json
      .replace(`["oat-cream", "cream"]`, `["cream"]`)
      .replace(`"labels": ["vegan", "vegetarian"],`, `"labels": ["vegetarian"],`)
    restart_with_menu(unused)
    shown = whole_menu()
    expect not shown.has("label:vegan green-pasta") and shown.has("label:vegetarian green-pasta")

    publish("BACK oat-cream")
    expect whole_menu() == shown

    var file = json.decode<MenuFile>(unused)
    file.ingredients.swap_remove("oat-cream")
    restart_with_menu(json.encode(file))
    expect whole_menu() == shown and shortages() == []
  })
}

test "README.md's steps to rename an ingredient change nothing on the screens but its name" {
  with_server(() => {
    publish("OUT oat-cream")
    before = whole_menu()
    after = Map.of(
      before.entry_list(),
      entry => (entry.key, entry.value.replace("oat-cream", "oat-milk")),
    )
    expect before["label:vegan green-pasta"] == "OFF label:vegan green-pasta"

    var file = json.decode<MenuFile>(menu_json)
    suits = file.ingredients["oat-cream"]
    file.ingredients["oat-milk"] = suits
    restart_with_menu(json.encode(file))
    expect whole_menu() == before

    publish("OUT oat-milk")
    expect whole_menu() == before

    renamed = menu_json.replace("oat-cream", "oat-milk")
    file.sauces = json.decode<MenuFile>(renamed).sauces
    restart_with_menu(json.encode(file))
    expect whole_menu() == after

    publish("BACK oat-cream")
    expect whole_menu() == after

    restart_with_menu(renamed)
    expect whole_menu() == after and shortages() == ["oat-milk"]
  })
}
