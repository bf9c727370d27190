// The labels that a sauce keeps once it has been counted.
import json
import tasks
import server/scenarios { power_loss }
import ../menu_file { MenuFile }
import ../samples { menu_json }
import ./helpers {
  bo_token, cancel, counts, fresh_display, order, publish, receive, restart, restart_with_data,
  restart_with_menu, risotto_labels, send, shortages, sign_in, SmallCount, subscribe, taken,
  with_server,
}

with scenarios

fn count_dairy_batch() {
  for request in ["OUT oat-cream", "COUNT green-cream 4", "BACK oat-cream"] { publish(request) }
}

const dairy_pasta = "ALTERED section:mains green-pasta labels=vegetarian swapped= without= left=4"

test "a sauce that was made with dairy isn't sold as vegan until a cook declares a fresh batch" {
  with_server(() => {
    subscribe("vegan", "label:vegan")
    subscribe("mains", "section:mains")
    count_dairy_batch()
    expect receive("vegan") == ["OFF label:vegan green-pasta"]
    expect receive("mains").last() == dairy_pasta
    expect order("a1 green-pasta 3 vegan") == ["ERR not vegan"]

    scenarios.kill()
    restart()
    expect order("a1 green-pasta 3 vegan") == ["ERR not vegan"]
    publish("COUNT green-cream 3")
    expect order("a1 green-pasta 3 vegan") == ["ERR not vegan"]

    publish(each("BACK green-cream", "OUT green-cream", "COUNT green-cream 0"))
    publish("COUNT green-cream 8")
    expect send("screen", "SUB label:vegan")
      .has("AVAILABLE label:vegan green-pasta labels=vegan,vegetarian left=8")
  })
}

test "a dairy batch stays one through orders and cancels, and a count once it's sold out is fresh" {
  with_server(() => {
    publish("COUNT oat-cream 1")
    expect order("a1 green-pasta 1 vegan") == taken("a1", "vegan,vegetarian")
    publish("COUNT green-cream 2")
    expect cancel("a1") == ["LEFT oat-cream 1", "OK"]
    expect order("a2 green-pasta 1 vegan") == ["ERR not vegan"]

    publish("BACK oat-cream")
    expect order("a2 green-pasta 2") == taken("a2", "vegetarian")
    expect cancel("a2") == ["LEFT green-cream 2", "OK"]
    expect order("a3 green-pasta 1 vegan") == ["ERR not vegan"]
    expect order("a3 green-pasta 2") == taken("a3", "vegetarian")

    publish("COUNT green-cream 6")
    expect order("a4 green-pasta 1 vegan") == taken("a4", "vegan,vegetarian")
  })
}

test "a sauce that's counted while it can't be made goes by all of its choices" {
  with_server(() => {
    publish("OUT oat-cream cream olive-oil")
    for count in ["pesto 5", "green-cream 4"] { publish("COUNT {count}") }
    publish("BACK oat-cream olive-oil")
    expect send("screen", "SUB section:mains")
      == [dairy_pasta, "AVAILABLE section:mains risotto labels={risotto_labels} left=5", "OK"]
  })
}

test "a vegan batch is off the vegan screen only while the oat cream is out" {
  with_server(() => {
    publish("COUNT green-cream 4")
    subscribe("screen", "label:vegan")
    publish("OUT oat-cream")
    expect receive("screen") == ["OFF label:vegan green-pasta"]
    publish("BACK oat-cream")
    expect receive("screen") == ["AVAILABLE label:vegan green-pasta labels=vegan,vegetarian left=4"]
  })
}

// The last build without notes saved these after `count_dairy_batch`, `COUNT lemon 5` and web's
// `ORDER a1 sorbet 2`.
const counted_before_notes = embed "../../test/before_notes/counted/"

test "a sauce that was counted before there were notes goes by all of its choices" {
  with_server(() => {
    restart_with_data(counted_before_notes)
    expect order("a2 green-pasta 1 vegan") == ["ERR not vegan"]
    expect cancel("a1") == ["LEFT lemon 5", "OK"]
    expect order("a2 green-pasta 1 vegetarian") == taken("a2", "vegetarian")
  })
}

// That build saved these after `OUT oat-cream`, `COUNT green-cream 2`, `BACK oat-cream` and web's
// `ORDER a1 green-pasta 2`.
const sold_out_before_notes = embed "../../test/before_notes/sold_out/"

test "an older dairy batch isn't vegan when a cancel returns it, even once the recipe has no cream" {
  with_server(() => {
    restart_with_data(sold_out_before_notes)
    if each(false, true) {
      restart_with_menu(menu_json.replace(`["oat-cream", "cream"]`, `["oat-cream"]`))
    }

    expect cancel("a1") == ["LEFT green-cream 2", "OK"]
    expect order("a2 green-pasta 1 vegan") == ["ERR not vegan"]
  })
}

test "a dairy batch stays one when the menu drops the cream, or makes the sauce an ingredient" {
  var file = json.decode<MenuFile>(menu_json.replace(`["oat-cream", "cream"]`, `["oat-cream"]`))
  if each(false, true) {
    file.sauces.retain(sauce => sauce.name != "green-cream")
    file.ingredients["green-cream"] = ["vegan", "vegetarian"]
  }

  with_server(() => {
    count_dairy_batch()
    restart_with_menu(json.encode(file))
    expect order("a1 green-pasta 1 vegan") == ["ERR not vegan"]
    publish("COUNT green-cream 5")
    expect order("a1 green-pasta 1 vegan") == ["ERR not vegan"]
    publish("BACK green-cream")
    expect order("a1 green-pasta 1 vegan") == taken("a1", "vegan,vegetarian")
  })
}

test "a sauce that's made from a dairy batch is dairy too, even once that batch has gone" {
  var file = json.decode<MenuFile>(menu_json)
  file.sauces.push(menu_file.SauceEntry { name: "glaze", needs: [["green-cream"]] })
  file.dishes[1].needs = [["pasta"], ["glaze"]]
  with_server(() => {
    restart_with_menu(json.encode(file))
    count_dairy_batch()
    for request in ["COUNT glaze 2", "BACK green-cream"] { publish(request) }
    expect order("a1 green-pasta 1 vegan") == ["ERR not vegan"]
  })
}

test "a sauce that can't be made is dairy if a dairy batch is among its choices" {
  var file = json.decode<MenuFile>(menu_json.replace(`["oat-cream", "cream"]`, `["oat-cream"]`))
  file.sauces.push(menu_file.SauceEntry { name: "glaze", needs: [["green-cream"], ["lemon"]] })
  file.dishes[1].needs = [["pasta"], ["glaze"]]
  with_server(() => {
    count_dairy_batch()
    restart_with_menu(json.encode(file))
    for request in ["OUT lemon", "COUNT glaze 2", "BACK lemon green-cream"] { publish(request) }
    expect order("a1 green-pasta 1 vegan") == ["ERR not vegan"]
    expect order("a1 green-pasta 1") == taken("a1", "vegetarian")
  })
}

test "a label that's added to the menu after a sauce was counted needs a fresh batch" {
  var file = json.decode<MenuFile>(menu_json)
  file.labels.push("halal")
  for name in file.ingredients.keys() { file.ingredients[name].push("halal") }
  file.dishes[1].labels.push("halal")
  with_server(() => {
    publish("COUNT green-cream 4")
    restart_with_menu(json.encode(file))
    expect send("screen", "SUB label:halal") == ["OFF label:halal green-pasta", "OK"]
    expect order("a1 green-pasta 1 halal") == ["ERR not halal"]
    for request in ["COUNT green-cream 3", "OUT green-cream"] {
      publish(request)
      expect receive("screen") == []
    }

    publish("COUNT green-cream 8")
    expect receive("screen")
      == ["AVAILABLE label:halal green-pasta labels=vegan,vegetarian,halal left=8"]
  })
}

test "a counted ingredient that becomes a sauce goes by all of its choices" {
  var file = json.decode<MenuFile>(menu_json)
  file.sauces.retain(sauce => sauce.name != "green-cream")
  file.ingredients["green-cream"] = ["vegan", "vegetarian"]
  with_server(() => {
    restart_with_menu(json.encode(file))
    publish("COUNT green-cream 4")
    first = taken("a1", "vegan,vegetarian")
    expect order("a1 green-pasta 1 vegan") == first

    restart_with_menu(menu_json)
    expect order("a2 green-pasta 1 vegan") == ["ERR not vegan"]
    expect order("a1 green-pasta 1 vegan") == first
    expect cancel("a1") == ["LEFT green-cream 4", "OK"]
    expect send("screen", "SUB section:mains")[0] == dairy_pasta
  })
}

// The shortage also ends any count of the sauce, so a count that's left was saved after it.
test "a count that's saved just after the oat cream's shortage is of a dairy batch" {
  with_server(() => {
    sign_in("bo", bo_token)
    _ = simulate(
      only: [],
      () => tasks.all(
        () => send("bo", "OUT oat-cream green-cream"),
        () => publish("COUNT green-cream 4"),
      ),
    )

    publish("BACK oat-cream")
    outcome = (counts(), order("a1 green-pasta 1 vegan"))
    expect outcome == (["LEFT green-cream 4"], ["ERR not vegan"]) or outcome == ([], ["ERR off"])
  })
}

// This knows nothing of notes. It only follows whether any dairy has gone into the pot.
type PotStep =
  | oat_cream_out
  | oat_cream_back
  | count_oat_cream(SmallCount)
  | count_pot(SmallCount)
  | empty_pot
  | order(SmallCount)
  | cancel(SmallCount)
  | power_cut

test "whatever happens, counted portions that had dairy are never offered or sold as vegan" (
  steps: List<PotStep>,
) {
  with_server(() => {
    count_dairy_batch()
    var has_dairy = true
    for at, step in steps {
      match step {
        :oat_cream_out => publish("OUT oat-cream")
        :oat_cream_back => publish("BACK oat-cream")
        :count_oat_cream(portions) => publish("COUNT oat-cream {portions}")
        :count_pot(portions) => {
          has_leftovers = counts().any(line => line.contains("green-cream"))
          has_dairy = (has_dairy and has_leftovers) or shortages().has("oat-cream")
          publish("COUNT green-cream {portions}")
        }
        :empty_pot => {
          publish("BACK green-cream")
          has_dairy = false
        }
        :order(id) => _ = order("a{id} green-pasta {1 + id % 4}")
        :cancel(id) => _ = cancel("a{id}")
        :power_cut => {
          power_loss()
          restart()
        }
      }

      if not has_dairy { continue }
      expect fresh_display("SUB label:vegan")["label:vegan green-pasta"].starts_with("OFF")
      expect order("vegan-{at} green-pasta 1 vegan")[0].starts_with("ERR")
    }
  })
}
