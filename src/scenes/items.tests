// The catalog: items, their substitutes and their settings.
import server/scenarios { anonymous, kill, start }
import ../main { with_server }
import ./station { ann, person, quartermaster, save_item }

with scenarios

test "only the quartermaster saves an item, and it survives a crash" {
  with_server(() => {
    body = `{"name":"Fresh milk","unit":"L"}`
    expect anonymous().put("/items/milk", body).status() == 401
    expect person("stranger").put("/items/milk", body).status() == 401
    expect ann().put("/items/milk", body).status() == 403
    expect save_item("Milk").status() == 400
    expect save_item("milk").status() == 201

    kill()
    start([])
    expect save_item("milk").status() == 200
  })
}

test "a substitute is another item in the catalog, and stays there" {
  with_server(() => {
    expect save_item("milk", [("powder", 0.125)]).status() == 409
    _ = save_item("powder")
    expect save_item("milk", [("powder", 0)]).status() == 400
    expect save_item("milk", [("milk", 1)]).status() == 400
    expect save_item("milk", [("powder", 1), ("powder", 2)]).status() == 400
    expect save_item("milk", [("powder", 0.125)]).status() == 201
    expect ann().get("/items/milk").json_at("substitutes.0.ratio") == "0.125000"

    expect quartermaster().delete("/items/powder").status() == 409
    expect ann().delete("/items/milk").status() == 403
    expect quartermaster().delete("/items/milk").status() == 204
    expect ann().get("/items").int_at("items.size") == 1
  })
}

test "an item's settings are stored, shown when set, and cleared when left out" {
  settings = each(
    `"planned_per_person_day":0.000000000,"pack":0.001,"max_packs":0,"keeps_days":1`,
    `"planned_per_person_day":1000000.000000000,"pack":100000000.000`,
    `"planned_per_person_day":0.000000001,"max_packs":100000000,"keeps_days":1096`,
  )

  with_server(() => {
    plain = `{"code":"milk","name":"milk","unit":"L","substitutes":[]`
    shown = plain + "," + settings + `}`
    expect save_item("milk", settings: settings).body == shown
    kill()
    start([])
    expect ann().get("/items/milk").body == shown
    expect ann().get("/items").json_at("items.0") == shown

    expect save_item("milk", settings: `"pack":null`).status() == 200
    expect ann().get("/items/milk").body == plain + `}`
  })
}

test "a bad setting is refused, and leaves the item as it was" {
  with_server(() => {
    saved = save_item("milk", settings: `"pack":18,"keeps_days":30`)
    settings = [
      `"planned_per_person_day":-1`,
      `"planned_per_person_day":0.0000000001`,
      `"planned_per_person_day":1000000.000000001`,
      `"pack":0`,
      `"pack":0.0015`,
      `"pack":100000000.001`,
      `"max_packs":-1`,
      `"max_packs":1.5`,
      `"max_packs":100000001`,
      `"keeps_days":0`,
      `"keeps_days":1.5`,
      `"keeps_days":1097`,
    ]

    for setting in settings { expect save_item("milk", settings: setting).status() == 400 }
    expect ann().get("/items/milk").body == saved.body
  })
}
