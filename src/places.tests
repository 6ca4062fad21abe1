import keys
import server/scenarios
import ./scene { make_places, make_port, manager, refusal, with_server }

with scenarios
with Keys, keys.KeyChecks = scene.keys_for_server()

test "a port is added once, under one spelling of its code" {
  with_server(() => {
    make_port("NLRTM")
    expect refusal(manager().post("/ports", `{"code":"NLRTM","name":"Again"}`)) == "409 code_taken"
    expect manager().post("/ports", `{"code":"nlrtm","name":"Again"}`).status() == 400
    expect manager().get("/ports").json_at("items") == `[{"code":"NLRTM","name":"NLRTM"}]`
  })
}

test "a depot is in one known port" {
  with_server(() => {
    make_places()
    moved = manager().post("/depots", `{"code":"EAST","port":"DEHAM","name":"Again"}`)
    expect refusal(moved) == "409 code_taken"
    lost = manager().post("/depots", `{"code":"NORTH","port":"BEANR","name":"North"}`)
    expect lost.status() == 400 and lost.text_at("field") == "port"
    expect manager().get("/depots").json_at("items.0")
      == `{"code":"EAST","port":"NLRTM","name":"EAST"}`
  })
}
