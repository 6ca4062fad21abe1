import keys
import server/scenarios
import ./scene { make_port, manager, refusal, with_server }

with scenarios
with Keys, keys.KeyChecks = scene.keys_for_server()

test "a port is added once, under one spelling of its code" {
  with_server(() => {
    make_port("NLRTM")
    expect refusal(manager().post("/ports", `{"code":"NLRTM","name":"Again"}`)) == "409 code_taken"
    expect manager().post("/ports", `{"code":"nlrtm","name":"Again"}`).status() == 400
    expect manager().get("/ports").json_at("items") == `[{"code":"NLRTM","name":"NLRTM"}]`
  })
}
