// Adding, listing and removing people and carts.
import server/scenarios { anonymous, kill, start }
import ../main { with_server }
import ./calls { client }

with scenarios

const ana = `{"name":"ana","full_name":"Ana Solís"}`

test "only a supervisor adds a person" {
  with_server(() => {
    expect anonymous().post("/people", ana).status() == 401
    expect client("stranger").post("/people", ana).status() == 401
    expect client("screen").post("/people", ana).status() == 403
    expect client("sofia").post("/people", ana).status() == 201
  })
}

test "a person outlasts a crash, and their name stays taken" {
  with_server(() => {
    expect client("sofia").post("/people", ana).status() == 201
    kill()
    start([])
    expect client("marco").post("/people", ana).text_at("error") == "name_taken"
  })
}

test "people and carts are listed in pages, and can be removed" {
  with_server(() => {
    (sofia, screen) = (client("sofia"), client("screen"))
    expect sofia.post("/people", ana).status() == 201
    expect sofia.post("/carts", `{"name":"trays","load":"clean"}`).status() == 201
    expect sofia.post("/carts", `{"name":"bin","load":"waste"}`).status() == 201
    expect sofia.post("/carts", `{"name":"bin","load":"clean"}`).status() == 409
    expect screen.get("/people").body == `{"people":[` + ana + "]}"

    first = screen.get("/carts?limit=1")
    expect first.json_at("carts") == `[{"name":"bin","load":"waste"}]`
    expect screen.get("/carts?from={first.text_at("next")}").text_at("carts.0.name") == "trays"

    for path in ["/people/ana", "/carts/bin"] {
      expect sofia.delete(path).status() == 204
      expect sofia.delete(path).status() == 404
    }
  })
}
