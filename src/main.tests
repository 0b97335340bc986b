// These tests run the real server on a simulated network, disk and clock.
import server/scenarios { TestClient, anonymous, as_user, kill, start }
import ./samples { plant_json }

with scenarios

fn with_server(scene: fn()) {
  scenarios.run(
    main,
    settings: [
      "SUPERVISOR_TOKENS=sofia:token-of-sofia-0123456789,marco:token-of-marco-0123456789",
      "VIEWER_TOKENS=screen:token-of-screen-0123456789",
    ],
    scene,
  )
}

fn client(name: Str) -> TestClient {
  as_user(name).with_header("authorization", "Bearer token-of-{name}-0123456789")
}

const ana = `{"name":"ana","full_name":"Ana Solís"}`

test "only a supervisor adds a person" {
  with_server(() => {
    expect anonymous().post("/people", ana).status() == 401
    expect client("stranger").post("/people", ana).status() == 401
    expect client("screen").post("/people", ana).status() == 403
    expect client("sofia").post("/people", ana).status() == 201
  })
}

test "a person outlasts a crash, and their name stays taken" {
  with_server(() => {
    expect client("sofia").post("/people", ana).status() == 201
    kill()
    start([])
    expect client("marco").post("/people", ana).text_at("error") == "name_taken"
  })
}

test "people and carts are listed in pages, and can be removed" {
  with_server(() => {
    (sofia, screen) = (client("sofia"), client("screen"))
    expect sofia.post("/people", ana).status() == 201
    expect sofia.post("/carts", `{"name":"trays","load":"clean"}`).status() == 201
    expect sofia.post("/carts", `{"name":"bin","load":"waste"}`).status() == 201
    expect sofia.post("/carts", `{"name":"bin","load":"clean"}`).status() == 409
    expect screen.get("/people").body == `{"people":[` + ana + "]}"

    first = screen.get("/carts?limit=1")
    expect first.json_at("carts") == `[{"name":"bin","load":"waste"}]`
    expect screen.get("/carts?from={first.text_at("next")}").text_at("carts.0.name") == "trays"

    for path in ["/people/ana", "/carts/bin"] {
      expect sofia.delete(path).status() == 204
      expect sofia.delete(path).status() == 404
    }
  })
}

test "a layout is saved only if its parts fit together" {
  with_server(() => {
    sofia = client("sofia")
    expect sofia.put("/plant", plant_json).status() == 200

    refused = sofia.put("/plant", plant_json.replace(`"to": "testing"`, `"to": "hall"`))
    expect refused.status() == 400 and refused.text_at("field") == "doors[2]"

    kill()
    start([])
    expect client("screen").get("/plant").text_at("doors.2.to") == "testing"
  })
}
