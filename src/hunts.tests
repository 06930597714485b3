import server/scenarios { anonymous }
import ./playing { sign_up, with_server }

test "a member can host a hunt" with scenarios {
  with_server(() => {
    hal = sign_up("hal")
    expect hal.post("/hunts", `{"title":"Clay"}`).text_at("title") == "Clay"
    expect hal.post("/hunts", `{"title":" "}`).status() == 400
    expect anonymous().post("/hunts", `{"title":"Clay"}`).status() == 401
  })
}
