import json
import keys
import server/scenarios { anonymous }
import ./helpers { add_student, add_teacher, admin, with_server, with_token }

with scenarios
with Keys, keys.KeyChecks = helpers.fake_keys()

test "a caller is known by their token" {
  with_server(() => {
    expect admin().get("/me").body == `{"id":1,"name":"admin","role":"admin"}`
    expect add_teacher("tess").client.get("/me").body == `{"id":2,"name":"tess","role":"teacher"}`
    expect anonymous().get("/me").status() == 401
    expect with_token("eve", "a token that was never issued").get("/me").status() == 401
  })
}

test "only the admin adds accounts and hands out tokens, and a new token ends the last one" {
  with_server(() => {
    tess = add_teacher("tess")
    expect tess.client.post("/teachers", `{"name":"tom"}`).status() == 403
    expect tess.client.post("/accounts/{tess.id}/token", "").status() == 403
    expect admin().post("/accounts/{tess.id}/token", "").status() == 201
    expect tess.client.get("/me").status() == 401
  })
}

test "the admin's only token is the setting" {
  with_server(() => { expect admin().post("/accounts/1/token", "").status() == 404 })
}

test "a student has a teacher, who lists only their own students" {
  with_server(() => {
    (tess, tom) = (add_teacher("tess"), add_teacher("tom"))
    sam = add_student("sam", tess)
    expect tess.client.get("/students").body == `{"items":[{"id":4,"name":"sam","unplayable":0}]}`
    expect tom.client.get("/students").int_at("items.size") == 0
    expect sam.client.get("/students").status() == 403

    for not_a_teacher in [1, sam.id, 99] {
      expect admin()
          .post("/students", "\{\"name\":\"sue\",\"teacher_id\":{not_a_teacher}}")
          .status()
        == 404
    }
  })
}

test "a name has 1 to 100 characters, however many bytes they take" {
  (characters, status) = each((0, 400), (100, 201), (101, 400))
  with_server(() => {
    body = json.object().put("name", "é".repeat(characters)).finish()
    expect admin().post("/teachers", body).status() == status
  })
}
