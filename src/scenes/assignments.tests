// Who can be given a walk, and who can see it.
import json
import server/scenarios { anonymous, as_user }
import ./fields { field_of }
import ./scene { add_trial, begin_walk, sign_up, with_server }

with scenarios

test "a breeder assigns a walk to another member" {
  with_server(() => {
    (ann, sam) = (sign_up("ann"), sign_up("sam"))
    path = "/trials/{add_trial(ann).id}/walks"
    expect ann.post(path, `{"scorer":"sam"}`).status() == 201
    expect ann.post(path, `{"scorer":"ann"}`).status() == 400
    expect ann.post(path, `{"scorer":"nobody"}`).status() == 400
    expect sam.post(path, `{"scorer":"ann"}`).status() == 404
    expect ann.get(path).int_at("items.size") == 1 and sam.get(path).status() == 404
  })
}

test "only the walk's scorer can follow it" {
  with_server(() => {
    scene = begin_walk()
    for other in [scene.breeder, sign_up("bo")] {
      expect other.get("/assignments/{scene.walk}").status() == 404
      expect other.post("/assignments/{scene.walk}/scans", `{"step":1,"stake":"S101"}`).status()
        == 404
    }
  })
}

test "a scorer can list their walks" {
  with_server(() => {
    scene = begin_walk()
    listed = scene.scorer.get("/assignments")
    expect listed.text_at("items.0.id") == scene.walk
    expect listed.text_at("items.0.trial") == "North field"
      and listed.text_at("items.0.breeder") == "ann"
    expect scene.breeder.get("/assignments").int_at("items.size") == 0
  })
}

test "a member whose name looks like an address can be assigned a walk, and handed one" {
  with_server(() => {
    (ann, jo, other) = (sign_up("ann@farm.org"), sign_up("jo@example.com"), sign_up("jo@field"))
    scene = add_trial(ann, field_of([6, 6])).assign(jo)
    expect scene.order() == "find P1"

    expect scene.hand_over("jo@field").status() == 204
    expect scene.table().text_at("scorer") == "jo@field" and scene.prompt().status() == 404
    expect scene.seen_by(other).order() == "find P1"

    for (name, why) in [
      ("nobody@example.com", "a member's name"),
      ("ann@farm.org", "the breeder"),
    ] {
      body = json.object().put("scorer", name).finish()
      for refused in [ann.post("/trials/{scene.trial.id}/walks", body), scene.hand_over(name)] {
        expect refused.status() == 400 and refused.contains(why)
      }
    }
  })
}

test "whatever name a member could join with, they can be given a walk" (start: Text, end: Text) {
  name = "{start.first_bytes(30)}{each("", "@", "jo@example.com")}{end.first_bytes(30)}"
  with_server(() => {
    sam = begin_walk(field_of([6, 6]))
    login = json.object().put("name", name).put("password", "a long password").finish()
    joined = anonymous().post("/join", login)
    if joined.status() != 200 { return }

    member = sam.seen_by(as_user("member").with_login(joined))
    path = "/trials/{sam.trial.id}/walks"
    expect sam.breeder.post(path, json.object().put("scorer", name).finish()).status() == 201
    expect sam.hand_over(name).status() == 204 and member.assigned().size == 2
  })
}
