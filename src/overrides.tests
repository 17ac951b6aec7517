import server/scenarios
import ./picture_builders { art }
import ./scenes {
  hash_of, new_book, new_cover, new_edition, new_library, new_supplier, operator, pin, rule_on,
  shown, with_server,
}

with scenarios

test "a library's policy decides what it borrows, and another library is left as it was" {
  with_server(() => {
    (york, hull) = (new_library("york"), new_library("hull"))
    new_book("emma")
    new_edition("emma-fr", "emma", language: "fre")
    new_cover(hull, "emma-fr", art("french"))
    expect shown("york", "emma") is none

    expect york.patch("/library/policy", `{"borrows_other_languages":true}`).status() == 200
    expect shown("york", "emma") == art("french") and shown("hull", "emma") is none
    expect york.patch("/library/policy", `{"min_height":601}`).status() == 200
    expect shown("york", "emma") is none and shown("hull", "emma-fr") == art("french")
    expect york.get("/library/policy").json_at("borrows_other_languages") == "true"
    expect hull.get("/library/policy").json_at("borrows_other_languages") == "false"
  })
}

test "a policy prefers and blocks sources, which have to be members" {
  with_server(() => {
    (york, acme) = (new_library("york"), new_supplier("acme"))
    new_book("emma")
    new_cover(acme, "emma", art("acme's"))
    new_cover(york, "emma", art("york's"))
    expect york.patch("/library/policy", `{"preferred_sources":["york"]}`).status() == 200
    expect shown("york", "emma") == art("york's")
    expect york.patch("/library/policy", `{"blocked_sources":["york"]}`).status() == 200
    expect shown("york", "emma") == art("acme's")

    for field in ["preferred_sources", "blocked_sources"] {
      expect york.patch("/library/policy", "\{\"{field}\":[\"acne\"]}").text_at("field") == field
    }

    expect york.patch("/library/policy", `{"min_width":0}`).status() == 400
    for other in [acme, operator()] { expect other.patch("/library/policy", `{}`).status() == 403 }
  })
}

test "a cleared placeholder is served for that library alone, until the ruling is removed" {
  with_server(() => {
    (york, hull, acme) = (new_library("york"), new_library("hull"), new_supplier("acme"))
    for id in ["emma", "mort"] { new_book(id) }
    new_cover(acme, "emma", art("blank"))
    expect rule_on(york, art("blank"), `{"verdict":"cleared"}`).text_at("error")
      == "not_a_placeholder"

    new_cover(acme, "mort", art("blank"))
    for other in [acme, operator()] {
      expect rule_on(other, art("blank"), `{"verdict":"cleared"}`).status() == 403
    }

    expect rule_on(york, art("blank"), `{"verdict":"cleared","note":"A house style"}`).status()
      == 200
    expect shown("york", "emma") == art("blank") and shown("hull", "emma") is none
    expect york.get("/library/rulings").text_at("items.0.note") == "A house style"
    expect hull.get("/library/rulings").int_at("items.size") == 0

    path = "/library/rulings/{hash_of(art("blank"))}"
    expect hull.delete(path).status() == 404 and shown("york", "emma") == art("blank")
    expect york.delete(path).status() == 204 and shown("york", "emma") is none
  })
}

test "a real cover that was also sent for the wrong book can be cleared for the right one" {
  with_server(() => {
    york = new_library("york")
    for id in ["emma", "mort"] { new_book(id) }
    for id in ["emma", "mort"] { new_cover(york, id, art("emma")) }
    for works in ["[]", `["ema"]`] {
      expect rule_on(york, art("emma"), "\{\"verdict\":\"cleared\",\"works\":{works}}")
          .text_at("field")
        == "works"
    }

    expect rule_on(york, art("emma"), `{"verdict":"cleared","works":["emma"]}`).status() == 200
    expect shown("york", "emma") == art("emma") and shown("york", "mort") is none

    // Blocking it for one work doesn't clear it for the rest.
    expect rule_on(york, art("emma"), `{"verdict":"blocked","works":["mort"]}`).status() == 200
    expect shown("york", "emma") is none
  })
}

test "a blocked file gives way to the next cover, for that library alone" {
  with_server(() => {
    (york, hull) = (new_library("york"), new_library("hull"))
    new_book("emma")
    new_edition("emma-2", "emma")
    expect rule_on(york, art("blurred"), `{"verdict":"blocked"}`).status() == 200
    new_cover(hull, "emma", art("blurred"))
    new_cover(hull, "emma-2", art("sharp"))
    expect shown("york", "emma") == art("sharp") and shown("hull", "emma") == art("blurred")
  })
}

test "a pin puts a cover first for that library alone, until it's removed" {
  with_server(() => {
    (york, hull) = (new_library("york"), new_library("hull"))
    new_book("emma")
    new_cover(hull, "emma", art("large", 800, 1200))
    new_cover(hull, "emma", art("small"))
    expect pin(york, "emma", art("small")).status() == 200
    expect shown("york", "emma") == art("small")
      and shown("hull", "emma") == art("large", 800, 1200)

    // A pin that's refused leaves the one before it.
    expect pin(york, "emma", art("unknown")).text_at("error") == "cannot_pin"
    expect pin(york, "mort", art("small")).status() == 404
    expect york.get("/library/pins").int_at("items.size") == 1
    expect york.get("/library/pins").text_at("items.0.file") == hash_of(art("small"))

    expect hull.delete("/library/pins/emma").status() == 404
    expect york.delete("/library/pins/emma").status() == 204
    expect shown("york", "emma") == art("large", 800, 1200)
  })
}

test "a pin neither keeps a borrowed cover ahead of an exact one, nor clears a placeholder" {
  with_server(() => {
    york = new_library("york")
    for id in ["emma", "mort"] { new_book(id) }
    new_edition("emma-2", "emma")
    new_cover(york, "emma-2", art("borrowed"))
    expect pin(york, "emma", art("borrowed")).status() == 200
    new_cover(york, "emma", art("own"))
    expect shown("york", "emma") == art("own")
    expect pin(york, "emma", art("borrowed")).status() == 409

    expect pin(york, "emma", art("own")).status() == 200
    new_cover(york, "mort", art("own"))
    expect shown("york", "emma") == art("borrowed")
    expect pin(york, "emma", art("own")).status() == 409
  })
}
