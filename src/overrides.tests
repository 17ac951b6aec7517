import server/scenarios
import ./scenes {
  art, new_book, new_cover, new_edition, new_library, new_supplier, operator, shown, with_server,
}

with scenarios

test "a library's policy decides what it borrows, and another library is left as it was" {
  with_server(() => {
    (york, hull) = (new_library("york"), new_library("hull"))
    new_book("emma")
    new_edition("emma-fr", "emma", language: "fre")
    new_cover(hull, "emma-fr", art("french"))
    expect shown("york", "emma") is none

    expect york.patch("/library/policy", `{"borrows_other_languages":true}`).status() == 200
    expect shown("york", "emma") == art("french") and shown("hull", "emma") is none
    expect york.patch("/library/policy", `{"min_height":601}`).status() == 200
    expect shown("york", "emma") is none and shown("hull", "emma-fr") == art("french")
    expect york.get("/library/policy").json_at("borrows_other_languages") == "true"
    expect hull.get("/library/policy").json_at("borrows_other_languages") == "false"
  })
}

test "a policy prefers and blocks sources, which have to be members" {
  with_server(() => {
    (york, acme) = (new_library("york"), new_supplier("acme"))
    new_book("emma")
    new_cover(acme, "emma", art("acme's"))
    new_cover(york, "emma", art("york's"))
    expect york.patch("/library/policy", `{"preferred_sources":["york"]}`).status() == 200
    expect shown("york", "emma") == art("york's")
    expect york.patch("/library/policy", `{"blocked_sources":["york"]}`).status() == 200
    expect shown("york", "emma") == art("acme's")

    for field in ["preferred_sources", "blocked_sources"] {
      expect york.patch("/library/policy", "\{\"{field}\":[\"acne\"]}").text_at("field") == field
    }

    expect york.patch("/library/policy", `{"min_width":0}`).status() == 400
    for other in [acme, operator()] { expect other.patch("/library/policy", `{}`).status() == 403 }
  })
}
