// Tests of sending a file again after it was lost from the disk.
import server/scenarios { kill, start, wait }
import ./scenes {
  art, get_cover, lose, new_book, new_cover, new_edition, new_library, new_supplier, new_work,
  remove_cover, rule_on, send_cover, shown, with_server,
}

with scenarios

const file_a = art("a", 60, 90)

test "an upload of a lost file restores it for every cover that has it" {
  with_server(() => {
    (york, hull, acme) = (new_library("york"), new_library("hull"), new_supplier("acme"))
    new_work("lear")
    for id in ["l1", "l2", "l3"] { new_edition(id, "lear") }
    new_cover(acme, "l1", file_a)
    new_cover(hull, "l2", file_a)
    covers = ["l1", "l2"].map(id => york.get("/editions/{id}/covers").body)

    wait(1m)
    lose(file_a)
    expect get_cover("york", "l1").status() == 503
    expect send_cover(acme, "l1", file_a).status() == 200
    for id in ["l1", "l2"] { expect shown("york", id) == file_a }
    expect ["l1", "l2"].map(id => york.get("/editions/{id}/covers").body) == covers

    lose(file_a)
    new_cover(york, "l3", file_a)
    for id in ["l1", "l2", "l3"] { expect shown("york", id) == file_a }
    kill()
    start([])
    for id in ["l1", "l2", "l3"] { expect shown("york", id) == file_a }

    remove_cover(york, "l3", file_a)
    wait(1m)
    for id in ["l1", "l2"] { expect shown("york", id) == file_a }
    expect ["l1", "l2"].map(id => york.get("/editions/{id}/covers").body) == covers
  })
}

test "a placeholder that's restored is served only for a library that has cleared it" {
  with_server(() => {
    (york, hull, acme) = (new_library("york"), new_library("hull"), new_supplier("acme"))
    blank = art("blank", 60, 90)
    for id in ["emma", "mort"] {
      new_book(id)
      new_cover(acme, id, blank)
    }

    expect rule_on(hull, blank, `{"verdict":"cleared"}`).status() == 200
    members = york.get("/members").body

    lose(blank)
    expect send_cover(acme, "emma", blank).status() == 200
    for id in ["emma", "mort"] {
      expect shown("hull", id) == blank and shown("york", id) is none
    }

    expect york.get("/members").body == members
  })
}
