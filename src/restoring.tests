// Tests of sending a file again after it was lost from the disk.
import tasks
import server/scenarios { kill, main_host, power_loss, start, wait }
import ./picture_builders { art, file_a }
import ./scenes {
  copies_of, get_cover, lose, new_book, new_cover, new_edition, new_library, new_supplier, new_work,
  remove_cover, rule_on, send_cover, shown, with_server,
}

with scenarios

test "an upload of a lost file restores it for every cover that has it" {
  with_server(() => {
    (york, hull, acme) = (new_library("york"), new_library("hull"), new_supplier("acme"))
    new_work("lear")
    for id in ["l1", "l2", "l3"] { new_edition(id, "lear") }
    new_cover(acme, "l1", file_a)
    new_cover(hull, "l2", file_a)
    covers = ["l1", "l2"].map(id => york.get("/editions/{id}/covers").body)

    wait(1m)
    lose(file_a)
    expect get_cover("york", "l1").status() == 503
    expect send_cover(acme, "l1", file_a).status() == 200
    for id in ["l1", "l2"] { expect shown("york", id) == file_a }
    expect ["l1", "l2"].map(id => york.get("/editions/{id}/covers").body) == covers

    lose(file_a)
    new_cover(york, "l3", file_a)
    for id in ["l1", "l2", "l3"] { expect shown("york", id) == file_a }
    kill()
    start([])
    for id in ["l1", "l2", "l3"] { expect shown("york", id) == file_a }

    remove_cover(york, "l3", file_a)
    wait(1m)
    for id in ["l1", "l2"] { expect shown("york", id) == file_a }
    expect ["l1", "l2"].map(id => york.get("/editions/{id}/covers").body) == covers
  })
}

test "a placeholder that's restored is served only for a library that has cleared it" {
  with_server(() => {
    (york, hull, acme) = (new_library("york"), new_library("hull"), new_supplier("acme"))
    blank = art("blank", 60, 90)
    for id in ["emma", "mort"] {
      new_book(id)
      new_cover(acme, id, blank)
    }

    expect rule_on(hull, blank, `{"verdict":"cleared"}`).status() == 200
    members = york.get("/members").body

    lose(blank)
    expect send_cover(acme, "emma", blank).status() == 200
    for id in ["emma", "mort"] {
      expect shown("hull", id) == blank and shown("york", id) is none
    }

    expect york.get("/members").body == members
  })
}

type Mishap =
  | unharmed
  | deleted
  | emptied
  | cut_short
  | lengthened
  | first_byte
  | late_byte
  | last_byte
  | swapped

// `other` is a stored file of the same size.
fn inflict(mishap: Mishap, file: [u8], other: [u8]) {
  (path, other_path) = (copies_of(file)[0], copies_of(other)[0])
  main_host().edit_disk(disk => {
    var bytes = copy disk.files[path]
    match mishap {
      :unharmed => return
      :deleted => return disk.files.retain((name, _) => name != path)
      :emptied => bytes.clear()
      :cut_short => bytes.truncate(file.size - 1)
      :lengthened => bytes.push(0)
      :first_byte => bytes[0] ^= 1
      :late_byte => bytes[file.size - 1] ^= 1
      :last_byte => bytes[bytes.size - 1] ^= 1
      :swapped => bytes = disk.files[other_path]
    }

    disk.files[path] = bytes
  })
}

test "whatever befell a file, and whoever sends it again, all of its covers then have its bytes" {
  set_time_limit(120s)
  (mishap, is_first_sender, edition) = (each(Mishap.all), each(true, false), each("l1", "l3"))

  // A large file is read in several parts.
  padding = List.filled(each(0, 300_000), u8(0))
  (file, other) = (concat([art("a"), padding]), concat([art("b"), padding]))
  with_server(() => {
    (york, acme) = (new_library("york"), new_supplier("acme"))
    new_work("lear")
    for id in ["l1", "l2", "l3"] { new_edition(id, "lear") }
    for id in ["l1", "l2"] { new_cover(acme, id, file) }
    new_book("emma")
    new_cover(acme, "emma", other)

    inflict(mishap, file, other)
    expect (get_cover("york", "l1").end is :status(200)) == (mishap is :unharmed)
    status = send_cover(if is_first_sender { acme } else { york }, edition, file).status()
    expect status == if is_first_sender and edition == "l1" { 200 } else { 201 }
    for id in ["l1", "l2", "l3"] { expect shown("york", id) == file }
    expect shown("york", "emma") == other
    expect copies_of(file).size == 1
  })
}

test "damage in a file's first 64 KiB gets 503, and later damage cuts off a reply with no wrong byte" {
  (damaged_at, intact_blocks) = each((65_535, 0), (65_536, 1), (100_000, 1), (150_000, 2))
  file = concat([art("a"), List.filled(200_000, u8(0))])
  with_server(() => {
    york = new_library("york")
    new_book("emma")
    new_cover(york, "emma", file)
    path = copies_of(file)[0]
    main_host().edit_disk(disk => disk.files[path][damaged_at] ^= 1)

    reply = get_cover("york", "emma")
    if intact_blocks == 0 {
      expect reply.status() == 503
    } else {
      expect reply.end is :truncated and reply.header_text.starts_with("HTTP/1.1 200")
      expect reply.bytes() == file[..intact_blocks * 65_536]
    }
  })
}

test "whatever fails, an acknowledged upload has restored its file, and an intact one is still there" {
  set_time_limit(120s)
  with_server(() => {
    (york, acme) = (new_library("york"), new_supplier("acme"))
    for id in ["emma", "mort"] {
      new_book(id)
      new_cover(acme, id, art(id))
    }

    lose(art("emma"))
    books = ["emma", "mort"]
    replies = simulate(() => tasks.map_index(2, i => send_cover(york, books[i], art(books[i]))))
    power_loss()
    start([])

    expect shown("york", "mort") == art("mort")
    is_saved = york.get("/editions/emma/covers").int_at("items.size") == 2
    if replies[0].end is :status(201) { expect is_saved }
    expect get_cover("york", "emma").status() == if is_saved { 200 } else { 503 }
    expect send_cover(york, "emma", art("emma")).status() == if is_saved { 200 } else { 201 }
    expect shown("york", "emma") == art("emma")
  })
}

test "two uploads of a lost file that race with its withdrawal leave one copy, until its last cover goes" {
  set_time_limit(120s)
  with_server(() => {
    members = [new_library("york"), new_library("hull"), new_supplier("acme")]
    new_book("emma")
    new_cover(members[2], "emma", file_a)
    lose(file_a)
    simulate(only: [], () => {
      _ = tasks.map_index(3, i => {
        if i == 2 { return remove_cover(members[i], "emma", file_a) }
        new_cover(members[i], "emma", file_a)
        expect shown("york", "emma") == file_a
      })
    })

    expect copies_of(file_a).size == 1 and shown("york", "emma") == file_a
    for i in 0..2 { remove_cover(members[i], "emma", file_a) }
    expect copies_of(file_a).is_empty()
  })
}
