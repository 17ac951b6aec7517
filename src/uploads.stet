// The routes by which members upload, list and withdraw covers, and see which are placeholders.
import codec
import error
import json { Json }
import sha256
import streams
import server/attachments
import server/http { Request, Response, SignedIn }
import server/verbs { Verbs }
import ./access { Uploader }
import ./covers
import ./isbns { Isbn }
import ./lookup { edition_named, EditionName, is_name_of }
import ./names { FileHash, Id }
import ./paging { Page, Paging }
import ./pictures
import ./state { Cover, CoverKey, database, State, StoredFile }

const max_cover_bytes = 10 << 20

pub fn add_routes(edit router: http.Router<Text>) {
  router.with(http.Options { max_body: max_cover_bytes }, group => {
    group.write("POST /editions/:edition/covers", upload_by_id)
    group.write("POST /isbns/:isbn/covers", upload_by_isbn)
  })

  router.read("GET /editions/:edition/covers", list_for_edition)
  router.write("DELETE /editions/:edition/covers/:source/:file", withdraw)
  router.read("GET /files/:file/covers", list_for_file)
  router.read("GET /placeholders", list_placeholders)
}

data CoverView {
  edition: Text,
  isbn: Isbn?,
  source: Text,
  file: Text,
  media_type: Text,
  width: Int,
  height: Int,
  uploaded_at: Moment,
  is_placeholder: Bool,
}

CoverView is Json { writes_null = true }

fn view_of(state: State, key: CoverKey, cover: Cover) -> CoverView {
  (edition, source, file) = key
  CoverView {
    edition,
    isbn: cover.isbn,
    source,
    file,
    media_type: cover.picture.kind.media_type,
    width: cover.picture.width,
    height: cover.picture.height,
    uploaded_at: cover.uploaded_at,
    is_placeholder: state.placeholders.has(file),
  }
}

fn upload_by_id(uploader: Uploader, request: Request, edition: Id, body: http.Body) -> Response {
  upload(uploader, request, :id(edition), body)
}

fn upload_by_isbn(uploader: Uploader, request: Request, isbn: Str, body: http.Body) -> Response {
  upload(uploader, request, :isbn(isbn), body)
}

// The file's hash is part of a cover's key, so it's safe to send an upload again.
fn upload(uploader: Uploader, request: Request, name: EditionName, body: http.Body) -> Response {
  // A cover is added only to the edition that has this name in the State that it's added to.
  claim before covers.add(state, edition, _, _, _, _, _) { is_name_of(state, name, edition) }

  // This only refuses early. An ISBN may move while the file is written, so the change asks again.
  _ = edition_named(database.state(), name)
  picture = request.compute(() => pictures.inspect(body.bytes)) else fail error.new(
    415,
    "that isn't a whole PNG, JPEG, GIF or WebP file",
    code: "not_a_picture",
  )

  // This copy will replace any earlier one, so it counts against the same member.
  hash = request.compute(() => codec.hex(sha256.sha256(body.bytes)))
  owner: Text = database.state().files.get(hash)?.owner else uploader.by.id
  var sent: Size = 0
  attachments.create(
    uploader.by,
    owner,
    database.upload_folder(),
    max_cover_bytes,
    () => streams.next_from(body.bytes, edit sent),
    database,
    (state, tx, file) => {
      edition = edition_named(state, name)
      covers.keep_file(edit state, StoredFile { file, owner })
      is_new =
        covers.add(edit state, edition, tx.user_id, file.sha256, picture, name.as_isbn(), tx.now)
      key: CoverKey = (edition, tx.user_id, file.sha256)
      cover = state.covers.get(key) else panic("it was just added, or was there already")
      http.json_of(if is_new { 201 } else { 200 }, view_of(state, key, cover))
    },
  )
}

fn list_for_edition(
  _: SignedIn<Text>,
  request: Request,
  edition: Id,
  paging: Paging,
) -> Page<CoverView> {
  database.read(request, state => {
    if not state.editions.has(edition) { fail error.not_found() }
    found = state.covers.all().under(edition)
    Page.of(found.page(paging.from, paging.limit, (key, cover) => view_of(state, key, cover)))
  })
}

fn list_for_file(
  _: SignedIn<Text>,
  request: Request,
  file: FileHash,
  paging: Paging,
) -> Page<CoverView> {
  database.read(request, state => {
    found = state.covers.all_with_key(it => it.file, file)
    Page.of(found.page(paging.from, paging.limit, (key, cover) => view_of(state, key, cover)))
  })
}

data PlaceholderView is Json {
  file: Text,
  judged_at: Moment,
  first_seen_on: List<Text>,
  covers: Int,
}

fn list_placeholders(_: SignedIn<Text>, request: Request, paging: Paging) -> Page<PlaceholderView> {
  database.read(request, state => {
    Page.of(state.placeholders.all().page(paging.from, paging.limit, (file, judgment) => {
      PlaceholderView {
        file,
        judged_at: judgment.judged_at,
        first_seen_on: [judgment.editions.0, judgment.editions.1],
        covers: state.covers.count_by(it => it.file, file),
      }
    }))
  })
}

fn withdraw(
  caller: SignedIn<Text>,
  request: Request,
  edition: Id,
  source: Id,
  file: FileHash,
) -> Response {
  database.write(request, caller, (state, tx) => {
    access.permit_withdrawal(tx, source)
    if not covers.withdraw(edit state, (edition, source, file)) { fail error.not_found() }
    http.empty(204)
  })
}
