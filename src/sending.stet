// Sends a stored picture. It's up to the caller to decide which one may be shown.
import error
import server/attachments { File }
import server/http { Request }
import ./state { database }

// `find` returns a file and its media type, from the data as it is now. The store deletes a copy
// with its last cover, or when an upload replaces it, which can happen between finding and opening
// it. So if it can't be read, this asks again, and gives up only if the same copy is found.
pub fn send_picture(
  edit out: http.Stream,
  request: Request,
  find: fn() -> (File, Text) fails error.Error,
) {
  var unread: (File, error.Error)? = none
  loop {
    (file, media_type) = find()
    if unread is some((tried, failure)) and tried == file { fail failure }
    attachments.show(request, database.upload_folder(), file, media_type, edit out) catch e {
      if e.status != 503 or out.status() != 0 { fail e }
      unread = (file, e)
      continue
    }

    return
  }
}
