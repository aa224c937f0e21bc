// What a branch is found to have sent, if this is its return.json.
pub fn found_in(text: Str) -> Found {
  var http = web.FakeHttp { replies: [web.reply(200, text)] }
  the_share = Share { api: web.Client { site: web.site("https://files.example") } }
  with Http = edit http { the_share.fetch_return("east") }
}
