import ./clan { ClanFile }
import ./sample { adopted_e2 }

const spaces: List<Char> = List
  .filled_by(0x10000, code => code)
  .filter_map(code => Char.of(u32(code)))
  .filter(c => c.is_space())

// What a branch is found to have sent, if this is its return.json.
fn found_in(text: Str) -> Found {
  var http = web.FakeHttp { replies: [web.reply(200, text)] }
  the_share = Share { api: web.Client { site: web.site("https://files.example") } }
  with Http = edit http { the_share.fetch_return("east") }
}

test "no kind of space is taken at either end of a name or an id, in a return or the old edition" {
  space = each(spaces)
  label = each("e2", "E2", "e", "w")
  padded = each("{space}{label}", "{label}{space}", "{space}")
  (plain, quoted) = (json.encode(Text(label)), json.encode(padded))

  sent = json.encode(ReturnFile { people: [adopted_e2()] })
  expect found_in(sent.replace(plain, quoted)) is :unreadable(_)

  people = sample.chens_with_adoption().old_edition.entries
  expect clan.parse(json.encode(ClanFile { ..sample.file(), people }).replace(plain, quoted)) fails
}

test "a full-width space may stand inside a name" {
  spaced = Entry { ..adopted_e2(), name: "陳\u{3000}安" }
  expect found_in(json.encode(ReturnFile { people: [spaced] })) == :people([spaced])
}
