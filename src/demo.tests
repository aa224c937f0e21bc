// The demo's clan, and the people that the tests return for it.
//
//     P1 ─┬─ P2 (east) ──┬─ P6
//         │              └─ P7
//         ├─ P3 (west) ──── P8
//         ├─ P4 (south) ─── P9
//         └─ P5 (north) ─── P10
import json
import ./clan { ClanFile }
import ./sample { child }
import ./tree { Entry }

pub const file: [u8] = embed "../demo/clan.json"

// The same clan, in which P6 already has two sons.
pub fn file_with_sons() -> Text {
  var clan_file = json.decode_strict<ClanFile>(file)
  clan_file.people.push(Entry { ..child("P11", 4, "P6"), name: "陳永康" })
  clan_file.people.push(Entry { ..child("P12", 4, "P6", 2), name: "陳永泰" })
  json.encode(clan_file)
}

pub const founder_as_yuan = Entry { id: "P1", name: "陳淵", generation: 1 }

// P6, adopted by his cousin in West, which moves him down a generation.
pub const wenshan_lowered = Entry { ..child("P6", 4, "P2"), name: "陳文山", adopted_by: "P8" }

// A new son of P6, under two names.
pub const yongan = Entry { ..child("east-1", 4, "P6"), name: "陳永安" }
pub const yongping = Entry { ..yongan, name: "陳永平" }
