// The demo's clan, and the people and the rulings that the tests give it.
//
//     P1 ─┬─ P2 (east) ──┬─ P6
//         │              └─ P7
//         ├─ P3 (west) ──── P8
//         ├─ P4 (south) ─── P9
//         └─ P5 (north) ─── P10
import json
import ./clan { ClanFile }
import ./sample { child }
import ./tree { Entry }

pub const file: [u8] = embed "../demo/clan.json"

// The same clan, in which P6 already has two sons.
pub fn file_with_sons() -> Text {
  var clan_file = json.decode_strict<ClanFile>(file)
  clan_file.people.push(Entry { ..child("P11", 4, "P6"), name: "陳永康" })
  clan_file.people.push(Entry { ..child("P12", 4, "P6", 2), name: "陳永泰" })
  json.encode(clan_file)
}

pub const founder_as_yuan = Entry { id: "P1", name: "陳淵", generation: 1 }
pub const founder_as_printed = Entry { id: "P1", name: "陳源", generation: 1 }

// P6, adopted by his cousin in West, which moves him down a generation.
pub const wenshan_lowered = Entry { ..child("P6", 4, "P2"), name: "陳文山", adopted_by: "P8" }

// A new son of P6, under two names.
pub const yongan = Entry { ..child("east-1", 4, "P6"), name: "陳永安" }
pub const yongping = Entry { ..yongan, name: "陳永平" }

// One boy under two ids. East has him as adopted into West, and West as its own, with a son.
pub const yongning = Entry { ..child("east-2", 4, "P6", 2), name: "陳永寧", adopted_by: "P8" }
pub const yongning_in_west = Entry { ..child("west-1", 4, "P8"), name: "陳永寧" }
pub const shichang = Entry { ..child("west-2", 5, "west-1"), name: "陳世昌" }

// ## Rulings, as the editors write them

pub const on_founder =
  `{"entry": {"id": "P1", "name": "陳淵", "generation": 1}, "reason": "The tombstone reads 淵."}`

pub const on_yongning = `{"entry": {"id": "east-2", "name": "陳永寧", "generation": 4, "parent": "P6", "order": 2, "adopted_by": "P8"}, "reason": "The deed of adoption was seen."}`

pub const one_boy = `{"merge": "west-1", "into": "east-2", "reason": "He is one boy."}`

pub const into_west = `{"merge": "east-2", "into": "west-1", "reason": "He is one boy."}`

// ## Those rulings, as the book lists them with the entries above

pub const founder_ruled = """
  陳淵 [P1], generation 1
     Reason: The tombstone reads 淵.
     - 陳源 [P1], generation 1
       (from west, the old edition)
  """

pub const yongning_ruled = """
  陳永寧 [east-2], generation 4, child 2 of 陳文山 [P6], adopted by 陳文海 [P8]
     Reason: The deed of adoption was seen.
  """

pub const merged_into_east = """
  [west-1] is merged into 陳永寧 [east-2].
     Reason: He is one boy.
     - 陳永寧 [west-1], generation 4, child 1 of 陳文海 [P8]
       (from west)
  """

pub const merged_into_west = """
  [east-2] is merged into 陳永寧 [west-1].
     Reason: He is one boy.
     - 陳永寧 [east-2], generation 4, child 2 of 陳文山 [P6], adopted by 陳文海 [P8]
       (from east)
  """
