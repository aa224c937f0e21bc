import server/scenarios
import ./demo { wenshan_lowered, yongan, yongping }
import ./sample { child }
import ./status { saved, shows, status_with }

// ## As the status shows them

const yongan_or_yongping = """
  The returns differ on the name of 陳永安 [east-1].
     - 陳永安 [east-1], generation 4, child 1 of 陳文山 [P6]
       (from east)
     - 陳永平 [east-1], generation 4, child 1 of 陳文山 [P6]
       (from west)
     Please confer, and return the same entry.
     Asked of east, west.
  """

test "a disputed man's miscounted son is asked about, and each question holds back its own"
    with scenarios {
  answer = status_with([
    saved("east", [
      yongan,
      Entry { ..child("east-2", 9, "east-1"), name: "陳世昌" },
      Entry { ..child("east-3", 10, "east-2"), name: "陳家和" },
      Entry { ..child("east-4", 5, "east-1", 2), name: "陳世隆" },
    ]),
    saved("west", [yongping]),
  ])
  dispute = """
    {yongan_or_yongping}
       Held back with it, from east: 陳世隆 [east-4], generation 5, child 2 of 陳永安 [east-1]
    """
  miscount = """
    陳世昌 [east-2] is in generation 9, but is listed under 陳永安 [east-1], who is in generation 4.
       - 陳世昌 [east-2], generation 9, child 1 of 陳永安 [east-1]
         (from east)
       Please correct the generation or the parent.
       Asked of east.
       Held back with it, from east: 陳家和 [east-3], generation 10, child 1 of 陳世昌 [east-2]
    """
  expect answer == shows(
    east: "4 entries, owes an answer",
    west: "1 entry, owes an answer",
    questions: [dispute, miscount],
    people: 10,
  )
}

test "a disputed man and two more first sons of his father make one question" with scenarios {
  answer = status_with([
    saved("east", [
      yongan,
      Entry { ..yongan, id: "east-2", name: "陳永福" },
      Entry { ..yongan, id: "east-3", name: "陳永祿" },
    ]),
    saved("west", [yongping]),
  ])
  clash = """
    陳永安 [east-1] and 陳永福 [east-2] and 陳永祿 [east-3] have the same place in the birth order.
       - 陳永安 [east-1], generation 4, child 1 of 陳文山 [P6]
         (from east)
       - 陳永平 [east-1], generation 4, child 1 of 陳文山 [P6]
         (from west)
       - 陳永福 [east-2], generation 4, child 1 of 陳文山 [P6]
         (from east)
       - 陳永祿 [east-3], generation 4, child 1 of 陳文山 [P6]
         (from east)
       Please number the children again, counting any who were adopted away.
       Asked of east, west.
    """
  expect answer == shows(
    east: "3 entries, owes an answer",
    west: "1 entry, owes an answer",
    questions: [yongan_or_yongping, clash],
    people: 10,
  )
}

test "a disputed man's old entry suits his forgotten sons, so they aren't asked about yet"
    with scenarios {
  answer = status_with(
    [
      saved("east", [Entry { ..wenshan_lowered, name: "陳文三" }]),
      saved("west", [wenshan_lowered]),
    ],
    demo.file_with_sons(),
  )
  dispute = """
    The returns differ on the name of 陳文山 [P6].
       - 陳文三 [P6], generation 4, child 1 of 陳德仁 [P2], adopted by 陳文海 [P8]
         (from east)
       - 陳文山 [P6], generation 4, child 1 of 陳德仁 [P2], adopted by 陳文海 [P8]
         (from west)
       - 陳文山 [P6], generation 3, child 1 of 陳德仁 [P2]
         (from the old edition)
       Please confer, and return the same entry.
       Asked of east, west.
    """
  owing = "1 entry, owes an answer"
  expect answer == shows(east: owing, west: owing, questions: [dispute], people: 12)
}

test "a dispute over a new man's name doesn't keep his son's adoption from being asked about"
    with scenarios {
  answer = status_with([
    saved("east", [
      yongan,
      Entry { ..child("east-2", 4, "east-1"), name: "陳世昌", adopted_by: "P9" },
      Entry { ..child("east-3", 5, "east-1", 2), name: "陳世隆" },
    ]),
    saved("west", [yongping]),
    saved("south", [
      Entry { ..child("P4", 2, "P1", 3), name: "陳德禮" },
      Entry { ..child("P9", 3, "P4"), name: "陳文林" },
    ]),
  ])
  dispute = """
    {yongan_or_yongping}
       Held back with it, from east: 陳世隆 [east-3], generation 5, child 2 of 陳永安 [east-1]
    """
  hidden = """
    The entry for 陳世昌 [east-2] needs the word of south.
       - 陳世昌 [east-2], generation 4, child 1 of 陳永安 [east-1], adopted by 陳文林 [P9]
         (from east)
       If it's right, return it too. If it's wrong, correct it or withdraw it.
       Asked of east, south.
    """
  expect answer == shows(
    east: "3 entries, owes an answer",
    west: "1 entry, owes an answer",
    south: "2 entries, owes an answer",
    questions: [dispute, hidden],
    people: 10,
  )
}

test "a dispute over a new man doesn't hide another first son of his father" with scenarios {
  answer = status_with([
    saved("east", [yongan, Entry { ..yongan, id: "east-2", name: "陳永福" }]),
    saved("west", [yongping]),
  ])
  hidden = """
    陳永安 [east-1] and 陳永福 [east-2] have the same place in the birth order.
       - 陳永安 [east-1], generation 4, child 1 of 陳文山 [P6]
         (from east)
       - 陳永平 [east-1], generation 4, child 1 of 陳文山 [P6]
         (from west)
       - 陳永福 [east-2], generation 4, child 1 of 陳文山 [P6]
         (from east)
       Please number the children again, counting any who were adopted away.
       Asked of east, west.
    """
  expect answer == shows(
    east: "2 entries, owes an answer",
    west: "1 entry, owes an answer",
    questions: [yongan_or_yongping, hidden],
    people: 10,
  )
}

test "a dispute over one old son's name doesn't hide his brother's generation" with scenarios {
  answer = status_with(
    [
      saved("east", [wenshan_lowered, Entry { ..child("P12", 5, "P6", 2), name: "陳永泰" }]),
      saved("west", [wenshan_lowered, Entry { ..child("P12", 5, "P6", 2), name: "陳永平" }]),
    ],
    demo.file_with_sons(),
  )
  dispute = """
    The returns differ on the name of 陳永泰 [P12].
       - 陳永泰 [P12], generation 5, child 2 of 陳文山 [P6]
         (from east)
       - 陳永平 [P12], generation 5, child 2 of 陳文山 [P6]
         (from west)
       - 陳永泰 [P12], generation 4, child 2 of 陳文山 [P6]
         (from the old edition)
       Please confer, and return the same entry.
       Asked of east, west.
    """
  hidden = """
    陳永康 [P11] is in generation 4, but is listed under 陳文山 [P6], who is in generation 4.
       - 陳文山 [P6], generation 4, child 1 of 陳德仁 [P2], adopted by 陳文海 [P8]
         (from east, west)
       - 陳文山 [P6], generation 3, child 1 of 陳德仁 [P2]
         (from the old edition)
       - 陳永康 [P11], generation 4, child 1 of 陳文山 [P6]
         (from the old edition)
       Please correct the generation or the parent.
       Asked of east, west.
    """
  expect answer == shows(
    east: "2 entries, owes an answer",
    west: "2 entries, owes an answer",
    questions: [dispute, hidden],
    people: 12,
  )
}
