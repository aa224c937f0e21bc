# 柳溪陳氏族譜 (The Chens of Willow Creek)

13 people. Those marked (carried over) are printed from the old edition, unconfirmed.

## Shared ancestors

1. 陳源 [P1], generation 1
├─ 陳德仁 (no. 2), head of 東房 East House
├─ 陳德義 (no. 6), head of 西房 West House
├─ 陳德禮 (no. 10), head of 南房 South House
└─ 陳德智 (no. 12), head of 北房 North House

## 東房 East House

2. 陳德仁 [P2], generation 2, child 1 of 陳源 (no. 1)
├─ 3. 陳文山 [P6], generation 3, child 1
│  ├─ 4. 陳永安 [east-1], generation 4, child 1 (new)
│  └─ 陳永寧 (no. 8), child 2, adopted away by 陳文海 (no. 7)
└─ 5. 陳文川 [P7], generation 3, child 2

## 西房 West House

6. 陳德義 [P3], generation 2, child 2 of 陳源 (no. 1)
└─ 7. 陳文海 [P8], generation 3, child 1
   └─ 8. 陳永寧 [east-2], generation 4, child 2 of 陳文山 (no. 3), adopted by 陳文海 (no. 7) (new)
      └─ 9. 陳世昌 [west-1], generation 5, child 1 (new)

## 南房 South House

10. 陳德禮 [P4], generation 2, child 3 of 陳源 (no. 1)
└─ 11. 陳文林 [P9], generation 3, child 1

## 北房 North House (carried over from the old edition)

12. 陳德智 [P5], generation 2, child 4 of 陳源 (no. 1) (carried over)
└─ 13. 陳文石 [P10], generation 3, child 1 (carried over)

## Questions left open

1. 陳永福 [south-1] and 陳永祿 [south-2] have the same place in the birth order.
   - 陳永福 [south-1], generation 4, child 1 of 陳文林 [P9]
     (from south)
   - 陳永祿 [south-2], generation 4, child 1 of 陳文林 [P9]
     (from south)
   Please number the children again, counting any who were adopted away.
   Asked of south.
