{
  "title": "柳溪陳氏族譜 (The Chens of Willow Creek)",
  "branches": [
    {"id": "east", "name": "東房 East House", "head": "P2"},
    {"id": "west", "name": "西房 West House", "head": "P3"},
    {"id": "south", "name": "南房 South House", "head": "P4"},
    {"id": "north", "name": "北房 North House", "head": "P5"}
  ],
  "people": [
    {"id": "P1", "name": "陳源", "generation": 1},
    {"id": "P2", "name": "陳德仁", "generation": 2, "parent": "P1", "order": 1},
    {"id": "P3", "name": "陳德義", "generation": 2, "parent": "P1", "order": 2},
    {"id": "P4", "name": "陳德禮", "generation": 2, "parent": "P1", "order": 3},
    {"id": "P5", "name": "陳德智", "generation": 2, "parent": "P1", "order": 4},
    {"id": "P6", "name": "陳文山", "generation": 3, "parent": "P2", "order": 1},
    {"id": "P7", "name": "陳文川", "generation": 3, "parent": "P2", "order": 2},
    {"id": "P8", "name": "陳文海", "generation": 3, "parent": "P3", "order": 1},
    {"id": "P9", "name": "陳文林", "generation": 3, "parent": "P4", "order": 1},
    {"id": "P10", "name": "陳文石", "generation": 3, "parent": "P5", "order": 1}
  ]
}
