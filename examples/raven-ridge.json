{
  "name": "Raven Ridge",
  "points": [
    [0, 820], [300, 827.4], [600, 830.9], [900, 839.2], [1200, 843.1], [1500, 851.3], [1800, 855],
    [2100, 904.1], [2400, 949.8], [2700, 1000.2], [3000, 1047], [3120, 1047.6], [3400, 1094.9],
    [3700, 1142.4], [4000, 1195], [4150, 1236.1], [4300, 1280], [4450, 1283.2], [4600, 1284.1],
    [4640, 1285], [4800, 1290], [4830, 1274], [5100, 1291.5], [5400, 1310]
  ],
  "sections": [
    {"name": "Valley track", "length": 1800, "tags": ["path"]},
    {"name": "Larch wood", "length": 2200, "tags": ["roots"]},
    {"name": "Scree fan", "length": 300, "tags": ["scree"]},
    {"name": "Shoulder", "length": 300, "tags": ["path", "steep-side"]},
    {"name": "Raven's Step", "length": 40, "tags": ["ledge"]},
    {"name": "Summit ridge", "length": 760, "tags": ["path"]}
  ],
  "seasons": {
    "spring": [{"kind": "mud", "to": 1800}, {"kind": "snow", "from": 3500}],
    "winter": [{"kind": "snow"}, {"kind": "ice", "from": 4600, "to": 4830}]
  }
}
