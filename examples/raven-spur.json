{
  "name": "Raven Spur",
  "sections": [
    {"name": "Valley track", "to": "Larch Hut", "tags": ["path"]},
    {"name": "Larch wood", "to": "Fan foot", "tags": ["roots"]},
    {"name": "Scree fan", "to": "Fan top", "tags": ["scree"]},
    {"name": "Shoulder", "to": "Raven's Step", "tags": ["path"]},
    {"name": "The Step", "length": 40, "tags": ["ledge"]},
    {"name": "Summit ridge", "tags": ["path"]}
  ],
  "seasons": {
    "winter": [{"kind": "snow", "from": "Spring"}, {"kind": "ice", "from": "Larch Hut", "to": 1200}]
  }
}
