{
  "name": "Beacon Hill",
  "points": [[0, 100], [900, 120], [1200, 195]],
  "sections": [
    {"name": "Lane", "length": 900, "tags": ["path"]},
    {"name": "Slope", "length": 300, "tags": ["scree"]}
  ],
  "seasons": {"spring": [{"kind": "mud", "from": 200, "to": 500}]}
}
