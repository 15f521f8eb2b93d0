{
  "noise": 3,
  "effort": {"per_meter_up": 8, "per_meter_down": 2, "grades": [8000, 15000, 24000, 35000]},
  "climbs": {"gradient": 8, "rest": 200, "grades": [150, 400, 800, 1300]},
  "slopes": {"up": [30, 45, 65, 90], "down": [20, 35, 50, 70]},
  "tags": {
    "path": {},
    "roots": {"footing": 2},
    "scree": {"footing": 3, "descending": {"footing": 4}, "extra_effort": 30},
    "scramble": {"footing": 3, "exposure": 2, "descending": {"footing": 4, "exposure": 3}, "extra_effort": 50},
    "steep-side": {"exposure": 2},
    "ledge": {"footing": 2, "exposure": 4}
  },
  "conditions": {
    "mud": {"extra_footing": 1, "extra_effort": 10},
    "snow": {"extra_footing": 1, "extra_effort": 40},
    "ice": {"extra_footing": 2, "extra_exposure": 1},
    "wind": {"extra_exposure": 1}
  }
}
