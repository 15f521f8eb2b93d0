const places: List<Place> = [
  Place { name: "Hut", passes: [] },
  Place { name: "Ford", passes: [900] },
  Place { name: "Hut", passes: [120.5] },
  Place { name: "Bridge", passes: [30, 700] },
  Place { name: "Ford", passes: [400] },
  Place { name: "Peak", passes: [] },
]

expect locate(:distance(12), places) == 12
expect locate(:place("Hut"), places) == 120.5
expect locate(:place("hut"), places) fails :unknown_place("hut")
expect locate(:place("Peak"), places) fails :off_the_track("Peak")
expect locate(:place("Bridge"), places) fails :several_passes("Bridge", [30, 700])
expect locate(:place("Ford"), places) fails :several_passes("Ford", [400, 900])
