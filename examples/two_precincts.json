{
  "desks": 4,
  "booths": 12,
  "reserve": {"desks": 1, "booths": 2},
  "precincts": [
    {"id": "Elm", "place": {"x": 0, "y": 0}, "contests": 8, "room_m2": 60,
     "arrivals": [90, 70, 50, 80]},
    {"id": "Oak", "place": {"x": 4000, "y": 0}, "contests": 8, "room_m2": 40,
     "arrivals": [30, 20, 20, 30], "languages": [{"language": "Spanish", "voters": 12}]}
  ],
  "workers": [
    {"id": "ann", "home": {"x": 0, "y": 500}, "skills": ["supervisor"]},
    {"id": "bob", "home": {"x": 3000, "y": 0}, "skills": ["supervisor"]},
    {"id": "cy", "home": {"x": 200, "y": 0}, "skills": ["clerk"], "max_travel_m": 1000},
    {"id": "dee", "home": {"x": 900, "y": 0}, "skills": ["clerk"]},
    {"id": "eve", "home": {"x": 1500, "y": 0}, "skills": ["clerk"]},
    {"id": "fay", "home": {"x": 3500, "y": 0}, "skills": ["clerk"]},
    {"id": "gus", "home": {"x": 4200, "y": 0}, "skills": ["clerk"]},
    {"id": "hal", "home": {"x": 4000, "y": 800}, "skills": ["interpreter"], "speaks": ["Spanish"]},
    {"id": "ida", "home": {"x": 1000, "y": 300}, "skills": []}
  ]
}
