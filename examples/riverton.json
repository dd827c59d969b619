{
  "desks": 14,
  "booths": 62,
  "rules": {"target_wait_seconds": 300},
  "precincts": [
    {"id": "Campus", "place": {"x": 0, "y": 0}, "contests": 14, "room_m2": 90, "min_booths": 2,
     "arrivals": [135, 165, 120, 90, 90, 120, 90, 90, 105, 135, 180, 120, 60],
     "languages": [{"language": "Korean", "voters": 25}]},
    {"id": "Downtown", "place": {"x": 2000, "y": 1000}, "contests": 22, "room_m2": 130, "min_booths": 2,
     "arrivals": [234, 286, 208, 156, 156, 208, 156, 156, 182, 234, 312, 208, 104],
     "languages": [{"language": "Spanish", "voters": 260}, {"language": "Korean", "voters": 30}]},
    {"id": "Harbor", "place": {"x": 5000, "y": -1000}, "contests": 22, "room_m2": 48, "min_booths": 2,
     "arrivals": [99, 121, 88, 66, 66, 88, 66, 66, 77, 99, 132, 88, 44],
     "languages": [{"language": "Spanish", "voters": 120}]},
    {"id": "Hillside", "place": {"x": -3000, "y": 4000}, "contests": 9, "room_m2": 80, "min_booths": 2,
     "arrivals": [45, 55, 40, 30, 30, 40, 30, 30, 35, 45, 60, 40, 20]},
    {"id": "Quarry", "place": {"x": 16000, "y": 9000}, "contests": 9, "room_m2": 30, "min_booths": 2,
     "arrivals": [14, 18, 13, 10, 10, 13, 10, 10, 11, 14, 19, 13, 6]}
  ],
  "workers": [
    {"id": "ada", "home": {"x": 0, "y": 2000}, "max_travel_m": 5000, "skills": ["clerk", "supervisor"]},
    {"id": "ben", "home": {"x": 2000, "y": 2000}, "max_travel_m": 8000, "skills": ["clerk", "supervisor"]},
    {"id": "cho", "home": {"x": -2000, "y": 2000}, "max_travel_m": 5000, "skills": ["interpreter"], "speaks": ["Korean"]},
    {"id": "dev", "home": {"x": 4000, "y": 0}, "max_travel_m": 5000, "skills": ["clerk", "supervisor"]},
    {"id": "eli", "home": {"x": 0, "y": 3000}, "max_travel_m": 8000, "skills": ["clerk"]},
    {"id": "fay", "home": {"x": 5000, "y": 4000}, "max_travel_m": 8000, "skills": ["clerk", "supervisor"]},
    {"id": "gus", "home": {"x": 3000, "y": 3000}, "max_travel_m": 5000, "skills": ["clerk"]},
    {"id": "hal", "home": {"x": 15000, "y": 8000}, "max_travel_m": 5000, "skills": ["clerk"]},
    {"id": "ida", "home": {"x": 5000, "y": 1000}, "skills": ["clerk", "supervisor"]},
    {"id": "jin", "home": {"x": -3000, "y": 3000}, "max_travel_m": 5000, "skills": ["clerk"], "speaks": ["Korean"]},
    {"id": "kai", "home": {"x": -1000, "y": 4000}, "max_travel_m": 5000, "skills": ["clerk"]},
    {"id": "lea", "home": {"x": 1000, "y": 4000}, "max_travel_m": 5000, "skills": ["clerk", "interpreter"], "speaks": ["Spanish"]},
    {"id": "max", "home": {"x": 1000, "y": 1000}, "max_travel_m": 8000, "skills": ["clerk"]},
    {"id": "nia", "home": {"x": 3000, "y": 1000}, "max_travel_m": 8000, "skills": ["clerk"]},
    {"id": "oli", "home": {"x": -1000, "y": 0}, "max_travel_m": 5000, "skills": ["clerk"]},
    {"id": "pia", "home": {"x": -3000, "y": -1000}, "max_travel_m": 8000, "skills": ["clerk", "interpreter"], "speaks": ["Spanish"]},
    {"id": "quin", "home": {"x": 0, "y": 0}, "max_travel_m": 8000, "skills": ["clerk"]},
    {"id": "raul", "home": {"x": 1000, "y": 1000}, "max_travel_m": 8000, "skills": ["clerk", "interpreter"], "speaks": ["Spanish"]},
    {"id": "sol", "home": {"x": 2000, "y": 2000}, "max_travel_m": 8000, "skills": ["clerk", "interpreter"], "speaks": ["Spanish"]},
    {"id": "tess", "home": {"x": 0, "y": 0}, "max_travel_m": 5000, "skills": ["clerk"]},
    {"id": "uma", "home": {"x": 1000, "y": 2000}, "max_travel_m": 5000, "skills": ["clerk"]},
    {"id": "vic", "home": {"x": 2000, "y": 2000}, "max_travel_m": 5000, "skills": ["clerk"]},
    {"id": "wen", "home": {"x": 0, "y": 3000}, "max_travel_m": 8000, "skills": ["clerk"]},
    {"id": "xia", "home": {"x": 1000, "y": -2000}, "max_travel_m": 5000, "skills": ["clerk"]},
    {"id": "yan", "home": {"x": 4000, "y": 4000}, "max_travel_m": 8000, "skills": ["clerk"]},
    {"id": "zoe", "home": {"x": -2000, "y": 0}, "max_travel_m": 5000, "skills": ["clerk"]},
    {"id": "abe", "home": {"x": 3000, "y": -1000}, "max_travel_m": 5000, "skills": ["clerk"]},
    {"id": "bea", "home": {"x": 1000, "y": 1000}, "max_travel_m": 8000, "skills": ["clerk"], "speaks": ["Spanish"]},
    {"id": "cal", "home": {"x": -2000, "y": -2000}, "max_travel_m": 5000, "skills": ["clerk"]},
    {"id": "dot", "home": {"x": 15000, "y": 8000}, "max_travel_m": 8000, "skills": ["clerk"]},
    {"id": "ed", "home": {"x": 5000, "y": 0}, "max_travel_m": 5000, "skills": ["clerk"]},
    {"id": "flo", "home": {"x": -3000, "y": 0}, "max_travel_m": 5000, "skills": ["clerk"]},
    {"id": "gil", "home": {"x": -2000, "y": -2000}, "max_travel_m": 5000, "skills": ["clerk"], "speaks": ["Spanish"]},
    {"id": "hana", "home": {"x": 0, "y": 1000}, "max_travel_m": 8000, "skills": ["clerk"]}
  ]
}
