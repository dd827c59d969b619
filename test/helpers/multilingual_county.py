# Prints a county where it's hard to find whom to train. Every precinct needs every language, and
# each worker speaks one of them and won't travel far.
import argparse, json, random

parser = argparse.ArgumentParser()
parser.add_argument("--seed", type=int, default=1)
parser.add_argument("--precincts", type=int, default=5000)  # The rest is in proportion.
parser.add_argument("--languages", type=int, default=5)
parser.add_argument("--travel", type=int, nargs=2, default=[1000, 3000])  # The range of limits, in metres.
parser.add_argument("--no-limits", action="store_true")
parser.add_argument("--unskilled", type=int, default=0)  # How many workers have no skills.
parser.add_argument("--decline", action="store_true")  # Everyone declines all training.
options = parser.parse_args()

r = random.Random(options.seed)
size = options.precincts
side = int(80000 * (size / 5000) ** 0.5)
tongues = "Spanish Chinese Korean Tagalog Armenian Farsi Hindi Khmer Russian Thai".split()[:options.languages]

def place(): return {"x": r.randrange(side), "y": r.randrange(side)}

def precinct(i, busy):
    return {"id": f"p{i}", "place": place(), "contests": r.randint(8, 27), "room_m2": r.randint(30, 180),
            "arrivals": [busy // 2 + r.randrange(busy) for _ in range(13)],
            "languages": [{"language": t, "voters": r.randrange(busy // 2)} for t in tongues]}

def worker(i):
    skills = ["clerk"] + ["supervisor"] * (r.random() < 0.4) + ["interpreter"] * (r.random() < 0.5)
    person = {"id": f"w{i}", "home": place(), "max_travel_m": r.randint(*options.travel),
              "skills": skills if i >= options.unskilled else [], "speaks": [r.choice(tongues)]}
    if options.no_limits: del person["max_travel_m"]
    if options.decline: person["declines"] = ["clerk", "supervisor", "interpreter"]
    return person

print(json.dumps({"desks": size * 12 // 5, "booths": size * 10,
                  "precincts": [precinct(i, r.randint(10, 160)) for i in range(size)],
                  "workers": [worker(i) for i in range(6 * size)]}))
