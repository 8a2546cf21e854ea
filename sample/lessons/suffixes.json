{"title": "Adding -s, -ed and -ing", "position": 40, "teaches": [
  {"pattern": {"letters": "-s", "sounds": "S"}},
  {"pattern": {"letters": "-s", "sounds": "Z"}},
  {"pattern": {"letters": "-ed", "sounds": "D"}},
  {"pattern": {"letters": "-ed", "sounds": "T"}},
  {"pattern": {"letters": "-ed", "sounds": "IH D"}},
  {"pattern": {"letters": "-ing", "sounds": "IH NG"}}
]}
