{"title": "Vowel teams", "position": 70, "teaches": [
  {"pattern": {"letters": "ai", "sounds": "EY"}},
  {"pattern": {"letters": "ay", "sounds": "EY"}},
  {"pattern": {"letters": "ee", "sounds": "IY"}},
  {"pattern": {"letters": "ea", "sounds": "IY"}},
  {"pattern": {"letters": "ea", "sounds": "EH"}},
  {"pattern": {"letters": "oa", "sounds": "OW"}}
]}
