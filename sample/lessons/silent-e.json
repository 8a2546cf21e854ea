{"title": "Silent e, and when to drop it", "position": 60, "teaches": [
  {"pattern": {"letters": "a_e", "sounds": "EY"}},
  {"pattern": {"letters": "i_e", "sounds": "AY"}},
  {"pattern": {"letters": "o_e", "sounds": "OW"}},
  {"suffix_rule": "drop_e"}
]}
