{"title": "Y as a vowel, and when it becomes i", "position": 80, "teaches": [
  {"pattern": {"letters": "y", "sounds": "AY"}},
  {"pattern": {"letters": "y", "sounds": "IY"}},
  {"suffix_rule": "y_to_i"}
]}
