{"title": "Two letters, one sound", "position": 30, "teaches": [
  {"pattern": {"letters": "ch", "sounds": "CH"}},
  {"pattern": {"letters": "ck", "sounds": "K"}},
  {"pattern": {"letters": "ff", "sounds": "F"}},
  {"pattern": {"letters": "ll", "sounds": "L"}},
  {"pattern": {"letters": "ng", "sounds": "NG"}},
  {"pattern": {"letters": "sh", "sounds": "SH"}},
  {"pattern": {"letters": "ss", "sounds": "S"}},
  {"pattern": {"letters": "th", "sounds": "TH"}},
  {"pattern": {"letters": "th", "sounds": "DH"}}
]}
