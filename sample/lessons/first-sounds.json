{"title": "Consonants and short vowels", "position": 10, "teaches": [
  {"pattern": {"letters": "a", "sounds": "AE"}},
  {"pattern": {"letters": "e", "sounds": "EH"}},
  {"pattern": {"letters": "i", "sounds": "IH"}},
  {"pattern": {"letters": "o", "sounds": "AA"}},
  {"pattern": {"letters": "u", "sounds": "AH"}},
  {"pattern": {"letters": "b", "sounds": "B"}},
  {"pattern": {"letters": "c", "sounds": "K"}},
  {"pattern": {"letters": "d", "sounds": "D"}},
  {"pattern": {"letters": "f", "sounds": "F"}},
  {"pattern": {"letters": "g", "sounds": "G"}},
  {"pattern": {"letters": "h", "sounds": "HH"}},
  {"pattern": {"letters": "j", "sounds": "JH"}},
  {"pattern": {"letters": "k", "sounds": "K"}},
  {"pattern": {"letters": "l", "sounds": "L"}},
  {"pattern": {"letters": "m", "sounds": "M"}},
  {"pattern": {"letters": "n", "sounds": "N"}},
  {"pattern": {"letters": "p", "sounds": "P"}},
  {"pattern": {"letters": "r", "sounds": "R"}},
  {"pattern": {"letters": "s", "sounds": "S"}},
  {"pattern": {"letters": "t", "sounds": "T"}},
  {"pattern": {"letters": "v", "sounds": "V"}},
  {"pattern": {"letters": "w", "sounds": "W"}},
  {"pattern": {"letters": "x", "sounds": "K S"}},
  {"pattern": {"letters": "y", "sounds": "Y"}},
  {"pattern": {"letters": "z", "sounds": "Z"}}
]}
