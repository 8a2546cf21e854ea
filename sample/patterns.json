{"patterns": [
  {"letters": "a", "sounds": ["AE", "EY", "AH"]},
  {"letters": "b", "sounds": ["B"]},
  {"letters": "c", "sounds": ["K", "S"]},
  {"letters": "d", "sounds": ["D"]},
  {"letters": "e", "sounds": ["EH", "IY"]},
  {"letters": "f", "sounds": ["F"]},
  {"letters": "g", "sounds": ["G"]},
  {"letters": "h", "sounds": ["HH"]},
  {"letters": "i", "sounds": ["IH", "AY"]},
  {"letters": "j", "sounds": ["JH"]},
  {"letters": "k", "sounds": ["K"]},
  {"letters": "l", "sounds": ["L"]},
  {"letters": "m", "sounds": ["M"]},
  {"letters": "n", "sounds": ["N"]},
  {"letters": "o", "sounds": ["AA", "OW"]},
  {"letters": "p", "sounds": ["P"]},
  {"letters": "r", "sounds": ["R"]},
  {"letters": "s", "sounds": ["S", "Z"]},
  {"letters": "t", "sounds": ["T"]},
  {"letters": "u", "sounds": ["AH"]},
  {"letters": "v", "sounds": ["V"]},
  {"letters": "w", "sounds": ["W"]},
  {"letters": "x", "sounds": ["K S"]},
  {"letters": "y", "sounds": ["Y", "AY", "IY"]},
  {"letters": "z", "sounds": ["Z"]},
  {"letters": "ch", "sounds": ["CH"]},
  {"letters": "ck", "sounds": ["K"]},
  {"letters": "ff", "sounds": ["F"]},
  {"letters": "ll", "sounds": ["L"]},
  {"letters": "ng", "sounds": ["NG"]},
  {"letters": "sh", "sounds": ["SH"]},
  {"letters": "ss", "sounds": ["S"]},
  {"letters": "th", "sounds": ["TH", "DH"]},
  {"letters": "a_e", "sounds": ["EY"]},
  {"letters": "i_e", "sounds": ["AY"]},
  {"letters": "o_e", "sounds": ["OW"]},
  {"letters": "ai", "sounds": ["EY"]},
  {"letters": "ay", "sounds": ["EY"]},
  {"letters": "ee", "sounds": ["IY"]},
  {"letters": "ea", "sounds": ["IY", "EH"]},
  {"letters": "oa", "sounds": ["OW"]},
  {"letters": "-s", "sounds": ["S", "Z"]},
  {"letters": "-ed", "sounds": ["D", "T", "IH D"]},
  {"letters": "-ing", "sounds": ["IH NG"]}
]}
