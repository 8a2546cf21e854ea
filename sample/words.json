{"words": [
  {"spelling": "a", "sounds": ["AH"]},
  {"spelling": "and", "sounds": ["AE N D"]},
  {"spelling": "at", "sounds": ["AE T"]},
  {"spelling": "back", "sounds": ["B AE K"]},
  {"spelling": "bake", "sounds": ["B EY K"]},
  {"spelling": "baked", "sounds": ["B EY K T"]},
  {"spelling": "bed", "sounds": ["B EH D"]},
  {"spelling": "bell", "sounds": ["B EH L"]},
  {"spelling": "big", "sounds": ["B IH G"]},
  {"spelling": "bike", "sounds": ["B AY K"]},
  {"spelling": "boat", "sounds": ["B OW T"]},
  {"spelling": "box", "sounds": ["B AA K S"]},
  {"spelling": "cake", "sounds": ["K EY K"]},
  {"spelling": "can", "sounds": ["K AE N"]},
  {"spelling": "cat", "sounds": ["K AE T"]},
  {"spelling": "cats", "sounds": ["K AE T S"]},
  {"spelling": "chip", "sounds": ["CH IH P"]},
  {"spelling": "cried", "sounds": ["K R AY D"]},
  {"spelling": "cry", "sounds": ["K R AY"]},
  {"spelling": "day", "sounds": ["D EY"]},
  {"spelling": "dog", "sounds": ["D AA G"]},
  {"spelling": "dogs", "sounds": ["D AA G Z"]},
  {"spelling": "duck", "sounds": ["D AH K"]},
  {"spelling": "fish", "sounds": ["F IH SH"]},
  {"spelling": "had", "sounds": ["HH AE D"]},
  {"spelling": "home", "sounds": ["HH OW M"]},
  {"spelling": "hop", "sounds": ["HH AA P"]},
  {"spelling": "hope", "sounds": ["HH OW P"]},
  {"spelling": "hoping", "sounds": ["HH OW P IH NG"]},
  {"spelling": "hopped", "sounds": ["HH AA P T"]},
  {"spelling": "hopping", "sounds": ["HH AA P IH NG"]},
  {"spelling": "i", "sounds": ["AY"]},
  {"spelling": "in", "sounds": ["IH N"]},
  {"spelling": "is", "sounds": ["IH Z"]},
  {"spelling": "it", "sounds": ["IH T"]},
  {"spelling": "jump", "sounds": ["JH AH M P"]},
  {"spelling": "jumped", "sounds": ["JH AH M P T"]},
  {"spelling": "make", "sounds": ["M EY K"]},
  {"spelling": "making", "sounds": ["M EY K IH NG"]},
  {"spelling": "my", "sounds": ["M AY"]},
  {"spelling": "on", "sounds": ["AA N"]},
  {"spelling": "rain", "sounds": ["R EY N"]},
  {"spelling": "ran", "sounds": ["R AE N"]},
  {"spelling": "read", "sounds": ["R IY D", "R EH D"]},
  {"spelling": "red", "sounds": ["R EH D"]},
  {"spelling": "run", "sounds": ["R AH N"]},
  {"spelling": "running", "sounds": ["R AH N IH NG"]},
  {"spelling": "said", "sounds": ["S EH D"]},
  {"spelling": "sat", "sounds": ["S AE T"]},
  {"spelling": "see", "sounds": ["S IY"]},
  {"spelling": "ship", "sounds": ["SH IH P"]},
  {"spelling": "shop", "sounds": ["SH AA P"]},
  {"spelling": "sing", "sounds": ["S IH NG"]},
  {"spelling": "sun", "sounds": ["S AH N"]},
  {"spelling": "that", "sounds": ["DH AE T"]},
  {"spelling": "the", "sounds": ["DH AH"]},
  {"spelling": "thin", "sounds": ["TH IH N"]},
  {"spelling": "to", "sounds": ["T UW"]},
  {"spelling": "up", "sounds": ["AH P"]},
  {"spelling": "was", "sounds": ["W AH Z"]},
  {"spelling": "wet", "sounds": ["W EH T"]}
]}
