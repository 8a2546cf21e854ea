{"title": "Doubling a final consonant", "position": 50, "teaches": [
  {"suffix_rule": "double_consonant"}
]}
