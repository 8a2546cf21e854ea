{"title": "Words to know by heart", "position": 20, "teaches": [
  {"whole_word": "a"},
  {"whole_word": "i"},
  {"whole_word": "is"},
  {"whole_word": "said"},
  {"whole_word": "the"},
  {"whole_word": "to"},
  {"whole_word": "was"}
]}
