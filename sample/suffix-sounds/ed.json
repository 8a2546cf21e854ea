{"after": {
  "T": "IH D", "D": "IH D",
  "P": "T", "K": "T", "F": "T", "S": "T", "SH": "T", "CH": "T", "TH": "T"
}, "otherwise": "D"}
