{"after": {"P": "S", "T": "S", "K": "S", "F": "S", "TH": "S"}, "otherwise": "Z"}
