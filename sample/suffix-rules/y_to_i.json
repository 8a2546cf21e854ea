{"suffixes": ["-ed"]}
