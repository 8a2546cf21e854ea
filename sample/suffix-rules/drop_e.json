{"suffixes": ["-ed", "-ing"]}
