unit = miles
