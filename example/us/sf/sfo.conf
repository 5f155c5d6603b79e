currency = USD
unit = miles
queue = virtual
