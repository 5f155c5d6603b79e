currency = USD
