currency = USD
unit = miles

# Airport access charge.
pickup_fee = 5.00
