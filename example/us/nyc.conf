currency = USD

# Set by the taxi commission.
pickup_fee = 2.50
