currency = USD  # @pin: the auditors read this file
unit = miles

# Airport access charge.
pickup_fee = 5.00
