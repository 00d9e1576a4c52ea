34200500000000 GE QUOTE 171.20 171.24
34201000000000 IBM TRADE 231.12 200
34206000000000 IBM TRADE 231.15 50
