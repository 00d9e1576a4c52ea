34200000000000 IBM QUOTE 231.10 231.14
34201000000000 IBM TRADE 231.11 100
34203000000000 GE TRADE 171.22 300
