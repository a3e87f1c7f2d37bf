Entry  Departure                         Miles      Amount  Settled as
    1  early call at Papa (for climate)    300   25,500.00  charge to climate
    2  detour to T9 (for tsunami)          760   64,600.00  charge to tsunami
    3  delay (weather)                       0    4,250.00  shared loss
    4  skip of T1 (weather)               -700  -59,500.00  shared saving

Planned sailing           45,900.00
Weather losses             4,250.00
Savings                  -59,500.00
Savings refunded           9,350.00
Shared by all                  0.00
Requested, less refunds   80,750.00
Work                      25,500.00
Ship's cost              106,250.00

Program  Shared  Requested     Refund       Work  Final bill       Paid        Due    Credit
tsunami    0.00  64,600.00  -6,703.77   7,500.00   65,396.23  34,950.00  30,446.23      0.00
climate    0.00  25,500.00  -2,646.23  18,000.00   40,853.77       0.00  40,853.77      0.00
carbon     0.00       0.00       0.00       0.00        0.00   9,180.00       0.00  9,180.00
