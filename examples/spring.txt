Entry  Departure                   Miles      Amount  Settled as
    2  detour to T9 (for tsunami)    110    9,350.00  charge to tsunami
    3  delay (weather)                35    9,175.00  shared loss
    5  skip of C4 (weather)         -150  -12,750.00  shared saving

Planned sailing          135,150.00
Weather losses             9,175.00
Savings                  -12,750.00
Shared by all            131,575.00
Requested, less refunds    9,350.00
Work                      35,950.50
Ship's cost              176,875.50

Program     Shared  Requested  Refund       Work  Final bill       Paid        Due    Credit
tsunami  65,787.50   9,350.00    0.00  19,500.00   94,637.50  79,575.00  15,062.50      0.00
climate  39,472.50       0.00    0.00  16,450.50   55,923.00  58,545.00       0.00  2,622.00
carbon   26,315.00       0.00    0.00       0.00   26,315.00  36,030.00       0.00  9,715.00
