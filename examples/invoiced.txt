Entry  Departure                   Miles      Amount  Settled as
    2  detour to T9 (for tsunami)    110    9,350.00  charge to tsunami
    3  delay (weather)                35    9,175.00  shared loss
    5  skip of C4 (weather)         -150  -12,750.00  shared saving

Line  Item                   Amount  Settled as
   1  Charter, 19 days   133,000.00  ship
   2  Fuel                33,400.00  ship
   3  Off hire, 6 hours   -1,750.00  ship
   4  Mooring             17,200.00  charge to climate
   5  Sensor swap          9,000.00  disputed
   6  Survey permit          600.00  charge to tsunami
   7  Port dues            1,450.00  shared

Invoice's total  192,900.00
Disputed           9,000.00
Log's cost       176,875.50

Planned sailing          135,150.00
Weather losses             9,175.00
Savings                  -12,750.00
Shared by all            131,575.00
Requested, less refunds    9,350.00
Work                      36,700.00
Adjustment                 4,225.00
Fees                       2,050.00
Ship's cost              183,900.00

Program     Shared  Requested  Refund       Work  Adjustment      Fees  Final bill       Paid        Due    Credit
tsunami  65,787.50   9,350.00    0.00  19,500.00    2,252.66  1,325.00   98,215.16  79,575.00  18,640.16      0.00
climate  39,472.50       0.00    0.00  17,200.00    1,183.40    435.00   58,290.90  58,545.00       0.00    254.10
carbon   26,315.00       0.00    0.00       0.00      788.94    290.00   27,393.94  36,030.00       0.00  8,636.06
