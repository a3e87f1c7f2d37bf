Entry  Departure        Miles  Amount  Settled as
    2  delay (weather)      0  600.00  shared loss

Planned sailing          1,000.00
Weather losses             600.00
Savings                      0.00
Shared by all            1,600.00
Requested, less refunds      0.00
Work                       200.00
Ship's cost              1,800.00

Program  Shared  Requested  Refund    Work  Transfer  Final bill    Paid     Due  Credit
tide     800.00       0.00    0.00  200.00   -300.00      700.00  700.00    0.00    0.00
wave     400.00       0.00    0.00    0.00    150.00      550.00  250.00  300.00    0.00
surf     400.00       0.00    0.00    0.00    150.00      550.00  250.00  300.00    0.00
