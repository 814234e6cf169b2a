Revised roster for the week of 2027-01-11

Name  Shift                                Was
Ann   Mon 11 Jan 15:00-18:00
      Mon 11 Jan 18:00-22:00 off register
Ben   Mon 11 Jan 14:00-22:00
Cy    removed                              Mon 11 Jan 16:00-22:00

Hours lost

Name   Was   Now  Lost  Offered  This week  With recent  Late pay  Saving
Ann   7:00  7:00  0:00     0:00       0.0%         0.0%      0.00    0.00
Ben   8:00  8:00  0:00     0:00       0.0%         0.0%      0.00    0.00
Cy    6:00  0:00  6:00     0:00     100.0%       100.0%      0.00   96.00

Other cover that was already short

Mon 11 Jan 14:00-15:00  1 too few  keys in store

Shifts kept for other cover

Ann  Mon 11 Jan 15:00-22:00  keys in store, in store

Cost before      350.00
Saving            96.00
Cost now         254.00
Budget           200.00
Saving not made   54.00
