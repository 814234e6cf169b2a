Revised roster for the week of 2027-01-11

Name  Shift                   Was
Ann   Mon 11 Jan 08:00-15:00  Mon 11 Jan 08:00-16:00
      Tue 12 Jan 08:00-16:00
Ben   Mon 11 Jan 12:30-20:00  Mon 11 Jan 12:00-20:00
Cy    Mon 11 Jan 10:00-14:30  Mon 11 Jan 10:00-18:00
      Tue 12 Jan 12:00-20:00

Hours lost

Name    Was    Now  Lost  Offered  This week  With recent  Late pay  Saving
Ann   16:00  15:00  1:00     0:00       6.3%         6.3%      0.00   15.00
Ben    8:00   7:30  0:30     0:00       6.3%         6.3%      0.00    7.50
Cy    16:00  12:30  3:30     3:30      21.9%        21.9%      0.00   52.50

Cost before      600.00
Saving            75.00
Cost now         525.00
Budget           525.00
Saving not made    0.00
