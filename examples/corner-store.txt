Revised roster for the week of 2027-01-11

Name  Shift                                Was
Ann   Mon 11 Jan 06:00-14:00
      Tue 12 Jan 06:00-14:00
      Wed 13 Jan 06:00-10:00               Wed 13 Jan 06:00-14:00
      Thu 14 Jan 06:00-14:00
      Fri 15 Jan 06:00-14:00
Ben   Mon 11 Jan 13:00-22:00
      Tue 12 Jan 14:00-22:00               Tue 12 Jan 13:00-22:00
      Wed 13 Jan 16:00-22:00               Wed 13 Jan 13:00-22:00
      Sat 16 Jan 06:00-15:00
Cleo  Tue 12 Jan 08:00-12:00 off register
      Thu 14 Jan 12:00-22:00
      Fri 15 Jan 12:00-20:00
      Sat 16 Jan 16:00-20:00               Sat 16 Jan 12:00-20:00
Dev   Wed 13 Jan 10:00-16:00
      Fri 15 Jan 16:00-22:00               Fri 15 Jan 15:00-22:00
      Sun 17 Jan 06:00-13:45               Sun 17 Jan 06:00-15:00
Eli   Sat 16 Jan 15:00-22:00
      Sun 17 Jan 13:00-22:00

Hours lost

Name    Was    Now  Lost  Offered  This week  With recent  Late pay  Saving
Ann   40:00  36:00  4:00     0:00      10.0%         3.3%      0.00   74.00
Ben   36:00  32:00  4:00     0:00      11.1%         4.6%      0.00   65.00
Cleo  30:00  26:00  4:00     4:00      13.3%         4.9%      0.00   64.00
Dev   22:00  19:45  2:15     0:00      10.2%         4.6%      0.00   34.88
Eli   16:00  16:00  0:00     0:00       0.0%        10.9%      0.00    0.00

Cost before      2386.00
Saving            237.88
Cost now         2148.12
Budget           2150.00
Saving not made     0.00
