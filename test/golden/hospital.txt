180 positions over 24 months, with a freeze in months 5 to 10.
From 20 trials with seed 11. A range is the median (10th to 90th percentile).

Wage cost, in thousands
Period  Budget                  No freeze                With freeze      Freeze saves
Year 1   7,936     7,492 (7,328 to 7,606)     7,173 (6,972 to 7,330)  342 (263 to 394)
Year 2   8,355     7,923 (7,832 to 7,999)     7,884 (7,808 to 7,973)     32 (24 to 44)
Total   16,291  15,413 (15,244 to 15,519)  15,057 (14,839 to 15,221)  379 (288 to 430)

Why spending differs from the budget, in thousands
Mean over the whole period              No freeze  With freeze
Budget, with every post filled             16,291       16,291
Posts awaiting closure                        121          108
Empty: waiting for a promotion                -65          -66
Empty: searching outside                     -665         -665
Empty: offer blocked by the freeze              0         -353
Empty: offer accepted, not yet started       -478         -478
Pay above or below the budgeted rate          198          199
Wage cost                                  15,402       15,036
Jobs opened by promotions make up 200 of the empty posts' pay, or 314 with the freeze.

Empty posts in an average month
Grade                    Positions            No freeze          With freeze
Porter                          60     2.1 (1.7 to 2.5)     2.1 (1.7 to 2.7)
Resident                        90     8.9 (8.0 to 9.6)  11.7 (10.8 to 12.7)
Fellow                          30     1.8 (1.2 to 2.3)     2.4 (1.6 to 2.7)
All grades                     180  12.8 (11.7 to 14.0)  16.0 (14.8 to 17.4)
All, in the worst month        180  25.5 (22.8 to 32.2)  30.5 (25.9 to 36.0)

Posts awaiting closure in the last month
Grade   Planned         No freeze       With freeze
Porter       70  0.0 (0.0 to 0.0)  0.0 (0.0 to 0.0)
Fellow       36  0.0 (0.0 to 0.0)  0.0 (0.0 to 0.0)

Time to promotion: average months in grade, among those promoted
From      Minimum            No freeze          With freeze
Porter          0                 none                 none
Resident       12  23.3 (21.1 to 25.0)  23.2 (21.4 to 25.8)

Percent of jobs filled from within
Grade     Planned  No freeze  With freeze
Resident      0.0        0.0          0.0
Fellow       70.0       69.4         69.4

Vacancy chains, until an outsider starts (means, with no freeze unless it says so)
Opening in  Chains  Jobs opened  Most jobs  Months  Months with freeze
Porter        24.6          1.0          1     2.0                 2.0
Resident      48.0          1.0          1     3.5                 4.4
Fellow        20.1          1.7          2     4.5                 6.5
Chains that end in a closed post are left out.
