38 positions over 6 months, with a freeze in months 4 to 9.
From 20 trials with seed 1. A range is the median (10th to 90th percentile).

Wage cost, in thousands
Period             Budget         No freeze       With freeze  Freeze saves
Year 1 (6 months)     582  650 (618 to 667)  645 (614 to 667)    2 (0 to 6)

Why spending differs from the budget, in thousands
Mean over the whole period              No freeze  With freeze
Budget, with every post filled                582          582
Empty: waiting for a promotion                  0            0
Empty: searching outside                      -19          -18
Empty: offer blocked by the freeze              0           -9
Empty: offer accepted, not yet started        -12           -7
Pay above or below the budgeted rate           95           95
Wage cost                                     646          643
Jobs opened by promotions make up 3 of the empty posts' pay, or 3 with the freeze.

Empty posts in an average month
Grade                    Positions         No freeze       With freeze
Clerk                           30  1.8 (1.0 to 2.4)  2.0 (1.0 to 3.1)
Lead                             8  0.0 (0.0 to 0.7)  0.0 (0.0 to 0.9)
All grades                      38  2.2 (1.2 to 2.7)  2.2 (1.3 to 3.5)
All, in the worst month         38  3.0 (2.0 to 4.1)  3.5 (2.0 to 5.0)

Time to promotion: average months in grade, among those promoted
From   Minimum             No freeze           With freeze
Clerk       12  49.0 (31.4 to 281.4)  49.0 (31.4 to 281.4)

Percent of jobs filled from within
Grade  Planned  No freeze  With freeze
Lead      75.0       64.3         64.3

Vacancy chains, until an outsider starts (means, with no freeze unless it says so)
Departure from  Chains  Jobs opened  Most jobs  Months  Months with freeze
Clerk              3.6          1.0          1     2.7                 4.7
Lead               0.7          1.6          2     3.7                 6.2
