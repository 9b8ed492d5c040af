38 positions over 6 months, with a freeze in months 4 to 9.
From 20 trials with seed 1. A range is the median (10th to 90th percentile).

Wage cost, in thousands
Period             Budget         No freeze       With freeze  Freeze saves
Year 1 (6 months)     582  647 (631 to 672)  640 (631 to 664)    4 (0 to 8)

Why spending differs from the budget, in thousands
Mean over the whole period              No freeze  With freeze
Budget, with every post filled                582          582
Empty: waiting for a promotion                 -1           -1
Empty: searching outside                      -17          -17
Empty: offer blocked by the freeze              0           -9
Empty: offer accepted, not yet started        -10           -7
Pay above or below the budgeted rate           95           96
Wage cost                                     649          644
Jobs opened by promotions make up 3 of the empty posts' pay, or 4 with the freeze.

Empty posts in an average month
Grade                    Positions         No freeze       With freeze
Clerk                           30  1.7 (0.8 to 2.7)  2.2 (1.2 to 3.2)
Lead                             8  0.0 (0.0 to 0.3)  0.0 (0.0 to 0.3)
All grades                      38  1.7 (1.1 to 2.7)  2.3 (1.5 to 3.2)
All, in the worst month         38  3.0 (2.0 to 4.1)  3.5 (2.0 to 5.1)

Time to promotion: average months in grade, among those promoted
From   Minimum            No freeze          With freeze
Clerk       12  48.8 (26.9 to 78.6)  52.3 (26.9 to 82.7)

Percent of jobs filled from within
Grade  Planned  No freeze  With freeze
Lead      75.0       92.3         92.3

Vacancy chains, until an outsider starts (means, with no freeze unless it says so)
Departure from  Chains  Jobs opened  Most jobs  Months
Clerk              3.9          1.0          1     2.4
Lead               0.5          1.9          2     3.2
