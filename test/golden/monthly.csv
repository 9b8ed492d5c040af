month,scenario,measure,p10,median,p90
1,no_freeze,wage_cost,102875.00,107750.00,112000.00
1,no_freeze,headcount,34.00,36.00,37.10
1,no_freeze,empty_posts,0.90,2.00,4.00
1,no_freeze,hires,0.00,0.00,1.10
1,no_freeze,departures,0.00,1.00,2.00
1,freeze,wage_cost,102875.00,107750.00,112000.00
1,freeze,headcount,34.00,36.00,37.10
1,freeze,empty_posts,0.90,2.00,4.00
1,freeze,hires,0.00,0.00,1.10
1,freeze,departures,0.00,1.00,2.00
2,no_freeze,wage_cost,101975.00,108250.00,111775.00
2,no_freeze,headcount,34.00,36.00,37.00
2,no_freeze,empty_posts,1.00,2.00,4.00
2,no_freeze,hires,0.00,0.50,1.10
2,no_freeze,departures,0.00,1.00,1.00
2,freeze,wage_cost,101975.00,108250.00,111775.00
2,freeze,headcount,34.00,36.00,37.00
2,freeze,empty_posts,1.00,2.00,4.00
2,freeze,hires,0.00,0.50,1.10
2,freeze,departures,0.00,1.00,1.00
3,no_freeze,wage_cost,102450.00,108750.00,112625.00
3,no_freeze,headcount,34.00,36.50,38.00
3,no_freeze,empty_posts,0.00,1.50,4.00
3,no_freeze,hires,0.00,1.00,2.10
3,no_freeze,departures,0.00,0.00,1.00
3,freeze,wage_cost,102450.00,108750.00,112625.00
3,freeze,headcount,34.00,36.50,38.00
3,freeze,empty_posts,0.00,1.50,4.00
3,freeze,hires,0.00,1.00,2.10
3,freeze,departures,0.00,0.00,1.00
4,no_freeze,wage_cost,103125.00,108000.00,113100.00
4,no_freeze,headcount,35.00,36.00,38.00
4,no_freeze,empty_posts,0.00,2.00,3.00
4,no_freeze,hires,0.00,1.00,1.10
4,no_freeze,departures,0.00,1.00,1.10
4,freeze,wage_cost,103125.00,107625.00,113100.00
4,freeze,headcount,34.90,36.00,38.00
4,freeze,empty_posts,0.00,2.00,3.10
4,freeze,hires,0.00,0.00,1.10
4,freeze,departures,0.00,1.00,1.10
5,no_freeze,wage_cost,104825.00,107750.00,111550.00
5,no_freeze,headcount,34.90,36.00,37.00
5,no_freeze,empty_posts,1.00,2.00,3.10
5,no_freeze,hires,0.00,0.50,1.10
5,no_freeze,departures,0.00,0.50,2.00
5,freeze,wage_cost,101925.00,107500.00,111550.00
5,freeze,headcount,33.90,36.00,37.00
5,freeze,empty_posts,1.00,2.00,4.10
5,freeze,hires,0.00,0.00,1.00
5,freeze,departures,0.00,0.50,2.00
6,no_freeze,wage_cost,102925.00,107500.00,111800.00
6,no_freeze,headcount,33.90,36.00,37.10
6,no_freeze,empty_posts,0.90,2.00,4.10
6,no_freeze,hires,0.00,0.00,1.10
6,no_freeze,departures,0.00,1.00,2.00
6,freeze,wage_cost,100000.00,106500.00,108650.00
6,freeze,headcount,33.00,35.00,36.10
6,freeze,empty_posts,1.90,3.00,5.00
6,freeze,hires,0.00,0.00,0.00
6,freeze,departures,0.00,1.00,2.00
