month,scenario,measure,p10,median,p90
1,no_freeze,wage_cost,102800.00,108125.00,110700.00
1,no_freeze,headcount,34.90,36.00,37.10
1,no_freeze,empty_posts,0.90,2.00,3.10
1,no_freeze,hires,0.00,0.00,1.10
1,no_freeze,departures,0.00,1.00,2.00
1,freeze,wage_cost,102800.00,108125.00,110700.00
1,freeze,headcount,34.90,36.00,37.10
1,freeze,empty_posts,0.90,2.00,3.10
1,freeze,hires,0.00,0.00,1.10
1,freeze,departures,0.00,1.00,2.00
2,no_freeze,wage_cost,102175.00,107875.00,111050.00
2,no_freeze,headcount,34.00,36.00,37.00
2,no_freeze,empty_posts,1.00,2.00,4.00
2,no_freeze,hires,0.00,0.00,2.00
2,no_freeze,departures,0.00,1.00,1.00
2,freeze,wage_cost,102175.00,107875.00,111050.00
2,freeze,headcount,34.00,36.00,37.00
2,freeze,empty_posts,1.00,2.00,4.00
2,freeze,hires,0.00,0.00,2.00
2,freeze,departures,0.00,1.00,1.00
3,no_freeze,wage_cost,105700.00,108875.00,111825.00
3,no_freeze,headcount,35.00,36.00,38.00
3,no_freeze,empty_posts,0.00,2.00,3.00
3,no_freeze,hires,0.00,1.00,2.10
3,no_freeze,departures,0.00,0.00,1.00
3,freeze,wage_cost,105700.00,108875.00,111825.00
3,freeze,headcount,35.00,36.00,38.00
3,freeze,empty_posts,0.00,2.00,3.00
3,freeze,hires,0.00,1.00,2.10
3,freeze,departures,0.00,0.00,1.00
4,no_freeze,wage_cost,105000.00,109375.00,113325.00
4,no_freeze,headcount,35.00,37.00,38.00
4,no_freeze,empty_posts,0.00,1.00,3.00
4,no_freeze,hires,0.00,1.00,2.00
4,no_freeze,departures,0.00,1.00,1.10
4,freeze,wage_cost,104825.00,108500.00,111675.00
4,freeze,headcount,34.90,36.00,38.00
4,freeze,empty_posts,0.00,2.00,3.10
4,freeze,hires,0.00,0.00,2.00
4,freeze,departures,0.00,1.00,1.10
5,no_freeze,wage_cost,104225.00,107500.00,112600.00
5,no_freeze,headcount,34.90,36.50,37.00
5,no_freeze,empty_posts,1.00,1.50,3.10
5,no_freeze,hires,0.00,0.00,1.10
5,no_freeze,departures,0.00,1.00,2.10
5,freeze,wage_cost,102225.00,107000.00,112050.00
5,freeze,headcount,34.00,36.00,37.00
5,freeze,empty_posts,1.00,2.00,4.00
5,freeze,hires,0.00,0.00,1.00
5,freeze,departures,0.00,1.00,2.10
6,no_freeze,wage_cost,100750.00,108750.00,112875.00
6,no_freeze,headcount,34.00,36.00,37.10
6,no_freeze,empty_posts,0.90,2.00,4.00
6,no_freeze,hires,0.00,1.00,1.10
6,no_freeze,departures,0.00,1.00,2.00
6,freeze,wage_cost,97650.00,105875.00,109150.00
6,freeze,headcount,32.90,35.00,36.00
6,freeze,empty_posts,2.00,3.00,5.10
6,freeze,hires,0.00,0.00,0.00
6,freeze,departures,0.00,1.00,2.00
