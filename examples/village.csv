pipe,from,to,days_overdue,leak_at,leak_size,traffic,taps
mill-lane,mill,church,120,62,7,0,0
church-street,church,market,30,,,20,0
market-row,market,mill,30,,,0,0
school-road,church,school,200,,,0,0
bridge-street,bridge,market,75,80,4,50,0
