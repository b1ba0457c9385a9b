pipe,from,to,days_overdue,leak_at,leak_size,traffic,taps
mill-lane,mill,church,120,62,7,0,0
church-street,church,market,30,,,20,0
market-row,market,mill,30,,,0,40
school-road,church,school,200,,,0,0
orchard-way,school,farm,10,15,2,30,0
farm-track,farm,bridge,0,,,0,0
bridge-street,bridge,market,75,80,4,50,0
ring-road,bridge,station,300,,,100,0
station-hill,station,market,45,,,10,30
