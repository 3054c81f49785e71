run,mode,from,to,date,leaves,clock,minutes,seats
B1,boat,resort,airport,2027-01-10,06:15,island,110,10
S1,seaplane,resort,airport,2027-01-10,09:15,airport,35,6
D1,boat,resort,Lagoon Platform,2027-01-10,11:15,island,20,12
S2,seaplane,Lagoon Platform,airport,2027-01-10,10:55,airport,35,8
S3,seaplane,resort,airport,2027-01-10,16:30,airport,35,8
S4,seaplane,resort,airport,2027-01-10,17:45,airport,35,8
B2,boat,resort,airport,2027-01-10,21:00,island,110,6
