flight,date,departs,clock,check_in_minutes
EK 653,2027-01-10,09:55,airport,120
BA 060,2027-01-10,12:40,airport,120
AZ 799,2027-01-10,14:05,airport,120
SU 321,2027-01-10,15:30,airport,150
QR 677,2027-01-10,20:15,airport,120
SQ 437,2027-01-10,23:25,airport,120
MU 236,2027-01-11,01:10,airport,150
