villa,name,guests,host,language,flight,flight_date
101,عائلة المنصوري,5,Aminath,ar,EK 653,2027-01-10
104,Mr and Mrs Okafor,2,Ibrahim,en,BA 060,2027-01-10
112,Famiglia Conti,4,Aminath,it,AZ 799,2027-01-10
118,Анна и Павел Орловы,2,Shifa,ru,SU 321,2027-01-10
203,Familie Brandt,3,Ibrahim,de,SU 321,2027-01-10
207,Claire et Luc Moreau,2,Shifa,fr,QR 677,2027-01-10
210,Familia Ortega,4,Aminath,es,QR 677,2027-01-10
215,佐藤,2,Ibrahim,ja,SQ 437,2027-01-10
221,王先生一家,4,Shifa,zh,MU 236,2027-01-11
