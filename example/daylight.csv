date,first_light,last_light,clock
2027-01-10,06:15,18:05,airport
