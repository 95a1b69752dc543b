town,hotel,first_night,nights,rooms
Rome,Hotel Aurora,2027-05-01,68,22
Rome,Casa Trastevere,2027-05-03,26,16
Rome,Termini Inn,2027-05-24,42,18
Assisi,La Rocca,2027-05-03,67,20
Assisi,San Damiano,2027-05-17,17,22
Assisi,San Damiano,2027-06-14,18,22
Florence,Palazzo Verde,2027-05-05,40,22
Florence,Hotel Arno,2027-05-19,55,14
Florence,Villa Fiesole,2027-06-17,24,22
Siena,Il Campo,2027-05-04,70,22
Siena,Porta Romana,2027-05-19,7,12
Siena,Porta Romana,2027-06-09,7,14
Siena,Porta Romana,2027-06-30,3,12
Ravenna,Hotel Mosaico,2027-05-09,66,22
Venice,Ca' dei Sogni,2027-05-10,67,20
Venice,Lido Mare,2027-05-24,44,22
Como,Bellavista,2027-05-12,67,22
Como,Albergo del Lago,2027-05-26,46,14
