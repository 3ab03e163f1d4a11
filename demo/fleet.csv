station,serial,rating_mva,top_oil_rise,hot_spot_rise,loss_ratio,winding_exponent,winding_minutes,hot_spot_limit,oil_exponent,oil_minutes,stages
Alder Creek,WE-20417,40,50,25,4.5,0.8,6,140,0.8,180,fan 80 0.85 150; fan 100 0.9 120; pump 120 1.0 90
Alder Creek,WE-20418,40,52,26,4.6,0.8,6,140,0.8,185,fan 80 0.85 150; fan 100 0.9 120; pump 120 1.0 90
Birch Hollow,GE-77310,25,55,23,3.2,0.8,5,140,0.8,210,fan 75 0.9 150
Cedar Point,AB-55102,187,36,28.6,4.87,1.0,5,140,0.8,240,fan 60 0.9 180; pump 85 1.0 105
Dry Fork,MC-00931,10,55,20,3,0.8,4,130,0.8,180,
Elm Street,SI-48820,60,48,27,6,0.8,7,140,0.8,200,fan 72.5 0.9 160; pump 105 1.0 90
Granite Falls,HY-61544,300,44,30,7.5,1.0,7,130,0.8,260,fan 55 0.9 170; pump 90 1.0 90
Harbor North,WE-31009,50,53,24,5.1,0.8,6,140,0.8,190,fan 85 0.85 160; fan 110 0.9 130
Harbor South,WE-31010,50,53,24,5.1,0.8,6,140,0.8,190,fan 85 0.85 160; fan 110 0.9 130
Maple Flats,MF-1,40,80,25,4.5,0.8,6,140,0.8,180,fan 80 0.85 150 68; fan 100 0.9 120 58; pump 120 1.0 90 50
Oak Ridge,GE-80266,75,47,29,5.5,0.8,8,140,0.8,220,fan 90 0.9 150; pump 125 1.0 80
Peñasco,PR-12077,20,54,22,3.8,0.8,5,140,0.8,170,fan 95 0.9 125
Willow Bend,SI-49003,30,51,25,4,0.8,6,140,0.8,180,fan 100 0.9 140; pump 90 1.0 90
