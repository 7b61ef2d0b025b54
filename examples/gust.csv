time,wind,rotor,fresh,gearbox
10:00,2,0,true,60
10:01,10,16,false,
10:02,14,17,false,
10:03,44,18,true,70
10:04,15,9,false,
10:05,10,6,false,
10:06,12,15,true,99
10:07,12,15,false,
10:08,12,15,true,70
