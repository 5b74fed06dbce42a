date,time,seconds,voice,feed
2027-01-11,07:00,10,Maya,
2027-01-11,07:10,6,Maya,
2027-01-11,07:25,12,Maya,
2027-01-11,07:35,8,Maya,
2027-01-11,07:55,5,Maya,
2027-01-11,08:05,10,Maya,
2027-01-11,08:30,6,Maya,
2027-01-11,16:30,10,Tom,
2027-01-11,16:55,6,Tom,
2027-01-11,17:10,12,Tom,
2027-01-11,17:30,8,Tom,
2027-01-11,17:50,5,Tom,
2027-01-11,18:00,10,Tom,
2027-01-11,18:15,8,Tom,
2027-01-11,18:30,12,Tom,
2027-01-11,18:45,10,Tom,
2027-01-11,19:00,12,Tom,
2027-01-12,07:00,10,Maya,
2027-01-12,07:10,6,Maya,
2027-01-12,07:25,12,Maya,
2027-01-12,07:35,8,Maya,
2027-01-12,07:55,5,Maya,
2027-01-12,08:05,10,Maya,
2027-01-12,08:30,6,Maya,
2027-01-12,16:30,10,Tom,
2027-01-12,16:55,6,Tom,
2027-01-12,17:10,12,Tom,
2027-01-12,17:30,8,Tom,
2027-01-12,17:50,5,Tom,
2027-01-12,18:00,10,Tom,
2027-01-12,18:15,8,Tom,
2027-01-12,18:30,12,Tom,
2027-01-12,18:45,10,Tom,
2027-01-12,19:00,12,Tom,
2027-01-13,07:00,10,Maya,
2027-01-13,07:10,6,Maya,
2027-01-13,07:25,12,Maya,
2027-01-13,07:35,8,Maya,main
2027-01-13,08:35,0.3,Maya,plus1
2027-01-13,07:55,5,Maya,
2027-01-13,08:05,10,Maya,
2027-01-13,08:30,6,Maya,
2027-01-13,16:30,10,Tom,
2027-01-13,16:55,6,Tom,
2027-01-13,17:10,12,Tom,
2027-01-13,17:30,8,Tom,
2027-01-13,17:50,5,Tom,
2027-01-13,18:00,10,Tom,
2027-01-13,18:15,8,Tom,
2027-01-13,18:30,12,Tom,
2027-01-13,18:45,10,Tom,
2027-01-13,19:00,12,Tom,
2027-01-14,07:00,10,Maya,
2027-01-14,07:10,6,Maya,
2027-01-14,07:25,12,Maya,
2027-01-14,07:35,8,Maya,
2027-01-14,07:55,5,Maya,
2027-01-14,08:05,10,Maya,
2027-01-14,08:30,6,Maya,
2027-01-14,16:30,10,Tom,
2027-01-14,16:55,6,Tom,
2027-01-14,17:10,12,Tom,
2027-01-14,17:30,8,Tom,
2027-01-14,17:50,5,Tom,
2027-01-14,18:00,10,Tom,
2027-01-14,18:15,8,Tom,
2027-01-14,18:30,12,Tom,
2027-01-14,18:45,10,Tom,
2027-01-14,19:00,12,Tom,
2027-01-15,07:00,10,Maya,
2027-01-15,07:10,6,Maya,
2027-01-15,07:25,12,Maya,
2027-01-15,07:35,8,Maya,
2027-01-15,07:55,5,Maya,
2027-01-15,08:05,10,Maya,
2027-01-15,08:30,6,Maya,
2027-01-15,16:30,10,Tom,
2027-01-15,16:55,6,Tom,
2027-01-15,17:10,12,Tom,
2027-01-15,17:30,8,Tom,
2027-01-15,17:50,5,Tom,
2027-01-15,18:00,10,Tom,
2027-01-15,18:15,8,Tom,
2027-01-15,18:30,12,Tom,
2027-01-15,18:45,10,Tom,
2027-01-15,19:00,12,Tom,
2027-01-16,07:30,10,Tom,
2027-01-16,07:40,6,Tom,
2027-01-16,08:05,12,Tom,
2027-01-16,08:20,8,Tom,
2027-01-16,08:45,5,Tom,
2027-01-16,09:00,6,Tom,
2027-01-16,16:30,10,Maya,
2027-01-16,16:55,6,Maya,
2027-01-16,17:20,12,Maya,
2027-01-16,17:40,8,Maya,
2027-01-16,18:00,5,Maya,
2027-01-16,18:30,10,Maya,
2027-01-16,18:45,8,Maya,
2027-01-16,19:00,12,Maya,
2027-01-17,07:30,10,Tom,
2027-01-17,07:40,6,Tom,
2027-01-17,08:05,12,Tom,
2027-01-17,08:20,8,Tom,
2027-01-17,08:45,5,Tom,
2027-01-17,09:00,6,Tom,
2027-01-17,16:30,10,Maya,
2027-01-17,16:55,6,Maya,
2027-01-17,17:20,12,Maya,
2027-01-17,17:40,8,Maya,
2027-01-17,18:00,5,Maya,
2027-01-17,18:30,10,Maya,
2027-01-17,18:45,8,Maya,
2027-01-17,19:00,12,Maya,
