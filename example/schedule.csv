date,time,minutes,programme,feed
2027-01-11,07:00,10,Pip and Pickle,
2027-01-11,07:10,15,Puddle Farm,
2027-01-11,07:25,10,Counting Crabs,
2027-01-11,07:35,20,Captain Sock,
2027-01-11,07:55,10,Pip and Pickle,
2027-01-11,08:05,25,Tiny Diggers,
2027-01-11,16:30,25,Tiny Diggers,
2027-01-11,16:55,15,Puddle Farm,
2027-01-11,17:10,20,Professor Newt,
2027-01-11,17:30,20,Captain Sock,
2027-01-11,17:50,10,Counting Crabs,
2027-01-11,18:00,15,Moon Bear,
2027-01-11,18:15,15,Puddle Farm,
2027-01-11,18:30,15,The Lantern Library,
2027-01-11,18:45,15,Owl's Lullabies,
2027-01-12,07:00,10,Pip and Pickle,
2027-01-12,07:10,15,Puddle Farm,
2027-01-12,07:25,10,Counting Crabs,
2027-01-12,07:35,20,Captain Sock,
2027-01-12,07:55,10,Pip and Pickle,
2027-01-12,08:05,25,Tiny Diggers,
2027-01-12,16:30,25,Tiny Diggers,
2027-01-12,16:55,15,Puddle Farm,
2027-01-12,17:10,20,Professor Newt,
2027-01-12,17:30,20,Captain Sock,
2027-01-12,17:50,10,Counting Crabs,
2027-01-12,18:00,15,Moon Bear,
2027-01-12,18:15,15,Puddle Farm,
2027-01-12,18:30,15,The Lantern Library,
2027-01-12,18:45,15,Owl's Lullabies,
2027-01-13,07:00,10,Pip and Pickle,
2027-01-13,07:10,15,Puddle Farm,
2027-01-13,07:25,10,Counting Crabs,
2027-01-13,07:35,20,Captain Sock,
2027-01-13,07:55,10,Pip and Pickle,
2027-01-13,08:05,25,Tiny Diggers,
2027-01-13,16:30,25,Tiny Diggers,
2027-01-13,16:55,15,Puddle Farm,
2027-01-13,17:10,20,Professor Newt,
2027-01-13,17:30,20,Captain Sock,
2027-01-13,17:50,10,Counting Crabs,
2027-01-13,18:00,15,Moon Bear,
2027-01-13,18:15,15,Puddle Farm,
2027-01-13,18:30,15,The Lantern Library,
2027-01-13,18:45,15,Owl's Lullabies,
2027-01-14,07:00,10,Pip and Pickle,
2027-01-14,07:10,15,Puddle Farm,
2027-01-14,07:25,10,Counting Crabs,
2027-01-14,07:35,20,Captain Sock,
2027-01-14,07:55,10,Pip and Pickle,
2027-01-14,08:05,25,Tiny Diggers,
2027-01-14,16:30,25,Tiny Diggers,
2027-01-14,16:55,15,Puddle Farm,
2027-01-14,17:10,20,Professor Newt,
2027-01-14,17:30,20,Captain Sock,
2027-01-14,17:50,10,Counting Crabs,
2027-01-14,18:00,15,Moon Bear,
2027-01-14,18:15,15,Puddle Farm,
2027-01-14,18:30,15,The Lantern Library,
2027-01-14,18:45,15,Owl's Lullabies,
2027-01-15,07:00,10,Pip and Pickle,
2027-01-15,07:10,15,Puddle Farm,
2027-01-15,07:25,10,Counting Crabs,
2027-01-15,07:35,20,Captain Sock,
2027-01-15,07:55,10,Pip and Pickle,
2027-01-15,08:05,25,Tiny Diggers,
2027-01-15,16:30,25,Tiny Diggers,
2027-01-15,16:55,15,Puddle Farm,
2027-01-15,17:10,20,Live Dance Party,main
2027-01-15,18:10,20,Professor Newt,plus1
2027-01-15,17:30,20,Captain Sock,
2027-01-15,17:50,10,Counting Crabs,
2027-01-15,18:00,15,Moon Bear,
2027-01-15,18:15,15,Puddle Farm,
2027-01-15,18:30,15,The Lantern Library,
2027-01-15,18:45,15,Owl's Lullabies,
2027-01-16,07:30,10,Pip and Pickle,
2027-01-16,07:40,25,Make and Bake,
2027-01-16,08:05,15,Puddle Farm,
2027-01-16,08:20,25,Dinosaur Post Office,
2027-01-16,08:45,15,Captain Sock,
2027-01-16,16:30,25,Dinosaur Post Office,
2027-01-16,16:55,25,Make and Bake,
2027-01-16,17:20,20,Captain Sock,
2027-01-16,17:40,20,Pip and Pickle,
2027-01-16,18:00,30,Moon Bear,
2027-01-16,18:30,15,The Lantern Library,
2027-01-16,18:45,15,Owl's Lullabies,
2027-01-17,07:30,10,Pip and Pickle,
2027-01-17,07:40,25,Make and Bake,
2027-01-17,08:05,15,Puddle Farm,
2027-01-17,08:20,25,Dinosaur Post Office,
2027-01-17,08:45,15,Captain Sock,
2027-01-17,16:30,25,Dinosaur Post Office,
2027-01-17,16:55,25,Make and Bake,
2027-01-17,17:20,20,Captain Sock,
2027-01-17,17:40,20,Pip and Pickle,
2027-01-17,18:00,30,Moon Bear,
2027-01-17,18:30,15,The Lantern Library,
2027-01-17,18:45,15,Owl's Lullabies,
2027-01-18,07:00,10,Pip and Pickle,
2027-01-18,07:10,15,Puddle Farm,
2027-01-18,07:25,10,Counting Crabs,
2027-01-18,07:35,20,Captain Sock,
2027-01-18,07:55,10,Pip and Pickle,
2027-01-18,08:05,25,Tiny Diggers,
2027-01-18,16:30,25,Tiny Diggers,
2027-01-18,16:55,15,Puddle Farm,
2027-01-18,17:10,20,Professor Newt,
2027-01-18,17:30,20,Captain Sock,
2027-01-18,17:50,10,Counting Crabs,
2027-01-18,18:00,15,Moon Bear,
2027-01-18,18:15,15,Puddle Farm,
2027-01-18,18:30,15,The Lantern Library,
2027-01-18,18:45,15,Owl's Lullabies,
