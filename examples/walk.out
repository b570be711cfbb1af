   0.000s  cut hall annex
   0.001s  ann at hall schedules keynote 09:00 Auditorium
   0.021s    hall confirms to ann that keynote is at 09:00 Auditorium, token [hall:1]
   0.022s  bob at annex reads
   0.042s    annex shows bob the program, token []
               no talks
   0.043s  ann at annex reads
   0.910s    annex is behind, and can't serve ann yet
   0.910s  crash hall
   0.910s  restart hall
   0.910s  mend hall annex
   0.911s  ann at annex retries
   0.951s    annex shows ann the program, token [hall:1]
               09:00 Auditorium: keynote (by ann)
   0.951s  settle
   6.751s    every replica agrees on the program
               09:00 Auditorium: keynote (by ann)
Requests: 1 confirmed, 2 read, 1 turned away, 0 unanswered.
Messages: 22 delivered, 2 lost. Crashes: 1.
Every promise was kept.
