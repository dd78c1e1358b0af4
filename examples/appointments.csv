id,zone,pin,time
dentist,America/New_York,wall,2028-03-20 09:00
webinar,America/New_York,instant,2028-03-20T14:00Z
backup,America/New_York,wall,2028-03-12 02:30
handover,America/New_York,wall,2028-11-05 01:30
picnic,America/New_York,wall,2028-07-04 12:00
standup,Asia/Tokyo,instant,2028-03-20T09:00+09:00
