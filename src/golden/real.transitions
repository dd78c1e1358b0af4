America/New_York 2005-04-03T07:00:00Z -04:00
America/New_York 2005-10-30T06:00:00Z -05:00
America/New_York 2006-04-02T07:00:00Z -04:00
America/New_York 2006-10-29T06:00:00Z -05:00
America/New_York 2007-03-11T07:00:00Z -04:00
America/New_York 2007-11-04T06:00:00Z -05:00
America/New_York 2008-03-09T07:00:00Z -04:00
America/New_York 2008-11-02T06:00:00Z -05:00
Europe/Moscow 2010-03-27T23:00:00Z +04:00
Europe/Moscow 2010-10-30T23:00:00Z +03:00
Europe/Moscow 2011-03-26T23:00:00Z +04:00
Europe/Moscow 2014-10-25T22:00:00Z +03:00
Pacific/Apia 2011-09-24T14:00:00Z -10:00
Pacific/Apia 2011-12-30T10:00:00Z +14:00
Pacific/Apia 2012-03-31T14:00:00Z +13:00
America/Nuuk 2022-03-27T01:00:00Z -02:00
America/Nuuk 2022-10-30T01:00:00Z -03:00
America/Nuuk 2023-03-26T01:00:00Z -02:00
America/Nuuk 2024-03-31T01:00:00Z -01:00
America/Nuuk 2024-10-27T01:00:00Z -02:00
Europe/Dublin 2026-10-25T01:00:00Z +00:00
Europe/Dublin 2027-03-28T01:00:00Z +01:00
Europe/Dublin 2027-10-31T01:00:00Z +00:00
Europe/Dublin 2028-03-26T01:00:00Z +01:00
Australia/Lord_Howe 2026-10-03T15:30:00Z +11:00
Australia/Lord_Howe 2027-04-03T15:00:00Z +10:30
Australia/Lord_Howe 2027-10-02T15:30:00Z +11:00
Australia/Lord_Howe 2028-04-01T15:00:00Z +10:30
Pacific/Chatham 2026-09-26T14:00:00Z +13:45
Pacific/Chatham 2027-04-03T14:00:00Z +12:45
Pacific/Chatham 2027-09-25T14:00:00Z +13:45
Pacific/Chatham 2028-04-01T14:00:00Z +12:45
America/Santiago 2027-09-05T04:00:00Z -03:00
America/Santiago 2028-04-02T03:00:00Z -04:00
America/Santiago 2028-09-03T04:00:00Z -03:00
America/Santiago 2029-04-08T03:00:00Z -04:00
Africa/Cairo 2029-04-26T22:00:00Z +03:00
Africa/Cairo 2029-10-25T21:00:00Z +02:00
Africa/Cairo 2030-04-25T22:00:00Z +03:00
Africa/Cairo 2030-10-31T21:00:00Z +02:00
Asia/Gaza 2028-03-25T00:00:00Z +03:00
Asia/Gaza 2028-10-27T23:00:00Z +02:00
Asia/Gaza 2029-03-24T00:00:00Z +03:00
Asia/Gaza 2029-10-26T23:00:00Z +02:00
