# A few years each of some awkward real zones, copied by hand from the tz database, release 2025b.
# real.transitions has what Python's zoneinfo gives for the same years of the same release.

zone America/New_York  # The dates moved in 2007.
  base -05:00
  save +01:00 on the first Sunday in April at 02:00 from 2005 through 2006
  save +00:00 on the last Sunday in October at 02:00 from 2005 through 2006
  save +01:00 on the second Sunday in March at 02:00 from 2007 through 2008
  save +00:00 on the first Sunday in November at 02:00 from 2007 through 2008

zone Europe/Moscow  # The base rose in 2011 and fell in 2014.
  base +03:00
  save +01:00 on the last Sunday in March at 02:00 standard in 2010
  save +00:00 on the last Sunday in October at 02:00 standard in 2010
  base +04:00 on March 27 at 02:00 standard in 2011
  base +03:00 on October 26 at 02:00 standard in 2014

zone Pacific/Apia  # It skipped December 30, 2011, in the middle of summer time.
  base -11:00
  save +01:00 on the last Saturday in September at 03:00 in 2011
  base +13:00 on December 29 at 24:00 in 2011
  save +00:00 on the first Sunday in April at 04:00 in 2012

zone America/Nuuk  # The base rose just as summer time would have begun.
  base -03:00
  save +01:00 on the last Sunday in March at 01:00 utc in 2022
  save +00:00 on the last Sunday in October at 01:00 utc from 2022 through 2024
  base -02:00 on March 26 at 01:00 utc in 2023
  save +01:00 on the last Sunday in March at 01:00 utc in 2024

zone Europe/Dublin  # The saving is negative, and is in winter.
  base +01:00
  save -01:00 on the last Sunday in October at 01:00 utc from 2026 through 2027
  save +00:00 on the last Sunday in March at 01:00 utc from 2027 through 2028

zone Australia/Lord_Howe  # The saving is half an hour, and runs over New Year.
  base +10:30
  save +00:30 on the first Sunday in October at 02:00 from 2026 through 2027
  save +00:00 on the first Sunday in April at 02:00 from 2027 through 2028

zone Pacific/Chatham
  base +12:45
  save +01:00 on the last Sunday in September at 02:45 standard from 2026 through 2027
  save +00:00 on the first Sunday in April at 02:45 standard from 2027 through 2028

zone America/Santiago  # April 1, 2029 is a Sunday, and so is passed over.
  base -04:00
  save +01:00 on the Sunday on or after September 2 at 04:00 utc from 2027 through 2028
  save +00:00 on the Sunday on or after April 2 at 03:00 utc from 2028 through 2029

zone Africa/Cairo  # The last Thursday of October 2030 ends in November.
  base +02:00
  save +01:00 on the last Friday in April at 00:00 from 2029 through 2030
  save +00:00 on the last Thursday in October at 24:00 from 2029 through 2030

zone Asia/Gaza  # March 31, 2029 is a Saturday, and so is passed over.
  base +02:00
  save +01:00 on the Saturday on or before March 30 at 02:00 from 2028 through 2029
  save +00:00 on the Saturday on or before October 30 at 02:00 from 2028 through 2029
