# An invented edition: from 2028, summer time runs from March to November.
zone America/New_York
  base -05:00
  save +01:00 on the first Sunday in April at 02:00 from 2020 through 2027
  save +00:00 on the last Sunday in October at 02:00 from 2020 through 2027
  save +01:00 on the second Sunday in March at 02:00 from 2028
  save +00:00 on the first Sunday in November at 02:00 from 2028

zone Asia/Tokyo
  base +09:00
