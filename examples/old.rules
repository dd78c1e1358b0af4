# The old edition: summer time runs from April to October.
zone America/New_York
  base -05:00
  save +01:00 on the first Sunday in April at 02:00 from 2020
  save +00:00 on the last Sunday in October at 02:00 from 2020

zone Asia/Tokyo
  base +09:00
