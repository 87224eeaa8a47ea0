#!/bin/sh
set -e
stet build demo/main.stet -o tmp/demo
tmp/demo > tmp/demo.txt
diff - tmp/demo.txt <<'END'
From two samples:
  DD/MM/YY hh:mm +zzzz  fits
  MM/DD/YY hh:mm +zzzz  fits
  YY/MM/DD hh:mm +zzzz  row 0 is refused: the month has no such day
  YY/DD/MM hh:mm +zzzz  row 0 is refused: there's no such month

From three:
  DD/MM/YY hh:mm +zzzz  fits
  YY/MM/DD hh:mm +zzzz  row 0 is refused: the month has no such day
  YY/DD/MM hh:mm +zzzz  row 0 is refused: there's no such month
  MM/DD/YY hh:mm +zzzz  row 2 is refused: there's no such month

As DD/MM/YY hh:mm +zzzz:
  03/04/99 09:15 +0100  1999-04-03T08:15:00Z  923127300
  11/12/05 23:30 -0500  2005-12-12T04:30:00Z  1134361800
  25/12/21 00:05 +0530  2021-12-24T18:35:00Z  1640370900
  31/06/22 12:00 +0000  row 3 is refused: the month has no such day
  29/02/24 18:45 -0800  2024-03-01T02:45:00Z  1709261100
END
