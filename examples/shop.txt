# Lengths are in millimetres. The marks are on stands in front of the alcove, at the counter's
# height, so that every tape is level.
job Till counter, Mill Street

mark B A=1510
mark C A=954 B=978 near

# From the front left, round the walls, to the front right. Points 8 to 10 are a pipe casing.
1  A=457   B=1736  C=1373
2  A=652   B=1782  C=1526
3  A=858   B=1873  C=1704
4  A=1087  B=1973  C=1897
5  A=1129  B=1611  C=1737
6  A=1292  B=1306  C=1659
7  A=1565  B=1097  C=1699
8  A=1871  B=1043  C=1835
9  A=1800  B=901   C=1710
10 A=1945  B=920   C=1793
11 A=1851  B=756   C=1644
12 A=1767  B=586   C=1494
13 A=1714  B=423   C=1361

tie 1 13 1842
