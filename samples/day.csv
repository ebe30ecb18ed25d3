time,temperature
0,196.8
10,197.5
20,197.9
30,198.6
40,199.1
50,199.2
60,199.7
70,165.8
80,141.1
90,124.3
100,113.4
110,105.8
120,101.6
130,99.1
140,98.6
150,98.8
160,100.3
170,102.3
180,104.4
190,107.1
200,109.8
210,112.2
220,115.6
230,118.4
240,121.2
250,123.9
260,127.3
270,130.0
280,132.9
290,135.8
300,138.4
310,141.2
320,143.4
330,146.2
340,148.5
350,151.2
360,153.5
370,155.4
380,157.6
390,159.9
400,162.5
410,164.3
420,166.4
430,168.2
440,170.3
450,172.1
460,174.0
470,175.9
480,177.7
490,179.6
500,181.2
510,183.0
520,184.6
530,186.2
540,187.5
550,188.7
560,190.6
570,192.1
580,193.5
590,194.6
600,196.0
610,197.0
620,198.7
630,199.7
640,200.8
650,201.8
660,203.4
670,204.6
680,205.2
690,206.7
700,207.5
710,208.3
720,209.4
730,180.7
740,165.9
750,157.8
760,154.2
770,162.5
780,170.0
790,175.6
800,180.7
810,184.7
820,187.6
830,190.5
840,192.2
850,193.8
860,195.6
870,196.4
880,197.5
890,198.4
900,199.2
910,199.4
920,199.3
930,165.2
940,140.4
950,123.7
960,112.1
970,104.3
980,99.8
990,97.4
1000,96.6
1010,96.8
1020,97.9
1030,99.6
1040,101.9
1050,104.1
1060,106.6
1070,109.5
1080,112.0
1090,114.8
1100,118.1
1110,120.6
1120,123.4
1130,125.9
1140,128.8
1150,131.6
1160,133.9
1170,136.8
1180,139.4
1190,141.5
1200,144.3
1210,146.5
1220,149.0
1230,151.1
1240,153.5
1250,155.7
1260,157.4
1270,159.5
1280,161.9
1290,164.0
1300,165.5
1310,167.5
1320,169.5
1330,171.1
1340,172.9
1350,174.6
1360,176.3
1370,178.1
1380,179.6
1390,181.2
1400,183.0
1410,184.0
1420,185.8
1430,187.4
1440,188.5
1450,189.9
1460,191.6
1470,192.5
1480,193.8
1490,195.2
1500,196.6
1510,197.4
1520,198.7
1530,199.9
1540,201.3
1550,202.2
1560,203.5
1570,204.1
1580,205.3
1590,206.5
1600,207.6
1610,208.3
1620,179.8
1630,165.1
1640,157.9
1650,153.9
1660,162.9
1670,170.1
1680,175.5
1690,180.3
1700,184.5
1710,187.6
1720,190.4
1730,192.2
1740,193.9
1750,195.4
1760,196.9
1770,197.5
1780,198.3
1790,199.0
1800,199.6
1810,199.6
1820,165.7
1830,141.2
1840,124.4
1850,113.8
1860,106.6
1870,102.4
1880,100.0
1890,99.8
1900,100.3
1910,101.3
1920,103.6
1930,106.0
1940,108.5
1950,111.2
1960,114.0
1970,117.0
1980,119.9
1990,122.9
2000,126.1
2010,128.9
2020,132.1
2030,134.5
2040,137.8
2050,140.5
2060,143.3
2070,145.9
2080,148.5
2090,150.8
2100,152.9
2110,155.7
2120,157.7
2130,160.0
2140,162.5
2150,164.5
2160,166.6
2170,169.0
2180,170.8
2190,172.6
2200,174.4
2210,176.6
2220,178.2
2230,180.2
2240,181.7
2250,183.2
2260,185.1
2270,186.9
2280,188.0
2290,189.9
2300,191.5
2310,192.9
2320,194.3
2330,195.2
2340,196.9
2350,198.4
2360,199.2
2370,200.5
2380,201.8
2390,203.1
2400,204.2
2410,205.4
2420,206.6
2430,207.3
2440,208.3
2450,194.8
2460,183.3
2470,173.5
2480,165.8
2490,158.7
2500,152.3
2510,147.6
2520,143.2
2530,139.7
2540,136.6
2550,134.3
2560,132.0
2570,130.1
2580,128.4
2590,127.2
2600,125.9
2610,125.2
2620,124.5
