time,temperature,event
0,196.8,
10,197.5,
20,197.9,
30,198.6,
40,199.1,
50,199.2,
60,199.7,Charge
70,165.8,
80,141.1,
90,124.3,
100,113.4,
110,105.8,
120,101.6,
130,99.1,
140,98.6,
150,98.8,
160,100.3,
170,102.3,
180,104.4,
190,107.1,
200,109.8,
210,112.2,
220,115.6,
230,118.4,
240,121.2,
250,123.9,
260,127.3,
270,130.0,
280,132.9,
290,135.8,
300,138.4,
310,141.2,
320,143.4,
330,146.2,
340,148.5,
350,151.2,
360,153.5,
370,155.4,
380,157.6,
390,159.9,
400,162.5,
410,164.3,
420,166.4,
430,168.2,
440,170.3,
450,172.1,
460,174.0,
470,175.9,
480,177.7,
490,179.6,
500,181.2,
510,183.0,
520,184.6,
530,186.2,
540,187.5,
550,188.7,
560,190.6,
570,192.1,FC
580,193.5,
590,194.6,
600,196.0,
610,197.0,
620,198.7,
630,199.7,
640,200.8,
650,201.8,
660,203.4,
670,204.6,
680,205.2,
690,206.7,
700,207.5,
710,208.3,
720,209.4,Drop
730,180.7,
740,165.9,
750,157.8,
760,154.2,
770,162.5,
