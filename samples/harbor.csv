x,y,depth
4.2,7.7,9.54
16.8,6.0,9.54
30.7,7.4,9.54
39.7,7.6,9.59
55.3,3.6,9.63
67.1,4.7,9.71
79.9,3.7,9.65
90.2,8.1,9.71
100.6,5.6,9.70
112.7,5.7,9.78
124.7,4.7,9.78
137.8,5.0,9.80
151.6,6.3,9.90
160.5,8.4,9.94
172.2,5.2,9.96
187.0,8.1,9.98
199.6,6.8,10.01
210.4,7.8,10.11
222.0,6.4,10.08
232.8,7.4,10.18
244.4,6.2,10.30
258.8,5.4,10.40
270.0,7.3,10.52
281.5,6.0,10.62
291.8,7.0,10.86
306.4,5.5,11.03
318.0,8.3,11.29
330.2,7.7,11.48
342.1,8.2,11.74
353.8,4.9,11.98
368.2,3.6,12.24
379.5,7.9,12.36
391.5,6.1,12.46
401.6,3.9,12.54
414.3,4.6,12.50
425.9,5.3,12.44
438.2,6.6,12.37
449.8,3.7,12.18
460.5,6.4,12.12
475.4,7.4,11.90
484.8,7.6,11.75
496.0,3.7,11.51
511.2,4.8,11.34
522.6,5.3,11.23
532.4,6.1,11.17
544.9,7.0,11.12
557.1,5.9,11.03
569.5,5.6,11.01
580.1,7.9,11.04
592.6,6.5,11.07
603.7,3.7,11.01
619.1,4.4,11.09
630.9,6.2,11.06
644.3,7.4,11.12
652.7,6.7,11.12
666.4,5.1,11.18
675.9,5.0,11.24
691.8,5.1,11.27
701.1,8.1,11.28
713.6,4.8,11.23
727.8,3.8,11.35
740.2,6.3,11.32
751.8,8.3,11.40
762.0,5.4,11.39
772.6,6.8,11.42
784.5,4.1,11.48
797.0,6.0,11.47
811.8,7.9,11.48
820.6,5.2,11.60
835.4,5.2,11.56
846.8,7.6,11.66
857.3,7.8,11.66
869.9,8.3,11.65
883.1,4.0,11.67
896.0,4.6,11.77
6.5,19.6,9.49
17.2,17.0,9.57
30.5,20.2,9.61
40.2,18.2,9.55
51.8,16.0,9.66
67.4,19.6,9.64
78.6,19.4,9.68
90.3,16.7,9.68
100.9,19.9,9.75
116.0,17.8,9.76
127.4,19.6,9.76
138.8,16.0,9.80
151.8,15.8,9.85
164.3,17.6,9.87
172.4,16.8,9.96
184.1,20.0,9.95
200.3,20.0,10.00
208.8,17.9,10.01
222.7,15.8,10.07
236.3,17.0,10.20
245.8,17.1,10.22
260.0,20.3,10.41
268.1,16.6,10.47
284.3,18.2,10.67
294.8,16.8,10.81
305.1,16.8,10.93
316.9,20.3,11.15
330.7,18.7,11.48
341.5,17.1,11.64
353.1,19.7,11.90
365.1,17.2,12.09
378.4,18.5,12.26
387.7,16.8,12.35
402.2,15.9,12.45
414.6,17.0,12.55
426.0,19.7,12.46
438.0,19.4,12.37
452.2,16.4,12.27
464.3,19.5,12.08
472.1,18.1,12.02
485.0,19.9,11.77
500.0,15.8,11.55
511.9,19.5,11.48
523.6,19.2,11.34
532.5,17.7,11.20
547.0,18.8,11.12
555.9,20.2,11.13
570.2,18.2,11.09
581.8,17.5,11.03
592.8,15.7,11.05
605.6,18.3,11.00
617.3,16.3,11.02
628.8,19.6,11.07
641.5,18.5,11.08
651.6,18.1,11.13
666.7,17.7,11.18
679.1,16.7,11.19
689.9,16.7,11.21
702.3,20.0,11.29
712.9,18.7,11.23
723.9,18.1,11.34
736.4,19.3,11.37
749.1,18.9,11.40
761.4,19.0,11.42
774.5,19.7,11.47
788.2,18.3,11.43
796.8,16.6,11.49
811.2,15.9,11.54
823.0,17.3,11.55
832.4,19.1,11.53
848.3,19.5,11.63
856.9,20.0,11.68
868.3,19.3,11.70
882.8,19.0,11.69
896.0,20.3,11.72
7.5,29.7,9.47
17.2,28.2,9.57
32.2,28.2,9.57
41.6,28.2,9.57
52.8,31.2,9.56
64.5,29.7,9.60
78.6,30.5,9.71
88.6,29.0,9.71
100.9,30.4,9.71
114.9,31.4,9.80
128.3,30.2,9.80
139.7,31.3,9.84
149.4,29.0,9.82
163.5,28.2,9.92
174.2,32.2,9.95
188.3,28.3,9.97
198.3,29.1,10.00
209.3,30.1,9.99
221.7,29.8,10.07
233.5,31.4,10.16
246.0,30.7,10.21
256.6,27.6,10.29
270.5,31.8,10.46
282.1,32.3,10.55
295.6,29.6,10.77
308.3,29.1,10.92
318.6,30.1,11.11
327.6,29.5,11.29
341.5,31.7,11.56
355.1,31.9,11.84
366.0,31.2,12.03
378.7,30.6,12.21
390.6,30.6,12.41
403.4,31.7,12.50
415.5,30.5,12.50
424.9,31.0,12.55
438.2,28.3,12.47
449.9,29.8,12.28
462.0,31.2,12.18
473.3,30.8,11.98
486.0,32.1,11.87
497.5,30.9,11.69
508.6,28.6,11.56
520.9,28.0,11.41
534.1,29.4,11.26
547.1,28.4,11.18
559.0,31.5,11.08
570.5,28.7,11.07
580.4,31.4,11.08
593.2,28.7,11.08
607.0,31.7,10.99
619.9,30.6,11.04
629.7,31.3,11.10
640.5,30.6,11.06
656.3,29.7,11.17
667.1,30.5,11.13
678.1,28.3,11.14
691.0,29.3,11.24
700.8,31.0,11.25
713.1,28.1,11.26
726.0,28.1,11.27
735.9,30.5,11.36
748.6,27.8,11.38
763.5,32.2,11.40
773.2,31.6,11.37
786.9,28.1,11.44
798.0,29.4,11.44
808.7,31.5,11.50
822.4,28.6,11.56
833.2,30.4,11.60
848.4,27.8,11.63
859.7,29.1,11.62
870.4,32.0,11.64
883.8,31.2,11.65
896.0,27.7,11.69
6.8,39.9,9.47
16.2,41.8,9.54
31.9,39.8,9.50
43.6,39.8,9.55
52.2,40.0,9.55
66.7,43.2,9.65
79.7,42.8,9.65
90.6,44.3,9.70
100.8,39.9,9.76
114.4,41.3,9.76
126.3,42.1,9.74
137.3,41.6,9.78
151.8,41.6,9.86
163.0,43.2,9.89
175.2,40.8,9.96
184.3,44.0,9.96
199.7,39.9,9.94
211.5,41.9,10.01
224.3,39.8,10.08
233.7,40.2,10.11
247.0,43.8,10.14
258.1,40.0,10.31
268.0,39.8,10.36
283.1,41.1,10.48
295.4,43.5,10.70
305.1,41.6,10.79
318.3,41.2,11.02
331.4,44.2,11.26
340.1,42.7,11.43
356.3,43.1,11.78
367.0,42.2,11.99
379.6,41.0,12.14
389.4,42.1,12.26
401.3,42.4,12.38
415.5,42.7,12.48
425.0,41.3,12.49
439.2,42.0,12.46
448.3,44.0,12.37
461.2,39.9,12.29
473.9,44.0,12.13
488.3,43.5,11.92
500.0,43.4,11.67
510.1,42.4,11.61
523.4,43.0,11.43
533.3,44.1,11.32
545.5,41.8,11.25
558.2,40.4,11.09
570.9,42.3,11.11
580.5,41.6,11.07
591.8,40.1,11.04
604.9,40.1,11.01
618.6,42.1,11.00
627.9,43.7,11.07
640.4,43.7,11.03
653.4,43.7,11.12
665.0,43.9,11.14
679.8,43.9,11.15
690.8,42.2,11.24
703.4,43.1,11.25
716.4,40.8,11.23
727.2,43.3,11.28
737.9,41.5,11.35
751.4,42.4,11.30
763.7,41.8,11.34
773.0,42.9,11.34
784.2,41.1,11.46
799.2,44.3,11.46
810.3,42.2,11.49
822.2,43.5,11.56
833.6,42.6,11.53
845.0,42.0,11.58
858.2,44.3,11.57
870.7,44.4,11.66
882.3,41.4,11.66
896.1,43.9,11.72
7.9,56.0,9.49
17.4,53.8,9.51
29.4,55.2,9.51
41.2,53.8,9.50
53.3,53.6,9.53
64.4,52.8,9.64
78.4,53.0,9.69
88.8,54.1,9.69
102.9,53.7,9.73
113.9,55.0,9.72
128.3,55.0,9.72
136.2,56.2,9.75
147.7,52.8,9.81
164.2,53.5,9.88
175.6,52.0,9.90
188.4,54.2,9.92
197.3,56.1,9.99
208.1,54.3,9.97
222.8,52.2,10.02
232.9,53.9,10.11
247.7,55.4,10.17
256.0,53.5,10.23
269.0,54.0,10.36
280.2,55.7,10.37
293.5,55.9,10.53
306.1,53.6,10.79
320.4,53.0,10.99
331.9,54.2,11.16
343.2,53.2,11.41
351.6,56.3,11.56
368.0,56.2,11.84
378.2,53.7,12.09
391.6,52.7,12.25
403.0,53.6,12.35
412.5,54.3,12.47
428.2,54.2,12.51
436.3,53.6,12.46
450.9,52.9,12.36
461.4,53.9,12.26
474.5,52.5,12.15
486.9,54.2,11.89
497.2,54.9,11.81
511.5,55.9,11.57
522.0,53.2,11.41
532.3,52.8,11.29
546.2,55.0,11.22
558.9,52.7,11.10
570.3,55.8,11.07
579.6,51.7,11.03
594.6,52.0,11.00
606.9,56.3,11.00
618.5,54.1,10.98
629.2,52.3,11.02
643.3,54.9,11.01
652.0,55.1,11.04
665.1,52.9,11.06
675.7,52.3,11.12
692.1,54.7,11.14
702.9,52.9,11.20
713.1,56.2,11.20
727.5,54.7,11.29
738.5,55.8,11.27
750.9,54.6,11.32
762.3,54.2,11.33
775.9,54.6,11.38
783.9,54.0,11.37
796.6,53.7,11.44
808.8,52.9,11.47
821.9,53.5,11.46
833.4,54.7,11.53
846.2,55.7,11.57
858.9,51.7,11.57
870.9,52.3,11.66
880.3,55.8,11.61
895.6,55.7,11.66
7.9,64.4,9.47
17.4,65.7,9.42
30.5,64.9,9.51
43.4,66.5,9.47
56.2,68.0,9.56
65.4,66.3,9.61
77.8,67.3,9.61
89.6,68.1,9.62
102.5,63.9,9.67
111.8,67.0,9.64
123.8,64.1,9.69
138.0,65.3,9.73
152.3,68.0,9.80
163.5,67.5,9.79
175.5,64.8,9.86
185.3,64.4,9.91
200.0,65.1,9.96
209.3,66.8,10.00
223.3,63.9,10.00
233.4,65.0,10.08
245.7,67.0,10.12
258.1,63.9,10.21
271.9,64.4,10.31
281.9,65.2,10.40
296.3,63.7,10.59
305.4,67.6,10.62
319.0,64.1,10.87
332.3,66.8,11.12
341.8,65.9,11.28
355.3,67.1,11.50
365.7,66.2,11.75
380.0,67.6,11.96
389.4,64.1,12.12
400.0,64.5,12.33
414.8,67.4,12.40
424.3,68.3,12.50
440.1,63.7,12.45
450.6,67.1,12.44
462.2,65.5,12.25
475.5,68.3,12.18
486.8,65.2,11.95
499.3,68.1,11.85
508.4,66.4,11.67
521.7,67.4,11.53
535.1,67.0,11.35
546.7,66.2,11.20
559.3,64.2,11.14
569.5,66.3,11.09
581.9,68.3,11.00
591.7,68.2,10.99
604.9,65.6,11.01
620.3,67.0,10.98
630.2,65.8,11.01
641.6,64.4,11.02
653.5,64.6,11.09
665.3,64.3,11.09
679.7,67.3,11.12
691.1,65.2,11.10
700.8,65.3,11.14
713.8,64.3,11.16
724.8,64.5,11.26
738.2,64.6,11.25
751.8,66.4,11.29
761.5,64.5,11.33
772.0,67.4,11.29
787.2,65.4,11.40
798.4,64.2,11.41
808.0,64.8,11.42
821.0,66.8,11.51
833.3,67.6,11.46
847.0,65.3,11.53
856.0,67.6,11.52
869.8,65.0,11.62
882.4,66.6,11.64
892.8,63.9,11.68
5.1,79.5,9.43
18.6,76.1,9.46
30.6,76.8,9.42
42.0,76.2,9.52
55.0,79.5,9.49
68.0,76.2,9.57
76.8,75.6,9.54
88.6,79.3,9.58
101.9,78.5,9.60
114.7,78.8,9.70
126.0,79.7,9.73
139.3,77.6,9.70
148.1,79.6,9.70
162.3,77.8,9.74
172.6,79.5,9.81
188.0,80.0,9.80
198.9,75.8,9.88
209.7,80.2,9.92
220.5,78.0,9.95
232.5,77.3,10.04
248.3,79.3,10.02
259.9,77.8,10.18
268.4,76.3,10.25
281.0,75.8,10.32
296.4,79.6,10.45
308.4,79.4,10.64
318.7,77.5,10.82
329.9,80.1,10.95
344.0,77.9,11.21
354.4,77.1,11.39
366.4,79.7,11.62
379.8,79.4,11.92
389.6,80.4,12.08
402.4,76.1,12.27
411.7,79.9,12.32
425.4,78.2,12.45
438.4,77.9,12.46
451.7,77.7,12.40
463.5,75.6,12.26
473.2,76.6,12.23
484.3,76.1,12.02
498.0,79.5,11.90
511.7,78.5,11.60
519.9,78.6,11.57
532.9,80.3,11.38
546.4,78.6,11.19
556.4,80.1,11.13
568.0,77.0,11.10
580.9,76.6,11.00
593.9,79.1,10.96
607.8,80.3,11.00
616.0,77.1,11.01
631.7,76.2,10.98
641.3,79.2,10.94
653.1,79.2,11.05
663.8,78.4,11.05
679.8,77.6,11.12
688.5,76.2,11.06
702.4,76.2,11.11
712.5,75.9,11.21
725.2,80.2,11.20
736.7,80.1,11.16
752.3,75.8,11.24
762.2,75.6,11.31
772.0,79.5,11.25
786.1,76.6,11.32
798.0,77.4,11.36
810.7,76.5,11.37
822.9,77.0,11.48
833.6,77.9,11.41
843.7,76.1,11.50
858.8,80.2,11.51
871.0,77.2,11.51
881.6,79.0,11.60
896.2,79.6,11.61
6.2,90.0,9.34
18.9,90.4,9.41
29.8,89.9,9.44
42.8,90.1,9.44
55.5,90.5,9.44
65.1,90.5,9.45
77.8,91.9,9.49
89.7,91.0,9.59
102.9,90.6,9.57
113.7,90.7,9.60
127.4,87.6,9.68
139.2,89.1,9.63
149.2,90.4,9.73
163.8,88.6,9.71
172.2,92.3,9.77
184.2,90.9,9.84
198.5,88.7,9.89
211.0,88.5,9.91
222.0,90.4,9.90
233.0,89.6,9.96
245.8,91.8,9.96
256.6,92.1,10.07
270.6,90.6,10.13
281.5,88.6,10.22
296.3,91.2,10.42
303.6,91.0,10.45
318.0,90.8,10.62
329.4,90.3,10.89
342.1,89.1,11.10
354.4,89.0,11.33
364.9,87.7,11.52
376.0,90.0,11.73
391.8,91.2,12.03
404.4,88.9,12.19
412.7,88.1,12.30
426.1,88.2,12.44
440.3,87.9,12.37
447.9,91.1,12.43
459.9,87.6,12.33
473.2,87.7,12.15
484.6,88.6,12.03
498.2,88.8,11.84
508.6,91.9,11.69
522.3,89.8,11.50
533.6,87.7,11.34
546.7,91.3,11.20
556.4,91.9,11.10
571.4,91.8,11.00
583.6,88.3,10.94
593.0,89.3,10.97
605.7,91.4,10.95
616.2,88.6,10.96
628.2,92.2,10.96
640.7,89.0,10.93
653.6,88.8,10.93
664.8,88.5,10.99
677.8,91.8,11.04
690.6,91.7,11.04
701.6,88.8,11.12
715.8,92.0,11.12
724.1,87.9,11.18
739.9,90.2,11.22
752.1,91.2,11.19
761.8,89.3,11.23
773.9,87.7,11.24
784.4,90.3,11.33
799.0,88.3,11.33
810.6,88.2,11.32
822.5,88.7,11.41
832.4,91.7,11.39
845.7,90.2,11.48
860.0,91.7,11.49
867.9,88.5,11.51
884.3,91.1,11.51
893.3,92.2,11.56
7.8,103.7,9.32
18.6,102.8,9.31
28.2,104.2,9.30
40.9,102.5,9.43
52.6,100.8,9.45
65.2,101.5,9.43
75.8,104.1,9.48
87.6,100.1,9.47
101.4,103.9,9.49
112.7,101.1,9.57
127.9,102.2,9.64
138.2,101.7,9.67
150.4,101.9,9.66
161.3,101.7,9.65
172.6,103.3,9.67
184.6,100.4,9.74
195.8,101.3,9.79
210.9,103.8,9.77
222.7,100.5,9.85
234.4,103.6,9.91
248.3,99.7,9.96
257.9,99.8,9.98
269.4,102.3,10.05
279.9,101.1,10.19
294.3,104.4,10.29
307.9,102.3,10.44
317.6,99.9,10.55
330.8,103.7,10.72
340.5,101.2,10.94
355.6,100.8,11.22
365.9,104.2,11.39
378.6,99.8,11.69
392.1,100.6,11.92
402.7,102.3,12.09
414.5,102.8,12.21
425.3,101.5,12.33
438.3,103.8,12.36
449.8,103.6,12.41
460.8,103.1,12.28
475.2,99.8,12.18
486.3,103.0,12.08
499.4,102.3,11.85
507.7,102.3,11.74
523.2,100.4,11.52
531.8,103.1,11.43
545.7,102.9,11.25
557.1,100.0,11.15
569.3,100.4,11.03
583.6,104.2,10.96
596.3,100.4,10.92
603.6,100.7,10.94
615.9,102.7,10.89
632.3,104.4,10.85
640.9,104.4,10.88
652.5,104.0,10.93
665.1,102.3,10.94
677.8,102.3,10.94
690.6,104.2,11.01
703.4,101.0,11.01
711.6,104.3,11.01
725.4,102.7,11.11
738.6,101.7,11.16
749.7,103.6,11.04
763.1,100.1,10.99
773.7,100.5,11.11
787.7,99.8,11.23
800.3,101.8,11.27
812.0,103.3,11.27
822.5,100.5,11.37
834.3,103.4,11.32
848.1,100.7,11.44
857.7,103.9,11.38
867.9,101.8,11.50
881.8,102.0,11.45
894.2,101.7,11.56
7.2,113.9,9.21
16.3,116.3,9.27
28.7,115.5,9.27
41.8,115.8,9.29
52.1,111.9,9.33
65.4,113.1,9.37
75.7,113.9,9.41
91.2,113.1,9.47
101.1,115.2,9.44
113.9,113.7,9.51
126.2,114.2,9.53
139.6,116.2,9.57
150.7,115.1,9.58
162.4,113.8,9.64
173.5,114.2,9.64
184.8,112.6,9.71
196.8,115.3,9.76
211.2,113.2,9.82
221.3,113.3,9.81
234.8,113.6,9.88
247.7,113.0,9.88
257.5,115.0,9.96
268.4,113.5,10.05
284.2,114.5,10.15
295.6,112.7,10.19
306.5,113.4,10.37
317.0,113.7,10.51
328.0,113.6,10.61
342.2,115.1,10.92
355.2,112.3,11.13
366.2,114.7,11.35
380.3,116.1,11.56
388.4,116.3,11.70
404.2,112.2,12.04
412.2,112.2,12.12
427.4,115.0,12.25
436.3,113.3,12.29
448.7,114.0,12.33
464.0,112.0,12.27
474.3,112.3,12.16
484.3,115.9,12.04
495.9,113.9,11.90
511.9,115.1,11.64
524.0,111.6,11.52
531.8,115.5,11.35
547.4,115.5,11.22
556.1,113.5,11.07
571.0,116.4,10.98
582.7,114.8,10.88
593.4,113.3,10.91
605.6,113.4,10.86
616.6,111.9,10.82
627.7,114.8,10.83
642.6,114.3,10.81
655.5,115.5,10.82
665.7,115.4,10.88
679.7,114.9,10.94
691.9,115.3,10.96
699.8,113.8,10.99
714.1,114.4,10.59
727.6,112.8,10.88
737.7,112.3,11.02
748.2,113.0,10.86
759.7,111.9,8.44
776.3,113.7,9.97
786.5,112.1,11.17
798.8,116.1,11.23
810.2,113.6,11.30
822.1,113.9,11.31
833.7,111.9,11.33
847.8,113.4,11.31
856.1,116.0,11.32
870.7,112.0,11.42
884.0,112.7,11.43
894.5,114.4,11.47
5.5,123.8,9.20
16.9,126.6,9.20
28.9,128.4,9.21
44.3,125.9,9.28
52.9,124.4,9.33
65.8,126.4,9.30
78.0,126.8,9.39
90.8,125.6,9.42
102.5,125.9,9.44
113.1,123.9,9.43
128.3,127.9,9.51
136.8,127.6,9.53
150.2,125.1,9.51
164.4,128.4,9.60
173.7,127.1,9.64
186.2,124.2,9.69
198.2,127.3,9.68
207.9,125.8,9.65
220.9,128.2,9.74
234.3,124.1,9.81
246.5,126.7,9.85
260.1,125.7,9.91
270.1,126.4,9.97
280.5,123.9,10.00
291.8,126.3,10.09
307.4,124.4,10.25
319.8,124.0,10.43
330.9,126.3,10.56
340.2,126.4,10.71
355.7,124.9,11.07
363.7,126.5,11.15
377.9,125.7,11.49
388.5,127.3,11.60
402.7,127.6,11.88
415.7,125.3,12.07
428.0,128.4,12.22
436.7,128.1,12.23
451.8,125.1,12.25
460.8,126.9,12.29
474.1,124.1,12.17
487.9,127.4,11.94
497.1,127.3,11.88
512.4,127.9,11.67
522.9,125.4,11.44
535.3,125.8,11.35
544.2,127.7,11.21
559.9,127.0,11.03
570.1,124.1,10.94
582.4,124.5,10.87
594.7,126.5,10.86
605.7,126.3,10.78
619.2,126.6,10.82
628.3,124.2,10.77
642.6,126.7,10.75
652.9,126.5,10.78
667.6,124.1,10.87
676.3,127.0,10.87
692.1,127.9,10.83
702.8,128.0,10.61
713.8,127.2,6.83
727.5,125.6,7.97
735.7,126.4,10.48
751.3,128.3,10.75
763.6,124.7,7.78
775.5,125.6,10.08
786.8,127.9,11.07
798.5,125.3,11.12
808.0,123.8,11.18
821.1,126.2,11.23
835.7,127.7,11.22
846.6,127.8,11.25
858.5,128.3,11.32
871.0,125.1,11.40
883.6,125.1,11.36
891.6,125.9,11.44
7.4,136.3,9.11
16.4,136.8,9.12
28.4,138.3,9.21
43.7,138.6,9.19
56.0,136.6,9.20
64.6,139.4,9.28
77.1,136.7,9.32
90.1,139.4,9.31
100.0,135.9,9.34
114.1,139.0,9.39
123.6,140.2,9.40
138.2,136.5,9.43
148.6,138.5,9.51
160.9,137.3,9.49
171.7,135.7,9.58
188.3,135.8,9.55
197.8,137.1,9.58
211.8,136.5,9.62
223.9,138.6,9.69
234.8,135.7,9.78
243.7,136.7,9.75
259.6,140.2,9.75
268.3,135.7,9.84
284.0,136.0,9.99
292.5,135.6,10.03
304.8,138.2,10.19
318.1,138.2,10.29
328.5,137.9,10.45
343.9,136.6,10.67
351.8,137.1,10.82
365.5,139.8,11.11
378.4,139.6,11.38
387.9,138.9,11.49
401.6,137.5,11.76
411.8,136.5,11.97
428.2,140.0,12.06
438.3,136.5,12.20
450.2,136.4,12.18
461.9,135.9,12.23
475.9,135.7,12.13
487.6,135.8,11.98
497.9,136.4,11.86
510.3,139.5,11.68
524.3,138.8,11.47
531.9,137.2,11.33
546.1,137.4,11.18
558.4,139.7,10.99
572.1,137.3,10.94
582.3,137.4,10.83
592.1,138.9,10.77
607.5,136.0,10.72
618.4,135.9,10.74
631.9,138.6,10.73
644.1,137.8,10.72
655.9,138.8,10.70
666.4,139.3,10.78
676.2,136.4,10.80
691.0,139.1,10.80
701.4,140.2,10.73
713.0,135.7,7.98
726.6,138.8,8.93
739.2,136.4,10.83
750.7,139.3,10.95
763.5,137.9,10.93
775.6,138.3,11.02
788.1,135.8,11.03
795.8,137.1,11.10
810.6,138.9,11.07
823.8,136.7,11.22
833.3,139.7,11.20
843.7,138.1,11.20
860.4,136.7,11.25
868.4,135.6,11.29
882.6,136.4,11.35
892.7,140.1,11.34
8.3,149.7,9.09
18.5,151.0,9.06
30.1,148.9,9.10
44.0,148.0,9.19
55.2,148.4,9.17
67.6,150.0,9.20
78.0,148.4,9.29
91.2,149.0,9.25
103.0,151.8,9.28
113.0,149.3,9.32
127.9,151.0,9.32
135.7,150.8,9.34
151.8,148.4,9.47
163.4,148.8,9.40
175.5,148.1,9.45
185.4,148.4,9.47
198.2,150.7,9.56
207.9,147.8,9.57
223.2,148.6,9.62
232.1,151.9,9.61
248.1,149.5,9.42
259.5,149.7,9.59
269.7,151.0,9.79
281.7,148.9,9.84
291.9,152.2,9.96
303.9,150.4,10.10
318.4,152.3,10.17
331.1,151.6,10.34
340.6,152.1,10.50
354.6,152.0,10.79
367.3,149.0,11.07
376.3,149.5,11.21
391.0,147.8,11.47
401.4,148.3,11.73
413.7,150.4,11.86
427.7,152.0,12.06
436.0,150.5,12.12
452.0,150.3,12.14
460.4,147.6,12.10
472.9,151.1,12.04
486.2,148.9,11.98
500.0,148.9,11.74
508.1,149.5,11.61
523.1,149.1,11.43
531.7,151.0,11.29
545.0,151.3,11.12
559.9,150.9,10.91
570.4,151.3,10.80
583.8,151.4,10.74
595.2,147.8,10.72
605.7,150.9,10.65
617.6,151.1,10.64
632.4,147.7,10.67
643.3,150.5,10.64
653.3,149.5,10.60
668.1,151.5,10.66
678.5,151.6,10.65
690.3,151.1,10.73
704.3,148.8,10.77
715.3,149.5,10.73
725.6,148.3,10.64
737.5,152.3,10.88
751.9,150.8,10.89
762.7,150.5,10.97
773.5,149.5,10.98
787.5,151.1,10.95
798.6,148.9,11.01
808.8,147.6,11.03
822.8,151.4,11.04
836.1,149.8,11.15
843.8,148.0,11.18
856.1,147.8,11.20
867.8,149.6,11.23
880.1,151.6,11.26
896.3,150.5,11.30
4.4,162.4,9.00
19.8,160.4,9.05
29.5,162.1,9.06
42.8,161.2,9.10
56.1,163.5,9.04
63.7,162.4,9.07
76.0,163.8,9.09
88.9,161.1,9.23
104.1,163.4,9.20
112.2,164.2,9.19
126.7,163.3,9.26
139.9,164.1,9.28
151.0,160.1,9.34
162.8,160.9,9.36
175.2,160.6,9.44
184.3,160.7,9.44
196.7,163.6,9.42
208.2,162.8,9.47
222.6,160.1,9.48
233.0,162.1,9.14
244.6,163.6,6.85
257.3,163.8,7.36
271.3,160.3,9.65
280.0,163.4,9.54
292.7,161.6,9.49
306.8,163.6,9.88
319.4,160.4,10.13
331.6,161.2,10.34
342.3,160.3,10.46
356.0,163.9,10.70
363.7,159.7,10.92
379.4,162.9,11.13
392.0,160.0,11.44
402.9,161.4,11.64
412.5,164.2,11.78
425.2,161.2,11.95
437.2,162.4,12.03
452.1,163.2,12.04
461.3,160.0,12.10
475.7,160.7,11.97
485.3,161.0,11.83
498.5,164.2,11.66
511.2,163.3,11.51
523.7,161.6,11.34
531.9,160.3,11.22
547.6,161.9,11.03
558.0,161.6,10.89
572.0,163.9,10.72
580.6,161.1,10.67
591.8,161.0,10.62
604.8,162.7,10.51
616.2,161.2,10.50
628.9,161.1,10.55
642.4,162.0,10.49
653.0,163.4,10.50
664.3,161.5,10.58
680.1,163.6,10.58
688.4,163.9,10.56
702.4,164.3,10.63
714.1,161.1,10.70
724.1,162.6,10.75
736.2,159.6,10.76
749.3,161.7,10.83
762.1,159.8,10.81
773.7,160.4,10.92
787.2,163.5,10.92
796.6,163.4,10.91
808.4,159.8,10.97
824.2,162.9,11.02
833.4,161.7,11.08
848.4,161.2,11.09
857.9,160.6,11.11
868.0,163.4,11.10
882.7,163.3,11.12
896.1,164.3,11.18
3.9,174.7,8.89
16.6,175.3,8.88
28.8,172.0,8.97
43.2,174.9,8.95
53.0,171.9,8.98
64.8,172.6,9.00
77.5,171.6,9.08
87.6,173.4,9.05
100.4,174.9,9.07
115.3,174.9,9.17
126.1,175.1,9.15
137.5,171.7,9.18
149.6,174.6,9.29
163.6,171.9,9.34
173.5,173.6,9.27
184.0,173.8,9.34
199.7,174.8,9.34
210.5,175.5,9.37
221.0,172.8,9.48
232.3,174.6,9.02
247.1,174.0,5.78
259.7,174.2,7.50
268.6,172.4,9.18
280.4,174.7,8.53
293.5,172.8,7.32
305.4,175.3,9.03
319.1,176.1,9.98
331.7,173.5,10.25
342.6,173.0,10.36
355.7,173.9,10.57
366.4,172.3,10.77
376.8,175.3,10.96
391.7,171.8,11.30
399.6,174.9,11.44
415.4,175.5,11.72
425.6,173.4,11.84
437.9,172.5,11.93
449.5,175.9,11.92
463.1,175.0,11.99
474.3,175.0,11.85
487.8,171.8,11.79
496.1,172.7,11.68
509.4,174.9,11.42
520.1,173.3,11.30
535.5,175.8,11.03
548.1,174.3,10.84
558.0,174.9,10.77
568.2,176.3,10.62
579.6,173.0,10.58
591.9,173.1,10.49
604.2,175.0,10.40
616.9,175.5,10.32
628.5,175.3,10.37
640.6,173.5,10.42
652.4,171.9,10.43
664.6,174.9,10.40
676.5,174.5,10.51
690.2,176.2,10.54
703.2,174.4,10.54
712.0,174.1,10.55
726.3,173.7,10.65
738.4,174.3,10.72
750.3,172.2,10.77
763.2,173.4,10.76
774.3,173.5,10.81
788.4,171.9,10.89
800.4,175.7,10.85
810.8,173.8,10.88
820.3,172.6,10.92
833.0,172.6,10.97
845.0,175.6,10.93
856.7,173.6,10.98
871.6,174.0,11.00
880.6,175.0,11.04
893.0,172.6,11.06
7.2,185.2,8.78
16.1,186.0,8.84
32.1,188.1,8.80
42.0,185.9,8.89
53.6,188.1,8.91
65.7,188.2,8.93
75.6,186.6,9.01
90.7,184.6,9.05
99.8,187.7,8.98
115.6,184.5,9.04
124.8,186.0,9.11
138.1,183.9,9.19
151.6,185.4,9.12
161.6,188.2,9.21
172.4,184.5,9.27
185.2,186.9,9.28
199.6,187.5,9.28
211.5,184.7,9.37
220.6,184.2,9.38
236.4,187.2,9.24
244.0,186.1,8.82
258.2,185.6,8.93
270.2,187.4,9.42
280.3,188.1,8.74
293.3,188.3,7.43
305.5,187.6,9.07
317.5,183.6,9.88
329.3,187.6,10.07
340.1,187.4,10.25
353.1,184.4,10.49
368.1,184.7,10.72
377.2,188.2,10.84
387.7,184.5,11.12
404.2,183.8,11.46
414.1,187.9,11.60
427.0,184.8,11.79
435.7,188.3,11.78
448.9,187.8,11.86
461.5,185.1,11.87
472.8,186.1,11.80
484.9,183.6,11.68
499.3,187.0,11.54
508.3,188.0,11.39
521.3,188.2,11.19
535.7,186.3,10.96
544.3,184.2,10.78
558.9,188.2,10.54
568.3,187.8,10.51
580.2,183.8,10.39
592.9,183.6,10.30
607.6,183.9,10.27
619.0,187.0,10.18
628.2,185.6,10.21
641.8,185.0,10.24
656.3,183.6,10.27
667.7,186.0,10.32
676.0,188.4,10.25
691.4,184.8,10.42
703.5,187.1,10.47
712.7,187.7,10.46
724.5,184.6,10.49
739.9,185.2,10.57
748.2,187.5,10.60
760.6,187.4,10.64
775.4,187.0,10.68
785.3,187.9,10.68
796.1,187.7,10.76
812.0,186.5,10.85
821.7,183.9,10.86
832.8,185.5,10.85
845.2,186.1,10.90
855.9,187.9,10.89
871.1,185.3,10.92
881.2,184.7,10.97
894.8,186.9,10.98
7.0,198.6,8.66
18.4,195.9,8.76
28.9,198.4,8.80
43.0,198.3,8.80
52.8,197.8,8.77
66.0,200.2,8.83
79.2,199.9,8.87
88.2,200.4,8.89
101.7,195.9,8.98
115.7,198.2,8.94
127.0,196.5,9.00
136.7,198.1,9.04
150.3,196.4,9.05
160.7,198.1,9.13
174.7,199.7,9.07
183.7,198.2,9.12
197.2,199.1,9.13
211.8,197.6,9.23
219.8,195.9,9.28
231.8,198.7,9.25
245.0,200.2,9.34
257.1,197.4,9.34
268.2,200.2,9.42
283.0,197.6,9.25
294.6,196.8,9.16
308.1,200.2,9.64
317.0,199.7,9.80
330.3,199.0,9.95
341.8,196.0,10.13
356.2,199.1,10.41
364.6,197.0,10.61
380.4,198.7,10.90
389.5,199.7,11.05
400.7,200.0,11.18
412.9,198.0,11.49
425.3,196.1,11.65
438.8,196.2,11.76
449.5,197.6,11.82
463.6,200.3,11.75
473.5,197.4,11.66
483.9,198.1,11.55
498.4,196.6,11.41
511.9,197.8,11.22
521.0,196.2,11.07
533.7,198.8,10.81
545.7,197.3,10.60
560.4,196.6,10.43
571.9,199.5,10.30
582.6,197.0,10.23
591.9,200.1,10.07
606.9,199.9,10.01
619.5,199.6,10.00
632.0,196.8,10.01
643.0,199.6,10.01
651.7,197.7,10.04
663.9,196.4,10.14
677.4,199.4,10.12
690.5,196.9,10.22
700.3,199.2,10.24
714.8,198.9,10.34
726.8,198.9,10.35
739.3,198.1,10.48
748.1,195.9,10.52
761.1,200.3,10.49
773.8,197.3,10.60
784.6,200.2,10.58
800.0,200.3,10.63
811.5,199.9,10.64
824.3,197.4,10.73
835.5,196.4,10.73
848.2,195.7,10.83
858.3,197.6,10.86
871.5,195.7,10.89
883.7,197.5,10.86
894.4,195.7,10.93
6.0,208.6,8.62
19.6,209.9,8.64
28.5,207.6,8.67
40.8,210.6,8.64
53.8,210.1,8.74
63.8,211.9,8.69
80.0,211.5,8.81
92.0,208.0,8.81
102.4,209.2,8.86
115.8,208.6,8.86
127.8,209.2,8.87
139.2,209.0,8.95
147.9,210.3,8.98
161.7,209.3,9.02
174.1,209.9,8.99
186.9,211.6,8.99
197.1,210.7,9.04
211.7,208.2,9.11
221.8,208.3,9.20
234.0,209.5,9.20
247.2,210.2,9.24
258.9,209.7,9.26
268.2,210.8,9.31
284.2,208.9,9.45
293.7,208.3,9.48
306.6,210.8,9.58
316.7,208.3,9.73
330.9,211.9,9.87
341.2,211.4,10.05
355.1,207.9,10.33
365.5,210.8,10.42
375.6,207.7,10.64
388.0,211.7,10.90
399.9,212.4,11.10
414.9,210.8,11.35
427.6,212.2,11.49
437.3,209.6,11.64
450.0,208.1,11.62
462.8,208.3,11.67
474.5,208.6,11.52
486.8,208.4,11.48
498.1,209.2,11.29
510.6,210.8,11.06
521.8,207.8,10.84
536.4,210.6,10.52
544.3,208.1,10.45
558.7,212.1,10.19
570.0,212.0,10.00
583.9,210.7,9.90
595.3,208.4,9.90
605.8,208.1,9.90
616.5,209.4,9.82
628.9,208.1,9.81
641.4,211.5,9.79
656.0,208.3,9.93
668.3,212.3,9.86
676.1,211.3,9.93
690.7,208.1,10.12
701.5,212.2,10.03
713.0,209.9,10.16
724.6,212.3,10.21
740.1,210.1,10.35
750.7,208.3,10.41
763.2,211.0,10.41
771.8,211.6,10.49
783.9,207.8,10.52
799.1,209.8,10.59
811.8,210.5,10.60
822.7,209.4,10.60
836.0,208.8,10.71
846.1,211.1,10.71
859.8,211.6,10.70
871.6,211.8,10.76
880.6,212.3,10.79
893.4,209.1,10.85
6.8,221.4,8.54
20.4,222.9,8.55
30.5,221.1,8.59
43.0,223.8,8.55
56.1,222.9,8.63
67.6,221.8,8.68
79.9,224.3,8.66
87.9,220.8,8.67
100.3,221.4,8.74
116.4,220.0,8.83
126.2,223.4,8.81
137.3,223.0,8.83
149.2,224.0,8.87
159.7,223.7,8.85
176.2,219.9,8.97
186.1,220.9,8.95
199.6,221.7,8.97
211.8,223.6,8.97
222.1,221.5,9.01
232.6,220.1,9.06
245.6,220.8,9.15
256.0,220.8,9.22
270.3,220.5,9.28
279.7,221.1,9.26
293.6,221.8,9.43
306.0,223.9,9.52
315.8,220.1,9.64
329.0,221.8,9.78
341.7,223.8,9.89
352.9,219.9,10.13
368.3,219.7,10.45
376.6,223.2,10.54
391.2,222.1,10.91
400.0,222.1,11.06
414.1,221.6,11.29
427.6,223.4,11.38
437.2,221.0,11.54
448.0,220.2,11.55
463.8,224.3,11.47
475.7,221.3,11.40
487.3,220.4,11.29
497.6,219.8,11.10
511.2,223.4,10.83
523.1,221.4,10.60
533.5,221.7,10.39
547.9,223.0,10.09
556.2,221.9,10.02
570.9,221.7,9.82
582.5,221.0,9.73
593.3,220.2,9.60
606.7,221.9,9.56
619.8,220.7,9.56
630.9,222.3,9.55
640.4,221.6,9.54
652.9,222.6,9.61
665.9,220.0,9.69
679.1,221.8,9.71
688.8,222.1,9.80
700.6,221.4,9.88
715.9,221.1,10.02
726.1,221.8,10.13
736.3,222.0,10.11
747.9,223.0,10.18
763.2,221.9,10.24
772.0,219.7,10.36
785.5,221.0,10.38
797.7,223.8,10.45
811.6,223.2,10.43
821.4,223.5,10.47
835.1,220.1,10.60
844.8,220.8,10.64
856.1,223.9,10.57
868.9,220.3,10.61
881.4,221.7,10.66
891.6,223.9,10.72
6.6,232.3,8.36
17.9,232.4,8.40
28.7,235.3,8.44
40.6,236.2,8.45
55.4,234.8,8.49
65.9,233.7,8.48
80.1,233.3,8.52
88.1,233.4,8.61
102.0,233.2,8.66
111.9,232.9,8.69
125.8,233.8,8.63
138.5,235.1,8.73
148.1,234.3,8.76
163.9,232.0,8.75
175.9,233.4,8.80
187.1,232.6,8.81
198.3,234.6,8.90
208.1,234.7,8.84
222.4,234.7,8.91
233.5,233.6,9.00
247.7,233.8,9.04
257.7,233.7,9.07
270.5,233.8,9.12
283.7,233.2,9.22
292.3,236.3,9.20
307.3,232.4,9.43
315.6,233.2,9.45
329.6,234.6,9.61
342.2,233.5,9.90
353.5,231.7,10.04
367.8,233.9,10.30
377.1,233.0,10.46
390.3,232.3,10.72
400.3,232.7,10.97
412.6,231.7,11.18
426.0,236.3,11.28
437.9,233.7,11.31
449.6,232.7,11.38
463.7,234.6,11.36
475.3,235.7,11.15
486.1,235.5,11.07
499.5,233.7,10.81
510.1,234.3,10.65
521.4,235.9,10.39
535.2,235.2,10.12
544.0,233.3,9.94
557.6,234.8,9.65
569.4,231.7,9.52
581.9,233.1,9.35
591.7,232.0,9.29
605.9,232.7,9.22
619.2,232.0,9.24
631.2,235.9,9.17
640.5,231.8,9.29
654.2,235.9,9.25
667.5,231.7,9.45
676.6,232.5,9.46
692.1,233.5,9.64
703.3,235.5,9.65
715.3,233.8,9.85
726.9,235.9,9.91
737.3,233.3,9.94
751.6,234.6,10.03
762.6,236.1,10.16
776.4,233.2,10.20
783.6,232.3,10.24
798.6,231.6,10.38
810.7,235.7,10.32
822.1,236.0,10.33
832.0,232.3,10.41
844.5,231.7,10.45
857.7,233.1,10.50
870.0,235.0,10.53
884.3,236.1,10.59
894.1,232.8,10.60
6.0,246.1,8.30
18.8,248.1,8.23
30.7,244.9,8.28
39.6,245.4,8.31
53.2,243.8,8.35
64.8,247.1,8.39
79.1,248.0,8.42
90.4,244.6,8.47
103.2,247.4,8.45
112.5,245.8,8.52
126.5,247.8,8.51
136.1,244.0,8.58
149.4,244.2,8.66
161.3,244.8,8.63
175.8,246.6,8.70
184.2,244.4,8.71
197.8,244.3,8.73
208.0,243.9,8.75
220.8,245.0,8.82
236.4,246.4,8.85
245.5,244.1,8.92
257.8,246.8,8.92
268.6,245.2,8.97
280.9,248.2,9.01
294.5,248.0,9.14
305.1,244.1,9.25
320.1,245.9,9.42
327.8,247.0,9.49
342.0,247.2,9.77
355.7,244.8,9.96
364.2,245.1,10.13
376.5,244.2,10.38
389.6,244.2,10.67
400.0,245.5,10.80
413.5,246.6,11.00
426.5,247.1,11.10
440.2,246.1,11.25
448.6,245.9,11.26
461.1,246.3,11.21
474.1,246.1,11.06
488.0,244.9,10.89
499.2,245.5,10.59
508.8,245.6,10.43
521.5,243.9,10.12
536.1,244.0,9.87
548.0,246.5,9.51
559.7,247.6,9.25
571.2,248.0,9.00
581.6,247.2,8.94
593.5,248.4,8.72
604.5,244.3,8.83
620.1,248.4,8.71
629.6,248.1,8.70
642.2,247.0,8.80
655.0,248.0,8.87
667.3,243.9,9.16
677.8,245.3,9.23
688.0,246.1,9.32
701.4,244.9,9.45
714.8,244.9,9.64
728.0,247.4,9.68
737.6,244.7,9.80
749.8,245.2,9.90
759.7,247.5,9.97
775.4,244.1,10.06
784.7,246.3,10.15
797.3,247.6,10.11
810.8,245.5,10.22
822.8,247.7,10.29
833.6,246.0,10.30
843.9,246.3,10.36
860.0,244.6,10.40
871.4,244.6,10.41
881.6,246.9,10.47
893.0,246.5,10.51
8.2,259.6,8.11
19.0,257.9,8.16
29.3,260.4,8.19
42.2,255.8,8.23
55.7,256.0,8.31
65.7,256.0,8.30
79.4,255.8,8.33
90.9,257.7,8.32
102.5,258.2,8.33
115.9,259.7,8.39
128.0,258.6,8.38
140.1,258.8,8.42
147.7,259.2,8.46
160.2,258.8,8.51
175.6,258.5,8.54
185.2,260.4,8.60
195.9,260.4,8.61
208.8,259.4,8.64
222.6,259.8,8.64
235.5,258.3,8.71
248.3,256.0,8.80
259.6,255.9,8.88
270.1,258.3,8.86
283.3,256.3,8.98
293.4,258.2,9.01
306.2,255.7,9.20
318.4,256.3,9.30
329.7,259.6,9.49
342.4,259.4,9.63
355.9,260.1,9.92
366.6,256.0,10.07
376.7,258.5,10.26
389.7,259.3,10.47
399.7,256.7,10.72
412.8,260.1,10.86
426.2,258.0,10.81
438.7,258.4,11.01
449.2,259.9,11.03
463.3,255.6,11.01
476.1,256.5,10.78
483.7,257.4,10.71
496.6,258.8,10.41
508.8,259.9,10.06
521.6,257.4,9.76
535.6,259.5,9.34
543.9,256.3,9.26
557.3,260.1,8.87
568.4,259.9,8.69
584.2,258.0,8.50
596.0,256.5,8.49
605.0,257.3,8.33
619.0,259.1,8.24
628.6,260.4,8.27
640.9,259.5,8.37
653.7,260.1,8.47
664.9,260.0,8.57
679.4,258.0,8.83
688.6,258.1,8.96
701.1,256.7,9.17
713.6,258.2,9.32
728.1,258.1,9.48
736.1,256.6,9.58
750.2,256.6,9.73
763.2,259.0,9.83
774.5,259.2,9.89
784.1,258.7,9.96
797.0,259.4,9.99
811.7,259.8,10.06
823.4,256.8,10.12
835.7,256.0,10.22
847.2,258.0,10.19
855.8,257.5,10.24
869.8,256.6,10.28
880.7,256.3,10.31
895.8,259.8,10.34
6.8,270.5,8.00
17.8,270.8,8.00
29.1,268.7,8.06
43.2,267.8,8.14
55.4,270.9,8.13
64.3,269.3,8.11
78.0,269.7,8.17
92.3,269.6,8.25
101.1,268.6,8.24
113.5,270.0,8.22
126.7,272.2,8.23
139.5,269.4,8.30
151.3,272.2,8.36
163.4,271.7,8.40
173.8,269.9,8.38
187.2,272.0,8.48
200.1,269.8,8.51
209.4,271.7,8.46
219.9,268.5,8.54
232.5,270.0,8.61
246.1,272.0,8.58
255.6,269.1,8.71
268.5,267.7,8.75
283.9,269.0,8.82
293.0,270.0,8.95
306.8,271.8,9.03
316.6,268.5,9.14
330.5,269.2,9.35
341.4,267.8,9.54
352.4,268.3,9.78
364.5,270.9,9.94
377.3,272.3,10.17
392.0,268.6,10.47
400.8,271.4,10.54
412.8,272.1,10.72
425.8,269.2,9.50
440.3,270.0,10.54
448.2,269.6,10.85
462.3,269.4,10.81
474.8,271.5,10.57
484.8,269.9,10.37
497.7,268.0,10.16
512.2,272.1,9.58
519.9,269.9,9.50
534.5,270.7,8.98
543.8,272.1,8.72
557.8,269.8,8.45
569.5,268.1,8.27
580.7,268.1,8.10
594.8,271.9,7.80
607.4,269.1,7.85
616.3,269.1,7.81
630.4,272.3,7.69
640.5,269.8,7.95
655.6,268.7,8.10
668.1,268.1,8.33
676.8,268.3,8.49
690.0,269.4,8.63
704.0,271.8,8.76
715.6,268.4,9.05
725.9,270.6,9.18
736.1,272.3,9.31
750.5,272.3,9.51
762.4,269.7,9.64
775.2,267.7,9.78
785.9,270.5,9.76
795.8,270.2,9.84
811.5,272.3,9.92
824.0,268.8,10.00
833.2,269.4,10.00
845.7,270.0,10.12
857.4,268.8,10.17
871.2,267.9,10.15
881.0,271.3,10.14
896.0,271.0,10.24
7.7,282.8,7.86
20.0,280.6,7.92
30.1,281.0,7.94
40.7,282.7,7.90
55.1,282.6,8.02
66.6,283.0,8.01
79.3,282.8,8.08
91.8,283.3,8.01
100.0,283.4,8.12
112.5,283.6,8.06
125.6,280.8,8.21
136.1,281.4,8.23
150.5,283.7,8.20
160.1,281.1,8.27
173.8,284.4,8.26
185.7,282.5,8.29
197.3,281.0,8.34
212.2,281.4,8.43
221.6,281.7,8.46
234.9,281.2,8.43
248.0,281.1,8.55
259.8,281.4,8.56
268.0,283.2,8.56
282.7,279.8,8.70
295.1,280.9,8.78
304.2,280.8,8.97
316.6,280.4,9.04
329.4,281.1,9.25
341.8,282.4,9.46
354.6,279.8,9.65
366.8,282.1,9.86
379.9,282.5,10.13
390.1,284.0,10.32
403.1,282.9,10.51
413.8,282.4,10.67
426.3,280.1,10.42
439.3,280.7,10.65
448.5,283.2,10.70
463.9,282.6,10.54
472.7,282.7,10.34
486.9,283.9,9.95
500.2,282.6,9.62
509.7,282.8,9.40
523.5,282.7,8.96
532.8,283.9,8.56
546.5,279.9,8.37
556.0,283.6,7.94
570.1,281.0,7.73
582.2,282.7,7.40
592.3,282.0,7.35
604.4,283.3,7.19
615.6,279.9,7.33
632.0,279.8,7.44
642.7,282.2,7.40
654.3,284.3,7.43
665.3,280.0,7.80
676.5,282.4,7.97
688.5,282.8,8.23
701.9,281.3,8.53
716.0,282.0,8.70
727.7,282.2,8.91
740.0,280.1,9.15
751.9,282.6,9.29
762.2,282.4,9.42
773.7,283.2,9.51
787.4,282.2,9.65
797.1,280.9,9.76
811.6,284.3,9.72
823.8,283.0,9.84
836.1,283.5,9.90
847.0,282.8,9.97
858.4,281.7,9.95
870.2,280.0,10.05
880.8,282.9,10.06
893.2,284.0,10.04
4.2,296.3,7.66
17.6,292.0,7.78
32.3,293.7,7.77
42.3,295.3,7.80
55.2,292.2,7.89
68.4,291.7,7.91
75.9,293.7,7.88
91.5,293.2,7.97
103.0,296.2,7.95
114.6,292.6,7.97
125.5,295.3,8.02
136.9,292.4,8.08
151.3,294.5,8.03
162.6,294.3,8.11
172.8,294.0,8.13
186.2,292.1,8.24
197.2,295.0,8.17
208.7,292.1,8.25
220.1,295.3,8.30
232.8,294.1,8.29
243.7,294.5,8.37
257.4,293.7,8.42
269.8,293.9,8.47
283.1,295.4,8.58
291.9,292.2,8.67
304.2,292.9,8.83
316.0,293.3,8.93
330.8,296.1,9.15
342.7,294.7,9.33
352.9,294.8,9.51
363.7,294.8,9.73
376.0,293.5,9.93
391.3,296.0,10.25
401.8,293.5,10.37
411.7,292.9,10.52
425.9,293.6,10.60
436.4,292.5,10.57
449.0,296.1,10.49
462.2,293.6,10.27
476.3,293.0,10.04
486.4,291.8,9.80
497.0,293.9,9.46
511.2,295.3,8.93
521.4,295.0,8.55
535.5,295.4,8.04
545.0,295.8,7.70
557.2,292.8,7.53
571.6,292.1,7.13
581.1,294.4,6.91
593.9,293.4,6.74
604.7,294.1,6.63
620.0,293.6,6.64
632.2,291.6,6.87
642.3,294.3,6.82
655.4,295.8,7.02
666.6,292.6,7.35
676.4,294.3,7.52
689.0,295.9,7.74
703.3,294.1,8.17
715.7,294.7,8.37
723.9,295.7,8.52
738.7,294.5,8.82
751.3,292.4,9.12
759.9,293.3,9.22
774.6,293.1,9.32
785.7,296.3,9.44
796.4,294.3,9.56
810.9,294.0,9.65
821.1,292.4,9.72
834.1,295.1,9.76
847.2,293.7,9.77
860.3,293.3,9.89
869.3,295.0,9.84
882.8,294.8,9.91
891.8,294.3,9.96
6.1,305.4,7.53
15.6,303.6,7.59
28.1,305.4,7.63
41.5,305.7,7.67
54.1,304.9,7.70
64.5,306.8,7.75
78.7,304.0,7.82
88.4,304.7,7.77
103.7,307.9,7.74
114.5,303.6,7.89
123.7,308.0,7.83
136.5,305.4,7.86
149.2,306.6,7.88
163.5,306.6,7.94
173.6,307.1,7.94
186.0,305.8,8.06
196.0,304.6,8.07
208.3,304.8,8.07
223.7,305.3,8.14
234.3,304.5,8.14
244.1,305.6,8.25
259.5,306.0,8.26
267.9,304.4,8.39
282.8,305.7,8.46
292.9,307.2,8.57
307.4,306.2,8.68
316.7,306.2,8.81
330.3,307.2,9.01
342.2,306.5,9.27
355.3,306.2,9.43
365.9,304.6,9.65
377.7,306.6,9.93
390.0,306.2,10.12
401.7,306.9,10.21
415.2,306.7,10.37
426.5,307.8,10.33
439.5,306.8,10.33
451.5,306.0,10.21
462.3,307.3,10.02
473.8,305.4,9.78
483.9,303.9,9.53
499.1,305.8,8.98
507.8,308.3,8.55
521.1,308.0,8.06
536.1,307.1,7.52
547.0,304.4,7.31
558.4,306.9,6.83
569.4,304.1,6.64
581.6,305.6,6.31
592.7,304.4,6.19
606.6,305.8,5.96
617.5,307.8,5.93
628.5,306.9,6.04
644.1,305.3,6.34
654.2,307.5,6.44
664.7,305.4,6.77
676.9,304.4,7.16
691.4,304.6,7.47
700.5,308.4,7.59
712.2,307.6,7.96
723.7,305.0,8.26
738.4,306.5,8.57
748.2,306.8,8.72
762.6,307.4,8.99
774.5,304.4,9.19
784.5,308.2,9.26
796.1,306.4,9.39
808.9,303.6,9.50
823.0,307.8,9.49
834.2,305.5,9.57
844.2,307.8,9.61
856.4,305.8,9.66
868.0,305.7,9.67
880.5,308.1,9.75
895.5,307.2,9.75
5.3,319.0,7.41
19.6,319.2,7.43
30.7,319.6,7.44
40.9,318.2,7.53
54.6,316.7,7.56
67.4,318.8,7.58
75.9,319.2,7.61
91.7,319.0,7.57
102.8,315.9,7.73
111.8,317.3,7.72
124.4,316.5,7.69
139.5,318.7,7.69
150.5,318.5,7.78
163.8,318.9,7.79
174.6,318.2,7.80
188.3,316.8,7.85
197.2,316.4,7.96
210.1,317.5,7.93
224.0,317.2,7.98
233.9,319.1,7.97
243.9,319.0,8.03
258.3,315.7,8.13
268.5,319.6,8.19
281.8,316.7,8.28
294.6,316.4,8.44
306.4,319.9,8.50
315.8,318.6,8.65
331.0,317.5,8.98
343.4,318.9,9.18
353.2,316.1,9.34
365.1,318.5,9.52
380.3,320.4,9.83
390.7,318.4,9.96
401.0,318.0,10.08
412.4,320.0,10.19
426.8,318.9,10.22
437.7,319.4,10.19
448.1,317.7,10.06
462.1,317.8,9.81
474.8,319.5,9.41
484.5,320.3,9.09
499.7,317.1,8.65
508.2,316.2,8.26
522.3,317.3,7.72
532.1,319.9,7.13
545.2,317.7,6.79
557.8,316.2,6.38
568.1,318.4,6.00
580.0,317.7,5.71
592.0,317.3,5.56
604.4,318.4,5.36
618.7,319.6,5.30
631.3,320.1,5.43
641.8,316.6,5.77
652.5,315.9,5.98
663.7,317.7,6.20
678.8,316.6,6.73
689.1,316.0,7.05
702.1,318.8,7.29
712.4,316.6,7.68
724.8,319.3,7.91
738.3,320.1,8.24
751.3,320.1,8.56
763.2,316.7,8.82
771.9,316.7,8.95
785.6,315.6,9.06
798.9,318.5,9.22
809.7,319.1,9.31
820.3,317.3,9.39
835.2,318.3,9.46
848.3,318.3,9.45
858.0,317.0,9.51
870.1,315.9,9.54
881.4,316.2,9.61
892.9,319.0,9.56
8.3,329.2,7.25
19.3,332.3,7.25
31.3,327.9,7.33
41.9,331.6,7.31
53.7,329.8,7.37
64.0,330.0,7.38
76.6,330.6,7.37
88.3,332.3,7.41
103.4,332.3,7.49
115.4,328.1,7.58
124.8,332.4,7.46
138.8,329.7,7.56
149.2,331.0,7.55
163.2,328.9,7.65
176.2,332.4,7.68
187.6,329.4,7.73
199.3,328.7,7.78
208.4,330.8,7.80
224.2,331.7,7.77
234.6,328.7,7.87
247.1,328.3,7.96
257.8,331.6,7.97
271.7,332.1,8.09
283.0,328.1,8.17
291.9,330.3,8.24
305.1,329.5,8.40
317.0,328.9,8.65
328.7,328.2,8.85
340.3,332.1,8.96
354.5,330.4,9.29
366.1,328.0,9.48
377.2,330.1,9.67
392.3,330.1,9.86
402.1,329.1,9.96
412.1,330.8,10.00
424.7,329.1,10.06
439.9,328.9,9.97
450.6,331.8,9.74
464.1,329.7,9.41
474.3,327.6,9.26
485.0,330.0,8.79
496.1,329.3,8.35
512.2,328.3,7.75
522.8,331.1,7.18
533.9,332.2,6.62
545.3,327.9,6.28
558.0,330.9,5.67
567.9,331.1,5.33
579.7,330.5,5.14
594.5,332.2,4.72
607.0,330.3,4.75
618.4,330.9,4.71
630.8,331.6,4.80
639.7,332.0,5.00
653.8,327.8,5.52
667.4,329.4,5.85
679.3,327.8,6.28
688.5,330.5,6.47
700.2,330.4,6.86
714.4,329.9,7.40
724.8,331.8,7.64
739.5,330.9,8.01
748.7,329.2,8.28
761.3,331.3,8.52
771.7,332.0,8.68
786.3,331.6,8.81
798.2,331.2,9.03
809.0,332.2,9.08
824.3,330.2,9.24
834.4,330.0,9.29
846.9,330.3,9.31
857.9,329.3,9.35
870.9,328.1,9.45
883.5,328.6,9.47
894.5,330.4,9.41
8.4,340.7,7.14
20.3,343.4,7.08
27.8,339.8,7.19
43.8,343.8,7.17
52.9,343.8,7.18
67.0,340.1,7.29
77.3,341.8,7.28
89.6,343.0,7.31
104.1,339.7,7.38
116.3,343.8,7.35
124.5,340.0,7.41
139.2,342.5,7.36
148.5,343.7,7.37
161.5,340.9,7.48
176.0,343.9,7.48
183.9,340.6,7.50
197.6,343.6,7.54
208.5,340.5,7.58
222.9,341.3,7.71
234.9,342.1,7.71
243.6,340.9,7.75
255.7,344.4,7.78
269.4,342.8,7.94
281.8,343.0,8.04
292.1,343.1,8.15
307.8,340.6,8.34
317.7,343.0,8.51
327.9,340.1,8.66
344.2,343.5,8.93
352.0,341.1,9.11
364.4,342.3,9.34
376.6,344.2,9.51
390.5,342.4,9.73
404.4,342.7,9.84
414.3,341.4,9.88
425.3,343.6,9.80
438.2,341.0,9.79
448.1,341.9,9.55
461.5,343.5,9.22
472.0,344.3,8.90
483.9,340.3,8.54
500.2,340.5,7.80
509.5,340.5,7.42
521.3,342.4,6.79
533.6,344.1,6.17
547.2,341.4,5.71
555.6,343.4,5.30
569.0,343.3,4.80
584.0,340.6,4.57
591.8,343.3,4.25
606.8,339.8,4.33
618.0,341.9,4.26
628.7,342.9,4.31
639.9,344.3,4.51
651.8,342.0,4.88
664.5,342.6,5.20
676.6,339.7,5.77
692.3,341.5,6.26
701.2,340.3,6.62
714.9,342.6,7.03
725.8,343.8,7.34
740.0,343.1,7.79
752.1,343.7,8.04
762.6,341.6,8.36
772.1,342.1,8.44
787.2,340.6,8.73
799.0,343.5,8.80
809.2,344.0,8.93
821.5,343.9,9.02
832.9,343.7,9.00
845.7,339.9,9.17
859.4,342.9,9.18
867.8,340.4,9.28
882.8,341.8,9.21
894.2,343.6,9.24
6.2,354.0,6.92
18.4,355.6,6.96
31.0,355.0,6.95
41.2,355.1,6.95
52.8,354.7,7.05
64.4,353.0,7.02
76.6,356.1,7.01
91.2,355.3,7.07
101.3,352.3,7.18
112.7,352.0,7.20
124.4,351.9,7.24
135.8,356.4,7.20
150.4,353.9,7.26
162.4,352.1,7.35
175.7,354.0,7.36
187.2,354.8,7.33
199.2,353.0,7.45
209.0,354.0,7.43
222.5,352.1,7.47
235.9,353.1,7.61
246.7,353.4,7.62
259.0,356.4,7.69
271.9,356.4,7.78
282.0,352.7,7.94
292.8,353.6,8.03
304.4,352.1,8.21
317.7,355.1,8.39
332.3,353.3,8.60
341.1,356.2,8.74
355.1,353.8,9.09
367.7,354.0,9.29
377.1,352.1,9.42
388.8,352.8,9.65
399.8,355.6,9.62
416.3,354.9,9.68
426.6,355.1,9.67
436.3,356.0,9.53
452.0,351.9,9.31
463.3,352.4,8.97
475.0,353.7,8.54
484.9,352.4,8.16
499.7,352.5,7.49
509.8,354.6,7.02
522.5,353.0,6.40
534.8,356.0,5.78
546.4,353.0,5.35
556.5,355.9,4.77
568.3,351.7,4.51
581.3,355.0,4.08
593.7,356.1,3.82
605.3,352.4,3.76
616.9,353.2,3.84
629.1,352.3,4.00
642.5,354.7,4.18
653.8,355.3,4.47
664.0,351.6,4.94
675.7,355.3,5.22
692.0,351.8,5.92
704.0,352.6,6.43
712.5,354.3,6.65
726.2,355.1,7.14
739.7,353.1,7.58
750.6,356.0,7.82
759.7,353.9,8.00
773.1,355.9,8.25
785.6,356.0,8.47
796.1,356.3,8.59
811.8,355.6,8.78
820.4,351.9,8.80
834.0,351.6,8.96
844.2,355.4,8.91
857.9,351.9,9.00
867.6,354.5,8.99
880.2,353.5,9.13
894.1,354.4,9.09
3.6,363.7,6.76
20.3,366.7,6.73
29.3,368.2,6.72
43.9,365.7,6.85
54.0,363.8,6.84
67.5,366.6,6.88
80.1,367.7,6.87
92.1,366.0,6.95
100.3,367.0,6.92
111.9,366.2,6.94
128.1,368.3,7.02
136.4,365.9,7.04
151.9,367.3,7.05
163.7,364.4,7.13
171.7,364.8,7.19
184.0,365.0,7.22
196.1,368.1,7.16
211.3,365.3,7.27
221.2,366.2,7.30
233.7,366.1,7.32
246.5,364.8,7.45
257.4,364.1,7.52
270.6,363.7,7.62
284.0,365.7,7.73
295.1,366.9,7.91
303.8,368.4,7.96
318.7,365.8,8.31
330.1,365.8,8.51
340.0,367.1,8.70
353.6,366.0,8.92
365.5,366.6,9.14
379.1,366.7,9.29
391.3,366.2,9.44
404.1,364.6,9.59
413.2,367.1,9.54
424.1,366.5,9.48
438.0,368.1,9.20
450.8,364.1,9.04
460.4,367.7,8.68
473.2,364.5,8.33
484.6,366.6,7.82
496.1,364.4,7.32
507.8,366.9,6.74
522.6,366.4,6.06
534.9,368.1,5.41
547.1,366.3,4.84
558.3,364.8,4.45
570.5,364.4,4.02
583.4,367.7,3.63
592.4,365.4,3.54
607.7,366.8,3.38
619.9,367.4,3.42
629.6,367.8,3.46
642.4,366.6,3.80
652.9,366.7,4.11
666.3,367.2,4.57
677.9,367.2,5.06
691.2,367.6,5.57
704.3,364.8,6.10
712.4,366.9,6.36
723.9,368.0,6.80
735.9,366.0,7.22
747.7,366.0,7.53
763.1,365.9,7.94
773.1,366.6,8.12
788.1,364.7,8.39
795.9,368.2,8.40
809.0,367.4,8.48
823.3,364.3,8.67
832.4,367.2,8.74
844.1,368.4,8.70
856.7,366.6,8.76
869.2,367.8,8.82
881.4,366.5,8.91
895.2,365.8,8.96
5.2,379.3,6.47
18.0,376.2,6.55
31.6,376.8,6.65
44.3,378.9,6.64
56.4,378.7,6.70
65.4,379.9,6.66
80.3,376.5,6.72
89.1,379.3,6.75
103.5,376.9,6.79
113.1,379.6,6.75
126.9,377.8,6.81
137.4,377.1,6.86
149.8,379.1,6.93
164.2,377.3,6.98
175.9,377.2,6.98
186.8,378.9,7.01
197.9,378.9,6.98
209.8,376.0,7.15
224.2,376.4,7.14
232.4,377.1,7.19
248.1,376.5,7.31
255.7,378.6,7.35
268.9,378.3,7.41
283.9,377.5,7.64
296.3,375.8,7.79
305.9,380.3,7.89
317.2,377.9,8.13
331.0,376.9,8.36
341.5,379.8,8.61
355.5,376.7,8.85
365.7,379.0,9.00
375.6,376.5,9.17
388.1,375.8,9.33
400.5,378.8,9.34
414.8,378.0,9.31
427.5,379.9,9.19
438.4,376.8,9.11
448.3,375.7,8.89
463.4,378.4,8.33
472.4,376.3,8.05
485.5,378.4,7.45
498.4,379.6,6.92
512.1,379.3,6.21
520.0,379.1,5.85
535.9,376.4,5.19
548.3,375.7,4.59
559.7,378.4,4.09
568.5,376.1,3.83
583.5,379.0,3.32
594.1,375.7,3.26
608.1,379.2,3.07
616.6,378.0,3.10
630.5,379.1,3.32
641.4,377.8,3.53
651.9,377.2,3.87
664.8,376.2,4.31
676.7,377.0,4.76
691.8,376.9,5.42
700.3,378.2,5.74
713.9,377.6,6.29
723.7,378.6,6.58
735.8,377.7,7.01
747.7,376.9,7.34
760.3,378.9,7.63
774.2,379.0,7.93
787.3,377.4,8.13
798.6,377.6,8.22
808.0,376.4,8.32
824.2,376.0,8.51
834.3,376.5,8.56
846.3,379.9,8.53
860.3,376.0,8.64
867.6,379.3,8.64
883.1,378.4,8.68
892.7,377.2,8.81
7.9,390.1,6.36
18.2,392.1,6.34
30.4,392.0,6.34
39.9,392.1,6.37
54.0,392.1,6.40
65.5,389.3,6.51
79.8,391.7,6.48
88.5,390.6,6.49
100.3,390.0,6.60
114.0,388.9,6.60
123.9,389.3,6.62
137.7,389.6,6.66
150.1,392.0,6.66
159.8,391.2,6.68
173.5,391.3,6.73
187.0,388.4,6.86
197.3,390.9,6.88
210.4,389.4,6.90
221.4,388.2,6.93
232.6,390.5,6.99
246.3,390.4,7.14
257.0,390.3,7.17
271.8,389.4,7.38
280.4,388.5,7.44
294.9,389.9,7.65
306.9,388.5,7.83
319.7,391.2,8.04
331.9,389.7,8.28
340.0,388.6,8.42
351.8,391.7,8.60
367.3,391.9,8.87
378.5,390.8,9.02
391.6,387.7,9.22
402.6,391.0,9.14
413.8,392.3,9.10
427.4,391.5,8.93
437.1,389.8,8.80
450.4,388.6,8.52
462.4,390.4,8.11
472.9,390.2,7.80
487.9,388.4,7.18
498.5,392.2,6.68
509.0,389.5,6.16
520.4,388.4,5.71
534.2,388.8,4.97
544.3,391.0,4.47
559.5,390.9,3.86
569.1,387.7,3.60
584.3,391.7,3.12
594.5,388.2,3.02
607.8,388.7,2.94
618.7,388.7,3.03
630.1,389.6,3.12
642.3,389.0,3.42
654.1,391.5,3.77
664.2,390.2,4.11
678.1,390.2,4.61
687.8,391.8,5.03
702.5,392.4,5.60
715.9,390.6,6.17
728.4,388.4,6.65
738.0,392.3,6.84
748.6,390.1,7.22
761.5,391.0,7.51
772.5,387.8,7.69
786.0,388.2,7.92
799.7,390.5,8.10
809.3,388.6,8.23
820.4,388.9,8.31
835.1,389.3,8.31
844.6,388.4,8.43
856.6,387.7,8.47
872.2,390.9,8.52
883.6,390.5,8.54
895.2,391.5,8.57
3.9,401.5,6.19
19.4,401.5,6.17
28.5,402.5,6.23
39.7,399.8,6.27
53.5,402.2,6.30
67.4,403.6,6.28
79.2,404.0,6.31
88.3,403.3,6.35
103.4,402.6,6.36
113.4,399.7,6.44
128.2,399.7,6.52
140.1,400.8,6.48
151.6,402.5,6.46
160.0,400.5,6.59
174.3,404.1,6.56
187.7,401.4,6.65
196.7,400.1,6.70
211.7,404.4,6.66
224.0,404.4,6.73
233.6,402.8,6.78
247.5,402.6,6.94
259.8,402.5,7.02
268.5,404.2,7.09
282.8,401.4,7.30
296.3,401.1,7.54
308.0,404.2,7.66
316.5,401.8,7.89
328.5,401.2,8.11
343.6,401.0,8.40
351.9,402.3,8.50
365.1,401.5,8.80
378.8,400.3,8.91
388.8,403.0,8.96
402.6,403.2,8.96
414.0,403.7,8.90
428.3,400.3,8.79
439.5,399.8,8.57
450.9,401.7,8.29
460.1,403.7,7.93
475.6,401.7,7.41
483.9,400.5,7.13
496.6,400.5,6.59
511.4,400.7,5.88
522.9,401.3,5.36
532.3,402.8,4.96
547.5,400.8,4.25
559.4,403.7,3.76
572.3,400.6,3.40
583.3,403.7,3.12
596.1,401.7,2.90
604.5,404.2,2.86
617.3,403.6,2.92
632.2,403.5,3.08
641.8,403.3,3.35
656.3,399.7,3.73
665.1,400.1,4.11
676.6,401.8,4.47
687.7,403.3,4.96
701.8,401.8,5.51
713.7,401.4,5.99
724.0,403.8,6.30
737.5,400.1,6.78
751.3,401.3,7.09
761.9,404.1,7.31
775.5,400.3,7.57
787.1,399.7,7.83
799.0,404.0,7.85
809.2,403.8,7.91
820.6,402.9,8.06
834.2,403.5,8.09
847.0,400.1,8.26
860.2,401.6,8.30
870.3,400.3,8.31
880.7,401.1,8.34
895.2,400.2,8.40
5.5,415.0,5.96
20.4,415.7,5.90
31.0,411.8,6.09
41.4,411.8,6.07
55.1,413.8,6.07
66.2,413.5,6.13
76.8,412.0,6.20
91.4,413.1,6.18
99.9,414.7,6.12
112.6,413.7,6.14
125.0,411.6,6.20
137.5,413.0,6.22
149.9,414.5,6.27
159.7,413.8,6.35
173.6,415.4,6.31
185.4,413.7,6.46
198.8,415.5,6.44
210.6,411.7,6.52
223.2,413.4,6.55
235.0,411.9,6.70
244.0,416.0,6.67
256.0,412.2,6.85
268.9,414.0,6.99
279.7,415.3,7.08
292.2,414.8,7.28
307.6,416.0,7.56
318.2,414.5,7.75
331.1,412.4,8.05
344.4,416.1,8.21
355.6,413.0,8.52
368.1,412.6,8.65
379.3,413.4,8.80
389.3,414.2,8.77
403.2,412.4,8.84
411.6,412.3,8.75
426.3,411.8,8.63
436.2,413.9,8.33
449.5,413.4,8.08
462.5,412.2,7.69
473.0,414.4,7.30
485.2,415.9,6.81
498.4,412.0,6.33
510.7,416.0,5.70
523.3,416.1,5.19
536.3,411.7,4.71
547.4,416.1,4.26
556.1,414.6,3.86
572.0,414.2,3.45
582.5,412.9,3.22
595.5,411.7,2.95
604.4,416.0,2.91
617.3,414.8,2.99
629.1,414.5,3.08
639.8,412.7,3.30
652.7,412.3,3.60
665.8,414.0,4.13
676.3,415.9,4.46
691.3,414.9,5.03
702.5,414.8,5.43
715.6,415.9,5.92
725.4,413.9,6.18
737.2,412.1,6.58
747.8,415.7,6.87
760.5,414.9,7.09
775.0,412.2,7.46
786.4,411.8,7.59
797.1,413.9,7.69
811.0,413.0,7.79
820.9,414.0,7.85
832.8,415.6,7.89
845.1,414.3,8.00
856.9,414.5,7.99
870.0,416.1,8.10
883.3,413.4,8.14
894.4,414.2,8.17
8.1,425.9,5.78
17.1,427.5,5.74
28.7,428.0,5.80
41.3,426.2,5.82
52.4,427.9,5.83
67.3,426.4,5.85
75.8,426.7,5.85
89.8,425.2,5.95
101.1,424.5,5.87
113.6,425.9,5.78
124.2,426.4,5.67
137.8,427.8,5.70
148.3,423.7,5.96
163.5,424.9,6.06
175.9,425.7,6.17
185.9,425.8,6.20
198.6,426.3,6.21
209.2,425.8,6.33
221.5,425.5,6.34
232.3,426.7,6.39
244.5,426.6,6.58
260.0,425.5,6.74
269.3,426.1,6.81
280.2,426.6,6.95
291.7,424.6,7.20
304.0,426.3,7.36
316.2,426.5,7.57
328.6,428.1,7.83
341.8,425.9,8.09
351.7,424.2,8.25
364.7,425.1,8.50
379.7,425.6,8.55
390.7,424.9,8.62
400.6,425.2,8.66
413.0,425.0,8.48
425.3,426.0,8.36
438.5,424.7,8.15
450.3,426.2,7.74
461.9,426.2,7.40
472.5,426.3,7.06
486.0,427.2,6.61
496.5,427.6,6.21
511.8,424.7,5.62
520.8,427.0,5.24
536.0,426.6,4.64
547.6,426.3,4.22
558.8,427.1,3.90
572.0,424.4,3.48
580.3,428.0,3.31
594.1,426.2,3.15
604.4,424.7,3.01
617.2,423.9,3.03
628.3,427.7,3.26
641.5,425.5,3.50
656.4,427.8,3.83
664.5,426.3,4.08
677.4,423.8,4.52
692.2,424.0,5.08
703.9,427.8,5.42
714.6,423.6,5.84
724.7,427.0,6.08
737.9,424.9,6.45
751.2,424.9,6.79
764.4,427.5,7.01
771.9,426.2,7.16
783.6,424.2,7.33
796.2,426.7,7.47
810.6,424.4,7.57
822.7,425.4,7.64
834.6,426.2,7.70
846.6,425.9,7.84
860.4,425.5,7.82
872.3,425.7,7.86
882.5,424.4,7.99
893.7,428.3,7.92
4.5,439.8,5.47
17.7,436.0,5.60
28.3,439.6,5.54
40.5,437.5,5.57
53.7,439.4,5.64
68.3,439.2,5.65
77.0,436.5,5.64
91.2,436.8,5.61
100.0,439.5,5.41
112.3,436.0,5.28
126.0,437.6,4.98
139.9,439.9,4.97
148.6,436.4,5.38
163.7,437.5,5.73
175.0,438.5,5.85
187.4,439.1,6.00
200.0,438.9,6.00
208.9,435.9,6.11
220.6,438.6,6.13
231.8,437.1,6.29
246.6,438.1,6.43
255.7,438.8,6.44
268.4,438.7,6.59
283.7,436.7,6.86
291.7,436.8,7.00
304.3,435.9,7.27
317.7,435.8,7.57
331.2,436.7,7.78
344.3,438.9,7.96
356.1,437.4,8.16
364.1,439.4,8.25
377.5,438.3,8.38
391.7,438.6,8.36
403.1,436.9,8.43
411.8,439.5,8.22
426.7,438.6,8.09
440.2,439.7,7.71
450.9,440.3,7.52
461.8,436.4,7.28
476.2,436.4,6.75
488.3,436.7,6.33
496.8,440.4,6.00
507.9,439.9,5.66
519.8,436.3,5.18
534.8,440.1,4.66
543.7,436.5,4.36
555.8,437.9,4.09
569.8,436.9,3.68
583.7,439.9,3.49
594.3,438.5,3.29
607.3,437.6,3.20
619.3,439.0,3.31
631.1,437.5,3.39
640.5,436.4,3.56
652.6,438.9,3.85
667.2,440.0,4.25
680.0,437.1,4.69
691.4,436.2,5.05
701.3,439.1,5.39
712.4,437.6,5.69
724.4,437.3,6.06
736.9,440.2,6.37
749.3,437.3,6.64
760.4,438.4,6.79
772.4,438.1,6.98
784.8,438.6,7.12
798.8,438.9,7.30
810.8,437.1,7.38
821.4,435.6,7.45
834.5,439.2,7.56
847.0,440.1,7.59
859.9,438.9,7.66
868.0,438.4,7.61
880.1,436.5,7.71
895.8,436.7,7.75
5.6,450.2,5.28
19.6,451.5,5.34
30.2,452.0,5.34
43.2,449.8,5.40
53.5,449.3,5.46
64.1,449.7,5.39
79.3,451.4,5.35
89.8,448.5,5.31
101.4,451.2,4.80
114.1,447.8,4.48
124.0,450.6,3.98
135.7,449.9,4.00
151.6,451.7,4.53
161.2,448.8,5.14
173.0,452.1,5.42
188.4,450.8,5.74
198.6,449.1,5.83
208.2,451.5,5.91
223.3,450.3,6.00
235.8,449.1,6.12
244.4,452.3,6.09
259.5,447.7,6.39
272.3,448.3,6.57
284.4,450.2,6.72
292.9,449.2,6.85
305.6,450.7,7.11
315.8,450.6,7.36
331.8,450.2,7.57
340.2,449.5,7.83
355.0,449.0,8.00
365.3,449.7,8.10
376.0,450.4,8.14
389.0,447.9,8.25
400.1,450.9,8.15
414.1,451.3,8.01
427.3,448.5,7.87
440.2,450.1,7.49
451.4,452.3,7.23
462.1,448.0,7.01
472.6,449.4,6.65
484.7,452.1,6.33
496.4,452.2,5.89
508.9,452.0,5.54
520.8,447.8,5.15
533.9,449.7,4.72
545.8,449.3,4.40
556.5,451.5,4.12
572.0,451.8,3.87
581.6,448.9,3.66
594.8,448.2,3.46
607.1,449.9,3.44
618.3,450.1,3.51
629.0,451.2,3.61
641.4,451.4,3.81
651.8,448.8,3.99
664.5,449.0,4.33
677.4,448.6,4.69
689.3,450.9,5.02
701.0,451.8,5.33
713.7,450.7,5.72
724.6,449.4,6.00
738.3,448.1,6.28
751.3,448.7,6.49
759.8,450.6,6.66
775.1,451.4,6.87
788.3,451.6,6.97
799.2,448.8,7.14
810.5,449.5,7.15
823.7,452.3,7.26
832.9,447.8,7.38
844.7,451.8,7.35
858.9,449.2,7.42
872.4,451.2,7.42
880.1,450.2,7.51
894.9,451.2,7.52
8.1,464.0,5.03
15.7,461.6,5.05
32.2,461.1,5.12
43.5,463.3,5.13
53.9,462.8,5.18
67.3,463.0,5.14
78.4,462.8,5.09
91.7,461.2,4.80
100.2,460.2,4.48
114.6,460.3,3.57
127.7,463.3,2.89
137.4,462.2,3.12
150.8,463.2,3.94
161.5,464.2,4.56
174.3,461.3,5.22
185.9,461.6,5.48
195.9,461.3,5.57
207.8,462.7,5.64
222.1,461.5,5.83
231.8,459.8,5.93
247.3,463.7,6.01
258.4,461.5,6.18
269.3,461.8,6.30
283.5,460.2,6.61
295.5,459.9,6.75
303.7,460.1,7.00
317.6,463.9,7.18
328.8,462.1,7.38
344.4,461.8,7.67
351.7,463.3,7.78
364.6,462.9,7.92
377.1,460.8,8.02
390.8,464.3,7.93
400.0,462.2,7.93
412.4,461.7,7.83
424.7,459.7,7.62
435.9,461.7,7.39
448.2,462.0,7.10
463.9,460.4,6.75
475.7,460.9,6.39
488.0,462.9,6.02
500.2,462.5,5.76
509.0,462.9,5.46
522.2,461.8,5.14
534.3,460.6,4.82
548.2,463.6,4.43
557.1,463.4,4.23
567.9,460.9,4.01
581.4,463.7,3.90
596.2,461.8,3.69
606.4,460.6,3.69
616.3,463.9,3.74
631.5,460.6,3.88
643.7,460.6,4.05
655.2,460.2,4.28
665.8,463.6,4.53
677.8,460.6,4.76
688.0,461.3,5.06
701.2,461.9,5.34
713.8,463.8,5.64
724.6,460.0,5.94
740.0,463.7,6.20
751.2,461.6,6.36
764.0,460.6,6.58
772.9,461.3,6.63
786.7,461.1,6.86
799.0,462.3,6.85
808.1,461.6,7.01
824.3,459.8,7.12
836.1,459.8,7.18
845.2,461.7,7.09
857.8,463.0,7.16
870.7,463.2,7.19
883.4,462.7,7.26
896.4,463.4,7.22
7.5,473.4,4.89
16.3,473.4,4.91
29.4,474.6,4.90
42.4,474.7,4.93
53.9,476.0,4.88
66.6,474.9,4.91
75.9,473.4,4.95
90.4,474.7,4.63
102.4,471.9,4.00
113.8,475.4,3.22
127.9,472.9,2.57
138.5,476.0,2.83
151.7,472.2,3.68
163.2,472.4,4.55
176.1,475.0,5.04
186.8,475.3,5.28
197.5,476.2,5.30
209.4,473.7,5.48
221.6,472.1,5.63
234.9,471.7,5.74
246.2,473.7,5.84
257.5,471.9,6.01
269.6,471.9,6.19
282.0,476.0,6.32
295.1,474.9,6.55
306.3,472.0,6.89
320.1,472.0,7.10
331.9,472.8,7.32
342.8,475.8,7.43
354.8,472.5,7.61
364.1,473.6,7.73
378.6,473.1,7.80
388.2,472.9,7.78
404.0,471.7,7.67
411.8,476.0,7.48
426.1,472.1,7.37
439.1,473.8,7.03
448.8,474.5,6.80
464.1,474.8,6.50
472.4,475.5,6.29
485.0,472.4,6.04
497.8,474.8,5.70
510.8,471.6,5.35
519.8,475.2,5.12
533.9,474.0,4.83
543.9,476.1,4.67
556.3,471.9,4.41
569.4,475.4,4.18
580.8,475.1,4.06
594.0,475.8,3.99
605.2,475.5,3.96
616.9,473.5,3.97
628.0,472.6,4.01
640.0,472.5,4.16
654.0,474.7,4.40
665.3,475.2,4.60
678.1,472.4,4.90
689.8,474.3,5.17
699.8,474.7,5.29
712.6,472.2,5.61
724.6,474.8,5.77
737.5,475.2,6.02
752.2,475.8,6.22
762.2,474.3,6.39
776.4,475.4,6.47
787.5,474.1,6.64
800.0,476.2,6.66
808.3,472.8,6.74
821.3,474.5,6.82
833.2,475.0,6.87
848.2,474.1,6.88
857.3,472.9,6.96
872.2,473.8,7.00
881.7,473.1,7.05
895.8,475.4,7.01
8.1,484.7,4.58
19.2,483.8,4.69
30.7,484.9,4.72
41.3,486.4,4.63
54.3,484.6,4.77
65.5,484.6,4.79
76.5,484.1,4.70
91.7,488.0,4.40
101.4,484.4,4.03
112.5,485.0,3.42
125.8,486.5,2.97
139.3,488.0,3.21
152.0,486.3,3.87
162.6,485.8,4.42
175.3,484.1,4.91
186.5,483.8,5.05
196.6,485.8,5.18
209.7,484.5,5.23
222.4,484.3,5.37
234.7,487.2,5.43
248.3,485.1,5.69
257.2,484.5,5.82
267.6,488.4,5.88
279.9,487.7,6.15
293.0,485.0,6.44
306.1,484.9,6.65
316.6,488.3,6.83
331.6,484.1,7.09
341.1,484.6,7.29
354.3,483.9,7.45
368.2,485.2,7.46
379.4,486.4,7.51
391.4,487.8,7.39
401.3,487.2,7.29
413.7,487.1,7.16
428.2,485.6,6.94
438.3,485.6,6.78
451.6,485.7,6.55
462.9,487.0,6.22
476.4,483.8,5.98
486.1,487.6,5.79
496.9,486.6,5.55
509.9,488.0,5.22
521.1,484.8,5.03
535.1,486.1,4.80
546.7,483.9,4.63
558.4,483.6,4.42
568.3,483.7,4.35
581.6,487.3,4.18
593.6,484.0,4.07
607.5,487.5,4.15
617.0,484.4,4.11
629.8,486.6,4.28
643.3,486.0,4.35
655.8,484.0,4.52
663.9,484.1,4.65
680.3,488.3,4.98
687.7,487.4,5.13
700.4,484.3,5.33
715.9,487.9,5.56
724.4,487.1,5.68
737.0,486.1,5.93
751.2,486.6,6.05
761.0,487.8,6.18
773.1,483.6,6.36
784.9,487.4,6.35
797.6,485.9,6.42
811.4,488.3,6.49
819.9,484.2,6.61
835.5,485.7,6.66
845.3,486.8,6.70
858.2,485.2,6.74
869.5,486.4,6.69
880.3,486.4,6.80
891.7,488.1,6.79
4.0,498.7,4.33
17.4,499.2,4.38
32.4,496.0,4.41
42.1,495.8,4.46
51.9,499.8,4.45
67.5,496.0,4.54
75.6,496.9,4.51
91.5,500.3,4.34
103.9,497.2,4.08
111.7,498.5,3.87
127.1,499.7,3.63
136.4,498.0,3.60
151.7,496.7,4.01
162.3,496.6,4.46
173.7,498.8,4.67
184.4,497.9,4.83
197.8,499.2,4.89
209.2,496.5,5.05
220.1,498.8,5.10
235.3,497.4,5.25
245.2,496.8,5.44
256.0,496.6,5.58
269.4,499.5,5.75
280.2,496.8,5.97
293.8,499.6,6.19
306.6,495.9,6.46
318.8,498.8,6.67
331.5,495.8,6.95
341.7,500.2,6.98
352.1,497.1,7.19
368.1,498.8,7.26
380.2,497.3,7.26
392.1,499.6,7.17
400.3,495.9,7.13
414.7,498.1,6.95
425.8,499.4,6.73
436.0,497.8,6.59
452.1,497.4,6.29
461.0,497.2,6.11
475.1,495.7,5.84
485.7,497.7,5.65
497.4,498.3,5.35
511.5,496.8,5.22
521.1,496.0,5.06
536.2,496.3,4.83
543.6,496.6,4.71
555.9,499.5,4.50
569.2,496.9,4.42
583.3,500.1,4.34
592.5,497.8,4.29
607.2,498.8,4.27
618.2,496.1,4.30
628.2,500.3,4.43
640.3,500.1,4.49
655.0,497.6,4.65
664.7,496.6,4.75
679.5,499.6,4.96
689.0,495.7,5.07
703.5,498.4,5.36
715.7,497.0,5.52
727.5,497.4,5.62
736.9,496.2,5.80
751.6,497.3,5.92
762.7,499.5,5.95
775.2,500.3,6.04
786.6,500.1,6.11
799.5,498.1,6.21
809.6,498.5,6.29
822.8,496.4,6.42
834.3,496.8,6.46
845.1,498.6,6.40
857.3,495.6,6.50
870.5,497.8,6.50
883.3,496.6,6.56
895.5,497.3,6.60
4.2,507.8,4.16
19.7,509.4,4.13
30.3,508.5,4.15
41.8,509.1,4.23
56.2,509.6,4.24
66.9,512.2,4.21
78.2,509.5,4.23
88.6,507.7,4.24
104.2,509.0,4.17
114.8,507.8,4.03
126.0,508.5,3.99
136.7,512.1,4.07
149.4,511.4,4.17
160.6,512.3,4.39
175.1,511.4,4.51
186.2,512.3,4.55
196.5,511.2,4.70
211.3,507.7,4.83
220.0,511.6,4.88
234.4,507.7,5.12
247.3,512.0,5.14
258.0,507.7,5.40
272.4,509.7,5.64
284.2,507.8,5.84
293.9,509.9,6.04
306.7,510.2,6.22
317.8,508.5,6.55
329.7,511.6,6.59
339.9,508.9,6.78
351.6,508.2,6.99
368.4,512.1,6.91
377.9,511.6,6.96
390.6,512.2,6.86
400.4,509.5,6.83
413.0,510.5,6.65
428.0,508.8,6.43
436.5,508.4,6.30
451.2,508.4,6.07
460.9,512.4,5.83
474.7,510.8,5.53
485.5,510.2,5.43
496.4,509.3,5.28
510.2,507.8,5.12
522.9,507.7,4.87
534.7,510.4,4.70
546.2,509.7,4.65
556.3,508.5,4.50
571.1,510.4,4.48
580.0,507.9,4.36
595.6,512.1,4.35
606.3,510.3,4.34
619.9,509.3,4.39
632.3,510.0,4.48
640.9,510.2,4.56
655.4,509.4,4.64
664.4,510.9,4.76
680.1,511.5,4.99
687.8,508.4,5.04
701.8,507.7,5.27
715.0,510.2,5.34
724.9,508.4,5.47
738.3,509.1,5.58
751.7,510.0,5.70
764.3,511.1,5.84
773.2,510.4,5.90
788.0,509.2,6.02
797.2,508.4,6.00
809.8,508.3,6.04
823.9,508.2,6.15
832.6,511.7,6.15
847.3,511.2,6.13
857.5,509.3,6.19
868.7,511.2,6.18
880.9,510.2,6.24
894.9,509.1,6.32
6.2,521.5,3.89
17.6,519.9,3.92
29.7,521.1,3.90
44.0,519.7,3.95
52.1,521.1,3.99
64.8,522.4,4.01
76.3,522.5,4.04
92.1,520.4,4.03
104.1,524.1,4.03
116.1,523.0,3.96
126.6,521.0,4.01
139.6,521.2,4.10
151.2,519.8,4.20
164.1,523.5,4.17
174.4,520.1,4.30
183.8,524.4,4.32
198.0,523.9,4.45
211.1,519.8,4.59
224.2,521.4,4.67
233.1,524.1,4.70
246.6,520.2,5.01
258.7,523.0,5.19
267.8,520.5,5.33
283.4,523.4,5.56
292.5,523.5,5.74
306.8,520.7,6.08
319.8,522.2,6.28
329.2,522.7,6.40
344.2,521.8,6.60
353.5,521.5,6.75
364.1,523.5,6.71
380.3,522.4,6.70
389.5,521.8,6.62
401.9,521.9,6.55
412.1,524.0,6.35
425.1,523.8,6.09
440.0,522.9,5.92
451.8,522.5,5.70
462.6,524.3,5.53
474.5,522.5,5.38
486.6,523.2,5.19
497.9,521.4,5.08
509.1,519.8,4.94
522.6,521.8,4.76
534.5,520.2,4.71
545.7,520.1,4.59
557.2,524.0,4.51
572.0,520.1,4.49
584.4,523.2,4.41
593.6,521.1,4.41
604.5,523.2,4.43
615.8,521.7,4.39
630.8,519.8,4.49
641.7,520.5,4.59
651.9,524.3,4.66
668.0,521.4,4.81
677.4,520.8,4.83
688.8,522.4,4.98
700.3,522.1,5.09
713.2,520.6,5.19
725.3,522.0,5.29
739.6,521.4,5.41
751.2,523.9,5.48
763.9,524.3,5.55
773.0,520.2,5.66
785.2,522.2,5.75
798.6,521.1,5.78
812.3,521.9,5.84
820.2,522.7,5.83
832.8,522.8,5.91
845.0,521.4,5.91
858.2,523.3,5.97
871.0,522.9,5.93
884.2,524.0,6.00
894.8,522.3,6.06
4.2,531.8,3.58
19.1,533.6,3.65
27.9,532.2,3.64
40.3,533.8,3.63
56.3,532.6,3.70
67.1,533.3,3.77
75.7,531.8,3.84
88.3,535.4,3.78
100.7,535.7,3.73
114.7,531.8,3.92
125.4,533.1,3.84
137.9,532.0,3.88
148.0,532.6,3.97
159.7,535.9,3.96
175.3,535.3,4.00
183.7,531.6,4.14
196.1,532.8,4.18
209.4,532.1,4.32
220.3,534.3,4.36
232.9,534.5,4.57
244.1,531.9,4.70
255.9,531.8,4.97
269.6,533.1,5.16
283.3,532.7,5.44
294.1,534.6,5.60
307.3,535.3,5.85
317.7,533.6,6.08
329.4,535.2,6.21
342.6,535.0,6.34
352.3,532.4,6.41
363.7,533.4,6.47
377.9,534.5,6.39
391.1,531.6,6.41
404.3,532.8,6.20
412.6,532.0,6.09
424.5,535.2,5.89
436.3,532.3,5.70
452.1,532.1,5.50
461.9,532.7,5.35
473.8,534.2,5.16
486.9,533.9,4.97
499.1,532.6,4.84
509.0,531.7,4.79
524.2,536.1,4.61
532.4,535.3,4.55
546.8,534.9,4.51
558.9,533.7,4.47
570.4,531.7,4.38
581.6,533.6,4.36
592.4,534.2,4.40
604.5,532.0,4.38
618.9,534.3,4.38
631.0,533.5,4.42
640.1,533.5,4.55
654.5,534.3,4.59
668.1,536.0,4.65
676.1,533.0,4.78
691.6,535.7,4.86
700.7,533.2,4.94
715.5,534.8,5.03
726.0,535.9,5.07
737.9,534.8,5.19
749.0,531.8,5.33
761.5,534.4,5.31
775.7,531.6,5.51
787.2,532.7,5.46
797.4,534.8,5.48
808.9,532.6,5.60
823.9,535.6,5.61
833.6,536.2,5.57
843.7,533.2,5.67
859.0,534.6,5.72
868.1,532.3,5.72
882.8,536.1,5.71
891.6,535.9,5.70
6.3,543.8,3.37
18.6,545.9,3.36
29.3,543.7,3.46
39.7,547.3,3.37
52.6,544.6,3.40
65.1,548.0,3.44
76.2,545.5,3.51
92.3,548.0,3.45
103.7,546.7,3.51
112.7,544.4,3.59
125.7,547.9,3.53
137.3,547.8,3.64
149.6,548.0,3.67
160.7,548.2,3.71
175.7,547.2,3.75
184.3,548.0,3.85
200.0,546.8,3.90
208.5,547.0,3.99
224.3,546.1,4.22
231.7,547.8,4.21
248.3,548.2,4.52
258.7,545.5,4.72
271.6,545.4,4.94
283.3,548.1,5.10
292.3,548.2,5.35
307.2,547.8,5.64
316.2,544.3,5.83
328.6,548.3,5.96
341.6,546.3,6.09
353.7,545.1,6.20
366.4,545.4,6.19
378.5,544.3,6.16
388.3,547.0,6.07
402.4,544.6,5.97
413.4,543.6,5.85
427.6,545.0,5.58
438.9,544.6,5.37
448.8,547.1,5.13
462.0,544.8,5.05
475.1,546.1,4.86
487.5,546.1,4.73
496.8,546.0,4.63
509.2,546.9,4.47
522.3,546.5,4.43
535.1,544.4,4.38
546.0,545.5,4.30
558.3,543.7,4.30
571.1,546.6,4.23
581.9,548.3,4.22
595.0,545.1,4.29
608.3,543.9,4.30
619.6,544.0,4.36
631.9,544.2,4.43
643.7,548.3,4.37
653.4,545.7,4.49
666.6,546.6,4.55
680.4,547.6,4.65
687.7,545.3,4.68
701.6,545.1,4.77
712.7,546.4,4.81
724.4,544.3,4.93
739.7,548.2,4.99
752.3,545.2,5.12
761.4,547.1,5.14
772.7,545.6,5.17
784.7,548.0,5.21
796.3,544.3,5.30
808.2,545.6,5.31
821.8,546.8,5.26
835.3,546.0,5.38
847.6,546.6,5.40
857.8,543.8,5.50
870.9,548.0,5.39
881.7,545.1,5.49
891.7,545.9,5.51
5.9,556.0,3.07
18.3,557.8,3.06
31.1,559.2,3.05
43.1,556.3,3.14
53.2,559.8,3.06
66.2,559.0,3.15
77.3,559.9,3.16
92.2,557.5,3.22
102.9,555.7,3.36
112.9,555.8,3.38
127.0,557.7,3.34
137.1,558.0,3.34
150.5,558.4,3.46
159.7,558.6,3.44
174.8,556.7,3.53
184.2,556.5,3.62
195.8,556.0,3.76
207.6,557.1,3.74
221.7,559.7,3.91
234.0,558.9,4.05
246.5,558.1,4.29
259.8,559.6,4.43
271.2,558.5,4.72
283.8,556.1,4.96
295.7,557.6,5.15
304.4,559.3,5.34
318.2,557.8,5.60
328.7,559.8,5.68
344.3,557.7,5.88
355.9,560.1,5.84
364.8,558.5,5.87
380.0,559.4,5.82
390.4,556.1,5.83
400.1,556.3,5.70
414.8,558.1,5.44
424.5,560.1,5.22
437.6,560.1,4.98
450.2,558.7,4.90
462.3,557.3,4.73
473.9,559.1,4.57
484.9,559.2,4.45
499.9,558.1,4.37
509.1,556.2,4.30
521.5,559.8,4.21
535.5,556.2,4.27
545.2,557.5,4.17
558.0,555.9,4.17
572.3,559.3,4.14
583.6,560.1,4.14
595.4,559.7,4.15
605.8,560.2,4.18
617.0,559.7,4.13
628.3,555.9,4.21
640.1,558.9,4.22
655.8,559.4,4.30
663.7,558.6,4.41
678.0,557.0,4.52
691.1,557.8,4.50
703.1,558.6,4.55
716.3,557.5,4.67
728.4,558.9,4.66
736.2,560.0,4.76
747.8,556.5,4.85
760.5,558.3,4.82
772.4,559.7,4.89
784.3,560.1,4.87
797.0,558.8,4.98
808.4,557.7,5.04
822.1,556.6,5.10
833.8,556.1,5.14
844.1,556.8,5.19
855.7,558.2,5.15
871.4,558.8,5.15
884.0,558.1,5.17
893.2,555.6,5.30
6.9,570.5,2.71
15.6,572.3,2.69
30.9,569.9,2.82
41.4,569.6,2.89
55.3,568.4,2.91
68.1,571.6,2.86
79.0,568.2,2.98
90.7,567.7,2.99
101.3,570.7,2.93
113.6,569.3,3.04
127.8,568.8,3.12
138.7,569.9,3.10
151.9,572.1,3.11
162.4,571.5,3.20
175.9,572.4,3.18
186.6,569.4,3.39
196.1,570.0,3.42
207.7,569.0,3.53
224.4,571.1,3.67
232.7,569.3,3.85
246.3,570.9,3.96
257.6,567.9,4.25
270.3,568.7,4.46
281.5,567.7,4.73
292.8,570.1,4.86
307.7,570.1,5.15
316.2,570.3,5.25
332.2,568.2,5.51
340.1,569.8,5.55
351.6,569.4,5.60
365.1,568.3,5.64
379.5,571.0,5.56
390.1,571.9,5.44
403.4,571.7,5.23
415.3,568.3,5.13
427.4,571.2,4.86
437.2,568.5,4.78
452.1,570.9,4.53
462.6,567.9,4.49
476.0,568.9,4.32
486.1,567.7,4.24
500.1,567.9,4.19
508.6,570.7,4.01
521.9,567.7,4.11
531.6,572.3,3.94
548.3,569.9,3.99
559.1,568.3,3.97
567.8,569.3,4.00
583.1,568.2,3.97
596.2,570.4,4.01
607.2,567.9,4.03
620.1,572.0,3.96
627.6,568.4,4.07
642.9,568.3,4.17
653.5,571.3,4.17
667.4,571.6,4.16
677.0,569.4,4.22
688.7,572.3,4.21
700.0,568.9,4.36
714.6,568.8,4.41
726.2,567.8,4.48
738.5,570.0,4.50
751.5,570.2,4.53
763.1,568.1,4.62
772.2,569.6,4.65
786.2,570.4,4.69
796.9,568.7,4.73
810.6,571.8,4.73
820.5,568.4,4.78
833.4,568.6,4.88
847.9,571.0,4.86
856.1,572.1,4.79
872.3,572.0,4.85
880.4,570.7,4.89
894.4,572.1,4.89
5.7,583.4,2.42
17.5,582.3,2.53
30.1,579.9,2.59
39.9,584.3,2.45
52.9,582.2,2.53
66.3,581.2,2.65
76.9,582.9,2.58
92.0,581.3,2.67
99.9,580.8,2.69
112.4,579.7,2.79
125.8,584.2,2.67
138.2,581.2,2.80
151.8,583.7,2.80
162.0,581.6,2.88
174.0,579.8,2.99
185.3,583.0,2.99
200.3,581.3,3.13
207.9,583.8,3.19
221.0,583.9,3.31
234.9,583.0,3.56
246.7,584.2,3.68
259.2,579.8,3.97
270.2,581.8,4.11
283.5,582.4,4.45
295.7,582.4,4.62
307.4,581.3,4.91
318.8,582.6,5.06
332.2,581.0,5.23
339.9,583.7,5.25
355.2,580.2,5.32
367.5,582.1,5.29
378.2,584.2,5.23
388.0,582.2,5.18
402.2,582.3,4.97
412.4,580.4,4.87
424.6,582.5,4.67
439.2,579.9,4.48
450.9,580.0,4.32
463.3,580.9,4.16
472.6,582.1,4.02
487.6,581.7,3.97
498.3,583.7,3.85
510.0,581.2,3.87
523.2,583.2,3.75
536.0,584.4,3.72
547.7,581.0,3.72
560.3,584.3,3.72
571.6,584.2,3.65
583.3,580.7,3.82
595.8,584.2,3.72
607.0,580.4,3.84
619.4,582.5,3.77
628.3,583.9,3.83
643.6,579.7,3.97
653.7,583.2,3.90
667.9,581.9,4.01
676.5,581.4,4.03
687.7,582.9,4.07
704.2,580.0,4.18
715.3,583.1,4.18
724.3,582.3,4.20
736.4,580.5,4.26
751.6,579.7,4.39
763.8,580.0,4.36
772.2,581.2,4.36
787.0,580.5,4.41
799.9,581.1,4.42
811.4,583.7,4.42
824.4,581.9,4.53
832.8,582.9,4.48
848.0,581.2,4.58
858.8,582.1,4.62
869.2,583.2,4.61
883.1,580.7,4.68
892.4,582.6,4.66
7.3,592.8,2.23
18.0,591.9,2.26
32.1,593.3,2.28
43.6,594.8,2.27
52.7,593.0,2.30
65.2,594.0,2.35
76.7,595.7,2.31
89.3,592.3,2.39
102.0,593.9,2.46
115.9,594.4,2.42
127.7,595.4,2.49
138.7,596.1,2.46
150.5,594.6,2.51
162.1,595.7,2.58
174.9,592.4,2.71
185.6,593.7,2.80
196.9,596.2,2.78
207.8,593.3,2.91
221.3,591.8,3.14
234.7,595.2,3.26
247.4,594.8,3.39
259.5,594.2,3.66
270.7,592.9,3.87
284.2,594.4,4.14
292.8,592.6,4.34
305.8,593.2,4.53
317.7,596.3,4.64
329.1,595.8,4.83
343.1,596.3,4.89
356.1,595.3,4.96
364.5,595.6,4.99
378.1,592.6,4.94
389.7,594.9,4.86
403.5,593.8,4.72
414.7,591.7,4.60
427.4,595.1,4.25
439.4,593.8,4.13
450.4,593.0,4.00
461.9,594.1,3.84
474.1,594.8,3.71
487.2,594.6,3.59
495.7,591.8,3.61
509.8,595.5,3.54
520.1,595.9,3.42
534.7,593.2,3.47
546.9,593.5,3.48
555.9,596.1,3.39
568.3,596.3,3.42
581.6,595.5,3.48
595.5,594.3,3.53
605.3,593.8,3.53
617.5,596.0,3.52
631.7,594.7,3.60
643.0,593.3,3.69
653.4,596.2,3.60
666.9,591.6,3.82
679.1,596.2,3.75
691.5,594.7,3.84
703.9,594.4,3.84
716.0,596.1,3.82
724.9,595.2,3.89
736.8,593.9,3.92
748.5,592.7,4.04
760.2,591.9,4.08
772.3,595.7,3.99
787.8,595.5,4.04
798.8,595.6,4.13
808.6,593.8,4.18
821.9,594.4,4.22
835.8,592.8,4.26
847.6,594.9,4.29
859.1,595.5,4.30
871.9,591.9,4.39
881.5,593.6,4.39
891.6,594.5,4.38
