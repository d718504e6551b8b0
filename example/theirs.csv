Part No,Type,ID,ID tol,OD,OD tol,Width,Closure,Load,Max RPM,Compound,Min F,Max F,PSI 68F,PSI 212F
R16-DD,Ball bearing,1,+0/-.0004,2,+0/-.0005,1/2 +0/-.005,DD,"2,260","8,000",,,,,
R20,Ball bearing,1-1/4,+0/-.0005,2-1/4,+0/-.0005,3/8 +0/-.005,-,"2,950",,,,,,
R24,Ball bearing,1-1/2,+0/-.0005,2-5/8,+0/-.0005,7/16 +0/-.005,-,"3,700","7,000",,,,,
OS-100,Oil seal,1,±.003,1.5,+.006/+.002,1/4,,,,Buna-N,-40,212,0.7 bar,0.3 bar
OS-125,Oil seal,1-1/4,±.003,2,+.006/+.002,1/4,,,,Viton,-4,392,10,5
OS-150,Oil seal,1-1/2,±.003,2-1/4,+.006/+.002,1/4,,,,Buna-N,-40,248,N/A,N/A
