sku,family,d,D,B,closure,C,n,material,temperature,pressure
KB-254-RS,bearing,25.4 0/-0.010,50.8 0/-0.012,12.7 0/-0.12,2RS,10.7,8500,,,
KB-254-Z,bearing,25.4 0/-0.010,50.8 0/-0.012,12.7 0/-0.12,ZZ,10.7,12000,,,
KB-317,bearing,31.75 h5,57.15 0/-0.013,9.525 0/-0.12,open,13.3,9500,,,
KB-317-P,bearing,31.75 h5,57.15 h4,9.525 0/-0.12,open,13.3,9500,,,
KS-254,seal,25.4 ±0.0762,38.1508..38.2524,6.35 ±0.254,,,,NBR,-40 to 100,0.7 @ 20 C; 0.3 @ 100 C
KS-254-E,seal,25.4 ±0.0762,38.1508..38.2524,6.35 ±0.254,,,,NBR,-30 to 100,0.7 @ 20 C; 0.3 @ 100 C
KS-317-V,seal,31.75 ±0.05,50.8 +0.15/+0.06,6.35 ±0.2,,,,FKM,-20 to 200,1 @ 20 C; 0.5 @ 60 C; 0.4 @ 120 C
KS-381,seal,38.1 ±0.05,57.15 +0.15/+0.06,6.35 ±0.2,,,,NBR,-40 to 120,0.5 @ 20 to 100 C
