location,ALDER,BIRCH,CEDAR,ELM,FIR,HAZEL,LARCH,MAPLE,OAK,PINE,ROWAN,SPRUCE
A1,3.114,8.979,16.764,7.733,13.754,9.792,12.456,19.912,13.788,18.909,16.937,19.636
A2,2.820,9.238,16.608,5.917,12.871,7.024,10.570,18.615,11.107,16.954,14.100,17.196
A3,4.792,10.345,16.954,5.155,12.612,4.412,9.238,17.698,8.581,15.311,11.297,14.913
A4,7.387,12.058,17.767,5.917,13.010,2.474,8.685,17.231,6.349,14.065,8.512,12.871
A5,10.138,14.151,18.995,7.733,13.996,3.079,9.048,17.231,4.861,13.338,5.865,11.228
A6,12.940,16.487,20.552,10.069,15.449,5.432,10.259,17.698,4.861,13.200,3.564,10.121
A7,15.778,18.961,22.369,12.629,17.283,8.131,12.041,18.615,6.349,13.702,2.785,9.792
B1,3.356,6.245,13.944,6.453,11.228,10.121,10.726,17.508,13.235,17.058,16.937,18.407
B2,3.114,6.626,13.754,4.083,10.121,7.491,8.477,16.020,10.415,14.861,14.100,15.778
B3,4.965,8.096,14.169,2.889,9.792,5.104,6.730,14.947,7.664,12.958,11.297,13.252
B4,7.491,10.190,15.138,4.083,10.294,3.581,5.951,14.394,5.034,11.453,8.512,10.916
B5,10.224,12.594,16.556,6.453,11.505,4.014,6.488,14.394,2.958,10.553,5.865,8.910
B6,13.010,15.172,18.321,9.117,13.252,6.003,8.079,14.947,2.958,10.380,3.564,7.491
B7,15.830,17.836,20.345,11.885,15.345,8.529,10.259,16.020,5.034,11.003,2.785,7.024
C1,5.432,3.737,11.159,6.315,8.910,11.228,9.584,15.276,13.286,15.518,17.421,17.577
C2,5.294,4.360,10.934,3.875,7.491,8.910,6.972,13.563,10.501,13.079,14.688,14.792
C3,6.557,6.366,11.453,2.578,7.024,7.024,4.706,12.266,7.768,10.864,12.006,12.075
C4,8.633,8.875,12.629,3.875,7.699,6.003,3.477,11.574,5.190,9.013,9.446,9.446
C5,11.072,11.556,14.290,6.315,9.273,6.280,4.342,11.574,3.218,7.837,7.145,7.024
C6,13.702,14.324,16.297,9.031,11.366,7.699,6.488,12.266,3.218,7.612,5.415,5.104
C7,16.400,17.127,18.546,11.816,13.754,9.792,9.048,13.563,5.190,8.442,4.931,4.412
D1,8.027,2.370,8.442,7.404,7.024,12.871,9.238,13.304,13.961,14.411,18.355,17.196
D2,7.923,3.270,8.148,5.467,5.104,10.916,6.488,11.280,11.332,11.747,15.778,14.342
D3,8.823,5.674,8.823,4.654,4.412,9.446,3.927,9.688,8.858,9.204,13.321,11.505
D4,10.467,8.391,10.311,5.467,5.432,8.719,2.336,8.788,6.730,6.937,11.072,8.719
D5,12.560,11.193,12.283,7.404,7.491,8.910,3.477,8.788,5.363,5.294,9.169,6.003
D6,14.913,14.030,14.584,9.826,9.965,9.965,5.951,9.688,5.363,4.982,7.906,3.581
D7,17.438,16.885,17.058,12.439,12.612,11.660,8.685,11.280,6.730,6.176,7.595,2.474
E1,10.778,3.737,5.882,9.290,6.003,14.913,9.757,11.712,15.155,13.823,19.670,17.283
E2,10.691,4.360,5.450,7.837,3.581,13.252,7.214,9.342,12.785,11.003,17.283,14.463
E3,11.366,6.366,6.436,7.301,2.474,12.075,5.052,7.353,10.657,8.252,15.068,11.660
E4,12.681,8.875,8.339,7.837,4.014,11.505,3.927,6.124,8.961,5.605,13.131,8.910
E5,14.463,11.556,10.691,9.290,6.539,11.660,4.706,6.124,7.975,3.391,11.574,6.280
E6,16.556,14.324,13.269,11.314,9.273,12.473,6.730,7.353,7.975,2.855,10.605,4.014
E7,18.857,17.127,15.951,13.650,12.075,13.875,9.238,9.342,8.961,4.636,10.363,3.079
F1,13.581,6.245,3.841,11.608,6.280,17.196,11.037,10.674,16.781,13.823,21.296,17.854
F2,13.511,6.626,3.114,10.484,4.014,15.778,8.875,7.993,14.653,11.003,19.117,15.138
F3,14.048,8.096,4.619,10.069,3.079,14.792,7.214,5.553,12.854,8.252,17.144,12.473
F4,15.138,10.190,7.041,10.484,4.412,14.342,6.488,3.754,11.487,5.605,15.449,9.965
F5,16.660,12.594,9.723,11.608,6.782,14.463,6.972,3.754,10.726,3.391,14.169,7.699
F6,18.494,15.172,12.491,13.269,9.446,15.138,8.477,5.553,10.726,2.855,13.373,6.003
F7,20.587,17.836,15.311,15.311,12.214,16.297,10.570,7.993,11.487,4.636,13.183,5.432
G1,16.400,8.979,3.374,14.117,7.699,19.636,12.854,10.363,18.701,14.411,23.165,18.857
G2,16.349,9.238,2.526,13.217,6.003,18.407,11.037,7.577,16.833,11.747,21.175,16.297
G3,16.798,10.345,4.256,12.889,5.432,17.577,9.757,4.913,15.276,9.204,19.411,13.875
G4,17.715,12.058,6.799,13.217,6.280,17.196,9.238,2.733,14.134,6.937,17.940,11.660
G5,19.030,14.151,9.550,14.117,8.131,17.283,9.584,2.733,13.546,5.294,16.850,9.792
G6,20.656,16.487,12.352,15.535,10.449,17.854,10.726,4.913,13.546,4.982,16.193,8.529
G7,22.542,18.961,15.189,17.300,13.010,18.857,12.456,7.577,14.134,6.176,16.037,8.131
