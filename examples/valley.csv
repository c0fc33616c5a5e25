location,ALDER,BIRCH,CEDAR,ELM,FIR,HAZEL,LARCH,MAPLE,OAK,PINE,ROWAN,SPRUCE
A1,1.80,5.19,9.69,4.47,7.95,5.66,7.20,11.51,7.97,10.93,9.79,11.35
A2,1.63,5.34,9.60,3.42,7.44,4.06,6.11,10.76,6.42,9.80,8.15,9.94
A3,2.77,5.98,9.80,2.98,7.29,2.55,5.34,10.23,4.96,8.85,6.53,8.62
A4,4.27,6.97,10.27,3.42,7.52,1.43,5.02,9.96,3.67,8.13,4.92,7.44
A5,5.86,8.18,10.98,4.47,8.09,1.78,5.23,9.96,2.81,7.71,3.39,6.49
A6,7.48,9.53,11.88,5.82,8.93,3.14,5.93,10.23,2.81,7.63,2.06,5.85
A7,9.12,10.96,12.93,7.30,9.99,4.70,6.96,10.76,3.67,7.92,1.61,5.66
B1,1.94,3.61,8.06,3.73,6.49,5.85,6.20,10.12,7.65,9.86,9.79,10.64
B2,1.80,3.83,7.95,2.36,5.85,4.33,4.90,9.26,6.02,8.59,8.15,9.12
B3,2.87,4.68,8.19,1.67,5.66,2.95,3.89,8.64,4.43,7.49,6.53,7.66
B4,4.33,5.89,8.75,2.36,5.95,2.07,3.44,8.32,2.91,6.62,4.92,6.31
B5,5.91,7.28,9.57,3.73,6.65,2.32,3.75,8.32,1.71,6.10,3.39,5.15
B6,7.52,8.77,10.59,5.27,7.66,3.47,4.67,8.64,1.71,6.00,2.06,4.33
B7,9.15,10.31,11.76,6.87,8.87,4.93,5.93,9.26,2.91,6.36,1.61,4.06
C1,3.14,2.16,6.45,3.65,5.15,6.49,5.54,8.83,7.68,8.97,10.07,10.16
C2,3.06,2.52,6.32,2.24,4.33,5.15,4.03,7.84,6.07,7.56,8.49,8.55
C3,3.79,3.68,6.62,1.49,4.06,4.06,2.72,7.09,4.49,6.28,6.94,6.98
C4,4.99,5.13,7.30,2.24,4.45,3.47,2.01,6.69,3.00,5.21,5.46,5.46
C5,6.40,6.68,8.26,3.65,5.36,3.63,2.51,6.69,1.86,4.53,4.13,4.06
C6,7.92,8.28,9.42,5.22,6.57,4.45,3.75,7.09,1.86,4.40,3.13,2.95
C7,9.48,9.90,10.72,6.83,7.95,5.66,5.23,7.84,3.00,4.88,2.85,2.55
D1,4.64,1.37,4.88,4.28,4.06,7.44,5.34,7.69,8.07,8.33,10.61,9.94
D2,4.58,1.89,4.71,3.16,2.95,6.31,3.75,6.52,6.55,6.79,9.12,8.29
D3,5.10,3.28,5.10,2.69,2.55,5.46,2.27,5.60,5.12,5.32,7.70,6.65
D4,6.05,4.85,5.96,3.16,3.14,5.04,1.35,5.08,3.89,4.01,6.40,5.04
D5,7.26,6.47,7.10,4.28,4.33,5.15,2.01,5.08,3.10,3.06,5.30,3.47
D6,8.62,8.11,8.43,5.68,5.76,5.76,3.44,5.60,3.10,2.88,4.57,2.07
D7,10.08,9.76,9.86,7.19,7.29,6.74,5.02,6.52,3.89,3.57,4.39,1.43
E1,6.23,2.16,3.40,5.37,3.47,8.62,5.64,6.77,8.76,7.99,11.37,9.99
E2,6.18,2.52,3.15,4.53,2.07,7.66,4.17,5.40,7.39,6.36,9.99,8.36
E3,6.57,3.68,3.72,4.22,1.43,6.98,2.92,4.25,6.16,4.77,8.71,6.74
E4,7.33,5.13,4.82,4.53,2.32,6.65,2.27,3.54,5.18,3.24,7.59,5.15
E5,8.36,6.68,6.18,5.37,3.78,6.74,2.72,3.54,4.61,1.96,6.69,3.63
E6,9.57,8.28,7.67,6.54,5.36,7.21,3.89,4.25,4.61,1.65,6.13,2.32
E7,10.90,9.90,9.22,7.89,6.98,8.02,5.34,5.40,5.18,2.68,5.99,1.78
F1,7.85,3.61,2.22,6.71,3.63,9.94,6.38,6.17,9.70,7.99,12.31,10.32
F2,7.81,3.83,1.80,6.06,2.32,9.12,5.13,4.62,8.47,6.36,11.05,8.75
F3,8.12,4.68,2.67,5.82,1.78,8.55,4.17,3.21,7.43,4.77,9.91,7.21
F4,8.75,5.89,4.07,6.06,2.55,8.29,3.75,2.17,6.64,3.24,8.93,5.76
F5,9.63,7.28,5.62,6.71,3.92,8.36,4.03,2.17,6.20,1.96,8.19,4.45
F6,10.69,8.77,7.22,7.67,5.46,8.75,4.90,3.21,6.20,1.65,7.73,3.47
F7,11.90,10.31,8.85,8.85,7.06,9.42,6.11,4.62,6.64,2.68,7.62,3.14
G1,9.48,5.19,1.95,8.16,4.45,11.35,7.43,5.99,10.81,8.33,13.39,10.90
G2,9.45,5.34,1.46,7.64,3.47,10.64,6.38,4.38,9.73,6.79,12.24,9.42
G3,9.71,5.98,2.46,7.45,3.14,10.16,5.64,2.84,8.83,5.32,11.22,8.02
G4,10.24,6.97,3.93,7.64,3.63,9.94,5.34,1.58,8.17,4.01,10.37,6.74
G5,11.00,8.18,5.52,8.16,4.70,9.99,5.54,1.58,7.83,3.06,9.74,5.66
G6,11.94,9.53,7.14,8.98,6.04,10.32,6.20,2.84,7.83,2.88,9.36,4.93
G7,13.03,10.96,8.78,10.00,7.52,10.90,7.20,4.38,8.17,3.57,9.27,4.70
