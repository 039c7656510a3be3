Made-up absorbances at 562 nm
,1,2,3,4,5,6,7,8,9,10,11,12
A,0.049,0.049,0.049,0.500,0.506,0.500,0.782,0.779,0.772,1.238,1.226,1.231
B,0.125,0.123,0.123,0.422,0.421,0.421,0.803,0.811,0.798,1.155,1.139,1.109
C,0.202,0.205,0.200,0.405,0.806,0.399,0.881,0.899,0.886,1.122,1.170,1.168
D,0.353,0.352,0.349,0.355,0.358,0.362,0.987,0.992,0.981,1.132,1.138,1.130
E,0.661,0.644,0.651,0.517,0.510,0.534,0.819,0.797,0.785,1.096,1.087,1.114
F,0.956,0.992,0.949,0.396,0.396,0.407,0.776,0.765,0.756,1.163,1.200,1.197
G,1.291,1.298,1.245,0.398,0.410,0.401,0.848,0.798,0.836,1.781,1.821,1.804
H,1.548,1.586,1.576,0.435,0.435,0.442,0.634,0.619,0.631,1.138,1.139,1.143
