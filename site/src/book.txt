2;high;roti 8 D1, roti 8 E5, leek 2 E3, leek 2 E1, carrot 1 A4, carrot 1 D3, carrot 2 A1;s42-sB1-s21-sD2-sB2
6;low;roti 8 A2, roti 4 A3, egg 2 C2, egg 4 D2, chili 2 E2, chili 4 E3;sC1-xA-s31-sC2-x3-xC
4;high;roti 8 C4, egg 2 B4, egg 2 D4, carrot 2 E2, carrot 2 B5;s51-xC-sD1-s41-s31-x3
2;low;roti 8 B4, roti 8 D2, chili 2 D4;sC1-s31-xC
3;high;roti 2 C4, roti 4 D5, leek 1 C5, leek 2 B5;xC-s41-x4-sA4
5;high;roti 1 C4, roti 4 D2, egg 1 D5, egg 4 B5;sC1-s42-xC-x4
3;medium;roti 4 C3, roti 2 A3, leek 2 D2, leek 1 A1, chili 1 C5, chili 2 C2;sD1-x3-sC2-xC-s43
3;high;roti 2 A4, roti 4 E2, leek 4 E4, leek 2 E3;x3-s31-xA-sB3-x3
2;medium;roti 8 C4, egg 1 D2, egg 1 E4, leek 2 B4, leek 2 B2, chili 2 C2, chili 2 A4;sC2-xC-x4-sB3-s21-s51
4;high;roti 8 D4, leek 4 A4, leek 4 B3, carrot 4 B1;s53-sC2-s21-xC-s42-x4
2;medium;roti 8 C1, roti 8 B4, carrot 2 E2, carrot 2 D4;sC2-x1-s21
6;high;roti 4 C2, roti 2 D4, egg 4 B5, egg 2 E5, leek 4 D1, leek 2 A5;sC2-xC-s32-x3
2;high;roti 8 D4, roti 8 A4, leek 2 B1, leek 2 D2, chili 4 C5;s54-xC-sB1-s23
5;medium;roti 2 E5, roti 8 B3, egg 1 D1, egg 4 D2, leek 4 C1, leek 1 B5;sC2-x5-xC-s32-x3
5;medium;roti 8 E3, roti 2 D1, egg 1 B2, egg 4 B3;x1-x3-sC2-xC-s21
3;medium;roti 8 D3, roti 4 E3, egg 4 B1, egg 2 A3, carrot 2 E1, carrot 4 C2;x3-xE-s32-sC2-x3-sD3
4;high;roti 4 B3, leek 2 A4, leek 2 E4, carrot 2 E2, carrot 2 A2;s52-xB-sD1-sB1-s32-x3
2;low;roti 4 A5, roti 8 C5, leek 2 D4, chili 8 D1;sC2-s32-xC
2;high;roti 8 D2, roti 8 E4, carrot 1 E2, carrot 1 D4, chili 2 C4, chili 2 B2;sA2-sD1-xD-sD3
6;low;roti 2 E3, roti 2 B4, roti 8 E2, leek 4 D3, leek 2 C4;s31-sC2-x3-xC
2;medium;roti 8 B2, carrot 2 B3, chili 1 A2, chili 1 E4;sD2-xD-sB1-sD1-s31
5;high;roti 8 D5, roti 2 B5, carrot 2 B3, carrot 8 D4;x3-x5-s32-x3-xD
2;high;roti 8 D5, egg 4 A5, egg 4 E2, carrot 1 E5, carrot 2 A4, carrot 1 E4, chili 2 D1;xD-sB1-sD1-s41-s11-s22
6;low;roti 4 D5, roti 8 E3, egg 2 A4, egg 4 A3, chili 2 C5, chili 4 E5;xD-s31-sC2-s32-x3-xC
4;high;roti 8 C5, roti 8 B4, carrot 4 C3, carrot 4 B2;x4-s32-x3
4;high;roti 4 E2, roti 8 C2, carrot 8 D2;sC1-sC2-xC-x2
3;high;roti 2 B5, roti 4 C4, egg 2 D1, egg 1 B3, leek 1 C5, leek 2 B1;x5-s32-x3-sA3
3;high;roti 4 E3, roti 2 D4, leek 2 E4, leek 1 A4, carrot 4 C3, carrot 2 B4;sC1-xC-sB3-xB-s52
3;medium;roti 2 B2, roti 4 C2, egg 4 E3, egg 2 D5;xB-x5-sB3-s32-xB
5;high;roti 1 E3, roti 4 B5, leek 1 E1, leek 4 C1, carrot 1 E5, carrot 4 C5;sC1-xC-s41-sD1-s23-x2
4;high;roti 8 D3, roti 8 E4, leek 2 E3, leek 2 A3, carrot 2 E5, carrot 2 A5;s13-s41-sB2-sD1-s32-x3
2;low;roti 8 A4, roti 4 B2, egg 2 A3, egg 4 E3, chili 2 C2, chili 4 A2;sC2-s31-xC
4;high;roti 4 D2, roti 4 C4, egg 4 C1;sC1-s22-xC-x2
6;high;roti 2 D1, roti 8 B5, roti 2 A3, leek 2 E5, leek 4 A5, carrot 4 C2, carrot 2 E4;sC2-xC-s32-x3
2;medium;roti 8 E2, leek 1 D4, leek 1 B1, chili 4 D1;sE2-xE-s32-sA3-sD2
3;high;roti 8 D2, roti 2 C3, roti 2 C2, egg 4 B4, egg 2 D3;sC1-x2-x3-s14-xC
3;low;roti 8 A1, roti 4 D4, egg 2 C2, egg 4 D3, carrot 4 C3, carrot 2 B3;sC2-x4-s53-x5-s32-x3
4;high;roti 4 B5, roti 4 B1, egg 8 A4, leek 4 E5, carrot 4 E1;sC2-s53-s21-xC-s43-x4
3;medium;roti 1 B1, roti 1 B4, roti 4 B2, leek 2 A1, leek 1 C2;sB2-s32-xB
2;low;roti 4 A3, roti 4 B5, chili 4 E3, chili 4 C5;sC2-s13-s42-s31
5;high;roti 1 E5, roti 4 E3, egg 4 D1, egg 1 B1, leek 1 D5, leek 4 C5;sC2-xC-s32-x3
6;low;roti 2 D5, roti 8 B5, roti 2 C4, chili 4 D2, chili 8 B2;x2-s32-sC1-x3-xC
4;high;roti 4 C3, roti 4 B2, egg 2 B4, egg 2 D2, egg 4 C2;sC1-x3-xC-sE4-x2
2;medium;roti 4 A4, egg 2 D3, leek 2 B3, carrot 1 C4, carrot 1 E3;x3-sC2-x4-sB2-s21-s52
3;medium;roti 8 E5, roti 4 E4, egg 1 A3, egg 2 C3, carrot 1 C5, carrot 2 C1;s12-x4-s43-xE-sC2-xC
3;high;roti 2 C3, roti 4 D4, carrot 2 D2, carrot 1 C2;x3-s31-x3
6;low;roti 4 C1, roti 8 C5, chili 4 C2, chili 2 C4;x1-s32-xC-x3
2;medium;roti 4 E3, egg 4 B3, carrot 1 C1, carrot 1 C4;x3-s21-sC1-sC2
5;high;roti 4 E2, roti 1 D4, egg 4 D2, egg 1 E4, carrot 4 C4, carrot 1 B2;sE1-s31-sD2-x3-xD
6;high;roti 4 C2, roti 2 D2, leek 2 B3, leek 4 C5;s53-sC1-xC-s23-x2
2;medium;roti 8 E2, leek 1 E5, leek 1 A5, carrot 2 D1;s32-xE-sE1-xE-sB2-sD1
5;high;roti 8 D5, roti 2 E4, egg 1 B3, egg 4 A5, carrot 4 D3, carrot 1 C5;sE3-x4-s32-sC2-xC-x3
2;high;roti 2 B2, roti 4 D3, roti 2 B3, leek 4 D5, leek 4 A5, carrot 4 D4, carrot 4 C1;s22-sB1-s42
2;low;roti 8 E2, roti 4 E4, egg 8 D1, egg 2 C4, egg 2 C1;sC1-s32-sC2-xC
3;medium;roti 8 D4, roti 4 B4, leek 4 D1, leek 2 B2, chili 2 C1, chili 4 D2;sB1-s32-s12-xD
4;high;roti 4 D1, roti 8 E3, egg 4 D4;s52-sC2-s43-xC-x4
2;medium;roti 8 C2, egg 2 C4, carrot 1 E2, carrot 1 B3;xC-sD1-s31-x3-s32
4;low;roti 8 D3, roti 4 A4, egg 4 D4, egg 4 D2, chili 4 B3;sA2-sC1-s31-sC2-xC-x3
6;low;roti 4 A3, roti 8 C5, leek 4 E2, leek 2 C2, carrot 2 D3, carrot 4 E3;sC2-x5-x5-s32-xC-x3
3;low;roti 4 A3, roti 1 B4, roti 1 D2, chili 2 C3, chili 1 A4;sC2-xC-s31
5;high;roti 1 D3, roti 4 C4, carrot 4 E4, carrot 1 E3;sD2-sC1-xC-x4
2;high;roti 4 D5, chili 1 E2, chili 1 C5;xD-s23-sA3-sD1
3;medium;roti 2 D1, roti 4 A1, leek 1 C1, leek 2 B5, chili 2 A4, chili 1 B4;x1-sB2-s32-sA2-x3
2;medium;roti 4 C1, chili 1 A2, chili 1 E3;xC-s32-sD1-sE2-sB1
6;high;roti 4 A4, roti 8 E4, egg 4 D4, egg 2 E2, carrot 4 E5, carrot 2 D5;sE1-s32-xA-sC2-x3-xC
4;low;roti 8 E2, leek 4 A2, leek 4 B5, carrot 4 B2, chili 4 E1;s31-sC1-s32-sC2-xC-x3
4;low;roti 8 A3, chili 4 D3;sC2-xC-x3
5;high;roti 4 D5, roti 1 C2, egg 1 B5, egg 4 A1;sC2-s32-x3-xC
3;high;roti 2 C2, roti 4 C3, leek 1 B1, leek 2 C1, chili 2 D1, chili 1 B5;sC1-x2-xC-s23
3;high;roti 4 C5, roti 8 B3, chili 8 B5, chili 4 E4;s53-sD1-s32-s54-xB
3;low;roti 2 E3, roti 4 C2, egg 2 A4, egg 4 C1;xA-x3-s32-sC2-xC
5;high;roti 2 C5, roti 8 D5, carrot 8 A1, carrot 2 D1;sC2-x1-x5-s32-x3-xC
2;medium;roti 8 B5, egg 2 B1, egg 2 D5, carrot 1 D4, carrot 1 D2;x5-s41-sC1-x4-s21-s51
3;low;roti 1 D1, roti 1 C2, roti 4 D2, leek 2 C4, leek 1 B5;sC1-s32-x3
6;low;roti 2 A5, roti 4 C4, leek 4 B4, leek 2 E1, chili 2 D4, chili 4 A1;s32-sC2-x3-xC
3;medium;roti 2 C3, roti 4 B2, leek 1 B4, leek 2 A4;sB1-x3-s31-xB
4;low;roti 4 C3, roti 8 E3, chili 4 D3, chili 8 C4;sD1-s31-sC1-x3-xC
4;high;roti 4 C1, roti 4 E4, egg 2 D3, egg 4 B2, egg 2 D5, carrot 4 C3, carrot 4 D2;sE3-s41-sC2-s21-xC
6;high;roti 8 B4, roti 4 B5, carrot 8 B2, carrot 4 A1;sA1-s32-xA-sC2-x3-xC
5;medium;roti 8 C1, roti 2 E1, egg 4 C5, egg 1 D3, carrot 4 C3, carrot 1 D1;s23-xE-xC-s31-x3-sD1
3;high;roti 4 C4, roti 2 D5, egg 2 D1, egg 4 A2;sB1-s23-xB
3;medium;roti 4 A4, roti 2 B5, chili 2 A2, chili 1 C5;xB-sC2-xC-s42
4;medium;roti 4 E4, roti 4 C1, chili 8 E3;x3-s21-sC2-xC
2;high;roti 2 A5, roti 4 E1, leek 1 C1, leek 1 D5;sC2-x1-x2-s42-s21
3;low;roti 4 A1, roti 2 B4, leek 4 D1, leek 2 C1;x4-xC-sC2-s32-xC
2;high;roti 8 A2, roti 8 E1, egg 2 B1, egg 2 C4, carrot 1 A4, carrot 1 D5;s51-sD1-sB1-s32-s23-s32
6;medium;roti 4 B2, roti 8 D2, egg 4 D4, egg 2 C5, carrot 4 D3, carrot 2 B5;s11-x1-sC1-s32-xC-x3
3;high;roti 1 D2, roti 4 C4, roti 1 D4, leek 4 C2, leek 2 D3;x3-s13-x1
4;medium;roti 4 A4, roti 4 E1, leek 2 D3, leek 2 D1, chili 2 C1, chili 2 D4;sC2-s53-s21-xC
2;low;roti 8 C3, egg 4 C4, egg 2 D2, leek 2 B1, leek 4 D5;s31-sC1-s32-x3
5;medium;roti 2 E5, roti 8 D3, egg 1 B1, egg 4 C4, leek 4 E1, leek 1 C1;sC2-x5-xC-s32-x3
6;low;roti 4 C3, roti 8 A2, egg 4 D3, egg 2 A3, chili 2 D5, chili 4 A1;xC-sC2-s32-xC-x3
4;high;roti 4 A4, leek 1 A3, leek 1 A2, leek 2 A5, carrot 2 D5, carrot 2 E3;x4-x3-s41-sD2-sC2-xC
3;medium;roti 8 B5, roti 4 A1, egg 1 E1, egg 1 D4, egg 4 E3, carrot 4 C1, carrot 2 D5;xA-s32-sE4-xE-sC2-x3
4;high;roti 8 A2, roti 8 C3, carrot 4 D2, carrot 4 B3;xA-sC2-xC
4;low;roti 8 D4, leek 4 C3, leek 4 B4;sC1-s32-x3-xC
5;medium;roti 4 B3, roti 1 D4, egg 1 D5, egg 2 C2, egg 2 C5;x3-s41-sC1-xC
2;medium;roti 8 E1, egg 2 B1, egg 4 C1, leek 1 A1, leek 1 B5;sC2-x1-s42-s21-s52
2;high;roti 8 E3, leek 4 B5, leek 4 A3, carrot 4 B4, carrot 4 B3;s31-sC2-s41-s52-xC
2;low;roti 4 D3, egg 2 E2, leek 2 E3, chili 4 D2;s31-sA3-sD1-sC1-sC2-xC
5;high;roti 8 C5, roti 2 B3, egg 4 C1, egg 1 A1, carrot 1 B5, carrot 4 C3;xB-s14-xC-s22-sB1-x2
3;high;roti 4 C3, roti 8 C4, egg 4 D1, egg 8 D4;s21-sD2-x4
6;high;roti 2 C4, roti 4 D5, egg 4 C5, egg 2 B5;sC1-s41-xC-x4
4;low;roti 4 C3, roti 8 B4, chili 4 C2, chili 8 C4;sC1-s31-x3-xC
3;high;roti 4 A5, roti 2 B5, egg 2 C5, egg 4 A1, carrot 4 C2, carrot 2 D4;sC2-x4-x5-s23-xC
2;low;roti 4 C2, roti 2 B2, roti 4 D5, egg 8 D2, chili 4 C4;s51-s31-sC1-s32-x3
3;high;roti 2 B5, roti 4 B1, egg 1 A5, egg 2 D1, carrot 4 A1, carrot 2 A3;x3-sB3-x5-s32-sC1-x3
2;low;roti 8 D3, egg 4 D4, leek 4 A4, leek 4 C2, carrot 4 D2;sA2-sC1-s31-xA-sC2-xC
4;medium;roti 4 A4, roti 4 E1, egg 2 C1, egg 2 C4, chili 4 D3, chili 4 D4;s21-sC2-xC
5;high;roti 8 C3, roti 1 C5, roti 1 D3, carrot 1 B3, carrot 4 B4;sC1-xC-s32-x3
4;high;roti 8 B1, egg 8 E1, carrot 4 E3;sC2-s21-xC-x2
6;low;roti 4 B4, roti 8 A2, carrot 4 B3, carrot 2 E3, chili 4 D2, chili 2 E5;sC2-x4-s32-x3-xC
3;low;roti 8 A3, roti 2 C2, roti 2 B4, egg 4 C3, egg 2 B2, leek 2 E2, leek 4 D2;sC2-xC-sC1-s31-xC
6;high;roti 4 E1, roti 8 E4, egg 4 C1, egg 2 D1, carrot 2 A1, carrot 4 E2;x4-x5-sD3-s32-x3-xD
5;high;roti 8 B1, roti 2 A2, egg 4 A3, egg 1 C5, carrot 4 C3, carrot 1 A5;x2-s54-sB2-s32-x3-xB
2;high;roti 8 A1, roti 8 D3, egg 2 B2, egg 2 D4, carrot 2 D2, carrot 2 C3;s31-sB1-s21
4;high;roti 8 B5, carrot 8 B3;sC2-s32-x3-xC
2;medium;roti 4 E3, roti 4 B4, leek 1 B2, leek 1 D4, carrot 2 B3, carrot 2 C5;xE-s42-s31-sD1
3;medium;roti 8 B4, roti 4 B2, chili 1 C3, chili 4 B3, chili 4 D4;sC1-sE3-x3-s21-x4
4;medium;roti 8 D1, roti 8 B2, egg 2 D3, egg 2 B1, leek 2 A4, leek 2 A1;s42-sC1-s21-sC2-xC
4;high;roti 8 D3, egg 4 D2, leek 8 D5, chili 4 D4;s41-s52-xD-sA2-s53-x5
5;high;roti 8 A4, roti 2 E5, carrot 8 A5, carrot 2 A1;s32-x3-s31-sC2-x3-xC
3;high;roti 1 C4, roti 4 D3, roti 1 B4, egg 1 B3, egg 2 D4;sC1-xC-s52
6;high;roti 2 B3, roti 4 C4, egg 4 C1, egg 2 D1;sC1-s22-xC-x2
3;medium;roti 2 D2, roti 4 B2, leek 2 E3, leek 1 E2, carrot 4 C5, carrot 2 D3;s32-xD-sC2-xC
2;high;roti 8 C5, leek 2 D5, chili 1 A5, chili 1 B1;x5-s22-s13-s41-sC2
6;medium;roti 2 D5, roti 4 B4, egg 2 C4, egg 4 A1, leek 4 E5, leek 2 B3;s21-sC2-s23-xC-x2
2;high;roti 4 E4, egg 1 D5, egg 1 A3, carrot 1 E5, carrot 1 C1;x4-s21-sD1-s41-sB1-sC1
3;high;roti 2 C5, roti 4 A1, egg 2 E4, egg 4 E5, carrot 1 A3, carrot 2 B5;x4-xC-s42-sB3-s32-xB
3;medium;roti 4 B4, roti 1 E4, roti 1 B2, carrot 2 A4, carrot 1 D4;sC2-s31-x3
4;high;roti 8 D4, leek 8 B5;sC1-xC-s41-x4
5;medium;roti 1 E2, roti 4 C2, leek 2 D4, leek 1 E4, leek 2 B4, chili 1 E3, chili 4 C4;xC-s31-x3-sD1
3;medium;roti 4 C5, roti 2 E2, egg 2 A2, egg 4 A4, carrot 4 D3, carrot 2 C4;xA-x3-sC2-s41-x4
4;medium;roti 2 C2, roti 2 D4, roti 4 D2, egg 4 D3, egg 2 A4, egg 2 E3;s21-sC2-xC-sC1-x2
6;medium;roti 8 A5, roti 4 A1, egg 4 E5, egg 8 E2;s32-x3-s31-sC2-xC-x3
4;high;roti 8 E5, leek 4 C4, carrot 8 C1;s52-sC2-s21-xC-s42-x4
3;medium;roti 8 C4, roti 4 D2, leek 8 D3, leek 4 D4;x3-sC1-x4
3;high;roti 4 B4, roti 8 D2, chili 1 B2, chili 1 E2, chili 1 C3;xD-sA2-s41-sD2
2;low;roti 8 B2, roti 4 A1, roti 4 A2, egg 4 D2;s32-sC1-sC2-x3
5;medium;roti 2 A3, roti 8 C2, egg 4 C4, egg 1 A4;xC-s31-xA-sB1-x3
2;low;roti 2 C2, roti 4 C5, egg 4 C3, chili 2 D3, chili 2 D2, chili 2 C1;x5-s41-sC1-s32-x3
5;high;roti 2 A3, roti 8 C5, egg 4 A5, egg 1 B2, carrot 4 C2, carrot 1 E3;x3-s11-sC2-xC-s32-x3
2;medium;roti 8 D4, leek 2 E4, carrot 1 E3, carrot 1 C2, chili 2 D5;xE-xD-sB2-sD1-s51-s32
2;high;roti 8 B3, roti 4 D3, carrot 1 B4, carrot 1 D2, chili 1 E2, chili 1 E4;x3-sC1-sD1
3;high;roti 2 C3, roti 4 C2, egg 2 B5, egg 4 D2, leek 2 B2, leek 1 D4;s41-sC1-sA3-x2
6;low;roti 4 A4, roti 2 C4, egg 2 C2, egg 4 C3, leek 4 A3, leek 2 D2;s31-sC2-x3-xC
4;low;roti 8 E2, roti 8 C2, chili 8 C3;sB2-s32-sC2-x3-xC
4;medium;roti 8 C3, chili 2 E1, chili 2 B3;s12-xC-sD1-s32-x3
3;high;roti 4 C1, roti 2 E1, leek 2 A1, leek 4 B1, carrot 2 A2, carrot 1 E5;s41-sC2-x1-s21-s13-xC
5;medium;roti 8 B1, roti 2 A1, egg 8 D1, egg 2 A3;s32-xA-sA3-x3-sC2-xC
3;high;roti 4 A2, roti 1 A3, roti 1 D2, carrot 1 D3, carrot 4 B3, carrot 1 C2;s31-x3-sB3
4;low;roti 8 B3, leek 4 A4, chili 8 D2;s32-sC2-x3-xC
2;high;roti 8 D3, egg 1 B4, egg 1 D2, chili 1 D4, chili 1 E2;x3-sE2-s51-sC2
6;high;roti 8 A4, roti 4 D1, leek 2 A1, leek 8 E1, leek 2 B1;xD-sC2-xC-s22-x2
4;low;roti 4 A2, roti 8 D2, egg 8 E2, chili 4 B1;s31-sC2-s32-x3-xC
5;medium;roti 1 B5, roti 4 C3, carrot 4 A3, carrot 1 A4, chili 1 C5, chili 4 E3;sB2-s31-x3-sC2-xC-s41
3;low;roti 2 A4, roti 4 B3, leek 2 E4, leek 1 E2, carrot 2 D2, carrot 4 C2;s31-sC1-sA2-xA-sC2-x3
4;high;roti 8 D3, roti 8 C4, carrot 4 B3, carrot 4 D4;sD2-sC1-xC
3;high;roti 4 D4, roti 2 E5, egg 2 D5, egg 1 C5, carrot 2 C4, carrot 1 C3;xE-s41-sC2-xC
6;low;roti 8 D3, roti 4 C3, chili 2 B3, chili 4 A3;xC-sC2-xC-x3
2;medium;roti 4 D4, egg 1 C2, egg 1 C1, leek 2 D2, leek 1 C3, leek 1 D1;s53-x5-s22-s41-sC1
4;medium;roti 4 C3, chili 2 C1, chili 2 B4;x3-s21-s11-sC1-xC
2;medium;roti 8 B4, leek 2 C2, leek 2 C4, carrot 1 D4, carrot 1 C3;sC1-xC-x4-sD3-s12-s51
4;high;roti 4 B3, egg 4 D5, leek 4 C3, chili 4 B4;s41-sA1-sE4-x4-x3-xE
3;low;roti 1 D3, roti 1 A3, roti 4 C3, chili 2 B3, chili 1 E3;sC2-sD1-x3
3;high;roti 4 D4, roti 1 B2, roti 1 C3, carrot 2 E3, carrot 1 C4, chili 2 A4, chili 1 A2;sD1-s31-x3-sD3
6;high;roti 2 C4, roti 4 D4, egg 4 E3, egg 2 A4, carrot 2 C3, carrot 4 C5;s41-sC2-xC-x4
5;medium;roti 8 C3, roti 2 E4, egg 1 A1, egg 4 A2, carrot 1 C5, carrot 4 B4;s32-xE-sC2-x3-xC
2;low;roti 8 B1, egg 4 C4, egg 2 D5, chili 2 E1, chili 2 C1;s41-s31-sC2-s32-xC
5;high;roti 4 E5, roti 2 B3, roti 4 D3, egg 4 E4, egg 1 A5, carrot 1 A4, carrot 4 D5;s52-xB-s41-sC2-xC-x4
4;high;roti 4 D1, egg 4 D5, carrot 2 B3, carrot 2 E1;xD-sB2-sD1-s32-x3-sA1
2;medium;roti 8 C4, egg 2 B2, egg 2 C2;s32-sB1-x3
3;high;roti 8 A2, roti 4 C4, carrot 8 B2, carrot 4 D4;xC-sC1-sB1-x2
4;high;roti 4 E5, roti 4 B2, egg 4 E4, egg 4 E3, carrot 2 C1, carrot 2 C4;s21-sB3-s41-xB
6;medium;roti 2 D4, roti 4 C2, leek 2 B4, leek 4 D5, carrot 2 C5, carrot 4 C3;s41-s23-sC1-xC-x2
6;low;roti 8 C2, roti 4 E5, egg 2 C4, egg 4 C3, leek 2 B2, leek 4 A2;xE-s32-sC2-xC-x3
4;high;roti 4 B3, egg 4 B5, leek 4 C5, chili 4 C3;s41-sE2-sE3-x4-x3-xE
5;high;roti 4 B3, roti 1 E5, leek 4 E3, leek 1 D3, carrot 4 A3, carrot 1 A5;sE3-sB1-x3-s41-sB3-xB
2;low;roti 8 A2, egg 2 A3, egg 4 E3, chili 4 C2;sC2-s31-xC
2;low;roti 4 D1, roti 4 B4, roti 4 C2, leek 4 D2, chili 4 C1, chili 2 B3;s21-sC1-s31-x3
3;medium;roti 2 E1, roti 4 C3, egg 1 B1, egg 2 C5, chili 2 B4, chili 1 E5;x1-s32-x3-sB3
3;medium;roti 2 B4, roti 2 B3, roti 8 C3, chili 1 A3, chili 2 C4;xB-sA3-s31-x3-sD3
2;medium;roti 4 D5, leek 1 E1, leek 1 C4, leek 2 A4;sD1-s32-xD-sE1-sB1
6;high;roti 4 B3, roti 8 A3, carrot 2 D5, carrot 4 E1;xB-s53-sC2-s32-x3-xC
3;high;roti 2 C5, roti 4 D4, egg 2 E3, egg 1 A3, carrot 2 A4, carrot 1 A5;xC-sE1-s41-sC2-s32-xC
2;high;roti 4 D4, roti 4 A2, carrot 4 C3, carrot 4 B2;sD3-s51-s41
4;medium;roti 8 D5, egg 8 C3, leek 4 D1, leek 4 C1;sC1-s32-x3-xC
5;high;roti 4 D4, roti 1 A3, egg 4 E2, egg 1 E4, leek 4 E3, leek 1 A4;s31-x3-sC2-xC
3;medium;roti 2 A4, roti 4 E3, egg 1 C4, egg 2 E4;s31-sB2-sD1-sA2-xD
3;high;roti 4 D5, roti 2 E1, egg 1 B5, egg 2 C5, leek 4 E2, leek 2 E4;x1-x4-s32-sD2-xD
5;medium;roti 2 A1, roti 8 D1, egg 8 E1, egg 2 C1;sC2-xC-sC2-s32-x3-xC
2;medium;roti 8 D3, leek 2 D2, leek 1 C2, leek 1 E4, carrot 1 D5, carrot 1 C5, chili 4 D1;s13-s41-xD-s32-sA2-sD2
3;medium;roti 4 D4, roti 4 B5, roti 4 C1, carrot 4 D3, carrot 4 C2, carrot 4 B3;x1-x5-s32
2;high;roti 8 A5, roti 8 D1, roti 2 C5, chili 2 D2;sA4-s32-x3-sB1
4;high;roti 4 D5, egg 4 C5;sC1-s41-xC-x4
6;high;roti 4 A4, roti 8 E4, egg 4 E2, egg 2 E1, carrot 2 D1, carrot 4 D2;s32-xA-x3-sC2-xC
3;high;roti 4 A4, roti 2 E2, leek 1 E4, leek 2 A5, chili 4 E1, chili 2 E3;x3-x2-s32-x3-sC2
2;medium;roti 8 E2, egg 1 A4, egg 1 A2, carrot 2 B2;sC1-xE-sC2-x2-s11-s52
5;medium;roti 4 B3, roti 1 C3, egg 4 B4, egg 1 D2, carrot 4 C1, carrot 1 A1;s21-sE3-s31-sC2-x3-xC
3;high;roti 2 C4, roti 4 B3, leek 2 B4, leek 1 D2;x3-x4-sE3
6;high;roti 4 B4, roti 2 D5, egg 2 D1, egg 4 C1;sC1-s23-xC-x2
3;low;roti 8 C5, roti 2 C1, roti 2 C4, egg 1 C2, egg 2 C3;x4-x1-s32-x3
4;high;roti 8 D5, roti 8 D1, carrot 2 B4, carrot 4 C3, carrot 2 B1;x3-sC1-s21-xC-s41
6;medium;roti 4 B3, roti 8 D3, leek 4 C1, leek 2 D1;sC1-x3-s23-xC-x2
3;medium;roti 4 D3, roti 8 D2, egg 2 B2, egg 1 C3, carrot 2 B5, carrot 1 B4;x3-s32-xD-sE2-x3-sE3
5;high;roti 2 A5, roti 8 E4, leek 1 E5, leek 4 C5, carrot 1 E2, carrot 4 E1;s21-xA-sC2-xC-s42-x4
2;medium;roti 4 C2, chili 1 D2, chili 1 B3;s41-xC-s32
3;high;roti 4 E5, roti 2 D3, carrot 1 D2, carrot 2 D1;x3-s32-sD1-x3
4;low;roti 4 A3, egg 4 B3, chili 4 E3;sC1-sC2-xC-x3
2;medium;roti 4 E3, leek 1 C2, leek 1 A2;s31-sD1-sE3-xE-sB2
5;high;roti 2 E4, roti 4 C1, roti 4 A2, egg 1 E5, egg 4 C5, leek 1 A1, leek 4 A5;x4-sC2-xC-s32-x3
3;high;roti 4 A3, roti 2 E2, egg 2 A5, egg 1 B3, carrot 4 D5, carrot 2 E5;sA2-s32-xE-sB3-s43-xB
6;low;roti 4 C3, roti 8 B1, carrot 2 E3, carrot 4 B3, chili 4 D5, chili 2 C4;sC2-x1-x2-s32-x3-xC
3;high;roti 8 B3, roti 4 D4, egg 1 B2, egg 2 C5;x3-s41-xC
2;high;roti 8 A2, egg 4 C2, leek 2 C3, leek 1 D1, leek 1 B1;sB2-x2-s52-s22
3;high;roti 2 B4, roti 4 D2, egg 2 E4, egg 4 B2, carrot 2 A4, carrot 4 C2;sA1-sB3-sC1-x2
4;high;roti 4 A3, roti 4 A4, leek 4 E3, leek 4 C3, chili 4 B4;sD3-s14-xD-sA3-x1
3;high;roti 4 E5, roti 2 A3, carrot 1 D5, carrot 2 E1;x3-sC2-s43-s31-x3
2;high;roti 2 E5, roti 8 B1, roti 2 A1, egg 8 B5, carrot 1 C1, carrot 1 A2;xB-sD2-s21-sB1-s42-s31
6;medium;roti 4 D4, roti 8 E1, egg 2 A4, egg 4 B4, carrot 4 B1, carrot 2 C1;xE-s32-xE-x3-sC2-xC
3;medium;roti 4 E2, roti 1 A4, roti 1 C3, carrot 1 A2, carrot 1 D2, carrot 4 A3;sC2-xC-s32
5;medium;roti 4 E2, roti 1 D2, egg 4 A4, egg 1 E3;s31-sC2-xC-x3
4;medium;roti 8 D2, roti 8 B5, egg 4 A1;s32-sC2-xC-x3
4;medium;roti 4 C4, roti 4 B1, egg 2 B3, egg 1 D2, egg 1 C2;xC-x4-s32-sA2-x3
2;high;roti 4 A3, egg 1 E3, egg 2 E2, egg 1 A5, carrot 1 D1, carrot 1 D5;x3-s41-s21-sC2-sD2
3;low;roti 4 C1, roti 2 E4, egg 4 B4, egg 2 A3, leek 2 B1, leek 1 E3;x3-x4-s32-sC1-sC2-xC
4;low;roti 8 C4, egg 4 A2, egg 4 A3, chili 8 E4;sB2-s31-sC1-sC2-xC-x3
3;high;roti 4 E2, roti 8 B3, carrot 1 C2, carrot 2 C3;sC1-xC-sD1
6;high;roti 4 A3, roti 2 E3, leek 2 E4, leek 4 A4, carrot 2 B4, carrot 4 D5;s32-x3-sC2-xC
2;low;roti 8 D5, roti 4 D3, roti 4 B3, egg 4 C2, carrot 4 C3;s31-s32-sC1-x3
5;high;roti 2 C5, roti 8 B1, egg 1 D1, egg 4 B5;xC-sC1-xC-s32-x3
6;low;roti 2 C2, roti 2 E3, roti 8 D4, leek 4 A2, leek 2 E2, carrot 2 C3, carrot 4 C4;s31-xD-sC2-x3-xC
5;medium;roti 4 A5, roti 1 D5, egg 4 C2, egg 1 B4, carrot 4 E1, carrot 1 A1;sA3-sD2-s32-sC2-xC-x3
3;medium;roti 2 B1, roti 4 A4, leek 4 E5, leek 2 E2, carrot 4 C2, carrot 2 A1;x1-sB1-x2-s32-sD2-xD
3;high;roti 4 D3, roti 8 B3, chili 8 B2, chili 4 E2;sD1-s13-xB
4;high;roti 4 C3, roti 4 D2, roti 8 B2, carrot 8 A2;sC2-xC-s31-x3
2;medium;roti 8 A1, egg 4 D1, chili 2 C5, chili 4 E5;sC2-s21-xC-s32
2;low;roti 8 E2, egg 2 D1, carrot 2 B1;s32-sC1-xE-sC2-x3
3;medium;roti 4 C1, roti 2 C3, leek 2 D3, leek 1 B1, chili 2 B3, chili 1 D1;s22-xC-s31-sE3-x3
5;medium;roti 8 C3, roti 2 D4, egg 4 E4, egg 1 C1, carrot 1 E5, carrot 4 B2;xD-sE2-s32-sC2-xC-x3
4;medium;roti 4 D2, leek 2 C5, leek 2 E2, carrot 2 C2, carrot 2 E3;xD-sB2-sD1-s31-s32-x3
3;high;roti 1 C4, roti 4 C2, roti 1 E3, leek 2 D5, leek 1 B5, carrot 1 C3, carrot 2 B3;sC2-xC-s42
4;low;roti 4 C2, roti 8 E4, leek 4 E3, chili 4 E2;s31-sC2-x3-xC
6;medium;roti 4 D4, roti 2 A2, egg 4 E3, egg 2 D3, leek 4 C4, leek 2 B4;sB3-s31-x3-xB
2;medium;roti 4 C3, leek 2 C2, leek 2 C4, chili 1 C1, chili 1 A3;x3-sB1-s52-s22-sC1
4;medium;roti 4 D1, roti 4 B2, egg 2 E1, egg 2 A2;sD1-s32-sB1-sE1-x3
2;high;roti 8 E4, egg 1 D1, egg 2 A5, egg 1 D4, leek 4 A4, carrot 4 B5, carrot 4 B1;x4-s22-sE2-s41-sB2-sD2
6;high;roti 4 D1, roti 8 A5, egg 4 C3, egg 2 D3, carrot 4 E2, carrot 2 B5;s52-sC2-x1-s23-xC-x2
2;high;roti 8 D5, egg 8 D3, chili 4 B5, chili 4 C5;sC2-xC-s41
5;high;roti 4 B3, roti 1 D4, egg 4 C5, egg 1 A5;sC2-s42-xC-x4
3;medium;roti 2 E2, roti 4 A1, egg 1 E3, egg 4 A3, egg 1 E1, carrot 1 D3, carrot 2 C3;xE-sC2-s21-x2
3;medium;roti 8 B5, roti 4 D4, leek 1 C2, leek 2 B4, chili 2 B2, chili 4 C5;xC-sD1-s32-s54-xB
6;high;roti 4 A2, roti 2 E3, egg 4 B2, egg 2 A4;sA3-s41-sC2-xC-x2
3;low;roti 2 B4, roti 4 D3, egg 4 A3, egg 2 D4, chili 2 B1, chili 4 D1;s31-sC2-s32-x3-s14-xC
5;high;roti 2 D3, roti 8 C4, egg 4 D4, egg 1 D2, carrot 4 A4, carrot 1 A2;sE4-x3-s31-sC2-x3-xC
4;low;roti 8 B3, leek 8 C3;sC1-x3-xC
4;medium;roti 8 B4, egg 4 B1, leek 4 B5;sC1-s32-xC-x3
2;high;roti 8 E4, roti 2 B4, egg 2 E5, egg 8 B5, chili 2 D1, chili 2 E1;sC2-s42-xC-s43
4;high;roti 8 A3, egg 4 C5, egg 4 D2;x3-sB3-s41-s11-xB
3;low;roti 4 C2, roti 2 B1, leek 2 D5, leek 4 D4;x5-sC1-x1-s32-xC
5;high;roti 2 C1, roti 8 C4, egg 4 D4, egg 1 E4, carrot 4 E3, carrot 1 E1;s51-sD1-x1-s32-x3-xD
4;high;roti 4 A1, roti 4 D5, egg 2 A5, egg 2 B5, egg 4 C4, carrot 4 C1, carrot 4 A2;sD1-s51-s21-sB1-s32-x3
2;low;roti 2 E4, roti 8 C4, egg 2 C2;s31-sC2-xC
4;medium;roti 4 D4, roti 4 A2, chili 4 C2;xC-sB1-s31-x3
2;medium;roti 4 D2, egg 2 B3, egg 2 B1, chili 2 C5;sC1-s21-xC-s32
6;high;roti 4 A3, roti 8 A2, carrot 4 E1, carrot 2 E5;s32-xA-sC2-x3-xC
4;low;roti 4 C2, roti 8 B3, chili 4 C3, chili 4 E5;s43-sC2-s32-x3-xC
4;medium;roti 8 A3, egg 4 E5, chili 4 B3;s13-sC2-s42-xC-s32-x3
6;high;roti 4 A3, roti 8 A4, carrot 8 E5, carrot 4 E4;s32-xE-xA-sC2-xC-x3
4;high;roti 4 C4, roti 4 C2, egg 4 C1, carrot 4 B3, carrot 4 D1;s32-xC-x3
2;high;roti 8 B4, leek 2 B2, leek 4 D3, chili 4 E1;s43-sD1-sE4-x4
5;high;roti 1 E3, roti 4 C1, egg 4 A5, egg 1 A1, leek 4 A4, leek 1 A2;s32-x3-sC2-xC
3;medium;roti 4 E5, roti 4 A4, roti 1 A5, leek 1 E4, leek 2 A3;s32-xE-xD-sD3-xD
4;medium;roti 4 C3, leek 2 D5, leek 2 D1;x3-s41-s21-sC1-xC
5;medium;roti 8 D1, roti 2 C1, leek 1 D5, leek 4 E5, carrot 1 E1, carrot 4 B3;xC-s21-sC2-xC-s32-x3
2;low;roti 4 E5, roti 4 D4, egg 4 A4, carrot 2 B4, chili 4 A3, chili 4 A1;s12-s31-sC2-x1-s32-x3
4;high;roti 4 C2, roti 4 B3, egg 4 B4, egg 4 C3, leek 4 E5, leek 4 B5;sD1-s43-x4
6;medium;roti 2 A3, roti 2 D3, roti 8 E2, leek 2 A2, leek 4 E3, carrot 4 C3, carrot 2 B2;s31-x3-sC2-xC
3;low;roti 1 D3, roti 4 B3, roti 1 D4, chili 2 B4, chili 1 A1;s32-sC1-x3-sC2
4;low;roti 8 D3, chili 4 C3, chili 4 D4;s42-sC2-s31-x3-xC
3;medium;roti 4 D4, roti 2 A3, egg 1 B3, egg 2 D2, chili 1 A2, chili 2 B4;x3-s31-sA1-x3-sB2
4;medium;roti 8 A1, carrot 8 B2, chili 8 D4;sE1-s32-xA-x3-sC2-xC
4;low;roti 8 D3, egg 4 B4, leek 8 D5, carrot 4 B2;sC1-s31-x5-s32-x3-xC
4;medium;roti 4 B1, roti 4 A4, leek 4 E2, leek 4 B4;sC2-s21-xC
5;medium;roti 1 B1, roti 4 B4, egg 1 C1, egg 4 C4, carrot 1 D4, carrot 4 D3;sC1-xC-s32-x3
2;low;roti 8 E4, roti 8 C4, leek 4 D2, carrot 2 D3;sC1-s32-sC2-x3
6;high;roti 2 D1, roti 8 C1, roti 2 C3, egg 4 A1, egg 2 B3, leek 2 A4, leek 4 E3;s32-sE3-x3-sC2-xC
3;high;roti 8 E4, roti 4 C5, chili 2 E1, chili 1 E2;xC-x5-s32-x3-sD2
6;low;roti 4 C3, roti 8 D1, carrot 2 D3, carrot 4 B3, chili 2 D5, chili 4 B5;xC-sC1-x1-s32-xC-x3
2;high;roti 8 B3, egg 1 A4, egg 1 D2, carrot 1 C3, carrot 1 B1, chili 1 A5, chili 1 D1;xB-s22-sE1-sE2-sB1-s43
3;high;roti 1 D2, roti 4 A2, roti 1 A3, egg 2 B3, egg 1 B2, carrot 1 C4, carrot 2 A4;sB2-s32-x3
4;medium;roti 8 C3, leek 4 B2;sB1-s31-x3-xB
2;high;roti 4 B2, leek 2 D2, leek 2 C1, chili 2 E3;s22-sD1-sA4-x2
5;high;roti 2 A3, roti 8 E3, leek 4 E2, leek 1 A2;x3-s31-x3-sC2-xC
6;high;roti 2 D2, roti 4 E5, leek 4 D4, leek 2 D5, carrot 4 B4, carrot 2 C5;sE1-s32-x3-sD2-xD
3;medium;roti 4 A2, roti 8 B5, egg 2 E1, egg 1 D1, carrot 2 E5, carrot 4 B2;s42-xA-sC2-x4-s32-xC
3;medium;roti 4 A4, roti 2 E5, egg 1 E3, egg 2 E4, carrot 4 A5, carrot 2 C1;xA-xA-s32-sC2-sB2-xB
2;medium;roti 2 C2, roti 8 C1, egg 8 C3, carrot 1 B3, carrot 1 D3;xC-x3-s32
2;medium;roti 4 C5, roti 4 C3, carrot 4 C4, chili 4 B2, chili 4 D1;s11-s32-s43-xC
4;medium;roti 8 A3, carrot 8 D3, chili 4 D2, chili 4 B4;sA1-sC2-xC-x3
5;high;roti 1 A2, roti 4 C4, egg 1 A3, egg 4 B1;sA4-s22-sC2-xC-x2
3;low;roti 4 B3, roti 1 C5, roti 1 B2, leek 2 C1, leek 4 D5, chili 4 C2, chili 2 C3;xC-s32-sC1-sB2-x3
2;low;roti 2 D3, roti 4 A2, egg 4 D1, carrot 4 E3, chili 2 B2, chili 4 A1;sA1-sD2-sC1-s32-sC2-xC
3;low;roti 8 D5, roti 1 D4, egg 1 C4, egg 2 C2, carrot 4 C3, carrot 2 C5;x5-x4-x3-s32-sC1-xC
4;high;roti 8 C2, egg 4 C3;s31-x3-xC
5;medium;roti 1 E1, roti 1 A5, roti 8 B4, egg 4 B2, egg 1 D5, carrot 4 D3, carrot 1 E3;sC2-s32-xC-x3
4;high;roti 8 E4, leek 4 B5, carrot 4 A4;sC2-xC-s41-x4
6;low;roti 4 C1, roti 2 B4, carrot 4 C4, carrot 2 C2, chili 4 D1, chili 2 C5;s31-sC1-s32-xC-x3
4;high;roti 8 E5, egg 8 B4;sA2-s41-sC2-xC-x4
5;high;roti 4 A5, roti 2 A4, roti 4 A2, carrot 2 D5, carrot 8 A3;x3-s41-sC2-xC-sC1-xC
3;high;roti 2 C3, roti 4 D3, egg 1 E2, egg 2 D2, chili 1 B3, chili 2 B2;sD1-sA2-sA4-x3-s42-x4
4;medium;roti 8 A3, roti 4 E3, leek 4 C3;sB3-x3-xB
2;low;roti 8 E3, egg 2 D3, egg 4 C3, chili 8 B3;sA1-sC1-sC2-xC
2;high;roti 4 C3, leek 1 D2, leek 1 E3;x3-s41-s12-sD2
6;medium;roti 4 C4, roti 8 D1, egg 2 D4, egg 4 B5, leek 2 D5, leek 4 E4;xC-s32-sD2-x3-xD
2;high;roti 8 D4, roti 2 C5, egg 1 C4, egg 1 C1;s41-x4-s21-s51-sE2
3;low;roti 8 A4, roti 4 B3, leek 2 E3, leek 1 A2, carrot 2 A3, carrot 4 C3;xA-xB-xC-sC2-s31-xC
4;high;roti 8 D2, egg 4 D3, chili 4 D4;s21-s51-xD-sA3-s23-x2
3;low;roti 1 D4, roti 4 A3, roti 1 E4, leek 2 B3, leek 1 A4;sC2-xC-s31
6;medium;roti 2 C4, roti 4 D2, egg 2 E3, egg 4 A3;s31-sC2-xC-x3
4;medium;roti 8 D4, carrot 4 D3, carrot 4 C3, chili 4 D5, chili 4 C5;sC1-xC-s32-x3
5;medium;roti 4 B2, roti 1 B5, leek 1 A2, leek 4 C5;sC1-xC-sB1-s32-x3
2;high;roti 4 D3, leek 1 D2, leek 1 E5, leek 2 E3, carrot 2 A3;sB1-sE2-x3-s41-sB3
3;medium;roti 4 B2, roti 2 D4, leek 2 D1, leek 4 B4, carrot 1 B1, carrot 2 C3;x2-x1-s32-sE2-x3-sE3
4;high;roti 8 D2, egg 4 D3, leek 4 B1, carrot 4 C3, carrot 4 C1;s21-sA1-sE1-sA4-x2-xA
3;high;roti 2 D3, roti 4 B1, egg 1 D4, egg 2 B4;s32-s23-xB
3;low;roti 4 C1, roti 2 C4, chili 2 C5, chili 1 C2;x4-s32-s41-xC
5;medium;roti 1 B5, roti 8 D3, roti 1 D5, egg 1 D4, egg 4 B3;x3-sC1-s41-xC
6;high;roti 8 E4, roti 4 A5, egg 4 E5, egg 2 E1, carrot 2 C4, carrot 4 B4;xA-s23-sC2-xC-x2
5;high;roti 1 D1, roti 4 C2, egg 1 D3, egg 4 B2, carrot 4 D4, carrot 1 C1;s53-sC1-s32-x3-xC
2;medium;roti 8 C2, egg 1 E4, egg 1 E2, leek 1 A2, leek 1 A4, carrot 1 D2, carrot 1 B4;sC1-sC2-x2-sD1-s41-s11
6;high;roti 4 D2, roti 8 B1, egg 4 E1, egg 2 A5, carrot 2 A1, carrot 4 C3;sE3-x2-sC2-s23-xC-x2
3;high;roti 4 B2, roti 2 C4, egg 4 C2, egg 2 B4, leek 2 A2, leek 1 E4;sA1-sC2-x2
2;medium;roti 8 C2, carrot 1 D2, carrot 1 A3;sC1-sC2-x2-s11
4;medium;roti 8 E4, leek 4 D2, leek 4 E1;sD1-s32-x3-xD
3;high;roti 2 D5, roti 4 C5, leek 4 B1, leek 2 C1;sC1-s32-x3-s54-xC
3;medium;roti 2 B4, roti 4 D2, leek 4 B2, leek 2 C5, carrot 2 C2, carrot 4 C3;x3-sC1-s41-sE4-x2
4;medium;roti 8 D4, egg 4 C4, carrot 4 B4, carrot 4 D3, chili 4 B2;sC1-s11-xC-s31-s12-x1
6;medium;roti 4 E5, roti 8 A2, egg 4 A1, egg 8 E1;s32-x3-s31-sC2-xC-x3
2;medium;roti 4 E1, roti 8 D5, roti 4 B1, egg 1 C3, egg 1 C4, chili 2 E2, chili 2 B4;s21-s41-sC2
5;medium;roti 1 C2, roti 4 C3, egg 1 B2, egg 4 C4;s31-x3-xC-sA2
2;high;roti 8 C2, egg 1 B2, egg 1 B3, carrot 1 D2, carrot 1 C3;sA1-sB3-x2-s11
2;low;roti 8 D3, roti 8 D1, chili 1 C1, chili 1 D4;sC1-s31-s52-s22-s31
6;medium;roti 4 A5, roti 2 B5, egg 2 D4, egg 4 B3, carrot 2 C5, carrot 4 B2;s32-sE1-x3-sC2-xC
4;low;roti 8 E2, egg 4 B4, egg 4 B3, chili 4 D4, chili 4 D3;sE2-s31-sC1-sC2-x3-xC
3;low;roti 2 A2, roti 4 B2, egg 2 B3, egg 4 B4, leek 4 E3, leek 2 E2;s31-x3-s31-sC1-sC2-x3
3;high;roti 4 A5, roti 1 E3, roti 1 A4, leek 1 E5, leek 2 E4;s42-sB3-xB
2;medium;roti 8 D5, roti 2 A1, roti 4 C3, egg 4 E5, carrot 2 D4, carrot 4 E1;sC2-s21-s32-xC
2;medium;roti 8 C5, egg 1 B4, egg 1 E2, leek 2 C1;xC-sD1-s31-s32
5;medium;roti 4 B2, roti 1 E2, leek 4 A3, leek 1 D5;s31-x3-sC2-s41-xC
3;high;roti 8 D5, roti 2 D1, roti 2 E1, egg 2 A1, egg 8 B1, egg 2 B5;sB3-xB-s43-sC2-xC
4;low;roti 8 C4, egg 8 D5, chili 4 A1, chili 4 C1;s42-s31-sC2-s32-xC-x3
6;medium;roti 4 A5, roti 8 D2, egg 2 B5, egg 4 E5, carrot 4 E1, carrot 2 D3;s22-xA-sC2-s32-xC-x3
2;high;roti 8 E1, roti 8 B2, egg 2 C4, egg 2 B1, carrot 2 B4, carrot 2 D3;xE-s43-sD1
4;medium;roti 4 D3, roti 8 A3, leek 4 E3, carrot 4 B3;sC1-x3-sC2-xC
2;medium;roti 4 E4, roti 4 B2, leek 8 C3, carrot 1 B3, carrot 1 C2;xC-x3-s41-sC2
5;medium;roti 8 D4, roti 2 C4, egg 1 A2, egg 4 B2, leek 1 A4, leek 4 E4;xC-s31-x3-sC2-xC
6;high;roti 2 D5, roti 8 D1, roti 2 C5, egg 2 C1, egg 2 B3, egg 8 B1;s52-sC1-s32-x3-xC
4;medium;roti 4 D2, egg 2 E4, egg 2 C5, carrot 1 B4, carrot 1 C2, carrot 2 E3;xD-xC-sD1-s31-s32-x3
2;high;roti 8 A3, egg 4 E3, leek 4 A5, leek 4 A1, carrot 1 E5, carrot 1 E1;x3-s41-s21-sD1-sB3-sC2
3;high;roti 1 B3, roti 4 D2, roti 1 A2, carrot 2 D3, carrot 1 A3;sC2-xC-s31
4;high;roti 8 B4, roti 4 C4, roti 8 C3, carrot 4 D2;sC1-xC-s31-x3
3;medium;roti 4 C4, roti 2 B4, egg 2 B2, egg 1 C3;xC-s31-sE2-xB
5;high;roti 4 A3, roti 2 E3, roti 4 A1, carrot 1 D4, carrot 4 C1;s32-xE-sC2-x3-xC
6;low;roti 2 D4, roti 4 C2, leek 4 D2, leek 2 B5, chili 2 C5, chili 4 B3;s54-sC1-s32-xC-x3
4;high;roti 4 A4, leek 4 A1, carrot 4 D5, chili 4 A3;s32-x3-xA-sE3-xE-sB2
5;high;roti 4 D2, roti 2 B3, roti 4 D5, egg 4 C1, egg 1 C5, carrot 1 A5, carrot 4 D3;xB-s53-sB2-s32-x3-xB
3;high;roti 1 E2, roti 1 D1, roti 4 C3, egg 2 C1, egg 1 A3, carrot 2 C2, carrot 1 B3;sC2-s21-xC
4;low;roti 8 C3, roti 4 D3, chili 4 C2, chili 8 B4;sC1-s31-x3-xC
3;high;roti 1 C3, roti 1 A2, roti 4 D3, egg 1 A3, egg 2 A4, carrot 2 E1, carrot 1 E3;s22-sD2-sC2-xC
2;high;roti 4 C1, carrot 1 C3, carrot 1 E3, carrot 2 B1;xC-sD1-s23-s42-sE2
5;high;roti 4 C3, roti 1 D3, egg 4 D4, egg 1 B3, leek 1 B1, leek 4 C5;sC1-s54-xC-s43-x4
3;high;roti 4 D5, roti 2 C1, leek 2 B5, leek 4 C5, carrot 4 D1, carrot 2 B1;sC1-xC-sC1-s21-xC-s23
4;medium;roti 8 B5, egg 8 B1, leek 4 C4, carrot 4 C1;s52-s21-sC1-s42-xC-x4
3;high;roti 4 A2, roti 1 A4, roti 1 A1, egg 2 B3, egg 1 C5, leek 2 A5, leek 1 A3;s32-sB1-x3
2;high;roti 4 E3, roti 2 E1, leek 2 B4;s32-sD2-sA4-x3
6;high;roti 2 D3, roti 4 B4, egg 4 E2, egg 2 E3, carrot 4 D4, carrot 2 B3;s31-sD3-x3-xD
2;medium;roti 8 D5, egg 1 B1, egg 1 B4;s41-sC2-x4-s21-s51
3;medium;roti 8 D2, roti 4 A3, leek 1 B4, leek 2 D4, chili 2 C3, chili 4 D1;s12-sB1-s32-s52-xD
6;medium;roti 4 D5, roti 8 E1, leek 4 E5, leek 2 B5, carrot 4 E2, carrot 2 C2;sC2-x1-x1-s23-xC-x2
2;high;roti 4 D4, roti 2 E2, roti 4 D2, carrot 1 A2, carrot 1 A4, chili 1 B3, chili 1 B4;sE3-x2-sB1-x3-s21-sB3
2;high;roti 4 E3, roti 4 A3, egg 2 C4, egg 2 D3, leek 1 E4, leek 1 C5;sB1-s41-sD1
5;high;roti 4 D1, roti 1 C3, egg 1 E3, egg 4 E2;s21-sC2-xC-x2
4;high;roti 4 A5, roti 4 D3, leek 2 D5, leek 2 B1, carrot 8 C2;xC-sB1-s23-x2
4;medium;roti 8 C3, roti 4 D1, egg 8 C5, chili 2 D2, chili 2 B4;s32-x3-sE2-xE-sB2
6;medium;roti 4 E3, roti 8 E1, egg 4 A3, egg 8 E4;x3-sC2-s22-xC-x2
5;medium;roti 4 B2, roti 1 E3, carrot 1 D1, carrot 4 C4, chili 1 E1, chili 4 D5;s11-s32-x3-sD3-sE4-xE
4;medium;roti 4 B4, egg 4 B3, carrot 2 A3, carrot 2 C3;xB-sE2-sB1-sD1-s32-x3
3;high;roti 8 A2, roti 4 E4, leek 8 E2, leek 4 A5;s41-sB3-x2
4;medium;roti 8 D4, egg 4 D3, leek 4 D5, leek 4 D2;x4-s32-x3-xD
3;high;roti 2 B2, roti 2 B3, roti 8 C4, leek 4 D3, leek 8 B5;xC-sE1-s23-xB
2;high;roti 8 B2, leek 1 A2, leek 1 C5, carrot 1 D4, carrot 1 C2;x2-sE4-s41-sC2-s21
2;high;roti 8 E1, roti 8 A2, egg 1 C3, egg 1 C2, egg 2 E3, chili 1 E5, chili 1 A3;xA-sB1-sA3-sD1-s32
5;high;roti 2 B5, roti 8 A5, leek 4 A3, leek 1 C3, carrot 1 A4, carrot 4 E4;s12-sC2-x5-xC-s23-x2
2;low;roti 4 B3, roti 4 E3, egg 4 D2, leek 4 A2, carrot 8 E2;sD1-s31-sC1-xA-sC2-xC
2;medium;roti 4 D4, roti 4 D1, carrot 2 C3, carrot 2 C4;x1-sC2-s21
4;medium;roti 8 B3, roti 4 D3, roti 4 B2, egg 4 D4, egg 4 C4;s31-sC1-xC-x3
6;medium;roti 4 C4, roti 2 A3, egg 4 D3, egg 2 B4, leek 2 E3, leek 4 B5;sC2-s41-xC-x4
3;high;roti 4 E3, roti 4 A1, roti 1 C1, leek 1 A2, leek 2 E4, carrot 2 B1, carrot 4 D1;xA-s22-xB-sD3-x2
2;high;roti 8 E2, chili 1 D2, chili 1 D4;sD3-sA3-x2-s11-s41
3;medium;roti 4 E2, roti 8 A3, egg 1 A4, egg 1 E5, egg 4 C2, carrot 2 E1, carrot 4 E3;xE-sD3-x2-s32-x3-sB3
4;medium;roti 8 C2, roti 4 C5, carrot 4 D3, carrot 4 B1, chili 2 A1, chili 2 D1;xC-s31-s32-sE1-sB1-x3
4;high;roti 4 B2, roti 4 E5, egg 2 B3, egg 2 D4, carrot 2 B4, carrot 2 E2;sD1-s32-x3
6;low;roti 4 B3, roti 2 D3, leek 4 A1, leek 2 B1, chili 2 E4, chili 4 C1;sC2-s32-x3-xC
5;high;roti 1 D2, roti 1 D4, roti 8 E2, carrot 4 E3, carrot 1 B4;sC2-xC-s31-x3
2;medium;roti 4 C3, roti 4 A2, leek 2 C2, leek 2 B5, carrot 1 E2, carrot 1 E5;sB2-s41-sC2-xC-sC1
4;medium;roti 4 A1, roti 4 B4, egg 2 B1, egg 2 D5;sC2-s41-s21-s52-xC
6;medium;roti 4 E5, roti 8 D5, egg 4 E2, egg 4 E1, egg 4 D1;x2-x5-s32-sC2-xC-x3
5;high;roti 2 D1, roti 8 C1, egg 4 D2, egg 1 E1;sA3-x1-s32-x3-sC2-xC
4;low;roti 8 C5, roti 8 C1, chili 4 C3;s32-xC-x3
4;low;roti 4 D3, roti 4 B4, roti 8 B3, leek 4 C3, leek 4 D2;s31-sC1-x3-xC
2;medium;roti 8 E3, roti 8 C2, leek 4 B3, carrot 2 D3;sA2-sC2-xC-s12
3;medium;roti 4 B5, roti 2 C1, leek 1 E1, leek 2 C5, chili 1 E3, chili 2 E5;x1-s23-sC2-s11-xC
5;high;roti 2 E1, roti 8 E2, egg 1 A3, egg 4 E4;x1-s32-sC2-x3-xC
2;low;roti 2 E4, roti 8 B4, roti 2 C4, egg 4 B1, carrot 2 C1, carrot 2 D3, chili 4 C5;s21-sC2-s31-x5-s32-x3
4;low;roti 8 C3, egg 4 B4, carrot 4 D2, chili 4 D5, chili 4 E5;sC1-s31-sC2-s32-xC-x3
3;medium;roti 1 E4, roti 4 C5, roti 1 B5, egg 1 D3, egg 2 C3, leek 2 D2, leek 1 E5;s32-x3-sD2
4;low;roti 8 C4, egg 8 C1, chili 4 D5;s32-sC1-x3-xC
3;high;roti 8 D1, roti 4 B3, leek 4 D2, leek 8 C1;s32-xC-s52-xD
6;low;roti 4 C3, roti 2 D1, leek 4 E3, leek 2 E5, carrot 4 D3, carrot 2 B3;sC1-sC2-s32-x3-xC
2;low;roti 4 D3, chili 1 C3, chili 1 B1;sC1-s52-x5-s22-s31
3;high;roti 4 B5, roti 2 C1, egg 1 A2, egg 1 B1, egg 4 A5, carrot 2 B4, carrot 1 A1;xC-sA2-s32-sB2-s43-xB
6;high;roti 8 E3, roti 4 D4, egg 4 C5, egg 2 A5, carrot 4 C3, carrot 2 E5;xD-s52-sC2-s42-xC-x4
2;medium;roti 8 D2, roti 2 E3, egg 8 D3;sC2-xC-s23
4;medium;roti 8 C1, egg 8 C3, leek 8 D1;s21-sC2-xC-x2
4;medium;roti 4 E3, roti 4 D2, leek 4 D1, leek 4 B3;sC2-s52-s21-xC
5;high;roti 8 D5, roti 2 C1, leek 1 B5, leek 4 C5;sC1-x1-xC-s43-x4
6;low;roti 8 B3, roti 4 E3, chili 4 A3, chili 8 D3;xE-xA-sC2-xC-x3
4;high;roti 4 B1, egg 1 E1, egg 1 C1, egg 2 A1, carrot 1 A3, carrot 2 A4, carrot 1 D1;xB-xC-sB1-s22-sD1-x2
2;high;roti 8 C5, egg 1 E4, egg 1 A5, leek 2 E5, leek 2 B5, carrot 2 E1, carrot 2 A1;xC-s22-sB1-sD1-s43-s31
4;high;roti 8 D4, roti 8 A3, egg 4 C3, egg 4 D3;s31-x3-sB1
3;low;roti 2 C3, roti 4 C1, chili 1 D2, chili 1 E2, chili 4 C5;s32-xC-x3-sC2
3;medium;roti 2 A4, roti 4 C3, leek 1 C5, leek 2 A1;x4-sB2-s32-xB
5;high;roti 4 C4, roti 1 C2, egg 1 C3, egg 4 A1;sA2-s22-sC2-xC-x2
2;high;roti 4 E5, roti 4 E1, carrot 4 C4, carrot 1 E3, carrot 1 A4;sC2-sB2-x4-s21-s41
3;medium;roti 8 D3, roti 2 D5, roti 2 C1, leek 2 D1, leek 4 D4, carrot 4 C4, carrot 2 B1;x5-x1-s32-x3-sE1-sE3
5;medium;roti 8 A2, roti 2 A5, egg 2 A4, egg 8 A1;x4-s32-xA-sC2-x3-xC
2;high;roti 4 C5, leek 2 B5, leek 2 D5, carrot 4 C3;xC-s23-s42
3;low;roti 4 C4, roti 2 D3, leek 1 B4, leek 4 C3, leek 1 D4, chili 2 C2, chili 1 B2;x3-s31-x3-sC1
4;medium;roti 8 C4, roti 4 E4, leek 4 A2;s22-sC2-xC-x2
6;low;roti 4 D2, roti 8 C2, chili 4 E4, chili 2 B3;s31-xD-sC2-x3-xC
5;high;roti 8 C1, roti 2 E5, carrot 4 D5, carrot 1 D4;xE-s32-x3-sC2-xC
4;low;roti 8 B1, egg 4 D4, carrot 8 A3, chili 4 B2;sC2-s11-s31-s32-x3-xC
2;high;roti 8 E5, egg 2 E2, carrot 1 A5, carrot 1 A2;x2-s41-sB3-x4-s21-s52
3;low;roti 4 A3, roti 1 D3, roti 1 C3, chili 1 E3, chili 2 B3;sC2-sB3-x3
3;high;roti 4 D2, roti 2 C2, egg 1 A4, egg 2 D3, chili 2 A1, chili 4 D1;sB1-s21-s14-xD
2;high;roti 4 B5, roti 4 E3, egg 2 D4, egg 4 B4, egg 2 D5, leek 4 C4;s41-sD2-sE3-x4
6;low;roti 4 C4, roti 2 D4, chili 4 D3, chili 2 C3;s41-sC1-s32-x3-xC
4;high;roti 8 C4, roti 4 A4, egg 8 B4, carrot 4 E4;sA3-sD2-sC2-xC-x4
3;low;roti 1 E5, roti 8 E4, egg 1 B5, egg 2 E3, leek 2 B1, leek 4 A5;x4-x5-x5-sC2-s32-x3
2;high;roti 8 E1, egg 1 B1, egg 1 E3, carrot 1 A1, carrot 1 D5;sB1-x1-s42-s21-sD3-sC2
4;medium;roti 8 B3, roti 8 C3, leek 8 A3;sB1-x3-xB
5;high;roti 1 E1, roti 4 C2, carrot 4 C3, carrot 1 D5;s32-x3-xC-sD1
2;medium;roti 2 E4, roti 8 A2, egg 2 E3, egg 8 B1, leek 2 D2;sD1-s32-sB2-x3
6;low;roti 8 A4, roti 4 B3, egg 2 D3, egg 4 A3, chili 2 D4, chili 4 D2;xB-sC2-s31-x3-xC
2;medium;roti 4 B2, egg 1 D4, egg 1 A3, leek 1 B1, leek 1 E1;xB-sD1-s31-sB1-s32
2;medium;roti 8 A1, egg 2 E3, egg 1 D1, egg 1 B3, carrot 8 D5;s32-sA2-sA3-xA-sD2-sB1
3;high;roti 8 A1, roti 4 A3, egg 2 E5, egg 4 A4, carrot 2 E3, carrot 4 B5;x3-s23-x2-sC2-s32-x3
2;low;roti 4 B4, roti 8 C2, egg 2 C3;sC1-s32-xC
6;low;roti 2 B4, roti 4 C3, chili 4 A2, chili 2 A1;sC2-s32-x3-xC
5;high;roti 4 D5, roti 1 D2, leek 1 A2, leek 4 A4;s32-x3-sB2-xB
4;high;roti 8 A2, roti 4 A1, leek 4 B2;sA1-s32-x3-sB1-xB
4;medium;roti 2 B4, roti 2 E3, roti 4 D2, egg 2 B1, egg 2 C4, egg 4 C2;s32-sD1-x3-xD-s13
6;medium;roti 4 A3, roti 8 A4, egg 4 E1, egg 2 B2, carrot 4 C1, carrot 2 B1;x3-s22-sC2-xC-s31-x3
5;high;roti 8 C5, roti 2 E1, egg 1 D2, egg 4 B5, carrot 1 A2, carrot 4 E4;s11-sB3-x1-s32-x3-xB
2;high;roti 2 C2, roti 8 C3, carrot 2 C4, chili 2 C5;xC-s21-s43
2;medium;roti 8 C2, leek 4 B2, leek 4 D4, carrot 1 B4, carrot 1 D2;s31-x3-xC-s42
3;high;roti 4 A3, roti 8 B2, chili 2 E3, chili 4 D2;sC2-sE4-s41-x2
3;medium;roti 2 C4, roti 4 B3, chili 1 B4, chili 1 D1, chili 4 C3;x4-s14-sC1-xC-s23
4;low;roti 8 A5, leek 8 D4, carrot 4 B3;sC1-sC2-s32-xC-x3
2;high;roti 8 C3, carrot 2 D1, carrot 2 D3, chili 1 D5, chili 1 E3;s21-sA2-sB3-s12-x1-s42
4;medium;roti 8 C1, leek 4 B2, carrot 4 A1, carrot 4 A4;sE3-sB1-s32-sC2-x3-xC
3;high;roti 4 B3, roti 8 D4, leek 2 C3, leek 8 D3, leek 2 B4;sB1-s14-xD
3;high;roti 2 E4, roti 4 C4, egg 1 C2, egg 1 C3, egg 4 D3, chili 1 A4, chili 2 A3;xE-sB3-s14-xB
6;high;roti 2 E3, roti 4 C4, leek 2 A3, leek 4 A4, carrot 4 B3, carrot 2 C5;s32-x3-sC2-xC
5;medium;roti 8 E3, roti 2 B4, egg 1 B5, egg 1 A4, egg 8 B3;x4-x3-s41-sC2-xC
4;high;roti 4 D3, roti 4 C1, leek 2 D1, leek 1 B2, leek 1 D5;x3-s43-s51-xD-xC
5;high;roti 4 A4, roti 4 A1, roti 2 E1, carrot 2 B1, carrot 8 A3;x3-s21-sD3-xD-sC2-xC
2;low;roti 8 C3, egg 2 C1, chili 1 D1, chili 1 A3;s32-sC1-sE2-sB2-xE-sC1
2;low;roti 4 D2, leek 4 E1, chili 2 A1;s32-sC2-xC
2;medium;roti 4 C3, chili 1 C4, chili 1 E4;xC-sA2-s31-sD1
3;medium;roti 4 C1, roti 2 C5, egg 2 C2, egg 1 C3, chili 1 D3, chili 2 B3;x5-s23-sE4-x2
6;low;roti 4 B1, roti 4 D3, roti 4 D2, leek 4 D4, leek 2 D5, chili 4 B5, chili 2 D1;x2-s32-sC1-xC-x3
4;high;roti 4 E3, leek 2 D1, leek 2 E4;x3-sC2-s52-xC-s22
3;medium;roti 4 B1, roti 8 D5, egg 4 E5, egg 2 A5, carrot 2 E4, carrot 4 D4;sC2-x1-xC-sC2-s32-x3
5;high;roti 2 E2, roti 8 E1, egg 1 C1, egg 4 E3;x2-s12-sD1-s32-x3-xD
4;high;roti 4 A3, egg 4 C3;x3-sB3-xB
6;high;roti 2 B3, roti 4 C2, egg 4 B1, egg 2 B5, leek 2 C1, leek 4 D1;sC1-xC-s32-x3
3;medium;roti 2 E3, roti 4 B4, egg 2 D4, egg 1 E4, carrot 1 D2, carrot 2 C3;xE-sC2-xC-s31
2;high;roti 2 A5, roti 2 A4, roti 8 B4, chili 1 A2, chili 1 C5;x5-sB1-s13-x1-s42
3;high;roti 1 B2, roti 4 E3, roti 1 B5, egg 2 A5, egg 4 C2, leek 1 A1, leek 2 C1;sA2-x5-sC2-s43-x4
2;high;roti 4 A5, roti 4 B4, egg 1 B3, egg 1 E5, carrot 2 E1, carrot 2 D5;sA1-s22-s41-sD2-sB2-s52
5;high;roti 2 D4, roti 8 C4, egg 4 C1, egg 1 E4, carrot 1 A1, carrot 4 D2;x4-s54-sC2-s43-xC-x4
3;high;roti 1 A3, roti 4 D2, roti 1 D3, leek 1 E3, leek 2 A5, carrot 2 D4, carrot 1 B2;s42-sC2-xC
2;low;roti 4 E5, roti 4 A3, leek 2 B4, leek 2 B3, chili 4 E3, chili 4 C4;sC2-s12-s41-s31
4;high;roti 8 E2, roti 8 E4, carrot 2 E5, carrot 4 C2, carrot 2 D5;sD2-s41-sC1-xC
6;low;roti 4 B5, roti 8 B1, leek 4 A3, leek 2 E3, chili 2 D2, chili 4 D1;s32-xB-sC2-xC-x3
5;high;roti 1 C1, roti 8 E3, roti 1 A2, egg 1 E1, egg 8 D5, egg 1 B4;s13-sC2-s43-xC-x4
4;medium;roti 8 E2, egg 4 A5, chili 4 D3;sE1-sB1-s32-x3-sC2-xC
3;low;roti 4 C5, roti 2 C3, carrot 2 C1, carrot 4 B3, chili 4 B5, chili 2 A1;sC1-x1-s32-xC-x3-sC2
3;high;roti 4 B2, roti 1 C2, roti 1 C3, carrot 1 D4, carrot 2 D2;s31-x3-sB2
4;high;roti 4 A3, roti 4 E1, egg 4 C5, egg 4 A4;sD1-sB1-s32-x3
2;medium;roti 8 A2, carrot 2 C2, carrot 2 D2, chili 4 E2;sC1-xE-sC2-xC
6;medium;roti 4 D3, roti 2 C2, leek 2 B2, leek 4 E4, carrot 4 A3, carrot 2 C3;sB2-sB3-s31-x3-xB
4;medium;roti 8 E5, chili 8 C3;s13-sC2-xC-s32-x3
3;high;roti 4 D2, roti 2 D5, carrot 4 D3, carrot 2 D1, chili 2 C1, chili 4 C4;s32-sA2-x3-s14-sD3-xD
5;high;roti 2 A1, roti 8 E1, carrot 2 E4, carrot 8 A5;s32-x3-s31-sC2-x3-xC
3;high;roti 1 C3, roti 4 D2, roti 1 B2, chili 2 B1, chili 1 B4;s22-sE3-x2
6;low;roti 4 E3, roti 2 D3, egg 4 C2, egg 2 C4, chili 2 B2, chili 4 E4;s31-sC2-x3-xC
4;high;roti 8 E4, egg 8 A4, carrot 8 B4;sD2-sC2-xC-x4
2;high;roti 4 B1, egg 1 D1, egg 1 A3;sD2-s22-xD-sB1-sE1
5;medium;roti 4 C1, roti 1 D2, egg 1 C4, egg 4 D4, chili 4 D5, chili 1 B1;sC1-s32-sA3-x3-xA
2;high;roti 8 E3, egg 2 A3, carrot 1 E1, carrot 1 E5;x3-s41-s21-sD2-sB2-sD2
3;low;roti 4 D5, roti 2 D4, leek 4 B1, leek 2 B3, carrot 1 C5, carrot 2 C3;x1-x4-x1-s32-sC1-x3
2;medium;roti 4 D2, roti 4 B5, leek 4 C2, chili 4 C3;s53-xC-s32
6;high;roti 2 D2, roti 4 C5, egg 4 B1, egg 2 B5, carrot 2 A5, carrot 4 C2;sB2-s32-x3-xB
3;medium;roti 4 B3, roti 2 C5, carrot 1 B2, carrot 2 D1;s32-xC-x3-sC1
4;medium;roti 4 B3, roti 4 C4, egg 2 D5, egg 4 B2, egg 2 B5;s32-x3-xC-s31-xB
5;medium;roti 1 A4, roti 4 C4, egg 1 B2, egg 2 D3, egg 2 A2;xC-sB1-s31-sE2-x3
3;medium;roti 4 B4, roti 2 D4, egg 2 C5, egg 4 C4, carrot 2 C1, carrot 1 D1;sC1-s51-s21-x5-s42-xC
2;high;roti 4 B5, roti 4 D1, egg 4 C1, carrot 1 C5, carrot 1 E4, carrot 2 A5;xC-sD1-s41-sB1-s32-s23
4;low;roti 8 C4, roti 4 C2, chili 4 C3;s31-xC-x3
6;low;roti 8 C3, roti 4 D3, leek 2 A3, leek 4 B3;xD-sC2-xC-x3
3;high;roti 4 C4, roti 2 B1, leek 2 C5, leek 1 E5;x1-sD3-s32-x3
4;medium;roti 4 C5, roti 4 B1, leek 2 C1, leek 2 C4;s42-s53-sC1-s21-xC
5;high;roti 2 E5, roti 8 E3, leek 1 A5, leek 4 A3, carrot 4 C3, carrot 1 C4;x3-s41-xE-sC2-xC
3;high;roti 8 B5, roti 4 B2, egg 2 C5, egg 1 E3, carrot 2 A4, carrot 1 A1;sA2-s21-sB1-s41-sB3-x4
6;low;roti 8 B1, roti 4 D3, leek 2 D4, leek 4 B5, carrot 2 B3, carrot 4 C3;x1-sC1-x2-s32-xC-x3
3;high;roti 2 B5, roti 4 C2, carrot 2 D2, carrot 2 B2, carrot 2 B4;xC-x5-s41
4;medium;roti 4 B5, roti 4 D2, egg 4 B3;sC1-x3-s41-xC
3;medium;roti 8 C3, roti 2 A3, roti 2 B3, chili 2 B4, chili 1 A2;x3-s31-x3-sB1
2;high;roti 4 C5, roti 2 D3, chili 1 A5, chili 1 A1;s41-sB3-s52-x5-s22
6;high;roti 4 E2, roti 8 E5, carrot 4 C3, carrot 2 E1;x2-sC2-s32-xC-x3
4;medium;roti 8 C3, roti 2 D5, roti 2 C4, leek 4 D1, carrot 4 C5, chili 4 D3;s43-s32-x3-sE2-xE-xE
2;high;roti 8 C1, egg 1 B1, egg 1 E3, leek 2 A1, leek 2 E1, carrot 1 A5, carrot 1 E5;s41-xC-sB1-sD1-s22-s31
4;low;roti 8 C1, leek 4 C5, chili 8 C3;s32-x3-xC
3;medium;roti 4 C3, roti 2 C5, carrot 2 B3, carrot 1 D3, chili 1 B5, chili 2 D4;x5-sC1-xC-s41
5;high;roti 4 C5, roti 1 E4, egg 4 A3, egg 1 E1;s32-sC2-x3-xC
3;high;roti 2 D1, roti 4 B5, carrot 4 C3, carrot 2 C4;sC1-xC-s32-x3-sC1
2;medium;roti 1 B3, roti 1 D1, roti 8 D4, egg 2 D3, chili 1 E5, chili 1 D2, chili 2 C2;xD-sB1-sD1-sA1-s32
5;medium;roti 1 E5, roti 1 E3, roti 8 A4, egg 1 E4, egg 4 D3, chili 4 B3, chili 1 B5;sA1-s31-x3-sC2-xC-s41
6;high;roti 4 B4, roti 8 E5, carrot 4 C4, carrot 2 A5;xB-sA2-s42-sC2-xC-x4
4;medium;roti 4 C1, leek 4 C2;s21-xC-x2
4;medium;roti 4 B4, roti 2 D4, roti 2 C4, leek 4 A4, leek 4 E2;sD1-sB1-s31-x3
2;high;roti 4 B3, chili 1 E5, chili 1 D2;x3-s11-s42-sD2
3;medium;roti 4 B2, roti 8 C3, egg 1 D3, egg 2 C2;x3-sC1-sE4-s41-x2
2;low;roti 1 C2, roti 4 C3, roti 1 E4, leek 4 C4;s31-sA2-sD1-xA-sC1
6;medium;roti 2 A5, roti 4 D1, leek 2 B5, leek 4 E1, carrot 4 B1, carrot 2 B2;s22-sC1-s43-sC2-xC-x4
4;medium;roti 8 B3, egg 4 E1, chili 8 D2;s53-sC2-s22-xC-s32-x3
2;high;roti 8 C3, roti 8 B5, leek 1 D4, leek 1 A2;s43-sE2-sB1
4;high;roti 8 D2, carrot 4 D3;sC1-s21-xC-x2
3;high;roti 4 B3, roti 8 D3, chili 4 C5, chili 2 B5;s42-s53-sD1-xD
5;high;roti 1 B4, roti 4 C1, egg 4 D5, egg 1 B3, carrot 4 D4, carrot 1 C4;sC1-s32-x3-sA3-xA
5;high;roti 8 C5, roti 2 B4, egg 1 C2, egg 2 B2, egg 2 D5, carrot 1 B3, carrot 4 C3;xC-x4-s42-sA2-x4
4;low;roti 8 B1, egg 4 B2, leek 8 B4, chili 4 D4;s52-sC1-s31-s32-xC-x3
4;high;roti 4 E5, roti 4 B4, egg 2 A5, egg 2 C1, carrot 4 E1, carrot 4 A1;sA1-sD2-sB1-s22-s32-x3
3;high;roti 4 C2, roti 8 C5, chili 4 D4, chili 2 B2;s41-sA3-x4
2;high;roti 4 D5, roti 4 B2, leek 1 E5, leek 1 B1, chili 1 E4, chili 1 D2;s21-s12-s41-sD2
3;high;roti 1 B4, roti 1 C5, roti 4 A4, egg 2 D5, egg 1 E5, carrot 1 A5, carrot 2 C4;sB3-s41-sC2-xC
6;high;roti 4 D3, roti 2 A2, egg 4 E3, egg 2 D2;sE1-s31-sD3-x3-xD
4;medium;roti 2 B3, roti 2 C2, roti 4 D3, egg 4 C4, egg 2 B2, egg 2 C3;sC1-s41-xC-x4-sE4
2;high;roti 4 E3, roti 4 E4, egg 2 B1, egg 2 B4, carrot 1 E5, carrot 1 C4, carrot 2 C2;s21-sA2-sD1-s41-sB1-sD3
6;medium;roti 4 D3, roti 8 E2, egg 2 C1, egg 4 E4, carrot 2 D4, carrot 4 B5;x3-s32-sC2-s43-xC-x4
4;low;roti 4 D3, chili 4 C3;sC2-x3-xC
5;high;roti 4 A1, roti 1 C5, egg 4 A5, egg 1 E1;s32-sC2-xC-x3
2;medium;roti 8 B4, carrot 2 B2, carrot 2 C4, chili 2 E2;s31-sC1-sD2-x3
3;low;roti 4 A4, roti 2 A1, egg 2 D5, egg 4 C4;s32-sB2-xB-sC2-xC
4;high;roti 8 E5, roti 8 E3, carrot 2 A3, carrot 2 C5;sB2-s21-s41-sC2-xC
5;high;roti 2 C2, roti 8 B3, egg 4 E4, egg 1 C3, carrot 4 D5, carrot 1 A1;sA2-s32-xA-sD3-x3-xD
2;high;roti 8 C2, egg 1 B3, egg 1 D1, carrot 8 E2, chili 2 A1, chili 2 C5;sD2-x2-s41-s53-s21-sB3
2;high;roti 8 E2, leek 2 A3;s22-sC2-x2
3;high;roti 4 C2, roti 2 B2, chili 2 E3, chili 1 E4;xB-sB3-s14-xB
2;high;roti 8 D3, chili 2 E1, chili 2 A2, chili 4 C4;x3-s52-s22-sB3
6;high;roti 2 B3, roti 2 B2, roti 8 D2, egg 2 C2, egg 4 E2;s14-sC2-s32-xC-x3
5;high;roti 8 C5, roti 2 B1, egg 4 B5, egg 1 D1;sC1-x1-s32-x3-xC
2;high;roti 4 B1, egg 2 E1, leek 1 E2, leek 1 D1, chili 4 A1;x1-s42-s21-sA3-sD2-sB2
6;low;roti 4 C4, roti 8 A5, egg 4 E4, egg 2 B4, chili 2 E5, chili 4 B5;s31-xC-sC2-s32-x3-xC
3;high;roti 4 C2, roti 2 B4, egg 4 A2, egg 2 D4, leek 2 E4, leek 4 E2;sB1-sC2-x2
4;high;roti 8 E4, roti 4 E5, carrot 8 A5, carrot 4 E3;s32-sC2-x3-xC
3;low;roti 1 B1, roti 4 C2, roti 1 D5, leek 2 B5, leek 1 B4, chili 2 D1, chili 1 B2;s32-sC1-sA4-x3
3;low;roti 2 B4, roti 4 D2, chili 2 B3, chili 1 C1;x4-s31-sC1-xC-s32
5;medium;roti 1 C2, roti 8 B5, roti 1 E1, egg 4 E3, egg 1 B3;s32-sC2-xC-sE2-x3
2;medium;roti 4 B1, roti 4 A5, leek 4 E3, carrot 1 B5, carrot 1 C1, chili 2 A3;sC1-x3-s21-s41-xA-sC2
3;low;roti 2 D2, roti 4 A1, leek 4 E5, leek 2 A3, carrot 2 E3, carrot 4 B3;xE-xD-sC1-sC2-s32-x3
4;medium;roti 8 C1, roti 8 B1, egg 4 B3, egg 4 C2;x1-s32-x3
6;medium;roti 4 E3, roti 8 D2, leek 8 B2, leek 4 B3;sC2-xC-s41-x2
4;low;roti 4 B2, chili 4 C5;sC2-s32-xC-x3
3;medium;roti 4 A5, roti 2 B2, egg 1 E3, egg 2 A4, leek 4 C1, leek 1 E2, leek 1 B1;xB-sC2-s13-xC-s32
2;medium;roti 4 A1, roti 8 A5, leek 1 B5, leek 1 B1, carrot 1 C4, carrot 1 A2;x5-x4-sC2-s21-s41
3;low;roti 4 A5, roti 8 D2, egg 1 E1, egg 2 D4, leek 4 E5, leek 2 A4;x5-s32-sC1-xA-sC2-xC
5;high;roti 8 C4, roti 2 E1, carrot 8 E3, carrot 1 B1, carrot 1 B4;sA3-xE-s32-sC2-xC-x3
2;high;roti 2 E4, roti 4 D1, egg 2 B3, leek 4 A5, leek 2 A3;s43-sC2-x4
2;low;roti 4 A4, roti 8 E3, carrot 2 C3, chili 4 E4, chili 2 B4;xE-sC2-s31-x3
4;medium;roti 8 E4, roti 4 A2, roti 4 D2, leek 4 A4;s31-x3-sC2-xC
6;medium;roti 4 E4, roti 8 B2, leek 8 B3, leek 4 E3;x3-sD1-s31-x3-xB
2;high;roti 8 D2, egg 4 D5, chili 1 D1, chili 1 C1;s41-s23-s54-xD-sE1
3;medium;roti 8 E5, roti 1 D4, egg 4 D1, egg 1 C1, egg 1 E3, carrot 2 D5, carrot 4 C2;x5-x5-x5-s32-sD1-x3
5;high;roti 8 B5, roti 2 D5, carrot 8 C1, carrot 2 E1;sC2-xC-s32-x3-sC1-xC
3;medium;roti 2 C3, roti 4 D3, chili 2 B3, chili 1 A3;xC-x3-sB2
3;high;roti 2 C3, roti 4 B3, egg 1 B4, egg 2 C2, chili 1 C5, chili 2 B5;x3-s42-sA2-x4
4;low;roti 4 B2, roti 8 B3, leek 8 D1;s32-sC1-x3-xC
6;low;roti 8 C4, roti 4 C3, leek 2 B5, leek 4 D4, chili 2 B3, chili 4 B4;s32-xC-sC1-x3-xC
2;medium;roti 2 D1, roti 8 E1, carrot 8 E3, chili 4 D3;sA3-sD1-s32-sD3-x3
2;high;roti 4 D4, egg 1 C3, egg 1 C4, carrot 1 A4, carrot 1 A2, chili 1 E2, chili 1 E4;sB1-x4-sD2-sA4-s51-s13
3;medium;roti 8 B2, roti 4 A5, egg 4 A2, egg 2 E2, carrot 2 E4, carrot 4 C1;x5-s32-x3-sC2-s23-x2
4;high;roti 4 C1, leek 2 D1, leek 2 B1;xC-s32-x3
6;high;roti 2 B3, roti 4 B4, egg 4 B1, egg 2 E5, carrot 2 D1, carrot 4 D4;sC2-s32-x3-xC
4;medium;roti 4 E5, roti 8 E4, egg 8 E3, egg 4 D4;sC2-s41-xC-x4
5;high;roti 8 A2, roti 2 A3, carrot 1 E3, carrot 4 A4;x3-sC2-s31-xC-x3
5;high;roti 8 A3, roti 2 D5, egg 1 E5, egg 4 E3;x3-x5-sD3-s41-xD
3;low;roti 2 B5, roti 4 A5, egg 2 C5, egg 4 E5, leek 4 B2, leek 2 E1;s32-sC2-xC-sC1-s42-xC
6;low;roti 8 A4, roti 4 B5, carrot 2 C4, carrot 4 C5, chili 4 D2, chili 2 B2;xA-s32-xA-sC2-xC-x3
4;high;roti 4 C2, leek 2 D1, leek 2 B5;xC-s32-x3
3;medium;roti 2 A2, roti 4 A3, egg 1 D4, egg 4 C4, egg 1 C2, carrot 1 E3, carrot 2 C3;xA-sB3-s31-xB
2;high;roti 8 B4, leek 1 E5, leek 1 A5, carrot 1 C3, carrot 1 B3;xB-s41-sD1-sB1
4;medium;roti 8 C3, egg 4 D1, leek 4 C2, leek 4 D5;s12-sC1-s32-xC-x3
4;high;roti 4 D1, roti 4 E1, roti 8 E3, carrot 2 A1, carrot 2 D5;s41-s21-sB3-sC1-xC
2;high;roti 8 B5, egg 1 A1, egg 1 D3, leek 1 C1, leek 1 A5, carrot 4 E2;sD2-sB2-s53-x5-s22-s41
5;medium;roti 8 B5, roti 2 B3, egg 1 B2, egg 4 B1, carrot 1 D4, carrot 4 D1;x3-s32-sA1-x3-sC2-xC
4;high;roti 4 B3, egg 2 C2, egg 2 C4;x3-sD2-xD
3;high;roti 4 D1, roti 1 A3, roti 1 B2, egg 4 A2, egg 2 A1, carrot 2 C3, carrot 1 D3;x1-sD3-s21-xD
4;high;roti 8 C3, roti 4 C4, leek 2 B2, leek 4 D5, leek 2 B4;xC-sA2-s43-x4
6;high;roti 8 A2, roti 4 E4, egg 4 B1, egg 2 A4;sA2-s21-sC2-xC-x2
3;medium;roti 4 C4, roti 2 C2, leek 4 A2, leek 2 A1;sC2-xC-sC1-xC-s22
2;low;roti 8 C5, egg 2 C2, carrot 4 C3, chili 1 B1, chili 1 C4;s51-s31-s32-sE2-xE-sC1
5;high;roti 2 E1, roti 8 E4, carrot 8 E2, carrot 2 A5;s32-x3-s31-sC2-x3-xC
4;high;roti 8 A3, egg 4 D3, leek 8 E3;x3-sD3-xD
2;high;roti 2 B3, roti 8 C2, carrot 4 B1, chili 2 D4, chili 2 D1, chili 4 C1;sE2-s32-x3-sD2
4;low;roti 8 C3, leek 8 E3, chili 4 E2;sC2-s31-xC-x3
6;medium;roti 8 D4, roti 4 D2, leek 8 E1, leek 2 D1, leek 2 E4;x2-sC2-s23-xC-x2
5;high;roti 8 C1, roti 2 B1, egg 1 D1, egg 4 C5;sC1-x1-s43-xC-x4
2;high;roti 8 C1, roti 4 C5, leek 1 E1, leek 1 B1, carrot 1 A5, carrot 1 E2;xC-sD1-sB1-s41-s31-s22
2;medium;roti 8 D3, leek 4 A3, carrot 1 C1, carrot 1 D5, chili 4 E5;s41-x4-s21-sC1-s41-sC2
3;medium;roti 8 B2, roti 4 D4, egg 2 B3, egg 4 C3, leek 2 B4, leek 4 C4;xC-s31-xB
3;medium;roti 8 D4, roti 2 B4, roti 2 A4, leek 2 A2, leek 4 D3, chili 1 C2, chili 2 D2;sB1-s31-s54-xD
4;high;roti 8 E5, roti 8 A2, egg 8 E3;x3-sD3-s41-xD
6;medium;roti 4 D3, roti 8 B3, leek 4 D4, leek 2 D2;x3-s31-x3-sB2-xB
4;low;roti 8 D5, chili 8 C3;s12-sC1-s32-x3-xC
2;low;roti 2 E5, roti 4 D4, egg 2 C2, carrot 2 C3, carrot 4 D3, chili 2 D5, chili 2 A3;sC1-s31-sE2-s32-sC2-xC
3;medium;roti 4 A3, roti 2 B3, carrot 4 E4, carrot 2 D5, chili 1 C1, chili 2 A1;x3-xD-sC2-s42-xC-s32
3;high;roti 4 E2, roti 8 C4, leek 2 B4, leek 1 C2, chili 4 D4, chili 2 D2;sD3-sA4-x4
6;high;roti 8 B3, roti 4 D4, egg 2 E4, egg 4 A3;s21-sC2-xC-x2
3;medium;roti 4 C4, roti 2 D2, carrot 1 D5, carrot 1 D4, carrot 4 C1;s32-x3-s31-x3
5;high;roti 2 A2, roti 8 B5, egg 4 E1, egg 1 A3;x2-s32-sC2-xC-x3
3;medium;roti 2 B5, roti 8 E4, roti 2 E2, egg 1 D4, egg 2 D5;xB-xE-s32-sD3-x3
4;high;roti 8 E3, egg 4 A4, egg 4 B1, carrot 2 D5, carrot 2 E1;x3-s41-sD2-s21-sC2-xC
5;medium;roti 8 A5, roti 2 E5, egg 8 A2, egg 2 A1;s32-x3-s31-sC2-xC-x3
2;high;roti 8 C1, egg 4 B1, egg 4 D1, chili 2 C5;s22-xC-s42
2;high;roti 4 D5, roti 4 E4, egg 1 E2, egg 1 C5;sB2-s41-sD1-s32
6;low;roti 2 C1, roti 4 B3, egg 2 D3, egg 4 C3, leek 2 D5, leek 4 B1;sC1-s32-x3-xC
4;low;roti 8 D2, roti 4 B5, chili 8 D3, chili 4 C4;s41-sC1-s31-xC-x3
4;low;roti 8 A4, chili 4 A3, chili 4 C2;sD2-s31-sC2-x3-xC
5;high;roti 2 B4, roti 8 A2, egg 4 E4, egg 1 B3, carrot 1 A3, carrot 4 E3;sA1-s31-xA-sC2-x3-xC
2;high;roti 4 B4, roti 4 E2, egg 1 C4, egg 2 E4, egg 1 C5, carrot 8 D5, chili 4 D1;sA2-s41-xD-sB2-sD1-s23
3;medium;roti 1 D1, roti 4 D3, roti 1 C1, leek 2 D2, leek 1 B5, chili 1 D5, chili 2 C4;sC1-xC-s43
6;low;roti 2 B5, roti 4 D4, chili 4 E5, chili 2 E2;sC2-s32-xC-x3
4;medium;roti 8 C5, leek 4 B4;sB2-s32-x3-xB
3;high;roti 4 B3, roti 4 E1, roti 4 B4, egg 4 B1, egg 2 D4, chili 1 C5, chili 2 B5;sD1-s21-s42-s14-xB
2;low;roti 4 D5, roti 8 B4, egg 4 D3, egg 4 C1, chili 2 B5;s22-sC1-s31-s32-xC
2;high;roti 8 B1, egg 8 B5, leek 1 C5, leek 1 A4, carrot 2 E3, carrot 2 A3;xB-s51-sD1-sB1-s32-s23
6;low;roti 8 B5, roti 4 D2, egg 4 D4, egg 2 C4, leek 4 B4, leek 2 D5;x2-s31-sC1-s32-xC-x3
3;medium;roti 4 A3, roti 2 D3, egg 1 D4, egg 2 B3, leek 2 B2, leek 1 D2;sB1-s31-xB
4;high;roti 8 D3, carrot 8 D2;s42-s32-x3-xD
5;high;roti 1 C4, roti 4 C2, carrot 1 B4, carrot 4 C3;s31-xC-x3-sB1
3;medium;roti 2 C1, roti 4 D5, carrot 1 B3, carrot 2 D3, chili 2 B5, chili 4 D4;x1-sB1-s32-s13-xD
4;high;roti 8 E4, egg 4 B2, egg 4 B5, carrot 8 C1;s32-sA1-x3-sC2-xC
2;high;roti 4 A4, egg 2 E4, egg 1 D2, egg 1 C4, leek 1 E3, leek 1 A2, carrot 2 D1;s32-s22-sA3-xA-sD2-sB1
3;low;roti 8 A4, roti 1 A3, egg 4 D3, egg 2 B4, carrot 2 B3, carrot 4 C3;xA-xB-xA-sC2-s31-xC
2;medium;roti 8 E3, leek 2 E4, leek 4 E1;s23-sC2-x2
6;medium;roti 4 E3, roti 2 E2, egg 4 B3, egg 2 C3, leek 2 B2, leek 4 E4;sB3-s31-x3-xB
3;medium;roti 1 C5, roti 4 D4, roti 1 B4, egg 4 B1, egg 2 D3;x3-s32-x3-sC1
5;high;roti 4 E2, roti 1 E1, leek 4 E5, leek 1 E4, carrot 4 B5, carrot 1 A2;sB1-s32-x3-sC2-xC
3;medium;roti 4 C5, roti 4 E1, roti 1 E3, egg 2 B5, egg 1 C1;x1-sC2-x2-s32-xC
3;medium;roti 8 D4, roti 4 A3, egg 2 A2, egg 4 C2, carrot 2 C4, carrot 4 E2;sE4-xE-x3-sC2-s31-xC
2;medium;roti 2 B1, roti 8 D1, egg 1 D5, egg 1 E1, carrot 4 C1, chili 2 A1;x1-s42-s21-sD2-sC1-sC2
3;high;roti 1 C4, roti 1 B4, roti 4 B1, leek 1 D1, leek 2 B5;sC1-s23-xC
5;high;roti 1 B3, roti 8 D3, roti 1 C3, leek 2 A4, leek 1 A3, leek 2 B2;x3-s11-sD3-xD
4;high;roti 8 E3, roti 4 B2, carrot 4 B4, carrot 4 D2;s31-sC2-x3-xC
6;high;roti 8 A5, roti 4 A1, egg 4 D5, egg 2 D1;xA-sB2-s32-x3-xB
2;high;roti 4 B1, egg 1 C5, egg 1 E3, carrot 1 D1, carrot 1 A4;sB1-s43-xB-sD1-sA2
3;high;roti 2 B2, roti 4 D5, egg 4 B5, egg 2 B4, chili 2 C5, chili 4 C2;s42-sE2-sA4-x4-s32-x3
4;low;roti 8 D1, leek 4 C5, leek 4 B5, carrot 4 C1, chili 4 D5;s21-s31-sC1-s32-x3-xC
3;medium;roti 4 B2, roti 8 C2, egg 4 D2, egg 8 B3;xC-s31-xB
6;low;roti 8 C5, roti 4 C4, leek 4 C1, leek 2 C3;x4-s32-xC-x3
5;high;roti 4 C2, roti 4 C5, roti 2 B4, leek 4 C1, leek 1 B1;x4-xC-s43-x4
3;medium;roti 2 A3, roti 4 E3, leek 4 D4, leek 2 E4;sC2-xC-sB3-s41-x4
4;low;roti 4 D1, roti 8 D5, leek 4 C5, leek 4 B5, carrot 4 C2;s31-s32-sC1-x3-xC
5;high;roti 2 A5, roti 8 B3, egg 8 A3, egg 2 B5;sA3-x5-s41-sC2-xC-x4
4;high;roti 8 C3, leek 4 A3, carrot 2 D2, carrot 2 E5;sE2-x3-s41-sD1-sC2-xC
2;low;roti 4 A2, roti 4 C1, egg 8 C3, leek 4 B4, leek 4 E3;s32-sC2-xC
3;high;roti 2 A1, roti 4 D2, egg 1 B5, egg 2 D5, leek 1 C1, leek 2 D1;sB1-s42-s23-xD
6;medium;roti 4 B2, roti 2 D2, leek 4 C2, leek 2 B5;sC1-xC-s32-x3
2;high;roti 4 D4, roti 4 B3, egg 1 A5, egg 1 E5, leek 4 C1, leek 4 B2;s13-s42-sD1-sB1-s32
6;low;roti 8 C1, roti 4 C4, leek 4 A5, leek 2 D1;x4-sC2-s32-x3-xC
3;high;roti 4 B2, roti 8 E3, leek 4 B1, leek 2 B4, carrot 4 A2, carrot 2 A4;sE3-x3-sB2-s21-sC2-x2
4;low;roti 8 B2, egg 4 D2, carrot 4 C3, chili 4 D4, chili 4 C5;s51-s31-sC1-s32-xC-x3
4;medium;roti 8 C2, leek 8 C4;s43-xC-x4
2;high;roti 4 C5, chili 1 D5, chili 1 D2;x5-s13-s41-sE2
5;high;roti 4 C1, roti 1 D5, leek 4 B5, leek 1 B1, carrot 4 B4, carrot 1 C3;sC2-xC-s32-x3
4;medium;roti 8 D5, leek 4 A1, leek 4 D3, chili 8 B1;s42-sC2-xC-s32-x3
6;medium;roti 8 E2, roti 2 A5, roti 2 A3, leek 4 E1, leek 8 A2;x1-sD3-s32-x3-xD
2;medium;roti 4 C3, roti 4 C4, egg 1 D4, egg 1 C2, carrot 1 A2, carrot 1 D2;sB1-s31-xB-sD1-s23-sB1
4;high;roti 8 E1, leek 4 C5, carrot 4 A5;sE3-s32-sB1-x3-sB3-xB
3;low;roti 1 B3, roti 4 D3, roti 1 A2, egg 1 C2, egg 2 C4, leek 1 D4, leek 2 E4;s31-sC2-xC
4;high;roti 2 D4, roti 2 B2, roti 4 C2, egg 8 C3, leek 4 C4;xC-s51-s53-x5
3;low;roti 1 B3, roti 4 C4, roti 1 D4, chili 1 C1, chili 2 D3;s31-sC1-xC-s32
5;medium;roti 1 D3, roti 4 C5, egg 4 C2, egg 1 E5, leek 1 E3, leek 4 C3;s42-xC-sD1-s31-x3
2;medium;roti 4 B1, egg 1 D5, egg 1 D1, chili 2 A1;sC1-x1-s42-s21-sC2
6;medium;roti 8 D5, roti 4 E4, egg 4 E5, egg 8 E3;xE-s14-sC2-s32-xC-x3
2;high;roti 4 A4, roti 4 E3, carrot 1 E2, carrot 1 C5, chili 2 B5, chili 2 A2;s21-sA1-s41-sD2-xD-sC2
2;high;roti 4 C4, roti 4 B3, egg 8 C3;s31-sC1-xC
5;high;roti 4 B1, roti 1 E2, egg 4 B5, egg 1 D5;sD1-s32-x3-xB
3;high;roti 4 B4, roti 2 D1, carrot 2 C2, carrot 1 B3;sC1-x1-xC-s43
4;high;roti 4 E3, roti 2 A3, roti 2 A2, carrot 8 C4;xC-s31-sD1-x3-sB1
5;medium;roti 4 B5, roti 4 C3, roti 2 B1, egg 8 C5, egg 1 D1, egg 1 D5;sC1-x1-s32-xC-x3
2;high;roti 8 A1, carrot 8 B1, chili 1 C5, chili 1 E3;s21-sB1-s23-sA1-xA-sD2
4;high;roti 4 D5, roti 4 C1, leek 2 C3, leek 2 B1, carrot 4 A1, carrot 4 A3;sE3-sB1-s42-s21-sC2-xC
2;high;roti 2 B2, roti 4 B5, roti 2 D2, leek 1 C4, leek 1 C5;sD3-s13-s41
2;high;roti 8 B2, roti 8 C5, chili 1 A4, chili 1 B3;sD1-s12-s42-sD3
3;medium;roti 2 C3, roti 4 D3, egg 2 B3, egg 4 C4, leek 2 D2, leek 1 A3;x3-s31-x3-sB3
6;low;roti 8 D2, roti 4 A1, leek 4 E2, leek 2 E4;x1-s32-sC2-xC-x3
2;high;roti 2 D3, roti 4 C3, roti 2 E2, chili 1 E3, chili 1 D2;s31-sA3-xA-xB-sD2
5;high;roti 8 D3, roti 2 E1, egg 4 E3, egg 1 D1;x1-sE1-x3-sD1-s21-xD
6;medium;roti 4 C2, roti 8 B5, egg 4 B3, egg 2 E2, carrot 4 B1, carrot 2 C1;s32-sE2-x3-xE-sC2-xC
4;high;roti 8 C1, egg 4 C3;s32-xC-x3
4;high;roti 8 D3, egg 4 D1, carrot 4 D4;s41-s32-x3-xD
4;high;roti 8 D2, egg 8 B1, carrot 8 C2;sC1-s21-xC-x2
3;high;roti 4 D5, roti 2 D4, carrot 4 D3, carrot 2 B2;s42-x4-s32-x3-sA3
6;medium;roti 2 D2, roti 4 C3, egg 4 E2, egg 2 C2, leek 2 B2, leek 4 A3;sD1-s31-sB2-x3-xB
2;high;roti 8 B4, leek 1 C1, leek 1 E5, carrot 8 A4, chili 1 B1, chili 1 A5;sB1-sC2-x4-s21-s11-s41
4;medium;roti 8 C5, leek 4 D1, carrot 4 D5, chili 4 B1;sC1-s42-s31-xC-s32-x3
3;high;roti 2 A4, roti 4 E2, egg 4 D2, egg 2 D4;xE-sC2-x2
4;high;roti 4 C2, carrot 4 B2;sB3-sC1-xC-x2
5;high;roti 4 E3, roti 1 E4, leek 1 B4, leek 4 C3;sA2-x3-sC2-xC
3;medium;roti 4 D4, roti 8 E1, carrot 1 C4, carrot 2 C1, chili 2 A4, chili 4 A2;s21-sC1-sC2-sA2-x2
4;medium;roti 8 A3, roti 4 D2, egg 4 A1, egg 4 B1, leek 4 D4;s22-sC2-xC-s31-x3
6;low;roti 4 B4, roti 2 E3, egg 4 C4, egg 2 A4, chili 4 C2, chili 2 B2;s12-sC2-s31-s32-x3-xC
2;high;roti 8 D5, egg 2 E1, egg 2 B5, leek 1 E5, leek 1 A5, carrot 1 E3, carrot 1 B1;xD-s22-sB1-sD1-s42-s31
3;medium;roti 1 D2, roti 1 D1, roti 4 B2, leek 1 D3, leek 2 B5, chili 1 D4, chili 2 B1;s32-s54-x5
5;high;roti 1 D2, roti 4 B4, carrot 1 B5, carrot 4 E2;sC2-s32-x3-xC
2;high;roti 4 A3, roti 4 D2, carrot 4 D5, carrot 4 A2;sB1-s32-s23-s42
3;high;roti 4 C1, roti 2 A2, carrot 2 A1, carrot 1 D5;x2-s32-sC2-xC-s43
6;low;roti 2 A4, roti 4 E4, chili 2 B3, chili 4 C4;sD2-s31-sC2-x3-xC
3;high;roti 1 E4, roti 1 B5, roti 4 E1, leek 4 B1, leek 2 A1, carrot 2 D5, carrot 4 E5;xA-x5-s41-sC2-s22-xC
5;medium;roti 1 B3, roti 4 A1, egg 4 A5, egg 1 A2, carrot 1 E1, carrot 4 E5;s32-sA3-sD2-sC2-x3-xC
4;low;roti 8 B3, roti 8 C3, leek 4 D3;sC1-x3-xC
4;low;roti 4 A4, roti 4 E3, leek 4 A2, chili 4 B3;s31-sC2-x3-xC
2;medium;roti 1 C4, roti 1 D4, roti 8 C3, leek 2 D2, leek 2 B3, chili 1 D5, chili 1 C1;xC-s43-sA2-s31
4;high;roti 4 E3, roti 4 A5, leek 4 A3, leek 4 D4;sD1-sE2-s41-sB1-x4
2;low;roti 8 A4, egg 2 B4, egg 4 C1, carrot 2 B2, carrot 2 B3;sC1-s31-s32-sC2-xC
5;high;roti 1 B3, roti 1 D3, roti 8 A3, carrot 8 E1, carrot 2 E3;s13-x1-s32-sC2-xC-x3
6;medium;roti 4 E5, roti 8 A5, egg 4 A4, egg 8 A1;x4-s32-xE-sC2-x3-xC
3;high;roti 1 C2, roti 1 D2, roti 4 B4, leek 1 C4, leek 2 B3;sD1-s54-x5
3;high;roti 4 C5, roti 2 A5, carrot 1 B1, carrot 2 C2;xA-s32-sB2-x3
3;low;roti 4 D1, roti 2 C4, leek 4 C5, leek 1 C2, leek 1 D4;sC1-x4-s32-x3
4;medium;roti 2 C1, roti 2 C3, roti 4 E5, egg 1 B3, egg 1 E4, egg 2 D1;s53-xC-s32-sD1-x3
4;high;roti 4 C1, roti 8 B1, leek 4 D1, carrot 4 B5;s42-sC1-xC-s23-x2
2;medium;roti 4 C4, egg 1 A2, egg 1 A4, leek 2 D4, leek 2 E2, carrot 1 C2, carrot 1 E4;sC2-xC-x4-sD3-s21-s52
2;high;roti 8 A2, roti 2 E2, roti 8 C3, egg 1 B5, egg 1 D2, carrot 1 E4, carrot 1 B1;sA3-s21-sC2-x2-s41-s12
4;medium;roti 4 C5, roti 4 D4, egg 4 C4, egg 4 D3;x4-s32-x3
3;low;roti 4 E3, roti 2 E4, egg 2 C3, egg 1 A3, leek 1 E2, leek 1 D2, leek 4 D3;xE-sC2-xC-s31
6;high;roti 4 B5, roti 2 D5, egg 4 E5, egg 2 A5;sB3-s32-x3-xB
5;medium;roti 8 B4, roti 2 D5, egg 1 A2, egg 4 B5, leek 4 A1, leek 1 E1;xD-s32-x3-sC2-xC
6;low;roti 2 C1, roti 4 A5, leek 4 E3, leek 2 D2, carrot 4 C2, carrot 2 C3;s32-sC1-sC2-xC-x3
4;high;roti 4 B5, roti 4 D1, egg 4 C1, egg 4 E5, leek 4 E3, carrot 2 D5, carrot 2 A2;x3-sB2-s41-s21-sC2-xC
4;medium;roti 4 B5, egg 2 E1, egg 2 A5, leek 4 B1;xB-sD1-s32-sB1-sE2-x3
3;medium;roti 4 C4, roti 1 B2, roti 1 C3, chili 1 C2, chili 2 B3;s31-sA2-x3
3;high;roti 2 D2, roti 4 B3, leek 1 D4, leek 2 C2, chili 2 E2, chili 1 E4;x3-sB3-sA1-x2
2;high;roti 8 A4, roti 2 D1, leek 2 B2;sB2-s22-sA4-x2
5;high;roti 2 D5, roti 8 C2, egg 1 D3, egg 4 C1, carrot 4 C4, carrot 1 D4;s12-x5-xC-s32-x3
3;medium;roti 4 A2, roti 8 D4, carrot 2 B3, carrot 4 D3, chili 2 B2, chili 4 D2;xA-sB1-s31-s14-xD
5;medium;roti 8 C5, roti 2 A3, egg 8 C3, egg 2 A5;xC-x3-x5-sB1-s32-x3
4;low;roti 8 D1, egg 4 D5, carrot 8 C4, chili 4 C1;s41-s31-sC1-s32-x3-xC
2;high;roti 4 D3, chili 2 C2, chili 2 E4;x3-s12-sD1
2;high;roti 2 D4, roti 2 B4, roti 4 B3, leek 2 C3, leek 2 D5, carrot 4 C2;s52-sC1-s42-x4
6;low;roti 2 D5, roti 8 D1, roti 2 E4, egg 4 E3, egg 2 D3, chili 4 A4, chili 2 A5;sC2-s32-x3-xC
3;high;roti 8 C1, roti 4 D1, egg 1 E4, egg 2 E2, carrot 4 C4, carrot 2 D3;xD-x1-sD2-s22-x2
4;high;roti 8 A2, egg 8 B2, carrot 8 D1;sA2-s21-sC2-xC-x2
3;low;roti 8 B3, roti 4 C4, leek 4 B5, leek 2 D5, carrot 4 D3, carrot 2 A3;sC2-x4-xC-sC2-s32-x3
5;high;roti 2 E5, roti 8 C1, carrot 2 B4, carrot 1 E2, carrot 2 E1;xC-sD1-x5-s32-x3-sA2
3;medium;roti 2 C3, roti 4 E3, egg 2 B3, egg 1 A3;xC-sD3-x3
3;medium;roti 2 C5, roti 4 B4, carrot 1 D4, carrot 2 B1;s32-xC-sC1-xC
2;high;roti 8 A1, leek 4 A3, chili 1 A2, chili 1 D1;xA-s21-sE3-sB2
6;low;roti 4 C4, roti 8 D5, chili 2 B3, chili 4 B1;xC-s32-sC1-x3-xC
4;high;roti 8 D4, roti 4 B5, egg 8 D3, egg 4 E4;sE1-s41-sC2-xC-x4
3;medium;roti 4 B2, roti 1 E1, roti 4 E2, egg 4 A1, egg 2 A3, carrot 2 D1, carrot 1 D4;xE-xE-s32-xA-sC2-x3
6;medium;roti 4 B4, roti 8 B3, leek 2 E1, leek 4 C1, carrot 4 D4, carrot 2 E4;x3-sC2-x2-s22-xC-x2
4;medium;roti 8 B4, leek 4 C4;sC1-xC-x4
3;medium;roti 4 C5, roti 2 B3, chili 4 D5, chili 1 E5, chili 1 A3;x3-s32-x3-sB3
5;medium;roti 1 B2, roti 4 B3, egg 4 C3, egg 1 D1;x3-sC1-s21-xC
2;medium;roti 8 A2, roti 8 D3, carrot 1 E3, carrot 1 A4;sB1-s31-sD1-x3-s32
4;low;roti 4 C4, roti 4 C2, egg 4 A3, egg 4 E2, chili 4 C5;s31-sC2-s32-x3-xC
3;low;roti 1 B3, roti 8 D4, egg 2 C1, egg 1 B1, carrot 1 C5, carrot 2 C3;x4-x5-x5-s32-sC1-x3
6;medium;roti 4 A5, roti 8 A2, egg 4 E1, egg 8 E2;sC2-xC-x1-x5-s32-x3
4;high;roti 8 B2, roti 8 B5, egg 4 D2, egg 4 B3;sC1-xC-s41
2;medium;roti 2 D4, roti 2 D5, roti 4 A4, egg 1 A3, egg 1 C4, carrot 2 B3, carrot 2 C3;xA-sD1-sB1-s32
5;high;roti 4 D2, roti 1 B3, egg 1 C1, egg 4 C5;sC1-s43-xC-x4
4;low;roti 4 C2, roti 4 B2, chili 8 C3;s12-sC2-s32-x3-xC
5;medium;roti 4 A3, roti 1 E2, egg 1 E4, egg 4 C2, chili 4 E3, chili 1 A5;s31-x3-sC2-xC-s41
4;low;roti 8 A4, egg 4 D1, leek 4 E5, carrot 4 B2;sC1-s32-xA-sC2-xC-x3
2;medium;roti 8 E2, roti 2 A2, egg 1 B1, egg 1 A4, leek 2 A1, leek 2 C1, carrot 2 D2;sC2-x1-x2-s53-s21-s31
2;low;roti 8 D3, egg 2 C3, leek 4 B3;xB-sC2-xC
6;low;roti 8 E3, roti 4 A3, chili 2 B3, chili 4 D3;xA-sC2-x3-xC
2;high;roti 8 B5, leek 8 B4, carrot 2 B3, carrot 2 D3;s51-sD3-s41-xD
3;medium;roti 4 E4, roti 2 E3, chili 2 C4, chili 1 D5;sB2-xE-sC2-xC-s42
6;low;roti 4 C2, roti 8 C5, leek 8 C4, leek 4 C1;s22-x2-s32-xC-x3
2;high;roti 8 D1, roti 8 E5, egg 1 A5, egg 1 E1, leek 1 A3, leek 1 A1, carrot 2 E2;x2-s41-sD2-s21-sB2-sC1
4;high;roti 4 E1, roti 4 B3, leek 4 B5, leek 4 C5, carrot 4 A3, carrot 4 D1;sA1-sD1-s21-sB1-s32-x3
2;high;roti 8 C5, egg 2 D3;s32-x3-sC2
5;high;roti 4 D2, roti 1 B4, carrot 4 E2, carrot 1 E3;s31-sC2-x3-xC
3;medium;roti 2 B3, roti 4 D1, leek 2 E1, leek 1 D5;sD3-x3-s32-x3
3;high;roti 2 E4, roti 4 E3, egg 1 E2, egg 2 A2, carrot 2 C3, carrot 4 D3;xD-xE-sD3-s31-xD
3;medium;roti 2 D4, roti 4 B4, leek 2 B2, leek 4 B3;s31-x3-sB2-s22-xB
3;high;roti 8 E3, roti 4 A2, egg 2 B5, egg 4 E1, carrot 2 C1, carrot 4 A3;x3-s21-sB2-sB3-s41-x2
2;medium;roti 8 D4, egg 4 C4, egg 2 D3, carrot 1 D1, carrot 1 B3, chili 8 D5;x3-xC-xD-s32-sA2-sD2
4;low;roti 4 B3, roti 4 C3, chili 8 A3;sC2-x3-xC
6;medium;roti 2 C3, roti 8 A3, roti 2 C2, leek 2 D3, leek 4 B1;sD3-s32-x3-xD
5;high;roti 8 A5, roti 1 A3, roti 1 C1, carrot 4 B1, carrot 1 C4;sC2-s32-xC-x3
4;medium;roti 4 C1, roti 4 E1, chili 2 A1, chili 2 E3;sB2-s21-sD1-s31-x3
4;high;roti 4 C5, egg 2 D4, egg 2 A3;xC-s41-sB1-sE1-x4
2;medium;roti 4 E2, roti 4 C4, carrot 1 E4, carrot 1 B5, chili 2 E5, chili 2 A1;sB2-sD1-s32-x3-x2-s23
5;high;roti 4 C4, roti 2 A1, roti 4 D1, carrot 4 D4, carrot 1 E1;s32-sE3-xA-sC2-xC-x3
3;high;roti 4 B2, roti 2 D3, egg 2 B1, egg 1 D1, leek 2 B5, leek 1 D5;x3-s32-x3
2;medium;roti 4 D5, roti 2 C3, roti 4 C2, leek 1 E4, leek 1 D4, leek 2 A2, carrot 4 B3;xA-x3-sC2-s41
3;low;roti 1 C4, roti 1 D4, roti 4 C2, egg 2 D3, egg 1 C5, chili 1 E1, chili 2 B2;sC1-s32-x3-sC2
6;medium;roti 8 D2, roti 4 D5, leek 8 E5, leek 4 D1;xD-sD2-s32-x3-xD
4;high;roti 4 C5, roti 4 D2, roti 4 A4, egg 2 A2, egg 2 D4;xC-s23-sB1-sE2-x2
3;high;roti 2 D1, roti 4 C1, egg 4 D2, egg 2 E1, carrot 4 D5, carrot 1 E5, carrot 1 B4;x1-s13-s42-sD2-s22-xD
2;medium;roti 8 E2, egg 1 E3, egg 1 D2, leek 2 E5, chili 1 D4, chili 1 E4;xE-s51-sB2-sD1-s31-s32
2;high;roti 8 C2, leek 8 D2, chili 8 B2;sC1-sA4-x2
4;high;roti 4 E3, roti 8 B4, egg 4 E1, egg 4 A4;s32-sC2-x3-xC
5;medium;roti 1 B3, roti 4 C5, egg 4 C4, egg 1 B2, leek 1 B4, leek 4 C2;s42-xC-s31-x3
6;high;roti 4 B4, roti 2 C3, egg 4 A4, egg 1 B2, egg 1 E4, carrot 4 D4, carrot 2 B3;sA2-x3-sC2-xC-x4
4;medium;roti 8 D4, roti 8 A3, chili 2 E3, chili 2 C3;sB1-sA1-s32-sD1-x3
2;low;roti 2 B4, roti 4 C5, egg 2 C1, chili 1 A4, chili 1 B1;s32-sC1-sE2-sB1-xE-sC1
3;medium;roti 2 D1, roti 4 A2, leek 2 A1, leek 4 C1, carrot 2 D5, carrot 4 A5;sD3-s42-xD-sC2-s32-x3
2;high;roti 8 C1, leek 4 C4, chili 2 C3;s14-xC-s43
4;high;roti 4 E2, roti 4 C3, egg 4 E3, carrot 8 D3;s31-sD1-x3-xD
5;high;roti 1 D4, roti 4 A3, egg 1 E5, egg 4 E4;s41-sC2-xC-x4
6;low;roti 8 C3, roti 4 E3, leek 4 A3, leek 8 D3;xA-xE-sC2-x3-xC
4;high;roti 8 C1, egg 4 B3, egg 4 E4, leek 4 E3, leek 4 B1;xC-s12-sD1-s23-x2
5;medium;roti 4 C3, roti 1 E2, carrot 1 D4, carrot 4 C2, chili 1 E1, chili 4 D3;s52-s32-x3-sD1-sA4-xA
2;low;roti 4 B1, roti 4 E4, egg 8 A1, leek 4 A3, chili 2 D3;sE2-sB2-s32-sC1-sC2-xC
2;high;roti 8 B2, leek 2 B1, chili 2 B4, chili 2 B3;s22-s54-xB
4;medium;roti 4 C3, roti 4 E2, leek 4 E3, leek 4 A4;s31-sC2-xC-x3
6;medium;roti 2 C1, roti 4 B3, egg 2 C4, egg 4 C2, leek 2 B4, leek 4 B1;sC1-s22-xC-x2
3;high;roti 2 A2, roti 4 C1, egg 2 A4, egg 4 D5, leek 4 A1, leek 2 A5;x4-xA-sB2-s32-x3
4;medium;roti 4 D5, roti 4 D2, leek 4 E3, chili 2 C5, chili 2 E2;sD1-x3-s41-sC1-xC
5;high;roti 2 D1, roti 4 C2, roti 4 B4, egg 4 E4, egg 1 E2, carrot 4 C4, carrot 1 A1;xD-sE3-s22-sC2-xC-x2
2;high;roti 2 C2, roti 8 A2, roti 2 A1, egg 2 D3, carrot 2 E1, chili 2 B2;s54-sA2-sD2-s32-x3-sB2
3;high;roti 8 C2, roti 4 D4, egg 1 B4, egg 2 B2, leek 2 A4, leek 4 A2;sC1-sD3-x2
6;medium;roti 2 D3, roti 4 A4, leek 4 A5, leek 2 D2;sC2-s23-xC-x2
3;high;roti 4 E4, roti 2 A3, leek 4 A2, leek 1 A4, leek 1 E3;x3-s23-sC2-x2
3;low;roti 4 C5, roti 2 B2, egg 4 C3, egg 2 C1, leek 1 B4, leek 2 C4;x1-x2-s32-x3-sC1
6;low;roti 8 A3, roti 4 C2, chili 2 E2, chili 4 B2;xC-s31-sC2-x3-xC
5;high;roti 8 E3, roti 2 E4, carrot 2 A2, carrot 8 E5;s32-x3-sC2-s31-xC-x3
4;medium;roti 8 C3, egg 2 A4, egg 2 C2, leek 2 D5, leek 2 C1, carrot 4 A2, carrot 4 E4;sB1-x3-sC2-s41-s21-xC
4;high;roti 4 D3, egg 4 D2;s32-x3-xD
4;low;roti 4 B5, roti 4 D3, chili 4 D4;s32-sC1-x3-xC
3;high;roti 2 C4, roti 4 A3, carrot 1 E3, carrot 2 D3, chili 2 E1, chili 1 C1;x4-sC2-xC-s32
2;low;roti 8 C2, egg 8 B2, leek 2 C3;s52-sC1-s31-s32-xC
5;high;roti 4 A1, roti 1 D1, egg 1 E3, egg 4 B3;s12-sC2-s32-x3-xC
2;high;roti 1 B5, roti 1 E4, roti 8 C3, leek 8 C4, carrot 1 E1, carrot 1 B1;s53-s21-xC-sD1-s32-sA2
4;high;roti 8 C5, leek 4 D5, leek 4 A1, carrot 4 B5, carrot 4 D1;s22-xC-s32-sE1-x3-sB1
3;high;roti 4 B3, roti 1 D3, roti 1 E5, egg 2 C3, egg 1 C5, carrot 1 B5, carrot 2 D1;s32-x3-sD2
3;high;roti 2 C4, roti 4 D2, leek 1 C3, leek 4 E2, leek 1 B4;sB1-s52-sD1-xD
6;high;roti 4 E2, roti 2 C4, egg 2 E5, egg 4 A5;sC2-xC-s32-x3
4;high;roti 8 D1, egg 4 B2, leek 4 A1, leek 4 B1;sD3-s21-sE3-x2-xE
2;medium;roti 2 B2, roti 4 C2, carrot 2 C1, carrot 1 C4, carrot 1 C3;x2-s41-s21-s51-sC1
5;high;roti 8 E1, roti 2 A2, carrot 8 C1, carrot 2 E5;x5-s32-xA-sC2-xC-x3
2;high;roti 4 D1, leek 4 D3, carrot 1 C5, carrot 1 D5, chili 1 A1, chili 1 E2;xD-s13-s42-sB1-sD1-s23
4;medium;roti 2 D1, roti 4 C1, roti 2 B1, leek 4 C3, leek 4 C2, chili 8 C5;xC-s32-x3
4;low;roti 8 D4, chili 8 E3;s31-sC2-xC-x3
6;medium;roti 8 E2, roti 2 A3, roti 2 E3, egg 2 C2, egg 4 D4, leek 2 A2, leek 4 C1;sC2-s22-xC-x2
3;medium;roti 2 B2, roti 4 D4, chili 4 C2, chili 2 E4;xC-sD1-s31-s12-xD
4;high;roti 8 A5, egg 4 C3, egg 4 D3;sE4-s42-sC2-xC-x4
2;high;roti 4 C1, egg 1 E4, egg 1 C4, leek 1 C2, leek 1 D4;sE1-s21-sA2-xA-sD2-s22
6;medium;roti 4 B1, roti 8 D1, egg 4 D5, egg 8 B5;sC1-xC-sC1-s32-x3-xC
4;low;roti 4 C4, roti 4 C1, leek 4 C2;s32-x3-xC
4;high;roti 8 C4, egg 4 B1;sC1-s32-xC-x3
5;high;roti 1 D4, roti 8 D3, roti 1 C5, carrot 8 C2, carrot 1 C1, carrot 1 B1;s32-sC1-x3-xC
3;high;roti 1 E1, roti 4 E5, roti 4 C1, egg 2 B1, egg 1 D5;x5-x4-s23-sB3-xB
3;medium;roti 1 B5, roti 4 A4, roti 4 B1, egg 2 D4, egg 1 D5;x1-sC2-x2-s23-xC
2;high;roti 8 E4, egg 2 B3, egg 2 C2, leek 2 D1, carrot 1 E1, carrot 1 A4;sC2-s21-x2-s52-x5-s13
2;high;roti 4 B3, egg 1 C2, egg 1 E3, leek 1 D5, leek 1 B2, chili 1 D2, chili 1 E5;x3-sE1-sA2-s11-sC2-s42
4;low;roti 4 C5, roti 4 C2, chili 4 C3;s32-xC-x3
5;high;roti 4 B4, roti 1 A4, leek 1 E2, leek 4 E4, carrot 4 B3, carrot 1 B2;s31-x3-sB3-xB
4;low;roti 8 D4, chili 4 A2, chili 4 E2;sC2-s31-x3-xC
6;low;roti 8 B2, roti 2 E3, roti 2 D3, chili 4 B4, chili 8 E2;xB-sC2-s31-x3-xC
4;medium;roti 8 C3, roti 8 E4, chili 2 B2, chili 2 B4, chili 4 D3;x3-sB1-sD1-s31-x3
5;high;roti 2 E5, roti 8 A4, egg 2 E4, egg 8 A5;x4-s43-xE-sC2-xC-x4
3;high;roti 8 E4, roti 2 E2, roti 2 B2, egg 2 D1, egg 1 B1, carrot 2 E1, carrot 1 A1;x2-sA4-s22-sB2-sC1-xC
4;medium;roti 8 C3, roti 4 D3, egg 4 B3;sC2-xC-x3
6;high;roti 4 C4, roti 2 D1, leek 4 E4, leek 2 E3, carrot 4 C1, carrot 2 D5;s32-x3-sD1-xD
2;high;roti 4 D5, roti 8 E3, roti 2 A5, egg 4 C2, egg 2 B3, leek 2 D4, leek 2 D2;s42-sC2-s13-xC
2;medium;roti 4 E4, roti 2 C3, chili 1 B2, chili 1 E3;xE-xD-s31-sA3-sD1
4;high;roti 8 E5, roti 8 E1, egg 4 D4, egg 4 A3;sA3-s21-sB3-s41-xB
3;low;roti 2 C3, roti 4 E5, leek 2 D5, leek 4 E1, carrot 1 B3, carrot 1 D2, carrot 4 C2;s31-xC-x5-sC2-s32-xC
3;low;roti 1 D3, roti 8 E3, leek 1 D2, leek 2 A4, carrot 1 C1, carrot 2 C5;xE-s32-xE-xD-sC2-x3
3;low;roti 4 C5, roti 1 C3, roti 1 B3, leek 2 C4, leek 1 B4;s32-x3-sC1
2;high;roti 8 C3, leek 2 D4, leek 2 A5;sB2-s42-sA1-x4
5;medium;roti 4 C3, roti 1 B4, egg 4 C5, egg 1 A2;xC-s32-sB1-x3
6;high;roti 4 C1, roti 2 C5, egg 2 B5, egg 4 C3;s14-sC1-s43-xC-x4
5;high;roti 8 A3, roti 2 A2, carrot 4 E2, carrot 1 D2;s31-xA-sC2-xC-x3
6;high;roti 8 D5, roti 4 B3, egg 2 D2, egg 4 E2, carrot 2 E5, carrot 4 E4;s12-xB-sC2-s43-xC-x4
4;medium;roti 4 E2, roti 4 C5, carrot 4 D2, carrot 4 D4, chili 4 B3;sA1-sC1-x3-s41-sC2-xC
3;high;roti 1 D2, roti 1 A1, roti 4 A5, carrot 1 A4, carrot 2 E2, chili 1 C1, chili 2 B5;sC2-xC-s43
3;low;roti 2 A3, roti 4 D4, leek 4 C4, leek 2 C3;x3-sC2-s31-x3
3;medium;roti 4 A4, roti 2 E3, chili 2 D3, chili 4 E4;sC2-sE2-x4-x3
2;high;roti 4 A1, egg 1 D1, egg 1 A2;xA-sD2-sB1-s22-s31
2;high;roti 8 B1, roti 8 A3, egg 1 A1, egg 1 A5, carrot 2 D4, carrot 2 E1;s42-sD1-s21-sB1-sC1
5;medium;roti 8 A3, roti 2 E1, egg 4 D1, egg 1 C5, carrot 1 D5, carrot 4 B1;s22-xE-sC2-s32-xC-x3
3;medium;roti 4 C5, roti 8 C2, leek 2 D1, leek 1 B1, carrot 2 D5, carrot 4 C3;x5-xC-s42-sC1-xC-s32
4;high;roti 4 E3, roti 4 B3, carrot 4 C3;xC-x3-sD1
4;high;roti 8 B4, egg 4 B5, carrot 8 B3;x4-s32-x3-xB
6;low;roti 2 B2, roti 8 D4, roti 2 C4, leek 4 C3, leek 2 E4, chili 2 E2, chili 4 A2;sC2-s31-xC-x3
4;low;roti 8 B4, roti 4 D2, chili 4 C3, chili 4 A3;sB3-s31-sC1-x3-xC
5;high;roti 1 E5, roti 4 D5, egg 1 E3, egg 4 B5;sC1-xC-s32-sD1-x3
2;high;roti 4 A3, roti 4 A5, egg 2 E2, egg 1 D5, egg 1 E4, leek 2 A4, chili 2 C4;sA2-x4-s21-sD2-s41-sB3
3;high;roti 2 E1, roti 4 E5, leek 2 B1, leek 4 C1, carrot 4 A5, carrot 2 D5;sC2-xC-s41-sD3-s32-x3
2;high;roti 4 A2, roti 8 D2, roti 4 A3, carrot 4 B4, carrot 4 D3;sB1-x3-s31
4;high;roti 8 B1, egg 4 B2, carrot 4 B4;s12-s32-x3-xB
6;low;roti 4 C3, roti 8 B3, leek 2 D3, leek 8 A3, leek 2 E3;xC-sC2-x3-xC
4;medium;roti 8 A4, egg 8 E4, leek 4 B3;sA3-s31-sC2-x3-xC
6;medium;roti 2 E5, roti 4 D3, leek 4 E2, leek 2 B5, carrot 2 C2, carrot 4 C5;s23-s32-sB3-x3-xB
3;high;roti 4 C1, roti 1 A4, roti 4 E3, leek 4 E4, leek 2 E2, carrot 1 A1, carrot 2 D1;x3-x2-s22-sB1-sD3-x2
2;high;roti 4 C4, leek 2 B3, leek 2 D4, carrot 1 D1, carrot 1 A2;s52-s21-xC-sB1-s42-s32
2;high;roti 8 B3, roti 8 D1, egg 1 C4, egg 1 B2, carrot 1 E4, carrot 1 B4;sD1-s22-s43
4;medium;roti 8 C3, leek 8 B2;sD3-s32-x3-xD
3;medium;roti 4 E4, roti 1 A5, roti 1 E2, leek 2 C5, leek 4 D5, carrot 1 A3, carrot 2 D4;xC-sC2-s32-x3
5;medium;roti 4 B3, roti 1 A3, egg 1 C3, egg 4 C2;sE3-s31-sC2-xC-x3
5;high;roti 1 B4, roti 4 E3, egg 1 D4, egg 2 E1, egg 2 E4;x3-sC2-s21-s52-xC
4;medium;roti 4 E4, roti 4 C5, leek 8 D5, carrot 2 C4, carrot 2 E3;xD-xC-sD1-x5-s32-x3
3;low;roti 4 B2, roti 8 D4, egg 4 A4, egg 2 E2, leek 2 B5, leek 4 D2;s31-xB-sC2-x3-s32-xC
4;high;roti 4 C3, leek 4 E3;x3-sD1-xD
2;high;roti 8 D5, carrot 2 E1;s43-sC2-s31-x3
6;low;roti 4 C2, roti 2 A3, leek 4 B3, leek 2 A4, chili 2 D4, chili 4 E2;sC2-s31-x3-xC
2;low;roti 2 A3, roti 8 E4, egg 2 B3, carrot 4 D4;s31-sC1-xE-sC2-xC
2;medium;roti 4 B2, roti 4 D5, egg 1 D2, egg 1 E3, carrot 1 E5, carrot 1 C1;s41-s21-sC2-x4-s41
3;medium;roti 4 A2, roti 4 E3, roti 4 B4, egg 1 E4, egg 2 E2, carrot 4 C4, carrot 2 A4;xA-xA-xB-sC2-xC-s31
4;medium;roti 4 D3, roti 4 C3, egg 4 B4, carrot 4 B3, carrot 4 D4, chili 4 C2;s11-sC1-s12-xC-s32-x3
2;medium;roti 2 C4, roti 4 B4, roti 2 D2, chili 4 E2;sD2-s31-x3
3;low;roti 4 B3, roti 2 D3, chili 2 A3, chili 1 E3;xD-sC2-sE4-x3
5;high;roti 1 E1, roti 8 A1, roti 1 E5, egg 4 D1, egg 1 C5;sC2-s32-xC-x3
6;medium;roti 2 C5, roti 4 E4, leek 2 B4, leek 4 E5, carrot 2 C3, carrot 4 C4;s42-s23-sC2-xC-x2
2;high;roti 4 D2, egg 4 E2, chili 1 A3, chili 1 A1;sD1-x2-sD3-s52-s22
4;low;roti 4 B4, leek 4 C1, carrot 4 C5, chili 4 B1;s42-s31-sC2-s32-x3-xC
5;high;roti 2 C5, roti 8 D5, egg 4 A5, egg 1 D3;sE2-xE-s43-sC2-xC-x4
4;high;roti 4 C3, roti 4 C4, leek 2 C1, leek 2 D4;s21-sE2-xE
3;medium;roti 4 E1, roti 2 A4, leek 2 C5, leek 1 B1;x4-sC2-s23-xC
3;medium;roti 4 B4, roti 2 D3, leek 2 C3, leek 4 B5;sD1-sE2-s32-xB
6;medium;roti 8 C4, roti 4 C5, egg 4 C1, egg 2 C2, leek 4 B2, leek 2 B1;x5-s23-sC1-xC-x2
5;high;roti 1 E5, roti 8 D5, roti 1 B3, egg 4 A4, egg 1 C2, carrot 4 C5, carrot 1 C1;sA3-s32-sC2-xC-x3
4;high;roti 8 C4, egg 4 A4, leek 4 B4, chili 4 D4;sB1-sE1-sA4-x4-s12-xA
2;low;roti 8 E3, egg 2 C4, egg 4 A5, leek 4 D5, chili 4 D3;s12-sC2-s42-s31-s32-x3
2;high;roti 8 A1, egg 4 C5, leek 2 A2;s32-sB1-xB
3;high;roti 4 C5, roti 2 B3, leek 1 D1, leek 2 C1;x3-s43-x4-sA3
6;low;roti 4 C3, roti 2 D4, leek 4 A5, leek 2 A1;sC2-s32-xC-x3
2;high;roti 4 C1, roti 4 C5, carrot 1 B5, carrot 1 E5;xC-s32-sD1-s22-s32
6;medium;roti 4 D1, roti 8 B1, leek 4 A1, leek 2 B2;xD-sC2-s22-xC-x2
2;medium;roti 8 A5, egg 1 E2, egg 1 A1, carrot 2 A2;xA-s31-sD2-sB1-s32-sE1
4;low;roti 4 A2, roti 4 C3, leek 4 C4, carrot 4 C2, chili 8 A1;s52-s31-sC2-s32-x3-xC
3;high;roti 2 B2, roti 4 C4, chili 2 B4, chili 1 A2;sC2-sA2-x4
3;high;roti 4 D3, roti 2 B5, leek 1 A5, leek 2 A2, carrot 1 C3, carrot 2 B4;x5-s32-sB2-x3
4;medium;roti 4 E3, roti 8 A3, leek 8 C5;sC2-s41-xC-x4
5;medium;roti 8 C2, roti 2 E2, egg 4 A4, egg 1 E3, carrot 1 A2, carrot 4 D2;s31-xE-sC2-x3-xC
3;high;roti 2 D5, roti 4 C1, leek 2 A2, leek 4 A1, carrot 1 B5, carrot 2 C3;xD-x2-s23-sD3-xD
6;low;roti 4 B1, roti 8 E5, carrot 2 A3, carrot 4 D3, chili 2 D1, chili 4 E2;x5-sC2-x4-s32-xC-x3
5;high;roti 8 E3, roti 2 D5, egg 1 B4, egg 4 C3, carrot 4 E2, carrot 1 E5;s52-xD-sD2-s32-x3-xD
4;medium;roti 8 B1, roti 8 C3, egg 2 C5, egg 2 B3;x1-s32-x3
2;high;roti 2 A1, roti 8 B3, egg 4 D2, leek 4 B2;sB1-s23-sE3-x2
4;medium;roti 4 B4, chili 4 C4;sC1-s51-xC-x5
2;medium;roti 4 C2, roti 4 D2, leek 4 C5, leek 4 D1, carrot 1 D3, carrot 2 B4, carrot 1 D5;x4-sB1-s32-x3-s31
2;high;roti 1 D1, roti 1 D3, roti 4 B2, chili 4 C3;s21-s13-xB-xC-sA2
2;medium;roti 4 B5, egg 2 E4, egg 2 B1, carrot 1 E2, carrot 1 B2;x1-xB-s32-sD1-sA1-sB1
5;medium;roti 4 C4, roti 2 B1, roti 4 C2, leek 1 E4, leek 4 D2, carrot 4 E3, carrot 1 B2;s51-x1-sC2-xC-s32-x3
3;high;roti 2 A4, roti 4 B2, leek 1 A5, leek 2 E2;s41-sC2-x2
4;high;roti 2 D1, roti 4 D5, roti 2 C2, egg 4 E2, egg 4 E4;s21-sD1-s41-xD
6;high;roti 8 A5, roti 2 E4, roti 2 D4, egg 4 E5, egg 2 D5, carrot 2 B5, carrot 4 D3;sC2-s42-xC-x4
3;high;roti 4 D3, roti 8 D5, egg 1 B2, egg 4 C5, egg 1 C2;sC1-s12-s41-s21-x4
4;high;roti 8 D1, egg 4 B5, egg 4 C2, carrot 4 C4;sE4-s32-sC2-xC-x3
3;low;roti 2 D2, roti 4 D4, egg 1 B4, egg 2 E3, chili 1 E1, chili 2 C1;xD-s31-sC2-s32-sB1-x3
6;low;roti 4 D5, roti 8 C3, leek 4 D4, leek 2 D2, carrot 4 C4, carrot 2 C2;s31-x5-s32-sC1-x3-xC
2;medium;roti 4 C2, roti 8 D3, roti 8 A2, chili 4 D2;sC2-xC-s21
3;high;roti 8 B5, roti 4 C5, chili 2 C4, chili 4 B3;s41-s53-sD1-xB
5;high;roti 1 C5, roti 4 C3, egg 1 A4, egg 4 A3;x3-sB2-s41-xB
2;high;roti 2 E2, roti 8 A3, roti 2 B5, carrot 4 E3, chili 2 C3;sA2-x3-sD2-s41-sB2
6;medium;roti 2 B3, roti 4 D4, egg 2 E2, egg 4 D2, leek 4 A4, leek 2 C2;sC2-s51-xC-s43-x4
3;low;roti 4 E2, roti 8 A1, egg 1 B4, egg 1 D5, egg 4 D2, carrot 2 C3, carrot 1 D1;x2-s32-xE-sC1-sC2-x3
2;medium;roti 8 C2, leek 4 C3, carrot 1 A3, carrot 1 E3, chili 4 C5;x3-xC-sD1-sB1-s51-s32
2;medium;roti 8 C3, roti 4 E3, egg 2 D3, egg 4 B3, chili 1 C4, chili 1 C2;xC-sD2-x3
3;medium;roti 4 C2, roti 2 D3, egg 1 D2, egg 2 C4, leek 1 B5, leek 2 B4;x3-sC1-xC-s43
5;medium;roti 4 E3, roti 1 D5, egg 4 D2, egg 1 E2;s32-sC2-xC-x3
4;medium;roti 8 A5, roti 4 D4, chili 4 D2;sE1-s32-x3-sC2-xC
3;high;roti 4 A2, roti 8 A4, chili 1 A3, chili 2 E3;x3-sC2-sA2-x4-s51
4;low;roti 4 C4, roti 4 D1, roti 4 D4, egg 8 B4, chili 4 C2;s12-sC1-s31-s32-x3-xC
5;medium;roti 2 A5, roti 8 A1, egg 2 E1, egg 8 E2;xA-xE-sC2-s32-x3-xC
3;high;roti 2 D3, roti 4 E3, carrot 1 C2, carrot 1 C4, carrot 1 B3;xD-sD2-x3
6;low;roti 2 E2, roti 8 B4, roti 2 B2, leek 2 D1, leek 4 C2, chili 4 E5, chili 2 E3;s32-sC2-xC-x3
2;high;roti 8 C2, leek 1 A1, leek 1 D4;xC-s32-sE1-sB1
2;medium;roti 4 E3, roti 4 A1, egg 4 A3, egg 4 D1, carrot 1 A5, carrot 1 C1;s42-s21-sC2-x4-s41
5;medium;roti 8 B1, roti 2 E5, egg 1 D1, egg 4 C2, carrot 1 D2, carrot 4 E2;sC2-x5-xC-s32-x3
2;medium;roti 4 C4, leek 2 A5, leek 2 D2, carrot 2 A4, chili 1 E5, chili 1 C1;sC2-s11-x4-s21-s13-s41
4;medium;roti 8 D2, roti 2 B2, roti 2 B4, egg 4 B1, chili 4 C2;s32-sE2-x3-sE3-xE-xE
2;medium;roti 4 D4, roti 4 D3, egg 4 C3, leek 8 B2;sC1-xC-s54
6;low;roti 2 C1, roti 4 C3, leek 4 D2, leek 2 B3;s32-sC1-xC-x3
3;medium;roti 2 B3, roti 8 C4, roti 2 C1, leek 4 B4, leek 1 C2, leek 1 D3;s21-sC1-sB3-x4
3;medium;roti 4 B3, roti 2 D1, carrot 4 C2, carrot 2 E3;x1-x3-sC2-xC-s43
4;low;roti 8 A4, roti 4 A1, chili 8 C3, chili 4 D5;s43-sC2-s31-xC-x3
2;medium;roti 4 D3, egg 1 C5, egg 1 D1, carrot 1 E2, carrot 1 E5, chili 2 A1, chili 2 A4;x3-sD2-sC1-s41-s21-sC2
2;medium;roti 4 A1, leek 1 A5, leek 1 A2, carrot 1 D1, carrot 1 C5;sC1-s21-x2-s41-sC2-s21
2;medium;roti 2 D5, roti 8 D2, roti 2 B3, chili 8 B2;s32-sA4-x3
5;medium;roti 1 A3, roti 4 B4, egg 1 A4, egg 4 C3, leek 1 A2, leek 4 B2;s31-x3-sB1-xB
6;high;roti 2 B4, roti 4 D4, egg 4 B5, egg 2 C5;sC1-s41-xC-x4
3;medium;roti 2 C4, roti 4 D5, carrot 2 C3, carrot 1 D3, chili 1 D4, chili 1 C5, chili 4 D1;x4-sD1-s32-s52-xD
5;high;roti 4 B5, roti 1 E3, egg 1 E4, egg 4 D5, carrot 4 D2, carrot 1 D4;sC1-xC-s42-sD1-x4
2;high;roti 8 C1, egg 1 E1, egg 1 B3, leek 2 D2, leek 1 C3, leek 1 B2;sE1-s21-sA3-xA-sD2-s32
2;low;roti 8 D2, egg 2 A2, leek 2 E2, leek 4 B4, leek 2 D5, carrot 2 C2, carrot 2 B2;s52-sC1-s31-sC2-s32-xC
3;high;roti 4 D4, roti 1 C1, roti 1 C4, carrot 1 C3, carrot 2 D2, chili 1 D1, chili 2 B1;sC1-xC-s32
3;low;roti 4 D3, roti 2 C3, chili 1 C4, chili 1 D2, chili 4 B3;sC1-x3-xC-s31
4;medium;roti 8 C4, egg 8 C3, carrot 4 B3, carrot 4 D3;s51-xC-s32-x3
6;high;roti 8 D5, roti 4 B1, leek 2 B5, leek 4 C5, carrot 2 C4, carrot 4 C2;sC1-x1-xC-s32-x3
2;medium;roti 4 B4, roti 8 B3, egg 1 D3, egg 1 A3;xB-sD1-sE1-sB1-s31
6;high;roti 4 B5, roti 4 C3, roti 4 C4, egg 2 C5, egg 4 A5, carrot 4 E2, carrot 2 E5;x4-s52-sC2-s42-xC-x4
3;medium;roti 8 D2, roti 4 B3, leek 2 D4, leek 1 A2, carrot 2 C4, carrot 1 A4;x3-xB-sC2-xC-s11-s54
4;high;roti 4 D3, roti 4 C2, egg 2 C1, egg 2 D5, carrot 4 D4, carrot 4 C5;s41-s32-x3
5;high;roti 8 B2, roti 1 B4, roti 1 B3, egg 1 A1, egg 4 A4;s22-sC2-xC-x2
4;medium;roti 8 D3, egg 8 B4, carrot 8 C4;s31-x3-sC1-xC
3;high;roti 4 B3, roti 2 C3, leek 1 D5, leek 2 B4, chili 2 C2, chili 1 C4;x3-sA2-s42-sE4-x4
4;medium;roti 8 C5, roti 4 E3, chili 8 C3;s12-sC2-xC-s32-x3
6;high;roti 4 E3, roti 2 E2, egg 4 E4, egg 1 A1, egg 1 A4, carrot 4 C5, carrot 2 A2;x2-s42-s21-sC2-xC-x4
4;high;roti 8 B3, egg 4 A2, leek 4 D3, chili 4 A3;sB2-s52-s54-xB-sE2-x5
4;high;roti 4 A4, roti 4 B2, leek 2 E2, leek 2 E4, carrot 4 C2, carrot 4 C4;xB-sC2-xC
3;low;roti 1 A2, roti 4 A3, roti 1 E3, egg 1 E4, egg 2 D4, carrot 2 B3, carrot 1 C3;sC1-s31-sC2-x3
2;medium;roti 4 C5, leek 1 D1, leek 1 D5;x5-sC1-s22-s41
5;high;roti 8 B1, roti 2 E1, egg 8 B5, egg 2 E5;xE-sC2-xC-s32-x3
6;low;roti 8 C1, roti 4 C4, chili 8 C2, chili 4 C5;s51-x5-s32-xC-x3
2;high;roti 8 E4, roti 4 E2, egg 2 E3, carrot 1 B5, carrot 1 A2;x4-x3-sB1-s41-sD2-sB3
4;medium;roti 8 D2, egg 8 E1, chili 8 C2;sA3-sD1-s32-x3-sC2-xC
3;high;roti 4 E2, roti 1 D1, roti 1 B4, leek 2 A1, leek 1 C5, carrot 2 D4, carrot 1 C3;sC2-xC-s23
4;high;roti 4 B2, carrot 4 B3;sC1-xC-s32-x3
5;high;roti 4 B2, roti 1 C1, leek 4 C5, leek 1 B1, carrot 4 C4, carrot 1 D2;sC1-xC-s43-x4
3;medium;roti 4 E3, roti 8 C2, egg 4 B4, egg 8 D3;s23-xC-s32-sD1-xD
2;medium;roti 4 C2, roti 2 D1, carrot 1 D4, carrot 1 D5, carrot 4 B3;sB1-s32-xB-xC-sB1
3;low;roti 4 B5, roti 2 B3, carrot 2 D3, carrot 1 C3, chili 1 D5, chili 2 C2;sC1-x5-x5-s32-s21-xC
6;low;roti 4 D4, roti 8 B3, carrot 2 C5, carrot 4 C3, chili 2 E4, chili 4 D5;xB-s32-xA-sC2-xC-x3
4;medium;roti 8 B2, roti 8 D4, egg 4 C3;s31-xC-x3
4;medium;roti 8 D2, roti 8 D5, chili 2 B3, chili 2 B4;s21-s41-sC1-xC
2;high;roti 4 B2, roti 4 D4, egg 2 C5, egg 2 D3, chili 4 A5, chili 4 D5;s31-s32-sE1-sB2
5;medium;roti 8 D3, roti 2 C4, leek 1 C5, leek 4 D5;xC-s32-xD-sA3-x3
6;medium;roti 8 E2, roti 4 B1, leek 2 D4, leek 4 D3, carrot 2 C1, carrot 4 C2;s22-xB-sC2-xC-x2
2;high;roti 8 D2, egg 1 C2, egg 1 C1, leek 2 D1, leek 2 B1, carrot 4 B2;sB2-x1-x2-s53-s22-sC2
5;medium;roti 2 C1, roti 8 C2, egg 1 A4, egg 4 E4, carrot 4 E1, carrot 1 D4;xC-sD1-s32-sC2-x3-xC
3;medium;roti 1 C5, roti 4 B4, roti 1 D5, leek 1 B1, leek 4 B5, leek 1 C1;sC1-s32-xC
3;low;roti 2 B4, roti 4 A4, leek 2 D1, leek 1 D5;x4-sC2-s32-x3
4;high;roti 4 B3, egg 4 A4;s31-sB3-x3-xB
3;medium;roti 4 E5, roti 2 D5, chili 1 A2, chili 2 B3;s43-xD-sC2-sA4-x4
4;medium;roti 8 D5, leek 2 B2, leek 2 D3, chili 4 D1;s32-x3-sE2-xE-sA3
2;high;roti 8 B5, leek 1 D4, leek 1 A5, carrot 2 E3, carrot 2 A3, chili 2 B4;s51-xB-sD2-sB1-x5-s41
4;low;roti 8 B3, leek 4 B1, carrot 8 B2, chili 4 E2;sC1-s31-s32-sC2-x3-xC
4;high;roti 8 C5, leek 2 D5, leek 2 B5;xC-s42-x4
3;high;roti 2 D4, roti 4 E5, egg 1 C5, egg 1 D5, egg 4 E2, carrot 2 B3, carrot 1 C4;x4-sD2-s42-xD
5;high;roti 4 D4, roti 1 E5, leek 4 E1, leek 1 A2;s32-x3-sC2-xC
6;medium;roti 2 B2, roti 4 B1, leek 4 C3, leek 2 D2;s32-sE3-x3-sD2-xD
4;medium;roti 8 B5, egg 8 E2, leek 4 E1, leek 4 B3;s52-sC2-s32-xC-x3
2;medium;roti 8 B2, leek 8 A2, carrot 1 C2, carrot 1 E4, chili 2 E2, chili 2 B4;sC2-xC-x2-sA3-s41-s21
5;high;roti 2 D2, roti 8 B4, carrot 1 E3, carrot 8 E4, carrot 1 E5;x2-s53-sC2-s32-x3-xC
2;medium;roti 8 D3, roti 8 E3, egg 2 D1, carrot 2 C3;s32-x3-sC2
2;high;roti 2 C4, roti 4 E4, egg 2 B4, chili 2 D4;sE1-sD3-sE4-x4
3;high;roti 2 C2, roti 4 E1, egg 1 E4, egg 2 A2, carrot 1 B2, carrot 2 D2;xC-sD3-s22-xD
6;medium;roti 4 D2, roti 8 B1, leek 2 C1, leek 4 D1;sC1-x2-s21-xC-x2
5;medium;roti 8 C1, roti 2 A3, egg 1 E4, egg 4 D4;x3-s32-x3-sC2-xC
3;high;roti 4 D1, roti 2 A5, leek 4 A1, leek 2 A2, carrot 4 E3, carrot 2 E5;s42-sD1-x4-s32-x3-sD3
4;medium;roti 8 D2, carrot 4 E2, chili 4 D4;s52-s31-sC2-xC-s32-x3
4;high;roti 4 D2, roti 4 A4, carrot 4 B3, carrot 4 D3;s32-x3-sB1
4;high;roti 8 B3, leek 4 D2, leek 4 A4;x3-s11-sB2-xB
6;medium;roti 4 C3, roti 8 C5, leek 2 C4, leek 4 C1;x3-s43-xC-x4
2;medium;roti 8 B2, leek 1 D5, leek 1 D1, carrot 2 C3;x3-sC1-x2-s41-s21
3;high;roti 2 A2, roti 4 E2, carrot 2 D2, carrot 4 D4, chili 4 A4, chili 2 E3;s31-x3-sD3-s14-xD
2;medium;roti 8 B1, roti 2 D1, egg 1 C5, egg 1 C1, carrot 2 D4, carrot 2 B4;sC1-x4-s22-x2-s41-s11
3;medium;roti 8 C5, roti 1 C1, egg 2 E3, egg 4 B2, carrot 1 B1, carrot 4 B5, carrot 1 D2;xC-xD-s32-xE-sB3-x3
3;medium;roti 4 C3, roti 2 C2, chili 1 C1, chili 2 C4;x2-xC-s22
6;high;roti 4 B1, roti 2 B3, egg 4 E1, egg 2 D1;sC2-s21-xC-x2
4;medium;roti 8 B3, roti 4 A3, carrot 8 C3, chili 4 E3;sA1-x3-sC2-xC
5;medium;roti 8 B3, roti 2 E1, leek 4 A3, leek 1 C1;xE-x3-sC2-xC-s21
2;high;roti 4 D3, egg 1 D2, egg 1 C3, chili 2 E1, chili 2 D4;x3-sE1-s52-s21-sD1
6;low;roti 4 E5, roti 8 A3, carrot 2 C2, carrot 4 C5, chili 4 B3, chili 2 E4;s32-xA-xA-sC2-xC-x3
4;high;roti 4 E3, leek 2 E5, leek 2 E2, carrot 4 E4;sC2-xC-s12-s13-x1-s42
4;medium;roti 8 B3, egg 8 C3, chili 2 D2, chili 2 B4;x3-sC2-xC
5;medium;roti 1 C3, roti 1 C5, roti 8 C4, leek 4 C1, leek 1 C2;s23-xC-s53-x5
2;high;roti 2 D1, roti 4 D4, roti 2 E3, leek 4 B2;sD3-s32-sE3-x3
3;medium;roti 4 D3, roti 2 E2, chili 1 D5, chili 4 C2, chili 1 A3;xE-sE3-s32-x3-sD3
3;low;roti 2 C4, roti 4 B3, leek 2 D4, leek 4 C3, chili 2 D3, chili 1 B2;x4-sC1-s42-xC-s31
4;low;roti 8 A1, egg 4 A4, carrot 4 E2, chili 8 B5;sC2-s31-x5-s32-xC-x3
5;high;roti 8 E1, roti 2 A2, leek 4 D1, leek 1 C1, carrot 4 E3, carrot 1 E5;x2-s41-sC2-xC-s23-x2
2;high;roti 4 E3, roti 4 C2, carrot 2 B2, carrot 2 B3, chili 2 A3, chili 2 A2;xC-sD2-sC2
2;medium;roti 4 A4, roti 4 B2, egg 4 C2, egg 4 D3, chili 2 D4, chili 4 E2, chili 2 C5;xE-sD2-s41-sC2
6;medium;roti 2 B4, roti 4 B3, leek 2 A2, leek 4 C5;sB3-s32-x3-xB
3;medium;roti 8 D3, roti 4 C3, leek 2 C1, leek 4 C4;x3-xC-sC1-xC-s22
