STARTFONT 2.1
COMMENT A small sample font, drawn for this project.
FONT -Sample-Tiny-Medium-R-Normal--9-90-75-75-P-50-ISO10646-1
SIZE 9 75 75
FONTBOUNDINGBOX 10 10 -5 -2
STARTPROPERTIES 7
FAMILY_NAME "Tiny"
PIXEL_SIZE 9
SPACING "P"
FONT_ASCENT 8
FONT_DESCENT 2
CHARSET_REGISTRY "ISO10646"
CHARSET_ENCODING "1"
ENDPROPERTIES
CHARS 42
STARTCHAR uni0020
ENCODING 32
SWIDTH 320 0
DWIDTH 3 0
BBX 0 0 0 0
BITMAP
ENDCHAR
STARTCHAR uni0021
ENCODING 33
SWIDTH 213 0
DWIDTH 2 0
BBX 1 7 0 0
BITMAP
80
80
80
80
80
00
80
ENDCHAR
STARTCHAR uni002C
ENCODING 44
SWIDTH 320 0
DWIDTH 3 0
BBX 2 3 0 -1
BITMAP
40
40
80
ENDCHAR
STARTCHAR uni002D
ENCODING 45
SWIDTH 427 0
DWIDTH 4 0
BBX 3 1 0 2
BITMAP
E0
ENDCHAR
STARTCHAR uni002E
ENCODING 46
SWIDTH 213 0
DWIDTH 2 0
BBX 1 1 0 0
BITMAP
80
ENDCHAR
STARTCHAR uni003F
ENCODING 63
SWIDTH 640 0
DWIDTH 6 0
BBX 5 7 0 0
BITMAP
70
88
08
10
20
00
20
ENDCHAR
STARTCHAR E
ENCODING 69
SWIDTH 640 0
DWIDTH 6 0
BBX 5 7 0 0
BITMAP
F8
80
80
F0
80
80
F8
ENDCHAR
STARTCHAR I
ENCODING 73
SWIDTH 427 0
DWIDTH 4 0
BBX 3 7 0 0
BITMAP
E0
40
40
40
40
40
E0
ENDCHAR
STARTCHAR K
ENCODING 75
SWIDTH 640 0
DWIDTH 6 0
BBX 5 7 0 0
BITMAP
88
90
A0
C0
A0
90
88
ENDCHAR
STARTCHAR N
ENCODING 78
SWIDTH 640 0
DWIDTH 6 0
BBX 5 7 0 0
BITMAP
88
C8
C8
A8
98
98
88
ENDCHAR
STARTCHAR O
ENCODING 79
SWIDTH 640 0
DWIDTH 6 0
BBX 5 7 0 0
BITMAP
70
88
88
88
88
88
70
ENDCHAR
STARTCHAR S
ENCODING 83
SWIDTH 640 0
DWIDTH 6 0
BBX 5 7 0 0
BITMAP
78
80
80
70
08
08
F0
ENDCHAR
STARTCHAR U
ENCODING 85
SWIDTH 640 0
DWIDTH 6 0
BBX 5 7 0 0
BITMAP
88
88
88
88
88
88
70
ENDCHAR
STARTCHAR a
ENCODING 97
SWIDTH 640 0
DWIDTH 6 0
BBX 5 5 0 0
BITMAP
70
08
78
88
78
ENDCHAR
STARTCHAR b
ENCODING 98
SWIDTH 640 0
DWIDTH 6 0
BBX 5 7 0 0
BITMAP
80
80
F0
88
88
88
F0
ENDCHAR
STARTCHAR c
ENCODING 99
SWIDTH 533 0
DWIDTH 5 0
BBX 4 5 0 0
BITMAP
70
80
80
80
70
ENDCHAR
STARTCHAR d
ENCODING 100
SWIDTH 640 0
DWIDTH 6 0
BBX 5 7 0 0
BITMAP
08
08
78
88
88
88
78
ENDCHAR
STARTCHAR e
ENCODING 101
SWIDTH 640 0
DWIDTH 6 0
BBX 5 5 0 0
BITMAP
70
88
F8
80
70
ENDCHAR
STARTCHAR f
ENCODING 102
SWIDTH 533 0
DWIDTH 5 0
BBX 4 7 0 0
BITMAP
30
40
F0
40
40
40
40
ENDCHAR
STARTCHAR g
ENCODING 103
SWIDTH 640 0
DWIDTH 6 0
BBX 5 7 0 -2
BITMAP
78
88
88
88
78
08
70
ENDCHAR
STARTCHAR h
ENCODING 104
SWIDTH 640 0
DWIDTH 6 0
BBX 5 7 0 0
BITMAP
80
80
F0
88
88
88
88
ENDCHAR
STARTCHAR i
ENCODING 105
SWIDTH 427 0
DWIDTH 4 0
BBX 3 7 0 0
BITMAP
40
00
C0
40
40
40
E0
ENDCHAR
STARTCHAR j
ENCODING 106
SWIDTH 427 0
DWIDTH 4 0
BBX 3 9 0 -2
BITMAP
20
00
60
20
20
20
20
20
C0
ENDCHAR
STARTCHAR k
ENCODING 107
SWIDTH 533 0
DWIDTH 5 0
BBX 4 7 0 0
BITMAP
80
80
90
A0
C0
A0
90
ENDCHAR
STARTCHAR l
ENCODING 108
SWIDTH 427 0
DWIDTH 4 0
BBX 3 7 0 0
BITMAP
C0
40
40
40
40
40
E0
ENDCHAR
STARTCHAR m
ENCODING 109
SWIDTH 640 0
DWIDTH 6 0
BBX 5 5 0 0
BITMAP
F0
A8
A8
A8
A8
ENDCHAR
STARTCHAR n
ENCODING 110
SWIDTH 640 0
DWIDTH 6 0
BBX 5 5 0 0
BITMAP
F0
88
88
88
88
ENDCHAR
STARTCHAR o
ENCODING 111
SWIDTH 640 0
DWIDTH 6 0
BBX 5 5 0 0
BITMAP
70
88
88
88
70
ENDCHAR
STARTCHAR p
ENCODING 112
SWIDTH 640 0
DWIDTH 6 0
BBX 5 7 0 -2
BITMAP
F0
88
88
88
F0
80
80
ENDCHAR
STARTCHAR r
ENCODING 114
SWIDTH 533 0
DWIDTH 5 0
BBX 4 5 0 0
BITMAP
B0
C0
80
80
80
ENDCHAR
STARTCHAR s
ENCODING 115
SWIDTH 640 0
DWIDTH 6 0
BBX 5 5 0 0
BITMAP
78
80
70
08
F0
ENDCHAR
STARTCHAR t
ENCODING 116
SWIDTH 533 0
DWIDTH 5 0
BBX 4 7 0 0
BITMAP
40
40
F0
40
40
40
30
ENDCHAR
STARTCHAR u
ENCODING 117
SWIDTH 640 0
DWIDTH 6 0
BBX 5 5 0 0
BITMAP
88
88
88
88
78
ENDCHAR
STARTCHAR v
ENCODING 118
SWIDTH 640 0
DWIDTH 6 0
BBX 5 5 0 0
BITMAP
88
88
88
50
20
ENDCHAR
STARTCHAR w
ENCODING 119
SWIDTH 640 0
DWIDTH 6 0
BBX 5 5 0 0
BITMAP
88
88
A8
A8
50
ENDCHAR
STARTCHAR y
ENCODING 121
SWIDTH 640 0
DWIDTH 6 0
BBX 5 7 0 -2
BITMAP
88
88
88
88
78
08
70
ENDCHAR
STARTCHAR z
ENCODING 122
SWIDTH 640 0
DWIDTH 6 0
BBX 5 5 0 0
BITMAP
F8
10
20
40
F8
ENDCHAR
STARTCHAR uni0300
ENCODING 768
SWIDTH 0 0
DWIDTH 0 0
BBX 2 2 -4 6
BITMAP
80
40
ENDCHAR
STARTCHAR uni0301
ENCODING 769
SWIDTH 0 0
DWIDTH 0 0
BBX 2 2 -4 6
BITMAP
40
80
ENDCHAR
STARTCHAR uni0304
ENCODING 772
SWIDTH 0 0
DWIDTH 0 0
BBX 3 1 -5 6
BITMAP
E0
ENDCHAR
STARTCHAR uni0307
ENCODING 775
SWIDTH 0 0
DWIDTH 0 0
BBX 1 1 -4 6
BITMAP
80
ENDCHAR
STARTCHAR uni0323
ENCODING 803
SWIDTH 0 0
DWIDTH 0 0
BBX 1 1 -4 -2
BITMAP
80
ENDCHAR
ENDFONT
