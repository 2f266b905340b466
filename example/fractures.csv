id,dip,dip_direction,friction
J1,80,239,38
J2,35,21,26
J3,57,126,31
J4,73,119,32
J5,61,122,34
J6,76,122,35
J7,74,234,35
J8,65,116,31
J9,56,241,38
J10,57,228,36
J11,82,109,35
J12,62,234,35
J13,51,115,33
J14,61,125,33
J15,69,240,36
J16,28,27,31
J17,59,161,35
J18,54,225,41
J19,61,115,35
J20,63,118,37
J21,80,249,37
J22,75,81,38
J23,57,114,34
J24,73,312,36
J25,66,126,33
J26,80,88,43
J27,55,118,32
J28,59,127,34
J29,73,235,39
J30,43,123,34
J31,19,12,29
J32,61,198,36
J33,67,231,37
J34,72,225,34
J35,88,269,36
J36,78,76,38
J37,28,0,28
J38,30,49,27
J39,17,1,28
J40,30,38,29
J41,19,352,28
J42,56,119,35
J43,57,212,35
J44,27,20,25
J45,87,77,41
J46,73,221,32
J47,62,119,35
J48,76,234,41
J49,11,287,37
J50,68,137,37
J51,52,119,35
J52,67,125,32
J53,8,358,28
J54,53,131,34
J55,30,21,32
J56,80,235,39
J57,88,239,35
J58,78,233,39
J59,84,281,41
J60,72,140,32
J61,63,127,34
J62,81,68,39
J63,56,132,32
J64,62,129,33
J65,64,232,39
J66,16,52,28
J67,41,239,36
J68,13,7,27
J69,66,250,36
J70,90,267,39
J71,57,241,38
J72,77,248,36
J73,38,34,32
J74,57,353,38
J75,88,90,41
J76,22,31,29
J77,63,116,36
J78,29,31,31
J79,67,118,35
J80,67,238,40
J81,24,338,26
J82,62,139,33
J83,54,231,37
J84,59,115,35
J85,79,76,41
J86,27,31,25
J87,87,48,34
J88,24,20,29
J89,68,240,38
J90,68,134,34
J91,65,125,32
J92,71,240,37
J93,25,32,30
J94,68,239,37
J95,80,96,38
J96,61,236,37
J97,65,127,30
J98,71,219,34
J99,24,355,30
J100,73,232,35
J101,71,125,37
J102,62,239,37
J103,8,94,29
J104,26,14,29
J105,58,236,36
J106,56,228,37
J107,86,82,39
J108,63,32,38
J109,39,42,30
J110,28,8,27
J111,59,134,34
J112,74,114,37
J113,35,47,29
J114,57,295,36
J115,89,224,38
J116,88,267,38
J117,60,120,36
J118,25,5,28
J119,64,90,39
J120,62,112,31
J121,76,248,36
J122,18,26,35
J123,21,134,37
J124,72,235,37
J125,68,138,33
J126,66,241,33
J127,72,114,32
J128,57,129,32
J129,30,35,28
J130,30,296,38
J131,74,119,34
J132,61,130,37
J133,59,119,32
J134,58,124,35
J135,13,329,27
J136,72,230,39
J137,51,308,37
J138,66,243,39
J139,90,268,40
J140,18,36,29
J141,79,239,34
J142,56,142,34
J143,22,28,28
J144,16,14,32
J145,79,229,41
J146,22,355,26
J147,62,122,33
J148,78,97,39
J149,77,228,38
J150,70,144,35
J151,57,130,34
J152,62,238,36
J153,56,133,34
J154,61,122,37
J155,27,18,30
J156,27,7,27
J157,72,129,36
J158,17,276,37
J159,88,258,40
J160,33,213,36
J161,73,225,36
J162,54,125,32
J163,26,34,29
J164,81,86,37
J165,52,117,35
J166,62,227,36
J167,71,73,42
J168,53,137,37
J169,71,239,39
J170,26,0,30
J171,65,223,37
J172,76,232,36
J173,64,121,37
J174,59,127,36
J175,67,234,40
J176,67,227,35
J177,78,83,42
J178,26,21,27
J179,56,124,35
J180,75,127,34
J181,19,38,31
J182,44,129,34
J183,22,18,31
J184,35,28,29
J185,84,88,36
J186,62,245,39
J187,78,264,35
J188,46,224,37
J189,14,20,28
J190,46,242,40
J191,72,238,41
J192,45,156,39
J193,76,128,32
J194,57,131,34
J195,70,292,39
J196,27,0,29
J197,67,130,36
J198,66,133,33
J199,24,39,33
J200,26,359,27
J201,12,33,29
J202,78,260,38
J203,66,239,36
J204,67,141,31
J205,28,8,29
J206,61,240,38
J207,71,242,38
J208,75,126,31
J209,69,231,34
J210,63,55,38
J211,70,270,38
J212,72,128,35
J213,21,24,28
J214,70,214,37
J215,64,126,38
J216,55,239,32
J217,60,134,34
J218,54,134,32
J219,28,27,28
J220,62,121,33
J221,58,116,32
J222,20,47,31
J223,71,30,35
J224,76,111,36
J225,26,13,28
J226,65,133,36
J227,64,128,34
J228,33,350,29
J229,77,234,34
J230,75,243,35
J231,68,27,38
J232,52,133,31
J233,67,132,33
J234,75,141,32
J235,69,126,34
J236,53,250,39
J237,72,240,38
J238,72,233,35
J239,60,131,33
J240,57,115,31
J241,55,129,39
J242,53,138,34
J243,68,234,41
J244,61,128,34
J245,67,121,33
J246,78,134,35
J247,71,258,37
J248,75,235,40
J249,86,274,40
J250,84,74,42
J251,60,132,35
J252,58,245,37
J253,77,78,41
J254,66,237,38
J255,67,224,39
J256,64,126,31
J257,71,263,37
J258,88,72,40
J259,62,238,39
J260,62,123,34
J261,33,12,28
J262,64,118,35
J263,89,79,41
J264,76,120,33
J265,68,343,35
J266,5,335,28
J267,29,30,29
J268,69,245,38
J269,72,239,36
J270,53,125,36
J271,15,348,29
J272,57,234,38
J273,22,2,29
J274,68,226,40
J275,51,134,33
J276,28,51,27
J277,63,242,33
J278,62,234,39
J279,68,256,38
J280,55,134,34
J281,72,244,35
J282,15,339,29
J283,70,229,34
J284,25,51,31
J285,73,237,40
J286,69,241,38
J287,64,237,37
J288,28,28,27
J289,64,130,35
J290,70,229,36
J291,26,9,25
J292,89,88,37
J293,86,269,42
J294,77,127,32
J295,51,222,37
J296,54,211,38
J297,66,123,28
J298,69,127,33
J299,65,251,36
J300,66,234,37
