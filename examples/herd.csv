id,name,sire,dam,role,capacity
B21,Atlas,B15,C151,bull,7
B22,Bramble,B16,C153,bull,7
B23,Comet,B17,C160,bull,6
C201,Amber,B15,C152,cow,
C202,Bella,B15,C151,cow,
C203,Clover,B15,C154,cow,
C204,Daisy,B16,C151,cow,
C205,Elsie,B16,C155,cow,
C206,Fern,B16,C152,cow,
C207,Ginger,B17,C153,cow,
C208,Hazel,B17,C155,cow,
C209,Iris,B17,C154,cow,
C210,Juniper,,C152,cow,
C211,Kit,B12,C156,cow,
C212,Lupin,,,cow,
C241,Maple,B21,C205,cow,
C242,Nutmeg,B21,C208,cow,
C243,Olive,B22,C201,cow,
C244,Poppy,B22,C211,cow,
C245,Quince,B23,C203,cow,
C246,Rosie,B23,C204,cow,
B15,Major,B10,C101,,
B16,Duke,B11,C102,,
B17,Ranger,B12,C103,,
C151,Molly,B11,C103,,
C152,Pearl,B10,C104,,
C153,Ruby,B10,C105,,
C154,Sage,B11,C101,,
C155,Tansy,B12,C104,,
C156,Willow,,C105,,
C160,Heather,,,,
B10,Old Tom,,,,
B11,Captain,,,,
B12,Highlander,,,,
C101,Buttercup,,,,
C102,Marigold,B10,,,
C103,Primrose,,,,
C104,Dolly,,,,
C105,Blossom,,,,
