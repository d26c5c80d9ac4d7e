ban(blue), 8 turns: 35 estimate(-189), 41 estimate(-189), 48 estimate(-189), 29 estimate(-189), 8 estimate(-189)
ban(red), 8 turns: 5 estimate(601), 34 estimate(598), 53 estimate(598), 66 estimate(597), 28 estimate(597)
ban(blue), 7 turns: 8 estimate(-598), 24 estimate(-598), 69 estimate(-598), 48 estimate(-599), 64 estimate(-599)
ban(red), 7 turns: 89 estimate(62), 41 estimate(53), 8 estimate(53), 98 estimate(53), 36 estimate(53)
ban(blue), 6 turns: 44 estimate(-62), 1 estimate(-62), 62 estimate(-70), 13 estimate(-70), 69 estimate(-70)
ban(red), 7 turns: 5 estimate(173), 29 estimate(152), 59 estimate(152), 49 estimate(139), 69 estimate(139)
pick(blue), 6 turns: 41 estimate(-173), 52 estimate(-175), 32 estimate(-175), 24 estimate(-178), 111 estimate(-178)
pick(red), 5 turns: 1 estimate(178), 41 estimate(178), 113 estimate(116), 16 estimate(116), 48 estimate(105)
pick(red), 10 turns: 41 estimate(53), 93 estimate(-208), 111 estimate(-214), 86 estimate(-222), 32 estimate(-228)
pick(blue), 10 turns: 52 estimate(795), 93 estimate(795), 113 estimate(692), 25 estimate(678), 116 estimate(676)
pick(blue), 9 turns: 93 estimate(795), 113 estimate(692), 25 estimate(678), 103 estimate(642), 116 estimate(612)
pick(red), 9 turns: 93 exact(-11), 41 exact(-99), 51 exact(-364), 48 exact(-495), 50 exact(-531)
ban(red), 8 turns: 83 exact(-495), 51 exact(-495), 113 exact(-584), 45 exact(-627), 98 exact(-686)
ban(blue), 7 turns: 93 exact(495), 41 exact(349), 26 exact(308), 8 exact(308), 67 exact(296)
ban(red), 6 turns: 83 exact(-296), 77 exact(-308), 28 exact(-339), 50 exact(-346), 113 exact(-346)
ban(blue), 5 turns: 93 exact(296), 41 exact(-32), 18 exact(-130), 98 exact(-148), 105 exact(-177)
pick(red), 4 turns: 93 exact(177), 41 exact(-90), 25 exact(-346), 2 exact(-411), 8 exact(-568)
pick(blue), 3 turns: 93 exact(90), 77 exact(90), 28 exact(16), 0 exact(-5), 113 exact(-62)
pick(blue), 2 turns: 77 exact(90), 28 exact(16), 0 exact(-5), 113 exact(-62), 49 exact(-132)
pick(red), 1 turns: 26 exact(-90), 25 exact(-172), 27 exact(-331), 8 exact(-580), 109 exact(-707)
ban(blue), 8 turns: 82 estimate(-125), 30 estimate(-125), 34 estimate(-125), 127 estimate(-127), 77 estimate(-129)
ban(red), 8 turns: 95 estimate(411), 31 estimate(402), 90 estimate(402), 9 estimate(401), 126 estimate(401)
ban(blue), 7 turns: 27 estimate(-411), 59 estimate(-411), 71 estimate(-411), 102 estimate(-411), 104 estimate(-411)
ban(red), 7 turns: 85 estimate(78), 59 estimate(77), 92 estimate(74), 18 estimate(74), 124 estimate(74)
ban(blue), 6 turns: 3 estimate(-74), 50 estimate(-74), 94 estimate(-74), 44 estimate(-74), 127 estimate(-75)
ban(red), 7 turns: 8 estimate(89), 27 estimate(89), 54 estimate(89), 46 estimate(89), 2 estimate(89)
pick(blue), 6 turns: 73 estimate(-89), 113 estimate(-90), 85 estimate(-92), 59 estimate(-113), 96 estimate(-141)
pick(red), 5 turns: 59 estimate(141), 71 estimate(141), 47 estimate(133), 17 estimate(133), 26 estimate(80)
pick(red), 10 turns: 94 estimate(52), 71 estimate(41), 121 estimate(-33), 56 estimate(-47), 85 estimate(-142)
pick(blue), 10 turns: 61 estimate(395), 4 estimate(395), 119 estimate(359), 32 estimate(329), 48 estimate(329)
pick(blue), 9 turns: 4 estimate(395), 119 estimate(359), 32 estimate(304), 53 estimate(299), 81 estimate(274)
pick(red), 9 turns: 113 exact(189), 71 exact(152), 9 exact(142), 127 exact(108), 32 exact(68)
ban(red), 8 turns: 4 exact(108), 27 exact(108), 119 exact(45), 37 exact(-48), 73 exact(-48)
ban(blue), 7 turns: 9 exact(-108), 113 exact(-108), 128 exact(-121), 56 exact(-132), 90 exact(-158)
ban(red), 6 turns: 27 exact(108), 119 exact(45), 51 exact(-68), 48 exact(-81), 32 exact(-81)
ban(blue), 5 turns: 9 exact(-108), 128 exact(-108), 35 exact(-155), 90 exact(-158), 56 exact(-175)
pick(red), 4 turns: 56 exact(108), 121 exact(51), 100 exact(14), 128 exact(-1), 69 exact(-50)
pick(blue), 3 turns: 119 exact(-108), 124 exact(-108), 32 exact(-168), 48 exact(-176), 51 exact(-203)
pick(blue), 2 turns: 124 exact(-108), 32 exact(-168), 51 exact(-203), 126 exact(-207), 5 exact(-220)
pick(red), 1 turns: 121 exact(108), 2 exact(72), 128 exact(51), 111 exact(22), 55 exact(-30)
ban(blue), 8 turns: 102 estimate(-194), 40 estimate(-194), 84 estimate(-194), 93 estimate(-194), 45 estimate(-194)
ban(red), 8 turns: 100 estimate(615), 14 estimate(615), 98 estimate(610), 32 estimate(601), 144 estimate(601)
ban(blue), 7 turns: 68 estimate(-601), 3 estimate(-601), 45 estimate(-604), 43 estimate(-604), 13 estimate(-605)
ban(red), 7 turns: 57 estimate(56), 98 estimate(55), 92 estimate(55), 61 estimate(55), 112 estimate(55)
ban(blue), 6 turns: 14 estimate(-55), 32 estimate(-55), 49 estimate(-55), 1 estimate(-56), 41 estimate(-56)
ban(red), 7 turns: 98 estimate(138), 4 estimate(138), 101 estimate(138), 122 estimate(138), 125 estimate(80)
pick(blue), 6 turns: 93 estimate(-138), 95 estimate(-152), 90 estimate(-187), 98 estimate(-200), 89 estimate(-217)
pick(red), 5 turns: 3 estimate(187), 97 estimate(187), 95 estimate(154), 25 estimate(154), 104 estimate(116)
pick(red), 10 turns: 3 estimate(153), 25 estimate(-123), 86 estimate(-139), 125 estimate(-170), 28 estimate(-224)
pick(blue), 10 turns: 125 estimate(457), 1 estimate(457), 98 estimate(290), 97 estimate(228), 31 estimate(226)
pick(blue), 9 turns: 125 estimate(226), 103 estimate(164), 30 estimate(152), 87 estimate(87), 17 estimate(78)
pick(red), 9 turns: 139 exact(684), 12 exact(617), 97 exact(612), 25 exact(591), 125 exact(508)
ban(red), 8 turns: 30 exact(508), 87 exact(508), 44 exact(504), 10 exact(504), 96 exact(483)
ban(blue), 7 turns: 97 exact(-508), 12 exact(-508), 25 exact(-521), 139 exact(-598), 124 exact(-608)
ban(red), 6 turns: 96 exact(508), 87 exact(508), 139 exact(346), 44 exact(319), 57 exact(274)
ban(blue), 5 turns: 25 exact(-346), 12 exact(-508), 98 exact(-508), 124 exact(-512), 28 exact(-512)
pick(red), 4 turns: 12 exact(346), 124 exact(274), 82 exact(266), 100 exact(237), 32 exact(155)
pick(blue), 3 turns: 74 exact(-237), 12 exact(-237), 44 exact(-279), 96 exact(-279), 92 exact(-346)
pick(blue), 2 turns: 12 exact(-237), 51 exact(-348), 18 exact(-439), 95 exact(-441), 92 exact(-447)
pick(red), 1 turns: 82 exact(237), 133 exact(174), 44 exact(140), 119 exact(106), 73 exact(3)
ban(blue), 8 turns: 156 estimate(-126), 138 estimate(-126), 152 estimate(-126), 119 estimate(-126), 85 estimate(-126)
ban(red), 8 turns: 132 estimate(396), 34 estimate(395), 101 estimate(395), 68 estimate(395), 151 estimate(395)
ban(blue), 7 turns: 79 estimate(-395), 63 estimate(-395), 59 estimate(-395), 99 estimate(-395), 75 estimate(-395)
ban(red), 7 turns: 8 estimate(62), 6 estimate(62), 76 estimate(51), 104 estimate(47), 54 estimate(46)
ban(blue), 6 turns: 101 estimate(-62), 49 estimate(-62), 156 estimate(-64), 140 estimate(-64), 77 estimate(-67)
ban(red), 6 turns: 45 estimate(-284), 69 estimate(-303), 76 estimate(-308), 65 estimate(-308), 22 estimate(-308)
pick(blue), 6 turns: 68 estimate(-90), 99 estimate(-105), 112 estimate(-130), 76 estimate(-135), 4 estimate(-137)
pick(red), 5 turns: 152 estimate(135), 6 estimate(135), 4 estimate(63), 132 estimate(63), 99 estimate(60)
pick(red), 10 turns: 152 estimate(95), 18 estimate(-20), 53 estimate(-41), 126 estimate(-46), 107 estimate(-49)
pick(blue), 10 turns: 99 estimate(377), 58 estimate(377), 108 estimate(356), 69 estimate(352), 153 estimate(254)
pick(blue), 9 turns: 99 estimate(352), 153 estimate(254), 22 estimate(158), 75 estimate(153), 150 estimate(143)
pick(red), 9 turns: 100 exact(209), 73 exact(206), 96 exact(193), 68 exact(185), 24 exact(181)
ban(red), 8 turns: 150 exact(209), 22 exact(209), 99 exact(206), 107 exact(201), 20 exact(201)
ban(blue), 7 turns: 96 exact(-209), 51 exact(-209), 68 exact(-209), 4 exact(-209), 157 exact(-209)
ban(red), 6 turns: 22 exact(209), 99 exact(206), 107 exact(201), 20 exact(201), 24 exact(175)
ban(blue), 5 turns: 21 exact(-175), 136 exact(-175), 13 exact(-185), 68 exact(-201), 51 exact(-201)
pick(red), 4 turns: 136 exact(185), 4 exact(175), 21 exact(174), 68 exact(155), 130 exact(132)
pick(blue), 3 turns: 53 exact(-185), 107 exact(-185), 99 exact(-201), 22 exact(-201), 95 exact(-241)
pick(blue), 2 turns: 107 exact(-185), 66 exact(-305), 99 exact(-352), 95 exact(-381), 116 exact(-395)
pick(red), 1 turns: 21 exact(381), 54 exact(215), 97 exact(172), 129 exact(129), 4 exact(68)
ban(blue), 8 turns: 62 estimate(-195), 79 estimate(-195), 45 estimate(-195), 100 estimate(-195), 111 estimate(-195)
ban(red), 7 turns: 122 estimate(195), 62 estimate(195), 79 estimate(195), 100 estimate(195), 111 estimate(195)
ban(blue), 7 turns: 150 estimate(-620), 62 estimate(-620), 129 estimate(-620), 128 estimate(-620), 89 estimate(-620)
ban(red), 7 turns: 152 estimate(97), 79 estimate(97), 1 estimate(97), 155 estimate(97), 72 estimate(97)
ban(blue), 6 turns: 150 estimate(-97), 37 estimate(-97), 89 estimate(-97), 63 estimate(-97), 120 estimate(-97)
ban(red), 7 turns: 122 estimate(175), 3 estimate(169), 128 estimate(164), 154 estimate(153), 100 estimate(153)
pick(blue), 6 turns: 3 estimate(-175), 11 estimate(-189), 147 estimate(-193), 100 estimate(-193), 150 estimate(-201)
pick(red), 5 turns: 78 estimate(201), 100 estimate(201), 128 estimate(161), 50 estimate(142), 39 estimate(140)
pick(red), 10 turns: 50 estimate(31), 131 estimate(-7), 128 estimate(-8), 100 estimate(-38), 31 estimate(-84)
pick(blue), 10 turns: 116 estimate(656), 74 estimate(656), 147 estimate(611), 125 estimate(590), 36 estimate(590)
pick(blue), 9 turns: 74 estimate(656), 147 estimate(611), 106 estimate(554), 81 estimate(498), 125 estimate(492)
pick(red), 9 turns: 128 exact(465), 1 exact(213), 2 exact(212), 76 exact(203), 64 exact(178)
ban(red), 8 turns: 74 exact(465), 36 exact(465), 135 exact(465), 118 exact(465), 60 exact(449)
ban(blue), 7 turns: 2 exact(-465), 76 exact(-469), 64 exact(-469), 1 exact(-491), 139 exact(-550)
ban(red), 6 turns: 135 exact(469), 60 exact(446), 74 exact(446), 36 exact(386), 106 exact(386)
ban(blue), 5 turns: 13 exact(-469), 139 exact(-481), 1 exact(-533), 40 exact(-535), 76 exact(-550)
pick(red), 4 turns: 1 exact(469), 139 exact(390), 100 exact(386), 2 exact(386), 76 exact(375)
pick(blue), 3 turns: 74 exact(-469), 60 exact(-469), 106 exact(-490), 124 exact(-490), 71 exact(-667)
pick(blue), 2 turns: 60 exact(-469), 2 exact(-698), 71 exact(-818), 98 exact(-828), 115 exact(-857)
pick(red), 1 turns: 52 exact(469), 2 exact(382), 146 exact(117), 14 exact(110), 56 exact(56)
