case,type,filed,sites,region,turnover
C0001,new,2026-02-10,3,,341000
C0002,new,2026-04-24,1,east,411000
C0003,transfer,2026-04-07,3,north,132000
C0004,renewal,2026-04-15,1,north,15000
C0005,transfer,2026-03-28,2,south,213000
C0006,renewal,2026-04-14,2,,336000
C0007,renewal,2026-01-12,3,east,157000
C0008,renewal,2026-01-04,4,west,196000
C0009,new,2026-02-21,3,west,454000
C0010,transfer,2026-02-20,3,north,442000
C0011,transfer,2026-03-07,3,south,304000
C0012,renewal,2026-04-15,1,east,377000
C0013,transfer,2026-01-19,2,east,445000
C0014,transfer,2026-03-28,2,north,296000
C0015,renewal,2026-03-12,4,,367000
C0016,transfer,2026-02-25,1,east,435000
C0017,new,2026-01-20,4,south,421000
C0018,transfer,2026-02-16,1,north,364000
C0019,transfer,2026-04-14,2,east,435000
C0020,transfer,2026-04-28,1,north,362000
C0021,renewal,2026-02-27,1,west,441000
C0022,new,2026-03-25,2,west,199000
C0023,transfer,2026-01-19,2,north,57000
C0024,renewal,2026-01-16,3,east,394000
C0025,renewal,2026-03-27,4,east,89000
C0026,transfer,2026-03-30,4,north,289000
C0027,renewal,2026-03-18,4,,158000
C0028,renewal,2026-04-30,1,west,269000
C0029,renewal,2026-03-08,1,north,17000
C0030,transfer,2026-04-24,1,west,436000
C0031,renewal,2026-04-30,1,south,271000
C0032,renewal,2026-02-27,2,west,264000
C0033,renewal,2026-01-20,3,south,232000
C0034,transfer,2026-03-18,1,north,290000
C0035,renewal,2026-03-24,1,east,341000
C0036,new,2026-02-27,4,north,257000
C0037,new,2026-01-17,4,south,412000
C0038,renewal,2026-01-21,4,west,209000
C0039,transfer,2026-04-22,1,north,166000
C0040,renewal,2026-02-03,2,west,409000
C0041,renewal,2026-03-01,1,north,275000
C0042,new,2026-03-09,3,south,427000
C0043,renewal,2026-01-30,1,south,459000
C0044,renewal,2026-02-22,3,west,23000
C0045,renewal,2026-02-15,3,south,66000
C0046,renewal,2026-03-13,3,south,301000
C0047,renewal,2026-03-27,3,north,61000
C0048,new,2026-02-25,1,east,360000
C0049,renewal,2026-04-03,1,east,269000
C0050,new,2026-02-07,2,east,143000
C0051,new,2026-02-22,2,east,17000
C0052,renewal,2026-01-03,2,west,58000
C0053,renewal,2026-02-10,2,east,483000
C0054,renewal,2026-03-18,2,west,356000
C0055,renewal,2026-04-21,3,north,209000
C0056,renewal,2026-01-08,4,west,459000
C0057,renewal,2026-02-07,4,west,162000
C0058,renewal,2026-03-16,1,south,111000
C0059,new,2026-01-21,3,west,70000
C0060,renewal,2026-03-18,4,west,24000
C0061,renewal,2026-02-15,2,north,203000
C0062,transfer,2026-03-26,1,north,103000
C0063,transfer,2026-04-24,2,south,126000
C0064,renewal,2026-03-11,2,east,145000
C0065,renewal,2026-03-22,3,south,439000
C0066,new,2026-03-25,3,north,184000
C0067,renewal,2026-01-08,4,north,331000
C0068,transfer,2026-01-08,1,,451000
C0069,transfer,2026-04-01,2,east,297000
C0070,renewal,2026-04-21,1,west,193000
C0071,transfer,2026-03-12,2,west,106000
C0072,transfer,2026-01-20,2,north,496000
C0073,transfer,2026-04-12,1,west,53000
C0074,renewal,2026-01-18,4,east,472000
C0075,renewal,2026-04-19,4,west,303000
C0076,transfer,2026-02-18,3,east,270000
C0077,renewal,2026-04-04,2,south,290000
C0078,new,2026-04-05,3,north,93000
C0079,renewal,2026-03-11,2,east,78000
C0080,renewal,2026-04-06,4,north,443000
C0081,transfer,2026-02-24,2,east,379000
C0082,renewal,2026-02-10,3,south,93000
C0083,new,2026-03-07,4,north,441000
C0084,renewal,2026-02-08,1,south,316000
C0085,renewal,2026-01-14,2,west,64000
C0086,new,2026-02-18,2,west,341000
C0087,transfer,2026-04-27,2,west,294000
C0088,renewal,2026-03-29,2,east,52000
C0089,new,2026-04-14,2,west,145000
C0090,renewal,2026-01-22,2,west,269000
C0091,renewal,2026-04-27,4,west,216000
C0092,renewal,2026-04-14,2,east,453000
C0093,renewal,2026-04-08,2,east,435000
C0094,transfer,2026-01-28,1,north,390000
C0095,renewal,2026-02-25,2,south,437000
C0096,renewal,2026-04-18,2,north,84000
C0097,renewal,2026-01-30,2,south,297000
C0098,renewal,2026-02-07,3,south,334000
C0099,new,2026-03-12,4,south,355000
C0100,new,2026-03-28,2,south,227000
C0101,renewal,2026-01-08,2,west,15000
C0102,renewal,2026-01-17,2,east,436000
C0103,transfer,2026-04-19,2,south,16000
C0104,renewal,2026-03-23,1,south,177000
C0105,renewal,2026-04-12,2,,151000
C0106,renewal,2026-01-11,3,north,285000
C0107,new,2026-01-20,2,east,492000
C0108,renewal,2026-04-01,2,south,300000
C0109,renewal,2026-01-14,1,south,490000
C0110,renewal,2026-03-12,4,,128000
C0111,transfer,2026-03-26,4,south,185000
C0112,transfer,2026-02-02,2,north,439000
C0113,transfer,2026-01-18,1,east,424000
C0114,transfer,2026-01-26,2,south,272000
C0115,transfer,2026-02-08,1,west,427000
C0116,new,2026-04-03,4,,359000
C0117,renewal,2026-03-03,3,south,446000
C0118,renewal,2026-03-04,2,south,194000
C0119,renewal,2026-04-08,2,north,332000
C0120,renewal,2026-01-04,2,west,117000
C0121,renewal,2026-03-07,1,south,407000
C0122,transfer,2026-01-18,3,north,196000
C0123,transfer,2026-03-10,3,north,87000
C0124,renewal,2026-04-04,1,north,418000
C0125,new,2026-04-13,4,east,153000
C0126,renewal,2026-01-18,2,east,75000
C0127,renewal,2026-03-30,1,west,358000
C0128,transfer,2026-04-27,3,south,163000
C0129,renewal,2026-04-24,3,south,248000
C0130,transfer,2026-01-20,2,south,375000
C0131,transfer,2026-01-01,1,east,190000
C0132,renewal,2026-02-12,1,east,267000
C0133,new,2026-02-24,4,west,112000
C0134,renewal,2026-01-31,1,west,118000
C0135,transfer,2026-04-03,2,south,448000
C0136,renewal,2026-02-09,4,north,488000
C0137,transfer,2026-01-12,1,north,69000
C0138,renewal,2026-04-02,4,east,68000
C0139,transfer,2026-01-25,2,south,290000
C0140,renewal,2026-02-06,4,west,213000
C0141,transfer,2026-04-24,2,east,259000
C0142,new,2026-04-12,1,east,193000
C0143,new,2026-04-30,4,north,396000
C0144,new,2026-03-01,2,east,289000
C0145,new,2026-04-15,2,east,29000
C0146,new,2026-01-09,3,north,298000
C0147,transfer,2026-03-20,2,south,88000
C0148,renewal,2026-01-04,1,south,57000
C0149,renewal,2026-01-03,1,north,395000
C0150,new,2026-04-04,2,south,167000
C0151,renewal,2026-02-11,4,south,363000
C0152,renewal,2026-03-07,2,east,31000
C0153,renewal,2026-02-26,1,west,311000
C0154,transfer,2026-03-03,3,south,265000
C0155,transfer,2026-04-04,1,south,411000
C0156,renewal,2026-04-21,3,north,146000
C0157,new,2026-02-15,3,east,498000
C0158,renewal,2026-04-14,1,north,293000
C0159,transfer,2026-04-14,1,east,422000
C0160,transfer,2026-01-01,1,north,36000
C0161,renewal,2026-03-09,2,west,53000
C0162,new,2026-01-28,4,west,470000
C0163,new,2026-02-15,4,south,440000
C0164,new,2026-04-30,1,east,34000
C0165,renewal,2026-03-25,1,south,114000
C0166,new,2026-03-02,2,north,463000
C0167,renewal,2026-03-12,4,west,263000
C0168,renewal,2026-01-30,3,south,247000
C0169,new,2026-01-02,2,north,294000
C0170,renewal,2026-01-22,1,east,296000
C0171,renewal,2026-02-21,2,east,249000
C0172,renewal,2026-01-10,4,north,491000
C0173,renewal,2026-04-16,2,south,361000
C0174,renewal,2026-03-05,3,west,81000
C0175,transfer,2026-03-22,2,south,272000
C0176,new,2026-04-06,4,south,342000
C0177,new,2026-02-18,1,west,314000
C0178,renewal,2026-02-09,4,north,24000
C0179,renewal,2026-04-02,2,east,134000
C0180,renewal,2026-03-19,3,east,67000
C0181,new,2026-03-20,3,west,85000
C0182,renewal,2026-01-03,2,east,495000
C0183,new,2026-02-26,3,west,59000
C0184,renewal,2026-02-26,1,north,498000
C0185,transfer,2026-04-04,2,north,238000
C0186,transfer,2026-03-02,2,north,428000
C0187,new,2026-01-27,1,east,374000
C0188,transfer,2026-01-29,4,north,94000
C0189,renewal,2026-02-19,1,south,340000
C0190,renewal,2026-03-20,3,west,476000
C0191,transfer,2026-03-30,2,east,453000
C0192,renewal,2026-01-23,3,west,29000
C0193,renewal,2026-02-08,1,west,353000
C0194,transfer,2026-02-18,4,west,358000
C0195,renewal,2026-04-05,1,,182000
C0196,transfer,2026-01-29,4,,156000
C0197,renewal,2026-04-17,2,north,279000
C0198,transfer,2026-03-09,2,north,328000
C0199,renewal,2026-04-20,1,north,192000
C0200,new,2026-01-14,1,south,99000
C0201,transfer,2026-03-02,1,west,272000
C0202,new,2026-03-11,1,east,69000
C0203,new,2026-02-28,3,east,335000
C0204,new,2026-02-23,1,north,169000
C0205,new,2026-04-24,1,south,347000
C0206,transfer,2026-01-13,4,east,433000
C0207,transfer,2026-02-13,3,west,73000
C0208,renewal,2026-01-20,2,south,496000
C0209,new,2026-04-28,3,west,395000
C0210,new,2026-01-03,4,south,226000
C0211,new,2026-02-26,2,west,239000
C0212,new,2026-01-07,2,west,229000
C0213,renewal,2026-04-02,3,west,227000
C0214,renewal,2026-01-02,1,west,142000
C0215,transfer,2026-04-11,1,east,196000
C0216,new,2026-02-22,4,south,305000
C0217,renewal,2026-02-10,2,west,129000
C0218,renewal,2026-03-09,2,north,27000
C0219,renewal,2026-03-09,2,east,221000
C0220,renewal,2026-01-27,4,north,93000
C0221,renewal,2026-02-03,2,west,456000
C0222,new,2026-04-28,1,south,366000
C0223,new,2026-03-26,2,south,341000
C0224,transfer,2026-03-19,2,east,200000
C0225,transfer,2026-04-07,4,north,309000
C0226,transfer,2026-02-15,1,east,207000
C0227,renewal,2026-04-11,2,north,194000
C0228,new,2026-03-19,1,east,286000
C0229,new,2026-01-15,2,west,143000
C0230,renewal,2026-01-01,1,south,39000
C0231,renewal,2026-01-07,4,west,488000
C0232,transfer,2026-01-14,4,west,158000
C0233,transfer,2026-01-30,1,north,474000
C0234,new,2026-03-17,4,north,28000
C0235,new,2026-04-07,2,east,482000
C0236,transfer,2026-01-25,1,east,169000
C0237,renewal,2026-03-19,2,west,45000
C0238,transfer,2026-04-16,2,north,335000
C0239,new,2026-02-06,1,north,230000
C0240,transfer,2026-03-09,3,south,115000
C0241,renewal,2026-01-04,1,north,248000
C0242,renewal,2026-02-20,1,north,197000
C0243,new,2026-02-05,3,east,109000
C0244,new,2026-02-08,3,west,431000
C0245,renewal,2026-03-01,3,east,412000
C0246,renewal,2026-01-22,1,north,292000
C0247,new,2026-02-19,2,east,195000
C0248,renewal,2026-02-16,2,north,475000
C0249,renewal,2026-03-21,2,west,294000
C0250,renewal,2026-04-03,2,east,335000
C0251,renewal,2026-01-20,2,south,211000
C0252,new,2026-01-27,2,west,142000
C0253,transfer,2026-01-10,2,north,155000
C0254,new,2026-04-29,1,east,397000
C0255,renewal,2026-03-25,1,north,25000
C0256,renewal,2026-01-04,4,north,58000
C0257,transfer,2026-03-29,2,east,31000
C0258,transfer,2026-04-30,4,west,363000
C0259,renewal,2026-04-22,2,north,287000
C0260,renewal,2026-04-13,2,south,335000
C0261,new,2026-02-25,2,west,339000
C0262,transfer,2026-01-19,4,east,216000
C0263,renewal,2026-01-16,2,west,134000
C0264,renewal,2026-02-05,1,south,499000
C0265,new,2026-01-05,4,east,189000
C0266,renewal,2026-04-15,1,west,101000
C0267,transfer,2026-02-06,2,west,294000
C0268,new,2026-02-20,2,west,457000
C0269,transfer,2026-02-03,2,west,384000
C0270,renewal,2026-03-12,1,north,388000
C0271,new,2026-02-28,1,east,379000
C0272,renewal,2026-03-21,2,south,440000
C0273,renewal,2026-04-20,4,east,365000
C0274,new,2026-02-05,2,south,366000
C0275,transfer,2026-04-24,3,,230000
C0276,transfer,2026-01-12,1,south,71000
C0277,renewal,2026-02-01,2,north,495000
C0278,renewal,2026-01-02,4,east,476000
C0279,renewal,2026-04-10,2,south,245000
C0280,new,2026-04-09,3,north,146000
C0281,transfer,2026-01-02,1,south,57000
C0282,transfer,2026-04-07,3,north,388000
C0283,new,2026-01-08,1,east,330000
C0284,renewal,2026-01-03,1,west,36000
C0285,new,2026-02-26,1,north,395000
C0286,renewal,2026-03-05,1,east,29000
C0287,new,2026-01-26,1,west,278000
C0288,transfer,2026-02-27,4,east,468000
C0289,transfer,2026-04-20,1,east,166000
C0290,renewal,2026-01-11,1,north,105000
C0291,renewal,2026-01-05,1,west,12000
C0292,new,2026-01-01,2,east,209000
C0293,transfer,2026-01-12,2,west,60000
C0294,renewal,2026-01-23,3,west,478000
C0295,renewal,2026-02-23,2,east,271000
C0296,renewal,2026-04-10,3,north,252000
C0297,renewal,2026-04-11,2,west,309000
C0298,renewal,2026-01-27,3,,44000
C0299,renewal,2026-01-26,2,west,439000
C0300,transfer,2026-03-29,1,,224000
C0301,new,2026-01-18,3,east,478000
C0302,transfer,2026-04-29,1,south,251000
C0303,renewal,2026-02-03,3,north,38000
C0304,renewal,2026-04-15,2,east,212000
C0305,renewal,2026-04-26,2,south,110000
C0306,new,2026-01-18,2,west,243000
C0307,renewal,2026-02-18,2,east,426000
C0308,transfer,2026-02-20,1,east,303000
C0309,renewal,2026-01-02,3,north,370000
C0310,renewal,2026-03-22,1,south,392000
C0311,transfer,2026-01-21,3,east,493000
C0312,new,2026-04-11,4,west,32000
C0313,new,2026-03-11,3,north,15000
C0314,renewal,2026-01-16,2,west,430000
C0315,renewal,2026-04-06,4,south,185000
C0316,transfer,2026-03-17,2,west,383000
C0317,transfer,2026-03-09,1,south,212000
C0318,renewal,2026-01-13,4,south,331000
C0319,new,2026-01-25,3,east,215000
C0320,new,2026-01-03,1,north,119000
C0321,transfer,2026-03-18,2,south,143000
C0322,transfer,2026-02-07,2,north,450000
C0323,new,2026-01-26,4,west,71000
C0324,new,2026-02-25,1,west,46000
C0325,transfer,2026-01-10,4,west,96000
C0326,renewal,2026-01-29,1,west,47000
C0327,renewal,2026-01-05,3,east,289000
C0328,new,2026-02-11,2,south,65000
C0329,new,2026-01-25,4,south,84000
C0330,new,2026-01-21,1,east,441000
C0331,renewal,2026-04-02,1,south,149000
C0332,renewal,2026-03-18,4,north,430000
C0333,renewal,2026-02-06,1,south,450000
C0334,renewal,2026-03-07,2,north,432000
C0335,renewal,2026-04-04,1,north,104000
C0336,renewal,2026-03-31,3,north,114000
C0337,transfer,2026-03-04,2,east,158000
C0338,renewal,2026-02-09,1,east,441000
C0339,renewal,2026-02-06,4,south,141000
C0340,transfer,2026-02-25,2,north,335000
C0341,transfer,2026-02-09,2,north,216000
C0342,renewal,2026-04-17,4,south,55000
C0343,renewal,2026-02-20,4,west,348000
C0344,new,2026-02-06,3,south,196000
C0345,new,2026-03-15,2,west,182000
C0346,renewal,2026-01-30,1,,248000
C0347,renewal,2026-02-19,3,east,247000
C0348,transfer,2026-02-06,2,east,214000
C0349,renewal,2026-04-14,1,west,245000
C0350,renewal,2026-02-23,3,west,429000
C0351,renewal,2026-04-16,2,north,357000
C0352,transfer,2026-02-13,2,,313000
C0353,renewal,2026-01-11,2,west,289000
C0354,renewal,2026-01-06,4,west,303000
C0355,renewal,2026-01-05,3,north,219000
C0356,renewal,2026-04-03,4,west,55000
C0357,new,2026-04-10,3,west,218000
C0358,new,2026-01-23,3,north,95000
C0359,transfer,2026-01-03,1,west,325000
C0360,renewal,2026-02-09,1,west,274000
C0361,transfer,2026-04-04,1,south,447000
C0362,new,2026-04-19,2,north,149000
C0363,transfer,2026-02-04,1,east,331000
C0364,transfer,2026-03-31,2,north,239000
C0365,new,2026-02-06,1,west,437000
C0366,renewal,2026-02-08,2,south,234000
C0367,renewal,2026-04-21,1,north,282000
C0368,new,2026-04-13,1,south,96000
C0369,transfer,2026-04-01,2,,223000
C0370,renewal,2026-04-23,1,south,437000
C0371,renewal,2026-04-09,1,west,459000
C0372,transfer,2026-01-12,2,south,467000
C0373,renewal,2026-03-23,4,west,86000
C0374,new,2026-03-04,2,east,182000
C0375,renewal,2026-03-05,3,,106000
C0376,transfer,2026-03-31,2,south,161000
C0377,transfer,2026-04-21,1,west,467000
C0378,renewal,2026-01-01,1,north,159000
C0379,renewal,2026-02-22,1,west,194000
C0380,renewal,2026-02-12,4,east,24000
C0381,renewal,2026-04-02,3,north,69000
C0382,new,2026-01-01,1,south,420000
C0383,renewal,2026-02-24,1,north,401000
C0384,renewal,2026-04-25,2,,383000
C0385,renewal,2026-04-17,4,east,43000
C0386,new,2026-01-10,1,west,304000
C0387,renewal,2026-04-02,2,north,168000
C0388,renewal,2026-01-14,2,west,188000
C0389,renewal,2026-03-21,4,north,397000
C0390,renewal,2026-02-14,2,east,447000
C0391,renewal,2026-03-25,1,,329000
C0392,new,2026-02-06,3,south,137000
C0393,renewal,2026-01-23,1,west,330000
C0394,transfer,2026-03-24,3,north,299000
C0395,new,2026-02-23,3,north,467000
C0396,renewal,2026-02-04,2,west,145000
C0397,new,2026-02-12,3,south,320000
C0398,transfer,2026-02-17,2,east,478000
C0399,renewal,2026-04-07,2,west,283000
C0400,transfer,2026-01-10,3,east,371000
C0401,new,2026-03-24,2,south,51000
C0402,transfer,2026-04-12,2,south,220000
C0403,renewal,2026-01-21,2,north,340000
C0404,new,2026-03-24,2,south,136000
C0405,new,2026-04-29,2,east,364000
C0406,renewal,2026-02-28,2,north,207000
C0407,transfer,2026-03-25,3,north,285000
C0408,renewal,2026-01-10,3,west,433000
C0409,renewal,2026-03-25,4,north,33000
C0410,transfer,2026-03-20,4,north,226000
C0411,new,2026-02-04,1,west,497000
C0412,transfer,2026-04-08,1,,40000
C0413,renewal,2026-02-18,2,west,480000
C0414,renewal,2026-03-31,2,south,161000
C0415,renewal,2026-04-25,1,west,266000
C0416,renewal,2026-01-17,4,south,430000
C0417,renewal,2026-03-28,2,south,400000
C0418,transfer,2026-03-10,1,west,203000
C0419,transfer,2026-03-07,2,south,405000
C0420,transfer,2026-03-18,2,east,172000
C0421,transfer,2026-02-24,1,west,194000
C0422,renewal,2026-03-24,3,north,476000
C0423,transfer,2026-03-04,1,west,267000
C0424,new,2026-02-20,1,north,407000
C0425,transfer,2026-01-09,2,north,143000
C0426,renewal,2026-02-22,4,south,31000
C0427,renewal,2026-01-02,1,south,236000
C0428,renewal,2026-03-20,1,south,402000
C0429,renewal,2026-01-05,2,east,253000
C0430,transfer,2026-03-06,2,west,190000
C0431,new,2026-01-04,1,north,308000
C0432,renewal,2026-04-28,3,south,388000
C0433,renewal,2026-01-18,2,south,498000
C0434,renewal,2026-02-10,1,south,118000
C0435,new,2026-01-16,2,south,265000
C0436,transfer,2026-01-25,2,south,256000
C0437,renewal,2026-03-03,1,west,249000
C0438,renewal,2026-01-12,1,south,199000
C0439,transfer,2026-03-03,1,east,98000
C0440,renewal,2026-02-02,1,east,124000
C0441,transfer,2026-02-05,1,east,168000
C0442,renewal,2026-04-17,1,west,434000
C0443,renewal,2026-03-15,1,,471000
C0444,new,2026-03-23,2,south,418000
C0445,renewal,2026-01-10,2,north,212000
C0446,transfer,2026-01-10,1,west,364000
C0447,new,2026-04-14,4,west,335000
C0448,renewal,2026-04-24,1,south,430000
C0449,transfer,2026-01-24,2,south,287000
C0450,new,2026-01-23,2,north,34000
C0451,renewal,2026-01-19,3,south,191000
C0452,renewal,2026-02-24,1,north,187000
C0453,renewal,2026-01-07,1,east,241000
C0454,transfer,2026-02-11,2,south,240000
C0455,renewal,2026-01-27,2,east,34000
C0456,renewal,2026-01-20,2,south,141000
C0457,new,2026-03-08,3,east,122000
C0458,renewal,2026-01-27,1,south,442000
C0459,new,2026-03-30,2,west,475000
C0460,renewal,2026-04-14,2,west,176000
C0461,renewal,2026-02-09,3,west,416000
C0462,transfer,2026-02-04,2,east,50000
C0463,renewal,2026-04-26,4,west,327000
C0464,renewal,2026-03-18,3,south,247000
C0465,renewal,2026-04-02,2,south,333000
C0466,transfer,2026-01-28,1,west,239000
C0467,transfer,2026-03-07,1,north,262000
C0468,transfer,2026-01-07,2,west,359000
C0469,renewal,2026-04-10,4,east,217000
C0470,renewal,2026-01-31,3,west,418000
C0471,renewal,2026-03-30,1,south,28000
C0472,transfer,2026-01-25,1,,14000
C0473,transfer,2026-01-21,2,south,125000
C0474,renewal,2026-04-15,2,north,91000
C0475,renewal,2026-02-23,4,north,146000
C0476,new,2026-02-07,4,east,260000
C0477,new,2026-02-05,4,north,96000
C0478,new,2026-02-11,1,north,212000
C0479,renewal,2026-03-03,2,north,389000
C0480,renewal,2026-02-22,1,west,297000
C0481,new,2026-03-09,3,east,286000
C0482,renewal,2026-03-08,1,east,310000
C0483,new,2026-02-27,2,east,318000
C0484,new,2026-02-27,2,west,24000
C0485,transfer,2026-01-07,1,south,314000
C0486,transfer,2026-02-19,2,south,484000
C0487,transfer,2026-03-07,1,west,230000
C0488,new,2026-03-01,4,south,372000
C0489,new,2026-01-25,2,north,107000
C0490,transfer,2026-03-31,2,east,102000
C0491,renewal,2026-04-30,2,south,146000
C0492,renewal,2026-01-13,2,east,262000
C0493,renewal,2026-01-28,4,north,244000
C0494,renewal,2026-02-24,4,north,361000
C0495,new,2026-04-15,2,north,211000
C0496,new,2026-01-16,3,west,118000
C0497,renewal,2026-04-26,1,north,169000
C0498,renewal,2026-03-15,1,west,121000
C0499,transfer,2026-03-27,3,east,20000
C0500,renewal,2026-02-03,4,north,427000
