case,fee,levy
C0001,420.00,170.50
C0002,340.00,205.50
C0003,210.00,66.00
C0004,220.00,7.50
C0005,170.00,106.50
C0006,260.00,168.00
C0007,300.00,78.50
C0008,340.00,98.00
C0009,420.00,227.00
C0010,210.00,221.00
C0011,210.00,152.00
C0012,220.00,188.50
C0013,170.00,222.50
C0014,170.00,148.00
C0015,340.00,183.50
C0016,130.00,217.50
C0017,460.00,210.50
C0018,130.00,182.00
C0019,170.00,217.50
C0020,130.00,181.00
C0021,220.00,220.50
C0022,380.00,99.50
C0023,170.00,28.50
C0024,300.00,197.00
C0025,340.00,44.50
C0026,250.00,144.50
C0027,340.00,79.00
C0028,220.00,134.50
C0029,220.00,8.50
C0030,130.00,218.00
C0031,220.00,135.50
C0032,260.00,132.00
C0033,300.00,116.00
C0034,130.00,145.00
C0035,220.00,170.50
C0036,460.00,128.50
C0037,460.00,206.00
C0038,340.00,104.50
C0039,130.00,83.00
C0040,260.00,204.50
C0041,220.00,137.50
C0042,420.00,213.50
C0043,220.00,229.50
C0044,300.00,11.50
C0045,300.00,33.00
C0046,300.00,150.50
C0047,300.00,30.50
C0048,340.00,180.00
C0049,220.00,134.50
C0050,380.00,71.50
C0051,380.00,8.50
C0052,260.00,29.00
C0053,260.00,241.50
C0054,260.00,178.00
C0055,300.00,104.50
C0056,340.00,229.50
C0057,340.00,81.00
C0058,220.00,55.50
C0059,420.00,35.00
C0060,340.00,12.00
C0061,260.00,101.50
C0062,130.00,51.50
C0063,170.00,63.00
C0064,260.00,72.50
C0065,300.00,219.50
C0066,420.00,92.00
C0067,340.00,165.50
C0068,130.00,225.50
C0069,170.00,148.50
C0070,220.00,96.50
C0071,170.00,53.00
C0072,170.00,248.00
C0073,130.00,26.50
C0074,340.00,236.00
C0075,340.00,151.50
C0076,210.00,135.00
C0077,260.00,145.00
C0078,420.00,46.50
C0079,260.00,39.00
C0080,340.00,221.50
C0081,170.00,189.50
C0082,300.00,46.50
C0083,460.00,220.50
C0084,220.00,158.00
C0085,260.00,32.00
C0086,380.00,170.50
C0087,170.00,147.00
C0088,260.00,26.00
C0089,380.00,72.50
C0090,260.00,134.50
C0091,340.00,108.00
C0092,260.00,226.50
C0093,260.00,217.50
C0094,130.00,195.00
C0095,260.00,218.50
C0096,260.00,42.00
C0097,260.00,148.50
C0098,300.00,167.00
C0099,460.00,177.50
C0100,380.00,113.50
C0101,260.00,7.50
C0102,260.00,218.00
C0103,170.00,8.00
C0104,220.00,88.50
C0105,260.00,75.50
C0106,300.00,142.50
C0107,380.00,246.00
C0108,260.00,150.00
C0109,220.00,245.00
C0110,340.00,64.00
C0111,250.00,92.50
C0112,170.00,219.50
C0113,130.00,212.00
C0114,170.00,136.00
C0115,130.00,213.50
C0116,460.00,179.50
C0117,300.00,223.00
C0118,260.00,97.00
C0119,260.00,166.00
C0120,260.00,58.50
C0121,220.00,203.50
C0122,210.00,98.00
C0123,210.00,43.50
C0124,220.00,209.00
C0125,460.00,76.50
C0126,260.00,37.50
C0127,220.00,179.00
C0128,210.00,81.50
C0129,300.00,124.00
C0130,170.00,187.50
C0131,130.00,95.00
C0132,220.00,133.50
C0133,460.00,56.00
C0134,220.00,59.00
C0135,170.00,224.00
C0136,340.00,244.00
C0137,130.00,34.50
C0138,340.00,34.00
C0139,170.00,145.00
C0140,340.00,106.50
C0141,170.00,129.50
C0142,340.00,96.50
C0143,460.00,198.00
C0144,380.00,144.50
C0145,380.00,14.50
C0146,420.00,149.00
C0147,170.00,44.00
C0148,220.00,28.50
C0149,220.00,197.50
C0150,380.00,83.50
C0151,340.00,181.50
C0152,260.00,15.50
C0153,220.00,155.50
C0154,210.00,132.50
C0155,130.00,205.50
C0156,300.00,73.00
C0157,420.00,249.00
C0158,220.00,146.50
C0159,130.00,211.00
C0160,130.00,18.00
C0161,260.00,26.50
C0162,460.00,235.00
C0163,460.00,220.00
C0164,340.00,17.00
C0165,220.00,57.00
C0166,380.00,231.50
C0167,340.00,131.50
C0168,300.00,123.50
C0169,380.00,147.00
C0170,220.00,148.00
C0171,260.00,124.50
C0172,340.00,245.50
C0173,260.00,180.50
C0174,300.00,40.50
C0175,170.00,136.00
C0176,460.00,171.00
C0177,340.00,157.00
C0178,340.00,12.00
C0179,260.00,67.00
C0180,300.00,33.50
C0181,420.00,42.50
C0182,260.00,247.50
C0183,420.00,29.50
C0184,220.00,249.00
C0185,170.00,119.00
C0186,170.00,214.00
C0187,340.00,187.00
C0188,250.00,47.00
C0189,220.00,170.00
C0190,300.00,238.00
C0191,170.00,226.50
C0192,300.00,14.50
C0193,220.00,176.50
C0194,250.00,179.00
C0195,220.00,91.00
C0196,250.00,78.00
C0197,260.00,139.50
C0198,170.00,164.00
C0199,220.00,96.00
C0200,340.00,49.50
C0201,130.00,136.00
C0202,340.00,34.50
C0203,420.00,167.50
C0204,340.00,84.50
C0205,340.00,173.50
C0206,250.00,216.50
C0207,210.00,36.50
C0208,260.00,248.00
C0209,420.00,197.50
C0210,460.00,113.00
C0211,380.00,119.50
C0212,380.00,114.50
C0213,300.00,113.50
C0214,220.00,71.00
C0215,130.00,98.00
C0216,460.00,152.50
C0217,260.00,64.50
C0218,260.00,13.50
C0219,260.00,110.50
C0220,340.00,46.50
C0221,260.00,228.00
C0222,340.00,183.00
C0223,380.00,170.50
C0224,170.00,100.00
C0225,250.00,154.50
C0226,130.00,103.50
C0227,260.00,97.00
C0228,340.00,143.00
C0229,380.00,71.50
C0230,220.00,19.50
C0231,340.00,244.00
C0232,250.00,79.00
C0233,130.00,237.00
C0234,460.00,14.00
C0235,380.00,241.00
C0236,130.00,84.50
C0237,260.00,22.50
C0238,170.00,167.50
C0239,340.00,115.00
C0240,210.00,57.50
C0241,220.00,124.00
C0242,220.00,98.50
C0243,420.00,54.50
C0244,420.00,215.50
C0245,300.00,206.00
C0246,220.00,146.00
C0247,380.00,97.50
C0248,260.00,237.50
C0249,260.00,147.00
C0250,260.00,167.50
C0251,260.00,105.50
C0252,380.00,71.00
C0253,170.00,77.50
C0254,340.00,198.50
C0255,220.00,12.50
C0256,340.00,29.00
C0257,170.00,15.50
C0258,250.00,181.50
C0259,260.00,143.50
C0260,260.00,167.50
C0261,380.00,169.50
C0262,250.00,108.00
C0263,260.00,67.00
C0264,220.00,249.50
C0265,460.00,94.50
C0266,220.00,50.50
C0267,170.00,147.00
C0268,380.00,228.50
C0269,170.00,192.00
C0270,220.00,194.00
C0271,340.00,189.50
C0272,260.00,220.00
C0273,340.00,182.50
C0274,380.00,183.00
C0275,210.00,115.00
C0276,130.00,35.50
C0277,260.00,247.50
C0278,340.00,238.00
C0279,260.00,122.50
C0280,420.00,73.00
C0281,130.00,28.50
C0282,210.00,194.00
C0283,340.00,165.00
C0284,220.00,18.00
C0285,340.00,197.50
C0286,220.00,14.50
C0287,340.00,139.00
C0288,250.00,234.00
C0289,130.00,83.00
C0290,220.00,52.50
C0291,220.00,6.00
C0292,380.00,104.50
C0293,170.00,30.00
C0294,300.00,239.00
C0295,260.00,135.50
C0296,300.00,126.00
C0297,260.00,154.50
C0298,300.00,22.00
C0299,260.00,219.50
C0300,130.00,112.00
C0301,420.00,239.00
C0302,130.00,125.50
C0303,300.00,19.00
C0304,260.00,106.00
C0305,260.00,55.00
C0306,380.00,121.50
C0307,260.00,213.00
C0308,130.00,151.50
C0309,300.00,185.00
C0310,220.00,196.00
C0311,210.00,246.50
C0312,460.00,16.00
C0313,420.00,7.50
C0314,260.00,215.00
C0315,340.00,92.50
C0316,170.00,191.50
C0317,130.00,106.00
C0318,340.00,165.50
C0319,420.00,107.50
C0320,340.00,59.50
C0321,170.00,71.50
C0322,170.00,225.00
C0323,460.00,35.50
C0324,340.00,23.00
C0325,250.00,48.00
C0326,220.00,23.50
C0327,300.00,144.50
C0328,380.00,32.50
C0329,460.00,42.00
C0330,340.00,220.50
C0331,220.00,74.50
C0332,340.00,215.00
C0333,220.00,225.00
C0334,260.00,216.00
C0335,220.00,52.00
C0336,300.00,57.00
C0337,170.00,79.00
C0338,220.00,220.50
C0339,340.00,70.50
C0340,170.00,167.50
C0341,170.00,108.00
C0342,340.00,27.50
C0343,340.00,174.00
C0344,420.00,98.00
C0345,380.00,91.00
C0346,220.00,124.00
C0347,300.00,123.50
C0348,170.00,107.00
C0349,220.00,122.50
C0350,300.00,214.50
C0351,260.00,178.50
C0352,170.00,156.50
C0353,260.00,144.50
C0354,340.00,151.50
C0355,300.00,109.50
C0356,340.00,27.50
C0357,420.00,109.00
C0358,420.00,47.50
C0359,130.00,162.50
C0360,220.00,137.00
C0361,130.00,223.50
C0362,380.00,74.50
C0363,130.00,165.50
C0364,170.00,119.50
C0365,340.00,218.50
C0366,260.00,117.00
C0367,220.00,141.00
C0368,340.00,48.00
C0369,170.00,111.50
C0370,220.00,218.50
C0371,220.00,229.50
C0372,170.00,233.50
C0373,340.00,43.00
C0374,380.00,91.00
C0375,300.00,53.00
C0376,170.00,80.50
C0377,130.00,233.50
C0378,220.00,79.50
C0379,220.00,97.00
C0380,340.00,12.00
C0381,300.00,34.50
C0382,340.00,210.00
C0383,220.00,200.50
C0384,260.00,191.50
C0385,340.00,21.50
C0386,340.00,152.00
C0387,260.00,84.00
C0388,260.00,94.00
C0389,340.00,198.50
C0390,260.00,223.50
C0391,220.00,164.50
C0392,420.00,68.50
C0393,220.00,165.00
C0394,210.00,149.50
C0395,420.00,233.50
C0396,260.00,72.50
C0397,420.00,160.00
C0398,170.00,239.00
C0399,260.00,141.50
C0400,210.00,185.50
C0401,380.00,25.50
C0402,170.00,110.00
C0403,260.00,170.00
C0404,380.00,68.00
C0405,380.00,182.00
C0406,260.00,103.50
C0407,210.00,142.50
C0408,300.00,216.50
C0409,340.00,16.50
C0410,250.00,113.00
C0411,340.00,248.50
C0412,130.00,20.00
C0413,260.00,240.00
C0414,260.00,80.50
C0415,220.00,133.00
C0416,340.00,215.00
C0417,260.00,200.00
C0418,130.00,101.50
C0419,170.00,202.50
C0420,170.00,86.00
C0421,130.00,97.00
C0422,300.00,238.00
C0423,130.00,133.50
C0424,340.00,203.50
C0425,170.00,71.50
C0426,340.00,15.50
C0427,220.00,118.00
C0428,220.00,201.00
C0429,260.00,126.50
C0430,170.00,95.00
C0431,340.00,154.00
C0432,300.00,194.00
C0433,260.00,249.00
C0434,220.00,59.00
C0435,380.00,132.50
C0436,170.00,128.00
C0437,220.00,124.50
C0438,220.00,99.50
C0439,130.00,49.00
C0440,220.00,62.00
C0441,130.00,84.00
C0442,220.00,217.00
C0443,220.00,235.50
C0444,380.00,209.00
C0445,260.00,106.00
C0446,130.00,182.00
C0447,460.00,167.50
C0448,220.00,215.00
C0449,170.00,143.50
C0450,380.00,17.00
C0451,300.00,95.50
C0452,220.00,93.50
C0453,220.00,120.50
C0454,170.00,120.00
C0455,260.00,17.00
C0456,260.00,70.50
C0457,420.00,61.00
C0458,220.00,221.00
C0459,380.00,237.50
C0460,260.00,88.00
C0461,300.00,208.00
C0462,170.00,25.00
C0463,340.00,163.50
C0464,300.00,123.50
C0465,260.00,166.50
C0466,130.00,119.50
C0467,130.00,131.00
C0468,170.00,179.50
C0469,340.00,108.50
C0470,300.00,209.00
C0471,220.00,14.00
C0472,130.00,7.00
C0473,170.00,62.50
C0474,260.00,45.50
C0475,340.00,73.00
C0476,460.00,130.00
C0477,460.00,48.00
C0478,340.00,106.00
C0479,260.00,194.50
C0480,220.00,148.50
C0481,420.00,143.00
C0482,220.00,155.00
C0483,380.00,159.00
C0484,380.00,12.00
C0485,130.00,157.00
C0486,170.00,242.00
C0487,130.00,115.00
C0488,460.00,186.00
C0489,380.00,53.50
C0490,170.00,51.00
C0491,260.00,73.00
C0492,260.00,131.00
C0493,340.00,122.00
C0494,340.00,180.50
C0495,380.00,105.50
C0496,420.00,59.00
C0497,220.00,84.50
C0498,220.00,60.50
C0499,210.00,10.00
C0500,340.00,213.50
