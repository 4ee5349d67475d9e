camera,station,x,y
S01a,S01,546400,4026700
S01b,S01,546406,4026704
S02a,S02,546800,4034400
S02b,S02,546806,4034404
S03a,S03,545600,4044300
S03b,S03,545606,4044304
S04,,554800,4026000
S05a,S05,554100,4034800
S05b,S05,554106,4034804
S06a,S06,554400,4044900
S06b,S06,554406,4044904
S07a,S07,563100,4025400
S07b,S07,563106,4025404
S08a,S08,563600,4035700
S08b,S08,563606,4035704
S09a,S09,564000,4044300
S09b,S09,564006,4044304
S10a,S10,573900,4026300
S10b,S10,573906,4026304
S11a,S11,573100,4035200
S11b,S11,573106,4035204
S12a,S12,572300,4044100
S12b,S12,572306,4044104
