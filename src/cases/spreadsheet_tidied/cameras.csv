camera,x,y
C1,521769,4020928
C2,527663,4020613
C3,531906,4021398
C4,537582,4021746
C5,522750,4026845
C6,526710,4025738
C7,532287,4025749
C8,537894,4025948
C9,521529,4030778
C10,526575,4031516
C11,532218,4032214
C12,538438,4030583
Spare,509000,4009000
