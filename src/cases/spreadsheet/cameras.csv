Y, Camera ,X,note
4020928, C1 ,521769,"high, windy"
4020613, C2 ,527663,"high, windy"
4021398, C3 ,531906,"high, windy"
4021746, C4 ,537582,"high, windy"
4026845, C5 ,522750,"high, windy"
4025738, C6 ,526710,"high, windy"
4025749, C7 ,532287,"high, windy"
4025948, C8 ,537894,"high, windy"
4030778, C9 ,521529,"high, windy"
4031516, C10 ,526575,"high, windy"
4032214, C11 ,532218,"high, windy"
4030583, C12 ,538438,"high, windy"
4009000, Spare ,509000,"high, windy"
