camera,x,y
C01,545700,4026800
C02,546200,4035500
C03,545200,4044700
C04,554700,4025800
C05,555000,4035600
C06,554700,4044100
C07,564500,4025300
C08,563900,4034700
C09,563600,4043300
C10,573500,4026800
C11,573200,4034700
C12,573600,4044100
