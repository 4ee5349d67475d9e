camera,x,y
C1,544900,4027200
C2,545700,4033100
C3,545500,4040800
C4,551200,4026600
C5,551400,4034200
C6,552600,4040800
C7,559300,4027800
C8,558400,4034900
C9,558800,4040100
C10,565700,4027400
C11,565900,4033600
C12,566300,4040600
