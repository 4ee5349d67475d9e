camera,x,y
C1,545900,4026200
C2,545400,4034600
C3,545900,4040100
C4,551700,4027500
C5,552600,4033900
C6,551600,4040200
C7,559700,4027600
C8,559100,4033300
C9,558800,4041200
C10,565200,4027400
C11,565500,4034200
C12,566300,4041400
