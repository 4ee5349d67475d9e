camera,station,x,y
C01a,C01,545600,4026600
C01b,C01,545606,4026604
C02,,546600,4035000
C03,,546500,4043800
C04,,554600,4026000
C05,,555700,4035500
C06,,555600,4043200
C07a,C07,563100,4026000
C07b,C07,563106,4026004
C08a,C08,563400,4034900
C08b,C08,563406,4034904
C09,,564000,4044400
C10a,C10,573600,4026000
C10b,C10,573606,4026004
C11a,C11,573400,4035700
C11b,C11,573406,4035704
C12a,C12,572100,4044200
C12b,C12,572106,4044204
