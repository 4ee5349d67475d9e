camera,x,y
C1,516923,4017134
C2,520485,4016459
C3,523353,4016910
C4,525506,4016721
C5,516631,4020161
C6,520360,4019904
C7,523179,4020513
C8,525608,4020575
C9,516910,4022426
C10,519843,4023235
C11,522972,4022772
C12,526197,4022726
C13,516547,4025684
C14,520311,4025659
C15,522670,4025403
C16,525410,4025828
