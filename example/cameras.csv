camera,x,y
C1,636707,4746820
C2,635012,4752442
C3,635263,4759322
C4,642622,4746318
C5,641341,4751807
C6,640821,4758657
C7,641682,4764479
C8,647396,4746880
C9,647066,4753159
C10,648034,4760200
C11,646813,4765184
C12,647070,4771069
C13,654455,4745874
C14,655048,4753515
C15,654299,4759341
C16,655169,4763837
C17,654654,4769991
C18,653541,4776604
C19,660304,4747011
C20,658950,4753573
C21,659173,4758653
C22,660195,4765900
C23,660285,4770407
C24,660192,4776929
C25,661032,4782177
C26,665131,4753985
C27,666462,4757930
C28,665772,4765208
C29,665824,4771666
C30,666527,4776396
C31,665028,4781934
C32,671040,4759522
C33,672007,4764378
C34,672656,4770493
C35,672938,4777657
C36,672799,4783101
C37,677537,4758165
C38,678814,4764915
C39,678910,4772045
C40,678859,4777279
C41,677058,4783256
C42,684742,4760040
C43,683826,4765134
C44,683921,4771696
C45,683983,4777849
C46,684260,4783224
C47,683921,4789215
C48,689613,4759282
C49,690754,4764958
C50,689122,4771506
C51,689503,4778179
C52,690915,4783523
C53,690039,4790065
