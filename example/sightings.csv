animal,camera,date
SL16,C48,2026-01-06
SL25,C6,2026-01-06
SL28,C50,2026-01-06
SL12,C9,2026-01-07
SL12,C9,2026-01-09
SL11,C35,2026-01-10
SL28,C49,2026-01-12
SL05,C21,2026-01-13
SL06,C7,2026-01-13
SL17,C9,2026-01-13
SL22,C15,2026-01-13
SL01,C4,2026-01-14
SL08,C50,2026-01-14
SL11,C35,2026-01-15
SL13,C2,2026-01-15
SL13,C3,2026-01-15
SL13,C5,2026-01-15
SL23,C43,2026-01-15
SL02,C31,2026-01-16
SL22,C22,2026-01-16
SL05,C16,2026-01-17
SL06,C2,2026-01-18
SL06,C3,2026-01-19
SL07,C29,2026-01-19
SL07,C35,2026-01-19
SL19,C42,2026-01-19
SL24,C6,2026-01-19
SL04,C48,2026-01-20
SL20,C32,2026-01-20
SL07,C31,2026-01-21
SL11,C41,2026-01-21
SL04,C43,2026-01-22
SL16,C49,2026-01-22
SL04,C49,2026-01-23
SL19,C43,2026-01-23
SL20,C27,2026-01-24
SL12,C5,2026-01-25
SL15,C11,2026-01-26
SL20,C21,2026-01-26
SL05,C15,2026-01-27
SL26,C51,2026-01-27
SL05,C28,2026-01-28
SL11,C44,2026-01-28
SL21,C47,2026-01-28
SL26,C50,2026-01-28
SL06,C5,2026-01-29
SL11,C41,2026-01-29
SL21,C53,2026-01-29
SL02,C35,2026-01-30
SL04,C44,2026-01-31
SL02,C29,2026-02-01
SL04,C38,2026-02-01
SL08,C42,2026-02-01
SL14,C8,2026-02-01
SL09,C32,2026-02-02
SL17,C19,2026-02-02
SL23,C34,2026-02-02
SL19,C49,2026-02-03
SL13,C3,2026-02-04
SL14,C21,2026-02-05
SL02,C30,2026-02-06
SL07,C24,2026-02-06
SL15,C10,2026-02-06
SL21,C53,2026-02-06
SL09,C34,2026-02-08
SL19,C50,2026-02-08
SL20,C33,2026-02-08
SL23,C40,2026-02-09
SL03,C52,2026-02-10
SL24,C2,2026-02-10
SL05,C20,2026-02-12
SL22,C23,2026-02-12
SL09,C50,2026-02-13
SL11,C29,2026-02-13
SL19,C50,2026-02-13
SL11,C41,2026-02-15
SL13,C2,2026-02-15
SL13,C2,2026-02-15
SL03,C52,2026-02-16
SL22,C16,2026-02-17
SL04,C38,2026-02-20
SL10,C50,2026-02-20
SL27,C38,2026-02-20
SL08,C43,2026-02-23
SL20,C32,2026-02-24
SL27,C38,2026-02-24
SL23,C38,2026-02-25
SL07,C31,2026-02-27
SL23,C38,2026-02-28
SL10,C50,2026-03-01
SL11,C41,2026-03-02
SL04,C38,2026-03-03
SL06,C10,2026-03-03
SL09,C37,2026-03-04
SL14,C19,2026-03-04
SL28,C44,2026-03-04
SL09,C37,2026-03-05
SL12,C5,2026-03-05
SL12,C4,2026-03-06
SL22,C22,2026-03-06
SL11,C35,2026-03-08
SL11,C40,2026-03-08
SL25,C2,2026-03-09
SL27,C34,2026-03-09
SL14,C20,2026-03-10
SL27,C38,2026-03-10
SL16,C49,2026-03-11
SL22,C22,2026-03-11
SL25,C2,2026-03-11
SL25,C2,2026-03-12
SL18,C48,2026-03-13
SL06,C6,2026-03-14
SL25,C2,2026-03-14
SL02,C30,2026-03-15
SL08,C49,2026-03-15
SL24,C2,2026-03-15
SL05,C15,2026-03-16
SL07,C29,2026-03-16
SL14,C20,2026-03-16
SL05,C22,2026-03-17
SL15,C7,2026-03-17
SL04,C40,2026-03-18
SL05,C15,2026-03-18
SL24,C3,2026-03-18
SL27,C39,2026-03-18
SL12,C8,2026-03-19
SL01,C13,2026-03-20
SL05,C16,2026-03-20
SL14,C21,2026-03-20
SL23,C33,2026-03-20
SL09,C32,2026-03-21
SL12,C8,2026-03-21
SL18,C48,2026-03-21
SL21,C47,2026-03-21
SL14,C14,2026-03-22
SL23,C29,2026-03-22
SL01,C13,2026-03-24
SL04,C49,2026-03-24
SL09,C37,2026-03-24
SL20,C29,2026-03-25
SL02,C30,2026-03-26
SL11,C30,2026-03-27
SL11,C35,2026-03-27
SL17,C13,2026-03-27
SL22,C27,2026-03-27
SL06,C11,2026-03-28
SL08,C48,2026-03-29
SL08,C48,2026-03-29
SL21,C46,2026-03-30
SL25,C2,2026-03-30
SL04,C44,2026-04-01
SL14,C21,2026-04-01
SL11,C36,2026-04-03
SL14,C14,2026-04-03
SL23,C44,2026-04-04
SL02,C31,2026-04-05
SL02,C35,2026-04-05
SL20,C34,2026-04-05
SL07,C30,2026-04-07
SL09,C33,2026-04-07
SL21,C53,2026-04-08
SL08,C44,2026-04-10
SL24,C2,2026-04-10
SL03,C53,2026-04-11
SL05,C21,2026-04-11
SL13,C11,2026-04-11
SL15,C11,2026-04-11
SL02,C24,2026-04-12
SL02,C43,2026-04-12
SL08,C49,2026-04-14
SL27,C33,2026-04-14
SL18,C49,2026-04-15
SL05,C16,2026-04-16
SL11,C34,2026-04-16
SL12,C9,2026-04-16
SL14,C19,2026-04-16
SL28,C50,2026-04-16
SL09,C42,2026-04-17
SL14,C21,2026-04-17
SL24,C2,2026-04-17
SL04,C39,2026-04-18
SL27,C33,2026-04-18
SL06,C6,2026-04-19
SL09,C37,2026-04-19
SL14,C14,2026-04-20
SL04,C43,2026-04-21
SL05,C17,2026-04-21
SL08,C49,2026-04-21
SL19,C51,2026-04-21
SL23,C33,2026-04-21
SL24,C2,2026-04-21
SL27,C38,2026-04-21
SL04,C39,2026-04-23
SL22,C29,2026-04-23
SL01,C5,2026-04-24
SL11,C46,2026-04-25
SL20,C32,2026-04-25
SL27,C39,2026-04-25
SL28,C50,2026-04-25
SL04,C44,2026-04-26
SL14,C20,2026-04-26
SL03,C52,2026-04-27
SL04,C44,2026-04-27
SL10,C49,2026-04-27
SL25,C5,2026-04-28
SL07,C25,2026-04-29
SL19,C44,2026-04-29
SL07,C30,2026-04-30
SL09,C27,2026-04-30
SL12,C9,2026-04-30
SL20,C32,2026-04-30
