camera,first,last
C1,2026-01-04,2026-04-30
C2,2026-01-03,2026-04-30
C3,2026-01-10,2026-02-09
C3,2026-03-12,2026-04-30
C4,2026-01-08,2026-04-30
C5,2026-01-10,2026-04-30
C6,2026-01-03,2026-02-09
C6,2026-03-12,2026-04-30
C7,2026-01-04,2026-04-30
C8,2026-01-03,2026-04-30
C9,2026-01-01,2026-02-09
C9,2026-03-12,2026-04-30
C10,2026-01-08,2026-04-30
C11,2026-01-04,2026-04-30
C12,2026-01-03,2026-02-09
C12,2026-03-12,2026-04-30
C13,2026-01-01,2026-04-30
C14,2026-01-03,2026-04-30
C15,2026-01-02,2026-02-09
C15,2026-03-12,2026-04-30
C16,2026-01-06,2026-04-30
C17,2026-01-03,2026-04-30
C18,2026-01-08,2026-02-09
C18,2026-03-12,2026-04-30
C19,2026-01-04,2026-04-30
C20,2026-01-09,2026-04-30
C21,2026-01-01,2026-02-09
C21,2026-03-12,2026-04-30
C22,2026-01-07,2026-04-30
C23,2026-01-08,2026-04-30
C24,2026-01-06,2026-02-09
C24,2026-03-12,2026-04-30
C25,2026-01-07,2026-04-30
C26,2026-01-10,2026-04-30
C27,2026-01-02,2026-02-09
C27,2026-03-12,2026-04-30
C28,2026-01-10,2026-04-30
C29,2026-01-04,2026-04-30
C30,2026-01-04,2026-02-09
C30,2026-03-12,2026-04-30
C31,2026-01-06,2026-04-30
C32,2026-01-01,2026-04-30
C33,2026-01-06,2026-02-09
C33,2026-03-12,2026-04-30
C34,2026-01-07,2026-04-30
C35,2026-01-05,2026-04-30
C36,2026-01-07,2026-02-09
C36,2026-03-12,2026-04-30
C37,2026-01-02,2026-04-30
C38,2026-01-09,2026-04-30
C39,2026-01-06,2026-02-09
C39,2026-03-12,2026-04-30
C40,2026-01-01,2026-04-30
C41,2026-01-09,2026-04-30
C42,2026-01-10,2026-02-09
C42,2026-03-12,2026-04-30
C43,2026-01-05,2026-04-30
C44,2026-01-02,2026-04-30
C45,2026-01-05,2026-02-09
C45,2026-03-12,2026-04-30
C46,2026-01-09,2026-04-30
C47,2026-01-09,2026-04-30
C48,2026-01-06,2026-02-09
C48,2026-03-12,2026-04-30
C49,2026-01-10,2026-04-30
C50,2026-01-05,2026-04-30
C51,2026-01-06,2026-02-09
C51,2026-03-12,2026-04-30
C52,2026-01-03,2026-04-30
C53,2026-01-07,2026-04-30
