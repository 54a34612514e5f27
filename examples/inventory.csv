box,id,series,trigger,owner
B1,INV-1042,AP-100,2019-03-15,Payables
B2,INV-2210,AP-100,2020-03-15,Payables
B3,HR-77,HR-200,2017-09-12,Personnel
B3,HR-78,HR-200,,Personnel
B4,MIN-1987,GOV-1,1987-05-04,Legal
B1,INV-1043,AP-100,2019-03-18,Payables
