id,trigger,rule
INV-1042,2019-03-15,fiscal year end plus seven years
HR-77,2017-09-12,close of the fiscal quarter after termination plus three
TAX-9,2020-05-01,fiscal semester end plus two
