series,title,rule
AP-100,Invoices,fiscal year end plus seven years
HR-200,Personnel files,close of the fiscal quarter after termination plus three
GOV-1,Board minutes,Permanent
