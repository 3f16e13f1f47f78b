title,other_title,shared_applicants
Registered Nurse,ICU Nurse,420
Registered Nurse,Nursing Assistant,380
ICU Nurse,Nursing Assistant,210
Medical Receptionist,Medical Biller,310
Medical Biller,Medical Coder,390
Medical Receptionist,Medical Coder,240
Nursing Assistant,Medical Receptionist,260
Registered Nurse,Medical Coder,190
Nursing Assistant,Medical Biller,120
Backend Developer,Frontend Developer,450
Backend Developer,Webmaster,400
Frontend Developer,Webmaster,200
Data Analyst,Data Scientist,60
Data Scientist,Data Engineer,350
Data Engineer,Backend Developer,300
Data Engineer,Webmaster,150
Data Scientist,Backend Developer,140
"Cook, Line",Sous Chef,410
"Cook, Line",Dishwasher,370
Sous Chef,Dishwasher,180
Server,Bartender,460
Server,Barista,340
Bartender,Barista,250
Dishwasher,Server,240
"Cook, Line",Server,200
Dishwasher,Barista,130
Medical Coder,Data Analyst,290
Medical Receptionist,Barista,70
Nursing Assistant,Server,45
Frontend Developer,Barista,15
