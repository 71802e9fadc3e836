Name,Title,Team,Manager,Email
Amara Okafor,Chief Executive,Harbor & Pine,,amara@example.com
Daniel Reyes,Chief Technology Officer,Engineering,Amara Okafor,daniel@example.com
Ingrid Solberg,Chief Revenue Officer,Revenue,Amara Okafor,ingrid@example.com
Priya Nair,VP Product,Product,Amara Okafor,priya@example.com
Walter Kim,Chief Operating Officer,Operations,Amara Okafor,walter@example.com
Marcus Bell,Engineering Manager,Platform,Daniel Reyes,marcus@example.com
Sofia Marchetti,Engineering Manager,Mobile,Daniel Reyes,sofia@example.com
Kenji Watanabe,Head of Data,Data,Daniel Reyes,kenji@example.com
Lena Fischer,Staff Engineer,,Marcus Bell,lena@example.com
Omar Haddad,Senior Engineer,,Marcus Bell,omar@example.com
Tessa Boone,Site Reliability Engineer,,Marcus Bell,tessa@example.com
Jonah Price,Engineer,,Marcus Bell,jonah@example.com
Ravi Menon,iOS Engineer,,Sofia Marchetti,ravi@example.com
Chloe Dubois,Android Engineer,,Sofia Marchetti,chloe@example.com
Noor Rahman,Data Scientist,,Kenji Watanabe,noor@example.com
Felix Andersen,Analytics Engineer,,Kenji Watanabe,felix@example.com
Grace Mwangi,Sales Director,Sales,Ingrid Solberg,grace@example.com
Hugo Alvarez,Marketing Director,Marketing,Ingrid Solberg,hugo@example.com
Bianca Rossi,Account Executive,,Grace Mwangi,bianca@example.com
Theo Lambert,Account Executive,,Grace Mwangi,theo@example.com
Yara Costa,Sales Analyst,,Grace Mwangi,yara@example.com
Elliot Shaw,Brand Designer,,Hugo Alvarez,elliot@example.com
Mei Lin,Content Lead,,Hugo Alvarez,mei@example.com
Zoe Papadakis,Head of Design,Design,Priya Nair,zoe@example.com
Isaac Cohen,Product Manager,,Priya Nair,isaac@example.com
Nadia Petrova,Product Designer,,Zoe Papadakis,nadia@example.com
Victor Osei,Support Manager,Support,Walter Kim,victor@example.com
Hannah Doyle,Head of People,People,Walter Kim,hannah@example.com
Carmen Ortiz,Customer Success Lead,Customer Success,Victor Osei,carmen@example.com
Liam Gallagher,Support Specialist,,Victor Osei,liam@example.com
Aisha Bello,Onboarding Specialist,,Carmen Ortiz,aisha@example.com
Peter Novak,Recruiter,,Hannah Doyle,peter@example.com
