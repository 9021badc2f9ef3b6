boat,species,state,length_mm,weight_g,temp_c,caught_at
Silver Darling,MAC,whole,340,352,0.4,2027-01-06T22:10:00Z
Silver Darling,MAC,whole,355,401,0.6,2027-01-06T22:10:00Z
Silver Darling,MAC,whole,402,575,2.2,2027-01-06T22:10:00Z
Silver Darling,MAC,whole,180,52,0.5,2027-01-06T22:10:00Z
Silver Darling,MAC,whole,350,380,7.5,2027-01-06T22:10:00Z
Silver Darling,JOD,whole,380,910,0.8,2027-01-06T22:10:00Z
Havbris,COD,gutted,1010,9120,0.5,2027-01-06T14:30:00Z
Havbris,COD,gutted,1080,10875,0.3,2027-01-06T14:30:00Z
Havbris,COD,gutted,940,7040,0.9,2027-01-06T14:30:00Z
Havbris,COD,gutted,620,2050,1.1,2027-01-05T09:00:00Z
Havbris,COD,gutted,610,4110,0.7,2027-01-06T14:30:00Z
Havbris,COD,gutted,700,3015,ERR,2027-01-06T14:30:00Z
Havbris,PLE,whole,365,520,1.0,2027-01-06T18:45:00Z
Havbris,PLE,gutted,372,505,1.2,2027-01-06T18:45:00Z
