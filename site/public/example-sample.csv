place,order,school_id,name,town,contact,stratum,weight
1,original,S1193,Brookcrest School,Port Averly,office@brookcrest.example,Urban public,237.5
1,first,S1523,Springdale Community School,Kingsmouth,office@springdale.example,Urban public,
1,second,S1217,Beechcrest Secondary School,Port Averly,office@beechcrest.example,Urban public,
2,original,S2561,Fernhill Secondary School,Port Averly,office@fernhill.example,Urban public,358.6
2,first,S2271,Brookfield School,Kingsmouth,office@brookfield.example,Urban public,
2,second,S2797,Oakwood Middle School,Easterby,office@oakwood.example,Urban public,
3,original,S3937,Meadowside Academy,Easterby,office@meadowside.example,Urban public,294.5
3,first,S3401,Millwood School,Port Averly,office@millwood.example,Urban public,
3,second,S3663,Lakeside Academy,Port Averly,office@lakeside.example,Urban public,
4,original,S4127,Cliffmere Academy,Easterby,office@cliffmere.example,Urban public,323.2
4,first,S4110,Bridgefield Middle School,Kingsmouth,office@bridgefield.example,Urban public,
4,second,S4905,Millhaven Academy,Kingsmouth,office@millhaven.example,Urban public,
5,original,S5164,Ashside Community School,Kingsmouth,office@ashside.example,Urban public,206.7
5,first,S5165,Lakeview Secondary School,Easterby,office@lakeview.example,Urban public,
5,second,S5424,Maplegate Community School,Easterby,office@maplegate.example,Urban public,
6,original,S6580,Stonemere Academy,Port Averly,office@stonemere.example,Urban public,310.0
6,first,S6777,Alderwood Academy,Port Averly,office@alderwood.example,Urban public,
6,second,S6464,Meadowfield Secondary School,Kingsmouth,office@meadowfield.example,Urban public,
7,original,S7183,Glenford School,Dunmoor,office@glenford.example,Rural public,201.7
7,first,S7939,Elmhaven Community School,Marsh End,office@elmhaven.example,Rural public,
7,second,S7387,Stoneside Secondary School,Dunmoor,office@stoneside.example,Rural public,
8,original,S8414,Bridgeford Secondary School,Marsh End,office@bridgeford.example,Rural public,370.3
8,first,S8142,Hazelbank Community School,Marsh End,office@hazelbank.example,Rural public,
8,second,S8435,Ashdale Secondary School,Marsh End,office@ashdale.example,Rural public,
9,original,S9203,Aldermere Community School,Upper Tarn,office@aldermere.example,Rural public,238.8
9,first,S9657,Ashwood School,Fellwick,office@ashwood.example,Rural public,
9,second,S9726,Rowanwood Middle School,Upper Tarn,office@rowanwood.example,Rural public,
10,original,S10374,Alderford School,Upper Tarn,office@alderford.example,Rural public,185.2
10,first,S10664,Lakedale School,Marsh End,office@lakedale.example,Rural public,
10,second,S10988,Elmside Academy,Dunmoor,office@elmside.example,Rural public,
11,original,S11580,Maplefield Secondary School,Kingsmouth,office@maplefield.example,Private,300.3
11,first,S11983,Thornmere Academy,Kingsmouth,office@thornmere.example,Private,
11,second,S11979,Pinebank Community School,Kingsmouth,office@pinebank.example,Private,
12,original,S12283,Elmgate Secondary School,Saint Orla,office@elmgate.example,Private,253.3
12,first,S12894,Maplecrest Community School,Saint Orla,office@maplecrest.example,Private,
12,second,S12253,Willowbank Secondary School,Kingsmouth,office@willowbank.example,Private,
