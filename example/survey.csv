village,longitude,latitude,I,make,water,time,village,that,apple,pound,house,us,potato
Grünbach,3.344,55.587,ik,maken,water,tīd,dorp,dat,appel,pund,hūs,ūs,kartoffel
Erlheim,2.917,55.516,ik,maken,water,tīd,dorp,dat,appel,pund,hūs,ūs,tüffel; kartoffel
Birkheim,1.844,55.505,ik,maken,water,tīd,dorp,dat,appel,pund,hūs,ūs,tüffel
Birkau,3.446,55.475,ik,maken,water,tīd,dorp,,appel,pund,hūs,ūs,kartoffel
Eichholt,2.344,55.473,ik,maken,water,tīd,dorp,dat,appel,,hūs,ūs,tüffel
Steinheim,3.127,55.472,,maken,water,tīd,dorp,dat,appel,pund,hūs,ūs,kartoffel
Altheim,2.715,55.471,ik,maken,water,tīd,dorp,dat,appel,pund,hūs,ūs,tüffel
Lindholt,2.157,55.44,ik,maken,water,tīd,dorp,dat,appel,pund,hūs,ūs,tüffel
Steinau,2.515,55.411,ik,maken,water,tīd,dorp,dat,appel,pund,hūs,ūs,tüffel
Mühlau,2.939,55.374,ik,maken,water,tīd,dorp,dat,appel,pund,hūs,ūs,tüffel; kartoffel
Erlberg,3.487,55.353,ik,maken,water,tīd,dorp,dat,appel,pund,hūs,ūs,kartoffel
Waldau,2.101,55.332,ik; ich,maken,water,tīd,dorp,dat,appel,pund,hūs,ūs,tüffel
Lindbach,3.815,55.33,ik,maken,water,,dorp,dat,appel,pund,hūs,ūs,kartoffel
Weißbach,3.263,55.32,ik,maken,water,tīd,,dat,appel,pund,hūs,ūs,kartoffel
Rosholt,2.491,55.3,ik,maken,water,tīd,dorp,dat,appel,pund,hūs,ūs,tüffel
Weißrode,2.804,55.272,ik,maken,water,tīd,dorp,dat,appel,pund,hūs,ūs,tüffel
Tannbach,2.275,55.27,ich,maken,water,tīd,dorp,dat,appel,pund,hūs,ūs,tüffel
Rosheim,1.854,55.268,ich,maken; machen,water; wasser,tīd,dorp,dat,appel,pund,hūs,ūs,tüffel
Tannrode,2.999,55.263,ik,maken,water,tīd,dorp,dat,appel,pund,hūs,ūs,kartoffel; tüffel
Grünau,3.977,55.203,ik,maken,water,tīd,dorp,dat,appel,pund,hūs,ūs,kartoffel
Altholt,2.426,55.193,ich,maken,water,tīd,dorp,dat,appel,pund,hūs,ūs,tüffel
Dornau,3.529,55.187,ik,maken,water,tīd,dorp,dat,appel,pund,hūs,ūs,kartoffel
Felsbach,3.284,55.177,ik,maken,water,tīd,dorp,dat,appel,pund,hūs,ūs,kartoffel
Grünrode,2.117,55.164,ich,machen,wasser,,dorp,dat,appel,pund,hūs,uns,
Haselbach,3.027,55.142,ik,maken,water,tīd,dorp,dat,appel,pund,hūs,ūs,kartoffel
Ostrode,1.854,55.139,ich,machen,wasser,zeit,dorp,dat,appel,pund,,uns,tüffel
Grünfeld,3.808,55.131,ik,maken,water,tīd,dorp,dat,,pund,hūs,ūs,kartoffel
Rosberg,2.577,55.112,ich,machen,wasser,tīd; zeit,dorp,dat,appel,pund,hūs,uns,tüffel
Weißau,2.836,55.097,ich,machen,wasser,tīd; zeit,dorp,dat,,pund,hūs,uns,tüffel
Kirchrode,2.353,55.078,ich,machen,wasser,zeit,dorp,dat,appel,pund,hūs,uns,tüffel
Tannberg,3.095,55.026,ich,machen,wasser,zeit,dorf,das,apfel,pfund,hūs,uns,kartoffel
Waldheim,1.916,55.019,ich,machen,wasser,zeit,dorf,dat,appel,pund,hūs,uns,tüffel
Dornfeld,3.916,55.017,ich,machen,wasser,zeit,dorf,das,apfel,pfund,haus,üns,kartoffel; erdapfel
Kirchholt,3.682,54.996,ich,machen,,zeit,dorf,das,apfel,pfund,haus,üns,erdapfel; kartoffel
Rosau,3.432,54.99,ich,machen,wasser,zeit,dorf,das,apfel,,hūs,uns,erdapfel; kartoffel
Waldberg,2.758,54.964,ich,machen,wasser,zeit,dorf,dat; das,appel,pund,hūs,uns,grumbeer
Weißheim,2.207,54.956,ich,machen,wasser,zeit,dorf,dat,appel,pund,hūs,uns,grumbeer; tüffel
Haselheim,2.559,54.924,ich,machen,wasser,zeit,dorf,dat; das,appel,pund,hūs,uns,grumbeer
Steinbach,3.204,54.915,ich,machen,wasser,zeit,dorf,das,apfel,pfund,hūs,uns,erdapfel
Eichfeld,3.645,54.869,ich,machen,wasser,zeit,dorf,das,apfel,pfund,haus,üns,
Ostfeld,2.017,54.861,ich,machen,wasser,zeit,dorf,das,appel,pund,hūs,uns,grumbeer
Altbach,3.915,54.838,ich,machen,wasser,zeit,dorf,das,apfel,pfund,haus,üns,erdapfel
Birkfeld,2.373,54.837,ich,machen,wasser,zeit,dorf,das,appel,,hūs,uns,grumbeer
Mühlheim,3.009,54.833,ich,machen,wasser,zeit,dorf,das,apfel,pfund,hūs,uns,grumbeer
Lindau,2.751,54.788,ich,machen,wasser,zeit,dorf,das,apfel,pfund,hūs,uns,grumbeer
Lindrode,2.538,54.778,ich,machen,wasser,zeit,dorf,das,apfel,pfund,hūs,uns,grumbeer
Kirchheim,2.217,54.75,ich,,wasser,zeit,dorf,das,appel,pund,hūs,uns,grumbeer
Rosbach,3.15,54.735,ich,machen,wasser,zeit,dorf,das,apfel,pfund,hūs,uns,erdapfel
Waldholt,3.643,54.711,ich,machen,wasser,zeit,dorf,das,apfel,pfund,,üns,erdapfel
Dornrode,3.332,54.665,ich,machen,wasser,zeit,dorf,das,apfel,pfund,hūs,uns,erdapfel
Eichbach,2.538,54.653,ich,machen,wasser,zeit,dorf,das,apfel,pfund,hūs,uns,grumbeer
Mühlholt,2.853,54.64,ich,machen,wasser,zeit,dorf,das,apfel,pfund,hūs,uns,grumbeer
Kirchbach,2.306,54.628,ich,machen,wasser,zeit,dorf,das,apfel,pfund,hūs,uns,grumbeer
Lindberg,3.957,54.627,ich,machen,wasser,zeit,dorf,das,apfel,pfund,haus,üns,erdapfel
Lindfeld,3.068,54.617,ich,machen,wasser,zeit,dorf,das,apfel,pfund,hūs,uns,grumbeer; erdapfel
Steinholt,3.543,54.614,ich,machen,wasser,zeit,dorf,das,apfel,pfund,haus,üns,erdapfel
Kirchberg,2.698,54.567,ich,machen,wasser,zeit,dorf,das,apfel,pfund,hūs,uns,grumbeer
Haselfeld,4.108,54.536,ich,machen,wasser,,dorf,das,apfel,pfund,haus,üns,erdapfel
Felsrode,3.251,54.515,ich,machen,wasser,zeit,dorf,das,apfel,pfund,hūs,uns,erdapfel
Mühlrode,3.634,54.512,ich,machen,wasser,zeit,dorf,das,apfel,pfund,haus,üns,erdapfel
Ostbach,3.871,54.497,ich,,wasser,zeit,dorf,das,apfel,pfund,haus,üns,erdapfel
Grünheim,2.915,54.479,ich,machen,wasser,zeit,dorf,das,apfel,pfund,hūs,uns,grumbeer
Altau,3.412,54.439,ich,machen,wasser,zeit,dorf,das,apfel,pfund,haus,üns,erdapfel
Erlfeld,3.733,54.408,ich,machen,wasser,zeit,dorf,das,apfel,pfund,haus,üns,erdapfel
