vial,type,internal standard,caffeine area,caffeine known,theobromine area,theobromine known
Cal 1,calibrant,50210,1065,1,640,1
Cal 2,calibrant,49870,10020,10,6010,10
Cal 3,calibrant,50440,50390,50,30310,50
QC 1,control,50100,25300,25,14890,25
Tea,sample,49650,31780,,2950,
Espresso,sample,50320,88410,,410,
QC 2,control,49980,24710,25,15240,25
Cola,sample,,9870,,,
Cocoa,sample,50050,4120,,27700,
QC 3,control,50270,25560,25,11030,25
