written,district,previous,next,nearby,tag,value,format,note
Derby,Kimberley,,,,phoneme,ˈdɜːbi,,These rows are samples. Nobody has approved them.
Derby,North East Tasmania,,,,phoneme,ˈdɑːbi,,
Launceston,,,,,phoneme,ˈlɒnsɛstən,,
Ringarooma,,,,,phoneme,ˌɹɪŋəˈɹuːmə,,
Moe,Gippsland,,,,phoneme,ˈmoʊi,,
Wagga Wagga,,,,,phoneme,ˈwɒɡə ˈwɒɡə,,
Helens|High|Main|River|Road,,,,,plain,,,
Watch and Act|Emergency Warning,,,,,plain,,,
St,,@name,@word|@number|@edge,,sub,Street,,
St,,@word|@number|@edge,@name,,sub,Saint,,
Dr,,@name,@word|@number|@edge,,sub,Drive,,
Dr,,@word|@edge,@name,,sub,Doctor,,
Mt,,,@name,,sub,Mount,,
Rd,,,,,sub,Road,,
Hwy,,,,,sub,Highway,,
SES|CFA|RFS|ABC,,,,,say-as,characters,,
km,,@number,,,sub,kilometres,,
km/h,,@number,,,sub,kilometres per hour,,
m,,@number,,,sub,metres,,
000,,,,call|dial|ring|phone,sub,triple zero,,
112|106|13 ## ##|13# ###|1800 ### ###|(0#) #### ####,,,,call|dial|ring|phone,say-as,telephone,,
#|##|###|####,,,km|m|kilometres|metres,,say-as,cardinal,,
#:##|##:##,,,am|pm,,plain,,,
{low}-{high},,,km|m|mm,,sub,{low} to {high},,
{hour:0-23}:{minute:0-59},,,,,say-as,time,hms24,
{day:1-31}/{month:1-12}/####,,,,,say-as,date,dmy,
