<?xml version="1.0" encoding="UTF-8"?>
<gpx version="1.1" creator="made up" xmlns="http://www.topografix.com/GPX/1/1">
<trk><name>Round the polder, by the ferry</name><trkseg>
<trkpt lat="52.000021" lon="5.000003"/>
<trkpt lat="52.000016" lon="5.000616"/>
<trkpt lat="52.000018" lon="5.001366"/>
<trkpt lat="51.999960" lon="5.002062"/>
<trkpt lat="51.999968" lon="5.002602"/>
<trkpt lat="51.999992" lon="5.003189"/>
<trkpt lat="52.000019" lon="5.003911"/>
<trkpt lat="52.000217" lon="5.004582"/>
<trkpt lat="52.000045" lon="5.005257"/>
<trkpt lat="52.000089" lon="5.005858"/>
<trkpt lat="52.000176" lon="5.006455"/>
<trkpt lat="52.000029" lon="5.007125"/>
<trkpt lat="52.000104" lon="5.007813"/>
<trkpt lat="52.000075" lon="5.008354"/>
<trkpt lat="52.000116" lon="5.009043"/>
<trkpt lat="52.000120" lon="5.009707"/>
<trkpt lat="51.999964" lon="5.010522"/>
<trkpt lat="51.999989" lon="5.010978"/>
<trkpt lat="51.999968" lon="5.011766"/>
<trkpt lat="51.999941" lon="5.012440"/>
<trkpt lat="51.999998" lon="5.012909"/>
<trkpt lat="51.999972" lon="5.013571"/>
<trkpt lat="52.000033" lon="5.014316"/>
<trkpt lat="51.999988" lon="5.014940"/>
<trkpt lat="52.000018" lon="5.015680"/>
<trkpt lat="52.000055" lon="5.016213"/>
<trkpt lat="52.000007" lon="5.016814"/>
<trkpt lat="51.999999" lon="5.017577"/>
<trkpt lat="52.000286" lon="5.017487"/>
<trkpt lat="52.000648" lon="5.017563"/>
<trkpt lat="52.001138" lon="5.017600"/>
<trkpt lat="52.001536" lon="5.017708"/>
<trkpt lat="52.004597" lon="5.017721"/>
<trkpt lat="52.005003" lon="5.017687"/>
<trkpt lat="52.005312" lon="5.017593"/>
<trkpt lat="52.005796" lon="5.017534"/>
<trkpt lat="52.005817" lon="5.016901"/>
<trkpt lat="52.005807" lon="5.016310"/>
<trkpt lat="52.005737" lon="5.015681"/>
<trkpt lat="52.005708" lon="5.014856"/>
<trkpt lat="52.005842" lon="5.014269"/>
<trkpt lat="52.005837" lon="5.013668"/>
<trkpt lat="52.005928" lon="5.012733"/>
<trkpt lat="52.005829" lon="5.012119"/>
<trkpt lat="52.005931" lon="5.011540"/>
<trkpt lat="52.005928" lon="5.010852"/>
<trkpt lat="52.006013" lon="5.010088"/>
<trkpt lat="52.005992" lon="5.009594"/>
<trkpt lat="52.006046" lon="5.009016"/>
<trkpt lat="52.006048" lon="5.008362"/>
<trkpt lat="52.006161" lon="5.007713"/>
<trkpt lat="52.006187" lon="5.007171"/>
<trkpt lat="52.006259" lon="5.006476"/>
<trkpt lat="52.006305" lon="5.005885"/>
<trkpt lat="52.006298" lon="5.005199"/>
<trkpt lat="52.006360" lon="5.004673"/>
<trkpt lat="52.006529" lon="5.003966"/>
<trkpt lat="52.006436" lon="5.003403"/>
<trkpt lat="52.006378" lon="5.002724"/>
<trkpt lat="52.006445" lon="5.002170"/>
<trkpt lat="52.006521" lon="5.001465"/>
<trkpt lat="52.006460" lon="5.000909"/>
<trkpt lat="52.006518" lon="5.000210"/>
<trkpt lat="52.006352" lon="4.999624"/>
<trkpt lat="52.006379" lon="4.999011"/>
<trkpt lat="52.006377" lon="4.998333"/>
<trkpt lat="52.006411" lon="4.997722"/>
<trkpt lat="52.006307" lon="4.997093"/>
<trkpt lat="52.005876" lon="4.997127"/>
<trkpt lat="52.005506" lon="4.997080"/>
<trkpt lat="52.005077" lon="4.997055"/>
<trkpt lat="52.004650" lon="4.996963"/>
<trkpt lat="52.004329" lon="4.996864"/>
<trkpt lat="52.004023" lon="4.996896"/>
<trkpt lat="52.003481" lon="4.996957"/>
<trkpt lat="52.003204" lon="4.996731"/>
<trkpt lat="52.002766" lon="4.997175"/>
<trkpt lat="52.002458" lon="4.997536"/>
<trkpt lat="52.002132" lon="4.997795"/>
<trkpt lat="52.001970" lon="4.998196"/>
<trkpt lat="52.001544" lon="4.998599"/>
<trkpt lat="52.001208" lon="4.999112"/>
<trkpt lat="52.000897" lon="4.999275"/>
<trkpt lat="52.000576" lon="4.999674"/>
<trkpt lat="52.000257" lon="5.000106"/>
<trkpt lat="51.999973" lon="5.000029"/>
</trkseg></trk>
</gpx>
