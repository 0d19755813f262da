<?xml version="1.0" encoding="UTF-8"?>
<gpx version="1.1" creator="made up" xmlns="http://www.topografix.com/GPX/1/1">
<trk><name>To the village, with a wrong turn over the bridge</name><trkseg>
<trkpt lat="52.000270" lon="5.008764"/>
<trkpt lat="52.000270" lon="5.009641"/>
<trkpt lat="52.000270" lon="5.010517"/>
<trkpt lat="52.000270" lon="5.011394"/>
<trkpt lat="52.000270" lon="5.012270"/>
<trkpt lat="52.000270" lon="5.013147"/>
<trkpt lat="52.000270" lon="5.014023"/>
<trkpt lat="52.000270" lon="5.014900"/>
<trkpt lat="52.000270" lon="5.015776"/>
<trkpt lat="52.000270" lon="5.016653"/>
<trkpt lat="52.000270" lon="5.017529"/>
<trkpt lat="52.000000" lon="5.017529"/>
<trkpt lat="52.000000" lon="5.016653"/>
<trkpt lat="52.000000" lon="5.015776"/>
<trkpt lat="52.000000" lon="5.014900"/>
<trkpt lat="52.000000" lon="5.015776"/>
<trkpt lat="52.000000" lon="5.016653"/>
<trkpt lat="52.000000" lon="5.017529"/>
<trkpt lat="52.000270" lon="5.017529"/>
<trkpt lat="52.000755" lon="5.017617"/>
<trkpt lat="52.001241" lon="5.017704"/>
<trkpt lat="52.001727" lon="5.017792"/>
<trkpt lat="52.002212" lon="5.017880"/>
<trkpt lat="52.002698" lon="5.017967"/>
<trkpt lat="52.003208" lon="5.017894"/>
<trkpt lat="52.003717" lon="5.017821"/>
<trkpt lat="52.004227" lon="5.017748"/>
<trkpt lat="52.004736" lon="5.017675"/>
<trkpt lat="52.005246" lon="5.017602"/>
<trkpt lat="52.005756" lon="5.017529"/>
</trkseg></trk>
</gpx>
