{"type": "FeatureCollection", "features": [
{"type": "Feature", "properties": {"name": "Kanaaldijk Zuid"}, "geometry": {"type": "LineString", "coordinates": [[5.0, 52.0], [5.008764, 52.0], [5.017529, 52.0]]}},
{"type": "Feature", "properties": {"name": "Kanaaldijk Noord"}, "geometry": {"type": "LineString", "coordinates": [[5.0, 52.00027], [5.008764, 52.00027], [5.017529, 52.00027]]}},
{"type": "Feature", "properties": {"name": "Sluisbrug"}, "geometry": {"type": "LineString", "coordinates": [[5.0, 52.0], [5.0, 52.00027]]}},
{"type": "Feature", "properties": {"name": "Ophaalbrug"}, "geometry": {"type": "LineString", "coordinates": [[5.017529, 52.0], [5.017529, 52.00027]]}},
{"type": "Feature", "properties": {"name": "Molenweg"}, "geometry": {"type": "LineString", "coordinates": [[5.017529, 52.00027], [5.017967, 52.002698], [5.017529, 52.005756]]}},
{"type": "Feature", "properties": {"name": "Dorpsstraat", "oneway": "yes"}, "geometry": {"type": "LineString", "coordinates": [[5.017529, 52.005756], [5.010225, 52.005936]]}},
{"type": "Feature", "properties": {"name": "Achterweg", "oneway": "yes"}, "geometry": {"type": "LineString", "coordinates": [[5.010225, 52.005936], [5.010517, 52.006835], [5.017237, 52.006655], [5.017529, 52.005756]]}},
{"type": "Feature", "properties": {"name": "Kerkepad"}, "geometry": {"type": "LineString", "coordinates": [[5.010225, 52.005936], [5.008764, 52.003597], [5.008764, 52.00027]]}},
{"type": "Feature", "properties": {"name": "Veerweg"}, "geometry": {"type": "LineString", "coordinates": [[5.010225, 52.005936], [5.005843, 52.006295]]}},
{"type": "Feature", "properties": {"name": "Overzijde"}, "geometry": {"type": "LineString", "coordinates": [[5.001461, 52.006475], [4.997079, 52.006295]]}},
{"type": "Feature", "properties": {"name": "Polderweg"}, "geometry": {"type": "LineString", "coordinates": [[4.997079, 52.006295], [4.996786, 52.003148], [5.0, 52.00027]]}},
{"type": "Feature", "properties": {"rcn_ref": "45"}, "geometry": {"type": "Point", "coordinates": [5.0, 52.0]}},
{"type": "Feature", "properties": {"rcn_ref": "12"}, "geometry": {"type": "Point", "coordinates": [5.017529, 52.0]}},
{"type": "Feature", "properties": {"rcn_ref": "07"}, "geometry": {"type": "Point", "coordinates": [5.017529, 52.005756]}},
{"type": "Feature", "properties": {"rcn_ref": "83"}, "geometry": {"type": "Point", "coordinates": [5.010225, 52.005936]}},
{"type": "Feature", "properties": {"rcn_ref": "21"}, "geometry": {"type": "Point", "coordinates": [4.997079, 52.006295]}},
{"type": "Feature", "properties": {"rcn_ref": "64"}, "geometry": {"type": "Point", "coordinates": [5.008764, 52.00027]}}
]}
