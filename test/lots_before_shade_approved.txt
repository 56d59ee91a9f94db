{"code":"L-1","status":"finished","version":2,"shade":"NAVY","shade_revision":1,"fabric_kg":100.000,"entered":{"by":"cora","at":"2027-01-06T14:38:32.377Z"},"targets":{"Blue":{"grams":2000.000000,"min_grams":1960.000000,"max_grams":2040.000000},"Red":{"grams":500.000000,"min_grams":475.000000,"max_grams":525.000000}},"recipe":{"dyes":{"Blue":2000.000000,"Red":500.000000},"drafted":{"by":"cora","at":"2027-01-06T14:38:32.379Z"}},"released":{"by":"sue","at":"2027-01-06T14:38:32.380Z"},"finished":{"by":"sue","at":"2027-01-06T14:38:32.386Z","outcome":"passed"},"cap_grams":300.000000,"topped_up_grams":100.000000,"bath_grams":{"Blue":2100.000000,"Red":500.000000},"top_ups":[{"number":1,"status":"signed","dyes":{"Blue":100.000000},"proposed":{"by":"cora","at":"2027-01-06T14:38:32.381Z"},"signed":{"by":"sue","at":"2027-01-06T14:38:32.384Z"}},{"number":2,"status":"declined","dyes":{"Blue":50.000000},"proposed":{"by":"Colin","at":"2027-01-06T14:38:32.383Z"},"declined":{"by":"sue","at":"2027-01-06T14:38:32.386Z","reason":"lot finished"}}]}
{"code":"L-2","status":"finished","version":1,"shade":"NAVY","shade_revision":1,"fabric_kg":50.000,"entered":{"by":"cora","at":"2027-01-06T14:38:32.387Z"},"targets":{"Blue":{"grams":1000.000000,"min_grams":980.000000,"max_grams":1020.000000},"Red":{"grams":250.000000,"min_grams":237.500000,"max_grams":262.500000}},"finished":{"by":"sue","at":"2027-01-06T14:38:32.388Z","outcome":"cancelled"},"cap_grams":150.000000,"topped_up_grams":0.000000,"top_ups":[]}
