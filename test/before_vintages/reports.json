{
"/plots": {"items":[{"id":"alta","variety":"sangiovese","hectares":1.0000},{"id":"bassa","variety":"merlot","hectares":1.0000},{"id":"colle","variety":"sangiovese","hectares":1.0000}],"next":null},
"/names": {"items":[{"id":"brunello","rank":1,"plots":["alta","colle"],"liters_per_hectare":5400,"vintage_limits":[],"blend":[{"varieties":["sangiovese"],"min_percent":100.00,"max_percent":100.00}],"min_vintage_percent":0.00},{"id":"rosso","rank":3,"plots":["alta","colle"],"liters_per_hectare":6300,"vintage_limits":[],"blend":[],"min_vintage_percent":0.00},{"id":"toscana","rank":5,"plots":["alta","colle","bassa"],"liters_per_hectare":null,"vintage_limits":[],"blend":[],"min_vintage_percent":0.00}],"next":null},
"/harvests": {"items":[{"id":"0664767a956ea06524edc945a8ca5e2a","plot":"alta","vintage":2025,"kilograms":10000,"unpressed_kilograms":0,"recorded_at":"2027-01-07T08:18:05.796Z","recorded_by":"owner"}],"next":null},
"/tanks": {"items":[{"id":"t1","liters":0.000000,"best_rank":1,"lots":[]},{"id":"t2","liters":0.000000,"best_rank":1,"lots":[]}],"next":null},
"/records": {"items":[{"kind":"bottling","id":"0664767a9576703b96c86a4d8206da22","tank":"t1","liters":5400.000000,"lots":[{"plot":"alta","vintage":2025,"liters":5400.000000}],"recorded_at":"2027-01-07T08:18:05.798Z","recorded_by":"owner","name":"brunello","bottles":7200,"bottle_ml":750},{"kind":"pressing","id":"0664767a957288454ec203ac30749665","tank":"t1","liters":5400.000000,"lots":[{"plot":"alta","vintage":2025,"liters":5400.000000}],"recorded_at":"2027-01-07T08:18:05.797Z","recorded_by":"owner","grapes":[{"harvest":"0664767a956ea06524edc945a8ca5e2a","kilograms":10000}]}],"next":null},
"/balance": {"total":{"pressed":5400.000000,"in_tanks":0.000000,"bottled":5400.000000,"lost":0.000000},"lots":[{"plot":"alta","vintage":2025,"pressed":5400.000000,"in_tanks":0.000000,"bottled":5400.000000,"lost":0.000000}]},
"/tanks/t1/names": {"tank":"t1","liters":0.000000,"bottle_ml":750,"names":[{"name":"brunello","rank":1,"qualifies":false,"obstacles":[{"kind":"empty"}],"bottles":0},{"name":"rosso","rank":3,"qualifies":false,"obstacles":[{"kind":"empty"}],"bottles":0},{"name":"toscana","rank":5,"qualifies":false,"obstacles":[{"kind":"empty"}],"bottles":0}]},
"/names/brunello/allowance?vintage=2025": {"name":"brunello","vintage":2025,"plots":[{"plot":"alta","allowed":5400.000000,"bottled":5400.000000,"left":0.000000},{"plot":"colle","allowed":5400.000000,"bottled":0.000000,"left":5400.000000}]},
"/names/brunello/allowance?vintage=2026": {"name":"brunello","vintage":2026,"plots":[{"plot":"alta","allowed":5400.000000,"bottled":0.000000,"left":5400.000000},{"plot":"colle","allowed":5400.000000,"bottled":0.000000,"left":5400.000000}]}
}
