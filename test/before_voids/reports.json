{
"/records": {"items":[{"kind":"blend","id":"0664689cd6ff0052866f6f9f328a9d2b","tank":"v2","liters":20.000000,"lots":[{"plot":"bassa","vintage":2026,"liters":20.000000}],"recorded_at":"2027-01-06T15:45:30.976Z","recorded_by":"owner","into":"v1"},{"kind":"declassification","id":"0664689cd6fb182c8137259c85a54d3c","tank":"v2","liters":1000.000000,"lots":[{"plot":"bassa","vintage":2026,"liters":1000.000000}],"recorded_at":"2027-01-06T15:45:30.975Z","recorded_by":"owner","name":"toscana"},{"kind":"pressing","id":"0664689cd6f34805b87612b06d11e4fa","tank":"v2","liters":1000.000000,"lots":[{"plot":"bassa","vintage":2026,"liters":1000.000000}],"recorded_at":"2027-01-06T15:45:30.973Z","recorded_by":"owner","grapes":[{"harvest":"0664689cd6ef60d900a6960c4e00be8d","kilograms":10000}]},{"kind":"pressing","id":"0664689cd6e790e04fab5cf915cd30cb","tank":"v1","liters":5000.000000,"lots":[{"plot":"alta","vintage":2026,"liters":5000.000000}],"recorded_at":"2027-01-06T15:45:30.970Z","recorded_by":"owner","grapes":[{"harvest":"0664689cd6e3a8dffa74bb8f7698b1c3","kilograms":10000}]},{"kind":"loss","id":"0664689cd6dfc06131002ce4757360dd","tank":"u1","liters":7000.000000,"lots":[{"plot":"alta","vintage":2026,"liters":7000.000000}],"recorded_at":"2027-01-06T15:45:30.968Z","recorded_by":"owner","reason":"lees"},{"kind":"declassification","id":"0664689cd6dbd818c542ef17476124a6","tank":"u1","liters":7000.000000,"lots":[{"plot":"alta","vintage":2026,"liters":7000.000000}],"recorded_at":"2027-01-06T15:45:30.967Z","recorded_by":"owner","name":"toscana"},{"kind":"pressing","id":"0664689cd6d020e0a1e7b9f0275e81b9","tank":"u1","liters":7000.000000,"lots":[{"plot":"alta","vintage":2026,"liters":7000.000000}],"recorded_at":"2027-01-06T15:45:30.964Z","recorded_by":"owner","grapes":[{"harvest":"0664689cd6c850445d4f3954e1815164","kilograms":10000}]},{"kind":"pressing","id":"0664689cd6c468c04e22f54f7600ef53","tank":"t3","liters":500.000000,"lots":[{"plot":"bassa","vintage":2026,"liters":500.000000}],"recorded_at":"2027-01-06T15:45:30.961Z","recorded_by":"owner","grapes":[{"harvest":"0664689cd6bc98a9fd189f044e6e55f4","kilograms":10000}]},{"kind":"bottling","id":"0664689cd6b0e061bf0fc7f0273943e1","tank":"t2","liters":300.000000,"lots":[{"plot":"alta","vintage":2026,"liters":225.563910},{"plot":"bassa","vintage":2026,"liters":74.436090}],"recorded_at":"2027-01-06T15:45:30.956Z","recorded_by":"owner","name":"toscana","bottles":400,"bottle_ml":750},{"kind":"blend","id":"0664689cd6a9104565539fdeb13c9df5","tank":"t1","liters":3000.000000,"lots":[{"plot":"alta","vintage":2026,"liters":3000.000000}],"recorded_at":"2027-01-06T15:45:30.954Z","recorded_by":"owner","into":"t2"},{"kind":"loss","id":"0664689cd69d58ec5f2b4b73ce8d3b55","tank":"t2","liters":10.000000,"lots":[{"plot":"bassa","vintage":2026,"liters":10.000000}],"recorded_at":"2027-01-06T15:45:30.951Z","recorded_by":"owner","reason":"lees"},{"kind":"pressing","id":"0664689cd69970e87f5caf9d13d20f81","tank":"t2","liters":1000.000000,"lots":[{"plot":"bassa","vintage":2026,"liters":1000.000000}],"recorded_at":"2027-01-06T15:45:30.950Z","recorded_by":"owner","grapes":[{"harvest":"0664689cd68db8e9f95abe9798e8e066","kilograms":10000}]},{"kind":"pressing","id":"0664689cd685e8e00c7e45d7ce4359a6","tank":"t1","liters":5000.000000,"lots":[{"plot":"alta","vintage":2026,"liters":5000.000000}],"recorded_at":"2027-01-06T15:45:30.945Z","recorded_by":"owner","grapes":[{"harvest":"0664689cd67e1852e18b42021d15e051","kilograms":10000}]}],"next":null},
"/harvests": {"items":[{"id":"0664689cd6ef60d900a6960c4e00be8d","plot":"bassa","vintage":2026,"kilograms":10000,"unpressed_kilograms":0,"recorded_at":"2027-01-06T15:45:30.972Z","recorded_by":"owner"},{"id":"0664689cd6e3a8dffa74bb8f7698b1c3","plot":"alta","vintage":2026,"kilograms":10000,"unpressed_kilograms":0,"recorded_at":"2027-01-06T15:45:30.969Z","recorded_by":"owner"},{"id":"0664689cd6c850445d4f3954e1815164","plot":"alta","vintage":2026,"kilograms":10000,"unpressed_kilograms":0,"recorded_at":"2027-01-06T15:45:30.962Z","recorded_by":"owner"},{"id":"0664689cd6bc98a9fd189f044e6e55f4","plot":"bassa","vintage":2026,"kilograms":10000,"unpressed_kilograms":0,"recorded_at":"2027-01-06T15:45:30.959Z","recorded_by":"owner"},{"id":"0664689cd68db8e9f95abe9798e8e066","plot":"bassa","vintage":2026,"kilograms":10000,"unpressed_kilograms":0,"recorded_at":"2027-01-06T15:45:30.947Z","recorded_by":"owner"},{"id":"0664689cd67e1852e18b42021d15e051","plot":"alta","vintage":2026,"kilograms":10000,"unpressed_kilograms":0,"recorded_at":"2027-01-06T15:45:30.943Z","recorded_by":"owner"}],"next":null},
"/tanks": {"items":[{"id":"t1","liters":2000.000000,"best_rank":1,"lots":[{"plot":"alta","vintage":2026,"liters":2000.000000}]},{"id":"t2","liters":3690.000000,"best_rank":1,"lots":[{"plot":"alta","vintage":2026,"liters":2774.436090},{"plot":"bassa","vintage":2026,"liters":915.563910}]},{"id":"t3","liters":500.000000,"best_rank":1,"lots":[{"plot":"bassa","vintage":2026,"liters":500.000000}]},{"id":"u1","liters":0.000000,"best_rank":1,"lots":[]},{"id":"u2","liters":0.000000,"best_rank":1,"lots":[]},{"id":"v1","liters":5020.000000,"best_rank":5,"lots":[{"plot":"alta","vintage":2026,"liters":5000.000000},{"plot":"bassa","vintage":2026,"liters":20.000000}]},{"id":"v2","liters":980.000000,"best_rank":5,"lots":[{"plot":"bassa","vintage":2026,"liters":980.000000}]}],"next":null},
"/balance": {"total":{"pressed":19500.000000,"in_tanks":12190.000000,"bottled":300.000000,"lost":7010.000000},"lots":[{"plot":"alta","vintage":2026,"pressed":17000.000000,"in_tanks":9774.436090,"bottled":225.563910,"lost":7000.000000},{"plot":"bassa","vintage":2026,"pressed":2500.000000,"in_tanks":2415.563910,"bottled":74.436090,"lost":10.000000}]},
"/tanks/t2/names": {"tank":"t2","liters":3690.000000,"bottle_ml":750,"names":[{"name":"brunello","rank":1,"qualifies":false,"obstacles":[{"kind":"outside_plots","plots":["bassa"]},{"kind":"blend","rule":{"varieties":["sangiovese"],"min_percent":100.00,"max_percent":100.00},"percent":75.19}],"bottles":0},{"name":"chianti","rank":3,"qualifies":false,"obstacles":[{"kind":"blend","rule":{"varieties":["sangiovese"],"min_percent":80.00,"max_percent":100.00},"percent":75.19}],"bottles":0},{"name":"toscana","rank":5,"qualifies":true,"obstacles":[],"bottles":4920}]},
"/names/toscana/allowance?vintage=2026": {"name":"toscana","vintage":2026,"plots":[{"plot":"alta","allowed":null,"bottled":225.563910,"left":null},{"plot":"bassa","allowed":null,"bottled":74.436090,"left":null}]}
}
