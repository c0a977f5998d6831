{"items":[{"kind":"blend","id":"06647448abe628df074369f5a455597b","tank":"t1","liters":6000.000000,"lots":[{"plot":"alta","vintage":2026,"liters":6000.000000}],"recorded_at":"2027-01-07T05:40:58.473Z","recorded_by":"owner","into":"t2"},{"kind":"pressing","id":"06647448abe2400370928142167b0146","tank":"t1","liters":6000.000000,"lots":[{"plot":"alta","vintage":2026,"liters":6000.000000}],"recorded_at":"2027-01-07T05:40:58.472Z","recorded_by":"owner","grapes":[{"harvest":"06647448abda700fbbb871ba928d51c4","kilograms":10000}]}],"next":null}
