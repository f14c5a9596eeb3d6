{"date":"2027-01-02","leader":"Ines","is_example":false,
"parties":[
{"id":1,"name":"Party 1","walkers":"","route":["dunes"],"start":"08:00:00","finish":"12:00:00","rest":0},
{"id":2,"name":"Party 2","walkers":"","route":["dunes"],"start":"08:00:00","finish":"12:00:00","rest":0},
{"id":3,"name":"Party 3","walkers":"","route":["dunes"],"start":"08:00:00","finish":"12:00:00","rest":0}],
"sightings":[
{"id":4,"party":1,"flock":4,"note":{"bird":"FIRST","count":10,"details":{"marks":"Seen well.","how_counted":"","has_photo":false}}},
{"id":5,"party":2,"flock":4,"note":{"bird":"SECOND","count":20,"details":{"marks":"Seen well.","how_counted":"","has_photo":false}}},
{"id":6,"party":3,"flock":6,"note":{"bird":"THIRD","count":30,"details":{"marks":"Seen well.","how_counted":"","has_photo":false}}}],
"kept_apart":[[4,6]],"next_id":7}
