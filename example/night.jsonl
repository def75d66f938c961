{"at":"2027-03-01T09:00:00Z","type":"visibility","telescope":"wide","windows":[{"patches":["a1","a2","a3","a4","a5","b1","b2","b3","c1"],"start":"2027-03-01T09:00:00Z","end":"2027-03-01T12:00:00Z"}]}
{"at":"2027-03-01T09:00:00Z","type":"visibility","telescope":"quick","windows":[{"patches":["a1","a2","a3","a4","a5","c1"],"start":"2027-03-01T09:00:00Z","end":"2027-03-01T11:00:00Z"}]}
{"at":"2027-03-01T09:00:00Z","type":"alert","id":"S270301a","revision":1,"event_time":"2027-03-01T08:59:30Z","map":{"a1":0.1,"a2":0.25,"a3":0.2,"a4":0.15,"b1":0.1,"b2":0.1,"b3":0.1}}
{"at":"2027-03-01T09:01:20Z","type":"alert","id":"S270301a","revision":2,"event_time":"2027-03-01T08:59:30Z","map":{"a3":0.02,"a4":0.08,"b1":0.2,"b2":0.45,"b3":0.25}}
{"at":"2027-03-01T09:02:00Z","type":"alert","id":"S270301b","revision":1,"event_time":"2027-03-01T09:01:40Z","map":{"b1":0.4,"c1":0.6}}
{"at":"2027-03-01T09:03:00Z","type":"retraction","id":"S270301b"}
