{"now":"2027-03-01T09:05:00Z","supply":{"machines":10,"licenses":2},"is_offering":false,"runs":[{"id":"0668a13e096f48545fab80d095d58d40","number":1,"name":"tests","owner":"ann","machines":6,"licenses":2,"status":"running","promised_start":"2027-03-01T09:01:00Z","start":"2027-03-01T09:01:00Z","end":"2027-03-01T10:01:00Z"},{"id":"0668a13e09927047bdc054e45c291463","number":2,"name":"tests","owner":"ann","machines":4,"licenses":1,"status":"waiting","promised_start":"2027-03-01T10:01:00Z","start":"2027-03-01T10:01:00Z","end":"2027-03-01T10:31:00Z","waiting_for":{"reason":"licenses","short_by":{"machines":0,"licenses":1},"behind":[{"kind":"run","id":"0668a13e096f48545fab80d095d58d40","name":"tests","owner":"ann"}],"behind_count":1}}],"maintenance":[{"id":"0668a13e09adc8e96a657b4a618029ca","reason":"repairs","owner":"root","machines":5,"licenses":1,"start":"2027-03-01T12:00:00Z","end":"2027-03-01T13:00:00Z"}],"booked":[{"from":"2027-03-01T09:05:00Z","machines":6,"licenses":2},{"from":"2027-03-01T10:01:00Z","machines":4,"licenses":1},{"from":"2027-03-01T10:31:00Z","machines":0,"licenses":0},{"from":"2027-03-01T12:00:00Z","machines":5,"licenses":1},{"from":"2027-03-01T13:00:00Z","machines":0,"licenses":0}]}
