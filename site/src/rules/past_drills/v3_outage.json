{"script":{"title":"Outage","briefing":"","capacity":2,"facts":[{"id":1,"name":"Payments","fine":"Up","trouble":"Down","starts_in_trouble":true},{"id":2,"name":"Queue","fine":"Short","trouble":"Long","starts_in_trouble":false}],"actions":[{"id":10,"title":"Roll back","purpose":"fix","sets":[],"times_at_most":1},{"id":11,"title":"Switch over","purpose":"fix","sets":[{"fact":1,"is_trouble":false}],"times_at_most":1},{"id":12,"title":"Apologize","purpose":"communicate","sets":[],"times_at_most":1}],"injects":[{"id":30,"title":"Alarm","channel":"alert","source":"","words":"","hint":"","timing":{"cue":"start","delay":10},"needs":[{"fact":1,"is_trouble":true}],"waits":false,"is_urgent":false,"answers":[10,11],"times_at_most":1},{"id":31,"title":"Complaint","channel":"alert","source":"","words":"","hint":"","timing":{"cue":"start","delay":30},"needs":[{"fact":1,"is_trouble":true}],"waits":false,"is_urgent":false,"answers":[12],"times_at_most":3,"comes_back_after":40},{"id":32,"title":"Boss","channel":"alert","source":"","words":"","hint":"","timing":{"cue":{"reading":31},"delay":20},"needs":[],"waits":false,"is_urgent":true,"answers":[],"times_at_most":1},{"id":33,"title":"Thanks","channel":"alert","source":"","words":"","hint":"","timing":{"cue":"start","delay":50},"needs":[{"fact":1,"is_trouble":false}],"waits":true,"is_urgent":false,"answers":[],"times_at_most":1}],"consequences":[{"id":20,"title":"Recovery","timing":{"cue":{"action":10},"delay":60},"needs":[],"sets":[{"fact":1,"is_trouble":false}],"times_at_most":1},{"id":21,"title":"Overflow","timing":{"cue":"start","delay":100},"needs":[{"fact":1,"is_trouble":true}],"sets":[{"fact":2,"is_trouble":true}],"times_at_most":1}]},"started_at":"2027-03-01T09:00:00.000252Z","steps":[{"at":2,"move":{"hold_news":true}},{"at":5,"move":{"bring_forward":31}},{"at":8,"move":{"postpone":31}},{"at":12,"move":{"bring_forward":30}},{"at":15,"move":{"read_out":30}},{"at":20,"move":{"bring_forward":31}},{"at":24,"move":{"read_out":31}},{"at":30,"move":{"act":10}},{"at":33,"move":{"act":12}},{"at":70,"move":{"bring_forward":31}}],"watch":"stopped","banked":110000}
