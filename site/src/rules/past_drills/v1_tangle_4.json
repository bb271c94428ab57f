{"script":{"title":"Tangle","briefing":"","capacity":2,"facts":[{"id":0,"name":"F0","fine":"Up","trouble":"Down","starts_in_trouble":false},{"id":1,"name":"F1","fine":"Up","trouble":"Down","starts_in_trouble":false},{"id":2,"name":"F2","fine":"Up","trouble":"Down","starts_in_trouble":true}],"actions":[{"id":10,"title":"A0","purpose":"fix","sets":[{"fact":2,"is_trouble":true},{"fact":2,"is_trouble":false}]},{"id":11,"title":"A1","purpose":"fix","sets":[{"fact":2,"is_trouble":true},{"fact":0,"is_trouble":false}]},{"id":12,"title":"A2","purpose":"fix","sets":[{"fact":0,"is_trouble":true}]}],"injects":[{"id":30,"title":"I0","channel":"alert","source":"","words":"","hint":"","timing":{"cue":{"action":12},"delay":10},"needs":[{"fact":1,"is_trouble":false},{"fact":2,"is_trouble":false}],"waits":false,"is_urgent":false,"answers":[11]},{"id":31,"title":"I1","channel":"alert","source":"","words":"","hint":"","timing":{"cue":"start","delay":10},"needs":[{"fact":0,"is_trouble":true}],"waits":true,"is_urgent":true,"answers":[12]},{"id":32,"title":"I2","channel":"alert","source":"","words":"","hint":"","timing":{"cue":"start","delay":5},"needs":[],"waits":false,"is_urgent":true,"answers":[11,11]}],"consequences":[{"id":20,"title":"C0","timing":{"cue":{"action":11},"delay":0},"needs":[],"sets":[{"fact":2,"is_trouble":false},{"fact":1,"is_trouble":true}]},{"id":21,"title":"C1","timing":{"cue":"start","delay":0},"needs":[{"fact":2,"is_trouble":false}],"sets":[]},{"id":22,"title":"C2","timing":{"cue":"start","delay":15},"needs":[{"fact":1,"is_trouble":true},{"fact":2,"is_trouble":false}],"sets":[{"fact":0,"is_trouble":false},{"fact":2,"is_trouble":false}]}]},"started_at":"2026-09-21T14:13:20.000Z","steps":[{"at":7,"move":{"act":10}},{"at":8,"move":{"read_out":32}},{"at":25,"move":{"postpone":31}},{"at":39,"move":{"act":12}},{"at":40,"move":{"skip":49}},{"at":52,"move":{"read_out":30}},{"at":62,"move":{"skip":85}},{"at":89,"move":{"read_out":31}},{"at":101,"move":{"note":"Noted"}},{"at":103,"move":{"act":11}}],"watch":"stopped","banked":129000}
