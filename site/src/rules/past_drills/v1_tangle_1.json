{"script":{"title":"Tangle","briefing":"","capacity":1,"facts":[{"id":0,"name":"F0","fine":"Up","trouble":"Down","starts_in_trouble":true},{"id":1,"name":"F1","fine":"Up","trouble":"Down","starts_in_trouble":false},{"id":2,"name":"F2","fine":"Up","trouble":"Down","starts_in_trouble":false}],"actions":[{"id":10,"title":"A0","purpose":"fix","sets":[]},{"id":11,"title":"A1","purpose":"fix","sets":[{"fact":0,"is_trouble":false},{"fact":0,"is_trouble":false}]},{"id":12,"title":"A2","purpose":"fix","sets":[]}],"injects":[{"id":30,"title":"I0","channel":"alert","source":"","words":"","hint":"","timing":{"cue":"start","delay":5},"needs":[],"waits":true,"is_urgent":false,"answers":[11,11]},{"id":31,"title":"I1","channel":"alert","source":"","words":"","hint":"","timing":{"cue":"start","delay":15},"needs":[{"fact":0,"is_trouble":true}],"waits":true,"is_urgent":false,"answers":[]},{"id":32,"title":"I2","channel":"alert","source":"","words":"","hint":"","timing":{"cue":"start","delay":0},"needs":[{"fact":1,"is_trouble":false},{"fact":1,"is_trouble":false}],"waits":false,"is_urgent":false,"answers":[]}],"consequences":[{"id":20,"title":"C0","timing":{"cue":{"change":{"fact":1,"is_trouble":true}},"delay":5},"needs":[],"sets":[{"fact":0,"is_trouble":false},{"fact":1,"is_trouble":false}]},{"id":21,"title":"C1","timing":{"cue":"start","delay":5},"needs":[{"fact":1,"is_trouble":false},{"fact":1,"is_trouble":true}],"sets":[{"fact":0,"is_trouble":false}]},{"id":22,"title":"C2","timing":{"cue":{"action":12},"delay":10},"needs":[],"sets":[{"fact":1,"is_trouble":true}]}]},"started_at":"2026-09-21T14:13:20.000Z","steps":[{"at":3,"move":{"act":12}},{"at":6,"move":{"read_out":32}},{"at":8,"move":{"read_out":30}},{"at":14,"move":{"skip":15}},{"at":23,"move":{"mark_answered":30}},{"at":29,"move":{"hold_news":true}},{"at":38,"move":{"postpone":31}},{"at":38,"move":{"note":"Noted"}},{"at":45,"move":{"act":11}},{"at":66,"move":{"hold_news":false}},{"at":107,"move":{"drop":31}}],"watch":"stopped","banked":112000}
