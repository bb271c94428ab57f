{"script":{"title":"Tangle","briefing":"","capacity":1,"facts":[{"id":0,"name":"F0","fine":"Up","trouble":"Down","starts_in_trouble":true},{"id":1,"name":"F1","fine":"Up","trouble":"Down","starts_in_trouble":true},{"id":2,"name":"F2","fine":"Up","trouble":"Down","starts_in_trouble":false}],"actions":[{"id":10,"title":"A0","purpose":"fix","sets":[]},{"id":11,"title":"A1","purpose":"fix","sets":[{"fact":2,"is_trouble":true},{"fact":2,"is_trouble":true}]},{"id":12,"title":"A2","purpose":"fix","sets":[{"fact":2,"is_trouble":true},{"fact":2,"is_trouble":true}]}],"injects":[{"id":30,"title":"I0","channel":"alert","source":"","words":"","hint":"","timing":{"cue":"start","delay":10},"needs":[],"waits":false,"is_urgent":false,"answers":[12,12]},{"id":31,"title":"I1","channel":"alert","source":"","words":"","hint":"","timing":{"cue":"start","delay":10},"needs":[{"fact":1,"is_trouble":false}],"waits":true,"is_urgent":false,"answers":[]},{"id":32,"title":"I2","channel":"alert","source":"","words":"","hint":"","timing":{"cue":"start","delay":15},"needs":[{"fact":1,"is_trouble":false}],"waits":false,"is_urgent":false,"answers":[11]}],"consequences":[{"id":20,"title":"C0","timing":{"cue":{"reading":32},"delay":10},"needs":[{"fact":2,"is_trouble":false}],"sets":[]},{"id":21,"title":"C1","timing":{"cue":"start","delay":0},"needs":[{"fact":0,"is_trouble":false},{"fact":0,"is_trouble":true}],"sets":[{"fact":0,"is_trouble":false}]},{"id":22,"title":"C2","timing":{"cue":"start","delay":0},"needs":[{"fact":2,"is_trouble":false}],"sets":[]}]},"started_at":"2026-09-21T14:13:20.000Z","steps":[{"at":4,"move":{"hold_news":true}},{"at":6,"move":{"skip":10}},{"at":18,"move":{"act":12}},{"at":23,"move":{"hold_news":false}},{"at":28,"move":{"read_out":30}},{"at":58,"move":{"act":11}},{"at":65,"move":{"act":10}},{"at":79,"move":{"note":"Noted"}},{"at":84,"move":{"postpone":31}},{"at":96,"move":{"note":"Noted"}}],"watch":"stopped","banked":112000}
