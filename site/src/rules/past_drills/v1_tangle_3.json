{"script":{"title":"Tangle","briefing":"","capacity":2,"facts":[{"id":0,"name":"F0","fine":"Up","trouble":"Down","starts_in_trouble":false},{"id":1,"name":"F1","fine":"Up","trouble":"Down","starts_in_trouble":false},{"id":2,"name":"F2","fine":"Up","trouble":"Down","starts_in_trouble":true}],"actions":[{"id":10,"title":"A0","purpose":"fix","sets":[{"fact":0,"is_trouble":false},{"fact":1,"is_trouble":true}]},{"id":11,"title":"A1","purpose":"fix","sets":[]},{"id":12,"title":"A2","purpose":"fix","sets":[{"fact":1,"is_trouble":false}]}],"injects":[{"id":30,"title":"I0","channel":"alert","source":"","words":"","hint":"","timing":{"cue":{"action":10},"delay":0},"needs":[],"waits":false,"is_urgent":false,"answers":[11,12]},{"id":31,"title":"I1","channel":"alert","source":"","words":"","hint":"","timing":{"cue":{"change":{"fact":1,"is_trouble":false}},"delay":10},"needs":[{"fact":1,"is_trouble":false}],"waits":true,"is_urgent":false,"answers":[11]},{"id":32,"title":"I2","channel":"alert","source":"","words":"","hint":"","timing":{"cue":{"reading":30},"delay":5},"needs":[{"fact":1,"is_trouble":true},{"fact":1,"is_trouble":false}],"waits":true,"is_urgent":true,"answers":[]}],"consequences":[{"id":20,"title":"C0","timing":{"cue":{"reading":30},"delay":0},"needs":[{"fact":2,"is_trouble":true}],"sets":[{"fact":1,"is_trouble":false},{"fact":2,"is_trouble":false}]},{"id":21,"title":"C1","timing":{"cue":"start","delay":5},"needs":[],"sets":[{"fact":0,"is_trouble":true},{"fact":0,"is_trouble":false}]},{"id":22,"title":"C2","timing":{"cue":"start","delay":0},"needs":[{"fact":2,"is_trouble":false},{"fact":2,"is_trouble":false}],"sets":[{"fact":0,"is_trouble":false},{"fact":2,"is_trouble":true}]}]},"started_at":"2026-09-21T14:13:20.000Z","steps":[{"at":18,"move":{"note":"Noted"}},{"at":25,"move":{"act":10}},{"at":37,"move":{"read_out":30}},{"at":39,"move":{"note":"Noted"}},{"at":41,"move":{"set_aside":30}},{"at":64,"move":{"postpone":31}},{"at":72,"move":{"skip":124}},{"at":124,"move":{"postpone":31}},{"at":142,"move":{"skip":184}},{"at":191,"move":{"read_out":31}}],"watch":"stopped","banked":200000}
