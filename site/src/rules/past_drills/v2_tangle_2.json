{"script":{"title":"Tangle","briefing":"","capacity":2,"facts":[{"id":0,"name":"F0","fine":"Up","trouble":"Down","starts_in_trouble":false},{"id":1,"name":"F1","fine":"Up","trouble":"Down","starts_in_trouble":true},{"id":2,"name":"F2","fine":"Up","trouble":"Down","starts_in_trouble":true}],"actions":[{"id":10,"title":"A0","purpose":"fix","sets":[{"fact":1,"is_trouble":false},{"fact":0,"is_trouble":true}],"times_at_most":3},{"id":11,"title":"A1","purpose":"fix","sets":[{"fact":0,"is_trouble":false},{"fact":0,"is_trouble":false}],"times_at_most":3},{"id":12,"title":"A2","purpose":"fix","sets":[{"fact":0,"is_trouble":false}],"times_at_most":3}],"injects":[{"id":30,"title":"I0","channel":"alert","source":"","words":"","hint":"","timing":{"cue":{"reading":32},"delay":15},"needs":[{"fact":1,"is_trouble":false},{"fact":0,"is_trouble":true}],"waits":true,"is_urgent":false,"answers":[12,12],"times_at_most":2,"comes_back_after":6},{"id":31,"title":"I1","channel":"alert","source":"","words":"","hint":"","timing":{"cue":"start","delay":5},"needs":[{"fact":1,"is_trouble":false},{"fact":0,"is_trouble":false}],"waits":true,"is_urgent":true,"answers":[12,12],"times_at_most":4,"comes_back_after":6},{"id":32,"title":"I2","channel":"alert","source":"","words":"","hint":"","timing":{"cue":{"action":10},"delay":0},"needs":[],"waits":true,"is_urgent":false,"answers":[10,10],"times_at_most":3}],"consequences":[{"id":20,"title":"C0","timing":{"cue":{"reading":32},"delay":15},"needs":[],"sets":[{"fact":2,"is_trouble":false},{"fact":2,"is_trouble":true}],"times_at_most":3},{"id":21,"title":"C1","timing":{"cue":"start","delay":10},"needs":[],"sets":[{"fact":0,"is_trouble":false}],"times_at_most":2},{"id":22,"title":"C2","timing":{"cue":{"change":{"fact":1,"is_trouble":true}},"delay":5},"needs":[],"sets":[{"fact":1,"is_trouble":true},{"fact":1,"is_trouble":true}],"times_at_most":2}]},"started_at":"2026-09-21T14:13:20.000Z","steps":[{"at":23,"move":{"act":10}},{"at":23,"move":{"drop":32}},{"at":42,"move":{"act":10}},{"at":43,"move":{"act":11}},{"at":52,"move":{"read_out":31}},{"at":53,"move":{"postpone":32}},{"at":57,"move":{"note":"Noted"}},{"at":59,"move":{"set_aside":31}},{"at":64,"move":{"act":11}},{"at":65,"move":{"read_out":31}},{"at":65,"move":{"act":10}},{"at":67,"move":{"act":11}},{"at":69,"move":{"act":12}},{"at":77,"move":{"hold_news":true}},{"at":81,"move":{"read_out":31}},{"at":84,"move":{"set_repeat_aside":[31,3]}},{"at":88,"move":{"read_out":31}},{"at":95,"move":{"hold_news":false}},{"at":102,"move":{"skip":113}},{"at":123,"move":{"drop":32}}],"watch":"stopped","banked":132000}
