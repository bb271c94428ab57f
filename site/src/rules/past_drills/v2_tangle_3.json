{"script":{"title":"Tangle","briefing":"","capacity":1,"facts":[{"id":0,"name":"F0","fine":"Up","trouble":"Down","starts_in_trouble":false},{"id":1,"name":"F1","fine":"Up","trouble":"Down","starts_in_trouble":true},{"id":2,"name":"F2","fine":"Up","trouble":"Down","starts_in_trouble":true}],"actions":[{"id":10,"title":"A0","purpose":"fix","sets":[{"fact":0,"is_trouble":true},{"fact":2,"is_trouble":true}],"times_at_most":4},{"id":11,"title":"A1","purpose":"fix","sets":[{"fact":0,"is_trouble":true},{"fact":2,"is_trouble":true}],"times_at_most":3},{"id":12,"title":"A2","purpose":"fix","sets":[{"fact":2,"is_trouble":false},{"fact":2,"is_trouble":false}],"times_at_most":4}],"injects":[{"id":30,"title":"I0","channel":"alert","source":"","words":"","hint":"","timing":{"cue":"start","delay":15},"needs":[{"fact":2,"is_trouble":false}],"waits":true,"is_urgent":false,"answers":[10,11],"times_at_most":3,"comes_back_after":6},{"id":31,"title":"I1","channel":"alert","source":"","words":"","hint":"","timing":{"cue":{"action":11},"delay":5},"needs":[],"waits":true,"is_urgent":false,"answers":[10],"times_at_most":2,"comes_back_after":6},{"id":32,"title":"I2","channel":"alert","source":"","words":"","hint":"","timing":{"cue":{"action":12},"delay":10},"needs":[{"fact":1,"is_trouble":false}],"waits":false,"is_urgent":false,"answers":[10],"times_at_most":3,"comes_back_after":6}],"consequences":[{"id":20,"title":"C0","timing":{"cue":{"change":{"fact":0,"is_trouble":true}},"delay":15},"needs":[{"fact":1,"is_trouble":true}],"sets":[{"fact":2,"is_trouble":false}],"times_at_most":1},{"id":21,"title":"C1","timing":{"cue":{"reading":30},"delay":10},"needs":[],"sets":[{"fact":2,"is_trouble":false},{"fact":0,"is_trouble":true}],"times_at_most":2},{"id":22,"title":"C2","timing":{"cue":{"action":10},"delay":15},"needs":[],"sets":[{"fact":1,"is_trouble":true}],"times_at_most":3}]},"started_at":"2026-09-21T14:13:20.000Z","steps":[{"at":15,"move":{"act":10}},{"at":18,"move":{"act":11}},{"at":19,"move":{"skip":23}},{"at":26,"move":{"act":12}},{"at":26,"move":{"read_out":30}},{"at":30,"move":{"act":11}},{"at":34,"move":{"act":12}},{"at":37,"move":{"read_out":31}},{"at":37,"move":{"set_aside":31}},{"at":38,"move":{"read_out":30}},{"at":41,"move":{"act":10}},{"at":49,"move":{"read_out":31}},{"at":57,"move":{"drop":30}},{"at":72,"move":{"mark_repeat_answered":[31,2]}},{"at":78,"move":{"act":12}},{"at":79,"move":{"act":12}},{"at":109,"move":{"act":11}}],"watch":"stopped","banked":131000}
