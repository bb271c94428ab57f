{"script":{"title":"Tangle","briefing":"","capacity":1,"facts":[{"id":0,"name":"F0","fine":"Up","trouble":"Down","starts_in_trouble":false},{"id":1,"name":"F1","fine":"Up","trouble":"Down","starts_in_trouble":false},{"id":2,"name":"F2","fine":"Up","trouble":"Down","starts_in_trouble":false}],"actions":[{"id":10,"title":"A0","purpose":"fix","sets":[],"times_at_most":3},{"id":11,"title":"A1","purpose":"fix","sets":[],"times_at_most":4},{"id":12,"title":"A2","purpose":"fix","sets":[{"fact":1,"is_trouble":true}],"times_at_most":4}],"injects":[{"id":30,"title":"I0","channel":"alert","source":"","words":"","hint":"","timing":{"cue":{"reading":32},"delay":5},"needs":[],"waits":false,"is_urgent":false,"answers":[11,11],"times_at_most":4,"comes_back_after":6},{"id":31,"title":"I1","channel":"alert","source":"","words":"","hint":"","timing":{"cue":{"change":{"fact":1,"is_trouble":false}},"delay":15},"needs":[],"waits":false,"is_urgent":false,"answers":[10,11],"times_at_most":4},{"id":32,"title":"I2","channel":"alert","source":"","words":"","hint":"","timing":{"cue":"start","delay":10},"needs":[{"fact":1,"is_trouble":false},{"fact":1,"is_trouble":false}],"waits":false,"is_urgent":false,"answers":[12,11],"times_at_most":4,"comes_back_after":6}],"consequences":[{"id":20,"title":"C0","timing":{"cue":{"reading":30},"delay":15},"needs":[{"fact":0,"is_trouble":true}],"sets":[],"times_at_most":3},{"id":21,"title":"C1","timing":{"cue":{"action":12},"delay":15},"needs":[],"sets":[{"fact":0,"is_trouble":false},{"fact":2,"is_trouble":true}],"times_at_most":2},{"id":22,"title":"C2","timing":{"cue":"start","delay":0},"needs":[{"fact":1,"is_trouble":true}],"sets":[],"times_at_most":2}]},"started_at":"2026-09-21T14:13:20.000Z","steps":[{"at":1,"move":{"skip":10}},{"at":11,"move":{"read_out":32}},{"at":12,"move":{"skip":16}},{"at":27,"move":{"act":11}},{"at":30,"move":{"read_out":30}},{"at":38,"move":{"act":11}},{"at":39,"move":{"postpone":32}},{"at":42,"move":{"read_out":30}},{"at":44,"move":{"act":12}},{"at":51,"move":{"read_out":30}},{"at":63,"move":{"drop":30}},{"at":73,"move":{"mark_repeat_answered":[30,3]}},{"at":74,"move":{"act":11}},{"at":82,"move":{"act":11}},{"at":83,"move":{"act":12}},{"at":91,"move":{"note":"Noted"}},{"at":97,"move":{"act":10}},{"at":108,"move":{"act":12}},{"at":108,"move":{"note":"Noted"}}],"watch":"stopped","banked":115000}
