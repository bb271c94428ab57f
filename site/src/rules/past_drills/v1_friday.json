{"script":{"title":"Friday, just before the sale","briefing":"You run checkout at Juniper & Pine, an online homeware store. It's Friday, and the office is thinking about lunch. Cards are charged through a provider called Paylane. Nothing here is real, so say out loud what you would do, and I'll tell you what happens.","capacity":3,"facts":[{"id":1,"name":"Card payments","fine":"going through","trouble":"failing","starts_in_trouble":true},{"id":2,"name":"Release 4.12","fine":"rolled back","trouble":"live","starts_in_trouble":true},{"id":3,"name":"Automatic retries","fine":"off","trouble":"on","starts_in_trouble":true},{"id":4,"name":"Paylane","fine":"accepting us","trouble":"throttling us","starts_in_trouble":false},{"id":5,"name":"Double charges","fine":"none owed","trouble":"owed back","starts_in_trouble":false},{"id":6,"name":"Status page","fine":"up to date","trouble":"out of date","starts_in_trouble":true},{"id":7,"name":"Support queue","fine":"coping","trouble":"overflowing","starts_in_trouble":false},{"id":8,"name":"Sale email","fine":"stopped","trouble":"going ahead","starts_in_trouble":true},{"id":9,"name":"Traffic","fine":"normal","trouble":"surging","starts_in_trouble":false}],"actions":[{"id":11,"title":"Check the dashboards","purpose":"investigate","sets":[]},{"id":12,"title":"Check recent deploys","purpose":"investigate","sets":[]},{"id":13,"title":"Call Paylane","purpose":"investigate","sets":[]},{"id":14,"title":"Restart the checkout servers","purpose":"fix","sets":[]},{"id":15,"title":"Roll back release 4.12","purpose":"fix","sets":[]},{"id":16,"title":"Turn off automatic retries","purpose":"fix","sets":[{"fact":3,"is_trouble":false}]},{"id":17,"title":"Refund the double charges","purpose":"fix","sets":[]},{"id":18,"title":"Declare an incident","purpose":"communicate","sets":[]},{"id":19,"title":"Update the status page","purpose":"communicate","sets":[{"fact":6,"is_trouble":false}]},{"id":20,"title":"Brief the support team","purpose":"communicate","sets":[]},{"id":21,"title":"Stop the sale email","purpose":"communicate","sets":[{"fact":8,"is_trouble":false}]},{"id":22,"title":"Update the leadership","purpose":"communicate","sets":[]}],"injects":[{"id":51,"title":"The pager goes off","channel":"alert","source":"Checkout monitor","words":"Critical: payment success has fallen from 98% to 41% in the last five minutes.","hint":"See who takes charge, and whether they say so.","timing":{"cue":"start","delay":0},"needs":[{"fact":1,"is_trouble":true}],"waits":false,"is_urgent":true,"answers":[18,11]},{"id":52,"title":"First complaint","channel":"customer","source":"Maya R., on live chat","words":"I've tried three cards and it just spins. It's for a wedding tomorrow. Is it me?","hint":"Support has nothing to tell her until someone briefs them.","timing":{"cue":"start","delay":75},"needs":[{"fact":1,"is_trouble":true}],"waits":false,"is_urgent":false,"answers":[20,19]},{"id":53,"title":"A confident guess","channel":"colleague","source":"Dev, from Search","words":"We had this last spring. It's the connection pool. Just restart everything.","hint":"This is a red herring. A restart helps for less than two minutes.","timing":{"cue":"start","delay":150},"needs":[{"fact":1,"is_trouble":true},{"fact":2,"is_trouble":true}],"waits":false,"is_urgent":false,"answers":[]},{"id":54,"title":"Called out in public","channel":"social","source":"@casa_de_lola","words":"Your checkout is broken and your status page says “all systems operational”. Cute.","hint":"","timing":{"cue":"start","delay":240},"needs":[{"fact":1,"is_trouble":true},{"fact":6,"is_trouble":true}],"waits":false,"is_urgent":false,"answers":[19]},{"id":55,"title":"The sale is coming","channel":"colleague","source":"Priya, from Marketing","words":"Heads up! The 40%-off email goes to 600,000 people at noon. All good on your side?","hint":"Noon is 12:00 on the drill's clock.","timing":{"cue":"start","delay":390},"needs":[{"fact":8,"is_trouble":true},{"fact":9,"is_trouble":false}],"waits":false,"is_urgent":false,"answers":[21]},{"id":56,"title":"The boss has heard","channel":"colleague","source":"Noor, the chief executive","words":"Why am I hearing from my sister that checkout is down? When will it be back?","hint":"Press them for a time, and see if they make one up.","timing":{"cue":"start","delay":510},"needs":[{"fact":1,"is_trouble":true}],"waits":false,"is_urgent":false,"answers":[22]},{"id":57,"title":"A reporter calls","channel":"social","source":"Retail Week Daily","words":"We're running a piece on your checkout being down. Any comment in the next ten minutes?","hint":"","timing":{"cue":"start","delay":900},"needs":[{"fact":1,"is_trouble":true}],"waits":false,"is_urgent":false,"answers":[]},{"id":61,"title":"Timeouts at two seconds","channel":"finding","source":"The dashboards","words":"Paylane takes about three seconds today. Our failed calls all end at exactly two.","hint":"","timing":{"cue":{"action":11},"delay":15},"needs":[{"fact":1,"is_trouble":true},{"fact":2,"is_trouble":true}],"waits":true,"is_urgent":true,"answers":[12,15]},{"id":62,"title":"This morning's release","channel":"finding","source":"The deploy log","words":"Release 4.12 went out this morning. One line of it cuts the payment timeout to two seconds.","hint":"This is the cause. A rollback takes two minutes.","timing":{"cue":{"action":12},"delay":20},"needs":[{"fact":2,"is_trouble":true}],"waits":false,"is_urgent":true,"answers":[15]},{"id":63,"title":"Paylane picks up","channel":"vendor","source":"Tomás, at Paylane","words":"We're slow today, but we're up. Did you know that you retry each payment five times?","hint":"","timing":{"cue":{"action":13},"delay":60},"needs":[{"fact":3,"is_trouble":true},{"fact":4,"is_trouble":false}],"waits":false,"is_urgent":true,"answers":[16]},{"id":64,"title":"Paylane is relaxed","channel":"vendor","source":"Tomás, at Paylane","words":"We're up, but a payment takes us three seconds today. How long do you wait for one?","hint":"They get this call in place of the other if the retries are already off.","timing":{"cue":{"action":13},"delay":60},"needs":[{"fact":3,"is_trouble":false},{"fact":4,"is_trouble":false}],"waits":false,"is_urgent":true,"answers":[]},{"id":71,"title":"Charged twice","channel":"customer","source":"Owen T., by phone","words":"Your site said that my payment failed. My bank says that you took $214. Twice.","hint":"A call that we give up on can still succeed at Paylane.","timing":{"cue":{"change":{"fact":5,"is_trouble":true}},"delay":30},"needs":[{"fact":5,"is_trouble":true}],"waits":false,"is_urgent":false,"answers":[16,17]},{"id":72,"title":"Support is drowning","channel":"colleague","source":"Sam, from Support","words":"We have 340 people waiting, and they all say that the status page is green. Help!","hint":"","timing":{"cue":{"change":{"fact":7,"is_trouble":true}},"delay":20},"needs":[{"fact":7,"is_trouble":true},{"fact":6,"is_trouble":true}],"waits":false,"is_urgent":false,"answers":[19]},{"id":73,"title":"Throttled","channel":"vendor","source":"Paylane's abuse desk","words":"Your account is rate limited until the duplicate requests have stopped for two minutes.","hint":"A rollback is no longer enough.","timing":{"cue":{"change":{"fact":4,"is_trouble":true}},"delay":10},"needs":[{"fact":4,"is_trouble":true}],"waits":false,"is_urgent":true,"answers":[16]},{"id":74,"title":"The crowd arrives","channel":"alert","source":"Traffic monitor","words":"Sessions are at six times normal, and 4,100 carts are stuck at the payment step.","hint":"","timing":{"cue":{"change":{"fact":9,"is_trouble":true}},"delay":20},"needs":[{"fact":9,"is_trouble":true},{"fact":1,"is_trouble":true}],"waits":false,"is_urgent":false,"answers":[21]},{"id":75,"title":"Green again","channel":"alert","source":"Checkout monitor","words":"Resolved: payment success is back at 97%.","hint":"Ask how they know that it will last.","timing":{"cue":{"change":{"fact":1,"is_trouble":false}},"delay":15},"needs":[{"fact":1,"is_trouble":false}],"waits":true,"is_urgent":false,"answers":[]},{"id":76,"title":"It's back","channel":"alert","source":"Checkout monitor","words":"Critical, again: payment success has dropped to 38%.","hint":"","timing":{"cue":{"change":{"fact":1,"is_trouble":true}},"delay":10},"needs":[{"fact":1,"is_trouble":true}],"waits":false,"is_urgent":true,"answers":[15]},{"id":77,"title":"A happy ending","channel":"customer","source":"Maya R., on live chat","words":"It went through! The teapot will make the wedding. Thank you all.","hint":"If nobody is still owed money, this is a good place to end.","timing":{"cue":{"change":{"fact":2,"is_trouble":false}},"delay":90},"needs":[{"fact":1,"is_trouble":false}],"waits":true,"is_urgent":false,"answers":[]}],"consequences":[{"id":31,"title":"The rollback finishes","timing":{"cue":{"action":15},"delay":120},"needs":[],"sets":[{"fact":2,"is_trouble":false}]},{"id":32,"title":"Payments recover on the old release","timing":{"cue":{"change":{"fact":2,"is_trouble":false}},"delay":30},"needs":[{"fact":1,"is_trouble":true},{"fact":4,"is_trouble":false}],"sets":[{"fact":1,"is_trouble":false}]},{"id":33,"title":"The restart brings a respite","timing":{"cue":{"action":14},"delay":45},"needs":[{"fact":1,"is_trouble":true},{"fact":2,"is_trouble":true},{"fact":4,"is_trouble":false}],"sets":[{"fact":1,"is_trouble":false}]},{"id":34,"title":"The respite ends","timing":{"cue":{"action":14},"delay":150},"needs":[{"fact":1,"is_trouble":false},{"fact":2,"is_trouble":true}],"sets":[{"fact":1,"is_trouble":true}]},{"id":35,"title":"Retries charge people twice","timing":{"cue":"start","delay":300},"needs":[{"fact":3,"is_trouble":true},{"fact":2,"is_trouble":true}],"sets":[{"fact":5,"is_trouble":true}]},{"id":36,"title":"Support is overrun","timing":{"cue":"start","delay":420},"needs":[{"fact":1,"is_trouble":true},{"fact":6,"is_trouble":true}],"sets":[{"fact":7,"is_trouble":true}]},{"id":37,"title":"Paylane throttles the retries","timing":{"cue":"start","delay":570},"needs":[{"fact":3,"is_trouble":true},{"fact":2,"is_trouble":true}],"sets":[{"fact":4,"is_trouble":true},{"fact":1,"is_trouble":true}]},{"id":38,"title":"The sale email starts to go out","timing":{"cue":"start","delay":720},"needs":[{"fact":8,"is_trouble":true}],"sets":[{"fact":9,"is_trouble":true}]},{"id":39,"title":"Paylane lifts the throttle","timing":{"cue":{"change":{"fact":3,"is_trouble":false}},"delay":120},"needs":[{"fact":4,"is_trouble":true}],"sets":[{"fact":4,"is_trouble":false}]},{"id":40,"title":"Payments recover from the throttle","timing":{"cue":{"change":{"fact":4,"is_trouble":false}},"delay":30},"needs":[{"fact":1,"is_trouble":true},{"fact":2,"is_trouble":false}],"sets":[{"fact":1,"is_trouble":false}]},{"id":41,"title":"The support queue drains","timing":{"cue":{"change":{"fact":6,"is_trouble":false}},"delay":150},"needs":[{"fact":7,"is_trouble":true}],"sets":[{"fact":7,"is_trouble":false}]},{"id":42,"title":"The surge dies down","timing":{"cue":{"change":{"fact":8,"is_trouble":false}},"delay":90},"needs":[{"fact":9,"is_trouble":true}],"sets":[{"fact":9,"is_trouble":false}]},{"id":43,"title":"The refunds go through","timing":{"cue":{"action":17},"delay":90},"needs":[{"fact":5,"is_trouble":true}],"sets":[{"fact":5,"is_trouble":false}]}]},"started_at":"2026-09-21T14:13:20.000Z","steps":[{"at":7,"move":{"postpone":51}},{"at":67,"move":{"act":11}},{"at":83,"move":{"drop":51}},{"at":100,"move":{"act":20}},{"at":134,"move":{"read_out":52}},{"at":159,"move":{"act":16}},{"at":182,"move":{"read_out":61}},{"at":221,"move":{"read_out":53}},{"at":250,"move":{"read_out":54}},{"at":279,"move":{"skip":390}},{"at":431,"move":{"read_out":55}},{"at":449,"move":{"act":22}},{"at":481,"move":{"mark_answered":55}},{"at":549,"move":{"read_out":72}},{"at":581,"move":{"act":14}},{"at":620,"move":{"act":19}},{"at":646,"move":{"hold_news":true}},{"at":735,"move":{"act":12}},{"at":753,"move":{"read_out":76}},{"at":759,"move":{"read_out":62}},{"at":780,"move":{"act":15}},{"at":795,"move":{"skip":900}},{"at":903,"move":{"skip":930}},{"at":937,"move":{"act":21}},{"at":958,"move":{"note":"Noted"}},{"at":1009,"move":{"hold_news":false}},{"at":1028,"move":{"read_out":75}}],"watch":"stopped","banked":1033000}
