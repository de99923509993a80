[
{"reader":"ann","call":"paths/one","args":{"id":"06649193f4cb28a3e1a3010cf1f870cb"},"reply":{"id":"06649193f4cb28a3e1a3010cf1f870cb","employee":"ann","is_own":true,"edition":1,"root":{"question":{"id":"06649193f49090e17f0823fca9e1a86e","text":"What do you need help with?","hint":"","answers":[{"id":0,"label":"Equipment or access","next":{"question":{"id":"06649193f49093d7259eb916d7ab9d34","text":"Is something broken?","hint":"","answers":[{"id":0,"label":"Yes","next":{"question":{"id":"06649193f490913fe644cfc100778eff","text":"What has stopped working?","hint":"","answers":[{"id":0,"label":"Something of mine","next":{"service":{"name":"IT Help Desk","description":"Laptops, phones and the apps on them.","contact":"Room 210, extension 4100"}}},{"id":1,"label":"Something shared","next":{"service":{"name":"Workplace Technology","description":"Printers, screens and meeting rooms.","contact":"Room 214, extension 4150"}}}]}}},{"id":1,"label":"No, I can't get in","next":{"question":{"id":"06649193f49092f467b5d94af6895271","text":"What are you locked out of?","hint":"","answers":[{"id":0,"label":"An account","next":{"service":{"name":"Identity and Access","description":"Passwords, sign-in codes and shared folders.","contact":"Extension 4180"}}},{"id":1,"label":"A door","next":{"service":{"name":"Building Security","description":"Badges, keys, parking and visitors.","contact":"Front desk, extension 4000"}}}]}}},{"id":2,"label":"No, I need something new","next":{"service":{"name":"Purchasing","description":"Equipment, software and supplies.","contact":"Room 305, extension 4300"}}}]}}},{"id":1,"label":"Money","next":{"question":{"id":"06649193f49095712d3d33da9c36aa77","text":"Is it about getting paid?","hint":"","answers":[{"id":0,"label":"Yes","next":{"service":{"name":"Payroll","description":"Salary, payslips, tax forms and bank details.","contact":"Room 301, extension 4310"}}},{"id":1,"label":"No","next":{"question":{"id":"06649193f49094ecec6b55d559c4749e","text":"Has the money been spent?","hint":"","answers":[{"id":0,"label":"Yes","next":{"service":{"name":"Expenses","description":"Paying you back for what you bought for work.","contact":"Room 310, extension 4320"}}},{"id":1,"label":"Not yet","next":{"service":{"name":"Budget Office","description":"Approval for trips, events and courses.","contact":"Room 312, extension 4340"}}}]}}}]}}},{"id":2,"label":"My job or my team","next":{"question":{"id":"06649193f49096dbec9a5a527e068f7a","text":"Is it personal?","hint":"","answers":[{"id":0,"label":"Yes","next":{"service":{"name":"Employee Relations","description":"Conflicts, complaints and well-being.","contact":"Room 402, extension 4520"}}},{"id":1,"label":"No","next":{"service":{"name":"HR Services","description":"Leave, contracts, benefits and references.","contact":"Room 400, extension 4500"}}}]}}},{"id":3,"label":"The building","next":{"service":{"name":"Facilities","description":"Desks, heating, lights, cleaning and repairs.","contact":"Room B12, extension 4700"}}}]}},"route":[1,0],"note":"","saved_at":"2027-01-08T16:37:55.593Z","advice":{"need":{"offered":[1,1,0]},"reply":"","adviser":"Ada","recorded_at":"2027-01-08T16:37:55.595Z","revision":1},"situation":{"id":"81821029ed406913cc","words":"I paid for a hotel.","consent":"given"},"revision":1,"may_advise":false}},
{"reader":"ada","call":"paths/one","args":{"id":"06649193f4cb28a3e1a3010cf1f870cb"},"reply":{"id":"06649193f4cb28a3e1a3010cf1f870cb","employee":"ann","email":"ann@example.com","is_own":false,"edition":1,"root":{"question":{"id":"06649193f49090e17f0823fca9e1a86e","text":"What do you need help with?","hint":"","answers":[{"id":0,"label":"Equipment or access","next":{"question":{"id":"06649193f49093d7259eb916d7ab9d34","text":"Is something broken?","hint":"","answers":[{"id":0,"label":"Yes","next":{"question":{"id":"06649193f490913fe644cfc100778eff","text":"What has stopped working?","hint":"","answers":[{"id":0,"label":"Something of mine","next":{"service":{"name":"IT Help Desk","description":"Laptops, phones and the apps on them.","contact":"Room 210, extension 4100"}}},{"id":1,"label":"Something shared","next":{"service":{"name":"Workplace Technology","description":"Printers, screens and meeting rooms.","contact":"Room 214, extension 4150"}}}]}}},{"id":1,"label":"No, I can't get in","next":{"question":{"id":"06649193f49092f467b5d94af6895271","text":"What are you locked out of?","hint":"","answers":[{"id":0,"label":"An account","next":{"service":{"name":"Identity and Access","description":"Passwords, sign-in codes and shared folders.","contact":"Extension 4180"}}},{"id":1,"label":"A door","next":{"service":{"name":"Building Security","description":"Badges, keys, parking and visitors.","contact":"Front desk, extension 4000"}}}]}}},{"id":2,"label":"No, I need something new","next":{"service":{"name":"Purchasing","description":"Equipment, software and supplies.","contact":"Room 305, extension 4300"}}}]}}},{"id":1,"label":"Money","next":{"question":{"id":"06649193f49095712d3d33da9c36aa77","text":"Is it about getting paid?","hint":"","answers":[{"id":0,"label":"Yes","next":{"service":{"name":"Payroll","description":"Salary, payslips, tax forms and bank details.","contact":"Room 301, extension 4310"}}},{"id":1,"label":"No","next":{"question":{"id":"06649193f49094ecec6b55d559c4749e","text":"Has the money been spent?","hint":"","answers":[{"id":0,"label":"Yes","next":{"service":{"name":"Expenses","description":"Paying you back for what you bought for work.","contact":"Room 310, extension 4320"}}},{"id":1,"label":"Not yet","next":{"service":{"name":"Budget Office","description":"Approval for trips, events and courses.","contact":"Room 312, extension 4340"}}}]}}}]}}},{"id":2,"label":"My job or my team","next":{"question":{"id":"06649193f49096dbec9a5a527e068f7a","text":"Is it personal?","hint":"","answers":[{"id":0,"label":"Yes","next":{"service":{"name":"Employee Relations","description":"Conflicts, complaints and well-being.","contact":"Room 402, extension 4520"}}},{"id":1,"label":"No","next":{"service":{"name":"HR Services","description":"Leave, contracts, benefits and references.","contact":"Room 400, extension 4500"}}}]}}},{"id":3,"label":"The building","next":{"service":{"name":"Facilities","description":"Desks, heating, lights, cleaning and repairs.","contact":"Room B12, extension 4700"}}}]}},"route":[1,0],"note":"","saved_at":"2027-01-08T16:37:55.593Z","advice":{"need":{"offered":[1,1,0]},"reply":"","adviser":"Ada","recorded_at":"2027-01-08T16:37:55.595Z","revision":1},"situation":{"id":"81821029ed406913cc","words":"I paid for a hotel.","consent":"given"},"revision":1,"may_advise":true}},
{"reader":"bo","call":"paths/one","args":{"id":"06649193f528e8cf2ace6c70ae379693"},"reply":{"id":"06649193f528e8cf2ace6c70ae379693","employee":"bo","is_own":true,"edition":1,"root":{"question":{"id":"06649193f49090e17f0823fca9e1a86e","text":"What do you need help with?","hint":"","answers":[{"id":0,"label":"Equipment or access","next":{"question":{"id":"06649193f49093d7259eb916d7ab9d34","text":"Is something broken?","hint":"","answers":[{"id":0,"label":"Yes","next":{"question":{"id":"06649193f490913fe644cfc100778eff","text":"What has stopped working?","hint":"","answers":[{"id":0,"label":"Something of mine","next":{"service":{"name":"IT Help Desk","description":"Laptops, phones and the apps on them.","contact":"Room 210, extension 4100"}}},{"id":1,"label":"Something shared","next":{"service":{"name":"Workplace Technology","description":"Printers, screens and meeting rooms.","contact":"Room 214, extension 4150"}}}]}}},{"id":1,"label":"No, I can't get in","next":{"question":{"id":"06649193f49092f467b5d94af6895271","text":"What are you locked out of?","hint":"","answers":[{"id":0,"label":"An account","next":{"service":{"name":"Identity and Access","description":"Passwords, sign-in codes and shared folders.","contact":"Extension 4180"}}},{"id":1,"label":"A door","next":{"service":{"name":"Building Security","description":"Badges, keys, parking and visitors.","contact":"Front desk, extension 4000"}}}]}}},{"id":2,"label":"No, I need something new","next":{"service":{"name":"Purchasing","description":"Equipment, software and supplies.","contact":"Room 305, extension 4300"}}}]}}},{"id":1,"label":"Money","next":{"question":{"id":"06649193f49095712d3d33da9c36aa77","text":"Is it about getting paid?","hint":"","answers":[{"id":0,"label":"Yes","next":{"service":{"name":"Payroll","description":"Salary, payslips, tax forms and bank details.","contact":"Room 301, extension 4310"}}},{"id":1,"label":"No","next":{"question":{"id":"06649193f49094ecec6b55d559c4749e","text":"Has the money been spent?","hint":"","answers":[{"id":0,"label":"Yes","next":{"service":{"name":"Expenses","description":"Paying you back for what you bought for work.","contact":"Room 310, extension 4320"}}},{"id":1,"label":"Not yet","next":{"service":{"name":"Budget Office","description":"Approval for trips, events and courses.","contact":"Room 312, extension 4340"}}}]}}}]}}},{"id":2,"label":"My job or my team","next":{"question":{"id":"06649193f49096dbec9a5a527e068f7a","text":"Is it personal?","hint":"","answers":[{"id":0,"label":"Yes","next":{"service":{"name":"Employee Relations","description":"Conflicts, complaints and well-being.","contact":"Room 402, extension 4520"}}},{"id":1,"label":"No","next":{"service":{"name":"HR Services","description":"Leave, contracts, benefits and references.","contact":"Room 400, extension 4500"}}}]}}},{"id":3,"label":"The building","next":{"service":{"name":"Facilities","description":"Desks, heating, lights, cleaning and repairs.","contact":"Room B12, extension 4700"}}}]}},"route":[3],"note":"","saved_at":"2027-01-08T16:37:55.617Z","aside":"unknown","revision":3,"may_advise":false}},
{"reader":"ada","call":"paths/one","args":{"id":"06649193f528e8cf2ace6c70ae379693"},"reply":{"id":"06649193f528e8cf2ace6c70ae379693","employee":"bo","email":"bo@example.com","is_own":false,"edition":1,"root":{"question":{"id":"06649193f49090e17f0823fca9e1a86e","text":"What do you need help with?","hint":"","answers":[{"id":0,"label":"Equipment or access","next":{"question":{"id":"06649193f49093d7259eb916d7ab9d34","text":"Is something broken?","hint":"","answers":[{"id":0,"label":"Yes","next":{"question":{"id":"06649193f490913fe644cfc100778eff","text":"What has stopped working?","hint":"","answers":[{"id":0,"label":"Something of mine","next":{"service":{"name":"IT Help Desk","description":"Laptops, phones and the apps on them.","contact":"Room 210, extension 4100"}}},{"id":1,"label":"Something shared","next":{"service":{"name":"Workplace Technology","description":"Printers, screens and meeting rooms.","contact":"Room 214, extension 4150"}}}]}}},{"id":1,"label":"No, I can't get in","next":{"question":{"id":"06649193f49092f467b5d94af6895271","text":"What are you locked out of?","hint":"","answers":[{"id":0,"label":"An account","next":{"service":{"name":"Identity and Access","description":"Passwords, sign-in codes and shared folders.","contact":"Extension 4180"}}},{"id":1,"label":"A door","next":{"service":{"name":"Building Security","description":"Badges, keys, parking and visitors.","contact":"Front desk, extension 4000"}}}]}}},{"id":2,"label":"No, I need something new","next":{"service":{"name":"Purchasing","description":"Equipment, software and supplies.","contact":"Room 305, extension 4300"}}}]}}},{"id":1,"label":"Money","next":{"question":{"id":"06649193f49095712d3d33da9c36aa77","text":"Is it about getting paid?","hint":"","answers":[{"id":0,"label":"Yes","next":{"service":{"name":"Payroll","description":"Salary, payslips, tax forms and bank details.","contact":"Room 301, extension 4310"}}},{"id":1,"label":"No","next":{"question":{"id":"06649193f49094ecec6b55d559c4749e","text":"Has the money been spent?","hint":"","answers":[{"id":0,"label":"Yes","next":{"service":{"name":"Expenses","description":"Paying you back for what you bought for work.","contact":"Room 310, extension 4320"}}},{"id":1,"label":"Not yet","next":{"service":{"name":"Budget Office","description":"Approval for trips, events and courses.","contact":"Room 312, extension 4340"}}}]}}}]}}},{"id":2,"label":"My job or my team","next":{"question":{"id":"06649193f49096dbec9a5a527e068f7a","text":"Is it personal?","hint":"","answers":[{"id":0,"label":"Yes","next":{"service":{"name":"Employee Relations","description":"Conflicts, complaints and well-being.","contact":"Room 402, extension 4520"}}},{"id":1,"label":"No","next":{"service":{"name":"HR Services","description":"Leave, contracts, benefits and references.","contact":"Room 400, extension 4500"}}}]}}},{"id":3,"label":"The building","next":{"service":{"name":"Facilities","description":"Desks, heating, lights, cleaning and repairs.","contact":"Room B12, extension 4700"}}}]}},"route":[3],"note":"","saved_at":"2027-01-08T16:37:55.617Z","aside":"unknown","revision":3,"may_advise":true}},
{"reader":"ann","call":"paths/mine","args":{"query":{}},"reply":{"rows":[{"id":"06649193f4cb28a3e1a3010cf1f870cb","employee":"ann","note":"","sent_to":"Payroll","needed":"Expenses","verdict":"wrong","saved_at":"2027-01-08T16:37:55.593Z"}],"total":1,"query":{"search":"","filter":"","sort":"","page":1,"page_size":25}}},
{"reader":"bo","call":"paths/mine","args":{"query":{}},"reply":{"rows":[{"id":"06649193f528e8cf2ace6c70ae379693","employee":"bo","note":"","sent_to":"Facilities","needed":"","verdict":"waiting","aside":"unknown","saved_at":"2027-01-08T16:37:55.617Z"}],"total":1,"query":{"search":"","filter":"","sort":"","page":1,"page_size":25}}},
{"reader":"ada","call":"outcomes/list","args":{"pile":"waiting","query":{}},"reply":{"rows":[],"total":0,"query":{"search":"","filter":"","sort":"","page":1,"page_size":25}}},
{"reader":"ada","call":"outcomes/list","args":{"pile":"recorded","query":{}},"reply":{"rows":[{"id":"06649193f4cb28a3e1a3010cf1f870cb","employee":"ann","email":"ann@example.com","note":"","sent_to":"Payroll","needed":"Expenses","verdict":"wrong","saved_at":"2027-01-08T16:37:55.593Z"}],"total":1,"query":{"search":"","filter":"","sort":"","page":1,"page_size":25}}},
{"reader":"ada","call":"outcomes/list","args":{"pile":"set_aside","query":{}},"reply":{"rows":[{"id":"06649193f528e8cf2ace6c70ae379693","employee":"bo","email":"bo@example.com","note":"","sent_to":"Facilities","needed":"","verdict":"waiting","aside":"unknown","saved_at":"2027-01-08T16:37:55.617Z"}],"total":1,"query":{"search":"","filter":"","sort":"","page":1,"page_size":25}}},
{"reader":"ada","call":"outcomes/waiting_count","args":{},"reply":0},
{"reader":"admin","call":"ranking/overview","args":{},"reply":{"root":{"question":{"id":"06649193f49090e17f0823fca9e1a86e","text":"What do you need help with?","hint":"","answers":[{"id":0,"label":"Equipment or access","next":{"question":{"id":"06649193f49093d7259eb916d7ab9d34","text":"Is something broken?","hint":"","answers":[{"id":0,"label":"Yes","next":{"question":{"id":"06649193f490913fe644cfc100778eff","text":"What has stopped working?","hint":"","answers":[{"id":0,"label":"Something of mine","next":{"service":{"name":"IT Help Desk","description":"Laptops, phones and the apps on them.","contact":"Room 210, extension 4100"}}},{"id":1,"label":"Something shared","next":{"service":{"name":"Workplace Technology","description":"Printers, screens and meeting rooms.","contact":"Room 214, extension 4150"}}}]}}},{"id":1,"label":"No, I can't get in","next":{"question":{"id":"06649193f49092f467b5d94af6895271","text":"What are you locked out of?","hint":"","answers":[{"id":0,"label":"An account","next":{"service":{"name":"Identity and Access","description":"Passwords, sign-in codes and shared folders.","contact":"Extension 4180"}}},{"id":1,"label":"A door","next":{"service":{"name":"Building Security","description":"Badges, keys, parking and visitors.","contact":"Front desk, extension 4000"}}}]}}},{"id":2,"label":"No, I need something new","next":{"service":{"name":"Purchasing","description":"Equipment, software and supplies.","contact":"Room 305, extension 4300"}}}]}}},{"id":1,"label":"Money","next":{"question":{"id":"06649193f49095712d3d33da9c36aa77","text":"Is it about getting paid?","hint":"","answers":[{"id":0,"label":"Yes","next":{"service":{"name":"Payroll","description":"Salary, payslips, tax forms and bank details.","contact":"Room 301, extension 4310"}}},{"id":1,"label":"No","next":{"question":{"id":"06649193f49094ecec6b55d559c4749e","text":"Has the money been spent?","hint":"","answers":[{"id":0,"label":"Yes","next":{"service":{"name":"Expenses","description":"Paying you back for what you bought for work.","contact":"Room 310, extension 4320"}}},{"id":1,"label":"Not yet","next":{"service":{"name":"Budget Office","description":"Approval for trips, events and courses.","contact":"Room 312, extension 4340"}}}]}}}]}}},{"id":2,"label":"My job or my team","next":{"question":{"id":"06649193f49096dbec9a5a527e068f7a","text":"Is it personal?","hint":"","answers":[{"id":0,"label":"Yes","next":{"service":{"name":"Employee Relations","description":"Conflicts, complaints and well-being.","contact":"Room 402, extension 4520"}}},{"id":1,"label":"No","next":{"service":{"name":"HR Services","description":"Leave, contracts, benefits and references.","contact":"Room 400, extension 4500"}}}]}}},{"id":3,"label":"The building","next":{"service":{"name":"Facilities","description":"Desks, heating, lights, cleaning and repairs.","contact":"Room B12, extension 4700"}}}]}},"right":0,"wrong":1,"missing":0,"questions":[{"id":"06649193f49095712d3d33da9c36aa77","rank":1,"current":{"number":1,"wording":{"text":"Is it about getting paid?","hint":"","answers":["Yes","No"]},"since":"2027-01-08T16:37:55.589Z","score":{"misled":1,"reached":1},"turns":[{"took":"Yes","needed":"No","people":1}],"situations":[{"id":"81821029ed406913cc","words":"I paid for a hotel.","needed":"Expenses"}]}},{"id":"06649193f49090e17f0823fca9e1a86e","rank":2,"current":{"number":1,"wording":{"text":"What do you need help with?","hint":"","answers":["Equipment or access","Money","My job or my team","The building"]},"since":"2027-01-08T16:37:55.589Z","score":{"misled":0,"reached":1},"turns":[],"situations":[]}},{"id":"06649193f49093d7259eb916d7ab9d34","rank":2,"current":{"number":1,"wording":{"text":"Is something broken?","hint":"","answers":["Yes","No, I can't get in","No, I need something new"]},"since":"2027-01-08T16:37:55.589Z","score":{"misled":0,"reached":0},"turns":[],"situations":[]}},{"id":"06649193f490913fe644cfc100778eff","rank":2,"current":{"number":1,"wording":{"text":"What has stopped working?","hint":"","answers":["Something of mine","Something shared"]},"since":"2027-01-08T16:37:55.589Z","score":{"misled":0,"reached":0},"turns":[],"situations":[]}},{"id":"06649193f49092f467b5d94af6895271","rank":2,"current":{"number":1,"wording":{"text":"What are you locked out of?","hint":"","answers":["An account","A door"]},"since":"2027-01-08T16:37:55.589Z","score":{"misled":0,"reached":0},"turns":[],"situations":[]}},{"id":"06649193f49094ecec6b55d559c4749e","rank":2,"current":{"number":1,"wording":{"text":"Has the money been spent?","hint":"","answers":["Yes","Not yet"]},"since":"2027-01-08T16:37:55.589Z","score":{"misled":0,"reached":0},"turns":[],"situations":[]}},{"id":"06649193f49096dbec9a5a527e068f7a","rank":2,"current":{"number":1,"wording":{"text":"Is it personal?","hint":"","answers":["Yes","No"]},"since":"2027-01-08T16:37:55.589Z","score":{"misled":0,"reached":0},"turns":[],"situations":[]}}],"removed":[],"missing_services":[]}},
{"reader":"admin","call":"ranking/question","args":{"id":"06649193f49095712d3d33da9c36aa77"},"reply":{"versions":[{"number":1,"wording":{"text":"Is it about getting paid?","hint":"","answers":["Yes","No"]},"since":"2027-01-08T16:37:55.589Z","score":{"misled":1,"reached":1},"turns":[{"took":"Yes","needed":"No","people":1}],"situations":[{"id":"81821029ed406913cc","words":"I paid for a hotel.","needed":"Expenses"}]}],"is_live":true,"draft_place":"06649193f49090e17f0823fca9e1a86e.1"}},
{"reader":"admin","call":"trials/list","args":{},"reply":[{"number":1,"started_at":"2027-01-08T16:37:55.611Z","is_open":true,"situations":1,"tries":1}]},
{"reader":"admin","call":"trials/report","args":{"number":1},"reply":{"started_at":"2027-01-08T16:37:55.611Z","is_open":true,"situations":[{"id":"81821029ed406913cc","words":"I paid for a hotel.","needed":"Expenses","right":0,"tries":1}],"questions":[{"id":"06649193f49095712d3d33da9c36aa77","rank":1,"current":{"number":1,"wording":{"text":"Is it about getting paid?","hint":"","answers":["Yes","No"]},"since":"2027-01-08T16:37:55.611Z","score":{"misled":1,"reached":1},"turns":[{"took":"Yes","needed":"No","people":1}],"situations":[]}},{"id":"06649193f49090e17f0823fca9e1a86e","rank":2,"current":{"number":1,"wording":{"text":"What do you need help with?","hint":"","answers":["Equipment or access","Money","My job or my team","The building"]},"since":"2027-01-08T16:37:55.611Z","score":{"misled":0,"reached":1},"turns":[],"situations":[]}},{"id":"06649193f49093d7259eb916d7ab9d34","rank":2,"current":{"number":1,"wording":{"text":"Is something broken?","hint":"","answers":["Yes","No, I can't get in","No, I need something new"]},"since":"2027-01-08T16:37:55.611Z","score":{"misled":0,"reached":0},"turns":[],"situations":[]}},{"id":"06649193f490913fe644cfc100778eff","rank":2,"current":{"number":1,"wording":{"text":"What has stopped working?","hint":"","answers":["Something of mine","Something shared"]},"since":"2027-01-08T16:37:55.611Z","score":{"misled":0,"reached":0},"turns":[],"situations":[]}},{"id":"06649193f49092f467b5d94af6895271","rank":2,"current":{"number":1,"wording":{"text":"What are you locked out of?","hint":"","answers":["An account","A door"]},"since":"2027-01-08T16:37:55.611Z","score":{"misled":0,"reached":0},"turns":[],"situations":[]}},{"id":"06649193f49094ecec6b55d559c4749e","rank":2,"current":{"number":1,"wording":{"text":"Has the money been spent?","hint":"","answers":["Yes","Not yet"]},"since":"2027-01-08T16:37:55.611Z","score":{"misled":0,"reached":0},"turns":[],"situations":[]}},{"id":"06649193f49096dbec9a5a527e068f7a","rank":2,"current":{"number":1,"wording":{"text":"Is it personal?","hint":"","answers":["Yes","No"]},"since":"2027-01-08T16:37:55.611Z","score":{"misled":0,"reached":0},"turns":[],"situations":[]}}]}},
{"reader":"bo","call":"practice/invitation","args":{},"reply":{"trial":1,"situations_left":1}},
{"reader":"cy","call":"practice/invitation","args":{},"reply":null},
{"reader":"admin","call":"drafting/workbench","args":{},"reply":{"root":{"question":{"id":"06649193f49090e17f0823fca9e1a86e","text":"What do you need help with?","hint":"","answers":[{"id":0,"label":"Equipment or access","next":{"question":{"id":"06649193f49093d7259eb916d7ab9d34","text":"Is something broken?","hint":"","answers":[{"id":0,"label":"Yes","next":{"question":{"id":"06649193f490913fe644cfc100778eff","text":"What has stopped working?","hint":"","answers":[{"id":0,"label":"Something of mine","next":{"service":{"name":"IT Help Desk","description":"Laptops, phones and the apps on them.","contact":"Room 210, extension 4100"}}},{"id":1,"label":"Something shared","next":{"service":{"name":"Workplace Technology","description":"Printers, screens and meeting rooms.","contact":"Room 214, extension 4150"}}}]}}},{"id":1,"label":"No, I can't get in","next":{"question":{"id":"06649193f49092f467b5d94af6895271","text":"What are you locked out of?","hint":"","answers":[{"id":0,"label":"An account","next":{"service":{"name":"Identity and Access","description":"Passwords, sign-in codes and shared folders.","contact":"Extension 4180"}}},{"id":1,"label":"A door","next":{"service":{"name":"Building Security","description":"Badges, keys, parking and visitors.","contact":"Front desk, extension 4000"}}}]}}},{"id":2,"label":"No, I need something new","next":{"service":{"name":"Purchasing","description":"Equipment, software and supplies.","contact":"Room 305, extension 4300"}}}]}}},{"id":1,"label":"Money","next":{"question":{"id":"06649193f49095712d3d33da9c36aa77","text":"Is it about your salary?","hint":"","answers":[{"id":0,"label":"Yes","next":{"service":{"name":"Payroll","description":"Salary, payslips, tax forms and bank details.","contact":"Room 301, extension 4310"}}},{"id":1,"label":"No","next":{"question":{"id":"06649193f49094ecec6b55d559c4749e","text":"Has the money been spent?","hint":"","answers":[{"id":0,"label":"Yes","next":{"service":{"name":"Expenses","description":"Paying you back for what you bought for work.","contact":"Room 310, extension 4320"}}},{"id":1,"label":"Not yet","next":{"service":{"name":"Budget Office","description":"Approval for trips, events and courses.","contact":"Room 312, extension 4340"}}}]}}}]}}},{"id":2,"label":"My job or my team","next":{"question":{"id":"06649193f49096dbec9a5a527e068f7a","text":"Is it personal?","hint":"","answers":[{"id":0,"label":"Yes","next":{"service":{"name":"Employee Relations","description":"Conflicts, complaints and well-being.","contact":"Room 402, extension 4520"}}},{"id":1,"label":"No","next":{"service":{"name":"HR Services","description":"Leave, contracts, benefits and references.","contact":"Room 400, extension 4500"}}}]}}},{"id":3,"label":"The building","next":{"service":{"name":"Facilities","description":"Desks, heating, lights, cleaning and repairs.","contact":"Room B12, extension 4700"}}}]}},"revision":2,"published":{"question":{"id":"06649193f49090e17f0823fca9e1a86e","text":"What do you need help with?","hint":"","answers":[{"id":0,"label":"Equipment or access","next":{"question":{"id":"06649193f49093d7259eb916d7ab9d34","text":"Is something broken?","hint":"","answers":[{"id":0,"label":"Yes","next":{"question":{"id":"06649193f490913fe644cfc100778eff","text":"What has stopped working?","hint":"","answers":[{"id":0,"label":"Something of mine","next":{"service":{"name":"IT Help Desk","description":"Laptops, phones and the apps on them.","contact":"Room 210, extension 4100"}}},{"id":1,"label":"Something shared","next":{"service":{"name":"Workplace Technology","description":"Printers, screens and meeting rooms.","contact":"Room 214, extension 4150"}}}]}}},{"id":1,"label":"No, I can't get in","next":{"question":{"id":"06649193f49092f467b5d94af6895271","text":"What are you locked out of?","hint":"","answers":[{"id":0,"label":"An account","next":{"service":{"name":"Identity and Access","description":"Passwords, sign-in codes and shared folders.","contact":"Extension 4180"}}},{"id":1,"label":"A door","next":{"service":{"name":"Building Security","description":"Badges, keys, parking and visitors.","contact":"Front desk, extension 4000"}}}]}}},{"id":2,"label":"No, I need something new","next":{"service":{"name":"Purchasing","description":"Equipment, software and supplies.","contact":"Room 305, extension 4300"}}}]}}},{"id":1,"label":"Money","next":{"question":{"id":"06649193f49095712d3d33da9c36aa77","text":"Is it about getting paid?","hint":"","answers":[{"id":0,"label":"Yes","next":{"service":{"name":"Payroll","description":"Salary, payslips, tax forms and bank details.","contact":"Room 301, extension 4310"}}},{"id":1,"label":"No","next":{"question":{"id":"06649193f49094ecec6b55d559c4749e","text":"Has the money been spent?","hint":"","answers":[{"id":0,"label":"Yes","next":{"service":{"name":"Expenses","description":"Paying you back for what you bought for work.","contact":"Room 310, extension 4320"}}},{"id":1,"label":"Not yet","next":{"service":{"name":"Budget Office","description":"Approval for trips, events and courses.","contact":"Room 312, extension 4340"}}}]}}}]}}},{"id":2,"label":"My job or my team","next":{"question":{"id":"06649193f49096dbec9a5a527e068f7a","text":"Is it personal?","hint":"","answers":[{"id":0,"label":"Yes","next":{"service":{"name":"Employee Relations","description":"Conflicts, complaints and well-being.","contact":"Room 402, extension 4520"}}},{"id":1,"label":"No","next":{"service":{"name":"HR Services","description":"Leave, contracts, benefits and references.","contact":"Room 400, extension 4500"}}}]}}},{"id":3,"label":"The building","next":{"service":{"name":"Facilities","description":"Desks, heating, lights, cleaning and repairs.","contact":"Room B12, extension 4700"}}}]}},"edition":1}},
{"reader":"admin","call":"people/list","args":{},"reply":[{"id":"m06649193e9b35048c5ff7f9750704ed2","name":"Admin","email":"admin@example.com","role":"admin","is_invited":false,"is_disabled":false,"may_change":false},{"id":"m06649193ea8a28ebc598e492d740cae8","name":"Ada","email":"ada@example.com","role":"adviser","is_invited":false,"is_disabled":false,"may_change":true},{"id":"m06649193ec8dc84ced2ca048c5d07349","name":"ann","email":"ann@example.com","role":"employee","is_invited":false,"is_disabled":false,"may_change":true},{"id":"m06649193ee955068b711aa3c1e47c1bd","name":"bo","email":"bo@example.com","role":"employee","is_invited":false,"is_disabled":false,"may_change":true},{"id":"m06649193f0a4a816344cf07546b0afcc","name":"cy","email":"cy@example.com","role":"employee","is_invited":false,"is_disabled":false,"may_change":true},{"id":"m06649193f29c90111e6734210c8fb967","name":"second","email":"second@example.com","role":"admin","is_invited":false,"is_disabled":false,"may_change":true},{"id":"m06649193f56b505960bc122a69441ee1","name":"d","email":"d@example.com","role":"employee","is_invited":true,"is_disabled":false,"may_change":true}]}
]
