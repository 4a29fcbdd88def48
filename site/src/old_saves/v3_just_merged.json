{"stet_version":3,"register":{"arrivals":[
[101,{"id":101,"details":{"given_name":"Youssef","family_name":"Haddad","age":{"years":44,"is_estimate":false},"gender":"male","home":"millrace","companions":[],"description":"Gray beard. Runs the bakery on Weir Street."},"family":1,"stay":{"shelter":"school","since":"2027-02-27T11:00:00.000252Z","ended_by_merge":false},"earlier_stays":[],"different_from":[],"former_ids":[]}],
[102,{"id":102,"details":{"given_name":"Amina","family_name":"Haddad","age":{"years":41,"is_estimate":false},"gender":"female","home":"millrace","companions":[],"description":""},"family":1,"stay":{"shelter":"school","since":"2027-02-27T11:00:00.000252Z","ended_by_merge":false},"earlier_stays":[],"different_from":[],"former_ids":[]}],
[103,{"id":103,"details":{"given_name":"Lulu","family_name":"Haddad","age":{"years":6,"is_estimate":true},"gender":"female","home":"millrace","companions":[],"description":"Yellow raincoat. Won't put down her toy rabbit."},"family":1,"stay":{"shelter":"school","since":"2027-02-27T11:00:00.000252Z","ended_by_merge":false},"earlier_stays":[],"different_from":[],"former_ids":[]}],
[104,{"id":104,"details":{"given_name":"Chen","family_name":"Wei","age":{"years":67,"is_estimate":false},"gender":"male","companions":[],"description":"Retired teacher. Uses a walking stick."},"family":4,"stay":{"shelter":"arena","since":"2027-02-27T16:00:00.000252Z","ended_by_merge":false},"earlier_stays":[],"different_from":[],"former_ids":[]}],
[105,{"id":105,"details":{"given_name":"Mei","family_name":"Lin","age":{"years":65,"is_estimate":false},"gender":"female","home":"old_wharf","companions":[],"description":""},"family":4,"stay":{"shelter":"library","since":"2027-02-28T03:00:00.000252Z","ended_by_merge":false},"earlier_stays":[],"different_from":[],"former_ids":[]}],
[106,{"id":106,"details":{"given_name":"Wei","family_name":"Chan","age":{"years":29,"is_estimate":false},"gender":"male","home":"old_wharf","companions":[],"description":"Bicycle courier."},"family":6,"stay":{"shelter":"library","since":"2027-02-27T19:00:00.000252Z","ended_by_merge":false},"earlier_stays":[],"different_from":[],"former_ids":[]}],
[107,{"id":107,"details":{"given_name":"Elena","family_name":"Kowalska","age":{"years":36,"is_estimate":false},"gender":"female","home":"tannery_row","companions":[],"description":""},"family":7,"stay":{"shelter":"arena","since":"2027-03-01T09:00:00.000252Z","ended_by_merge":false},"earlier_stays":[{"shelter":"library","since":"2027-02-27T13:00:00.000252Z","ended_by_merge":true}],"different_from":[],"former_ids":[120]}],
[108,{"id":108,"details":{"given_name":"Margaret","family_name":"Doyle","age":{"years":78,"is_estimate":false},"gender":"female","home":"willow_bank","companions":[],"description":"Hard of hearing."},"family":8,"stay":{"shelter":"clinic","since":"2027-03-01T04:00:00.000252Z","ended_by_merge":false},"earlier_stays":[{"shelter":"hall","since":"2027-02-27T10:00:00.000252Z","ended_by_merge":false}],"different_from":[],"former_ids":[]}],
[109,{"id":109,"details":{"given_name":"Daniel","family_name":"Reyes","age":{"years":61,"is_estimate":false},"gender":"male","home":"willow_bank","companions":[],"description":"Drives the number 4 bus."},"family":9,"stay":{"shelter":"hall","since":"2027-02-27T17:00:00.000252Z","ended_by_merge":false},"earlier_stays":[],"different_from":[],"former_ids":[]}],
[110,{"id":110,"details":{"given_name":"Danny","family_name":"Reyes","age":{"years":25,"is_estimate":true},"gender":"male","home":"ferry_end","companions":[],"description":"Swallow tattooed on his left wrist."},"family":10,"stay":{"shelter":"arena","since":"2027-02-28T21:00:00.000252Z","ended_by_merge":false},"earlier_stays":[],"different_from":[],"former_ids":[]}],
[111,{"id":111,"details":{"given_name":"Mateo","family_name":"García","age":{"years":9,"is_estimate":false},"gender":"male","companions":[],"description":"Came on the school bus, with a teacher."},"family":11,"stay":{"shelter":"arena","since":"2027-02-27T21:00:00.000252Z","ended_by_merge":false},"earlier_stays":[],"different_from":[],"former_ids":[]}],
[112,{"id":112,"details":{"given_name":"Grace","family_name":"Okafor","age":{"years":52,"is_estimate":false},"gender":"female","home":"old_wharf","companions":[],"description":""},"family":12,"stay":{"shelter":"hall","since":"2027-02-27T14:00:00.000252Z","ended_by_merge":false},"earlier_stays":[],"different_from":[],"former_ids":[]}],
[113,{"id":113,"details":{"given_name":"Emeka","family_name":"Okafor","age":{"years":55,"is_estimate":false},"gender":"male","home":"old_wharf","companions":[],"description":""},"family":12,"stay":{"shelter":"clinic","since":"2027-02-28T22:00:00.000252Z","ended_by_merge":false},"earlier_stays":[{"shelter":"hall","since":"2027-02-27T14:00:00.000252Z","ended_by_merge":false}],"different_from":[],"former_ids":[]}],
[114,{"id":114,"details":{"given_name":"Ada","family_name":"Okafor","age":{"years":23,"is_estimate":false},"gender":"female","home":"old_wharf","companions":[],"description":""},"family":12,"stay":{"shelter":"hall","since":"2027-02-28T13:00:00.000252Z","ended_by_merge":false},"earlier_stays":[{"shelter":"arena","since":"2027-02-27T22:00:00.000252Z","ended_by_merge":false}],"different_from":[],"former_ids":[]}],
[115,{"id":115,"details":{"given_name":"Priya","family_name":"Raman","age":{"years":33,"is_estimate":false},"gender":"female","home":"ferry_end","companions":[],"description":""},"family":15,"stay":{"shelter":"school","since":"2027-02-27T18:00:00.000252Z","ended_by_merge":false},"earlier_stays":[],"different_from":[],"former_ids":[]}],
[116,{"id":116,"details":{"given_name":"Arun","family_name":"Raman","age":{"years":2,"is_estimate":false},"gender":"male","home":"ferry_end","companions":[],"description":""},"family":15,"stay":{"shelter":"school","since":"2027-02-27T18:00:00.000252Z","ended_by_merge":false},"earlier_stays":[],"different_from":[],"former_ids":[]}],
[117,{"id":117,"details":{"given_name":"Noor","family_name":"","age":{"years":30,"is_estimate":true},"gender":"female","companions":[],"description":""},"family":17,"stay":{"shelter":"school","since":"2027-02-28T15:00:00.000252Z","ended_by_merge":false},"earlier_stays":[{"shelter":"arena","since":"2027-02-28T00:00:00.000252Z","ended_by_merge":false}],"different_from":[],"former_ids":[]}],
[118,{"id":118,"details":{"given_name":"Thảo","family_name":"Nguyễn","age":{"years":48,"is_estimate":false},"gender":"female","home":"tannery_row","companions":[],"description":""},"family":18,"stay":{"shelter":"arena","since":"2027-02-28T11:00:00.000252Z","ended_by_merge":false},"earlier_stays":[],"different_from":[],"former_ids":[]}],
[119,{"id":119,"details":{"given_name":"","family_name":"","gender":"male","companions":[],"description":"Too tired to give a name. Green work jacket."},"family":19,"stay":{"shelter":"clinic","since":"2027-02-28T23:00:00.000252Z","ended_by_merge":false},"earlier_stays":[],"different_from":[],"former_ids":[]}]],"inquiries":[
[1,{"id":1,"inquirer":{"name":"Samira Haddad","relation":"sister","contact":"555-0141","is_child":false},"sought":{"given_name":"Yusuf","family_name":"Hadad","age":{"years":40,"is_estimate":true},"gender":"male","home":"millrace","companions":["Amina"],"description":"A baker, with a beard."},"opened_at":"2027-03-01T00:00:00.000252Z","ruled_out":[],"refused_earlier":[],"history":[{"event":"opened","stamp":{"by":"volunteer","at":"2027-03-01T00:00:00.000252Z"}}]}],
[2,{"id":2,"inquirer":{"name":"Samira Haddad","relation":"aunt","contact":"555-0141","is_child":false},"sought":{"given_name":"Layla","family_name":"Haddad","age":{"years":7,"is_estimate":false},"gender":"female","home":"millrace","companions":[],"description":"Takes a toy rabbit everywhere."},"opened_at":"2027-03-01T00:00:00.000252Z","ruled_out":[],"refused_earlier":[],"history":[{"event":"opened","stamp":{"by":"volunteer","at":"2027-03-01T00:00:00.000252Z"}}]}],
[3,{"id":3,"inquirer":{"name":"Karim Nasser","relation":"brother","contact":"555-0172","is_child":false},"sought":{"given_name":"Ameena","family_name":"Nasser","age":{"years":40,"is_estimate":true},"gender":"female","companions":["Yusuf Haddad"],"description":""},"opened_at":"2027-03-01T02:00:00.000252Z","ruled_out":[],"refused_earlier":[],"history":[{"event":"opened","stamp":{"by":"volunteer","at":"2027-03-01T02:00:00.000252Z"}}]}],
[4,{"id":4,"inquirer":{"name":"Jun Chen","relation":"daughter","contact":"555-0119","is_child":false},"sought":{"given_name":"Wei","family_name":"Chen","age":{"years":70,"is_estimate":true},"gender":"male","home":"old_wharf","companions":[],"description":"Taught math. Walks with a stick."},"opened_at":"2027-03-01T03:00:00.000252Z","ruled_out":[],"refused_earlier":[],"history":[{"event":"opened","stamp":{"by":"volunteer","at":"2027-03-01T03:00:00.000252Z"}}]}],
[5,{"id":5,"inquirer":{"name":"Marta Kowalska","relation":"sister","contact":"555-0155","is_child":false},"sought":{"given_name":"Elena","family_name":"Kowalska","age":{"years":36,"is_estimate":false},"gender":"female","home":"tannery_row","companions":[],"description":""},"opened_at":"2027-02-28T06:00:00.000252Z","found":{"person":107,"confirmed":{"by":"volunteer","at":"2027-02-28T07:00:00.000252Z"},"review":"pending","consent":{"person":107,"inquirer":{"name":"Marta Kowalska","relation":"sister","contact":"555-0155","is_child":false},"sharing":{"location":"library"},"message":["well","no_worry"],"taken":{"by":"volunteer","at":"2027-02-28T07:00:00.000252Z"},"stay_number":0,"unwarned_stay":1},"told":{"located":["library",["well","no_worry"]]}},"ruled_out":[],"refused_earlier":[],"history":[{"event":"opened","stamp":{"by":"volunteer","at":"2027-02-28T06:00:00.000252Z"}},{"event":{"confirmed":107},"stamp":{"by":"volunteer","at":"2027-02-28T07:00:00.000252Z"},"name":"Elena Kowalska"},{"event":{"answered":{"location":"library"}},"stamp":{"by":"volunteer","at":"2027-02-28T07:00:00.000252Z"}},{"event":{"handed_over":{"located":["library",["well","no_worry"]]}},"stamp":{"by":"volunteer","at":"2027-02-28T08:00:00.000252Z"}},{"event":{"merged":[107,120]},"stamp":{"by":"volunteer","at":"2027-03-01T09:00:00.000252Z"}}]}],
[6,{"id":6,"inquirer":{"name":"Victor Brandt","relation":"former husband","contact":"555-0108","is_child":false},"sought":{"given_name":"Helena","family_name":"Kovalska","age":{"years":35,"is_estimate":false},"gender":"female","home":"tannery_row","companions":[],"description":""},"opened_at":"2027-03-01T05:00:00.000252Z","found":{"person":107,"confirmed":{"by":"volunteer","at":"2027-03-01T06:00:00.000252Z"},"review":"pending"},"ruled_out":[],"refused_earlier":[],"history":[{"event":"opened","stamp":{"by":"volunteer","at":"2027-03-01T05:00:00.000252Z"}},{"event":{"confirmed":107},"stamp":{"by":"volunteer","at":"2027-03-01T06:00:00.000252Z"},"name":"Elena Kowalska"},{"event":{"merged":[107,120]},"stamp":{"by":"volunteer","at":"2027-03-01T09:00:00.000252Z"}}]}],
[7,{"id":7,"inquirer":{"name":"Tom Doyle","relation":"son","contact":"555-0163","is_child":false},"sought":{"given_name":"Peggy","family_name":"Doyle","age":{"years":80,"is_estimate":true},"gender":"female","home":"willow_bank","companions":[],"description":""},"opened_at":"2027-02-28T02:00:00.000252Z","found":{"person":108,"confirmed":{"by":"volunteer","at":"2027-02-28T03:00:00.000252Z"},"review":"pending","consent":{"person":108,"inquirer":{"name":"Tom Doyle","relation":"son","contact":"555-0163","is_child":false},"sharing":{"location":"hall"},"message":["well","no_worry"],"taken":{"by":"volunteer","at":"2027-02-28T03:00:00.000252Z"},"stay_number":0},"told":{"located":["hall",["well","no_worry"]]}},"ruled_out":[],"refused_earlier":[],"history":[{"event":"opened","stamp":{"by":"volunteer","at":"2027-02-28T02:00:00.000252Z"}},{"event":{"confirmed":108},"stamp":{"by":"volunteer","at":"2027-02-28T03:00:00.000252Z"},"name":"Margaret Doyle"},{"event":{"answered":{"location":"hall"}},"stamp":{"by":"volunteer","at":"2027-02-28T03:00:00.000252Z"}},{"event":{"handed_over":{"located":["hall",["well","no_worry"]]}},"stamp":{"by":"volunteer","at":"2027-02-28T04:00:00.000252Z"}}]}],
[8,{"id":8,"inquirer":{"name":"Carmen Reyes","relation":"mother","contact":"555-0127","is_child":false},"sought":{"given_name":"Daniel","family_name":"Reyes","age":{"years":24,"is_estimate":false},"gender":"male","home":"ferry_end","companions":[],"description":"Has a bird tattoo on his wrist."},"opened_at":"2027-02-28T18:00:00.000252Z","found":{"person":109,"confirmed":{"by":"volunteer","at":"2027-02-28T19:00:00.000252Z"},"review":"pending"},"ruled_out":[],"refused_earlier":[],"history":[{"event":"opened","stamp":{"by":"volunteer","at":"2027-02-28T18:00:00.000252Z"}},{"event":{"confirmed":109},"stamp":{"by":"volunteer","at":"2027-02-28T19:00:00.000252Z"},"name":"Daniel Reyes"}]}],
[9,{"id":9,"inquirer":{"name":"Rosa García López","relation":"mother","contact":"555-0190","is_child":false},"sought":{"given_name":"Matteo","family_name":"García López","age":{"years":9,"is_estimate":false},"gender":"male","home":"ferry_end","companions":[],"description":"Was at school when the water rose."},"opened_at":"2027-03-01T01:00:00.000252Z","found":{"person":111,"confirmed":{"by":"volunteer","at":"2027-03-01T07:00:00.000252Z"},"review":"pending"},"ruled_out":[],"refused_earlier":[],"history":[{"event":"opened","stamp":{"by":"volunteer","at":"2027-03-01T01:00:00.000252Z"}},{"event":{"confirmed":111},"stamp":{"by":"volunteer","at":"2027-03-01T07:00:00.000252Z"},"name":"Mateo García"}]}],
[10,{"id":10,"inquirer":{"name":"Ngozi Eze","relation":"cousin","contact":"555-0134","is_child":false},"sought":{"given_name":"Grace","family_name":"Okafo","age":{"years":50,"is_estimate":true},"gender":"female","companions":[],"description":""},"opened_at":"2027-03-01T06:00:00.000252Z","found":{"person":112,"confirmed":{"by":"volunteer","at":"2027-03-01T08:00:00.000252Z"},"review":"pending","consent":{"person":112,"inquirer":{"name":"Ngozi Eze","relation":"cousin","contact":"555-0134","is_child":false},"sharing":"safe_only","message":["well","no_worry"],"taken":{"by":"volunteer","at":"2027-03-01T08:00:00.000252Z"},"stay_number":0}},"ruled_out":[],"refused_earlier":[],"history":[{"event":"opened","stamp":{"by":"volunteer","at":"2027-03-01T06:00:00.000252Z"}},{"event":{"confirmed":112},"stamp":{"by":"volunteer","at":"2027-03-01T08:00:00.000252Z"},"name":"Grace Okafor"},{"event":{"answered":"safe_only"},"stamp":{"by":"volunteer","at":"2027-03-01T08:00:00.000252Z"}}]}],
[11,{"id":11,"inquirer":{"name":"Astrid Lindqvist","relation":"niece","contact":"555-0186","is_child":false},"sought":{"given_name":"Henrik","family_name":"Lindqvist","age":{"years":65,"is_estimate":true},"gender":"male","home":"willow_bank","companions":[],"description":"Lives on a houseboat."},"opened_at":"2027-02-28T20:00:00.000252Z","ruled_out":[],"refused_earlier":[],"history":[{"event":"opened","stamp":{"by":"volunteer","at":"2027-02-28T20:00:00.000252Z"}}]}]],"next_person":121,"next_inquiry":12,"next_family":21},"has_practice_cases":true}
