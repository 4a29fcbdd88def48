{"register":{"arrivals":[
[101,{"id":101,"details":{"given_name":"Peggy","family_name":"","age":{"years":40,"is_estimate":false},"companions":[],"description":""},"family":1,"stay":{"shelter":"hall","since":"2027-01-01T09:03:00.000Z"},"earlier_stays":[{"shelter":"hall","since":"2027-01-01T09:00:00.000Z"},{"shelter":"clinic","since":"2027-01-01T09:02:00.000Z"}]}],
[102,{"id":102,"details":{"given_name":"Elena","family_name":"","age":{"years":40,"is_estimate":false},"companions":[],"description":""},"family":2,"stay":{"shelter":"library","since":"2027-01-01T09:00:00.000Z"},"earlier_stays":[]}]
],"inquiries":[
[1,{"id":1,"inquirer":{"name":"Tom","relation":"","contact":"","is_child":false},"sought":{"given_name":"Peggy","family_name":"","age":{"years":40,"is_estimate":false},"companions":[],"description":""},"opened_at":"2027-01-01T09:01:00.000Z","found":{"person":101,"confirmed":{"by":"volunteer","at":"2027-01-01T09:01:00.000Z"},"review":"pending","consent":{"person":101,"inquirer":{"name":"Tom","relation":"","contact":"","is_child":false},"sharing":{"location":"hall"},"message":[],"taken":{"by":"volunteer","at":"2027-01-01T09:01:00.000Z"}}},"ruled_out":[],"history":[{"event":"opened","stamp":{"by":"volunteer","at":"2027-01-01T09:01:00.000Z"}},{"event":{"confirmed":101},"stamp":{"by":"volunteer","at":"2027-01-01T09:01:00.000Z"}},{"event":{"answered":{"location":"hall"}},"stamp":{"by":"volunteer","at":"2027-01-01T09:01:00.000Z"}}]}],
[2,{"id":2,"inquirer":{"name":"Rick","relation":"","contact":"","is_child":false},"sought":{"given_name":"Peggy","family_name":"","age":{"years":40,"is_estimate":false},"companions":[],"description":""},"opened_at":"2027-01-01T09:04:00.000Z","found":{"person":101,"confirmed":{"by":"volunteer","at":"2027-01-01T09:04:00.000Z"},"review":"pending","consent":{"person":101,"inquirer":{"name":"Rick","relation":"","contact":"","is_child":false},"sharing":{"location":"hall"},"message":[],"taken":{"by":"volunteer","at":"2027-01-01T09:04:00.000Z"}}},"ruled_out":[],"history":[{"event":"opened","stamp":{"by":"volunteer","at":"2027-01-01T09:04:00.000Z"}},{"event":{"confirmed":101},"stamp":{"by":"volunteer","at":"2027-01-01T09:04:00.000Z"}},{"event":{"answered":{"location":"hall"}},"stamp":{"by":"volunteer","at":"2027-01-01T09:04:00.000Z"}}]}],
[3,{"id":3,"inquirer":{"name":"Marta","relation":"","contact":"","is_child":false},"sought":{"given_name":"Elena","family_name":"","age":{"years":40,"is_estimate":false},"companions":[],"description":""},"opened_at":"2027-01-01T09:05:00.000Z","found":{"person":102,"confirmed":{"by":"volunteer","at":"2027-01-01T09:05:00.000Z"},"review":"pending","consent":{"person":102,"inquirer":{"name":"Marta","relation":"","contact":"","is_child":false},"sharing":{"location":"library"},"message":[],"taken":{"by":"volunteer","at":"2027-01-01T09:05:00.000Z"}}},"ruled_out":[],"history":[{"event":"opened","stamp":{"by":"volunteer","at":"2027-01-01T09:05:00.000Z"}},{"event":{"confirmed":102},"stamp":{"by":"volunteer","at":"2027-01-01T09:05:00.000Z"}},{"event":{"answered":{"location":"library"}},"stamp":{"by":"volunteer","at":"2027-01-01T09:05:00.000Z"}}]}],
[4,{"id":4,"inquirer":{"name":"marta","relation":"","contact":"","is_child":false},"sought":{"given_name":"Elena","family_name":"","age":{"years":40,"is_estimate":false},"companions":[],"description":""},"opened_at":"2027-01-01T09:06:00.000Z","found":{"person":102,"confirmed":{"by":"volunteer","at":"2027-01-01T09:06:00.000Z"},"review":"pending","consent":{"person":102,"inquirer":{"name":"marta","relation":"","contact":"","is_child":false},"sharing":"nothing","message":[],"taken":{"by":"volunteer","at":"2027-01-01T09:06:00.000Z"}}},"ruled_out":[],"history":[{"event":"opened","stamp":{"by":"volunteer","at":"2027-01-01T09:06:00.000Z"}},{"event":{"confirmed":102},"stamp":{"by":"volunteer","at":"2027-01-01T09:06:00.000Z"}},{"event":{"answered":"nothing"},"stamp":{"by":"volunteer","at":"2027-01-01T09:06:00.000Z"}}]}],
[5,{"id":5,"inquirer":{"name":"Victor","relation":"","contact":"","is_child":false},"sought":{"given_name":"Elena","family_name":"","age":{"years":40,"is_estimate":false},"companions":[],"description":""},"opened_at":"2027-01-01T09:07:00.000Z","found":{"person":102,"confirmed":{"by":"volunteer","at":"2027-01-01T09:07:00.000Z"},"review":"pending","consent":{"person":102,"inquirer":{"name":"Victor","relation":"","contact":"","is_child":false},"sharing":"nothing","message":[],"taken":{"by":"volunteer","at":"2027-01-01T09:07:00.000Z"}}},"ruled_out":[],"history":[{"event":"opened","stamp":{"by":"volunteer","at":"2027-01-01T09:07:00.000Z"}},{"event":{"confirmed":102},"stamp":{"by":"volunteer","at":"2027-01-01T09:07:00.000Z"}},{"event":{"answered":"nothing"},"stamp":{"by":"volunteer","at":"2027-01-01T09:07:00.000Z"}}]}],
[6,{"id":6,"inquirer":{"name":"Victor","relation":"","contact":"","is_child":false},"sought":{"given_name":"Elena","family_name":"","age":{"years":40,"is_estimate":false},"companions":[],"description":""},"opened_at":"2027-01-01T09:08:00.000Z","found":{"person":102,"confirmed":{"by":"volunteer","at":"2027-01-01T09:08:00.000Z"},"review":"pending","consent":{"person":102,"inquirer":{"name":"Victor","relation":"","contact":"","is_child":false},"sharing":{"location":"library"},"message":[],"taken":{"by":"volunteer","at":"2027-01-01T09:08:00.000Z"}}},"ruled_out":[],"history":[{"event":"opened","stamp":{"by":"volunteer","at":"2027-01-01T09:08:00.000Z"}},{"event":{"confirmed":102},"stamp":{"by":"volunteer","at":"2027-01-01T09:08:00.000Z"}},{"event":{"answered":{"location":"library"}},"stamp":{"by":"volunteer","at":"2027-01-01T09:08:00.000Z"}}]}]
],"next_person":103,"next_inquiry":7,"next_family":3},"has_practice_cases":false}
