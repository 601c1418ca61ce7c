{"club":{"name":"Tea Club","chair":"Di","secretary":"Zoë"},"bylaws":{"motions":[["main",{"is_allowed":true,"needs_second":true,"is_amendable":true,"threshold":"majority"}],["amendment",{"is_allowed":true,"needs_second":true,"is_amendable":true,"threshold":"majority"}],["refer",{"is_allowed":true,"needs_second":true,"is_amendable":true,"threshold":"majority"}],["postpone",{"is_allowed":true,"needs_second":true,"is_amendable":true,"threshold":"majority"}],["close_debate",{"is_allowed":true,"needs_second":true,"is_amendable":false,"threshold":"two_thirds"}],["lay_on_table",{"is_allowed":true,"needs_second":true,"is_amendable":false,"threshold":"majority"}],["recess",{"is_allowed":true,"needs_second":true,"is_amendable":true,"threshold":"majority"}],["adjourn",{"is_allowed":true,"needs_second":true,"is_amendable":false,"threshold":"majority"}]],"quorum":0,"may_withdraw_after_second":true},"meetings":[
{"opening":{"club":"Tea Club","at":"2026-12-13T19:00:00.000Z","zone":"UTC","chair":"Di","secretary":"Zoë","present":["Ana","Ben","Cy","Di","Zoë"],"brought_forward":[]},"events":[
["2026-12-13T19:01:00.000Z",{"noted":"The treasurer reported."}],
["2026-12-13T19:02:00.000Z",{"moved":[{"kind":"main","words":"That we meet in the (small) hall at noon."},"Ana"]}],
["2026-12-13T19:03:00.000Z",{"seconded":"Ben"}],
["2026-12-13T19:04:00.000Z",{"moved":[{"kind":"amendment","words":"dusk","passage":{"before":"That we meet in the (small) hall at ","struck":"noon","after":".","ends_sentence":false}},"Cy"]}],
["2026-12-13T19:05:00.000Z",{"seconded":""}],
["2026-12-13T19:06:00.000Z",{"moved":[{"kind":"amendment","words":"7 p.m.","passage":{"before":"","struck":"dusk","after":"","ends_sentence":false}},"Cy"]}],
["2026-12-13T19:07:00.000Z",{"seconded":""}],
["2026-12-13T19:08:00.000Z",{"voted":{"voice":true}}],
["2026-12-13T19:09:00.000Z",{"voted":"consent"}],
["2026-12-13T19:10:00.000Z",{"moved":[{"kind":"amendment","words":"sharp","passage":{"before":"That we meet in the (small) hall at 7 p.m.","struck":"","after":"","ends_sentence":true}},"Cy"]}],
["2026-12-13T19:11:00.000Z",{"seconded":""}],
["2026-12-13T19:12:00.000Z",{"voted":{"counted":[{"ayes":3,"noes":1,"abstentions":1},"three_quarters"]}}],
["2026-12-13T19:13:00.000Z",{"moved":[{"kind":"amendment","words":"very","passage":{"before":"That we meet in the (","struck":"","after":"small) hall at 7 p.m. sharp.","ends_sentence":false}},"Cy"]}],
["2026-12-13T19:14:00.000Z",{"seconded":""}],
["2026-12-13T19:15:00.000Z",{"voted":{"voice":true}}],
["2026-12-13T19:16:00.000Z",{"moved":[{"kind":"amendment","words":", or the “café”,","passage":{"before":"That we meet in the (very small) hall","struck":"","after":" at 7 p.m. sharp.","ends_sentence":false}},"Cy"]}],
["2026-12-13T19:17:00.000Z",{"seconded":""}],
["2026-12-13T19:18:00.000Z",{"voted":{"voice":true}}],
["2026-12-13T19:19:00.000Z",{"moved":[{"kind":"amendment","words":"","passage":{"before":"That we meet in the (very small) hall, or the “café”, at 7 p.m.","struck":" sharp.","after":"","ends_sentence":false}},"Cy"]}],
["2026-12-13T19:20:00.000Z",{"seconded":""}],
["2026-12-13T19:21:00.000Z",{"voted":{"counted":[{"ayes":2,"noes":2,"abstentions":0},"majority"]}}],
["2026-12-13T19:22:00.000Z",{"moved":[{"kind":"close_debate","words":""},"Ana"]}],
["2026-12-13T19:23:00.000Z",{"seconded":"Ben"}],
["2026-12-13T19:24:00.000Z",{"voted":{"counted":[{"ayes":2,"noes":1,"abstentions":0},"two_thirds"]}}],
["2026-12-13T19:25:00.000Z",{"voted":{"counted":[{"ayes":5,"noes":0,"abstentions":0},"unanimous"]}}],
["2026-12-13T19:26:00.000Z",{"moved":[{"kind":"main","words":"That we ban coffee."},""]}],
["2026-12-13T19:27:00.000Z",{"dropped":"unseconded"}],
["2026-12-13T19:28:00.000Z",{"moved":[{"kind":"main","words":"That we buy a red kettle."},"Ana"]}],
["2026-12-13T19:29:00.000Z",{"seconded":"Ben"}],
["2026-12-13T19:30:00.000Z",{"moved":[{"kind":"amendment","words":"pale blue","passage":{"before":"That we buy a ","struck":"red","after":" kettle.","ends_sentence":false}},"Cy"]}],
["2026-12-13T19:31:00.000Z",{"seconded":""}],
["2026-12-13T19:32:00.000Z",{"moved":[{"kind":"amendment","words":"","passage":{"before":"","struck":"pale ","after":"blue","ends_sentence":false}},"Cy"]}],
["2026-12-13T19:33:00.000Z",{"seconded":""}],
["2026-12-13T19:34:00.000Z",{"moved":[{"kind":"postpone","words":"May"},"Ana"]}],
["2026-12-13T19:35:00.000Z",{"seconded":"Ben"}],
["2026-12-13T19:36:00.000Z",{"moved":[{"kind":"amendment","words":"June","passage":{"before":"","struck":"May","after":"","ends_sentence":false}},"Cy"]}],
["2026-12-13T19:37:00.000Z",{"seconded":""}],
["2026-12-13T19:38:00.000Z",{"voted":{"voice":true}}],
["2026-12-13T19:39:00.000Z",{"voted":{"voice":true}}],
["2026-12-13T19:40:00.000Z","recessed"],
["2026-12-13T19:41:00.000Z",{"attendance":[["Eve"],["Di"]]}],
["2026-12-13T19:42:00.000Z","resumed"],
["2026-12-13T19:43:00.000Z",{"moved":[{"kind":"main","words":"That we sell mugs."},"Ana"]}],
["2026-12-13T19:44:00.000Z",{"seconded":"Ben"}],
["2026-12-13T19:45:00.000Z",{"moved":[{"kind":"lay_on_table","words":""},"Ana"]}],
["2026-12-13T19:46:00.000Z",{"seconded":"Ben"}],
["2026-12-13T19:47:00.000Z",{"voted":{"voice":true}}],
["2026-12-13T19:48:00.000Z","adjourned"]],"one_period_from":0},
{"opening":{"club":"Tea Club","at":"2026-12-20T19:00:00.000Z","zone":"UTC","chair":"Di","secretary":"Zoë","present":[],"brought_forward":[{"motion":{"proposal":{"kind":"main","words":"That we buy a red kettle."},"mover":"Ana","seconder":"Ben"},"amendments":[{"proposal":{"kind":"amendment","words":"pale blue","passage":{"before":"That we buy a ","struck":"red","after":" kettle.","ends_sentence":false}},"mover":"Cy","seconder":""},{"proposal":{"kind":"amendment","words":"","passage":{"before":"","struck":"pale ","after":"blue","ends_sentence":false}},"mover":"Cy","seconder":""}],"delay":{"postponed":"June"}},{"motion":{"proposal":{"kind":"main","words":"That we sell mugs."},"mover":"Ana","seconder":"Ben"},"amendments":[],"delay":"tabled"}]},"events":[
["2026-12-20T19:01:00.000Z",{"taken_up":0}],
["2026-12-20T19:02:00.000Z",{"voted":{"voice":true}}],
["2026-12-20T19:03:00.000Z",{"voted":{"voice":true}}],
["2026-12-20T19:04:00.000Z",{"moved":[{"kind":"amendment","words":"yacht","passage":{"before":"That we buy a blue ","struck":"kettle","after":".","ends_sentence":false}},"Cy"]}],
["2026-12-20T19:05:00.000Z",{"seconded":""}],
["2026-12-20T19:06:00.000Z",{"point_raised":{"raised_by":"Ben","words":"It isn’t germane"}}],
["2026-12-20T19:07:00.000Z",{"ruled":"not_well_taken"}],
["2026-12-20T19:08:00.000Z",{"point_raised":{"raised_by":"Ben","words":"It isn’t germane"}}],
["2026-12-20T19:09:00.000Z",{"ruled":"well_taken"}],
["2026-12-20T19:10:00.000Z",{"point_raised":{"raised_by":"Ben","words":"It isn’t germane"}}],
["2026-12-20T19:11:00.000Z",{"ruled":"out_of_order"}],
["2026-12-20T19:12:00.000Z",{"moved":[{"kind":"refer","words":"the board"},"Ana"]}],
["2026-12-20T19:13:00.000Z",{"seconded":"Ben"}],
["2026-12-20T19:14:00.000Z",{"voted":{"voice":true}}],
["2026-12-20T19:15:00.000Z",{"taken_up":3}],
["2026-12-20T19:16:00.000Z",{"dropped":"withdrawn"}],
["2026-12-20T19:17:00.000Z",{"moved":[{"kind":"recess","words":"ten minutes"},"Ana"]}],
["2026-12-20T19:18:00.000Z",{"seconded":"Ben"}],
["2026-12-20T19:19:00.000Z",{"voted":{"voice":false}}],
["2026-12-20T19:20:00.000Z",{"moved":[{"kind":"adjourn","words":""},"Ana"]}],
["2026-12-20T19:21:00.000Z",{"seconded":"Ben"}],
["2026-12-20T19:22:00.000Z",{"voted":{"voice":true}}]],"one_period_from":0}]}
