{"club":{"name":"","chair":"","secretary":""},"bylaws":{"motions":[["main",{"is_allowed":true,"needs_second":true,"is_amendable":true,"threshold":"majority"}],["amendment",{"is_allowed":true,"needs_second":true,"is_amendable":true,"threshold":"majority"}],["refer",{"is_allowed":true,"needs_second":true,"is_amendable":true,"threshold":"majority"}],["postpone",{"is_allowed":true,"needs_second":true,"is_amendable":true,"threshold":"majority"}],["close_debate",{"is_allowed":true,"needs_second":true,"is_amendable":false,"threshold":"two_thirds"}],["lay_on_table",{"is_allowed":true,"needs_second":true,"is_amendable":false,"threshold":"majority"}],["recess",{"is_allowed":true,"needs_second":true,"is_amendable":true,"threshold":"majority"}],["adjourn",{"is_allowed":true,"needs_second":true,"is_amendable":false,"threshold":"majority"}]],"quorum":0,"may_withdraw_after_second":true},"meetings":[
{"opening":{"club":"","at":"2027-03-01T09:00:00.000252Z","zone":"UTC","chair":"","secretary":"","present":[],"brought_forward":[]},"events":[
["2027-03-01T09:00:00.000252Z",{"moved":[{"kind":"main","words":"That we meet at 7 p.m. on Tuesdays."},""]}],
["2027-03-01T09:00:00.000252Z",{"seconded":""}],
["2027-03-01T09:00:00.000252Z",{"moved":[{"kind":"amendment","words":"a.m.","passage":{"before":"That we meet at 7 ","struck":"p.m","after":". on Tuesdays."}},""]}],
["2027-03-01T09:00:00.000252Z",{"seconded":""}],
["2027-03-01T09:00:00.000252Z",{"voted":{"voice":true}}],
["2027-03-01T09:00:00.000252Z",{"moved":[{"kind":"amendment","words":"Fridays","passage":{"before":"That we meet at 7 a.m.. on ","struck":"Tuesdays","after":"."}},""]}],
["2027-03-01T09:00:00.000252Z",{"seconded":""}],
["2027-03-01T09:00:00.000252Z",{"voted":{"voice":true}}],
["2027-03-01T09:00:00.000252Z",{"voted":{"voice":true}}],
["2027-03-01T09:00:00.000252Z",{"moved":[{"kind":"main","words":"That we close at noon."},""]}],
["2027-03-01T09:00:00.000252Z",{"seconded":""}],
["2027-03-01T09:00:00.000252Z",{"moved":[{"kind":"amendment","words":"7 p.m.","passage":{"before":"That we close at ","struck":"noon","after":"."}},""]}],
["2027-03-01T09:00:00.000252Z",{"seconded":""}],
["2027-03-01T09:00:00.000252Z",{"moved":[{"kind":"postpone","words":"the next meeting"},""]}],
["2027-03-01T09:00:00.000252Z",{"seconded":""}],
["2027-03-01T09:00:00.000252Z",{"voted":{"voice":true}}],
["2027-03-01T09:00:00.000252Z","adjourned"]]},
{"opening":{"club":"","at":"2027-03-01T09:00:00.000252Z","zone":"UTC","chair":"","secretary":"","present":[],"brought_forward":[{"motion":{"proposal":{"kind":"main","words":"That we close at noon."},"mover":"","seconder":""},"amendments":[{"proposal":{"kind":"amendment","words":"7 p.m.","passage":{"before":"That we close at ","struck":"noon","after":"."}},"mover":"","seconder":""}],"delay":{"postponed":"the next meeting"}}]},"events":[
["2027-03-01T09:00:00.000252Z",{"moved":[{"kind":"main","words":"That we buy a shed."},""]}],
["2027-03-01T09:00:00.000252Z",{"seconded":""}],
["2027-03-01T09:00:00.000252Z",{"moved":[{"kind":"amendment","words":"barn.","passage":{"before":"That we buy a ","struck":"shed","after":"."}},""]}],
["2027-03-01T09:00:00.000252Z",{"seconded":""}],
["2027-03-01T09:00:00.000252Z",{"voted":{"voice":true}}],
["2027-03-01T09:00:00.000252Z",{"moved":[{"kind":"amendment","words":"rent","passage":{"before":"That we ","struck":"buy","after":" a barn.."}},""]}],
["2027-03-01T09:00:00.000252Z",{"seconded":""}]]}]}
