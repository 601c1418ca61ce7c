{"club":{"name":"Garden Club","chair":"Ana","secretary":"Di"},"bylaws":{"motions":[["main",{"is_allowed":true,"needs_second":true,"is_amendable":true,"threshold":"majority"}],["amendment",{"is_allowed":true,"needs_second":true,"is_amendable":true,"threshold":"majority"}],["refer",{"is_allowed":true,"needs_second":true,"is_amendable":true,"threshold":"majority"}],["postpone",{"is_allowed":true,"needs_second":true,"is_amendable":true,"threshold":"majority"}],["close_debate",{"is_allowed":true,"needs_second":true,"is_amendable":false,"threshold":"two_thirds"}],["lay_on_table",{"is_allowed":true,"needs_second":true,"is_amendable":false,"threshold":"majority"}],["recess",{"is_allowed":true,"needs_second":true,"is_amendable":true,"threshold":"majority"}],["adjourn",{"is_allowed":true,"needs_second":true,"is_amendable":false,"threshold":"majority"}]],"quorum":0,"may_withdraw_after_second":true},"meetings":[
{"opening":{"club":"Garden Club","at":"2027-03-01T09:00:00.000252Z","zone":"UTC","chair":"Ana","secretary":"Di","present":["Ana","Ben","Di"],"brought_forward":[]},"events":[["2027-03-01T09:00:00.000252Z",{"noted":"Ben reported $100."}],["2027-03-01T09:00:00.000252Z",{"moved":[{"kind":"main","words":"That we buy 1 hoes."},"Ben"]}],["2027-03-01T09:00:00.000252Z",{"seconded":"Di"}],["2027-03-01T09:00:00.000252Z",{"voted":{"counted":[{"ayes":2,"noes":1,"abstentions":0},"majority"]}}],["2027-03-01T09:30:00.000252Z","adjourned"]],"one_period_from":0},
{"opening":{"club":"Garden Club","at":"2027-03-02T09:00:00.000252Z","zone":"UTC","chair":"Ana","secretary":"Di","present":["Ana","Ben","Di"],"brought_forward":[]},"events":[["2027-03-02T09:00:00.000252Z",{"noted":"Ben reported $200."}],["2027-03-02T09:00:00.000252Z",{"moved":[{"kind":"main","words":"That we buy 2 hoes."},"Ben"]}],["2027-03-02T09:00:00.000252Z",{"seconded":"Di"}],["2027-03-02T09:00:00.000252Z",{"voted":{"counted":[{"ayes":2,"noes":2,"abstentions":0},"majority"]}}],["2027-03-02T09:30:00.000252Z","adjourned"]],"one_period_from":0},
{"opening":{"club":"Garden Club","at":"2027-03-03T09:00:00.000252Z","zone":"UTC","chair":"Ana","secretary":"Di","present":["Ana","Ben","Di"],"brought_forward":[]},"events":[["2027-03-03T09:00:00.000252Z",{"noted":"Ben reported $300."}],["2027-03-03T09:00:00.000252Z",{"moved":[{"kind":"main","words":"That we buy 3 hoes."},"Ben"]}],["2027-03-03T09:00:00.000252Z",{"seconded":"Di"}],["2027-03-03T09:00:00.000252Z",{"voted":{"counted":[{"ayes":2,"noes":0,"abstentions":0},"majority"]}}],["2027-03-03T09:30:00.000252Z","adjourned"]],"one_period_from":0},
{"opening":{"club":"Garden Club","at":"2027-03-04T09:00:00.000252Z","zone":"UTC","chair":"Ana","secretary":"Di","present":["Ana","Ben","Di"],"brought_forward":[]},"events":[["2027-03-04T09:00:00.000252Z",{"noted":"Ben reported $400."}],["2027-03-04T09:00:00.000252Z",{"moved":[{"kind":"main","words":"That we buy 4 hoes."},"Ben"]}],["2027-03-04T09:00:00.000252Z",{"seconded":"Di"}],["2027-03-04T09:30:00.000252Z","adjourned"]],"one_period_from":0},
{"opening":{"club":"Garden Club","at":"2027-03-05T09:00:00.000252Z","zone":"UTC","chair":"Ana","secretary":"Di","present":["Ana","Ben","Di"],"brought_forward":[{"motion":{"proposal":{"kind":"main","words":"That we buy 4 hoes."},"mover":"Ben","seconder":"Di"},"amendments":[],"delay":"left_pending"}]},"events":[["2027-03-05T09:00:00.000252Z",{"noted":"Ben reported $500."}],["2027-03-05T09:00:00.000252Z",{"moved":[{"kind":"main","words":"That we buy 5 hoes."},"Ben"]}],["2027-03-05T09:00:00.000252Z",{"seconded":"Di"}],["2027-03-05T09:00:00.000252Z",{"voted":{"counted":[{"ayes":2,"noes":2,"abstentions":0},"majority"]}}],["2027-03-05T09:30:00.000252Z","adjourned"]],"one_period_from":0}]}
