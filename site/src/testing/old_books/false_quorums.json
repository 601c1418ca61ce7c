{"club":{"name":"","chair":"","secretary":""},"bylaws":{"motions":[["main",{"is_allowed":true,"needs_second":true,"is_amendable":true,"threshold":"majority"}],["amendment",{"is_allowed":true,"needs_second":true,"is_amendable":true,"threshold":"majority"}],["refer",{"is_allowed":true,"needs_second":true,"is_amendable":true,"threshold":"majority"}],["postpone",{"is_allowed":true,"needs_second":true,"is_amendable":true,"threshold":"majority"}],["close_debate",{"is_allowed":true,"needs_second":true,"is_amendable":false,"threshold":"two_thirds"}],["lay_on_table",{"is_allowed":true,"needs_second":true,"is_amendable":false,"threshold":"majority"}],["recess",{"is_allowed":true,"needs_second":true,"is_amendable":true,"threshold":"majority"}],["adjourn",{"is_allowed":true,"needs_second":true,"is_amendable":false,"threshold":"majority"}]],"quorum":3,"may_withdraw_after_second":true},"meetings":[
{"opening":{"club":"","at":"2027-03-01T09:00:00.000252Z","zone":"UTC","chair":"","secretary":"","present":["Ana","Ben","Cy"],"brought_forward":[]},"events":[
  ["2027-03-01T09:00:00.000252Z",{"moved":[{"kind":"main","words":"That we buy a shed."},""]}],
  ["2027-03-01T09:00:00.000252Z",{"attendance":[[],["Ana"]]}],
  ["2027-03-01T09:00:00.000252Z",{"dropped":"unseconded"}],
  ["2027-03-01T09:00:00.000252Z",{"attendance":[["Di"],[]]}],
  ["2027-03-01T09:00:00.000252Z",{"moved":[{"kind":"main","words":"That we buy a hoe."},""]}],
  ["2027-03-01T09:00:00.000252Z",{"seconded":""}],
  ["2027-03-01T09:00:00.000252Z",{"attendance":[[],["Ben"]]}],
  ["2027-03-01T09:00:00.000252Z",{"dropped":"withdrawn"}],
  ["2027-03-01T09:00:00.000252Z","adjourned"]],"one_period_from":0},
{"opening":{"club":"","at":"2027-03-02T09:00:00.000252Z","zone":"UTC","chair":"","secretary":"","present":["Ana Ruiz","Bob Smith","Jr."],"brought_forward":[]},"events":[
  ["2027-03-02T09:00:00.000252Z",{"moved":[{"kind":"main","words":"That we buy a rake."},""]}],
  ["2027-03-02T09:00:00.000252Z",{"seconded":""}],
  ["2027-03-02T09:00:00.000252Z",{"voted":{"voice":true}}],
  ["2027-03-02T09:00:00.000252Z",{"moved":[{"kind":"main","words":"That we buy a hose."},"Jr."]}],
  ["2027-03-02T09:00:00.000252Z",{"attendance":[["Al Day","III"],[]]}],
  ["2027-03-02T09:00:00.000252Z","adjourned"]],"one_period_from":0}]}
