{"club":{"name":"","chair":"","secretary":""},"bylaws":{"motions":[["main",{"is_allowed":true,"needs_second":true,"is_amendable":true,"threshold":"majority"}],["amendment",{"is_allowed":true,"needs_second":true,"is_amendable":true,"threshold":"majority"}],["refer",{"is_allowed":true,"needs_second":true,"is_amendable":true,"threshold":"majority"}],["postpone",{"is_allowed":true,"needs_second":true,"is_amendable":true,"threshold":"majority"}],["close_debate",{"is_allowed":true,"needs_second":true,"is_amendable":false,"threshold":"two_thirds"}],["lay_on_table",{"is_allowed":true,"needs_second":true,"is_amendable":false,"threshold":"majority"}],["recess",{"is_allowed":true,"needs_second":true,"is_amendable":true,"threshold":"majority"}],["adjourn",{"is_allowed":true,"needs_second":true,"is_amendable":false,"threshold":"majority"}]],"quorum":0,"may_withdraw_after_second":true},
"meetings":[{"opening":{"club":"","at":"2027-03-01T09:00:00.000252Z","zone":"UTC","chair":"","secretary":"","present":[],"brought_forward":[],"corrections_before":0},"events":[
  ["2027-03-01T09:00:00.000252Z",{"moved":[{"kind":"main","words":"That we paint the shed (in red)."},""]}],
  ["2027-03-01T09:00:00.000252Z",{"seconded":""}],
  ["2027-03-01T09:00:00.000252Z",{"moved":[{"kind":"amendment","words":"","passage":{"before":"That we paint the shed","struck":" (in red).","after":"","ends_sentence":false}},""]}],
  ["2027-03-01T09:00:00.000252Z",{"seconded":""}],
  ["2027-03-01T09:00:00.000252Z",{"voted":{"voice":true}}],
  ["2027-03-01T09:00:00.000252Z",{"voted":{"voice":true}}],
  ["2027-03-01T09:00:00.000252Z",{"moved":[{"kind":"main","words":"That we hang a \"Trowel sign on a 6 post."},""]}],
  ["2027-03-01T09:00:00.000252Z",{"seconded":""}],
  ["2027-03-01T09:00:00.000252Z",{"moved":[{"kind":"amendment","words":"\"","passage":{"before":"That we hang a \"Trowel sign on a 6","struck":"","after":" post.","ends_sentence":false}},""]}],
  ["2027-03-01T09:00:00.000252Z",{"seconded":""}],
  ["2027-03-01T09:00:00.000252Z",{"voted":{"voice":true}}],
  ["2027-03-01T09:00:00.000252Z",{"moved":[{"kind":"amendment","words":"\"","passage":{"before":"That we hang a \"Trowel","struck":"","after":" sign on a 6 \" post.","ends_sentence":false}},""]}],
  ["2027-03-01T09:00:00.000252Z",{"seconded":""}]],"one_period_from":0,"corrections":{"texts":[],"counts":[]}}],"corrected":[],"roll_spellings":[]}
