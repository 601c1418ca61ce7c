Garden Club: Minutes
Monday, March 1, 2027

The meeting was called to order at 9:00 AM, with Ana in the chair.

Present (3): Ana, Ben, Di.

Ben reported $100. (9:00 AM)

Motion 1: That we buy 1 hoes.
Moved by Ben, seconded by Di.
Carried with 2 for and 1 against.

The meeting adjourned at 9:30 AM.

Business carried over: none.

Di, Secretary

Garden Club: Minutes
Tuesday, March 2, 2027

The meeting was called to order at 9:00 AM, with Ana in the chair.

Present (3): Ana, Ben, Di.

Ben reported $200. (9:00 AM)

Motion 1: That we buy 2 hoes.
Moved by Ben, seconded by Di.
Defeated with 2 for and 2 against.

The meeting adjourned at 9:30 AM.

Business carried over: none.

Di, Secretary

Garden Club: Minutes
Wednesday, March 3, 2027

The meeting was called to order at 9:00 AM, with Ana in the chair.

Present (3): Ana, Ben, Di.

Ben reported $300. (9:00 AM)

Motion 1: That we buy 3 hoes.
Moved by Ben, seconded by Di.
Carried with 2 for and 0 against.

The meeting adjourned at 9:30 AM.

Business carried over: none.

Di, Secretary

Garden Club: Minutes
Thursday, March 4, 2027

The meeting was called to order at 9:00 AM, with Ana in the chair.

Present (3): Ana, Ben, Di.

Ben reported $400. (9:00 AM)

Motion 1: That we buy 4 hoes.
Moved by Ben, seconded by Di.
Unfinished.

The meeting adjourned at 9:30 AM.

Business carried over:

- That we buy 4 hoes.
  Left pending at adjournment.

Di, Secretary

Garden Club: Minutes
Friday, March 5, 2027

The meeting was called to order at 9:00 AM, with Ana in the chair.

Present (3): Ana, Ben, Di.

Ben reported $500. (9:00 AM)

Motion 2: That we buy 5 hoes.
Moved by Ben, seconded by Di.
Defeated with 2 for and 2 against.

Motion 1: That we buy 4 hoes.
Brought forward from the last meeting. Moved by Ben, seconded by Di.
Unfinished. Not taken up.

The meeting adjourned at 9:30 AM.

Business carried over:

- That we buy 4 hoes.
  Not taken up. At an earlier meeting: left pending at adjournment.

Di, Secretary
