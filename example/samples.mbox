From boss@work.example Mon Jan  4 09:00:00 2027
From: The Boss <boss@work.example>
Subject: You won the sales prize

Well done.

From kim@work.example Mon Jan  4 10:00:00 2027
From: kim@work.example
Subject: Office lottery

Are you in?

From win@lucky.example Mon Jan  4 11:00:00 2027
From: win@lucky.example
Subject: Claim your PRIZE

Act now.

From billing@power.example Mon Jan  4 12:00:00 2027
From: billing@power.example
Subject: Invoice for December

It's due on the 20th.
