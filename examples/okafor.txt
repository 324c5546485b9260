Interview with Maria Okafor, chief engineer at the Harlow Water Board
(The people and the town are invented.)

[00:00:04] REPORTER: When did you first hear about the readings at the north reservoir?

[00:00:09] MARIA OKAFOR: It was a Tuesday in March. One of the technicians, a very careful young
man, brought me the printout himself. I did not believe it at first. We ran the samples again that
night, and, you know, the second set was worse.

[00:00:31] REPORTER: Was the water safe to drink?

[00:00:34] MARIA OKAFOR: I would not say that the water was dangerous. It was over the limit, and
the limit is there for a reason. It is perfectly safe if you boil it. My own children drank it all
spring. [pause] I think about that a lot.

[00:01:02] REPORTER: Some people say the board covered it up.

[00:01:06] MARIA OKAFOR: Nobody told me to keep quiet. They asked for another study, and then they
asked for another one. He kept saying that we needed to be sure. You can lose a whole summer being
sure.

[00:01:28] REPORTER: Do you regret staying on?

[00:01:31] MARIA OKAFOR: No. Somebody had to fix the pipes. I should have gone to the newspapers in
April, and that is my fault.
