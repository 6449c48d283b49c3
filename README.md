# rollout

Simulates a cluster that agrees through its log on when features may switch on or off.
