# Which Empties to Hand Back

An HTTP service on Postgres that follows a shipping line's leased containers between depots, and chooses which empty ones to return under each lessor's monthly port quotas.
