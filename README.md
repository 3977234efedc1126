# holds

An HTTP service on Postgres that gives each returned library copy to the earliest eligible hold, across several branches.
