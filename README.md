# Fire Response Recommender

An HTTP service on Postgres that recommends which fire units to send to an incident.
