# Filling reserved university places

An HTTP service on Postgres that matches ranked applicants to open and reserved places.
