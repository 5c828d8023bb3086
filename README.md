# Ticket deadline clock

An HTTP service on Postgres that tracks support tickets against contracted response times, counting
only each customer's business hours.
