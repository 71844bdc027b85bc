# Tour Equipment Requests

An HTTP service on Postgres that matches venues' replies to a band's equipment list, and turns the
gaps into rental orders.
