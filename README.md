# Music for the Aisle

An HTTP service on Postgres that links the sections of a quartet's arrangement, through its repeats and cuts, into a route that lasts as long as a wedding procession.
